-- The billing link retries after a timeout, with no limit.
event plug, unplug, card, approve, decline, power_on, stop, power_off
event ask, yes, no, close, open, done, send, timeout

Wires = {ask, yes, no, close, open, done}
Charger = Panel [| Wires |] (Billing ||| Relay) \ Wires

Panel = plug -> Ready
Ready = card -> ask -> (yes -> approve -> Session [] no -> decline -> Ready) [] unplug -> Panel
Session = close -> done -> stop -> open -> done -> Ready

Billing = Link \ {send, timeout}
Link = ask -> Request
Request = send -> (yes -> Link |~| no -> Link |~| timeout -> Request)
Relay = close -> power_on -> done -> open -> power_off -> done -> Relay

-- A panel, a billing link and a relay, which talk to each other out of sight.
event plug, unplug, card, approve, decline, power_on, stop, power_off
event ask, yes, no, close, open, done

Wires = {ask, yes, no, close, open, done}
Charger = Panel [| Wires |] (Billing ||| Relay) \ Wires

Panel = plug -> Ready
Ready = card -> ask -> (yes -> approve -> Session [] no -> decline -> Ready) [] unplug -> Panel
Session = close -> done -> stop -> open -> done -> Ready

Billing = ask -> (yes -> Billing |~| no -> Billing)
Relay = close -> power_on -> done -> open -> power_off -> done -> Relay

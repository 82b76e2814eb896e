-- After a card is declined, it keeps the cable locked until it's shown another.
event plug, unplug, card, approve, decline, power_on, stop, power_off
event ask, yes, no, close, open, done

Wires = {ask, yes, no, close, open, done}
Charger = Panel [| Wires |] (Billing ||| Relay) \ Wires

Panel = plug -> Ready
Ready = Reader [] unplug -> Panel
Reader = card -> ask -> (yes -> approve -> Session [] no -> decline -> Reader)
Session = close -> done -> stop -> open -> done -> Ready

Billing = ask -> (yes -> Billing |~| no -> Billing)
Relay = close -> power_on -> done -> open -> power_off -> done -> Relay

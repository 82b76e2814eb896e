-- It does just what the reference does, but it also logs each answer in the open.
event plug, unplug, card, approve, decline, power_on, stop, power_off
event log.approved, log.declined

Idle = plug -> Plugged
Plugged = card -> Deciding [] unplug -> Idle
Deciding = approve -> log.approved -> power_on -> Charging |~| decline -> log.declined -> Plugged
Charging = stop -> power_off -> Plugged

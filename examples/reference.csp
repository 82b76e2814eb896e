-- What the network expects of every charger.
event plug, unplug, card, approve, decline, power_on, stop, power_off

Idle = plug -> Plugged

-- The driver chooses between these, so a charger has to accept both.
Plugged = card -> Deciding [] unplug -> Idle

-- The charger chooses between these, so it may keep just one.
Deciding = approve -> power_on -> Charging |~| decline -> Plugged

Charging = stop -> power_off -> Plugged

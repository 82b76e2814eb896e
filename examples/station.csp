-- What the network expects of a station: its bays never draw more than the supply has, and a car
-- that's plugged in can have any current that's left.
Bays = 2
Low = 6
High = 10
Supply = 16
event plug(1..Bays), unplug(1..Bays), draw(1..Bays, Low..High), release(1..Bays, Low..High)

Station = (||| b: 1..Bays @ Bay(b)) [| {draw, release} |] Load(0)

Bay(b: 1..Bays) = plug(b) -> Plugged(b)
Plugged(b: 1..Bays) =
  unplug(b) -> Bay(b) [] ([] n: Low..High @ draw(b, n) -> release(b, n) -> Plugged(b))

Load(used: 0..Supply) = ([] b: 1..Bays @ ([] n: Low..High @
  [used + n <= Supply] draw(b, n) -> Load(used + n)
  [] [n <= used] release(b, n) -> Load(used - n)))

-- A station whose bays each act as if the whole supply were theirs.
Bays = 2
event plug(1..Bays), unplug(1..Bays), draw(1..Bays, 6..10), release(1..Bays, 6..10)

Station = (||| b: 1..Bays @ Bay(b))

Bay(b: 1..Bays) = plug(b) -> Ready(b)
Ready(b: 1..Bays) = unplug(b) -> Bay(b) [] ([] n: 6..10 @ draw(b, n) -> release(b, n) -> Ready(b))

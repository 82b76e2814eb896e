-- A station whose meter counts the amps that are left, and logs each draw out of sight.
Bays = 2
Supply = 16
event plug(1..Bays), unplug(1..Bays), draw(1..Bays, 6..10), release(1..Bays, 6..10), log(1..Bays)

Station = (||| b: 1..Bays @ Bay(b) \ {log(b)}) [| {draw, release} |] Meter(Supply)

Bay(b: 1..Bays) = plug(b) -> Ready(b)
Ready(b: 1..Bays) = unplug(b) -> Bay(b) [] ([] n: 6..10 @ draw(b, n) -> Charge(b, n))
Charge(b: 1..Bays, n: 6..10) = log(b) -> release(b, n) -> Ready(b)

Meter(left: 0..Supply) = ([] b: 1..Bays @ ([] n: 6..10 @
  [n <= left] draw(b, n) -> Meter(left - n)
  [] [left + n <= Supply] release(b, n) -> Meter(left + n)))

#!/bin/sh
# Runs the built program, $PROGRAM, on plain models that should each take a few seconds at most.
set -e
set -u

. "$(dirname "$0")/expect_report.sh"
max_seconds=30  # This allows for a slow machine.

# Takes how many bays there are, their highest current, and what each does.
station() {
  echo "Bays = $1 Most = $2 event amps(1..Bays, 6..Most)
    Station = (||| b: 1..Bays @ Bay(b))
    Bay(b: 1..Bays) = $3"
}

# Takes the currents that a bay chooses from by itself, and perhaps a guard on its going on.
choosing() { echo "(|~| n: $1 @ amps(b, n) -> ${2:-} Bay(b))"; }

expect_report "$(station 4 32 "$(choosing 6..32)")" "$(station 4 32 "$(choosing 10..32)")" conforms

# However a reference's choices are spread over its bays, a design is judged about as quickly as the
# two are explored, whichever of them it keeps.
for size in '3 65' '5 17' '7 11'; do
  reference=$(station $size "$(choosing 6..Most)")
  for bay in "$(choosing 6..Most)" "$(choosing 7..Most) [] amps(b, Most) -> Bay(b)"; do
    expect_report "$reference" "$(station $size "$bay")" conforms
  done
done

# So is one whose last bay stops for good after the highest current.
expect_report "$(station 4 32 "$(choosing 6..32)")" \
  "$(station 4 32 "$(choosing 10..32 '[b * n < 4 * 32]')")" \
  'can refuse something required' 'after: amps.4.32'

# Takes how many bays there are, and what a session at one of them does.
sessions() {
  echo "Bays = $1 event plug(1..Bays), unplug(1..Bays), log(1..Bays)
    Idle = ([] b: 1..Bays @ plug(b) -> Session(b))
    Session(b: 1..Bays) = $2"
}

one_at_a_time='Bays = 22 event plug(1..Bays), unplug(1..Bays)
  Idle = ([] b: 1..Bays @ plug(b) -> unplug(b) -> Idle)'
expect_report "$one_at_a_time" "$(sessions 22 'log(b) -> unplug(b) -> Idle \ {log(b)}')" conforms
expect_report "$one_at_a_time" \
  "$(sessions 22 'log(b) -> [b < Bays] unplug(b) -> Idle \ {log(b)}')" \
  'can refuse something required' 'after: plug.22' \
  'it can offer only: (nothing)' 'it must also accept: unplug.22'

# A step costs no more for the events that are hidden around it.
expect_report 'event a P = a -> P |~| STOP' 'N = 250000 event a, wire, log(0..N)
  Charger = Count(0) \ {log}
  Count(n: 0..N) = a -> wire -> log(n) -> [n < N] Count(n + 1) \ {wire}' conforms

# It doesn't take long to find that thousands of hidden events are all still needed.
expect_report 'event a P = a -> P |~| STOP' 'N = 20000 event a, log(0..N)
  Charger = Count(0) \ {log}
  Count(n: 0..N) = a -> log(n) -> ([n < N] Count(n + 1) \ {log(n)})' conforms

# Takes how many bays take turns at a supply, and any processes that come before it.
depot() {
  echo "Bays = $1 event draw(1..Bays, 6..32), release(1..Bays, 6..32)
    $2
    Supply = Turn(1)
    Turn(b: 1..Bays) = ([] n: 6..32 @ draw(b, n) -> release(b, n) -> Next(b))
    Next(b: 1..Bays) = [b < Bays] Turn(b + 1) [] [b == Bays] Supply"
}

# Takes a guard on a bay's releasing its current.
bays() {
  echo "Station = (||| b: 1..Bays @ Bay(b)) [| {draw, release} |] Supply
    Bay(b: 1..Bays) = ([] n: 6..32 @ draw(b, n) -> $1 release(b, n) -> Bay(b))"
}

expect_report "$(depot 400 '')" "$(depot 400 "$(bays '')")" conforms
expect_report "$(depot 400 '')" "$(depot 400 "$(bays '[b * n < 400 * 32]')")" \
  'can refuse something required'

# Takes the highest reading of a meter, and what happens at each.
meter() {
  echo "N = $1 event meter(0..N), tick
    Charger = Count(0)
    Count(n: 0..N) = $2"
}

counting=$(meter 499999 'meter(n) -> [n < N] Count(n + 1)')
expect_report "$counting" "$counting" conforms
expect_report "$counting" 'event meter.0 Charger = meter.0 -> STOP' \
  'can refuse something required' 'after: meter.0' \
  'it can offer only: (nothing)' 'it must also accept: meter.1'
expect_report "$counting" "$(meter 499999 'meter(n) -> [n < N - 1] Count(n + 1)')" \
  'can refuse something required'

# An event costs no more for the others that a reference declares, or that it accepts in its place.
for step in 'meter(N - n) -> [n < N] Count(n + 1)' \
  'meter(n) -> tick -> [n < N] Count(n + 1) \ {tick}' \
  'STOP |~| meter(n) -> [n < N] Count(n + 1)'; do
  expect_report "$(meter 499999 "$step")" "$(meter 499999 "$step")" conforms
done

expect_report 'N = 499999 event meter(0..N) Any = STOP |~| ([] n: 0..N @ meter(n) -> Any)' \
  "$counting" conforms

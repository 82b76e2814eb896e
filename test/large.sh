#!/bin/sh
# Runs the built program, $PROGRAM, on models that have many states, or are very long or very deep.
set -e
set -u

. "$(dirname "$0")/expect_report.sh"

# A station with 11 bays, each of which runs the given steps in a loop.
station() {
  for i in $(seq 11); do echo "event plug$i, test$i, unplug$i"; done
  echo "Station = $(seq -f 'Bay%g' -s ' ||| ' 11) \\ {$(seq -f 'test%g' -s ', ' 11)}"
  for i in $(seq 11); do echo "Bay$i = $1 -> Bay$i" | sed "s/#/$i/g"; done
}

# The design has 177,147 states.
expect_report "$(station 'plug# -> unplug#')" "$(station 'plug# -> test# -> unplug#')" conforms

# A design conforms to this if it can always do the event a, and no other in the open.
simple='event a P = a -> P'

# A long sequence of hidden steps, which ends, and then one that doesn't.
steps=$(yes 'h ->' | head -n 200000)
expect_report "$simple" "event a, h P = ($steps a -> P) \\ {h}" conforms
expect_report "$simple" "event a, h P = ($steps P) \\ {h}" \
  'can spin internally' 'after: (no events)'

# A fault after a long history, which is printed whole.
expect_report "$simple" "event a P = $(yes 'a ->' | head -n 200000) STOP" \
  'can refuse something required'
[ "$(sed -n 2p out | tr ' ' '\n' | grep -cx a)" = 200000 ]

# Parallel parts that are nested through a long chain of definitions.
awk 'BEGIN {
  print "event a"
  for (i = 0; i < 200000; i++) print "P" i " = STOP ||| P" i + 1
  print "P200000 = a -> P200000"
}' > deep
expect_report "$simple" "$(cat deep)" conforms

# The same with a shared event, so that they can't be regrouped into a shallow tree.
expect_report "$simple" "event b $(sed 's/|||/[| {b} |]/' deep)" conforms

# Parts that double at each level, so that even a balanced tree is deep.
expect_report "$simple" "Top = P0 ||| STOP $(sed 's/STOP ||| \(.*\)/\1 ||| \1/' deep)" conforms

# A million events, processes or copies, which is all that a file may make from values.
expect_report "$simple" 'event a, f(1..1000, 1..1000) P = a -> f(1000, 1000) -> P \ {f}' conforms
expect_report "$simple" 'event a N = 1000000 P = C(1)
  C(n: 1..N) = a -> ([n < N] C(n + 1) [] [n == N] P)' conforms
expect_report "$simple" 'event a P = Row(999999)
  Row(n: 0..999999) = [n > 0] (Q ||| Row(n - 1)) Q = a -> Q' conforms
for operator in '[]' '|~|' '|||' '[| {a} |]'; do
  expect_report "$simple" "event a P = ($operator n: 1..1000000 @ Q) Q = a -> Q" conforms
done

# Half a million processes, each of which hides half a million events.
expect_report "$simple" 'N = 500000 event a, h(1..N) P = C(1)
  C(n: 1..N) = a -> ([n < N] h(n) -> C(n + 1) [] [n == N] h(n) -> P) \ {h}' conforms

# A million ignored events, and then ignored events around one large hidden set, and around many.
expect_report --ignore=log "$simple" 'event a, log(1..1000, 1..1000)
  P = a -> log(1000, 1000) -> P' conforms
expect_report --ignore=log "$simple" 'N = 500000 event a, log, h(1..N) P = C(1)
  C(n: 1..N) = a -> log -> ([n < N] h(n) -> C(n + 1) [] [n == N] h(n) -> P) \ {h}' conforms
expect_report --ignore=log "$simple" 'N = 300000 event a, h(1..N), log(1..N)
  P = (|~| n: 1..N @ h(n) -> log(n) -> Q \ {h(n)}) Q = a -> Q' conforms

# A long sum, and a long run of guards.
expect_report "$simple" "event a P = [$(yes '1 +' | head -n 200000) 0 == 200000] a -> P" conforms
expect_report "$simple" "event a P = $(yes '[1 > 0]' | head -n 200000) a -> P" conforms

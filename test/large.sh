#!/bin/sh
# Runs the built program, $PROGRAM, on models that have many states, or are very long or very deep.
set -e
set -u

# Takes a reference, a design, the exit code to expect and the first line of the report. An
# option may follow.
expect_report() {
  code=0
  "$PROGRAM" ${5:+"$5"} "$1" "$2" > out || code=$?
  if [ "$code" != "$3" ] || [ "$(head -n 1 out)" != "$2: $4" ]; then
    echo "$1 $2: got exit code $code and $(head -c 500 out)"
    exit 1
  fi
}

# A station with 11 bays, each of which runs the given steps in a loop.
station() {
  for i in $(seq 11); do echo "event plug$i, test$i, unplug$i"; done
  echo "Station = $(seq -f 'Bay%g' -s ' ||| ' 11) \\ {$(seq -f 'test%g' -s ', ' 11)}"
  for i in $(seq 11); do echo "Bay$i = $1 -> Bay$i" | sed "s/#/$i/g"; done
}

station 'plug# -> unplug#' > reference
station 'plug# -> test# -> unplug#' > design  # 177,147 states
expect_report reference design 0 conforms

printf 'event a\nP = a -> P\n' > simple

# A long sequence of hidden steps, which ends, and then one that doesn't.
{ echo 'event a, h P = ('; yes 'h ->' | head -n 200000; } > steps
{ cat steps; echo 'a -> P) \ {h}'; } > patient
expect_report simple patient 0 conforms
{ cat steps; echo 'P) \ {h}'; } > endless
expect_report simple endless 1 'can spin internally'
[ "$(sed -n 2p out)" = '  after: (no events)' ]

# A fault after a long history, which is printed whole.
{ echo 'event a P ='; yes 'a ->' | head -n 200000; echo STOP; } > tired
expect_report simple tired 1 'can refuse something required'
[ "$(sed -n 2p out | tr ' ' '\n' | grep -cx a)" = 200000 ]

# Parallel parts that are nested through a long chain of definitions.
awk 'BEGIN {
  print "event a"
  for (i = 0; i < 200000; i++) print "P" i " = STOP ||| P" i + 1
  print "P200000 = a -> P200000"
}' > deep
expect_report simple deep 0 conforms

# The same with a shared event, so that they can't be regrouped into a shallow tree.
{ echo 'event b'; sed 's/|||/[| {b} |]/' deep; } > deep_shared
expect_report simple deep_shared 0 conforms

# Parts that double at each level, so that even a balanced tree is deep.
{ echo 'Top = P0 ||| STOP'; sed 's/STOP ||| \(.*\)/\1 ||| \1/' deep; } > doubled
expect_report simple doubled 0 conforms

# Takes a model that can always do the event a, and no other in the open. An option may follow.
expect_simple() {
  printf 'event a %s\n' "$1" > numbered
  expect_report simple numbered 0 conforms "${2:-}"
}

# A million events, processes or copies, which is all that a file may make from values.
expect_simple 'event f(1..1000, 1..1000) P = a -> f(1000, 1000) -> P \ {f}'
expect_simple 'N = 1000000 P = C(1) C(n: 1..N) = a -> ([n < N] C(n + 1) [] [n == N] P)'
expect_simple 'P = Row(999999) Row(n: 0..999999) = [n > 0] (Q ||| Row(n - 1)) Q = a -> Q'
for operator in '[]' '|~|' '|||' '[| {a} |]'; do
  expect_simple "P = ($operator n: 1..1000000 @ Q) Q = a -> Q"
done

# Half a million processes, each of which hides half a million events.
expect_simple 'N = 500000 event h(1..N) P = C(1)
  C(n: 1..N) = a -> ([n < N] h(n) -> C(n + 1) [] [n == N] h(n) -> P) \ {h}'

# A million ignored events, and then ignored events around one large hidden set, and around many.
expect_simple 'event log(1..1000, 1..1000) P = a -> log(1000, 1000) -> P' --ignore=log
expect_simple 'N = 500000 event log, h(1..N) P = C(1)
  C(n: 1..N) = a -> log -> ([n < N] h(n) -> C(n + 1) [] [n == N] h(n) -> P) \ {h}' --ignore=log
expect_simple 'N = 300000 event h(1..N), log(1..N)
  P = (|~| n: 1..N @ h(n) -> log(n) -> Q \ {h(n)}) Q = a -> Q' --ignore=log

# A long sum, and a long run of guards.
expect_simple "P = [$(yes '1 +' | head -n 200000) 0 == 200000] a -> P"
expect_simple "P = $(yes '[1 > 0]' | head -n 200000) a -> P"

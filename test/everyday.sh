#!/bin/sh
# Runs the built program, $PROGRAM, on plain models that should each take a few seconds at most.
set -e
set -u

# Takes a reference, a design and the lines of the report. The time limit allows for a slow machine.
expect_report() {
  printf '%s\n' "$1" > ref.csp
  printf '%s\n' "$2" > design.csp
  shift 2
  expected_code=1
  if [ "$1" = conforms ]; then expected_code=0; fi
  { printf 'design.csp: %s\n' "$1"; shift; for line; do printf '  %s\n' "$line"; done; } > expected

  code=0
  timeout 30 "$PROGRAM" ref.csp design.csp > out || code=$?
  if [ "$code" != "$expected_code" ] || ! cmp -s out expected; then
    cat design.csp
    echo "got exit code $code, where 124 means too slow, and: $(head -c 500 out)"
    exit 1
  fi
}

# Takes how many bays there are, the currents that each chooses from, and what it does then.
choosing_bays() {
  echo "Bays = $1
    event amps(1..Bays, 6..32)
    Station = (||| b: 1..Bays @ Bay(b))
    Bay(b: 1..Bays) = (|~| n: $2 @ ${3:-amps(b, n) -> Bay(b)})"
}

expect_report "$(choosing_bays 4 6..32)" "$(choosing_bays 4 10..32)" conforms

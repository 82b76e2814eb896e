# A helper for the scripts that run the built program, $PROGRAM, on models of their own.

# expect_report [--OPTION] REFERENCE DESIGN VERDICT [LINE]...
#
# Takes the two models' texts and the report's first lines, and leaves the whole report in the file
# out. If the script sets max_seconds, a run that takes longer fails.
expect_report() {
  option=
  case $1 in --*) option=$1; shift ;; esac
  printf '%s\n' "$1" > ref.csp
  printf '%s\n' "$2" > design.csp
  shift 2
  expected_code=1
  if [ "$1" = conforms ]; then expected_code=0; fi
  { printf 'design.csp: %s\n' "$1"; shift; for line; do printf '  %s\n' "$line"; done; } > expected

  code=0
  timeout "${max_seconds:-0}" "$PROGRAM" ${option:+"$option"} ref.csp design.csp > out || code=$?
  head -n "$(wc -l < expected)" out > actual
  if [ "$code" != "$expected_code" ] || ! cmp -s actual expected; then
    head -c 1000 design.csp
    echo "got exit code $code, where 124 means too slow, and: $(head -c 500 out)"
    exit 1
  fi
}

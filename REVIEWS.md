# Reviews

## 2027-01-08, of bae3d41

I found no wrong verdict and no panic, but three kinds of model take minutes where seconds would do.

What I tried, on the built command:

- About 24,000 random pairs against a checker written for this review. They had families,
  parameters, guards, copies, hiding and `--ignore`. The verdicts and the histories' lengths all
  agreed, and each reported history and each list for a forbidden event or a refusal was true.
  About 400 more were too large for one checker or the other.
- The edges of the billion, the million and the 500 parentheses, and names that resemble a family's
  events or a reserved word.
- `--ignore` in each position, and with empty, misspelled and overlapping names.
- Files that are empty, doubled, linked, piped, oddly named, or not UTF-8, other line endings, a
  full disk for the output, and the examples in README.md.

### Bugs

Each is slow, and then gives the right verdict. None has one of the three costly shapes that
README.md lists, and it says that otherwise even a million events, processes and copies "take a few
seconds".

**1. A 22-bay design in which each bay hides its own log takes 146 seconds and 11.6 GB.**

    -- ref.csp
    Bays = 22
    event plug(1..Bays), unplug(1..Bays)
    Idle = ([] b: 1..Bays @ plug(b) -> unplug(b) -> Idle)

    -- design.csp
    Bays = 22
    event plug(1..Bays), unplug(1..Bays), log(1..Bays)
    Idle = ([] b: 1..Bays @ plug(b) -> Session(b))
    Session(b: 1..Bays) = log(b) -> unplug(b) -> Idle \ {log(b)}

`conform ref.csp design.csp` should say `conforms` at once. The design serves one bay at a time, and
with `\ {log}` in place of `\ {log(b)}` it behaves the same and takes under 0.1 seconds and 13 MB.
As written, each bay doubles the cost: 16 bays took 1 second, 20 took 28 seconds and 2.7 GB, and 21
took 63 seconds and 5.6 GB. At that rate 24 bays would need over 40 GB, which I didn't run.

**2. A reference that does many different events, one after another, takes minutes.**

    -- meter.csp
    N = 499999
    event meter(0..N)
    Charger = Count(0)
    Count(n: 0..N) = meter(n) -> [n < N] Count(n + 1)

`conform meter.csp meter.csp` should say `conforms` in a few seconds, since the file is within the
million and has no choice at all. It took 167 seconds, and 172 with a design that does only
`meter.0`. With one plain event in place of the family it takes 1.2 seconds, and as a design under
`--ignore meter` it takes 0.7. Doubling N makes it four times as slow: 100,000 took 7 seconds.

**3. A design that hides an event inside its loop, and a large family around it, takes minutes.**

    -- ref.csp
    event a
    P = a -> P |~| STOP

    -- design.csp
    N = 250000
    event a, wire, log(0..N)
    Charger = Count(0) \ {log}
    Count(n: 0..N) = a -> wire -> log(n) -> [n < N] Count(n + 1) \ {wire}

`conform ref.csp design.csp` should say `conforms` in a second or two. It took 238 seconds. The same
design takes 0.9 seconds with one `\ {log, wire}` at the top, and 1.4 with `--ignore log` in place
of `\ {log}`. Doubling N makes it about four times as slow.

### For the owner to decide

I tried each of these. The first four are as README.md or NOTES.md describes, but could hurt a user.

- **One hiding in the reference unprotects that event everywhere, even if no run gets there.** Take
  a reference with `Station = Idle [] [0 > 1] Service`, `Idle = plug -> unplug -> Idle` and
  `Service = power_on -> STOP \ {power_on}`. Under `--ignore power_on`, the design
  `Charger = power_on -> plug -> unplug -> Charger` conforms, with no warning. A design can also
  hide such an event by itself, even one that the reference does in the open elsewhere. Should an
  event be public whenever the reference can do it in the open, or never really does it hidden?
- **`--ignore log` gives no verdict if both files declare a public `log.audit`.** The ticket makes
  no such exception, and this is the open question in NOTES.md. The vendor's other `log` events then
  have to be named one by one. Covering just the events that aren't public would be as safe.
- **A vendor's file name can act as an option.** A design called `-h` prints the help and exits with
  0, as README.md warns. Now one called `--ignore=overheat` does worse: `conform ../ref.csp *` says
  `acme.csp: conforms` and exits with 0, though acme.csp does a forbidden `overheat` that the
  reference doesn't declare. Putting `--` before the files prevents both.
- **A process behind a false guard counts as used.** A file that begins with a sound `Panel`, which
  ends in `[] [0 > 1] Charger`, conforms whatever its `Charger` does.
- **A small reference whose parallel parts share event names can be too costly to check.** This one
  has 512 states, but against itself it had no verdict after 180 seconds and 6 GB. I don't count it
  as a bug, since the spec asks for the sets of states that the reference could be in, and I have no
  quick way to check it. But README.md doesn't list it among the costly shapes.

      event b, c(0..1)
      Top = P(0) ||| P(0) ||| P(1)
      P(n: 0..1) = c(0) -> b -> c(1) -> P(1 - n) [] c(n) -> (b -> P(1) [] P(n))

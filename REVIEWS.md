# Reviews

## 2027-01-08, of bae3d41

I found no wrong verdict and no panic, but three kinds of model take minutes where seconds would do.

What I tried, on the built command:

- About 24,000 random pairs against a checker written for this review. They had families,
  parameters, guards, copies, hiding and `--ignore`. The verdicts and the histories' lengths all
  agreed, and each reported history and each list for a forbidden event or a refusal was true.
  About 400 more were too large for one checker or the other.
- The edges of the billion, the million and the 500 parentheses, and names that resemble a family's
  events or a reserved word.
- `--ignore` in each position, and with empty, misspelled and overlapping names.
- Files that are empty, doubled, linked, piped, oddly named, or not UTF-8, other line endings, a
  full disk for the output, and the examples in README.md.

### Bugs

Each is slow, and then gives the right verdict. None has one of the three costly shapes that
README.md lists, and it says that otherwise even a million events, processes and copies "take a few
seconds".

**1. A 22-bay design in which each bay hides its own log takes 146 seconds and 11.6 GB.**

    -- ref.csp
    Bays = 22
    event plug(1..Bays), unplug(1..Bays)
    Idle = ([] b: 1..Bays @ plug(b) -> unplug(b) -> Idle)

    -- design.csp
    Bays = 22
    event plug(1..Bays), unplug(1..Bays), log(1..Bays)
    Idle = ([] b: 1..Bays @ plug(b) -> Session(b))
    Session(b: 1..Bays) = log(b) -> unplug(b) -> Idle \ {log(b)}

`conform ref.csp design.csp` should say `conforms` at once. The design serves one bay at a time, and
with `\ {log}` in place of `\ {log(b)}` it behaves the same and takes under 0.1 seconds and 13 MB.
As written, each bay doubles the cost: 16 bays took 1 second, 20 took 28 seconds and 2.7 GB, and 21
took 63 seconds and 5.6 GB. At that rate 24 bays would need over 40 GB, which I didn't run.

**2. A reference that does many different events, one after another, takes minutes.**

    -- meter.csp
    N = 499999
    event meter(0..N)
    Charger = Count(0)
    Count(n: 0..N) = meter(n) -> [n < N] Count(n + 1)

`conform meter.csp meter.csp` should say `conforms` in a few seconds, since the file is within the
million and has no choice at all. It took 167 seconds, and 172 with a design that does only
`meter.0`. With one plain event in place of the family it takes 1.2 seconds, and as a design under
`--ignore meter` it takes 0.7. Doubling N makes it four times as slow: 100,000 took 7 seconds.

**3. A design that hides an event inside its loop, and a large family around it, takes minutes.**

    -- ref.csp
    event a
    P = a -> P |~| STOP

    -- design.csp
    N = 250000
    event a, wire, log(0..N)
    Charger = Count(0) \ {log}
    Count(n: 0..N) = a -> wire -> log(n) -> [n < N] Count(n + 1) \ {wire}

`conform ref.csp design.csp` should say `conforms` in a second or two. It took 238 seconds. The same
design takes 0.9 seconds with one `\ {log, wire}` at the top, and 1.4 with `--ignore log` in place
of `\ {log}`. Doubling N makes it about four times as slow.

### For the owner to decide

I tried each of these. The first four are as README.md or NOTES.md describes, but could hurt a user.

- **One hiding in the reference unprotects that event everywhere, even if no run gets there.** Take
  a reference with `Station = Idle [] [0 > 1] Service`, `Idle = plug -> unplug -> Idle` and
  `Service = power_on -> STOP \ {power_on}`. Under `--ignore power_on`, the design
  `Charger = power_on -> plug -> unplug -> Charger` conforms, with no warning. A design can also
  hide such an event by itself, even one that the reference does in the open elsewhere. Should an
  event be public whenever the reference can do it in the open, or never really does it hidden?
- **`--ignore log` gives no verdict if both files declare a public `log.audit`.** The ticket makes
  no such exception, and this is the open question in NOTES.md. The vendor's other `log` events then
  have to be named one by one. Covering just the events that aren't public would be as safe.
- **A vendor's file name can act as an option.** A design called `-h` prints the help and exits with
  0, as README.md warns. Now one called `--ignore=overheat` does worse: `conform ../ref.csp *` says
  `acme.csp: conforms` and exits with 0, though acme.csp does a forbidden `overheat` that the
  reference doesn't declare. Putting `--` before the files prevents both.
- **A process behind a false guard counts as used.** A file that begins with a sound `Panel`, which
  ends in `[] [0 > 1] Charger`, conforms whatever its `Charger` does.
- **A small reference whose parallel parts share event names can be too costly to check.** This one
  has 512 states, but against itself it had no verdict after 180 seconds and 6 GB. I don't count it
  as a bug, since the spec asks for the sets of states that the reference could be in, and I have no
  quick way to check it. But README.md doesn't list it among the costly shapes.

      event b, c(0..1)
      Top = P(0) ||| P(0) ||| P(1)
      P(n: 0..1) = c(0) -> b -> c(1) -> P(1 - n) [] c(n) -> (b -> P(1) [] P(n))

## 2027-01-08, of 52060d6

A second review of the same code, which looked where the first didn't. I found no wrong verdict and
no panic, but two more kinds of model are slow. I didn't run the three above again.

What I tried, on the built command:

- 100,000 copies of the examples with tokens changed, dropped or repeated, 200 to a run. Each got
  just one verdict or one message, and each run's exit code fitted them. Each message's place was in
  its file, and at the name that it blamed where I could match one. I didn't check the 10,830
  verdicts against another checker.
- Each example cut short at every byte, as a design, and the two references as references too. None
  was approved that had lost more than its last line break, and no faulty design was approved.
- A folder, `-`, an empty path, a file's name that isn't UTF-8, a pipe that waits 35 seconds, closed
  outputs, and a reference that's replaced during the run.
- 500 nested copies around 500 nested sums, 20,000 parameters, and 40,000 families.
- Growing stations: bays that choose their current, take turns, share a supply or test themselves,
  and references with hidden timers.

### Bugs

Each is slow, and then gives the right verdict. Neither has any hiding, a choice among more than 27
options, or one of the costly shapes that README.md lists.

**1. Four bays that each choose their own current take almost seven minutes.**

    -- ref.csp
    Bays = 4
    event amps(1..Bays, 6..32)
    Station = (||| b: 1..Bays @ Bay(b))
    Bay(b: 1..Bays) = (|~| n: 6..32 @ amps(b, n) -> Bay(b))

design.csp is the same, with `n: 10..32` in the last line.

`conform ref.csp design.csp` should say `conforms` in seconds. The design only drops currents that
the reference leaves to its own choice, and it has 331,776 states, where README.md gives 30 seconds
for 4.8 million. It took 407 seconds, and the reference against itself took 396. Neither side is too
large by itself. The reference takes 1 second with a design whose bays always choose 32. As a
design, ref.csp takes 0.3 seconds under `Any = (|~| b: 1..4 @ (|~| n: 6..32 @ amps(b, n) -> Any))`.

**2. A depot whose 400 bays take turns at one supply takes a minute and 10 GB.**

    -- design.csp
    Bays = 400
    event draw(1..Bays, 6..32), release(1..Bays, 6..32)
    Station = (||| b: 1..Bays @ Bay(b)) [| {draw, release} |] Supply
    Bay(b: 1..Bays) = ([] n: 6..32 @ draw(b, n) -> release(b, n) -> Bay(b))
    Supply = Turn(1)
    Turn(b: 1..Bays) = ([] n: 6..32 @ draw(b, n) -> release(b, n) -> Next(b))
    Next(b: 1..Bays) = [b < Bays] Turn(b + 1) [] [b == Bays] Supply

ref.csp is the same, without the lines that define `Station` and `Bay`.

`conform ref.csp design.csp` should say `conforms` in a few seconds. Just one bay is ever busy, so
the design has 11,200 states. It took 62 seconds and 10.2 GB, while the reference, which behaves the
same, takes 0.3 seconds and 14 MB against itself. 200 bays took 13 seconds and 2.5 GB. At that rate
800 would need 40 GB, which I didn't run.

### For the owner to decide

- **A design can hide a current that's beyond the reference's range, and be approved.** The
  reference is `event plug, unplug, amps(6..32)` and `Idle = plug -> amps(32) -> unplug -> Idle`. A
  design that declares `amps(6..80)`, with
  `Idle = plug -> amps(32) -> amps(80) -> unplug -> Idle \ {amps(80)}`, conforms with no warning.
  That follows README.md, since the reference doesn't declare `amps.80`, but it masks just the kind
  of fault that public events are meant to catch. Should a public family protect every event that
  begins with its name and a dot?
- **A `[]` of options that begin with hidden steps is costly well below README.md's dozen.** With 8
  bays that each run 8 hidden self-tests, I stopped the design below at 97 seconds and 8 GB, with no
  verdict. With 6 tests it took 15 seconds. The reference was
  `Station = ([] b: 1..8 @ plug(b) -> STOP)`. The shape is known, so I don't count it as a bug.

      event plug(1..8), test
      Station = ([] b: 1..8 @ Test(b, 0) \ {test})
      Test(b: 1..8, n: 0..8) = [n < 8] test -> Test(b, n + 1) [] [n == 8] plug(b) -> STOP

- **Hiding a whole family together with one event of each bay takes gigabytes, with no loop.** This
  design took 9 seconds and 8.3 GB, against 0.3 seconds and 98 MB with `\ {log, ack}`. The reference
  was `Station = ([] b: 1..900 @ plug(b) -> unplug(b) -> STOP)`. It isn't minutes, but a smaller
  machine would run out of memory, and README.md doesn't list the shape.

      event plug(1..900), unplug(1..900), ack(1..900), log(1..900, 0..999)
      Station = ([] b: 1..900 @ plug(b) -> Session(b))
      Session(b: 1..900) = log(b, 0) -> ack(b) -> unplug(b) -> STOP \ {log, ack(b)}

- **A mistyped arrow, `-->`, begins a comment, and can drop a fault without a word.** If
  `Idle = plug --> power_on` is followed by a line `-> unplug -> Idle`, it conforms to
  `Idle = plug -> unplug -> Idle`. Should `-->` be a mistake?
- **"It must also accept at least one of" can name an event that wouldn't help.** Against
  `P = a -> P |~| b -> P |~| (a -> P [] c -> P)`, `STOP` is told to accept one of `a, b, c`. A
  design that then accepts `c` is told to accept one of `a, b`. Both reports are true.

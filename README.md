# conform

Checks that a charger's design honors the network's reference behavior. It either confirms that, or
gives a shortest visible history after which the charger can do something forbidden, refuse
something required or spin internally. In CSP's terms, it checks failures-divergences refinement.

Build it with `stet build -o tmp/conform`. Then give it a reference and one or more designs:

    $ cd examples
    $ ../tmp/conform reference.csp sound.csp hasty.csp clingy.csp restless.csp
    sound.csp: conforms
    hasty.csp: can do something forbidden
      after: plug -> card -> approve -> power_on -> stop
      it can do: unplug
      the reference allows only: power_off
    clingy.csp: can refuse something required
      after: plug -> card -> decline
      it can offer only: card
      it must also accept: unplug
    restless.csp: can spin internally
      after: plug -> card
      it can repeat forever, unseen: send, timeout

It exits with 0 if every design conforms, 1 if one doesn't, 2 if a file or the command line can't be
used, and 3 if output was lost. If memory runs out, it exits with 102 or the system kills it, and
the remaining designs get no verdict. Put `--` before files that others have named, since one that's
called `-h` would print the help and exit with 0.

## Ignoring a vendor's telemetry

If a design leaves its logging visible, the report stops at `it can do: log.1`. To look past that
without editing the file, give `--ignore NAME` as often as you need:

    conform --ignore log --ignore ping station.csp acme.csp volta.csp

NAME covers the event of that name, and each whose name begins with NAME and a dot, whether it's in
a family or declared by hand. So `log` covers `log.2.5` but not `logout`, and `log.1` doesn't cover
`log.10`. A NAME needn't cover anything, but one that isn't spelled like a name, such as `log,ping`,
is a mistake in the command line.

In every design of the run, a covered event becomes a hidden step of the whole design, whose parts
still do it together where they did before. Like any hidden step, it can lead to a refusal or a
spin, and a spin's report names it. The reference is read as usual. A design with ignored events can
take about twice the time and memory.

A public event, as defined below, can't be ignored, since that could mask a fault. A design that
declares one that's covered gets no verdict, even if it never does it, and the run exits with 2:

    $ ../tmp/conform --ignore power_on reference.csp hasty.csp
    hasty.csp:2:45: power_on is public in the reference, so --ignore can't hide it

## Writing a model

    -- A comment runs to the end of the line.
    event plug, unplug, self_test
    Private = {self_test}

    Charger = Idle \ Private
    Idle = plug -> self_test -> unplug -> Idle

A file describes the first process that it defines. Events and sets are declared before they're
used, and processes can be in any order. A name has ASCII letters, digits, `_` and `.`, and begins
with a letter or `_`. Each file stands alone, and events in two files are the same if their names
are.

A comment can't begin with two or more dashes and then directly `>`, since `plug --> power_on` would
lose an event to a mistyped arrow. `-- > note`, and a `-->` further into a comment, are fine.

A process that the first one never uses is a mistake, in a reference too, so put the whole charger
before its parts. A process is used if the first one names it, directly or through others, whether
or not a run gets there. That can't catch a wrong order where the processes all lead to each other:
the first is still the start.

The operators are listed from the tightest to the loosest, and parentheses group. A set is written
as `{a, b}` or by its name.

    STOP            does nothing
    a -> P          does the event a, and then behaves as P
    P [] Q          offers both, and the first event decides
    P |~| Q         chooses by itself, in a hidden step
    P [| set |] Q   runs both, which do the set's events together and any others separately
    P ||| Q         runs both separately
    P \ set         turns the set's events into hidden steps

An event is public if the reference declares it, even if it never does it, and it's in no set that
the reference hides. It's a mistake for a design to hide a set with a public event, even around a
part that never does that event. A design may hide its own events, and its parts may do public
events together. It may also hide any event that the reference hides anywhere, even if the reference
does that event in the open elsewhere, so a fault in such an event can still be hidden.

So that every check ends, three kinds of recursion are refused:

    P = P [] a -> STOP                 it takes no step before it's back at itself
    P = a -> (P ||| Q)                 it loops through a parallel operator, so loop inside each part
    P = a -> STOP [] (b -> P \ {b})    it loops through hiding that's an option of [], so hide outside

Parentheses can be nested 500 deep. Otherwise only time and memory limit a model: a design with 4.8
million states took about 30 seconds and 2.6 GB. The reference is explored whole. A design is only
explored through the histories that are no longer than its fault's, with all their hidden steps, and
no further once a spin is found. Four bays that each choose among 27 currents take about 2 seconds
and 200 MB, and 400 bays that take turns at one supply take under a second.

Some shapes cost far more than their size suggests:

- hundreds of parts in one row of `[| set |]`, which parentheses can split up
- a choice among tens of thousands of options
- a `[]` with more than a dozen options that each begin with a hidden step, or fewer with several
- hundreds of different hidden sets that each have a large family, as in `\ {log, ack(b)}`
- a reference whose parallel parts do the same events separately, so that a history doesn't show
  which part did what

## Numbers

    Bays = 2
    event plug(1..Bays), amps(1..Bays, 6..32)
    Station = (||| b: 1..Bays @ plug(b) -> Ramp(b, 6))
    Ramp(b: 1..Bays, n: 6..32) = amps(b, n) -> [n < 32] Ramp(b, n + 1)

`Bays = 2` names a whole number, in digits, before it's used. A value is made of numbers, their
names, variables, parentheses, and `+`, `-` and `*` between two values. The names of numbers and
variables have no dot, and a variable can't take a name that's already in force.

A range includes both ends. An event's or a parameter's range can't be empty, go below zero or use a
variable, and a file's first process has no parameters.

`event amps(1..2, 6..32)` declares a family of ordinary events, from `amps.1.6` to `amps.2.32`.
Reports print those names, and the other file may declare them by hand.

    amps(1, 6)               is the event amps.1.6
    {amps}                   has the whole family
    {amps(b)}                has those of its events that begin with b
    [n < 32] P               is P if that holds, and otherwise STOP, and binds like a -> P
    (||| b: 1..Bays @ P)     joins a copy of P for each b, as [], |~| and [| set |] can too

The comparisons are `==`, `!=`, `<`, `<=`, `>` and `>=`. Copies are always in parentheses, and their
range may use outer variables. If it's empty, `[]` gives STOP and the others are mistakes.

What's checked is the file's written-out form. That has its events and sets, every process without
parameters, and each process with values that those name, directly or through others, whether or not
a run gets there. Nothing behind a false guard is worked out, though a process that's named there is
still used. Recursion and hiding are judged on that form, so a process may nest itself with a count
that runs out, as in `Row(n: 0..3) = [n > 0] (Bay(n) ||| Row(n - 1))`.

In that form, a value outside an event's or a parameter's range is a mistake. So is a number or a
result beyond a billion either way, or making over a million events, processes and copies from
values, in all. A million take a few seconds, unless they have one of the costly shapes above.
Copies of `[| set |]` are split up for you, but a choice among 20,000 events took up to 2 seconds.

The examples have a station whose bays share a supply:

    $ ../tmp/conform station.csp metered.csp greedy.csp
    metered.csp: conforms
    greedy.csp: can do something forbidden
      after: plug.1 -> plug.2 -> draw.1.7
      it can do: draw.2.10
      the reference allows only: draw.2.6, draw.2.7, draw.2.8, draw.2.9, release.1.7, unplug.2

## What's proved, and what's tested

The proofs hold for models of any size. They don't cover reading a file, working out its steps or
printing the verdict, so a slip there could still give a wrong answer. Their terms are defined in
src/parser.stet, src/syntax.stet, src/values.stet, src/behavior.stet and src/verdict.stet.

Proved about the verdict, given the steps that were worked out for the two models:

- A design is only approved if there's no history after which it can do something forbidden, refuse
  something required or spin. So it never passes if it can refuse an event that the reference
  guarantees.
- A reported fault is real: the design can have that history and then that fault. It's never blamed
  for dropping what the reference leaves to its own choice.
- No fault has a shorter history. Among the shortest, a spin is reported first and a refusal last.
- The history has just the visible events of one of the design's runs. Hidden steps aren't in it,
  and don't count toward its length.
- The lists of what the design offers and what the reference allows are exact.
- A reported refusal names each guaranteed event that the design doesn't offer there. It never asks
  for an event that the reference forbids.

An event that the design hides, or that you ignore, is never reported as forbidden. A public event
can't be masked that way, but any other can, even one that the reference hides in just one place and
does in the open elsewhere.

Proved about the files and `--ignore`:

- There's no verdict while a process in either file is unused, or while one of its comments begins
  like a mistyped arrow. That other comments are accepted is only tested.
- A design with no other mistake is refused if, and only if, its written-out form hides a set with a
  public event, or declares a public event that an ignored name covers.
- An ignored name covers just the event of that name, and those that begin with it and a dot.
- None of a design's ignored events is ever in its reported history.
- No process is written out with a value outside its parameter's range, and an event's values never
  pick an event outside its family. That a value out of range is reported as a mistake, and that one
  in range picks the right event or process, is only tested.
- Each single `+`, `-` or `*` is exact, and is refused just if its result is beyond a billion.

Only tested:

- Reading a model, listing the events that it declares, and working out its steps from the
  operators. That includes two shortcuts for large models: no longer hiding an event that can't
  happen in the open, and skipping the steps that a parallel part blocks.
- That a file behaves as its written-out form does, that no part of that form is missed, and that
  the million is counted rightly.
- That a design with ignored events behaves just as if they were hidden around the whole of it.
  Checking a name's spelling, and passing the names on from the command line.
- Which mistake is reported first, and its place and words.
- How long a check takes, and its memory.
- That every check ends, that the three kinds of recursion and a reference which can spin are
  refused, and which hidden events a spin's report names.
- Matching the two files' events by name, handing the models to the proved search, and turning its
  answer into the report and the exit code.

Besides examples, 9,000 random pairs of models are compared with a separate, plain account of CSP,
which follows every history. They have up to five events and four parallel parts. Of those pairs,
6,820 reach a verdict, 3,106 of them with a design that does a hidden event. The account merges
nested hidings and repeated options, as the checker does, so 3,000 small pairs among them are also
compared with one that merges nothing, up to the reported length, or up to four events for a design
that conforms. Another 3,000 random models test that just the three kinds of recursion are refused,
and that the rest have an end of states. Others test the messages for unused processes, and for
public events that are hidden or ignored. 3,000 pairs are also compared with the account while one
or two of the design's events are ignored, and 1,452 of those reach a verdict.

Those models are too small to take the shortcuts, so others are run with and without them. Over 500
that the first one changes have to behave the same, and over 1,000 that the second one changes have
to match step for step.

6,000 random models that use numbers, each with three values of a constant, are written out by
separate code as files that use none. Each has to have that file's mistakes and verdicts, with
histories of the same length. The reports on 3,000 random pairs without numbers are pinned, word for
word, to what they were before there were numbers.

Checked at run time, where a failure stops the command with no verdict for that design or any later
one: that the reference can always settle, that a state's steps are worked out before they're read,
and any index or conversion that the compiler can't show to be safe.

# conform

A charging network takes chargers from many vendors, and each has to behave as the network expects.
`conform` checks that on the charger's design. You give it two text files, called models. The
*reference* describes what the network expects, and the *design* describes a vendor's charger.

A model says which *events*, such as `plug` or `power_on`, can happen in what order. It may also
take *hidden steps*, which nobody outside can see. A *history* is the visible events so far. The
command either confirms that the design conforms, or gives a shortest history after which it has one
of three faults:

- It can do something that the reference forbids.
- It can refuse something that the reference requires.
- It can *spin*, which means that it takes hidden steps forever.

If you know CSP, this is a check of failures-divergences refinement.

## Checking a design

Build the command with `stet build -o tmp/conform`. Then give it a reference and one or more
designs. The commands on this page all run in the folder examples/.

    $ cd examples
    $ ../tmp/conform reference.csp sound.csp hasty.csp clingy.csp restless.csp
    sound.csp: conforms
    hasty.csp: can do something forbidden
      after: plug -> card -> approve -> power_on -> stop
      it can do: unplug
      the reference allows only: power_off
    clingy.csp: can refuse something required
      after: plug -> card -> decline
      it can offer only: card
      it must also accept: unplug
    restless.csp: can spin internally
      after: plug -> card
      it can repeat forever, unseen: send, timeout

A file that has a mistake in it gets a message with the line and column, and no verdict. A reference
that can spin is refused too, since every design would conform from that point on.

The command exits with 0 if every design conforms, 1 if one doesn't, 2 if a file or the command line
can't be used, and 3 if output was lost.

## Writing a model

    -- A comment runs to the end of the line.
    event plug, unplug, self_test
    Private = {self_test}

    Charger = Idle \ Private
    Idle = plug -> self_test -> unplug -> Idle

This file declares three events and a set, and defines two *processes*. A file describes its first
process, so this one is a charger that tests itself, out of sight, whenever it's plugged in.

Events and sets are declared before they're used, and the other processes can be in any order. A
name has ASCII letters, digits, `_` and `.`, and begins with a letter or `_`. Each file stands
alone, and events in two files are the same if their names are.

These are the operators, from the tightest to the loosest. Parentheses group, and a set is written
as `{a, b}` or by its name.

    STOP            does nothing
    a -> P          does the event a, and then behaves as P
    P [] Q          offers both, and the first event decides
    P |~| Q         chooses by itself, in a hidden step
    P [| set |] Q   runs both, which do the set's events together and any others separately
    P ||| Q         runs both separately
    P \ set         turns the set's events into hidden steps

### Public events

An event is *public* if the reference declares it, even if it never does it, and it's in no set that
the reference hides. Hiding such an event could mask a fault. So it's a mistake for a design to hide
a set that has a public event, even around a part that never does that event.

A design may hide its own events, and any that the reference hides. Its parts may do public events
together.

### Other mistakes

A process that the first one never uses is a mistake, in a reference too, so put the whole charger
before its parts. A process is used if the first one names it, directly or through others, whether
or not a run gets there.

A comment can't begin with two or more dashes and then directly `>`, since `plug --> power_on` would
lose an event to a mistyped arrow. `-- > note`, and a `-->` further into a comment, are fine.

So that every check ends, three kinds of recursion are refused:

    P = P [] a -> STOP                 it takes no step before it's back at itself
    P = a -> (P ||| Q)                 it loops through a parallel operator, so loop inside each part
    P = a -> STOP [] (b -> P \ {b})    it loops through hiding that's an option of [], so hide outside

Parentheses can be nested 500 deep, and no deeper.

### Numbers

Events and processes can carry numbers. This station has two bays, and each ramps its current up
from 6 to 32 amps:

    Bays = 2
    event plug(1..Bays), amps(1..Bays, 6..32)
    Station = (||| b: 1..Bays @ plug(b) -> Ramp(b, 6))
    Ramp(b: 1..Bays, n: 6..32) = amps(b, n) -> [n < 32] Ramp(b, n + 1)

`Bays = 2` names a whole number, in digits, before it's used. A value is made of numbers, their
names, variables, parentheses, and `+`, `-` and `*` between two values. The names of numbers and
variables have no dot, and a variable can't take a name that's already in force.

A range includes both ends. An event's or a parameter's range can't be empty, go below zero or use a
variable, and a file's first process has no parameters.

`event amps(1..2, 6..32)` declares a *family* of ordinary events, from `amps.1.6` to `amps.2.32`.
Reports print those names, and the other file may declare them by hand.

    amps(1, 6)               is the event amps.1.6
    {amps}                   has the whole family
    {amps(b)}                has those of its events that begin with b
    [n < 32] P               is P if that guard holds, and otherwise STOP, and binds like a -> P
    (||| b: 1..Bays @ P)     joins a copy of P for each b, as [], |~| and [| set |] can too

The comparisons are `==`, `!=`, `<`, `<=`, `>` and `>=`. Copies are always in parentheses, and their
range may use outer variables. If it's empty, `[]` gives STOP and the others are mistakes.

What's checked is the file's *written-out form*. That has its events and sets, every process without
parameters, and each process with values that those name, directly or through others, whether or not
a run gets there. Nothing behind a false guard is worked out, though a process that's named there is
still used. Recursion and hiding are judged on that form, so a process may nest itself with a count
that runs out, as in `Row(n: 0..3) = [n > 0] (Bay(n) ||| Row(n - 1))`.

In that form, a value outside an event's or a parameter's range is a mistake. So is a number or a
result beyond a billion either way, or making over a million events, processes and copies from
values, in all.

The examples have a station whose bays share a supply:

    $ ../tmp/conform station.csp metered.csp greedy.csp
    metered.csp: conforms
    greedy.csp: can do something forbidden
      after: plug.1 -> plug.2 -> draw.1.7
      it can do: draw.2.10
      the reference allows only: draw.2.6, draw.2.7, draw.2.8, draw.2.9, release.1.7, unplug.2

## Ignoring a vendor's telemetry

If a design leaves its logging visible, the report stops there. To look past that without editing
the file, give `--ignore NAME`, as often as you need:

    $ ../tmp/conform reference.csp chatty.csp
    chatty.csp: can do something forbidden
      after: plug -> card -> approve
      it can do: log.approved
      the reference allows only: power_on
    $ ../tmp/conform --ignore log reference.csp chatty.csp
    chatty.csp: conforms

NAME covers the event of that name, and each whose name begins with NAME and a dot, whether it's in
a family or declared by hand. So `log` covers `log.2.5` but not `logout`, and `log.1` doesn't cover
`log.10`. A NAME needn't cover anything, but one that isn't spelled like a name, such as `log,ping`,
is a mistake in the command line.

In every design of the run, a covered event becomes a hidden step of the whole design, whose parts
still do it together where they did before. Like any hidden step, it can lead to a refusal or a
spin, and a spin's report names it. The reference is read as usual.

A public event can't be ignored, since that could mask a fault. A design that declares one that's
covered gets no verdict, even if it never does it, and the run exits with 2:

    $ ../tmp/conform --ignore power_on reference.csp hasty.csp
    hasty.csp:2:45: power_on is public in the reference, so --ignore can't hide it

## Limits

**Only public events are protected.** Any other can be hidden or ignored, and then it isn't reported
as forbidden. So a design can hide `amps.80` if the reference's range stops at 32. One hiding in the
reference's written-out form unprotects an event, even if no run gets there, and even if the
reference does that event in the open elsewhere.

**A file's name can act as an option.** A file called `--ignore=overheat` acts as that option unless
`--` comes first, and one called `-h` prints the help and exits with 0. So put `--` before files
that others have named:

    $ ../tmp/conform -- reference.csp sound.csp
    sound.csp: conforms

**Accepting just one event from an "at least one of" list may not be enough.** A refusal's report
has such a list when the reference chooses by itself among several sets of events to offer. The
design has to accept the whole of one of those sets.

**A wrong order of processes isn't always caught.** If they all lead to each other, none is unused,
and the first is still the start.

## Time and memory

The reference is explored whole. A design is only explored through the histories that are no longer
than its fault's, with all their hidden steps, and no further once a spin is found. The command sets
no limit on time or memory. If memory runs out, it exits with 102 or the system kills it, and the
remaining designs get no verdict.

A depot whose 400 bays take turns at one supply takes under a second. Four bays that each choose
among 27 currents take a few seconds and 200 MB. A file that makes a million events, processes and
copies takes a few seconds too. A design with 4.8 million states took about 30 seconds and 2.6 GB.
Ignoring events can about double a design's time and memory.

These shapes cost far more than their size suggests:

- Hundreds of parts are in one row of `[| set |]`. Parentheses can split that up, and copies are
  split up for you.
- A choice has tens of thousands of options. One among 20,000 events took up to 2 seconds.
- A `[]` has more than a dozen options that each begin with a hidden step, or fewer with several.
- Hundreds of different hidden sets each have a large family, as in `\ {log, ack(b)}`.
- A reference's parallel parts do the same events separately, so that a history doesn't show which
  part did what.

## What's proved

The search for a fault is proved right, for models of any size. Reading a file, working out its
steps and printing the verdict are mostly only tested, so a slip there could still give a wrong
answer. The proofs' terms are defined in src/comments.stet, src/syntax.stet, src/values.stet,
src/behavior.stet and src/verdict.stet.

This is proved about the verdict, given the steps that were worked out for the two models:

- A design is only approved if there's no history after which it can do something forbidden, refuse
  something required or spin. So it never passes if it can refuse an event that the reference
  guarantees.
- A reported fault is real: the design can have that history and then that fault. It's never blamed
  for dropping what the reference leaves to its own choice.
- No fault has a shorter history. Among the shortest, a spin is reported first and a refusal last.
- The history has just the visible events of one of the design's runs. Hidden steps aren't in it,
  and don't count toward its length.
- The lists of what the design offers and what the reference allows are exact.
- A reported refusal names each guaranteed event that the design doesn't offer there. It never asks
  for an event that the reference forbids.

This is proved about the files and `--ignore`:

- There's no verdict while a process in either file is unused, or while one of its comments begins
  like a mistyped arrow. That other comments are accepted is only tested.
- A design with no other mistake is refused if, and only if, its written-out form hides a set with a
  public event, or declares a public event that an ignored name covers.
- An ignored name covers just the event of that name, and those that begin with it and a dot.
- None of a design's ignored events is ever in its reported history.
- No process is written out with a value outside its parameter's range, and an event's values never
  pick an event outside its family. That a value out of range is reported as a mistake, and that one
  in range picks the right event or process, is only tested.
- Each single `+`, `-` or `*` is exact, and is refused just if its result is beyond a billion.

## What's only tested

- A model is read rightly, with all the events that it declares, and its steps are those that its
  operators call for.
- Two shortcuts for large models change nothing that a model does. One stops hiding an event that
  can no longer happen in the open, and the other skips the steps that a parallel part blocks.
- A file behaves as its written-out form does, no part of that form is missed, and the million is
  counted rightly.
- A design with ignored events behaves just as if they were hidden around the whole of it. The names
  on the command line are checked for their spelling, and passed on.
- The right mistake is reported first, with the right place and words.
- Every check ends, and the three kinds of recursion and a reference that can spin are refused.
- A spin's report names the hidden events of one loop.
- The two files' events are matched by name, the models are handed to the proved search, and its
  answer is turned into the right report and exit code.
- Large models of everyday shapes are checked in reasonable time, and some in limited memory.

Besides examples, the tests try thousands of random models. The main ones compare each verdict and
its evidence with a separate, plain account of CSP, which follows every history. That account
simplifies models by two laws that the checker uses too, so it's compared in turn, on short
histories, with one that uses none.

Those models are small, with up to five events and four parallel parts, so they would never take the
shortcuts. Other tests force each shortcut on, and compare a model with and without it. Models that
use numbers are compared with forms that separate code writes out. One test pins thousands of
reports word for word, so that a change in how ties are broken is noticed.

A few things are checked as the command runs: that the reference can always settle, that a state's
steps are worked out before they're read, and any index or conversion that the compiler can't show
to be safe. If one fails, the command stops, with no verdict for that design or any later one.

To check it all, run `stet prove --thorough` and then `stet test --thorough --scripts`.

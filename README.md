# conform

Checks that a charger's design honors the network's reference behavior. It either confirms that, or
gives a shortest visible history after which the charger can do something forbidden, refuse
something required or spin internally. In CSP's terms, it checks failures-divergences refinement.

Build it with `stet build -o tmp/conform`. Then give it a reference and one or more designs:

    $ cd examples
    $ ../tmp/conform reference.csp sound.csp hasty.csp clingy.csp restless.csp
    sound.csp: conforms
    hasty.csp: can do something forbidden
      after: plug -> card -> approve -> power_on -> stop
      it can do: unplug
      the reference allows only: power_off
    clingy.csp: can refuse something required
      after: plug -> card -> decline
      it can offer only: card
      it must also accept: unplug
    restless.csp: can spin internally
      after: plug -> card
      it can repeat forever, unseen: send, timeout

It exits with 0 if every design conforms, 1 if one doesn't, 2 if a file or the command line can't be
used, and 3 if output was lost.

## Writing a model

    -- A comment runs to the end of the line.
    event plug, unplug, self_test
    Private = {self_test}

    Charger = Idle \ Private
    Idle = plug -> self_test -> unplug -> Idle

A file describes the first process that it defines. Events and sets are declared before they're
used, and processes can be in any order. A name has ASCII letters, digits, `_` and `.`, and begins
with a letter or `_`. Each file stands alone, and events in two files are the same if their names
are.

The operators are listed from the tightest to the loosest, and parentheses group. A set is written
as `{a, b}` or by its name.

    STOP            does nothing
    a -> P          does the event a, and then behaves as P
    P [] Q          offers both, and the first event decides
    P |~| Q         chooses by itself, in a hidden step
    P [| set |] Q   runs both, which do the set's events together and any others separately
    P ||| Q         runs both separately
    P \ set         turns the set's events into hidden steps

So that every check ends, three kinds of recursion are refused:

    P = P [] a -> STOP                 it takes no step before it's back at itself
    P = a -> (P ||| Q)                 it loops through a parallel operator, so loop inside each part
    P = a -> STOP [] (b -> P \ {b})    it loops through hiding that's an option of [], so hide outside

Parentheses can be nested 500 deep. Otherwise only time and memory limit a model: a design with 4.8
million states took about 30 seconds and 2.6 GB. The reference is always explored whole, but a design
only as far as its first fault.

## What's proved, and what's tested

Proved, for any input on which the code returns:

- Given the reference's states and their steps, the set of states that it could be in, at the start
  and after each event, is exact. So are its menus, which are the sets of events that it could settle
  on offering from there. Remembering those answers never changes them.
- A settled design passes the refusal check exactly when it offers all of one of those menus. If it
  refuses an event that's on every menu, it fails and that event is named. The events that are named
  as missing really are required, and really are refused.

Only tested:

- Reading a model, working out its steps, finding spins, the search that applies the rules above, and
  the report. So the verdict as a whole, that its history is shortest and free of hidden steps, and
  that every check ends, are tested and not proved. Besides examples, 3,000 random pairs of models
  are compared with a separate, plain account of CSP, which tries every history up to the reported
  length, or up to four events for a design that conforms.

Indexes and conversions that the compiler can't show to be safe are checked at run time.

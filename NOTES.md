# Notes

## Open questions about the spec

1. **May a design refuse everything when the reference chooses between events?** If the reference
   picks `start` or `decline` by itself, it guarantees neither, but it always accepts one of them.
   The spec speaks of "an event that the reference guarantees", and also of "refusals to respond".
   We take the stricter reading, which is that of CSP's failures-divergences refinement: the design
   may keep either option, but it may not drop both.
2. **What if the reference itself can spin?** In CSP, every design conforms from that point on. That
   would approve a faulty charger because of a slip in the reference, so such a reference is refused
   as a mistake in the input.
3. **Does a forbidden event count toward the history's length?** We say no. The spec has a history
   "after which" the fault happens, so all three kinds of fault are measured in the same way.
4. **Should a process that's never used be a mistake?** A file describes its first process. If a
   vendor writes the parts first and the whole charger last, only the first part is checked, and it
   may conform where the charger wouldn't. We allow unused processes, with no warning. Refusing them
   would catch that slip, but would also refuse a file that keeps spare definitions.
5. **May a design hide one of the reference's own events?** We say yes, as CSP does. So a part that
   does `power_on` at a forbidden time, and hides it, isn't blamed. If the reference's events can
   always be seen in the real world, hiding one should be a mistake.
6. **Should each design have a limit on time and memory?** There's none, so one design that's too
   large leaves those after it on the command line with no verdict.

## Rules that must always hold

1. A charger that can do something forbidden, refuse something required or spin is never approved.
2. A charger is never blamed for something that it can't do, or that the reference allows.
3. No fault has a shorter visible history than the one that's reported.
4. A hidden step never appears in a history, and never counts toward its length.
5. A design may drop what the reference leaves to its own choice, but it may never refuse an event
   that the reference guarantees to accept.
6. Every check ends. A model with a mistake in it gets a message that says where, and no verdict.

## Other rules

- Of the faults with a shortest history, a spin is reported first, then a forbidden event, and then
  a refusal. Other ties are broken arbitrarily, but the same files always give the same report.
- A loop of hidden steps is a spin even if it has a way out, since nothing makes the charger take it.
- A design only refuses an event in a state that has no hidden step left to take.
- An event that the reference hides, or doesn't have, is forbidden unless the design hides it too.
- A spin's report names the hidden events in one loop, on a line apart from the history.
- A design's file that can't be used doesn't stop the others from being checked, and the run exits
  with 2 even if another design has a fault.
- A comment ends with LF, CR LF or the end of the file. If more text follows another kind of line
  break in it, such as a lone CR, that's a mistake, since editors disagree on where the line ends.
- Only a file's first mistake is reported. The ends of comments are checked before anything else. A
  process that's never defined is only noticed once the whole file has been read, and recursion is
  checked after that.
- A mistake counts even in a definition that's never used.

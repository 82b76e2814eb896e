# Notes

## Rules that must always hold

1. A design is never approved if it can do something forbidden, spin, or refuse something required,
   such as an event that the reference guarantees to accept.
2. A design is never blamed for something that it can't do, or that the reference allows. So it may
   drop what the reference leaves to its own choice, and a usable reference conforms to itself.
3. No fault has a shorter visible history than the one that's reported.
4. A hidden step, which an ignored event is too, never appears in a history, and never counts toward
   its length.
5. Every check ends.
6. A file with a mistake in it gets a message that says where, and no verdict. An unused process, a
   value out of range in the written-out form and a comment that begins like a mistyped arrow are
   always mistakes.
7. No design gets a verdict while it hides a public event, or declares one that `--ignore` covers.
8. A usable file behaves just as its written-out form does, with the same verdict and as short a
   history.

## Other rules

- Where the reference chooses among options by itself, a design may keep any of them, but it may not
  drop them all.
- A forbidden event doesn't count toward the history's length.
- Of the faults with a shortest history, a spin is reported first, then a forbidden event, and then
  a refusal. Other ties are broken arbitrarily, but the same files always give the same report.
- A loop of hidden steps is a spin even if it has a way out, since nothing makes the charger take
  it.
- A design only refuses an event in a state that has no hidden step left to take.
- An event that the reference hides, or doesn't have, is forbidden unless the design hides it too.
- A design's file that can't be used doesn't stop the others from being checked, and the run exits
  with 2 even if another design has a fault.
- A comment ends with LF, CR LF or the end of the file. If more text follows another kind of line
  break in it, such as a lone CR, that's a mistake, since editors disagree on where the line ends.
- Only a file's first mistake is reported. The beginnings and ends of comments are checked before
  anything else, in the file's order. A process that's never defined, or is given the wrong count of
  values above its definition, is only noticed once the whole file has been read. Then come the
  written-out form's mistakes, and then its recursion, even in a process without parameters that's
  never used. The earliest unused process is next, and then a design's earliest hidden set that has
  a public event, or a reference's spin. An ignored public event is last.
- Of a hidden set's public events, in all of its copies, the alphabetically first is named. As in a
  report's lists, that's ASCII order, so capitals come before small letters.
- `STOP` and `event` are the only reserved words.
- A family's events share the file's one namespace, so after `event a(1..2)` it may write `a.1`, and
  it can't declare that name as anything, above or below. `a.01` is another name, but `a(01)` is
  `a.1`.
- Each `+`, `-` and `*` has a result that's held to a billion, even if the whole value is smaller.
- The million counts each event of a family, each process with values once, and each copy. Events
  and processes without values don't count.
- The range of copies isn't a declared one, so it may go below zero, and an empty one is only a
  mistake in the written-out form. A process that's named in no copy at all is still used.
- A single copy stands by itself, with no operator, so it adds no hidden step and no parallel part.
- In `([| set |] b: 1..n @ P)`, the set can't use b, and is worked out even for a single copy.
- A variable may take a name that's first used further down, outside its scope.
- A result beyond a billion in a declared range is reported at once, in reading.
- `--ignore` makes one hidden set, of the covered events that the design declares, whether or not it
  does them. What's judged is the design with that set hidden, even if its file is the reference's.
  A public event in the set is reported where the design declares it.
- A NAME is only checked for its spelling, so `event`, `STOP` and `log.` are allowed. `event` covers
  `event.sent`, but `log.` doesn't cover `log.1`.

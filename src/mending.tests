// Mends the mistakes that would keep most random models from getting a verdict.
import ./plain { Action, Program }
import ./recursion { true_complaints, unused_definitions }

// Drops the definitions that are never used, so that a random model isn't refused for them. One
// whose recursion is refused stays whole, since that mistake has to be reported first.
pub fn without_unused(program: Program) -> Program {
  if not true_complaints(program).is_empty() { return program }
  program.without(unused_definitions(program))
}

// Makes a random pair fit for a verdict, without changing what either model does. So that the
// design keeps all of its hiding, the reference also hides those events, in an option that's STOP.
pub fn admissible(pair: (Program, Program)) -> (Program, Program) {
  var reference = without_unused(pair.0)
  design = without_unused(pair.1)
  public = Action.all.filter(it => design.hides(it) and not reference.hides(it))
  if not public.is_empty() {
    reference.definitions[0] = :external(reference.definitions[0], :hide(:stop, public))
  }

  (reference, design)
}

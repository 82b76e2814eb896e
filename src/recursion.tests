// README.md's three kinds of refused recursion, and its unused processes, worked out on plain
// process trees. It shares no code with model.stet.
import graph
import ./plain { Process, Program }

// Returns each complaint that would be true of the program, as "line:column: message". A program
// that has none has to be accepted.
pub fn true_complaints(program: Program) -> List<Text> {
  var complaints = List<Text>()
  for at in 0..program.definitions.size {
    name: Process = :call(at)
    blame = "{at + 2}:1: P{at}"
    if below(program, name, it => it is not :prefix(_, _) | :internal(_, _)).has(name) {
      complaints.push("{blame} leads back to itself with no event or |~| on the way")
    }

    in_loop =
      below(program, name, _ => true).keys().filter(it => below(program, it, _ => true).has(name))
    if in_loop.any(it => it is :parallel(_, _, _)) {
      complaints.push(
        "{blame} restarts itself inside a parallel part, so it could grow without end"
      )
    }

    options = in_loop
      .filter(it => it is :external(_, _))
      .flat_map(choice => below(program, choice, it => it is not :prefix(_, _)).keys())
    if options.any(it => it is :hide(_, _) and in_loop.has(it)) {
      complaints.push(
        "{blame} restarts itself inside an option of [] that has \\, so it could grow without end"
      )
    }
  }

  complaints
}

// Returns the positions of the definitions that the first one never uses, in order.
pub fn unused_definitions(program: Program) -> List<Int> {
  used = below(program, :call(0), _ => true)
  List
    .filled_by(program.definitions.size, at => at)
    .filter(at => at > 0 and not used.has(:call(at)))
}

// Returns the operands of `top`, and theirs in turn, looking only inside those that are open.
fn below(program: Program, top: Process, is_open: fn(Process) -> Bool) -> Set<Process> {
  graph.reachable(operands(program, top), it => if is_open(it) {
    operands(program, it)
  } else {
    []
  })
}

fn operands(program: Program, process: Process) -> List<Process> {
  match process {
    :stop => []
    :call(at) => [program.definitions[at]]
    :prefix(_, inner) | :hide(inner, _) => [inner]
    :external(left, right) | :internal(left, right) | :parallel(left, _, right) => [left, right]
  }
}

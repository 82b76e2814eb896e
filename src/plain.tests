// A slow, obvious account of what models mean, to test the checker against. It rewrites whole
// process trees by the textbook rules, simplifies nothing, and shares no code with the checker.
import graph

pub type Action = a | b | c | d | e

pub type Process =
  | stop
  | call(Int)
  | prefix(Action, Process)
  | external(Process, Process)
  | internal(Process, Process)
  | parallel(Process, List<Action>, Process)
  | hide(Process, List<Action>)

// The first definition is the one that runs.
pub data Program { definitions: List<Process> }

pub fn Program.source(self) -> Text {
  var text = "event a, b, c, d, e\n"
  for at, body in @definitions { text.add("P{at} = {written(body)}\n") }
  text
}

// Writes only the parentheses that README.md's order of operators calls for.
fn written(process: Process) -> Text {
  own = looseness(process)
  match process {
    :stop => "STOP"
    :call(at) => "P{at}"
    :prefix(action, next) => "{action.name} -> {operand(next, own)}"
    :external(left, right) => "{operand(left, own)} [] {operand(right, own - 1)}"
    :internal(left, right) => "{operand(left, own)} |~| {operand(right, own - 1)}"
    :parallel(left, [], right) => "{operand(left, own)} ||| {operand(right, own - 1)}"
    :parallel(left, set, right) => {
      "{operand(left, own)} [| {written_set(set)} |] {operand(right, own - 1)}"
    }
    :hide(inner, set) => "{operand(inner, own)} \\ {written_set(set)}"
  }
}

fn operand(process: Process, loosest: Int) -> Text {
  if looseness(process) <= loosest { written(process) } else { "({written(process)})" }
}

table looseness(process: Process) -> Int {
  :stop or :call(_) or :prefix(_, _) => 0
  :external(_, _)                    => 1
  :internal(_, _)                    => 2
  :parallel(_, [], _)                => 4
  :parallel(_, _, _)                 => 3
  :hide(_, _)                        => 5
}

fn written_set(set: [Action]) -> Text { "\{{set.map(it => it.name).join(", ")}}" }

// Whether the action is in any of its hidden sets.
pub fn Program.hides(self, action: Action) -> Bool { @definitions.any(it => it.hides(action)) }

fn Process.hides(self, action: Action) -> Bool {
  match self {
    :stop | :call(_) => false
    :prefix(_, next) => next.hides(action)
    :external(left, right) | :internal(left, right) | :parallel(left, _, right) => {
      left.hides(action) or right.hides(action)
    }
    :hide(inner, set) => set.has(action) or inner.hides(action)
  }
}

// Leaves out some definitions, which the others mustn't call.
pub fn Program.without(self, dropped: [Int]) -> Program {
  var definitions = List<Process>()
  for at, body in @definitions {
    if not dropped.has(at) { definitions.push(renumbered(body, dropped)) }
  }

  Program { definitions }
}

fn renumbered(process: Process, dropped: [Int]) -> Process {
  match process {
    :stop => :stop
    :call(at) => :call(at - dropped.count(it => it < at))
    :prefix(action, next) => :prefix(action, renumbered(next, dropped))
    :external(left, right) => :external(renumbered(left, dropped), renumbered(right, dropped))
    :internal(left, right) => :internal(renumbered(left, dropped), renumbered(right, dropped))
    :parallel(left, set, right) => {
      :parallel(renumbered(left, dropped), set, renumbered(right, dropped))
    }
    :hide(inner, set) => :hide(renumbered(inner, dropped), set)
  }
}

// A hidden step has no action. Unless it's an internal choice, it has the one that was hidden.
pub data Step { action: Action?, unseen: Action? = none, next: Process }

pub fn Program.steps(self, process: Process) -> List<Step> {
  match process {
    :stop => []
    :call(at) => @steps(@definitions[at])
    :prefix(action, next) => [Step { action, next }]
    :internal(left, right) => [
      Step { action: none, next: left },
      Step { action: none, next: right },
    ]
    :external(left, right) => {
      @steps(left).map(it => if it.action is none {
        Step { ..it, next: :external(it.next, right) }
      } else {
        it
      })
        + @steps(right).map(it => if it.action is none {
          Step { ..it, next: :external(left, it.next) }
        } else {
          it
        })
    }
    :parallel(left, set, right) => @parallel_steps(left, set, right)
    :hide(inner, set) => @steps(inner).map(it => Step {
      action: if it.is_in(set) { none } else { it.action },
      unseen: if it.is_in(set) { it.action } else { it.unseen },
      next: :hide(it.next, set),
    })
  }
}

fn Program.parallel_steps(self, left: Process, set: [Action], right: Process) -> List<Step> {
  lefts = @steps(left)
  rights = @steps(right)
  var steps = List<Step>()
  for step in lefts {
    if not step.is_in(set) {
      steps.push(Step { ..step, next: :parallel(step.next, set, right) })
    }

    for other in rights {
      if step.is_in(set) and step.action == other.action {
        steps.push(Step { ..step, next: :parallel(step.next, set, other.next) })
      }
    }
  }

  for step in rights {
    if not step.is_in(set) {
      steps.push(Step { ..step, next: :parallel(left, set, step.next) })
    }
  }

  steps
}

fn Step.is_in(self, set: [Action]) -> Bool { @action is some(action) and set.has(action) }

// What a program can do after some history.
pub type Outlook { pub readonly spins: Bool, steps: List<List<Step>> }

pub fn Program.start(self) -> Outlook { @outlook([:call(0)]) }

pub fn Program.after(self, outlook: Outlook, action: Action) -> Outlook {
  @outlook(
    outlook.steps.flat_map(steps => steps.filter(it => it.action == action)).map(it => it.next)
  )
}

fn Program.outlook(self, starts: [Process]) -> Outlook {
  var settled = Set<Process>()
  for start in starts {
    if not @settles(start, 0, edit settled) { return Outlook { spins: true, steps: [] } }
  }

  states = graph.reachable(starts, state => @hidden_successors(state))
  Outlook { spins: false, steps: states.map(state => @steps(state)) }
}

fn Program.hidden_successors(self, process: Process) -> List<Process> {
  @steps(process).filter(step => step.action is none).map(step => step.next)
}

// The trees of a program that spins can grow forever, so a loop may never close. But the tests'
// programs are small, and those that settle do so in far fewer than 60 steps. A process spins if a
// running operand does, and trying those first finds a spin before the trees multiply.
fn Program.settles(self, process: Process, depth: Int, edit settled: Set<Process>) -> Bool {
  if settled.has(process) { return true }
  if depth > 60 { return false }
  running: List<Process> = match process {
    :stop | :prefix(_, _) | :internal(_, _) => []
    :call(at) => [@definitions[at]]
    :external(left, right) | :parallel(left, _, right) => [left, right]
    :hide(inner, _) => [inner]
  }

  for next in running + @hidden_successors(process) {
    if not @settles(next, depth + 1, edit settled) { return false }
  }

  settled.add(process)
  true
}

pub fn Outlook.can_do(self, action: Action) -> Bool {
  @steps.any(steps => steps.any(step => step.action == action))
}

// Whether it can come to rest in a state that accepts none of the actions.
pub fn Outlook.can_refuse(self, actions: [Action]) -> Bool {
  @steps.any(steps => steps.all(step => step.action is not none and not step.is_in(actions)))
}

// Every set of actions. The first 2^n are the sets of the first n actions.
pub const action_sets: List<List<Action>> =
  List.filled_by(1 << Action.all.size, bits => Action.all.filter(it => (bits >> Int(it)) % 2 == 1))

pub type Kind = spin | forbidden | refusal

// Returns the length of the shortest history that ends in a fault, and the first kind of fault at
// that length. It tries every history of up to `limit` events. The reference mustn't spin.
pub fn first_fault(reference: Program, design: Program, limit: Int) -> (Int, Kind)? {
  var outlooks: List<(Outlook, Outlook)> = [(reference.start(), design.start())]
  for length in 0..=limit {
    if outlooks.any(((_, actual)) => actual.spins) { return (length, :spin) }
    if outlooks.any(
      ((allowed, actual)) => Action.all.any(it => actual.can_do(it) and not allowed.can_do(it))
    ) {
      return (length, :forbidden)
    }

    if outlooks.any(
      ((allowed, actual)) => action_sets.any(
        it => actual.can_refuse(it) and not allowed.can_refuse(it)
      )
    ) {
      return (length, :refusal)
    }

    if length == limit { break }
    outlooks = outlooks.flat_map(((allowed, actual)) => {
      Action.all
        .filter(it => actual.can_do(it))
        .map(it => (reference.after(allowed, it), design.after(actual, it)))
    })
  }

  none
}

// Returns the length of the shortest history after which it can spin, up to `limit`.
pub fn Program.first_spin(self, limit: Int) -> Int? {
  var outlooks: List<Outlook> = [@start()]
  for length in 0..=limit {
    if outlooks.any(it => it.spins) { return length }
    if length == limit { break }
    outlooks =
      outlooks.flat_map(now => Action.all.filter(it => now.can_do(it)).map(it => @after(now, it)))
  }

  none
}

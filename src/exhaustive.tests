// Follows the plain account's steps through every history, however long. To run out of states, it
// has to apply two laws of CSP. plain.tests applies none, and so checks them for short histories.
import graph
import ./plain { Action, Kind, Process, Program, action_sets }

// Rewrites the parts that are running. Two hidings are one, and a choice is a set of options.
fn simplified(process: Process) -> Process {
  match process {
    :stop | :call(_) | :prefix(_, _) | :internal(_, _) => process
    :parallel(left, set, right) => :parallel(simplified(left), set, simplified(right))
    :hide(inner, set) => match simplified(inner) {
      :hide(core, also) => :hide(core, Action.all.filter(it => set.has(it) or also.has(it)))
      other => :hide(other, set)
    }
    :external(_, _) => {
      var distinct = Set.of(options(process)).keys().sorted_by(option => "{option}")
      var choice = distinct.pop() else panic("a choice has options")
      for option in distinct { choice = :external(option, choice) }
      choice
    }
  }
}

fn options(process: Process) -> List<Process> {
  :external(left, right) = process else return [simplified(process)]
  options(left) + options(right)
}

data Edge { action: Action?, unseen: Action?, target: Int }

// Every state of a program, by number. The first is the start.
pub type Chart { edges: List<List<Edge>> }

pub fn Chart.of(program: Program, ignored: [Action] = []) -> Chart {
  start: Process = if ignored.is_empty() { :call(0) } else { :hide(:call(0), ignored) }
  var states = Set.of([start]), edges = List<List<Edge>>()
  while edges.size < states.size {
    edges.push(program.steps(states.key_at(edges.size)).map(step => {
      next = simplified(step.next)
      states.add(next)
      Edge {
        action: step.action,
        unseen: step.unseen,
        target: states.position(next) else panic("it was just added"),
      }
    }))
  }

  Chart { edges }
}

// Whether some run does an action that's hidden.
pub fn Chart.has_unseen_action(self) -> Bool {
  @edges.any(edges => edges.any(edge => edge.unseen is not none))
}

fn Chart.targets(self, state: Int, action: Action?) -> List<Int> {
  @edges[state].filter(edge => edge.action == action).map(edge => edge.target)
}

fn Chart.with_hidden_steps(self, states: [Int]) -> List<Int> {
  graph.reachable(states, state => @targets(state, none)).keys().sorted()
}

fn Chart.step(self, states: [Int], action: Action) -> List<Int> {
  @with_hidden_steps(states.flat_map(state => @targets(state, action)))
}

// Returns the states that it could be in after the history.
pub fn Chart.after(self, history: [Action]) -> List<Int> {
  var states = @with_hidden_steps([0])
  for action in history { states = @step(states, action) }
  states
}

pub fn Chart.can_do(self, states: [Int], action: Action) -> Bool {
  states.any(state => not @targets(state, action).is_empty())
}

pub fn Chart.can_refuse(self, states: [Int], actions: [Action]) -> Bool {
  states.any(state => @edges[state].all(edge => edge.action is some(it) and not actions.has(it)))
}

// Whether hidden steps can go on forever, in a set of states that they don't leave. If they can't,
// each one leaves fewer states that it could be in, until there are none.
fn Chart.can_spin(self, states: [Int]) -> Bool {
  var reached = Set.of(states)
  while not reached.is_empty() {
    next = Set.of(reached.keys().flat_map(state => @targets(state, none)))
    if next == reached { return true }
    reached = next
  }

  false
}

// Whether a loop of hidden steps from one of the states has all of these actions, and no others.
pub fn Chart.can_repeat(self, states: [Int], actions: [Action]) -> Bool {
  all = Action.all.filter(it => actions.has(it))
  states.any(state => {
    walks = graph.reachable(@walks_on(state, [], all), ((at, done)) => @walks_on(at, done, all))
    walks.has((state, all))
  })
}

// Takes one hidden step that's among `allowed`. A walk is where it has got to, and what it has
// done.
fn Chart.walks_on(
  self,
  state: Int,
  done: [Action],
  allowed: [Action],
) -> List<(Int, List<Action>)> {
  @edges[state]
    .filter(edge => edge.action is none and (edge.unseen is not some(it) or allowed.has(it)))
    .map(edge => (edge.target, allowed.filter(it => done.has(it) or edge.unseen == it)))
}

// Returns the length of the shortest history that ends in a fault, and the first kind of fault at
// that length. Two histories that lead both programs to the same states have the same future.
pub fn shortest_fault(reference: Chart, design: Chart) -> (Int, Kind)? {
  var round: List<(List<Int>, List<Int>)> = [(reference.after([]), design.after([]))]
  var seen = Set.of(round), length = 0
  while not round.is_empty() {
    if round.any(((_, actual)) => design.can_spin(actual)) { return (length, :spin) }
    for (allowed, actual) in round {
      if Action.all.any(it => design.can_do(actual, it) and not reference.can_do(allowed, it)) {
        return (length, :forbidden)
      }
    }

    for (allowed, actual) in round {
      if action_sets.any(
        it => design.can_refuse(actual, it) and not reference.can_refuse(allowed, it)
      ) {
        return (length, :refusal)
      }
    }

    round = round
      .flat_map(
        ((allowed, actual)) => Action.all.map(
          it => (reference.step(allowed, it), design.step(actual, it))
        )
      )
      .filter(pair => not pair.1.is_empty() and seen.add(pair))
    length += 1
  }

  none
}

test "a fault is found however late it comes" {
  var tired = Process.stop
  for _ in 0..40 { tired = :prefix(:a, tired) }
  steady = Chart.of(Program { definitions: [:hide(:prefix(:a, :prefix(:b, :call(0))), [:b])] })
  expect shortest_fault(steady, Chart.of(Program { definitions: [tired] })) == (40, :refusal)
  expect shortest_fault(steady, steady) is none
}

test "a loop has to have just the actions that are named" {
  loops: Process = :prefix(:c, :internal(:call(1), :call(2)))
  chart = Chart.of(Program {
    definitions: [
      :hide(loops, [:a, :b, :c]),
      :prefix(:a, :prefix(:b, :call(1))),
      :prefix(:b, :call(2)),
    ],
  })

  expect action_sets.filter(it => chart.can_repeat(chart.after([]), it)) == [[:b], [:a, :b]]
}

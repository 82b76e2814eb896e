// Random pairs of models with five events and up to four parts, which any operators may join. So
// parts can run in parallel under a choice or after an event.
import random { Rng }
import ./plain { Action, Process, Program, action_sets }

const max_parts = 4

pub fn random_parts_pair(seed: Int) -> (Program, Program) {
  var rng = random.new(seed)
  part_count = 2 + rng.below(max_parts - 1)
  var reference = Program { definitions: [random_system(edit rng, 1, part_count)] }

  // The more parts there are, the shorter each is, since the plain account's work is exponential
  // in the number of states.
  for part in 1..=part_count {
    reference.definitions.push(random_part(edit rng, part, max_parts + 1 - part_count))
  }

  var design = Program { definitions: reference.definitions.map(body => rephrased(edit rng, body)) }
  for _ in 0..=rng.below(2) {
    at = rng.below(design.definitions.size)
    design.definitions[at] = mutated(edit rng, design.definitions[at])
  }

  (reference, design)
}

fn random_action(edit rng: Rng) -> Action { Action.all[rng.below(Action.all.size)] }

// Small sets are likelier, or most parts would block each other.
fn random_set(edit rng: Rng) -> List<Action> {
  action_sets[rng.below(action_sets.size) & rng.below(action_sets.size)]
}

// Returns the body of a part, which does at least one event each time around.
fn random_part(edit rng: Rng, part: Int, depth: Int) -> Process {
  if depth <= 0 {
    return :prefix(random_action(edit rng), if rng.below(8) == 0 { :stop } else { :call(part) })
  }

  first = random_part(edit rng, part, depth - 1)
  match rng.below(8) {
    0..=1 => :external(first, random_part(edit rng, part, depth - 2))
    2 => :internal(first, random_part(edit rng, part, depth - 2))
    else => :prefix(random_action(edit rng), first)
  }
}

// Joins `count` parts, from `first` on.
fn random_system(edit rng: Rng, first: Int, count: Int) -> Process {
  match rng.below(10) {
    0..=1 => return :prefix(random_action(edit rng), random_system(edit rng, first, count))
    2 => return :hide(random_system(edit rng, first, count), random_set(edit rng))
    else => if count == 1 { return :call(first) }
  }

  split = 1 + rng.below(count - 1)
  left = random_system(edit rng, first, split)
  right = random_system(edit rng, first + split, count - split)
  match rng.below(6) {
    0 => :external(left, right)
    1 => :internal(left, right)
    else => :parallel(left, random_set(edit rng), right)
  }
}

// Swaps some operands, which gives a process other states but the same behavior.
fn rephrased(edit rng: Rng, process: Process) -> Process {
  match process {
    :stop | :call(_) => process
    :prefix(action, next) => :prefix(action, rephrased(edit rng, next))
    :hide(inner, set) => :hide(rephrased(edit rng, inner), set)
    :external(left, right) | :internal(left, right) | :parallel(left, _, right) => {
      var first = rephrased(edit rng, left), second = rephrased(edit rng, right)
      if rng.below(2) == 0 { swap(edit first, edit second) }
      with_operands(process, first, second)
    }
  }
}

fn with_operands(process: Process, left: Process, right: Process) -> Process {
  match process {
    :external(_, _) => :external(left, right)
    :internal(_, _) => :internal(left, right)
    :parallel(_, set, _) => :parallel(left, set, right)
    else => panic("only these have two operands")
  }
}

// Changes one place, usually far down.
fn mutated(edit rng: Rng, process: Process) -> Process {
  goes_down = rng.below(10) > 0
  match process {
    :prefix(action, next) if goes_down => :prefix(action, mutated(edit rng, next))
    :hide(inner, set) if goes_down => :hide(mutated(edit rng, inner), set)
    :external(left, right) | :internal(left, right) | :parallel(left, _, right) if goes_down => {
      with_operands(process, mutated(edit rng, left), right)
    }
    :external(left, right) => :internal(left, right)
    :internal(left, _) => left
    :parallel(left, _, right) => :parallel(left, random_set(edit rng), right)
    else => match rng.below(4) {
      0 => :internal(process, :stop)
      1 => :external(process, :prefix(random_action(edit rng), :stop))
      2 => :prefix(random_action(edit rng), :hide(process, random_set(edit rng)))
      else => :prefix(random_action(edit rng), :hide(process, Action.all))
    }
  }
}

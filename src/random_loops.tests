// Random pairs of models with three loops that may call each other. The first process runs one or
// two of them.
import random { Rng }
import ./plain { Action, Process, Program, action_sets }

pub const loop_count = 3

// These models use only a, b and c, so that their parts often meet.
pub fn random_set(edit rng: Rng) -> List<Action> { action_sets[rng.below(8)] }

pub fn random_action(edit rng: Rng) -> Action { Action.all[rng.below(3)] }

pub fn random_call(edit rng: Rng) -> Process { :call(1 + rng.below(loop_count)) }

// Returns the body of a definition that may call itself and the others.
pub fn random_loop(edit rng: Rng, depth: Int) -> Process {
  if depth == 0 {
    return match rng.below(10) {
      0 => :stop
      1 => random_call(edit rng)
      else => :prefix(random_action(edit rng), random_call(edit rng))
    }
  }

  first = random_loop(edit rng, depth - 1)
  match rng.below(12) {
    0..=3 => :prefix(random_action(edit rng), first)
    4..=7 => :external(first, random_loop(edit rng, depth - 1))
    8..=9 => :internal(first, random_loop(edit rng, depth - 1))
    10 => :hide(first, [random_action(edit rng)])
    else => first
  }
}

// Returns a way of putting the loops together.
fn random_system(edit rng: Rng) -> Process {
  first = random_call(edit rng)
  second = random_call(edit rng)
  hidden: List<Action> = [random_action(edit rng)]
  match rng.below(7) {
    0 => :parallel(first, random_set(edit rng), second)
    1 => :hide(:parallel(first, random_set(edit rng), second), hidden)
    2 => :parallel(:hide(first, hidden), random_set(edit rng), second)
    3 => :external(:hide(first, hidden), second)
    4 => :hide(first, hidden)
    else => first
  }
}

// Changes one part of a loop. Two unrelated models would nearly always differ at once.
fn mutated(edit rng: Rng, process: Process) -> Process {
  match (process, rng.below(5)) {
    (:prefix(action, next), 0..=3) => :prefix(action, mutated(edit rng, next))
    (:hide(inner, set), 0..=3) => :hide(mutated(edit rng, inner), set)
    (:external(left, right), 0..=2) => :external(right, mutated(edit rng, left))
    (:external(left, right), 3) => :internal(left, right)
    (:internal(left, right), 0..=1) => :internal(right, mutated(edit rng, left))
    (:internal(left, right), 2) => :external(left, right)
    (:internal(left, _), 3) => left
    else => random_loop(edit rng, 1)
  }
}

pub fn random_loops_pair(seed: Int) -> (Program, Program) {
  var rng = random.new(seed)
  var reference = Program { definitions: [random_system(edit rng)] }
  for _ in 0..loop_count { reference.definitions.push(random_loop(edit rng, 2)) }
  var design = copy reference
  for _ in 0..2 {
    at = 1 + rng.below(loop_count)
    design.definitions[at] = mutated(edit rng, design.definitions[at])
  }

  (reference, design)
}

// Random models in which any operator can be inside any other, and any definition can be called
// from anywhere. So many of them are refused, for their recursion or for an unused process.
import random { Rng }
import ./plain { Process, Program }
import ./random_loops { loop_count, random_action, random_set }

pub fn random_tangle(edit rng: Rng, depth: Int) -> Program {
  Program { definitions: List.filled_by(loop_count, _ => random_body(edit rng, depth)) }
}

fn random_body(edit rng: Rng, depth: Int) -> Process {
  if depth == 0 {
    return if rng.below(2) == 0 { :stop } else { :call(rng.below(loop_count)) }
  }

  first = random_body(edit rng, depth - 1)
  match rng.below(12) {
    0..=3 => :prefix(random_action(edit rng), first)
    4..=6 => :external(first, random_body(edit rng, rng.below(depth)))
    7..=8 => :internal(first, random_body(edit rng, rng.below(depth)))
    9..=10 => :hide(first, random_set(edit rng))
    else => :parallel(first, random_set(edit rng), random_body(edit rng, rng.below(depth)))
  }
}

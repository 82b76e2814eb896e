// Runs random models with and without the shortcut that trims hidden sets.
import random { Rng }
import ./events { Alphabet }
import ./evidence { confirmed }
import ./exhaustive { Chart }
import ./machine { Machine, states_of }
import ./mending { without_unused }
import ./plain { Action, Process, Program }
import ./protocol { Finding }
import ./random_loops { loop_count, random_loops_pair }
import ./random_parts { random_parts_pair }
import ./random_tangles { random_tangle }
import ./reference { Reference }
import ./search { find_counterexample }
import ./shortcuts { ShortcutThresholds }

// Returns a body in which hidings often meet, and may or may not let each other's events out.
fn random_hidings(edit rng: Rng, depth: Int) -> Process {
  action = Action.all[rng.below(Action.all.size)]
  if depth == 0 { return :prefix(action, :call(rng.below(loop_count))) }
  first = random_hidings(edit rng, depth - 1)
  match rng.below(8) {
    0..=1 => :prefix(action, first)
    2 => :external(:prefix(action, first), :prefix(:a, random_hidings(edit rng, depth - 1)))
    3 => :internal(first, random_hidings(edit rng, depth - 1))
    4 => :hide(first, [action, :e])
    else => :hide(first, [action])
  }
}

// Checks that a model spins as early, or else behaves just the same, when its hidden sets are
// trimmed. Returns whether that changed how its states are numbered.
fn compare_trimmed(program: Program) -> Bool {
  var alphabet = Alphabet()
  model = Model.read(program.source(), edit alphabet) catch _ { return false }
  var usual = Machine(model), quick = Machine(model, thresholds: ShortcutThresholds { groups: 0 })
  permissive = Reference.permissive(alphabet.events())
  spin = find_counterexample(permissive, edit usual)
  quick_spin = find_counterexample(permissive, edit quick)
  expect quick_spin?.history.size == spin?.history.size
  if quick_spin is some(counterexample) {
    chart = Chart.of(program)
    expect confirmed(chart, chart, Finding { alphabet, counterexample }).1 is :spin
    return false
  }

  expect find_counterexample(Reference.of(edit usual), edit quick) is none
  expect find_counterexample(Reference.of(edit quick), edit usual) is none
  states_of(edit usual).keys() != states_of(edit quick).keys()
}

test "trimming the hidden sets changes nothing that a model does" {
  set_time_limit(120s)
  var changed = 0
  for seed in 0..1500 {
    var rng = random.new(seed)
    hidings = Program { definitions: List.filled_by(loop_count, _ => random_hidings(edit rng, 2)) }
    tangle = random_tangle(edit rng, 3)
    for program in [hidings, tangle, random_loops_pair(seed).1, random_parts_pair(seed).1] {
      if compare_trimmed(without_unused(program)) { changed += 1 }
    }
  }

  expect changed >= 500
}

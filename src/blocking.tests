// Runs random models with and without the shortcut for blocked moves.
import random { Rng }
import ./events { Alphabet }
import ./lookup { position_or_add }
import ./machine { Machine, has_filtered, states_of }
import ./mending { without_unused }
import ./model { Model }
import ./plain { Action, Process, Program }
import ./random_loops { loop_count, random_action, random_call, random_loop, random_set }
import ./random_parts { random_parts_pair }
import ./shortcuts { ShortcutThresholds }

// Joins parts that each offer a few events, and that often block or hide some of each other's.
fn random_network(edit rng: Rng, count: Int) -> Process {
  if count == 1 { return random_call(edit rng) }
  split = 1 + rng.below(count - 1)
  together: List<Action> = if rng.below(4) == 0 { [] } else { random_set(edit rng) }
  left = random_network(edit rng, split)
  both: Process = :parallel(left, together, random_network(edit rng, count - split))
  if rng.below(4) == 0 { :hide(both, [random_action(edit rng)]) } else { both }
}

// Whether the two can match each other's moves forever, hidden ones included. It splits their
// states into classes by where their moves lead, until no class splits.
fn match_move_for_move(edit first: Machine, edit second: Machine) -> Bool {
  var edges = List<List<(Text, Int)>>()
  add_edges(edit edges, edit first)
  second_start = edges.size
  add_edges(edit edges, edit second)
  var classes = List.filled(edges.size, 0)
  loop {
    var kinds = Set<List<(Text, Int)>>()
    finer = edges.map(moves => {
      kind = Set.of(moves.map(((label, target)) => (label, classes[target]))).keys().sorted()
      Int(position_or_add(edit kinds, kind))
    })

    if finer == classes { return classes[0] == classes[second_start] }
    classes = finer
  }
}

fn add_edges(edit edges: List<List<(Text, Int)>>, edit machine: Machine) {
  start = edges.size
  states = states_of(edit machine)
  for state in states {
    edges.push(machine.moves(state).map(move => {
      ("{move.label}", start + (states.position(move.target) else panic("it can be reached")))
    }))
  }
}

test "asking a part for just some of its moves neither loses a move nor adds one" {
  set_time_limit(120s)
  var taken = 0, renumbered = 0
  for seed in 0..1000 {
    var rng = random.new(seed)
    var network = Program { definitions: [random_network(edit rng, 2 + rng.below(4))] }
    for _ in 0..loop_count { network.definitions.push(random_loop(edit rng, 1)) }

    // It has to work with trimming and without it. No model has more groups than events.
    is_trimming = rng.below(2) == 0
    usual = ShortcutThresholds { groups: if is_trimming { 0 } else { Action.all.size } }
    lowered = ShortcutThresholds { ..usual, moves: rng.below(3), moves_per_event: rng.below(2) }
    for program in [network, random_parts_pair(seed).1] {
      var alphabet = Alphabet()
      model = Model.read(without_unused(program).source(), edit alphabet) catch _ { continue }
      var whole = Machine(model, thresholds: usual), filtered = Machine(model, thresholds: lowered)
      expect match_move_for_move(edit whole, edit filtered)
      if has_filtered(filtered) { taken += 1 }
      if states_of(edit whole).keys() != states_of(edit filtered).keys() { renumbered += 1 }
    }
  }

  // The shortcut has to be taken often, and often change which states are made or in what order.
  expect taken >= 1100 and renumbered >= 300
}

// Compares the checker with the plain accounts in plain.tests, exhaustive.tests and
// recursion.tests, on random pairs of models.
import codec
import random { Rng }
import scan
import sha256
import ./events { Alphabet, Event }
import ./exhaustive { Chart, shortest_fault }
import ./ignored { Ignored, Name }
import ./machine { Machine, Small, states_of }
import ./mistakes { located }
import ./model { Model }
import ./plain { Action, Kind, Process, Program, action_sets, first_fault }
import ./protocol { Finding, Protocol, SpinningReference }
import ./random_loops {
  loop_count, random_action, random_call, random_loop, random_loops_pair, random_set,
}
import ./random_parts { random_parts_pair }
import ./random_tangles { random_tangle }
import ./recursion { true_complaints, without_unused }
import ./reference { Reference }
import ./report
import ./search { find_counterexample }

// Without laws, the plain account tries every history up to this length, or up to a reported one.
const horizon = 4

fn actions(finding: Finding, events: [Event]) -> List<Action> {
  events.map(event => Action.from_name(finding.alphabet.name(event)) else panic("it's an Action"))
}

// Checks everything that the finding says, and returns its length and its kind.
fn confirmed(reference: Chart, design: Chart, finding: Finding) -> (Int, Kind) {
  history = actions(finding, finding.counterexample.history)
  allowed = reference.after(history)
  actual = design.after(history)
  kind: Kind = match finding.counterexample.fault {
    :spins(repeated) => {
      expect design.can_repeat(actual, actions(finding, repeated))
      :spin
    }
    :forbidden(event, others) => {
      action = actions(finding, [event])[0]
      expect design.can_do(actual, action) and not reference.can_do(allowed, action)
      expect Set.of(actions(finding, others))
        == Set.of(Action.all.filter(it => reference.can_do(allowed, it)))
      :forbidden
    }
    :refuses(offered, refusal) => {
      refused = Action.all.filter(it => not actions(finding, offered).has(it))
      expect design.can_refuse(actual, refused) and not reference.can_refuse(allowed, refused)
      match refusal {
        :guaranteed(events) =>
          expect actions(finding, events).all(it => not reference.can_refuse(allowed, [it]))
        :every_option(events) => expect not reference.can_refuse(allowed, actions(finding, events))
      }

      :refusal
    }
  }

  (history.size, kind)
}

// The generated models are well formed, so only their recursion can be at fault.
fn refused_recursion(program: Program, mistake: scan.ParseError) -> Verdict {
  expect true_complaints(program).has(located(mistake))
  :unusable_recursion
}

// Makes a random pair fit for a verdict, without changing what either model does. So that the
// design keeps all of its hiding, the reference also hides those events, in an option that's STOP.
fn admissible(pair: (Program, Program)) -> (Program, Program) {
  var reference = without_unused(pair.0)
  design = without_unused(pair.1)
  public = Action.all.filter(it => design.hides(it) and not reference.hides(it))
  if not public.is_empty() {
    reference.definitions[0] = :external(reference.definitions[0], :hide(:stop, public))
  }

  (reference, design)
}

// What came of a pair of models. A fault or a spin has the length of its history.
type Verdict = unusable_recursion | spinning_reference(Int) | conforms | faulty(Int, Kind)

// Compares one pair through every history.
fn compare(reference: Program, design: Program, ignored: [Action] = []) -> Verdict {
  protocol = Protocol.read(reference.source()) catch e {
    match e {
      scan.ParseError(mistake) => return refused_recursion(reference, mistake)
      SpinningReference(spin) => {
        chart = Chart.of(reference)
        (length, kind) = confirmed(chart, chart, spin.finding)
        expect shortest_fault(chart, chart) == (length, kind) and kind is :spin
        return :spinning_reference(length)
      }
    }
  }

  expect true_complaints(reference).is_empty()
  reference_chart = Chart.of(reference)
  expect shortest_fault(reference_chart, reference_chart) is none
  expect protocol.check(reference.source()) is none

  names = ignored.map(action => Name(action.name))
  finding = protocol.check(design.source(), Ignored(names)) catch mistake {
    return refused_recursion(design, mistake)
  }

  expect true_complaints(design).is_empty()
  if finding is some(found) {
    expect actions(found, found.counterexample.history).all(it => not ignored.has(it))
  }

  design_chart = Chart.of(design, ignored)
  fault = finding.map(found => confirmed(reference_chart, design_chart, found))
  expect fault == shortest_fault(reference_chart, design_chart)
  if fault is some((length, kind)) { :faulty(length, kind) } else { :conforms }
}

// Checks a verdict again without the laws that the charts rely on, as far as that can go.
fn compare_without_laws(reference: Program, design: Program, verdict: Verdict) {
  if verdict is :conforms | :faulty(_, _) { expect reference.first_spin(horizon) is none }
  match verdict {
    :unusable_recursion => {}
    :spinning_reference(length) => expect reference.first_spin(length) == length
    :conforms => expect first_fault(reference, design, horizon) is none
    :faulty(length, kind) => expect first_fault(reference, design, length) == (length, kind)
  }
}

// Sorts verdicts into nine cases. A fault is late if its history has at least `late` events.
fn case_of(verdict: Verdict, late: Int) -> Text {
  match verdict {
    :unusable_recursion => "unusable recursion"
    :spinning_reference(_) => "spinning reference"
    :conforms => "conforms"
    :faulty(length, kind) => "{kind.name} {if length < late { "early" } else { "late" }}"
  }
}

// Counts the pairs that reached a verdict, and the models among them that do a hidden event.
data Coverage { verdicts: Int = 0, hiding_references: Int = 0, hiding_designs: Int = 0 }

fn Coverage.add(edit self, reference: Program, design: Program, verdict: Verdict) {
  if verdict is not :conforms | :faulty(_, _) { return }
  @verdicts += 1
  if Chart.of(reference).has_unseen_action() { @hiding_references += 1 }
  if Chart.of(design).has_unseen_action() { @hiding_designs += 1 }
}

test "verdicts, histories and evidence agree with the plain account" {
  set_time_limit(120s)
  var counts = Map<Text, Int>(), coverage = Coverage {}
  for seed in 0..3000 {
    (reference, design) = admissible(random_loops_pair(seed))
    verdict = compare(reference, design)
    compare_without_laws(reference, design, verdict)
    counts.increment(case_of(verdict, late: 2))
    coverage.add(reference, design, verdict)
  }

  // Each of the nine cases has to come up often, or the comparison would show little.
  expect counts.size == 9 and counts.all((_, count) => count >= 10)
  expect coverage == Coverage { verdicts: 1631, hiding_references: 713, hiding_designs: 794 }
}

test "so do those of models with parallel parts anywhere and faults far from the start" {
  set_time_limit(120s)
  var counts = Map<Text, Int>(), coverage = Coverage {}
  for seed in 0..6000 {
    (reference, design) = admissible(random_parts_pair(seed))
    verdict = compare(reference, design)
    counts.increment(case_of(verdict, late: horizon + 1))
    coverage.add(reference, design, verdict)
  }

  counts.swap_remove("unusable recursion")  // These models seldom have any.
  expect counts.size == 8 and counts.all((_, count) => count >= 10)
  expect coverage == Coverage { verdicts: 5189, hiding_references: 902, hiding_designs: 2312 }
}

test "so do those of designs that have some events ignored" {
  set_time_limit(120s)
  var counts = Map<Text, Int>(), verdicts = 0, changed = 0
  for seed in 0..1500 {
    var rng = random.new(-seed)
    for (whole, drawn) in [random_loops_pair(seed), random_parts_pair(seed)] {
      ignored = List.filled_by(1 + rng.below(2), _ => Action.all[rng.below(Action.all.size)])

      // The reference hides those events, so that they aren't public.
      var quiet = copy whole
      quiet.definitions[0] = :hide(quiet.definitions[0], ignored)
      (reference, design) = admissible((quiet, drawn))
      verdict = compare(reference, design, ignored)
      counts.increment(case_of(verdict, late: 2))
      if verdict is not :conforms | :faulty(_, _) { continue }
      verdicts += 1
      if verdict != compare(reference, design) { changed += 1 }
    }
  }

  expect counts.size == 9 and counts.all((_, count) => count >= 10)
  expect verdicts == 1452 and changed >= 500
}

// Which of two equally short faults is reported depends on how nodes and events are numbered.
test "models without numbers keep their reports, word for word" {
  set_time_limit(120s)
  var reports = ""
  for seed in 0..1500 {
    for pair in [random_loops_pair(seed), random_parts_pair(seed)] {
      (reference, design) = admissible(pair)
      finding = Protocol.read(reference.source()).check(design.source()) catch _ { continue }
      reports.add("{seed}: {report.describe(finding)}\n")
    }
  }

  expect codec.hex(sha256.sha256(reports))
    == "aa30ffd97b8b4373fd525d24861fd4fb8a71955a5c3c736c354545848a4f50f1"
}

// Joins the parts with |||, adding each on either side.
fn random_row(edit rng: Rng, parts: [Process]) -> Program {
  var row = Process.stop
  for part in parts {
    row = if rng.below(2) == 0 { :parallel(row, [], part) } else { :parallel(part, [], row) }
  }

  Program { definitions: [row] }
}

test "regrouping a row of ||| neither loses a part nor repeats one" {
  count = each(1..9)
  var rng = random.new(each(0..10))
  parts = List.filled_by(count, _ => Process.prefix(random_action(edit rng), :stop))
  whole = random_row(edit rng, parts)
  expect compare(whole, random_row(edit rng, parts)) == :conforms
  expect compare(whole, random_row(edit rng, parts[1..]))
    == :faulty(parts.count(it => it == parts[0]) - 1, :refusal)
}

test "thousands of hidden states with no loop among them aren't a spin" {
  wide: Process =
    :external(:internal(:stop, :prefix(:a, :stop)), :internal(:stop, :prefix(:b, :stop)))
  program = Program { definitions: [:parallel(:call(1), [], :call(1)), :external(wide, wide)] }
  expect not program.start().spins
  expect Protocol.read(program.source()).check(program.source()) is none
}

// Checks that a model spins as early, or else behaves just the same, when its hidden sets are
// trimmed. Returns whether that changed how its states are numbered.
fn compare_trimmed(program: Program) -> Bool {
  var alphabet = Alphabet()
  model = Model.read(program.source(), edit alphabet) catch _ { return false }
  var usual = Machine(model), quick = Machine(model, small: Small { groups: 0 })
  permissive = Reference.permissive(alphabet.events())
  spin = find_counterexample(permissive, edit usual)
  quick_spin = find_counterexample(permissive, edit quick)
  expect quick_spin?.history.size == spin?.history.size
  if quick_spin is some(counterexample) {
    chart = Chart.of(program)
    expect confirmed(chart, chart, Finding { alphabet, counterexample }).1 is :spin
    return false
  }

  expect find_counterexample(Reference.of(edit usual), edit quick) is none
  expect find_counterexample(Reference.of(edit quick), edit usual) is none
  states_of(edit usual).keys() != states_of(edit quick).keys()
}

// Returns a body in which hidings often meet, and may or may not let each other's events out.
fn random_hidings(edit rng: Rng, depth: Int) -> Process {
  action = Action.all[rng.below(Action.all.size)]
  if depth == 0 { return :prefix(action, :call(rng.below(loop_count))) }
  first = random_hidings(edit rng, depth - 1)
  match rng.below(8) {
    0..=1 => :prefix(action, first)
    2 => :external(:prefix(action, first), :prefix(:a, random_hidings(edit rng, depth - 1)))
    3 => :internal(first, random_hidings(edit rng, depth - 1))
    4 => :hide(first, [action, :e])
    else => :hide(first, [action])
  }
}

test "trimming the hidden sets changes nothing that a model does" {
  set_time_limit(120s)
  var changed = 0
  for seed in 0..1500 {
    var rng = random.new(seed)
    hidings = Program { definitions: List.filled_by(loop_count, _ => random_hidings(edit rng, 2)) }
    tangle = random_tangle(edit rng, 3)
    for program in [hidings, tangle, random_loops_pair(seed).1, random_parts_pair(seed).1] {
      if compare_trimmed(without_unused(program)) { changed += 1 }
    }
  }

  expect changed >= 500
}

// Joins parts that each offer a few events, and that often block or hide some of each other's.
fn random_network(edit rng: Rng, count: Int) -> Process {
  if count == 1 { return random_call(edit rng) }
  split = 1 + rng.below(count - 1)
  together: List<Action> = if rng.below(4) == 0 { [] } else { random_set(edit rng) }
  left = random_network(edit rng, split)
  both: Process = :parallel(left, together, random_network(edit rng, count - split))
  if rng.below(4) == 0 { :hide(both, [random_action(edit rng)]) } else { both }
}

// Whether the two can match each other's moves forever, hidden ones included. It splits their
// states into classes by where their moves lead, until no class splits.
fn match_move_for_move(edit first: Machine, edit second: Machine) -> Bool {
  var edges = List<List<(Text, Int)>>()
  add_edges(edit edges, edit first)
  second_start = edges.size
  add_edges(edit edges, edit second)
  var classes = List.filled(edges.size, 0)
  loop {
    var kinds = Set<List<(Text, Int)>>()
    finer = edges.map(moves => {
      kind = Set.of(moves.map(((label, target)) => (label, classes[target]))).keys().sorted()
      kinds.add(kind)
      kinds.position(kind) else panic("it was just added")
    })

    if finer == classes { return classes[0] == classes[second_start] }
    classes = finer
  }
}

fn add_edges(edit edges: List<List<(Text, Int)>>, edit machine: Machine) {
  start = edges.size
  states = states_of(edit machine)
  for state in states {
    edges.push(machine.moves(state).map(move => {
      ("{move.label}", start + (states.position(move.target) else panic("it can be reached")))
    }))
  }
}

test "asking a part for just some of its moves neither loses a move nor adds one" {
  set_time_limit(120s)
  var changed = 0
  for seed in 0..1000 {
    var rng = random.new(seed)
    var network = Program { definitions: [random_network(edit rng, 2 + rng.below(4))] }
    for _ in 0..loop_count { network.definitions.push(random_loop(edit rng, 1)) }
    usual = Small { groups: rng.below(2) * 5 }
    small = Small { ..usual, moves: rng.below(3), moves_per_event: rng.below(2) }
    for program in [network, random_parts_pair(seed).1] {
      var alphabet = Alphabet()
      model = Model.read(without_unused(program).source(), edit alphabet) catch _ { continue }
      var whole = Machine(model, small: usual), filtered = Machine(model, small: small)
      expect match_move_for_move(edit whole, edit filtered)
      if states_of(edit whole).keys() != states_of(edit filtered).keys() { changed += 1 }
    }
  }

  expect changed >= 1000
}

// Compares the checker with the plain accounts in plain.tests, exhaustive.tests and
// recursion.tests, on random pairs of models.
import random { Rng }
import scan
import ./evidence { actions, confirmed }
import ./exhaustive { Chart, shortest_fault }
import ./ignored { Ignored, Name }
import ./mending { admissible }
import ./mistakes { located }
import ./plain { Action, Kind, Process, Program, first_fault }
import ./protocol { Protocol, SpinningReference }
import ./random_loops { random_action, random_loops_pair }
import ./random_parts { random_parts_pair }
import ./recursion { true_complaints }

// Without laws, the plain account tries every history up to this length, or up to a reported one.
const horizon = 4

// The generated models are well formed, so only their recursion can be at fault.
fn refused_recursion(program: Program, mistake: scan.ParseError) -> Verdict {
  expect true_complaints(program).has(located(mistake))
  :unusable_recursion
}

// What came of a pair of models. A fault or a spin has the length of its history.
type Verdict = unusable_recursion | spinning_reference(Int) | conforms | faulty(Int, Kind)

// Compares one pair through every history.
fn compare(reference: Program, design: Program, ignored: [Action] = []) -> Verdict {
  protocol = Protocol.read(reference.source()) catch e {
    match e {
      scan.ParseError(mistake) => return refused_recursion(reference, mistake)
      SpinningReference(spin) => {
        chart = Chart.of(reference)
        (length, kind) = confirmed(chart, chart, spin.finding)
        expect shortest_fault(chart, chart) == (length, kind) and kind is :spin
        return :spinning_reference(length)
      }
    }
  }

  expect true_complaints(reference).is_empty()
  reference_chart = Chart.of(reference)
  expect shortest_fault(reference_chart, reference_chart) is none
  expect protocol.check(reference.source()) is none

  names = ignored.map(action => Name(action.name))
  finding = protocol.check(design.source(), Ignored(names)) catch mistake {
    return refused_recursion(design, mistake)
  }

  expect true_complaints(design).is_empty()
  if finding is some(found) {
    expect actions(found, found.counterexample.history).all(it => not ignored.has(it))
  }

  design_chart = Chart.of(design, ignored)
  fault = finding.map(found => confirmed(reference_chart, design_chart, found))
  expect fault == shortest_fault(reference_chart, design_chart)
  if fault is some((length, kind)) { :faulty(length, kind) } else { :conforms }
}

// Checks a verdict again without the laws that the charts rely on, as far as that can go.
fn compare_without_laws(reference: Program, design: Program, verdict: Verdict) {
  if verdict is :conforms | :faulty(_, _) { expect reference.first_spin(horizon) is none }
  match verdict {
    :unusable_recursion => {}
    :spinning_reference(length) => expect reference.first_spin(length) == length
    :conforms => expect first_fault(reference, design, horizon) is none
    :faulty(length, kind) => expect first_fault(reference, design, length) == (length, kind)
  }
}

// Sorts verdicts into nine cases. A fault is late if its history has at least `late` events.
fn case_of(verdict: Verdict, late: Int) -> Text {
  match verdict {
    :unusable_recursion => "unusable recursion"
    :spinning_reference(_) => "spinning reference"
    :conforms => "conforms"
    :faulty(length, kind) => "{kind.name} {if length < late { "early" } else { "late" }}"
  }
}

// Counts the pairs that reached a verdict, and the models among them that do a hidden event.
data Coverage { verdicts: Int = 0, hiding_references: Int = 0, hiding_designs: Int = 0 }

fn Coverage.add(edit self, reference: Program, design: Program, verdict: Verdict) {
  if verdict is not :conforms | :faulty(_, _) { return }
  @verdicts += 1
  if Chart.of(reference).has_unseen_action() { @hiding_references += 1 }
  if Chart.of(design).has_unseen_action() { @hiding_designs += 1 }
}

test "verdicts, histories and evidence agree with the plain account" {
  set_time_limit(120s)
  var counts = Map<Text, Int>(), coverage = Coverage {}
  for seed in 0..3000 {
    (reference, design) = admissible(random_loops_pair(seed))
    verdict = compare(reference, design)
    compare_without_laws(reference, design, verdict)
    counts.increment(case_of(verdict, late: 2))
    coverage.add(reference, design, verdict)
  }

  // Each of the nine cases has to come up often, or the comparison would show little.
  expect counts.size == 9 and counts.all((_, count) => count >= 10)
  expect coverage == Coverage { verdicts: 1631, hiding_references: 713, hiding_designs: 794 }
}

test "so do those of models with parallel parts anywhere and faults far from the start" {
  set_time_limit(120s)
  var counts = Map<Text, Int>(), coverage = Coverage {}
  for seed in 0..6000 {
    (reference, design) = admissible(random_parts_pair(seed))
    verdict = compare(reference, design)
    counts.increment(case_of(verdict, late: horizon + 1))
    coverage.add(reference, design, verdict)
  }

  counts.swap_remove("unusable recursion")  // These models seldom have any.
  expect counts.size == 8 and counts.all((_, count) => count >= 10)
  expect coverage == Coverage { verdicts: 5189, hiding_references: 902, hiding_designs: 2312 }
}

test "so do those of designs that have some events ignored" {
  set_time_limit(120s)
  var counts = Map<Text, Int>(), verdicts = 0, changed = 0
  for seed in 0..1500 {
    var rng = random.new(-seed)
    for (whole, drawn) in [random_loops_pair(seed), random_parts_pair(seed)] {
      ignored = List.filled_by(1 + rng.below(2), _ => Action.all[rng.below(Action.all.size)])

      // The reference hides those events, so that they aren't public.
      var quiet = copy whole
      quiet.definitions[0] = :hide(quiet.definitions[0], ignored)
      (reference, design) = admissible((quiet, drawn))
      verdict = compare(reference, design, ignored)
      counts.increment(case_of(verdict, late: 2))
      if verdict is not :conforms | :faulty(_, _) { continue }
      verdicts += 1
      if verdict != compare(reference, design) { changed += 1 }
    }
  }

  expect counts.size == 9 and counts.all((_, count) => count >= 10)
  expect verdicts == 1452 and changed >= 500
}

// Joins the parts with |||, adding each on either side.
fn random_row(edit rng: Rng, parts: [Process]) -> Program {
  var row = Process.stop
  for part in parts {
    row = if rng.below(2) == 0 { :parallel(row, [], part) } else { :parallel(part, [], row) }
  }

  Program { definitions: [row] }
}

test "regrouping a row of ||| neither loses a part nor repeats one" {
  count = each(1..9)
  var rng = random.new(each(0..10))
  parts = List.filled_by(count, _ => Process.prefix(random_action(edit rng), :stop))
  whole = random_row(edit rng, parts)
  expect compare(whole, random_row(edit rng, parts)) == :conforms
  expect compare(whole, random_row(edit rng, parts[1..]))
    == :faulty(parts.count(it => it == parts[0]) - 1, :refusal)
}

test "thousands of hidden states with no loop among them aren't a spin" {
  wide: Process =
    :external(:internal(:stop, :prefix(:a, :stop)), :internal(:stop, :prefix(:b, :stop)))
  program = Program { definitions: [:parallel(:call(1), [], :call(1)), :external(wide, wide)] }
  expect not program.start().spins
  expect Protocol.read(program.source()).check(program.source()) is none
}

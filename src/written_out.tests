// Draws models that use numbers, writes each out as a file that uses none, and compares the two.
// The writing out goes by names and text, and shares no code with the checker.
import random { Rng }
import scan
import ./mistakes { design_mistake }
import ./protocol { Finding, Protocol, SpinningReference }

type Sum = number(Int) | name(Text) | apply(Sum, Text, Sum)

// An event or a process.
data Use { name: Text, values: List<Sum> }

// The symbol's # stands for the set, if it has one.
data Operator { symbol: Text, set: List<Use> }

type Form =
  | stop
  | call(Use)
  | prefix(Use, Form)
  | guard(Sum, Text, Sum, Form)
  | join(Operator, Form, Form)
  | copies(Operator, Text, Sum, Sum, Form)
  | hide(Form, List<Use>)

const events = "event a, f(0..Two), g(0..1, 1..Two + 1)"
const events_by_hand = "event g.1.3, g.1.2, g.1.1, g.0.3, g.0.2, g.0.1, f.2, f.1, f.0, a"

// Each has as many parameters as its position.
const processes: List<Text> = ["P", "Q", "R"]
const headings: List<Text> = ["P", "Q(v0: 0..2)", "R(v0: 0..Two, v1: 1..3)"]

fn ranges(name: Str) -> List<(Int, Int)> {
  match name {
    "f" | "Q" => [(0, 2)]
    "g" => [(0, 1), (1, 3)]
    "R" => [(0, 2), (1, 3)]
    else => []
  }
}

fn pick(edit rng: Rng, options: [Str]) -> Text { options[rng.below(options.size)] }

// `scope` counts the variables, which are v0, v1 and so on.
fn random_sum(edit rng: Rng, scope: Int) -> Sum {
  match rng.below(8) {
    0..=1 => :apply(
      random_sum(edit rng, scope),
      pick(edit rng, ["+", "-", "*"]),
      random_sum(edit rng, scope),
    )
    2..=5 if scope > 0 => :name("v{rng.below(scope)}")
    4..=6 => :name("N")
    else => :number(rng.below(3))
  }
}

// Half of the values are sure to be in range, or few models would be usable.
fn random_use(edit rng: Rng, names: [Str], scope: Int) -> Use {
  name = pick(edit rng, names)
  values = ranges(name).map(((low, high)) => {
    if rng.below(2) == 0 {
      random_sum(edit rng, scope)
    } else {
      Sum.number(low + rng.below(high - low + 1))
    }
  })

  Use { name, values }
}

fn random_set(edit rng: Rng, scope: Int) -> List<Use> {
  List.filled_by(1 + rng.below(2), _ => {
    var member = random_use(edit rng, ["a", "f", "g"], scope)
    member.values.truncate(rng.below(3))
    member
  })
}

fn random_operator(edit rng: Rng, scope: Int) -> Operator {
  symbol = pick(edit rng, ["[]", "[]", "[]", "|~|", "|||", "[| # |]"])
  Operator { symbol, set: if symbol.has('#') { random_set(edit rng, scope) } else { [] } }
}

fn random_form(edit rng: Rng, scope: Int, depth: Int) -> Form {
  event = random_use(edit rng, ["a", "f", "g"], scope)
  if depth == 0 {
    last: Form = if rng.below(3) == 0 {
      :stop
    } else {
      :call(random_use(edit rng, ["P", "Q", "Q", "R", "R"], scope))
    }

    return if rng.below(8) == 0 { last } else { :prefix(event, last) }
  }

  operator = random_operator(edit rng, scope)
  first = random_form(edit rng, scope, depth - 1)
  match rng.below(12) {
    0..=1 => :prefix(event, first)
    2..=4 => {
      comparison = pick(edit rng, ["==", "!=", "<", "<=", ">", ">="])
      :guard(random_sum(edit rng, scope), comparison, random_sum(edit rng, scope), first)
    }
    5..=7 => :join(operator, first, random_form(edit rng, scope, depth - 1))
    8 => :hide(first, random_set(edit rng, scope))
    else => {
      body = random_form(edit rng, scope + 1, depth - 1)
      :copies(operator, "v{scope}", :number(rng.below(2)), random_sum(edit rng, scope), body)
    }
  }
}

// Writes only the parentheses that are needed.
fn Sum.source(self, loosest: Int = 2) -> Text {
  match self {
    :number(number) => "{number}"
    :name(name) => name
    :apply(left, symbol, right) => {
      own = if symbol == "*" { 1 } else { 2 }
      text = "{left.source(own)}{symbol}{right.source(own - 1)}"
      if own <= loosest { text } else { "({text})" }
    }
  }
}

fn Use.source(self) -> Text {
  if @values.is_empty() { @name } else { "{@name}({@values.map(it => it.source()).join(", ")})" }
}

fn set_source(set: [Use]) -> Text { "\{{set.map(it => it.source()).join(", ")}}" }

fn Operator.source(self) -> Text { @symbol.replace("#", set_source(@set)) }

fn Form.source(self) -> Text {
  match self {
    :stop => "STOP"
    :call(process) => process.source()
    :prefix(event, next) => "{event.source()} -> {next.source()}"
    :guard(left, comparison, right, inner) =>
      "[{left.source()} {comparison} {right.source()}] {inner.source()}"
    :join(operator, left, right) => "({left.source()} {operator.source()} {right.source()})"
    :copies(operator, variable, low, high, body) =>
      "({operator.source()} {variable}: {low.source()}..{high.source()} @ {body.source()})"
    :hide(inner, set) => "({inner.source()} \\ {set_source(set)})"
  }
}

fn source(bodies: [Form], n: Int) -> Text {
  var text = "Two = 2 N = {n} {events}\n"
  for at, body in bodies { text.add("{headings[at]} = {body.source()}\n") }
  text
}

fn Sum.value(self, names: Map<Text, Int>) -> Int {
  match self {
    :number(number) => number
    :name(name) => names.get(name) else panic("it's in scope")
    :apply(left, "+", right) => left.value(names) + right.value(names)
    :apply(left, "-", right) => left.value(names) - right.value(names)
    :apply(left, _, right) => left.value(names) * right.value(names)
  }
}

fn dotted(name: Str, values: [Int]) -> Text { name + values.map(it => ".{it}").join("") }

// A written-out file, with the processes that it names and each mistake that would be true of it.
data ByHand { text: Text, named: Set<(Text, List<Int>)>, mistakes: List<Text> = [] }

fn ByHand.values(edit self, use: Use, names: Map<Text, Int>) -> List<Int> {
  values = use.values.map(it => it.value(names))
  for at, value in values {
    (low, high) = ranges(use.name)[at]
    if not (low <= value <= high) {
      @mistakes.push("{use.name}({values.map(it => "{it}").join(", ")}) is out of range")
    }
  }

  values
}

fn ByHand.set(edit self, set: [Use], names: Map<Text, Int>) -> Text {
  starts = set.map(member => dotted(member.name, @values(member, names)))
  all = events_by_hand.trim_prefix("event ").split_text(", ")
  "\{{all.filter(event => starts.any(it => event.starts_with(it))).join(", ")}}"
}

fn ByHand.joined(edit self, operator: Operator, parts: [Text], names: Map<Text, Int>) -> Text {
  symbol = operator.symbol.replace("#", @set(operator.set, names))
  if parts.is_empty() { "STOP" } else { "({parts.join(symbol)})" }
}

fn ByHand.form(edit self, form: Form, names: Map<Text, Int>) -> Text {
  match form {
    :stop => "STOP"
    :call(process) => {
      mistake_count = @mistakes.size
      values = @values(process, names)
      if @mistakes.size == mistake_count { @named.add((process.name, values)) }
      dotted(process.name, values)
    }
    :prefix(event, next) => "{dotted(event.name, @values(event, names))} -> {@form(next, names)}"
    :guard(left, comparison, right, inner) => {
      true_ones =
        ["< <= !=", "<= == >=", "> >= !="][(left.value(names) - right.value(names)).sign() + 1]
      if true_ones.words().has(comparison) { @form(inner, names) } else { "STOP" }
    }
    :join(operator, left, right) =>
      @joined(operator, [@form(left, names), @form(right, names)], names)
    :copies(operator, variable, low, high, body) => {
      var inner = copy names, parts = List<Text>()
      for value in low.value(names)..=high.value(names) {
        inner[variable] = value
        parts.push(@form(body, inner))
      }

      if parts.is_empty() and operator.symbol != "[]" {
        @mistakes.push(
          "the range {low.value(names)}..{high.value(names)} is empty, which only [] allows"
        )
      }

      @joined(operator, parts, names)
    }
    :hide(inner, set) => "({@form(inner, names)} \\ {@set(set, names)})"
  }
}

fn by_hand(bodies: [Form], n: Int) -> ByHand {
  var file = ByHand { text: "{events_by_hand}\n", named: Set() }, done = 0
  file.named.add(("P", []))
  while done < file.named.size {
    (name, values) = copy file.named.key_at(done)
    var names = Map<Text, Int>()
    names["N"] = n
    for at, value in values { names["v{at}"] = value }
    body = file.form(bodies[values.size], names)
    file.text.add("{dotted(name, values)} = {body}\n")
    done += 1
  }

  file
}

fn random_bodies(seed: Int) -> List<Form> {
  var rng = random.new(seed)
  var bodies = List.filled_by(processes.size, scope => random_form(edit rng, scope, 2))

  // So that no process is unused, the first names each behind a false guard.
  for name in processes {
    naming: Form = :guard(:number(0), ">", :number(1), :call(random_use(edit rng, [name], 0)))
    bodies[0] = :join(Operator { symbol: "[]", set: [] }, bodies[0], naming)
  }

  bodies
}

fn summary(finding: Finding) -> (Text, Int) {
  kind = match finding.counterexample.fault {
    :spins(_) => "spins"
    :forbidden(_, _) => "forbidden"
    :refuses(_, _) => "refuses"
  }

  (kind, finding.counterexample.history.size)
}

// Returns the kind of verdict and its history's length, or else a mistake's second word, which
// tells its kind. The first may be a process's name, which is different when it's written out.
fn outcome(reference: Str, design: Str) -> (Text, Int) {
  finding = Protocol.read(reference).check(design) catch e {
    return match e {
      scan.ParseError(mistake) => (mistake.message.words().list()[1], 0)
      SpinningReference(spin) => ("spinning reference", summary(spin.finding).1)
    }
  }

  if finding is some(found) { summary(found) } else { ("conforms", 0) }
}

test "a model has the mistakes and the verdicts of its written-out form" {
  set_time_limit(120s)
  var counts = Map<Text, Int>()
  for seed in 0..6000 {
    bodies = random_bodies(seed)

    // The same model with another N is often nearly the same, so it makes a good design.
    var usable = List<(Text, Text)>()
    for n in 0..=2 {
      text = source(bodies, n)
      written = by_hand(bodies, n)
      if written.mistakes.is_empty() {
        usable.push((text, written.text))
      } else {
        found = design_mistake(Protocol.read("R = STOP"), text)
        expect found is some(mistake) and written.mistakes.any(it => mistake.ends_with(": {it}"))
        counts.increment("range")
      }
    }

    for (reference, written_reference) in usable {
      for (design, written_design) in usable {
        expected = outcome(written_reference, written_design)
        expect outcome(written_reference, design) == expected
        expect outcome(reference, written_design) == expected
        counts.increment(expected.0)
      }
    }
  }

  // Each of the nine cases has to come up often, or the comparison would show little.
  expect counts.size == 9 and counts.all((_, count) => count >= 10)
}

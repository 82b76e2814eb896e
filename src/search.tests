import tasks
import ./events { Alphabet }
import ./model { Model }

fn names(alphabet: Alphabet, events: [Event]) -> Text {
  events.map(event => alphabet.name(event)).join(" ")
}

// Both models have the events a, b, c and h.
fn verdict(reference_text: Str, design_text: Str) -> Text {
  var alphabet = Alphabet()
  var machine = Machine(Model.read("event a, b, c, h\n{reference_text}", edit alphabet))
  reference = Reference.of(edit machine)
  var design = Machine(Model.read("event a, b, c, h\n{design_text}", edit alphabet))
  found = find_counterexample(reference, edit design) else return "conforms"
  fault = match found.fault {
    :spins(_) => "spins"
    :forbidden(event, _) => "does {alphabet.name(event)}"
    :refuses(_, :guaranteed(events)) => "refuses {names(alphabet, events)}"
    :refuses(_, :every_option(events)) => "refuses all of {names(alphabet, events)}"
  }

  "<{names(alphabet, found.history)}> {fault}"
}

test "a design may do the same thing in another way" {
  expect verdict("R = a -> b -> R", `D = a -> h -> b -> a -> b -> h -> D \ {h}`) == "conforms"
  expect verdict("R = a -> b -> STOP [] b -> a -> STOP", "D = a -> STOP ||| b -> STOP")
    == "conforms"
}

test "each kind of fault is found" {
  expect verdict("R = a -> b -> R", "D = a -> (b -> D [] c -> D)") == "<a> does c"
  expect verdict("R = a -> b -> R", "D = a -> b -> STOP") == "<a b> refuses a"
  expect verdict("R = a -> b -> R", `D = a -> Q \ {h} Q = b -> D [] h -> Q`) == "<a> spins"
}

test "a design may drop the reference's own choices, but not the customer's" {
  expect verdict("R = a -> R |~| b -> R", each("D = a -> D", "D = a -> D [] b -> D")) == "conforms"
  expect verdict("R = a -> R |~| b -> R", "D = STOP") == "<> refuses all of a b"
  expect verdict("R = a -> R [] b -> R", "D = a -> D") == "<> refuses b"
  expect verdict("R = a -> R [] b -> R", "D = a -> D |~| b -> D").starts_with("<> refuses")
}

test "the design may make a choice later than the reference does" {
  early = "R = a -> b -> R [] a -> c -> R"
  late = "D = a -> (b -> D |~| c -> D)"
  expect verdict(early, late) == "conforms" and verdict(late, early) == "conforms"
}

test "a state that's about to take a hidden step refuses nothing" {
  expect verdict("R = a -> R [] b -> R", `D = a -> D [] h -> (a -> D [] b -> D) \ {h}`)
    == "conforms"
}

test "hidden steps don't count toward a history's length" {
  design = `D = a -> a -> c -> STOP |~| h -> h -> h -> h -> a -> b -> STOP \ {h}`
  expect verdict("R = a -> R", design) == "<a> does b"
}

test "a state that both an event and hidden steps lead to gets the shorter history" {
  design = `D = a -> Q [] h -> h -> Q \ {h} Q = a -> b -> STOP`
  expect verdict("R = a -> R", design) == "<a> does b"
}

test "the shortest history wins, whatever the kind of fault" {
  spin = "S = S |~| S"
  expect verdict("R = a -> R", "D = a -> STOP [] a -> a -> b -> D [] a -> a -> S {spin}")
    == "<a> refuses a"
  expect verdict("R = a -> R", "D = a -> b -> D [] a -> a -> S {spin}") == "<a> does b"
}

test "among equally short histories, a spin comes first and a refusal last" {
  expect verdict("R = a -> R", "D = STOP |~| b -> D |~| D") == "<> spins"
  expect verdict("R = a -> R", "D = STOP |~| b -> D") == "<> does b"
}

test "an early fault is found in a design with far too many states to explore" {
  expect verdict("R = a -> R", "D = Q{" ||| Q".repeat(80)} Q = a -> b -> Q") == "<a> does b"
}

test "a spin at the start is found in a design with 24 hidden heartbeats" {
  design = `D = a -> STOP` + " ||| Beat".repeat(24) + ` \ {c, h} Beat = c -> h -> Beat`
  expect tasks.isolated(
    limits: tasks.Limits { memory: 1 << 26 },
    () => verdict("R = a -> R", design),
  ) == "<> spins"
}

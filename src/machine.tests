import random
import ./events { Alphabet }

// Expands the states that the machine can reach, and returns them in the order that they're met. It
// stops once it has found more than `limit`.
pub fn states_of(edit machine: Machine, limit: Int = Int.max_value()) -> Set<State> {
  var states = Set.of([machine.start]), at = 0
  while at < states.size <= limit {
    state = states.key_at(at)
    machine.expand(state)
    states.extend(machine.moves(state).map(move => move.target))
    at += 1
  }

  states
}

// Whether it has asked any part for just some of its moves.
pub fn has_filtered(machine: Machine) -> Bool { not machine.answers.filtered.is_empty() }

// Lists every move that can be reached, as "state label target". States are numbered as they're
// met, and a hidden step is in parentheses.
fn drawn(text: Str) -> Text {
  var alphabet = Alphabet()
  var machine = Machine(Model.read("event a, b, c\n{text}", edit alphabet))
  states = states_of(edit machine)
  var lines = List<Text>()
  for at, state in states.keys() {
    for move in machine.moves(state) {
      label = match move.label {
        :visible(event) => "{alphabet.name(event)}"
        :hidden(some(event)) => "({alphabet.name(event)})"
        :hidden(none) => "()"
      }

      lines.push("{at} {label} {states.position(move.target) else -1}")
    }
  }

  lines.join(", ")
}

test "events and names" {
  expect drawn("P = STOP") == ""
  expect drawn("P = a -> Q Q = b -> P") == "0 a 1, 1 b 0"
}

test "an event decides an external choice, and a hidden step doesn't" {
  expect drawn("P = a -> P [] b -> STOP") == "0 a 0, 0 b 1"
  expect drawn("P = a -> P |~| STOP") == "0 () 1, 0 () 2, 2 a 0"
  expect drawn("P = a -> P [] (STOP |~| b -> P)") == "0 () 1, 0 () 2, 0 a 0, 1 a 0, 2 a 0, 2 b 0"
}

test "parallel parts share the events in their set, and no others" {
  expect drawn("P = a -> STOP ||| b -> STOP") == "0 a 1, 0 b 2, 1 b 3, 2 a 3"
  expect drawn(`P = a -> b -> STOP [| {b} |] b -> c -> STOP`) == "0 a 1, 1 b 2, 2 c 3"
  expect drawn(`P = a -> STOP [| {a, b} |] b -> STOP`) == ""
}

test "a hidden event is a hidden step, which no other part can join" {
  expect drawn(`P = a -> b -> STOP \ {a}`) == "0 (a) 1, 1 b 2"
  expect drawn(`P = (a -> STOP \ {a}) [| {a} |] a -> STOP`) == "0 (a) 1"
}

test "loops through hiding and through choices come back to the same state" {
  expect drawn(`P = a -> b -> P \ {b}`) == "0 a 1, 1 (b) 0"
  expect drawn(`P = a -> Q \ {a} Q = b -> c -> P \ {b}`) == "0 (a) 1, 1 (b) 2, 2 c 3, 3 (a) 1"
  expect drawn("P = a -> P [] (P |~| P)") == "0 () 0, 0 a 0"
}

test "repeated moves don't multiply" {
  expect drawn("P = Q{` [| {a} |] Q`.repeat(60)} Q = R ||| R R = a -> R") == "0 a 0"
}

test "guards and calls add no states to those of the written-out form" {
  expect drawn("P = Q(1) Q(n: 0..1) = a -> c -> Q(n) [] b -> c -> [n > 0] Q(2 - 1)")
    == drawn("P = Q Q = a -> c -> Q [] b -> c -> Q")
}

// Ways for a session to hide its own events, and then hand on. # stands for the bay's number.
const sessions: List<Text> = [
  `log(#) -> unplug -> Next# \ {log(#)}`,
  `unplug -> log(#) -> Next# \ {log(#)}`,
  `unplug -> Next# \ {log(#)}`,
  `log(#) -> wire -> Next# \ {log(#), wire}`,
  `log(#) -> wire -> Next# \ {wire} \ {log(#)}`,
  `log(#) -> log(# + 1) -> Next# \ {log(#), log(# + 1)}`,
  `log(#) -> (data(#, 0) -> log(#) -> Next# \ {data(#)}) \ {log(#)}`,
  `(|~| n: 0..2 @ data(#, n) -> top -> Next#) \ {data(#)}`,
]

test "a design's states don't multiply with the sets that it has hidden in the past" {
  var rng = random.new(each(0..40))
  bays = 20 + rng.below(20)
  is_loop = rng.below(2) == 0
  var text = "event plug, unplug, wire, top, log(0..{bays}), data(0..{bays}, 0..2)\n"
  text.add("P = From0 \\ \{top}\nFrom{bays} = STOP\n")
  for bay in 0..bays {
    session = sessions[rng.below(sessions.size)]
    next = if is_loop { "From0" } else { "From{bay + 1}" }
    text.add("Session# = {session}\nNext# = {next}\n".replace("#", "{bay}"))
    text.add("From{bay} = plug -> Session{bay} [] unplug -> From{bay + 1}\n")
  }

  var alphabet = Alphabet()
  var machine = Machine(Model.read(text, edit alphabet))

  // No session has ten steps, and nothing of one is needed once it's over.
  limit = 10 * bays
  expect states_of(edit machine, limit).size <= limit
}

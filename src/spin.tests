import ./events { Alphabet }
import ./model { Model }

// Returns the events in the loop that the model can get into before any visible event.
fn loop_at_start(text: Str) -> Text? {
  var alphabet = Alphabet()
  var machine = Machine(Model.read("event a, b, c\n{text}", edit alphabet))
  var finder = SpinFinder()
  (try finder.find(edit machine, machine.start)).map(event => alphabet.name(event)).join(" ")
}

test "a loop of hidden steps is found, without the steps that lead to it" {
  expect loop_at_start(`P = c -> Q \ {a, b, c} Q = a -> b -> Q`) == "a b"
  expect loop_at_start("P = a -> STOP |~| P") == ""
}

test "a loop counts even if it has a way out" {
  expect loop_at_start(`P = (a -> STOP [] b -> P [] c -> STOP) \ {a, b}`) == "b"
}

test "a loop with a visible event in it doesn't count, and nor do two paths that meet" {
  expect loop_at_start(`P = a -> b -> P \ {a}`) is none
  expect loop_at_start(`P = a -> STOP ||| b -> STOP \ {a, b}`) is none
}

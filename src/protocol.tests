test "events are matched by name, whatever order they're declared in" {
  protocol = Protocol.read("event a, b R = a -> b -> R")
  expect protocol.check("event unused, b, a D = a -> b -> D") is none
  expect protocol.check("event b, a D = b -> a -> D") is not none
}

test "an event that the reference hides is forbidden in the open" {
  protocol = Protocol.read(`event a, h R = a -> h -> R \ {h}`)
  expect protocol.check("event a D = a -> D") is none
  expect protocol.check("event a, h D = a -> h -> D")?.counterexample.fault
    is some(:forbidden(_, _))
}

test "a reference that can spin is refused, and one that can only stop isn't" {
  expect Protocol.read("event a R = a -> R [] a -> a -> S S = S |~| R") fails SpinningReference {
    ..,
  }

  expect Protocol.read("R = STOP").check("D = STOP") is none
}

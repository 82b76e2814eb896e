import tasks

test "events are matched by name, whatever order they're declared in" {
  protocol = Protocol.read("event a, b R = a -> b -> R")
  expect protocol.check("event unused, b, a D = a -> b -> D") is none
  expect protocol.check("event b, a D = b -> a -> D") is not none
}

test "an event that the reference hides is forbidden in the open" {
  protocol = Protocol.read(`event a, h R = a -> h -> R \ {h}`)
  expect protocol.check("event a D = a -> D") is none
  expect protocol.check("event a, h D = a -> h -> D")?.counterexample.fault
    is some(:forbidden(_, _))
}

test "a reference that can spin is refused, and one that can only stop isn't" {
  expect Protocol.read("event a R = a -> R [] a -> a -> S S = S |~| R") fails SpinningReference {
    ..,
  }

  expect Protocol.read("R = STOP").check("D = STOP") is none
}

const sound: [u8] = embed "../examples/sound.csp"

test "a damaged design gets a verdict or a message" (position: u16, new_byte: u8?) {
  protocol = Protocol.read(sound.utf8_lossy())
  var damaged = copy sound
  at = Int(position) % damaged.size
  if new_byte is some(byte) { damaged[at] = byte } else { damaged.truncate(at) }
  tasks.isolated(limits: tasks.Limits { cpu: :total(5s), memory: 1 << 28 }, () => {
    _ = protocol.check(damaged.utf8_lossy()) catch _ {}
  })
}

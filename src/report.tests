import ./protocol { Protocol }

fn report_lines(design: Str) -> List<Text> {
  protocol = Protocol.read("event c, b, a R = a -> b -> (c -> R |~| b -> R)")
  describe(protocol.check("event a, b, c, x, y\n{design}")).lines().map(line => Text(line))
}

test "a design that conforms" { expect report_lines("D = a -> b -> c -> D") == ["conforms"] }

test "a forbidden event" {
  expect report_lines("D = a -> b -> x -> D") == [
    "can do something forbidden",
    "  after: a -> b",
    "  it can do: x",
    "  the reference allows only: b, c",
  ]
}

test "a refusal" {
  expect report_lines("D = STOP") == [
    "can refuse something required",
    "  after: (no events)",
    "  it can offer only: (nothing)",
    "  it must also accept: a",
  ]
  expect report_lines("D = a -> b -> STOP")[3] == "  it must also accept at least one of: b, c"
}

test "a spin, whose hidden steps stay out of the history" {
  expect report_lines(`D = x -> a -> Q \ {x, y} Q = y -> x -> y -> Q`)
    == ["can spin internally", "  after: a", "  it can repeat forever, unseen: x, y"]
  expect report_lines("D = D |~| D")[2] == "  it can repeat forever: (internal choices)"
}

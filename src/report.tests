import codec
import sha256
import ./mending { admissible }
import ./protocol { Protocol }
import ./random_loops { random_loops_pair }
import ./random_parts { random_parts_pair }

fn report_lines(design: Str) -> List<Text> {
  protocol = Protocol.read("event c, b, a R = a -> b -> (c -> R |~| b -> R)")
  describe(protocol.check("event a, b, c, x, y\n{design}")).lines().map(line => Text(line))
}

test "a design that conforms" { expect report_lines("D = a -> b -> c -> D") == ["conforms"] }

test "a forbidden event" {
  expect report_lines("D = a -> b -> x -> D") == [
    "can do something forbidden",
    "  after: a -> b",
    "  it can do: x",
    "  the reference allows only: b, c",
  ]
}

test "a refusal" {
  expect report_lines("D = STOP") == [
    "can refuse something required",
    "  after: (no events)",
    "  it can offer only: (nothing)",
    "  it must also accept: a",
  ]
  expect report_lines("D = a -> b -> STOP")[3] == "  it must also accept at least one of: b, c"
}

test "a spin, whose hidden steps stay out of the history" {
  expect report_lines(`D = x -> a -> Q \ {x, y} Q = y -> x -> y -> Q`)
    == ["can spin internally", "  after: a", "  it can repeat forever, unseen: x, y"]
  expect report_lines("D = D |~| D")[2] == "  it can repeat forever: (internal choices)"
}

// Which of two equally short faults is reported depends on how nodes and events are numbered.
test "models without numbers keep their reports, word for word" {
  set_time_limit(120s)
  var reports = ""
  for seed in 0..1500 {
    for pair in [random_loops_pair(seed), random_parts_pair(seed)] {
      (reference, design) = admissible(pair)
      finding = Protocol.read(reference.source()).check(design.source()) catch _ { continue }
      reports.add("{seed}: {describe(finding)}\n")
    }
  }

  expect codec.hex(sha256.sha256(reports))
    == "aa30ffd97b8b4373fd525d24861fd4fb8a71955a5c3c736c354545848a4f50f1"
}

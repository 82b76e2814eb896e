// Draws files that declare and hide some events, and knows where each hidden set was written.
import random { Rng }
import ./ignored { Ignored, Name }
import ./mistakes { design_mistake }
import ./protocol { Protocol }

const alphabetical: List<Text> = ["arc", "card", "hum", "plug", "wire"]

// A hidden set goes at each #, a shared one at %, and the next process at $.
const bodies: List<Text> = [
  `go -> $`,
  `$ [| % |] STOP`,
  `$ \ #`,
  `$ \# \  #`,
  `go -> ($ \ #)`,
  `(STOP \ #) ||| $ \ #`,
  `$ [] (STOP \ #) |~| (go -> STOP \ #)`,
  `STOP [| {go} |] go -> ($ \ #)`,
  "$ \\ -- out of sight\n  #",
]

data HiddenSet { place: Text, events: List<Text> }
data Draft { text: Text, declared: List<Text>, hidden: List<HiddenSet> = [] }

fn random_subset(edit rng: Rng, events: [Text], percent: Int) -> List<Text> {
  var subset = events.filter(_ => rng.below(100) < percent)
  rng.shuffle(edit subset)
  subset
}

fn written(events: [Text]) -> Text { "\{{events.join(", ")}}" }

fn Draft.add_hidden(edit self, spelling: Str, events: [Text]) {
  line = @text.count("\n") + 1
  column = (@text.cut_last('\n').1 else @text).size + 1
  @hidden.push(HiddenSet { place: "{line}:{column}", events })
  @text.add(spelling)
}

fn random_draft(edit rng: Rng) -> Draft {
  declared = random_subset(edit rng, alphabetical, 70)
  named = random_subset(edit rng, declared, 50)
  var draft = Draft { text: "event go", declared }
  for event in declared { draft.text.add(", {event}") }
  draft.text.add("\nNamed = {written(named)}")

  // The processes don't run in the order that they're written.
  for (name, next) in [("First", "Third"), ("Second", "STOP"), ("Third", "Second")] {
    body = bodies[rng.below(bodies.size)].replace("%", "Named").replace("$", next)
    pieces = body.split('#').list()
    draft.text.add("\n{name} = {pieces[0]}")
    for piece in pieces[1..] {
      if rng.below(4) == 0 {
        draft.add_hidden("Named", named)
      } else {
        events = random_subset(edit rng, declared, 25)
        draft.add_hidden(written(events), events)
      }

      draft.text.add(piece)
    }
  }

  draft
}

fn Draft.is_public(self, event: Str) -> Bool {
  @declared.has(event) and @hidden.all(it => not it.events.has(event))
}

fn expected_mistake(reference: Draft, design: Draft) -> Text? {
  for set in design.hidden {
    for event in alphabetical {
      if reference.is_public(event) and set.events.has(event) {
        return "{set.place}: {event} is public in the reference, so a design can't hide it"
      }
    }
  }

  none
}

test "a design is refused just for its earliest hidden set that has a public event" {
  var refused = 0, allowed_to_hide = 0
  for seed in 0..2000 {
    var rng = random.new(seed)
    reference = random_draft(edit rng)
    design = random_draft(edit rng)
    protocol = Protocol.read(reference.text)
    expected = expected_mistake(reference, design)
    expect design_mistake(protocol, design.text) == expected
    expect protocol.check(reference.text) is none
    if expected is not none {
      refused += 1
    } else if design.hidden.any(set => set.events.any(it => reference.declared.has(it))) {
      allowed_to_hide += 1
    }
  }

  expect refused >= 200 and allowed_to_hide >= 200
}

test "a capital comes before a small letter, as it does in a report's lists" {
  protocol = Protocol.read("event arc, Zap R = STOP")
  expect design_mistake(protocol, `event arc, Zap D = STOP \ {arc, Zap}`)
    == "1:27: Zap is public in the reference, so a design can't hide it"
}

test "the earliest hidden set is blamed, with the first public event in any of its copies" {
  protocol = Protocol.read("event arc, f(8..11) R = STOP")
  design = `event arc, f(8..11) D = (||| n: 8..11 @ STOP \ {f(n)}) \ {arc}`
  expect design_mistake(protocol, design)
    == "1:48: f.10 is public in the reference, so a design can't hide it"
}

test "only the sets that are written out count as hidden, in a reference or a design" {
  protocol = Protocol.read(`event f(0..2) R = (||| n: 0..2 @ [n == 1] (STOP \ {f(n)}))`)
  design = `event f(0..2) D = Q(1) [] Q(#) Q(n: 0..2) = [n > 0] (STOP \ {f(n)})`
  expect design_mistake(protocol, design.replace("#", "0")) is none
  expect design_mistake(protocol, design.replace("#", "2"))
    == "1:61: f.2 is public in the reference, so a design can't hide it"
}

test "a design with no other mistake is refused just if it declares an ignored public event" {
  var refused = 0, allowed = 0
  for seed in 0..3000 {
    var rng = random.new(seed)
    reference = random_draft(edit rng)
    design = random_draft(edit rng)
    names = random_subset(edit rng, alphabetical, 40)
    offense = alphabetical.first_where(
      it => names.has(it) and design.declared.has(it) and reference.is_public(it)
    )
    own_mistake = expected_mistake(reference, design)
    expected = own_mistake else offense.map(event => {
      column = design.text.cut_text(event).0.size + 1
      "1:{column}: {event} is public in the reference, so --ignore can't hide it"
    })

    ignored = Ignored(names.map(it => Name(it)))
    expect design_mistake(Protocol.read(reference.text), design.text, ignored) == expected
    if expected is none { allowed += 1 } else if own_mistake is none { refused += 1 }
  }

  expect refused >= 200 and allowed >= 200
}

test "an ignored family is blamed where it's declared, with its first public event" {
  protocol = Protocol.read(`event f(7..11) R = STOP \ {f(7)}`)
  design = "event own\nevent arc, f(7..12) D = STOP"
  expect design_mistake(protocol, design, Ignored(["f.7", "f.12", "f.1", "arc"])) is none
  expect design_mistake(protocol, design, Ignored(["arc", "f"]))
    == "2:12: f.10 is public in the reference, so --ignore can't hide it"
}

// A reference that has been read and found fit to judge designs by.
import scan
import ./behavior { History }
import ./events { Alphabet, Event }
import ./expansion { Declaration }
import ./ignored { Ignored }
import ./machine { Machine, history_omits_ignored }
import ./model { Model }
import ./reference { Reference }
import ./search { find_counterexample }
import ./verdict { Counterexample }

pub type Protocol { alphabet: Alphabet, public: Set<Event>, reference: Reference }

// A counterexample, with the names of its events.
pub data Finding { alphabet: Alphabet, counterexample: Counterexample }

pub data SpinningReference { finding: Finding }

// Fails with a scan.ParseError or a SpinningReference.
pub fn Protocol.read(text: Str) -> Protocol {
  // An event is public if the reference declares it, and it's in no set that the reference hides.
  claim if succeeds {
    any Model.read(source, declared) returned written {
      source == text and every event: Event {
        result.public.has(event) == (declared.has(event) and not written.hides(event))
      }
    }
  }

  var alphabet = Alphabet()
  model = Model.read(text, edit alphabet)
  permissive = Reference.permissive(alphabet.events())
  var machine = Machine(model)
  if find_counterexample(permissive, edit machine) is some(counterexample) {
    fail SpinningReference { finding: Finding { alphabet, counterexample } }
  }

  hidden = model.hidden_events()
  public = Set.of(alphabet.events().filter(event => not hidden.has(event)))
  Protocol { alphabet, public, reference: Reference.of(edit machine) }
}

// Returns none if the design conforms. Fails with a scan.ParseError.
pub fn Protocol.check(self, design_text: Str, ignored: Ignored = Ignored([])) -> Finding? {
  // A design gets a verdict just if it can be read, hides no public event and has none ignored.
  claim succeeds
    == any Model.read(source, names) returned written {
      source == design_text and every event in @public {
        not written.hides(event)
          and not (written.declares(event) and ignored.covers(names.name(event)))
      }
    }

  // No event of the design's that a name covers is in the history.
  claim if succeeds and result is some(found) {
    any Model.read(source, _) returned written {
      source == design_text and every event in found.counterexample.history {
        not (written.declares(event) and ignored.covers(found.alphabet.name(event)))
      }
    }
  }

  var alphabet = copy @alphabet
  model = Model.read(design_text, edit alphabet)
  @reject_public_hiding(design_text, model)
  covered = model.declarations.filter(it => ignored.covers(alphabet.name(it.event)))
  @reject_public_ignoring(design_text, covered)
  var design = Machine(model, covered.map(it => it.event))
  counterexample = try find_counterexample(@reference, edit design)
  proof history_omits_ignored(design, History { events: counterexample.history })
  Finding { alphabet, counterexample }
}

// A public event happens in the real world whether or not a design hides it, so hiding one could
// mask a fault.
fn Protocol.reject_public_hiding(self, text: Str, design: Model) {
  claim succeeds == every event in @public { not design.hides(event) }

  first_public = design.sets.map(members => @first_public(members))
  offenses = design.nodes.filter_map(node => {
    :hide(_, hidden, offset) = node else return none
    some((offset, try first_public[Int(hidden)]))
  })

  (offset, event) = offenses.min_by(it => (it.0, @alphabet.name(it.1))) else return
  message = "{@alphabet.name(event)} is public in the reference, so a design can't hide it"
  fail scan.new(text).error_at(offset, message)
}

// Hiding one from the command line could mask a fault just as well.
fn Protocol.reject_public_ignoring(self, text: Str, covered: [Declaration]) {
  offenses = covered.filter(it => @public.has(it.event))
  first = offenses.min_by(it => @alphabet.name(it.event)) else return
  message = "{@alphabet.name(first.event)} is public in the reference, so --ignore can't hide it"
  fail scan.new(text).error_at(first.offset, message)
}

// Returns the alphabetically first of the events that are public.
fn Protocol.first_public(self, events: [Event]) -> Event? {
  public = events.filter(event => @public.has(event))
  public.min_by(event => @alphabet.name(event))
}

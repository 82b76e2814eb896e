// A reference that has been read and found fit to judge designs by.
import ./events { Alphabet }
import ./machine { Machine }
import ./model { Model }
import ./reference { Reference }
import ./search { find_counterexample }
import ./verdict { Counterexample }

pub type Protocol { alphabet: Alphabet, reference: Reference }

// A counterexample, with the names of its events.
pub data Finding { alphabet: Alphabet, counterexample: Counterexample }

pub data SpinningReference { finding: Finding }

// Fails with a scan.ParseError or a SpinningReference.
pub fn Protocol.read(text: Str) -> Protocol {
  var alphabet = Alphabet()
  model = Model.read(text, edit alphabet)
  permissive = Reference.permissive(alphabet.events())
  var machine = Machine(model)
  if find_counterexample(permissive, edit machine) is some(counterexample) {
    fail SpinningReference { finding: Finding { alphabet, counterexample } }
  }

  Protocol { alphabet, reference: Reference.of(edit machine) }
}

// Returns none if the design conforms. Fails with a scan.ParseError.
pub fn Protocol.check(self, design_text: Str) -> Finding? {
  var alphabet = copy @alphabet
  var design = Machine(Model.read(design_text, edit alphabet))
  counterexample = try find_counterexample(@reference, edit design)
  Finding { alphabet, counterexample }
}

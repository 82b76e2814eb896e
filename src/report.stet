// Puts a verdict into words.
import ./events { Alphabet, Event }
import ./protocol { Finding }
import ./verdict { Fault }

// Returns the verdict on one line, and then any evidence on indented ones.
pub fn describe(finding: Finding?) -> Text {
  some(found) = finding else return "conforms"
  "{headline(found.counterexample.fault)}\n{evidence(found)}"
}

pub fn evidence(finding: Finding) -> Text {
  alphabet = finding.alphabet
  history = finding.counterexample.history.map(event => alphabet.name(event))
  after = if history.is_empty() { "(no events)" } else { history.join(" -> ") }
  lines = ["after: {after}"] + details(alphabet, finding.counterexample.fault)
  lines.map(line => "  {line}").join("\n")
}

table headline(fault: Fault) -> Str {
  :spins(_)        => "can spin internally"
  :forbidden(_, _) => "can do something forbidden"
  :refuses(_, _)   => "can refuse something required"
}

fn details(alphabet: Alphabet, fault: Fault) -> List<Text> {
  match fault {
    :spins([]) => ["it can repeat forever: (internal choices)"]
    :spins(repeated) => ["it can repeat forever, unseen: {listed(alphabet, repeated)}"]
    :forbidden(event, allowed) => [
      "it can do: {alphabet.name(event)}",
      "the reference allows only: {listed(alphabet, allowed)}",
    ]
    :refuses(offered, refusal) => [
      "it can offer only: {listed(alphabet, offered)}",
      match refusal {
        :guaranteed(events) => "it must also accept: {listed(alphabet, events)}"
        :every_option(events) => "it must also accept at least one of: {listed(alphabet, events)}"
      },
    ]
  }
}

// Lists a set of events in alphabetical order.
fn listed(alphabet: Alphabet, events: [Event]) -> Text {
  var names = events.map(event => alphabet.name(event))
  names.sort()
  names.dedup()
  if names.is_empty() { "(nothing)" } else { names.join(", ") }
}

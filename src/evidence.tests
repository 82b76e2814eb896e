// Checks the evidence in one of the checker's findings against the plain account's charts.
import ./events { Event }
import ./exhaustive { Chart }
import ./plain { Action, Kind }
import ./protocol { Finding }

pub fn actions(finding: Finding, events: [Event]) -> List<Action> {
  events.map(event => Action.from_name(finding.alphabet.name(event)) else panic("it's an Action"))
}

// Checks everything that the finding says, and returns its length and its kind.
pub fn confirmed(reference: Chart, design: Chart, finding: Finding) -> (Int, Kind) {
  history = actions(finding, finding.counterexample.history)
  allowed = reference.after(history)
  actual = design.after(history)
  kind: Kind = match finding.counterexample.fault {
    :spins(repeated) => {
      expect design.can_repeat(actual, actions(finding, repeated))
      :spin
    }
    :forbidden(event, others) => {
      action = actions(finding, [event])[0]
      expect design.can_do(actual, action) and not reference.can_do(allowed, action)
      expect Set.of(actions(finding, others))
        == Set.of(Action.all.filter(it => reference.can_do(allowed, it)))
      :forbidden
    }
    :refuses(offered, refusal) => {
      refused = Action.all.filter(it => not actions(finding, offered).has(it))
      expect design.can_refuse(actual, refused) and not reference.can_refuse(allowed, refused)
      match refusal {
        :guaranteed(events) =>
          expect actions(finding, events).all(it => not reference.can_refuse(allowed, [it]))
        :every_option(events) => expect not reference.can_refuse(allowed, actions(finding, events))
      }

      :refusal
    }
  }

  (history.size, kind)
}

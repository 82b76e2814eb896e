// What a check can find, and what it means for that to be right.
import ./behavior { Behavior, History, does_forbidden, has_fault }
import ./events { Event }
import ./refusal { Refusal }

pub type Fault =
  | spins(List<Event>)             // the hidden events that it repeats
  | forbidden(Event, List<Event>)  // the event, and those that the reference allows
  | refuses(List<Event>, Refusal)  // the events that it offers, and what's missing

pub data Counterexample { history: List<Event>, fault: Fault }

// Whether all that it says is true, except that it doesn't cover the events that a spin names.
pub spec fn Counterexample.is_true_of(self, reference: Behavior, design: Behavior) -> Bool {
  history = History { events: @history }
  match @fault {
    :spins(_) => design.can_spin_after(history)
    :forbidden(event, allowed) => design.can_do(history, event)
      and not reference.can_do(history, event)
      and every other: Event { allowed.has(other) == reference.can_do(history, other) }
    :refuses(offered, refusal) => {
      :guaranteed(missing) | :every_option(missing) = refusal
      design.can_offer_only(history, offered)
        and (every event in missing { not offered.has(event) and reference.can_do(history, event) })
        and not reference.can_refuse(history, missing)
        and (refusal is :every_option(_)
          or every event in missing { not reference.can_refuse(history, [event]) })
        // Each refused event that the reference guarantees is named as such.
        and every event: Event {
          if not offered.has(event) and not reference.can_refuse(history, [event]) {
            refusal is :guaranteed(_) and missing.has(event)
          }
        }
    }
  }
}

// Whether no fault should have been reported in place of the verdict.
pub spec fn misses_nothing(
  verdict: Counterexample?,
  reference: Behavior,
  design: Behavior,
) -> Bool {
  every history: History { misses_nothing_at(history, verdict, reference, design) }
}

// A shorter history has no fault, and one of the same length has none of a kind that comes first.
pub spec fn misses_nothing_at(
  history: History,
  verdict: Counterexample?,
  reference: Behavior,
  design: Behavior,
) -> Bool {
  some(found) = verdict else return not has_fault(reference, design, history)
  if history.length() < found.history.size { return not has_fault(reference, design, history) }
  history.length() > found.history.size or match found.fault {
    :spins(_) => true
    :forbidden(_, _) => not design.can_spin_after(history)
    :refuses(_, _) =>
      not design.can_spin_after(history) and not does_forbidden(reference, design, history)
  }
}

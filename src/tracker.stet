// Follows the reference along visible histories. A view is the set of states that it could be in
// after some history. There can be exponentially many, so each is made when a design first gets
// there.
import ./events { Event }
import ./moves { State }
import ./reference { Reference }

pub type View = distinct u32

pub type Tracker {
  reference: read Reference,
  views: Map<List<State>, List<List<Event>>> = Map(),  // each view's states, and its menus
  steps: Map<(View, Event), View?> = Map(),
}
  // What's remembered is always what the reference would say.
  claim every states, menus in @views { menus == @reference.menus(states) }
  claim every key, next in @steps {
    Int(key.0) < @views.size and match next {
      none => @reference.after(@views.key_at(Int(key.0)), key.1).is_empty()
      some(view) => Int(view) < @views.size
        and not @views.key_at(Int(view)).is_empty()
        and @views.key_at(Int(view)) == @reference.after(@views.key_at(Int(key.0)), key.1)
    }
  }

pub fn Tracker.new(reference: Reference) -> Tracker { Tracker { reference } }

pub fn Tracker.start(edit self) -> View {
  claim @views.key_at(Int(result)) == @reference.initial()

  @view(@reference.initial())
}

// Returns none if the reference forbids the event.
pub fn Tracker.after(edit self, view: View, event: Event) -> View? {
  claim @steps.get((view, event)) == some(result)

  if @steps.get((view, event)) is some(known) { return known }
  states = @reference.after(@views.key_at(Int(view)), event)
  next: View? = if states.is_empty() { none } else { @view(states) }
  @steps[(view, event)] = next
  next
}

pub fn Tracker.allowed(self, view: View) -> List<Event> {
  @reference.allowed(@views.key_at(Int(view)))
}

pub fn Tracker.menus(self, view: View) -> [List<Event>] { @views.value_at(Int(view)) }

fn Tracker.view(edit self, states: List<State>) -> View {
  if @views.position(states) is some(position) { return View(u32(position)) }
  @views[states] = @reference.menus(states)
  View(u32(@views.size - 1))
}

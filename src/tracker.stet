// Follows the reference along visible histories. A view is the set of states that it could be in
// after some history. There can be exponentially many, so each is made when a design first gets
// there.
import ./events { Event }
import ./moves { State }
import ./reference { Reference }

pub type View = distinct u32

pub type Tracker {
  reference: read Reference,
  views: Map<List<State>, List<List<Event>>> = Map(),  // each view's states, and its menus
  steps: Map<(View, Event), View?> = Map(),
}

pub fn Tracker.new(reference: Reference) -> Tracker { Tracker { reference } }

pub fn Tracker.start(edit self) -> View { @view(@reference.initial()) }

// Returns none if the reference forbids the event.
pub fn Tracker.after(edit self, view: View, event: Event) -> View? {
  if @steps.get((view, event)) is some(known) { return known }
  states = @reference.after(@views.key_at(Int(view)), event)
  next: View? = if states.is_empty() { none } else { @view(states) }
  @steps[(view, event)] = next
  next
}

pub fn Tracker.allowed(self, view: View) -> List<Event> {
  @reference.allowed(@views.key_at(Int(view)))
}

pub fn Tracker.menus(self, view: View) -> [List<Event>] { @views.value_at(Int(view)) }

fn Tracker.view(edit self, states: List<State>) -> View {
  if @views.position(states) is some(position) { return View(u32(position)) }
  @views[states] = @reference.menus(states)
  View(u32(@views.size - 1))
}

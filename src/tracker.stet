// Follows the reference along visible histories. A view is the set of states that it could be in
// after some history. There can be exponentially many, so each is made when a design first gets
// there.
import ./behavior { History }
import ./events { Event }
import ./moves { State, accepts }
import ./reference { Reference }

pub type View = distinct u32

pub type Tracker {
  pub readonly reference: read Reference,
  views: Map<List<State>, List<List<Event>>> = Map(),  // each view's states, and its menus
  steps: Map<(View, Event), View?> = Map(),
  closures: Map<List<State>, View> = Map(),  // where hidden steps lead from an event's targets
}
  // What's remembered is always what the reference would say.
  claim every states, menus in @views { menus == @reference.menus(states) }
  claim every key, next in @steps {
    Int(key.0) < @views.size and match next {
      none => @reference.targets(@views.key_at(Int(key.0)), key.1).is_empty()
      some(view) => Int(view) < @views.size
        and not @views.key_at(Int(view)).is_empty()
        and @views.key_at(Int(view))
          == @reference.with_hidden_steps(@reference.targets(@views.key_at(Int(key.0)), key.1))
    }
  }
  claim every targets, view in @closures {
    @has(view) and @states(view) == @reference.with_hidden_steps(targets)
  }
  // So it's true of the reference's behavior.
  claim every states, menus in @views { @reference.are_menus_of(menus, states) }
  claim every key, next in @steps { @is_step(key.0, key.1, next) }
  claim every targets, view in @closures { @reference.is_closure(targets, @states(view)) }
  // A view keeps its meaning when later ones are added.
  claim every method { @extends(old self) }

pub fn Tracker.new(reference: Reference) -> Tracker { Tracker { reference } }

pub fn Tracker.start(edit self) -> View {
  claim @views.key_at(Int(result)) == @reference.initial()
  claim @has(result) and @reference.behavior().is_after(History {}, @states(result))

  @view(@reference.initial())
}

// Returns none if the reference forbids the event.
pub fn Tracker.after(edit self, view: View, event: Event) -> View? {
  claim @steps.get((view, event)) == some(result)
  claim @is_step(view, event, result)

  if @steps.get((view, event)) is some(known) { return known }
  targets = @reference.targets(@views.key_at(Int(view)), event)
  next: View? = if targets.is_empty() { none } else { @view_from(targets) }
  @steps[(view, event)] = next
  next
}

pub fn Tracker.allowed(self, view: View) -> List<Event> {
  claim every event: Event {
    result.has(event)
      == any state in @states(view) { accepts(@reference.behavior().moves_from(state), event) }
  }

  @reference.allowed(@views.key_at(Int(view)))
}

pub fn Tracker.menus(self, view: View) -> [List<Event>] {
  claim @reference.are_menus_of(result, @states(view))

  @views.value_at(Int(view))
}

// Many events may lead to the same few states, and hidden steps from there to very many. Where they
// add little, remembering the targets would take about as much memory as the view, and save little.
fn Tracker.view_from(edit self, targets: List<State>) -> View {
  claim @has(result) and @states(result) == @reference.with_hidden_steps(targets)
  claim @reference.is_closure(targets, @states(result))

  if @closures.get(targets) is some(known) { return known }
  states = @reference.with_hidden_steps(targets)
  view = @view(states)
  if states.size >= 4 * targets.size { @closures[targets] = view }
  view
}

fn Tracker.view(edit self, states: List<State>) -> View {
  if @views.position(states) is some(position) { return View(u32(position)) }
  @views[states] = @reference.menus(states)
  View(u32(@views.size - 1))
}

pub spec fn Tracker.has(self, view: View) -> Bool { Int(view) < @views.size }

pub spec fn Tracker.states(self, view: View) -> [State] {
  if @has(view) { @views.key_at(Int(view)) } else { [] }
}

// Whether `event` leads from `view` to `next`, which is none if it leads to no state.
pub spec fn Tracker.is_step(self, view: View, event: Event, next: View?) -> Bool {
  @has(view) and match next {
    none => @reference.behavior().is_step(@states(view), event, [])
    some(target) => @has(target)
      and not @states(target).is_empty()
      and @reference.behavior().is_step(@states(view), event, @states(target))
  }
}

pub spec fn Tracker.extends(self, earlier: Tracker) -> Bool {
  @reference == earlier.reference and every view: View {
    if earlier.has(view) { @has(view) and @states(view) == earlier.states(view) }
  }
}

// What a process can do, in the words that the claims use. Nothing here runs, and it says nothing
// of views, rounds or marks, so it doesn't share the checker's mistakes.
import ./events { Event }
import ./moves { Move, State, accepts }

// A process as a graph. `moves` has a list for each state.
pub spec data Behavior { start: State, moves: List<List<Move>> }

// Some moves, one after another.
pub spec type Run = empty | then(Run, Move)

// The events that can be seen, in order.
pub spec data History { events: List<Event> = [] }

pub spec fn History.length(self) -> Int { @events.size }

pub spec fn History.then(self, event: Event) -> History { History { events: @events + [event] } }

// A run's history has its events, and none of its hidden steps.
pub spec fn Run.history(self) -> History {
  :then(earlier, move) = self else return History {}
  match move.label {
    :visible(event) => earlier.history().then(event)
    :hidden(_) => earlier.history()
  }
}

pub spec fn Behavior.moves_from(self, state: State) -> [Move] {
  if Int(state) < @moves.size { @moves[Int(state)] } else { [] }
}

pub spec fn Behavior.end_of(self, run: Run) -> State {
  if run is :then(_, move) { move.target } else { @start }
}

pub spec fn Behavior.has_run(self, run: Run) -> Bool {
  :then(earlier, move) = run else return true
  @has_run(earlier) and @moves_from(@end_of(earlier)).has(move)
}

// Whether it can be in the state after the history.
pub spec fn Behavior.can_reach(self, history: History, state: State) -> Bool {
  opaque
  any run: Run {
    @has_run(run) and run.history() == history and @end_of(run) == state
  }
}

// Whether each of these states has a hidden step to one of them, so that it could stay there
// forever.
pub spec fn Behavior.is_trap(self, states: [State]) -> Bool {
  every state in states {
    any move in @moves_from(state) { move.label is :hidden(_) and states.has(move.target) }
  }
}

// Whether it can take hidden steps forever, from this state on.
pub spec fn Behavior.can_spin(self, state: State) -> Bool {
  opaque
  any states: List<State> { states.has(state) and @is_trap(states) }
}

pub spec fn Behavior.can_spin_after(self, history: History) -> Bool {
  any state: State { @can_reach(history, state) and @can_spin(state) }
}

pub spec fn Behavior.can_do(self, history: History, event: Event) -> Bool {
  any state: State {
    @can_reach(history, state) and accepts(@moves_from(state), event)
  }
}

// Whether the state has no hidden step left to take.
pub spec fn Behavior.is_settled(self, state: State) -> Bool {
  every move in @moves_from(state) { move.label is :visible(_) }
}

// Whether it can settle, after the history, in a state that accepts none of the events.
pub spec fn Behavior.can_refuse(self, history: History, events: [Event]) -> Bool {
  any state: State {
    @can_reach(history, state)
      and @is_settled(state)
      and every event in events { not accepts(@moves_from(state), event) }
  }
}

// Whether it can settle, after the history, in a state that accepts just these events.
pub spec fn Behavior.can_offer_only(self, history: History, events: [Event]) -> Bool {
  any state: State {
    @can_reach(history, state)
      and @is_settled(state)
      and every event: Event { events.has(event) == accepts(@moves_from(state), event) }
  }
}

// Whether these are just the states that it can be in after the history.
pub spec fn Behavior.is_after(self, history: History, states: [State]) -> Bool {
  opaque
  every state: State { states.has(state) == @can_reach(history, state) }
}

// Whether any history that leads to just `sources` leads to just `targets` after one more event.
pub spec fn Behavior.is_step(self, sources: [State], event: Event, targets: [State]) -> Bool {
  opaque
  every history: History {
    if @is_after(history, sources) { @is_after(history.then(event), targets) }
  }
}

// Whether the two can do the same events, and refuse the same sets of them, after any history.
pub spec fn Behavior.is_like(self, other: Behavior) -> Bool {
  every history: History {
    (every event: Event { @can_do(history, event) == other.can_do(history, event) })
      and every events: List<Event> {
        @can_refuse(history, events) == other.can_refuse(history, events)
      }
  }
}

pub spec fn does_forbidden(reference: Behavior, design: Behavior, history: History) -> Bool {
  any event: Event {
    design.can_do(history, event) and not reference.can_do(history, event)
  }
}

// An event that the reference guarantees is the case in which `events` has just one.
pub spec fn refuses_required(reference: Behavior, design: Behavior, history: History) -> Bool {
  any events: List<Event> {
    design.can_refuse(history, events) and not reference.can_refuse(history, events)
  }
}

pub spec fn has_fault(reference: Behavior, design: Behavior, history: History) -> Bool {
  design.can_spin_after(history)
    or does_forbidden(reference, design, history)
    or refuses_required(reference, design, history)
}

pub proof fn reaches_start(behavior: Behavior) {
  claim behavior.can_reach(History {}, behavior.start)

  reaches_end(behavior, :empty)
}

pub proof fn reaches_end(behavior: Behavior, run: Run) {
  require behavior.has_run(run)
  claim behavior.can_reach(run.history(), behavior.end_of(run))
}

pub proof fn reaches_target(behavior: Behavior, history: History, state: State, move: Move) {
  require behavior.can_reach(history, state), behavior.moves_from(state).has(move)

  spec longer = if move.label is :visible(event) { history.then(event) } else { history }
  claim behavior.can_reach(longer, move.target)

  prove every run: Run {
    if behavior.has_run(run) and run.history() == history and behavior.end_of(run) == state {
      behavior.can_reach(longer, move.target)
    }
  } by {
    reaches_end(behavior, :then(run, move))
  }
}

pub proof fn reached_by_event(behavior: Behavior, history: History, event: Event, state: State) {
  require behavior.can_reach(history.then(event), state)
  claim behavior.can_do(history, event)

  prove every run: Run {
    if behavior.has_run(run) and run.history() == history.then(event) {
      behavior.can_do(history, event)
    }
  } by {
    run_has_last_event(behavior, history, event, run)
  }
}

proof fn run_has_last_event(behavior: Behavior, history: History, event: Event, run: Run) {
  require behavior.has_run(run), run.history() == history.then(event)
  claim behavior.can_do(history, event)

  if run is :then(earlier, move) {
    if move.label is :hidden(_) { run_has_last_event(behavior, history, event, earlier) }
  }
}

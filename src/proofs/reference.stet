// Why the smallest sets that no hidden step leaves are just the states that histories lead to.
part of reference

proof fn initial_is_exact(reference: Reference, states: List<State>) {
  require states.has(State(0)), reference.is_closed(states)
  require every other: List<State> {
    if other.has(State(0)) and reference.is_closed(other) { is_within(states, other) }
  }

  claim reference.behavior().is_after(History {}, states)

  behavior = reference.behavior()
  reached = states.filter(state => behavior.can_reach(History {}, state))
  reaches_start(behavior)
  reached_is_closed(reference, History {}, states, reached)

  // The states that really are reached make a closed set too, so the smallest has no others.
  prove is_within(states, reached)
  prove every run: Run {
    if behavior.has_run(run) and run.history() == History {} { states.has(behavior.end_of(run)) }
  } by {
    silent_run_stays_inside(reference, states, run)
  }
}

proof fn step_is_exact(reference: Reference, sources: [State], event: Event, targets: List<State>) {
  require reference.has_targets(targets, sources, event), reference.is_closed(targets)
  require every other: List<State> {
    if reference.has_targets(other, sources, event) and reference.is_closed(other) {
      is_within(targets, other)
    }
  }

  claim reference.behavior().is_step(sources, event, targets)

  behavior = reference.behavior()
  prove every history: History {
    if behavior.is_after(history, sources) { behavior.is_after(history.then(event), targets) }
  } by {
    longer = history.then(event)
    reached = targets.filter(state => behavior.can_reach(longer, state))
    reached_is_closed(reference, longer, targets, reached)
    prove every state in sources {
      every move in reference.moves_from(state) {
        if move.label == :visible(event) { behavior.can_reach(longer, move.target) }
      }
    } by {
      reaches_target(behavior, history, state, move)
    }

    // As above, the smallest closed set has no others.
    prove reference.has_targets(reached, sources, event) and is_within(targets, reached)
    prove every run: Run {
      if behavior.has_run(run) and run.history() == longer { targets.has(behavior.end_of(run)) }
    } by {
      run_ends_inside(reference, history, sources, event, targets, run)
    }
  }
}

// Hidden steps don't leave the part of a closed set that one history leads to.
proof fn reached_is_closed(
  reference: Reference,
  history: History,
  states: [State],
  reached: [State],
) {
  require reference.is_closed(states)
  require every state: State {
    reached.has(state) == (states.has(state) and reference.behavior().can_reach(history, state))
  }

  claim reference.is_closed(reached)

  prove every state in reached {
    every move in reference.moves_from(state) {
      if move.label is :hidden(_) { reference.behavior().can_reach(history, move.target) }
    }
  } by {
    reaches_target(reference.behavior(), history, state, move)
  }
}

proof fn silent_run_stays_inside(reference: Reference, states: [State], run: Run) {
  require states.has(State(0)), reference.is_closed(states)
  require reference.behavior().has_run(run), run.history() == History {}
  claim states.has(reference.behavior().end_of(run))

  if run is :then(earlier, _) { silent_run_stays_inside(reference, states, earlier) }
}

proof fn run_ends_inside(
  reference: Reference,
  history: History,
  sources: [State],
  event: Event,
  targets: [State],
  run: Run,
) {
  require reference.behavior().is_after(history, sources)
  require reference.has_targets(targets, sources, event), reference.is_closed(targets)
  require reference.behavior().has_run(run), run.history() == history.then(event)
  claim targets.has(reference.behavior().end_of(run))

  if run is :then(earlier, move) {
    if move.label is :hidden(_) {
      run_ends_inside(reference, history, sources, event, targets, earlier)
    } else {
      prove earlier.history() == history and move.label == :visible(event)
      reaches_end(reference.behavior(), earlier)
    }
  }
}

pub proof fn menus_belong_to_states(reference: Reference, states: [State], menus: [List<Event>]) {
  require reference.are_menus_of(menus, states)
  claim every menu in menus {
    any state in states {
      reference.behavior().is_settled(state) and every event: Event {
        menu.has(event) == accepts(reference.behavior().moves_from(state), event)
      }
    }
  }
}

// Why a counterexample is true.
part of search

// The design can get to the pair's state by the visit's history, and the pair's view is just where
// that history leaves the reference.
spec fn is_true_visit(design: Machine, tracker: Tracker, visit: Visit) -> Bool {
  Pair { state, view } = visit.pair
  (every whole: Behavior {
    if design.is_part_of(whole) { whole.can_reach(visit.history, state) }
  })
    and tracker.has(view)
    and tracker.reference.behavior().is_after(visit.history, tracker.states(view))
}

spec fn Search.is_true_of(self, design: Machine) -> Bool {
  every visit in @pairs.visits { is_true_visit(design, @tracker, visit) }
}

spec fn Search.reports_truly(self, design: Machine, report: Counterexample?) -> Bool {
  report is not some(found) or every whole: Behavior {
    if design.is_part_of(whole) { found.is_true_of(@tracker.reference.behavior(), whole) }
  }
}

proof fn starts_true(design: Machine, tracker: Tracker, first: Pair) {
  require first.state == design.start, tracker.has(first.view)
  require tracker.reference.behavior().is_after(History {}, tracker.states(first.view))
  claim is_true_visit(design, tracker, Visit { pair: first, history: History {} })

  prove every whole: Behavior { whole.can_reach(History {}, whole.start) } by {
    reaches_start(whole)
  }
}

proof fn hidden_step_is_true(design: Machine, tracker: Tracker, visit: Visit, move: Move) {
  require is_true_visit(design, tracker, visit), design.moves_from(visit.pair.state).has(move)
  require move.label is :hidden(_)
  claim is_true_visit(design, tracker, Visit {
    ..visit,
    pair: Pair { ..visit.pair, state: move.target },
  })

  prove every whole: Behavior {
    if design.is_part_of(whole) { whole.can_reach(visit.history, move.target) }
  } by {
    reaches_target(whole, visit.history, visit.pair.state, move)
  }
}

proof fn event_is_true(
  design: Machine,
  tracker: Tracker,
  visit: Visit,
  move: Move,
  event: Event,
  next: View,
) {
  require is_true_visit(design, tracker, visit), design.moves_from(visit.pair.state).has(move)
  require move.label == :visible(event), tracker.is_step(visit.pair.view, event, next)
  claim is_true_visit(design, tracker, Visit {
    pair: Pair { state: move.target, view: next },
    history: visit.history.then(event),
  })

  prove every whole: Behavior {
    if design.is_part_of(whole) { whole.can_reach(visit.history.then(event), move.target) }
  } by {
    reaches_target(whole, visit.history, visit.pair.state, move)
  }
}

proof fn event_is_forbidden(design: Machine, tracker: Tracker, visit: Visit, event: Event) {
  require is_true_visit(design, tracker, visit), tracker.is_step(visit.pair.view, event, none)
  claim not tracker.reference.behavior().can_do(visit.history, event)

  reference = tracker.reference.behavior()
  prove reference.is_after(visit.history.then(event), [])
  prove every state: State {
    every move in reference.moves_from(state) {
      if reference.can_reach(visit.history, state) { move.label != :visible(event) }
    }
  } by {
    reaches_target(reference, visit.history, state, move)
  }
}

proof fn refusal_is_true(
  reference: Reference,
  history: History,
  states: [State],
  menus: [List<Event>],
  refusal: Refusal,
) {
  require reference.behavior().is_after(history, states), reference.are_menus_of(menus, states)
  claim if refusal is :guaranteed(missing) and missing.size > 0 and every event in missing {
    every menu in menus { menu.has(event) }
  } {
    not reference.behavior().can_refuse(history, missing)
      and every event in missing { not reference.behavior().can_refuse(history, [event]) }
  }

  claim if refusal is :every_option(missing) and every menu in menus {
    any event in menu { missing.has(event) }
  } {
    not reference.behavior().can_refuse(history, missing)
  }

  claim every menu in menus {
    every event in menu { reference.behavior().can_do(history, event) }
  }

  claim every event: Event {
    if not reference.behavior().can_refuse(history, [event]) {
      every menu in menus { menu.has(event) }
    }
  }
}

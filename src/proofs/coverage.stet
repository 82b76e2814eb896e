// Why the search misses no fault. Each run of the design ends at a pair that was found by a history
// that's no longer than the run's, and that pair has been checked.
part of search

// The pairs from `start` on have the longest histories so far.
spec fn Search.is_round(self, start: Int) -> Bool {
  0 <= start <= @pairs.visits.size and every at in start..@pairs.visits.size {
    every other in @pairs.visits { other.history.length() <= @pairs.visits[at].history.length() }
  }
}

spec fn Search.extends(self, earlier: Search) -> Bool {
  @tracker.extends(earlier.tracker) and earlier.pairs.visits.is_prefix_of(@pairs.visits)
}

// The pairs that have been added since `earlier` all have histories of this length.
spec fn Search.adds_only(self, earlier: Search, length: Int) -> Bool {
  @extends(earlier) and every at in earlier.pairs.visits.size..@pairs.visits.size {
    @pairs.visits[at].history.length() == length
  }
}

spec fn Search.is_among(self, found: Counterexample, start: Int, end: Int) -> Bool {
  0 <= start
    and end <= @pairs.visits.size
    and any at in start..end { @pairs.visits[at].history.events == found.history }
}

spec fn Search.has_hidden_step(self, visit: Visit, move: Move) -> Bool {
  move.label is :visible(_) or any next in @pairs.visits {
    next.pair == Pair { ..visit.pair, state: move.target }
      and next.history.length() <= visit.history.length()
  }
}

spec fn Search.has_hidden_steps(self, design: Machine, visit: Visit) -> Bool {
  design.knows(visit.pair.state)
    and every move in design.moves_from(visit.pair.state) { @has_hidden_step(visit, move) }
}

// The pair can't spin, and the pairs that its hidden steps lead to have been added.
spec fn Search.has_settled(self, design: Machine, visit: Visit) -> Bool {
  settles(design, visit.pair.state) and @has_hidden_steps(design, visit)
}

spec fn Search.has_event(self, visit: Visit, move: Move) -> Bool {
  move.label is not :visible(event) or any next in @pairs.visits {
    next.pair.state == move.target
      and @tracker.is_step(visit.pair.view, event, next.pair.view)
      and next.history.length() <= visit.history.length() + 1
  }
}

spec fn Search.has_events(self, design: Machine, visit: Visit) -> Bool {
  design.knows(visit.pair.state)
    and every move in design.moves_from(visit.pair.state) { @has_event(visit, move) }
}

// If the design has settled here, the reference can settle on offering no more than it does.
spec fn may_refuse(design: Machine, tracker: Tracker, pair: Pair) -> Bool {
  reference = tracker.reference.behavior()
  moves = design.moves_from(pair.state)
  design.knows(pair.state)
    and ((any move in moves { move.label is :hidden(_) })
      or any state in tracker.states(pair.view) {
        reference.is_settled(state) and every event: Event {
          if accepts(reference.moves_from(state), event) { accepts(moves, event) }
        }
      })
}

spec fn Search.has_cleared(self, design: Machine, visit: Visit) -> Bool {
  @has_settled(design, visit)
    and @has_events(design, visit)
    and may_refuse(design, @tracker, visit.pair)
}

// What's known of a pair when the search stops with this verdict.
spec fn Search.has_checked(self, design: Machine, visit: Visit, verdict: Counterexample?) -> Bool {
  some(found) = verdict else return @has_cleared(design, visit)
  if visit.history.length() < found.history.size { return @has_cleared(design, visit) }
  visit.history.length() > found.history.size
    or found.fault is :spins(_)
    or (@has_settled(design, visit)
      and (found.fault is not :refuses(_, _) or @has_events(design, visit)))
}

spec fn Search.has_start(self, design: Machine) -> Bool {
  @is_true_of(design) and any visit in @pairs.visits {
    visit.pair.state == design.start and visit.history == History {}
  }
}

// The visit stands for all runs that end in its state and that leave the reference in its view.
spec fn Search.stands_for(self, visit: Visit, history: History, state: State) -> Bool {
  visit.pair.state == state
    and visit.history.length() <= history.length()
    and @tracker.reference.behavior().is_after(history, @tracker.states(visit.pair.view))
}

proof fn run_is_covered(search: Search, design: Machine, whole: Behavior, run: Run) {
  require search.has_start(design), design.is_part_of(whole), whole.has_run(run)
  require every visit in search.pairs.visits {
    (visit.history.length() > run.history().length() or search.has_hidden_steps(design, visit))
      and (visit.history.length() >= run.history().length() or search.has_events(design, visit))
  }

  claim any visit in search.pairs.visits {
    search.stands_for(visit, run.history(), whole.end_of(run))
  }

  if run is :then(earlier, _) { run_is_covered(search, design, whole, earlier) }
}

// A pair that passes a check clears each history that it stands for.
proof fn checks_carry_over(
  search: Search,
  design: Machine,
  whole: Behavior,
  visit: Visit,
  history: History,
  state: State,
) {
  require design.is_part_of(whole), search.stands_for(visit, history, state)

  spec reference = search.tracker.reference.behavior()
  claim if search.has_events(design, visit) {
    every event: Event {
      if accepts(whole.moves_from(state), event) { reference.can_do(history, event) }
    }
  }

  claim if may_refuse(design, search.tracker, visit.pair) and whole.is_settled(state) {
    every events: List<Event> {
      if every event in events { not accepts(whole.moves_from(state), event) } {
        reference.can_refuse(history, events)
      }
    }
  }

  prove every event: Event {
    every next: State {
      if reference.can_reach(history.then(event), next) { reference.can_do(history, event) }
    }
  } by {
    reached_by_event(reference, history, event, next)
  }
}

proof fn nothing_is_missed(search: Search, design: Machine, verdict: Counterexample?) {
  require search.has_start(design)
  require every visit in search.pairs.visits { search.has_checked(design, visit, verdict) }

  spec reference = search.tracker.reference.behavior()
  claim every whole: Behavior {
    if design.is_part_of(whole) { misses_nothing(verdict, reference, whole) }
  }

  prove every whole: Behavior {
    every history: History {
      if design.is_part_of(whole) { misses_nothing_at(history, verdict, reference, whole) }
    }
  } by {
    if verdict is not some(found)
        or history.length() < found.history.size
        or (history.length() == found.history.size and found.fault is not :spins(_)) {
      prove every run: Run {
        if whole.has_run(run) and run.history() == history {
          any visit in search.pairs.visits { search.stands_for(visit, history, whole.end_of(run)) }
        }
      } by {
        run_is_covered(search, design, whole, run)
      }

      prove every state: State {
        if whole.can_reach(history, state) {
          any visit in search.pairs.visits { search.stands_for(visit, history, state) }
        }
      }

      prove every visit in search.pairs.visits {
        if search.stands_for(visit, history, visit.pair.state)
            and search.has_events(design, visit) {
          every event: Event {
            if accepts(whole.moves_from(visit.pair.state), event) {
              reference.can_do(history, event)
            }
          }
        }
      } by {
        checks_carry_over(search, design, whole, visit, history, visit.pair.state)
      }
    }
  }
}

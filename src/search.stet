// Explores a design alongside the set of states that the reference could be in. It goes in rounds,
// and round n has the pairs whose shortest visible history has n events. So the first round that
// has a fault gives a shortest history.
part proofs/truth, proofs/coverage

import ./behavior {
  Behavior, History, Run, does_forbidden, has_fault, refuses_required, reached_by_event,
  reaches_start, reaches_target,
}
import ./events { Event }
import ./machine { Machine }
import ./moves { Move, State, accepts, offered_events }
import ./pairs { Pair, Pairs, Visit }
import ./reference { Reference, menus_belong_to_states }
import ./refusal { Refusal, find_refusal }
import ./spin { SpinFinder, settles, spins }
import ./tracker { Tracker, View }
import ./verdict { Counterexample, Fault, misses_nothing, misses_nothing_at }

type Search { tracker: Tracker, spins: SpinFinder = SpinFinder(), pairs: Pairs }

// Returns none if the design conforms. Of the faults that have a shortest history, it prefers a
// spin, then a forbidden event, and then a refusal.
pub fn find_counterexample(reference: Reference, edit design: Machine) -> Counterexample? {
  claim design.extends(old design)

  // The design is only explored as far as it has to be, so `whole` is any way of going on from
  // there. The design can really do what it's blamed for, and the reference doesn't allow it.
  claim if result is some(found) {
    every whole: Behavior {
      if design.is_part_of(whole) { found.is_true_of(reference.behavior(), whole) }
    }
  }

  // A design is only approved if no history ends in a fault, and no fault has a shorter history
  // than the one that's reported.
  claim every whole: Behavior {
    if design.is_part_of(whole) { misses_nothing(result, reference.behavior(), whole) }
  }

  var tracker = Tracker(reference)
  first = Pair { state: design.start, view: tracker.start() }
  var search = Search { tracker, pairs: Pairs(first) }
  proof starts_true(design, search.tracker, first)

  var start = 0
  while start < search.pairs.count() {
    invariant search.spins.is_right_about(design) and search.is_true_of(design)
    invariant search.is_round(start)
      and search.pairs.visits[0] == Visit { pair: first, history: History {} }
    invariant every at in 0..start { search.has_cleared(design, search.pairs.visits[at]) }

    // A pair that hidden steps lead to has to join this round before an event can claim it for the
    // next one.
    spin = search.follow_hidden_steps(edit design, start)
    end = search.pairs.count()
    found = spin else search.check_round(design, start, end)
    if found is not none {
      proof nothing_is_missed(search, design, found)
      return found
    }

    start = end
  }

  proof nothing_is_missed(search, design, none)
  none
}

// Checks the pairs from `start` to `end`, none of which can spin, and adds the first pairs of the
// next round.
fn Search.check_round(edit self, design: Machine, start: Int, end: Int) -> Counterexample? {
  proved require @is_true_of(design)
  proved require @is_round(start) and start < end and end == @pairs.visits.size
  proved require every at in 0..start { @has_cleared(design, @pairs.visits[at]) }
  proved require every at in start..end { @has_settled(design, @pairs.visits[at]) }
  claim @is_true_of(design) and @reports_truly(design, result) and @extends(old self)
  claim if result is none {
    @is_round(end) and every at in 0..end { @has_cleared(design, @pairs.visits[at]) }
  }

  claim if result is not none {
    every visit in @pairs.visits { @has_checked(design, visit, result) }
  }

  spec length = @pairs.visits[start].history.length()
  prove every at in start..end { @pairs.visits[at].history.length() == length }
  forbidden = @follow_events(design, start, end)
  prove every at in 0..start { @has_cleared(design, @pairs.visits[at]) }
  prove every at in start..end {
    @has_settled(design, @pairs.visits[at]) and @pairs.visits[at].history.length() == length
  }

  if forbidden is not none { return forbidden }

  @first_refusal(design, start, end)
}

// Adds the rest of the round, unless it meets a spin. No other fault could be reported in place of
// that, and busy parts multiply each other's states, so it stops there.
fn Search.follow_hidden_steps(edit self, edit design: Machine, start: Int) -> Counterexample? {
  proved require @is_true_of(design) and @is_round(start) and @spins.is_right_about(design)
  claim @is_true_of(design)
    and @is_round(start)
    and @reports_truly(design, result)
    and design.extends(old design)
    and @extends(old self)
  claim if result is none {
    @spins.is_right_about(design)
      and every at in start..@pairs.visits.size { @has_settled(design, @pairs.visits[at]) }
  }

  claim if result is some(found) {
    found.fault is :spins(_) and @is_among(found, start, @pairs.visits.size)
  }

  var at = start
  while at < @pairs.count() {
    invariant @is_true_of(design)
      and @is_round(start)
      and @spins.is_right_about(design)
      and design.extends(old design)
      and @extends(old self)
    invariant start <= at <= @pairs.visits.size
    invariant every done in start..at { @has_settled(design, @pairs.visits[done]) }

    state = @pairs.at(at).state
    if @spins.find(edit design, state) is some(repeated) {
      return @counterexample(at, :spins(repeated))
    }

    design.expand(state)
    @add_hidden_targets(design, at)
    at += 1
  }

  none
}

fn Search.add_hidden_targets(edit self, design: Machine, source: Int) {
  spec visit = (old @pairs).visits[source]
  proved require @is_true_of(design) and @is_round(source) and source < @pairs.visits.size
  claim @is_true_of(design)
    and @is_round(source)
    and @extends(old self)
    and @has_hidden_steps(design, visit)

  Pair { state, view } = @pairs.at(source)
  moves = design.moves(state)
  for move in moves {
    invariant @is_true_of(design) and @is_round(source) and @extends(old self)

    if move.label is :hidden(_) {
      proof hidden_step_is_true(design, @tracker, visit, move)
      @pairs.add_hidden(source, Pair { state: move.target, view })
    }
  }
}

// Adds the next round's first pairs, unless it meets a forbidden event.
fn Search.follow_events(edit self, design: Machine, start: Int, end: Int) -> Counterexample? {
  spec length = (old @pairs).visits[start].history.length()
  proved require @is_true_of(design)
    and @is_round(start)
    and start < end
    and end == @pairs.visits.size
  claim @is_true_of(design) and @reports_truly(design, result) and @adds_only(old self, length + 1)
  claim if result is none {
    every at in start..end { @has_events(design, @pairs.visits[at]) }
  }

  claim if result is some(found) {
    found.fault is :forbidden(_, _) and @is_among(found, start, end)
  }

  for at in start..end {
    invariant @is_true_of(design) and @adds_only(old self, length + 1)
    invariant every done in start..at { @has_events(design, @pairs.visits[done]) }

    if @add_event_targets(design, at) is some(event) {
      proof event_is_forbidden(design, @tracker, @pairs.visits[at], event)
      return @counterexample(at, :forbidden(event, @tracker.allowed(@pairs.at(at).view)))
    }
  }

  none
}

// Returns the first event that the reference forbids, if there is one.
fn Search.add_event_targets(edit self, design: Machine, source: Int) -> Event? {
  spec visit = (old @pairs).visits[source]
  proved require @is_true_of(design) and 0 <= source < @pairs.visits.size
  proved require every other in @pairs.visits {
    other.history.length() <= @pairs.visits[source].history.length() + 1
  }

  claim @is_true_of(design) and @adds_only(old self, visit.history.length() + 1)
  claim if result is none { @has_events(design, visit) }
  claim if result is some(event) {
    accepts(design.moves_from(visit.pair.state), event)
      and @tracker.is_step(visit.pair.view, event, none)
  }

  Pair { state, view } = @pairs.at(source)
  moves = design.moves(state)
  for done, move in moves {
    invariant @is_true_of(design) and @adds_only(old self, visit.history.length() + 1)
    invariant every earlier in moves[..done] { @has_event(visit, earlier) }

    :visible(event) = move.label else continue
    next = @tracker.after(view, event) else return event
    proof event_is_true(design, @tracker, visit, move, event, next)
    @pairs.add_after(source, event, Pair { state: move.target, view: next })
  }

  none
}

fn Search.first_refusal(self, design: Machine, start: Int, end: Int) -> Counterexample? {
  proved require @is_true_of(design) and 0 <= start and end <= @pairs.visits.size
  claim @reports_truly(design, result)
  claim if result is none {
    every at in start..end { may_refuse(design, @tracker, @pairs.visits[at].pair) }
  }

  claim if result is some(found) {
    found.fault is :refuses(_, _) and @is_among(found, start, end)
  }

  for at in start..end {
    if @refusal(design, at) is some(found) { return found }
  }

  none
}

fn Search.refusal(self, design: Machine, position: Int) -> Counterexample? {
  spec visit = @pairs.visits[position]
  proved require @is_true_of(design) and 0 <= position < @pairs.visits.size
  claim @reports_truly(design, result)
  claim if result is none { may_refuse(design, @tracker, visit.pair) }
  claim if result is some(found) {
    found.fault is :refuses(_, _) and found.history == visit.history.events
  }

  Pair { state, view } = @pairs.at(position)
  offered = try offered_events(design.moves(state))
  prove every whole: Behavior {
    if design.is_part_of(whole) { whole.can_offer_only(visit.history, offered.keys()) }
  }

  menus = @tracker.menus(view)
  proof menus_belong_to_states(@tracker.reference, @tracker.states(view), menus)
  refusal = try find_refusal(offered, menus)
  proof refusal_is_true(@tracker.reference, visit.history, @tracker.states(view), menus, refusal)
  @counterexample(position, :refuses(offered.keys(), refusal))
}

fn Search.counterexample(self, position: Int, take fault: Fault) -> Counterexample {
  Counterexample { history: @pairs.history(position), fault }
}

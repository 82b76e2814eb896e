// Explores a design alongside the set of states that the reference could be in. It goes in rounds,
// and round n has the pairs whose shortest visible history has n events. So the first round that
// has a fault gives a shortest history.
part proofs/search

import ./behavior { Behavior, History, reaches_start, reaches_target }
import ./events { Event }
import ./machine { Machine }
import ./moves { Move, State, accepts, offered_events }
import ./pairs { Pair, Pairs, Visit }
import ./reference { Reference, menus_give_refusals }
import ./refusal { Refusal, find_refusal }
import ./spin { SpinFinder, spins }
import ./tracker { Tracker, View }

pub type Fault =
  | spins(List<Event>)             // the hidden events that it repeats
  | forbidden(Event, List<Event>)  // the event, and those that the reference allows
  | refuses(List<Event>, Refusal)  // the events that it offers, and what's missing

pub data Counterexample { history: List<Event>, fault: Fault }

type Search { tracker: Tracker, spins: SpinFinder = SpinFinder(), pairs: Pairs }

// Returns none if the design conforms. Of the faults that have a shortest history, it prefers a
// spin, then a forbidden event, and then a refusal.
pub fn find_counterexample(reference: Reference, edit design: Machine) -> Counterexample? {
  claim design.extends(old design)

  // The design can really do what it's blamed for, and the reference doesn't allow it.
  claim if result is some(found) {
    every whole: Behavior {
      if design.is_part_of(whole) { found.is_true_of(reference.behavior(), whole) }
    }
  }

  var tracker = Tracker(reference)
  first = Pair { state: design.start, view: tracker.start() }
  var search = Search { tracker, pairs: Pairs(first) }
  proof starts_true(design, search.tracker, first)

  var start = 0
  while start < search.pairs.count() {
    invariant design.extends(old design) and search.tracker.reference == reference
    invariant search.spins.is_right_about(design) and search.is_true_of(design)

    // A pair that hidden steps lead to has to join this round before an event can claim it for the
    // next one.
    search.follow_hidden_steps(edit design, start)
    end = search.pairs.count()
    found = search.first_spin(edit design, start, end)
      else search.follow_events(design, start, end)
      else search.first_refusal(design, start, end)
    if found is not none { return found }
    start = end
  }

  none
}

fn Search.follow_hidden_steps(edit self, edit design: Machine, start: Int) {
  proved require @is_true_of(design)
  claim @is_true_of(design) and design.extends(old design)

  var at = start
  while at < @pairs.count() {
    invariant @is_true_of(design) and design.extends(old design)

    Pair { state, view } = @pairs.at(at)
    design.expand(state)
    for move in design.moves(state) {
      invariant @is_true_of(design)
        and at < @pairs.visits.size
        and @pairs.visits[at].pair == Pair { state, view }

      if move.label is :hidden(_) {
        proof hidden_step_is_true(design, @tracker, @pairs.visits[at], move)
        @pairs.add_hidden(at, Pair { state: move.target, view })
      }
    }

    at += 1
  }
}

fn Search.first_spin(edit self, edit design: Machine, start: Int, end: Int) -> Counterexample? {
  proved require @is_true_of(design) and @spins.is_right_about(design)
  claim design.extends(old design) and @reports_truly(design, result)
  claim if result is none { @spins.is_right_about(design) }

  for at in start..end {
    invariant @spins.is_right_about(design) and design.extends(old design)

    if @spins.find(edit design, @pairs.at(at).state) is some(repeated) {
      return @counterexample(at, :spins(repeated))
    }
  }

  none
}

// Adds the next round's first pairs, unless it meets a forbidden event.
fn Search.follow_events(edit self, design: Machine, start: Int, end: Int) -> Counterexample? {
  proved require @is_true_of(design)
  claim @is_true_of(design) and @tracker.extends(old @tracker) and @reports_truly(design, result)

  for at in start..end {
    invariant @is_true_of(design) and @tracker.extends(old @tracker)

    Pair { state, view } = @pairs.at(at)
    for move in design.moves(state) {
      invariant @is_true_of(design) and @tracker.extends(old @tracker)
      invariant at < @pairs.visits.size and @pairs.visits[at].pair == Pair { state, view }

      :visible(event) = move.label else continue
      next = @tracker.after(view, event) else {
        proof event_is_forbidden(design, @tracker, @pairs.visits[at], event)
        return @counterexample(at, :forbidden(event, @tracker.allowed(view)))
      }

      proof event_is_true(design, @tracker, @pairs.visits[at], move, event, next)
      @pairs.add_after(at, event, Pair { state: move.target, view: next })
    }
  }

  none
}

fn Search.first_refusal(self, design: Machine, start: Int, end: Int) -> Counterexample? {
  proved require @is_true_of(design)
  claim @reports_truly(design, result)

  for at in start..end {
    Pair { state, view } = @pairs.at(at)
    offered = offered_events(design.moves(state)) else continue
    menus = @tracker.menus(view)
    if find_refusal(offered, menus) is some(refusal) {
      proof refusal_is_true(
        @tracker.reference,
        @pairs.visits[at].history,
        @tracker.states(view),
        menus,
        refusal,
      )
      return @counterexample(at, :refuses(offered.keys(), refusal))
    }
  }

  none
}

fn Search.counterexample(self, position: Int, take fault: Fault) -> Counterexample {
  Counterexample { history: @pairs.history(position), fault }
}

// Whether all that it says is true, except that it doesn't cover the events that a spin names.
pub spec fn Counterexample.is_true_of(self, reference: Behavior, design: Behavior) -> Bool {
  history = History { events: @history }
  match @fault {
    :spins(_) => design.can_spin_after(history)
    :forbidden(event, allowed) => design.can_do(history, event)
      and not reference.can_do(history, event)
      and every other: Event { allowed.has(other) == reference.can_do(history, other) }
    :refuses(offered, refusal) => {
      :guaranteed(missing) | :every_option(missing) = refusal
      design.can_offer_only(history, offered)
        and (every event in missing { not offered.has(event) })
        and not reference.can_refuse(history, missing)
        and (refusal is :every_option(_)
          or every event in missing { not reference.can_refuse(history, [event]) })
    }
  }
}

// Explores a design alongside the set of states that the reference could be in. It goes in rounds,
// and round n has the pairs whose shortest visible history has n events. So the first round that
// has a fault gives a shortest history.
import ./events { Event }
import ./machine { Machine }
import ./moves { State, offered_events }
import ./pairs { Pair, Pairs }
import ./reference { Reference }
import ./refusal { Refusal, find_refusal }
import ./spin { SpinFinder }
import ./tracker { Tracker }

pub type Fault =
  | spins(List<Event>)             // the hidden events that it repeats
  | forbidden(Event, List<Event>)  // the event, and those that the reference allows
  | refuses(List<Event>, Refusal)  // the events that it offers, and what's missing

pub data Counterexample { history: List<Event>, fault: Fault }

type Search { design: Machine, tracker: Tracker, spins: SpinFinder = SpinFinder(), pairs: Pairs }

// Returns none if the design conforms. Of the faults that have a shortest history, it prefers a
// spin, then a forbidden event, and then a refusal.
pub fn find_counterexample(reference: Reference, take design: Machine) -> Counterexample? {
  var tracker = Tracker(reference)
  first = Pair { state: design.start, view: tracker.start() }
  var search = Search { design, tracker, pairs: Pairs(first) }

  var start = 0
  while start < search.pairs.count() {
    invariant search.spins.is_right_about(search.design)

    // A pair that hidden steps lead to has to join this round before an event can claim it for the
    // next one.
    search.follow_hidden_steps(start)
    end = search.pairs.count()
    found = search.first_spin(start, end)
      else search.follow_events(start, end)
      else search.first_refusal(start, end)
    if found is not none { return found }
    start = end
  }

  none
}

fn Search.follow_hidden_steps(edit self, start: Int) {
  claim @design.extends(old @design)

  var at = start
  while at < @pairs.count() {
    invariant @design.extends(old @design)

    Pair { state, view } = @pairs.at(at)
    @design.expand(state)
    for move in @design.moves(state) {
      if move.label is :hidden(_) { @pairs.add_hidden(at, Pair { state: move.target, view }) }
    }

    at += 1
  }
}

fn Search.first_spin(edit self, start: Int, end: Int) -> Counterexample? {
  proved require @spins.is_right_about(@design)
  claim if result is none { @spins.is_right_about(@design) }

  for at in start..end {
    invariant @spins.is_right_about(@design)

    if @spins.find(edit @design, @pairs.at(at).state) is some(repeated) {
      return @counterexample(at, :spins(repeated))
    }
  }

  none
}

// Adds the next round's first pairs, unless it meets a forbidden event.
fn Search.follow_events(edit self, start: Int, end: Int) -> Counterexample? {
  for at in start..end {
    Pair { state, view } = @pairs.at(at)
    for move in @design.moves(state) {
      :visible(event) = move.label else continue
      next = @tracker.after(view, event)
        else return @counterexample(at, :forbidden(event, @tracker.allowed(view)))

      @pairs.add_after(at, event, Pair { state: move.target, view: next })
    }
  }

  none
}

fn Search.first_refusal(self, start: Int, end: Int) -> Counterexample? {
  for at in start..end {
    Pair { state, view } = @pairs.at(at)
    offered = offered_events(@design.moves(state)) else continue
    if find_refusal(offered, @tracker.menus(view)) is some(refusal) {
      return @counterexample(at, :refuses(offered.keys(), refusal))
    }
  }

  none
}

fn Search.counterexample(self, position: Int, take fault: Fault) -> Counterexample {
  Counterexample { history: @pairs.history(position), fault }
}

// The pairs of a design's state and a view that the search has found, and the history that led to
// each.
import ./behavior { History }
import ./events { Event }
import ./moves { State }
import ./tracker { View }

pub data Pair { state: State, view: View }

pub spec data Visit { pair: Pair, history: History }

// The last event of a history, and the position of the pair that performed it.
data LastEvent { event: Event, source: u32 }

pub type Pairs {
  last_events: Map<Pair, LastEvent?>,  // in the order that they were found
  pub readonly visits: ProofOnly<List<Visit>>,
}
  // The last events spell out each pair's history.
  claim @visits.size == @last_events.size
  claim every at in 0..@visits.size {
    @visits[at].pair == @last_events.key_at(at) and match @last_events.value_at(at) {
      none => @visits[at].history == History {}
      some(last) =>
        last.source < at and @visits[at].history == @visits[last.source].history.then(last.event)
    }
  }

pub fn Pairs.new(first: Pair) -> Pairs {
  claim result.visits == [Visit { pair: first, history: History {} }]

  var last_events = Map<Pair, LastEvent?>()
  last_events[first] = none
  Pairs { last_events, visits: proof_only([Visit { pair: first, history: History {} }]) }
}

pub fn Pairs.count(self) -> Size {
  claim result == @visits.size

  @last_events.size
}

pub fn Pairs.at(self, position: Int) -> Pair {
  claim 0 <= position < @visits.size and result == @visits[position].pair

  @last_events.key_at(position)
}

// Adds a pair, if it's new, that a hidden step leads to from the one at `source`.
pub fn Pairs.add_hidden(edit self, source: Int, pair: Pair) {
  proved require 0 <= source < @visits.size
  claim @visits == with_visit(old @visits, Visit { pair, history: (old @visits)[source].history })

  _ = @last_events.position_or_insert(pair, @last_events.value_at(source))
  @visits = proof_only(with_visit(@visits, Visit { pair, history: @visits[source].history }))
}

// Adds a pair, if it's new, that `event` leads to from the one at `source`.
pub fn Pairs.add_after(edit self, source: Int, event: Event, pair: Pair) {
  proved require 0 <= source < @visits.size
  claim @visits
    == with_visit(old @visits, Visit { pair, history: (old @visits)[source].history.then(event) })

  _ = @last_events.position_or_insert(pair, LastEvent { event, source: u32(source) })
  @visits =
    proof_only(with_visit(@visits, Visit { pair, history: @visits[source].history.then(event) }))
}

pub fn Pairs.history(self, position: Int) -> List<Event> {
  claim 0 <= position < @visits.size and result == @visits[position].history.events

  var history = List<Event>(), at = position
  while @last_events.value_at(at) is some(LastEvent { event, source }) {
    invariant if 0 <= position < @visits.size {
      0 <= at < @visits.size
        and @visits[at].history.events + history.reversed() == @visits[position].history.events
    }

    invariant at == position or 0 <= position < @visits.size

    history.push(event)
    at = source
  }

  history.reverse()
  history
}

// A pair keeps the history that it was first found by.
pub spec fn with_visit(visits: [Visit], visit: Visit) -> [Visit] {
  if any known in visits { known.pair == visit.pair } { visits } else { visits + [visit] }
}

// The steps that a process can take from one of its states.
import ./events { Event }

pub type State = distinct u32

pub type Label =
  | visible(Event)
  | hidden(Event?)  // an event that was hidden, or none for an internal choice

pub data Move { label: Label, target: State }

// Puts the hidden steps first and then the events in order, and drops repeats. Parts that move
// together would otherwise multiply their repeats.
pub fn tidy(edit moves: List<Move>) {
  moves.sort_by(move => (rank(move.label), Int(move.target)))
  moves.dedup()
}

// Returns the moves that perform `event`, from a tidy list.
pub fn performing(moves: [Move], event: Event) -> [Move] {
  rest = moves[moves.partition_point(move => rank(move.label) < Int(event))..]
  rest[..rest.partition_point(move => move.label == :visible(event))]
}

// Returns the events that a state accepts, or none if it has a hidden step to take. Such a state
// won't last, so it doesn't refuse anything.
pub fn offered_events(moves: [Move]) -> Set<Event>? {
  var events = Set<Event>()
  for move in moves {
    :visible(event) = move.label else return none
    events.add(event)
  }

  events
}

fn rank(label: Label) -> Int {
  match label {
    :visible(event) => Int(event)
    :hidden(none) => -1
    :hidden(some(event)) => -2 - Int(event)
  }
}

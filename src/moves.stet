// The steps that a process can take from one of its states.
import ./events { Event }

pub type State = distinct u32

pub type Label =
  | visible(Event)
  | hidden(Event?)  // an event that was hidden, or none for an internal choice

pub data Move { label: Label, target: State }

// Puts the hidden steps first and then the events in order, and drops repeats. Parts that move
// together would otherwise multiply their repeats.
pub fn tidy(edit moves: List<Move>) {
  claim is_tidy(moves)
  claim every move: Move { moves.has(move) == (old moves).has(move) }

  moves.sort_by(move => (rank(move.label), Int(move.target)))
  moves.dedup()
}

// Returns the hidden steps, from a tidy list.
pub fn hidden_steps(moves: [Move]) -> [Move] {
  claim if is_tidy(moves) {
    every move: Move {
      result.has(move) == (moves.has(move) and move.label is :hidden(_))
    }
  }

  moves[..moves.partition_point(move => rank(move.label) < 0)]
}

// Returns the moves that perform `event`, from a tidy list.
pub fn performing(moves: [Move], event: Event) -> [Move] {
  claim if is_tidy(moves) {
    every move: Move {
      result.has(move) == (moves.has(move) and move.label == :visible(event))
    }
  }

  rest = moves[moves.partition_point(move => rank(move.label) < Int(event))..]
  rest[..rest.partition_point(move => rank(move.label) <= Int(event))]
}

// Returns the events that a state accepts, or none if it has a hidden step to take. Such a state
// won't last, so it doesn't refuse anything.
pub fn offered_events(moves: [Move]) -> Set<Event>? {
  claim (result is none) == any move in moves { move.label is :hidden(_) }
  claim if result is some(offered) {
    every event: Event {
      offered.has(event) == any move in moves { move.label == :visible(event) }
    }
  }

  var events = Set<Event>()
  for move in moves {
    :visible(event) = move.label else return none
    events.add(event)
  }

  events
}

pub spec fn accepts(moves: [Move], event: Event) -> Bool {
  any move in moves { move.label == :visible(event) }
}

pub spec fn is_tidy(moves: [Move]) -> Bool {
  every i in 0..moves.size {
    every j in i..moves.size { rank(moves[i].label) <= rank(moves[j].label) }
  }
}

fn rank(label: Label) -> Int {
  match label {
    :visible(event) => Int(event)
    :hidden(none) => -1
    :hidden(some(event)) => -2 - Int(event)
  }
}

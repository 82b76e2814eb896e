// The steps that a process can take from one of its states.
import ./events { Event }

pub type State = distinct u32

pub type Label =
  | visible(Event)
  | hidden(Event?)  // an event that was hidden, or none for an internal choice

pub data Move { label: Label, target: State }

// Puts the hidden steps first and then the events in order, and drops repeats. Parts that move
// together would otherwise multiply their repeats.
pub fn tidy(edit moves: List<Move>) {
  moves.sort_by(move => (rank(move.label), Int(move.target)))
  moves.dedup()
}

// Returns the moves that perform `event`, from a tidy list.
pub fn performing(moves: [Move], event: Event) -> [Move] {
  rest = moves[moves.partition_point(move => rank(move.label) < Int(event))..]
  rest[..rest.partition_point(move => move.label == :visible(event))]
}

fn rank(label: Label) -> Int {
  match label {
    :visible(event) => Int(event)
    :hidden(none) => -1
    :hidden(some(event)) => -2 - Int(event)
  }
}

// The reference as a graph, and the sets of states that it could be in.
import ./events { Event }
import ./machine { Machine }
import ./moves { Move, State, offered_events, performing, tidy }

// `moves` has a tidy list for each state. The first state is the start.
pub type Reference { moves: List<List<Move>> }

// Explores the whole machine, and numbers the states that it can reach from 0.
pub fn Reference.of(take machine: Machine) -> Reference {
  var states = Set.of([machine.start]), all_moves = List<List<Move>>()
  while all_moves.size < states.size {
    state = states.key_at(all_moves.size)
    machine.expand(state)
    var moves = List<Move>()
    for Move { label, target } in machine.moves(state) {
      states.add(target)
      position = states.position(target) else panic("the target was just added")
      moves.push(Move { label, target: State(u32(position)) })
    }

    tidy(edit moves)
    all_moves.push(moves)
  }

  Reference { moves: all_moves }
}

// May do any of the events or refuse them all, so spinning is the only way not to conform to it.
pub fn Reference.permissive(events: [Event]) -> Reference {
  var moves = events.map(event => Move { label: :visible(event), target: State(0) })
  moves.push(Move { label: :hidden(none), target: State(1) })
  tidy(edit moves)
  Reference { moves: [moves, []] }
}

// Returns the states that the reference could be in before any event, in order.
pub fn Reference.initial(self) -> List<State> { @with_hidden_steps([State(0)]) }

// Returns the states that it could be in after `event`, in order. There are none if it forbids it.
pub fn Reference.after(self, states: [State], event: Event) -> List<State> {
  var targets = List<State>()
  for state in states {
    for move in performing(@moves[Int(state)], event) { targets.push(move.target) }
  }

  @with_hidden_steps(targets)
}

// Returns the events that at least one of the states can do.
pub fn Reference.allowed(self, states: [State]) -> List<Event> {
  var events = Set<Event>()
  for state in states {
    for move in @moves[Int(state)] {
      if move.label is :visible(event) { events.add(event) }
    }
  }

  events.into_list()
}

// Returns the different sets of events that it could be left offering when its hidden steps are
// over.
pub fn Reference.menus(self, states: [State]) -> List<List<Event>> {
  Set.of(states.filter_map(state => offered_events(@moves[Int(state)])?.keys())).into_list()
}

fn Reference.with_hidden_steps(self, seeds: [State]) -> List<State> {
  var found = Set.of(seeds), done = 0
  while done < found.size {
    for move in @moves[Int(found.key_at(done))] {
      if move.label is :hidden(_) { found.add(move.target) }
    }

    done += 1
  }

  found.into_list().sorted()
}

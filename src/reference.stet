// The reference as a graph, and the sets of states that it could be in.
part proofs/reference, proofs/renumbering

import ./behavior { Behavior, History, Run, reaches_end, reaches_start, reaches_target }
import ./events { Event }
import ./lookup { position_or_add }
import ./machine { Machine }
import ./moves { Move, State, accepts, hidden_steps, is_tidy, offered_events, performing, tidy }

// `moves` has a tidy list for each state. The first state is the start.
pub type Reference { moves: List<List<Move>> }
  claim every moves in @moves { is_tidy(moves) }

// Explores the whole machine, and numbers the states that it can reach from 0.
pub fn Reference.of(edit machine: Machine) -> Reference {
  claim machine.extends(old machine)
  claim every whole: Behavior {
    if machine.is_part_of(whole) { result.behavior().is_like(whole) }
  }

  var states = Set.of([machine.start]), all_moves = List<List<Move>>()
  while all_moves.size < states.size {
    invariant states.size > 0
      and states.key_at(0) == machine.start
      and all_moves.size <= states.size
    invariant every at in 0..all_moves.size {
      machine.knows(states.key_at(at))
        and is_renumbered(all_moves[at], machine.moves_from(states.key_at(at)), states.keys())
    }

    state = states.key_at(all_moves.size)
    machine.expand(state)
    all_moves.push(renumbered(machine.moves(state), edit states))
  }

  reference = Reference { moves: all_moves }
  prove every whole: Behavior {
    if machine.is_part_of(whole) { reference.behavior().is_like(whole) }
  } by {
    copy_is_alike(reference.behavior(), whole, states.keys())
  }

  reference
}

// Gives each target its position in `states`, where it's added if it's new.
fn renumbered(moves: [Move], edit states: Set<State>) -> List<Move> {
  claim is_tidy(result) and is_renumbered(result, moves, states.keys())
  claim (old states).keys().is_prefix_of(states.keys())

  var copies = List<Move>()
  for done, Move { label, target } in moves {
    invariant is_renumbered(copies, moves[..done], states.keys())

    copies.push(Move { label, target: State(position_or_add(edit states, target)) })
  }

  tidy(edit copies)
  copies
}

// May do any of the events or refuse them all, so spinning is the only way not to conform to it.
pub fn Reference.permissive(events: [Event]) -> Reference {
  var moves = events.map(event => Move { label: :visible(event), target: State(0) })
  moves.push(Move { label: :hidden(none), target: State(1) })
  tidy(edit moves)
  Reference { moves: [moves, []] }
}

pub spec fn Reference.behavior(self) -> Behavior { Behavior { start: State(0), moves: @moves } }

// Returns the states that the reference could be in before any event, in order.
pub fn Reference.initial(self) -> List<State> {
  // It's the smallest set that has the start and that no hidden step leaves.
  claim result.has(State(0)) and @is_closed(result)
  claim every other: List<State> {
    if other.has(State(0)) and @is_closed(other) { is_within(result, other) }
  }

  claim @behavior().is_after(History {}, result) by { initial_is_exact(self, result) }

  @with_hidden_steps([State(0)])
}

// Returns the states that `event` leads to, before any hidden step, in order. There are none if
// it's forbidden.
pub fn Reference.targets(self, states: [State], event: Event) -> List<State> {
  // It's the smallest set that has every target of the event.
  claim @has_targets(result, states, event)
  claim every other: List<State> {
    if @has_targets(other, states, event) { is_within(result, other) }
  }

  // With its hidden steps, it's just the states that the reference could be in after the event.
  claim every after: List<State> {
    if @is_closure(result, after) { @behavior().is_step(states, event, after) }
  } by {
    step_is_exact(self, states, event, after)
  }

  var targets = List<State>()
  for state in states {
    for move in performing(@moves[Int(state)], event) { targets.push(move.target) }
  }

  targets.sort()
  targets.dedup()
  targets
}

// Returns the events that at least one of the states can do.
pub fn Reference.allowed(self, states: [State]) -> List<Event> {
  claim every event: Event {
    result.has(event) == any state in states { accepts(@moves_from(state), event) }
  }

  var events = Set<Event>()
  for at, state in states {
    invariant every event: Event {
      events.has(event) == any source in states[..at] { accepts(@moves_from(source), event) }
    }

    add_events(edit events, @moves[Int(state)])
  }

  events.into_list()
}

// Returns the different sets of events that it could be left offering when its hidden steps are
// over, in order.
pub fn Reference.menus(self, states: [State]) -> List<List<Event>> {
  claim @are_menus_of(result, states)

  var menus = Set<List<Event>>()
  for at, state in states {
    invariant every menu in menus {
      any source in states { @is_menu_of(menu, source) }
    }

    invariant every source in states[..at] {
      if @is_settled(source) {
        any menu in menus { @is_menu_of(menu, source) }
      }
    }

    if @menu(state) is some(menu) { menus.add(menu) }
  }

  var in_order = menus.into_list()
  in_order.sort()
  in_order
}

fn Reference.menu(self, state: State) -> List<Event>? {
  claim (result is not none) == @is_settled(state)
  claim if result is some(menu) { @is_menu_of(menu, state) }

  offered_events(@moves[Int(state)])?.keys()
}

// Returns the seeds and all the states that hidden steps lead to from them, in order.
pub fn Reference.with_hidden_steps(self, seeds: [State]) -> List<State> {
  claim @is_closure(seeds, result)
  claim result.is_empty() == seeds.is_empty()

  var found = Set.of(seeds), done = 0
  while done < found.size {
    invariant every seed in seeds { found.has(seed) }
    invariant every at in 0..done {
      every move in @moves_from(found.key_at(at)) {
        move.label is :visible(_) or found.has(move.target)
      }
    }

    invariant every other: List<State> {
      if is_within(seeds, other) and @is_closed(other) {
        every state in found { other.has(state) }
      }
    }

    add_hidden_targets(edit found, @moves[Int(found.key_at(done))])

    done += 1
  }

  found.into_list().sorted()
}

// A state may accept a great many events, so it doesn't go through those.
fn add_hidden_targets(edit found: Set<State>, moves: [Move]) {
  proved require is_tidy(moves)
  claim found.size >= (old found).size
  claim every at in 0..(old found).size { found.key_at(at) == (old found).key_at(at) }
  claim every state: State {
    found.has(state)
      == ((old found).has(state)
        or any move in moves { move.label is :hidden(_) and move.target == state })
  }

  for move in hidden_steps(moves) { found.add(move.target) }
}

fn add_events(edit events: Set<Event>, moves: [Move]) {
  claim every event: Event {
    events.has(event) == ((old events).has(event) or accepts(moves, event))
  }

  for move in moves {
    if move.label is :visible(event) { events.add(event) }
  }
}

spec fn Reference.moves_from(self, state: State) -> [Move] {
  if Int(state) < @moves.size { @moves[Int(state)] } else { [] }
}

// Whether every hidden step from these states leads to one of them.
spec fn Reference.is_closed(self, states: [State]) -> Bool {
  every state in states {
    every move in @moves_from(state) { move.label is :visible(_) or states.has(move.target) }
  }
}

// Whether `states` is the smallest set that has the seeds and that no hidden step leaves.
pub spec fn Reference.is_closure(self, seeds: [State], states: [State]) -> Bool {
  is_within(seeds, states) and @is_closed(states) and every other: List<State> {
    if is_within(seeds, other) and @is_closed(other) { is_within(states, other) }
  }
}

// Whether `targets` has every state that `event` leads to from one of `sources`.
spec fn Reference.has_targets(self, targets: [State], sources: [State], event: Event) -> Bool {
  every state in sources {
    every move in @moves_from(state) { move.label != :visible(event) or targets.has(move.target) }
  }
}

spec fn Reference.is_settled(self, state: State) -> Bool {
  every move in @moves_from(state) { move.label is :visible(_) }
}

// Whether each settled state has its menu in the list, and the list has no others.
pub spec fn Reference.are_menus_of(self, menus: [List<Event>], states: [State]) -> Bool {
  opaque
  (every menu in menus {
    any state in states { @is_menu_of(menu, state) }
  })
    and every state in states {
      if @is_settled(state) {
        any menu in menus { @is_menu_of(menu, state) }
      }
    }
}

spec fn Reference.is_menu_of(self, menu: [Event], state: State) -> Bool {
  @is_settled(state) and every event: Event {
    menu.has(event) == any move in @moves_from(state) { move.label == :visible(event) }
  }
}

spec fn is_within(some_states: [State], all_states: [State]) -> Bool {
  every state in some_states { all_states.has(state) }
}

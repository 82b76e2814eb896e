// Finds loops of hidden steps, in which a process can stay busy forever.
part proofs/spin

import ./behavior { Behavior }
import ./events { Event }
import ./machine { Machine }
import ./moves { Move, State }

// `settles` means that every run of hidden steps from the state comes to an end.
type Mark = unseen | on_path | settles

pub type SpinFinder { marks: List<Mark> = [] }

// A state on the search's path, and how many of its moves have been tried.
data Frame { state: State, tried: Size = 0 }

pub fn SpinFinder.new() -> SpinFinder {
  claim every machine: Machine { result.is_right_about(machine) }

  SpinFinder {}
}

// If hidden steps can lead from `start` into a loop, returns the hidden events in that loop, which
// may be none. It remembers the states that settle, so each is only searched once. After it has
// found a loop, it mustn't be used again.
pub fn SpinFinder.find(edit self, edit machine: Machine, start: State) -> List<Event>? {
  proved require @is_right_about(machine)
  claim machine.extends(old machine)
  claim if result is none { @is_right_about(machine) and settles(machine, start) }
  claim if result is not none { spins(machine, start) }

  if @mark(start) is :settles { return none }
  var path = List<Frame>()
  @enter(edit machine, edit path, start)
  while path.pop() is some(Frame { state, tried }) {
    invariant @is_searching(machine, path)
    invariant if path.is_empty() { @marked(start) is :settles } else { path[0].state == start }

    spec frames = path + [Frame { state, tried }]
    move = machine.moves(state).get(tried)
    if move is some(step) and step.label is :hidden(_) {  // Hidden steps come first.
      path.push(Frame { state, tried: tried + 1 })
      match @mark(step.target) {
        :unseen => @enter(edit machine, edit path, step.target)
        :on_path => {
          proof path_is_trap(self, machine, frames, step)
          return events_in_loop(machine, path, step.target)
        }
        :settles => {}
      }
    } else {
      proof settles_after_all_steps(machine, state)
      @marks[Int(state)] = :settles
    }
  }

  none
}

fn SpinFinder.mark(self, state: State) -> Mark { @marks.get(Int(state)) else :unseen }

fn SpinFinder.enter(edit self, edit machine: Machine, edit path: List<Frame>, state: State) {
  claim machine.knows(state) and machine.extends(old machine)
  claim path == old path + [Frame { state }]
  claim every other: State {
    @marked(other) == if other == state { :on_path } else { (old self).marked(other) }
  }

  machine.expand(state)
  @marks.grow_to(Int(state) + 1, :unseen)
  @marks[Int(state)] = :on_path
  path.push(Frame { state })
}

fn events_in_loop(machine: Machine, path: [Frame], first: State) -> List<Event> {
  start = path.find_where(frame => frame.state == first) else panic("it's marked as on the path")
  path[start..].filter_map(frame => {
    :hidden(event) =
      machine.moves(frame.state)[frame.tried - 1].label else panic("the path only has hidden steps")
    event
  })
}

// Whether hidden steps can go on forever from the state, whatever the rest of the model is.
pub spec fn spins(machine: Machine, state: State) -> Bool {
  every whole: Behavior {
    if machine.is_part_of(whole) { whole.can_spin(state) }
  }
}

// Whether they can't.
pub spec fn settles(machine: Machine, state: State) -> Bool {
  every whole: Behavior {
    if machine.is_part_of(whole) { not whole.can_spin(state) }
  }
}

// Whether no search is under way, and the states that it remembers do settle.
pub spec fn SpinFinder.is_right_about(self, machine: Machine) -> Bool { @is_searching(machine, []) }

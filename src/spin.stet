// Finds loops of hidden steps, in which a process can stay busy forever.
import ./events { Event }
import ./machine { Machine }
import ./moves { State }

// `settles` means that every run of hidden steps from the state comes to an end.
type Mark = unseen | on_path | settles

pub type SpinFinder { marks: List<Mark> = [] }

// A state on the search's path, and how many of its moves have been tried.
data Frame { state: State, tried: Size = 0 }

pub fn SpinFinder.new() -> SpinFinder { SpinFinder {} }

// If hidden steps can lead from `start` into a loop, returns the hidden events in that loop, which
// may be none. It remembers the states that settle, so each is only searched once. After it has
// found a loop, it mustn't be used again.
pub fn SpinFinder.find(edit self, edit machine: Machine, start: State) -> List<Event>? {
  if @mark(start) is :settles { return none }
  var path = List<Frame>()
  @enter(edit machine, edit path, start)
  while path.pop() is some(Frame { state, tried }) {
    move = machine.moves(state).get(tried)
    if move is some(step) and step.label is :hidden(_) {  // Hidden steps come first.
      path.push(Frame { state, tried: tried + 1 })
      match @mark(step.target) {
        :unseen => @enter(edit machine, edit path, step.target)
        :on_path => return events_in_loop(machine, path, step.target)
        :settles => {}
      }
    } else {
      @marks[Int(state)] = :settles
    }
  }

  none
}

fn SpinFinder.mark(self, state: State) -> Mark { @marks.get(Int(state)) else :unseen }

fn SpinFinder.enter(edit self, edit machine: Machine, edit path: List<Frame>, state: State) {
  machine.expand(state)
  @marks.grow_to(Int(state) + 1, :unseen)
  @marks[Int(state)] = :on_path
  path.push(Frame { state })
}

fn events_in_loop(machine: Machine, path: [Frame], first: State) -> List<Event> {
  start = path.find_where(frame => frame.state == first) else panic("it's marked as on the path")
  path[start..].filter_map(frame => {
    :hidden(event) =
      machine.moves(frame.state)[frame.tried - 1].label else panic("the path only has hidden steps")
    event
  })
}

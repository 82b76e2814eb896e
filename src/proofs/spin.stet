// Why the depth-first search finds a loop just when there is one.
part of spin

spec fn SpinFinder.marked(self, state: State) -> Mark {
  if Int(state) < @marks.size { @marks[Int(state)] } else { :unseen }
}

// The marks are true, and the path follows the hidden step that each frame tried last.
spec fn SpinFinder.is_searching(self, machine: Machine, path: [Frame]) -> Bool {
  (every state: State {
    if @marked(state) is :settles { settles(machine, state) }
  })
    and (every state: State {
      if @marked(state) is :on_path {
        any frame in path { frame.state == state }
      }
    })
    and (every at in 0..path.size {
      next: State? = if at + 1 < path.size { path[at + 1].state } else { none }
      machine.knows(path[at].state) and has_tried(machine, path[at], next)
    })
}

// The moves that a frame has tried are hidden, and lead to states that settle. But if the path goes
// on to `next`, the last of them leads there.
spec fn has_tried(machine: Machine, frame: Frame, next: State?) -> Bool {
  moves = machine.moves_from(frame.state)
  frame.tried <= moves.size and (next is none or frame.tried > 0) and every at in 0..frame.tried {
    moves[at].label is :hidden(_)
      and if at == frame.tried - 1 and next is some(state) {
        moves[at].target == state
      } else {
        settles(machine, moves[at].target)
      }
  }
}

proof fn settles_after_all_steps(machine: Machine, state: State) {
  require machine.knows(state)
  require every move in machine.moves_from(state) {
    move.label is :visible(_) or settles(machine, move.target)
  }

  claim settles(machine, state)
}

proof fn path_is_trap(finder: SpinFinder, machine: Machine, path: List<Frame>, step: Move) {
  require path.size > 0, finder.is_searching(machine, path)
  require machine.moves_from(path[path.size - 1].state).has(step), step.label is :hidden(_)
  require finder.marked(step.target) is :on_path
  claim spins(machine, path[0].state)

  states = path.map(frame => frame.state)
  prove every whole: Behavior {
    if machine.is_part_of(whole) { whole.is_trap(states) }
  }

  prove states.has(path[0].state)
}

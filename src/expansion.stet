// Makes a file's written-out form, which is all that the rest of the check looks at.
import ./events { Alphabet, Event }
import ./syntax { EventSet, NodeId, Syntax }

// A set is given by its position in the form's `sets`, since many nodes may use a large one.
pub type Node =
  | stop
  | named(NodeId)                   // a process's name, and its definition
  | prefix(Event, NodeId)           // event -> P
  | external(List<NodeId>)          // P [] Q
  | internal(List<NodeId>)          // P |~| Q
  | parallel(NodeId, Size, NodeId)  // P [| shared |] Q, or P ||| Q
  | hide(NodeId, Size, Size)        // P \ hidden, and where the set begins in the file

// An expression's node has the same id as the expression. It's :stop unless it has been written, as
// a guard's never is.
pub data WrittenOut { nodes: List<Node>, sets: List<List<Event>> }

type Writer {
  syntax: read Syntax,
  nodes: List<Node>,
  events: List<Event> = [],  // in the order that they're declared
  sets: Set<List<Event>> = Set(),
  named_sets: List<Size> = [],
  pending: List<NodeId> = [],  // in place of recursion, since expressions can nest to any depth
}

// Fails with an Overflow. The events that the model declares are added to `alphabet`.
pub fn write_out(syntax: Syntax, edit alphabet: Alphabet) -> WrittenOut {
  var writer = Writer { syntax, nodes: List.filled(syntax.nodes.size, Node.stop) }
  for name in syntax.events { writer.events.push(alphabet.add(name)) }
  for members in syntax.named_sets {
    set = writer.listed_set(members)
    writer.named_sets.push(set)
  }

  for definition in syntax.definitions {
    writer.pending.push(definition.node)
    while writer.pending.pop() is some(id) {
      node = writer.write(id)
      writer.nodes[id] = node
    }
  }

  WrittenOut { nodes: writer.nodes, sets: writer.sets.into_list() }
}

fn Writer.write(edit self, id: NodeId) -> Node {
  match @syntax.nodes[id] {
    :stop => :stop
    :named(body) => :named(@operand(body))
    :prefix(event, next) => :prefix(@events[event], @operand(next))
    :external(options) => :external(options.map(option => @operand(option)))
    :internal(options) => :internal(options.map(option => @operand(option)))
    :parallel(left, together, right) => :parallel(@operand(left), @set(together), @operand(right))
    :hide(inner, hidden, offset) => :hide(@operand(inner), @set(hidden), offset)
    :guarded(_, _) => panic("`operand` looks through these")
  }
}

// Returns the node that an operand stands for, which may not have been written yet.
fn Writer.operand(edit self, written: NodeId) -> NodeId {
  var id = written
  loop {
    match @syntax.nodes[id] {
      :named(_) => return id
      :guarded(condition, inner) => if condition.holds() { id = inner } else { return id }
      else => break
    }
  }

  @pending.push(id)
  id
}

fn Writer.set(edit self, set: EventSet) -> Size {
  match set {
    :named(position) => @named_sets[position]
    :listed(members) => @listed_set(members)
  }
}

fn Writer.listed_set(edit self, members: [Size]) -> Size {
  events = members.map(member => @events[member])
  @sets.add(events)
  @sets.position(events) else panic("the set was just added")
}

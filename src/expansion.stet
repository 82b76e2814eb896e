// Makes a file's written-out form, which is all that the rest of the check looks at.
import scan
import ./events { Alphabet, Event }
import ./numbered { event_name }
import ./syntax { EventSet, Family, Mention, NodeId, Syntax }
import ./values { Number, Range, are_within }

// The most events, processes and copies that one file may make from values, in all.
const max_made = 1_000_000

// A set is given by its position in the form's `sets`, since many nodes may use a large one.
pub type Node =
  | stop
  | named(NodeId)                   // a process's name, and its definition
  | prefix(Event, NodeId)           // event -> P
  | external(List<NodeId>)          // P [] Q
  | internal(List<NodeId>)          // P |~| Q
  | parallel(NodeId, Size, NodeId)  // P [| shared |] Q, or P ||| Q
  | hide(NodeId, Size, Size)        // P \ hidden, and where the set begins in the file

// An expression's node has the same id as the expression. It's :stop unless it has been written, as
// a guard's never is.
pub data WrittenOut { nodes: List<Node>, sets: List<List<Event>> }

// A run of the file's events, by position. Those that begin with the same values are together.
data Span { start: Int, count: Int }

type Writer {
  text: Str,
  syntax: read Syntax,
  nodes: List<Node>,
  events: List<Event> = [],  // in the order that they're declared
  families: List<Span> = [],
  made: Int = 0,
  sets: Set<List<Span>> = Set(),
  named_sets: List<Size> = [],
  pending: List<NodeId> = [],  // in place of recursion, since expressions can nest to any depth
}

// Fails with a scan.ParseError or an Overflow. The events that the model declares are added to
// `alphabet`.
pub fn write_out(text: Str, syntax: Syntax, edit alphabet: Alphabet) -> WrittenOut {
  var writer = Writer { text, syntax, nodes: List.filled(syntax.nodes.size, Node.stop) }
  for family in syntax.families { writer.declare(family, edit alphabet) }
  for members in syntax.named_sets {
    set = writer.listed_set(members)
    writer.named_sets.push(set)
  }

  for definition in syntax.definitions {
    writer.pending.push(definition.node)
    while writer.pending.pop() is some(id) {
      node = writer.write(id)
      writer.nodes[id] = node
    }
  }

  sets = writer.sets.map(spans => writer.events_in(spans))
  WrittenOut { nodes: writer.nodes, sets }
}

// Adds a family's events, in the order of their values.
fn Writer.declare(edit self, family: Family, edit alphabet: Alphabet) {
  var names: List<Text> = [family.name]
  for range in family.ranges {
    @check_room(names.size * range.count(), family.offset)
    names = names.flat_map(name => range.numbers().map(number => event_name(name, [number])))
  }

  if not family.ranges.is_empty() { @made += names.size }
  @families.push(Span { start: @events.size, count: names.size })
  for name in names { @events.push(alphabet.add(name)) }
}

fn Writer.check_room(self, count: Int, offset: Size) {
  if @made + count > max_made {
    fail @error(offset, "over a million events, processes and copies are made from values")
  }
}

fn Writer.write(edit self, id: NodeId) -> Node {
  match @syntax.nodes[id] {
    :stop => :stop
    :named(body) => :named(@operand(body))
    :prefix(event, next) => :prefix(@events[@span(event).start], @operand(next))
    :external(options) => :external(options.map(option => @operand(option)))
    :internal(options) => :internal(options.map(option => @operand(option)))
    :parallel(left, together, right) => :parallel(@operand(left), @set(together), @operand(right))
    :hide(inner, hidden, offset) => :hide(@operand(inner), @set(hidden), offset)
    :guarded(_, _) => panic("`operand` looks through these")
  }
}

// Returns the node that an operand stands for, which may not have been written yet.
fn Writer.operand(edit self, written: NodeId) -> NodeId {
  var id = written
  loop {
    match @syntax.nodes[id] {
      :named(_) => return id
      :guarded(condition, inner) => if condition.holds() { id = inner } else { return id }
      else => break
    }
  }

  @pending.push(id)
  id
}

fn Writer.set(edit self, set: EventSet) -> Size {
  match set {
    :named(position) => @named_sets[position]
    :listed(members) => @listed_set(members)
  }
}

fn Writer.listed_set(edit self, members: [Mention]) -> Size {
  spans = members.map(member => @span(member))
  @sets.add(spans)
  @sets.position(spans) else panic("the set was just added")
}

// Returns the family's events that begin with the mention's values.
fn Writer.span(self, mention: Mention) -> Span {
  family = @syntax.families[mention.target]
  var span = @families[mention.target]
  for at, number in @numbers(mention, family.name, family.ranges) {
    range = family.ranges[at]
    span.count /= range.count()
    span.start += (number - range.low) * span.count
  }

  span
}

fn Writer.events_in(self, spans: [Span]) -> List<Event> {
  var members = List<Event>()
  for span in spans { members.extend(@events[span.start..span.start + span.count]) }
  members
}

// Works out a mention's values, which have to be in the ranges of what it names.
fn Writer.numbers(self, mention: Mention, name: Str, ranges: [Range]) -> List<Number> {
  numbers = mention.values.map(value => value.work_out())
  if not are_within(numbers, ranges) {
    fail @error(mention.offset, "{name}({numbers.map(it => "{it}").join(", ")}) is out of range")
  }

  numbers
}

fn Writer.error(self, offset: Size, message: Str) -> scan.ParseError {
  scan.new(@text).error_at(offset, message)
}

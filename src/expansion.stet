// Makes a file's written-out form, which is all that the rest of the check looks at.
import scan
import ./events { Alphabet, Event }
import ./lookup { position_or_add }
import ./numbered { event_name }
import ./syntax { Copies, EventSet, ExpressionId, Family, Mention, Syntax }
import ./values { Number, Range, are_within, fit }

// The most events, processes and copies that one file may make from values, in all.
const max_made = 1_000_000

// A position in the form's `nodes`.
pub type NodeId = distinct u32

// A position in the form's `sets`. Nodes don't hold their sets, since many may use a large one.
pub type SetPosition = distinct u32

pub type Node =
  | stop
  | named(NodeId)                            // a process's name, and its definition
  | prefix(Event, NodeId)                    // event -> P
  | external(List<NodeId>)                   // P [] Q
  | internal(List<NodeId>)                   // P |~| Q
  | parallel(NodeId, SetPosition, NodeId)    // P [| shared |] Q, or P ||| Q
  | hide(NodeId, SetPosition, offset: Size)  // P \ hidden, and where the set begins in the file

// A process with its values, if it takes any. `definition` is a position in the file's definitions.
pub data Instance { definition: Size, node: NodeId }

// `offset` is where the event, or its family, is declared in the file.
pub data Declaration { event: Event, offset: Size }

pub data WrittenOut {
  declarations: List<Declaration>,
  nodes: List<Node>,
  sets: List<List<Event>>,
  processes: List<Instance>,
}

// A node that has yet to be written, from an expression and the values of the variables in scope.
data Job { node: NodeId, expression: ExpressionId, variables: List<Number> }

// A run of the file's events, by position. Those that begin with the same values are together.
data Span { start: Size, count: Size }

type Writer {
  text: Str,
  syntax: read Syntax,
  nodes: List<Node>,
  events: List<Event> = [],  // in the order that they're declared
  families: List<Span> = [],
  made: Int = 0,
  sets: Set<List<Span>> = Set(),
  named_sets: List<SetPosition> = [],
  processes: List<Instance> = [],
  callable: Map<ExpressionId, Size> = Map(),  // the position of each definition that has parameters
  called: Map<(ExpressionId, List<Number>), NodeId> = Map(),
  pending: List<Job> = [],  // in place of recursion, since expressions can nest to any depth
}

// Fails with a scan.ParseError or an Overflow. The events that the model declares are added to
// `alphabet`.
pub fn write_out(text: Str, syntax: Syntax, edit alphabet: Alphabet) -> WrittenOut {
  var writer = Writer { text, syntax, nodes: List.filled(syntax.nodes.size, Node.stop) }
  for family in syntax.families { writer.declare(family, edit alphabet) }
  for members in syntax.named_sets {
    set = writer.listed_set(members, [])
    writer.named_sets.push(set)
  }

  for position, definition in syntax.definitions {
    if definition.ranges.is_empty() {
      _ = writer.add_process(position, [])
    } else {
      writer.callable[definition.node] = position
    }
  }

  writer.pending.reverse()  // The first definition is written first.
  while writer.pending.pop() is some(job) {
    node = writer.write(job.expression, job.variables)
    writer.nodes[Int(job.node)] = node
  }

  sets = writer.sets.map(spans => writer.events_in(spans))
  WrittenOut {
    declarations: writer.declarations(),
    nodes: writer.nodes,
    sets,
    processes: writer.processes,
  }
}

// Adds a family's events, in the order of their values.
fn Writer.declare(edit self, family: Family, edit alphabet: Alphabet) {
  var names: List<Text> = [family.name]
  for range in family.ranges {
    @check_room(names.size * range.count(), family.offset)
    names = names.flat_map(name => range.numbers().map(number => event_name(name, [number])))
  }

  if not family.ranges.is_empty() { @make(names.size, family.offset) }
  @families.push(Span { start: @events.size, count: names.size })
  for name in names { @events.push(alphabet.add(name)) }
}

fn Writer.declarations(self) -> List<Declaration> {
  var declarations = List<Declaration>()
  for at, family in @syntax.families {
    span = @families[at]
    for event in @events[span.start..span.start + span.count] {
      declarations.push(Declaration { event, offset: family.offset })
    }
  }

  declarations
}

fn Writer.make(edit self, count: Int, offset: Size) {
  @check_room(count, offset)
  @made += count
}

fn Writer.check_room(self, count: Int, offset: Size) {
  if @made + count > max_made {
    fail @error(offset, "over a million events, processes and copies are made from values")
  }
}

fn Writer.write(edit self, expression: ExpressionId, variables: [Number]) -> Node {
  match @syntax.nodes[expression] {
    :stop => :stop
    :named(body) => :named(@operand(body, variables))
    :prefix(event, next) =>
      :prefix(@events[@span(event, variables).start], @operand(next, variables))
    :external(options) => :external(options.map(option => @operand(option, variables)))
    :internal(options) => :internal(options.map(option => @operand(option, variables)))
    :parallel(left, together, right) =>
      :parallel(@operand(left, variables), @set(together, variables), @operand(right, variables))
    :hide(inner, hidden, offset) =>
      :hide(@operand(inner, variables), @set(hidden, variables), offset)
    :call(_) | :guarded(_, _) | :copies(_, _) => panic("`operand` looks through these")
  }
}

// Returns the node that an operand stands for, which may not have been written yet. Guards and
// calls get no nodes of their own, since those would keep apart states that are the same.
fn Writer.operand(edit self, expression: ExpressionId, variables: [Number]) -> NodeId {
  var id = expression
  while @syntax.nodes[id] is :guarded(condition, inner) {
    if not condition.holds(variables) { return reserved_node(id) }  // A guard's node stays STOP.
    id = inner
  }

  match @syntax.nodes[id] {
    :named(_) => reserved_node(id)  // `write_out` writes every process that has no parameters.
    :call(mention) => @call(mention, variables)
    :copies(copies, body) => @join_copies(copies, body, variables)
    else => @schedule(id, variables)
  }
}

fn Writer.call(edit self, mention: Mention, variables: [Number]) -> NodeId {
  position = @callable.get(mention.target) else panic("the parser has checked the count of values")
  definition = @syntax.definitions[position]
  key = (mention.target, @numbers(mention, variables, definition.name, definition.ranges))
  if @called.get(key) is some(known) { return known }
  @make(1, mention.offset)
  node = @add_process(position, key.1)
  @called[key] = node
  node
}

fn Writer.join_copies(
  edit self,
  copies: Copies,
  body: ExpressionId,
  variables: [Number],
) -> NodeId {
  range = Range { low: copies.low.work_out(variables), high: copies.high.work_out(variables) }
  if range.count() == 0 {
    if copies.joiner is :external { return @add(:stop) }
    fail @error(copies.offset, "the range {range.low}..{range.high} is empty, which only [] allows")
  }

  @make(range.count(), copies.offset)
  parts = range.numbers().map(number => @operand(body, variables + [number]))
  match copies.joiner {
    :parallel(together) => @in_parallel(parts, @set(together, variables))
    :external | :internal if parts.size == 1 => parts[0]
    :external => @add(:external(parts))
    :internal => @add(:internal(parts))
  }
}

// [| set |] is associative, so the parts can be in a balanced tree, which costs far less than a
// row.
fn Writer.in_parallel(edit self, parts: [NodeId], together: SetPosition) -> NodeId {
  if parts is [only] { return only }
  left = @in_parallel(parts[..parts.size / 2], together)
  right = @in_parallel(parts[parts.size / 2..], together)
  @add(:parallel(left, together, right))
}

fn Writer.add_process(edit self, definition: Size, numbers: [Number]) -> NodeId {
  // No process is ever written out with a value that's outside its parameter's range.
  proved require @syntax.definitions.get(definition) is some(its) and fit(numbers, its.ranges)

  node = @schedule(@syntax.definitions[definition].node, numbers)
  @processes.push(Instance { definition, node })
  node
}

fn Writer.schedule(edit self, expression: ExpressionId, variables: [Number]) -> NodeId {
  node = if variables.is_empty() { reserved_node(expression) } else { @add(:stop) }
  @pending.push(Job { node, expression, variables })
  node
}

fn Writer.add(edit self, take node: Node) -> NodeId {
  @nodes.push(node)
  NodeId(u32(@nodes.size - 1))
}

// The form begins with a node for each expression, which is STOP unless the expression is written
// out with no variable in scope. Their order plays a part in which of two tied faults is reported.
pub fn reserved_node(expression: ExpressionId) -> NodeId { NodeId(u32(expression)) }

fn Writer.set(edit self, set: EventSet, variables: [Number]) -> SetPosition {
  match set {
    :named(position) => @named_sets[position]
    :listed(members) => @listed_set(members, variables)
  }
}

fn Writer.listed_set(edit self, members: [Mention], variables: [Number]) -> SetPosition {
  spans = members.map(member => @span(member, variables))
  SetPosition(position_or_add(edit @sets, spans))
}

// Returns the family's events that begin with the mention's values.
fn Writer.span(self, mention: Mention, variables: [Number]) -> Span {
  // No value can reach past its family, and so stand for some other event.
  claim if succeeds and @families.get(mention.target) is some(whole) {
    whole.start <= result.start and result.start + result.count <= whole.start + whole.count
  }

  family = @syntax.families[mention.target]
  var span = @families[mention.target]
  for at, number in @numbers(mention, variables, family.name, family.ranges) {
    range = family.ranges[at]
    span.count /= range.count()
    span.start += (number - range.low) * span.count
  }

  span
}

fn Writer.events_in(self, spans: [Span]) -> List<Event> {
  var members = List<Event>()
  for span in spans { members.extend(@events[span.start..span.start + span.count]) }
  members
}

// Works out a mention's values, which have to be in the ranges of what it names.
fn Writer.numbers(
  self,
  mention: Mention,
  variables: [Number],
  name: Str,
  ranges: [Range],
) -> List<Number> {
  claim if succeeds { result.size == mention.values.size and fit(result, ranges) }

  numbers = mention.values.map(value => value.work_out(variables))
  if not are_within(numbers, ranges) {
    fail @error(mention.offset, "{name}({numbers.map(it => "{it}").join(", ")}) is out of range")
  }

  numbers
}

fn Writer.error(self, offset: Size, message: Str) -> scan.ParseError {
  scan.new(@text).error_at(offset, message)
}

// A model that has been parsed, that uses all of its processes, and whose recursion is known to
// give it finitely many states.
import graph { Graph }
import scan
import ./comments { has_mistyped_arrow }
import ./events { Alphabet, Event }
import ./expansion { Declaration, Node, NodeId, SetPosition, WrittenOut, reserved_node, write_out }
import ./parser
import ./syntax { ExpressionId, Syntax }
import ./values { Overflow }

pub type Model {
  pub readonly declarations: List<Declaration>,
  pub readonly nodes: List<Node>,
  pub readonly sets: List<List<Event>>,
  pub readonly start: NodeId,
  pub readonly order: List<NodeId>,  // every node, after the nodes that start when it does
}

table Recursion  | message: Str {
  immediate      | "leads back to itself with no event or |~| on the way"
  in_parallel    | "restarts itself inside a parallel part, so it could grow without end"
  in_open_choice | `restarts itself inside an option of [] that has \, so it could grow without end`
}

// Fails with a scan.ParseError. The events that the model declares are added to `alphabet`.
pub fn Model.read(text: Str, edit alphabet: Alphabet) -> Model {
  // A model leaves out none of the processes that its file defines.
  claim if succeeds {
    any parser.parse(source) returned parsed {
      source == text
        and (any write_out(_, given, _) returned written {
          given == parsed
            and result.declarations == written.declarations
            and result.nodes == written.nodes
            and result.sets == written.sets
        })
        and Int(result.start) == parsed.definitions[0].node
        and every definition in parsed.definitions { parsed.is_used(definition.node) }
    }
  }

  // Nor does it leave out what follows a mistyped arrow.
  claim if succeeds { not has_mistyped_arrow(text.bytes) }

  syntax = parser.parse(text)
  form = write_out(text, syntax, edit alphabet) catch Overflow(overflow) {
    fail overflow.mistake(text)
  }

  starts = Graph.of(form.nodes, (edges, node) => edges.add_all(started_with(node)))
  order = starts.reverse_toposort() catch cycle {
    on_cycle = Set.of(cycle.nodes)
    fail recursion_error(text, syntax, form, :immediate, node => on_cycle.has(u32(node)))
  }

  reject_growth(text, syntax, form)
  reject_unused(text, syntax)
  Model {
    declarations: form.declarations,
    nodes: form.nodes,
    sets: form.sets,
    start: reserved_node(syntax.definitions[0].node),
    order: order.map(node => NodeId(node)),
  }
}

pub fn Model.hidden_events(self) -> Set<Event> {
  claim every event: Event { result.has(event) == @hides(event) }

  hidden_sets = @hidden_positions()
  var events = Set<Event>()
  for hidden in hidden_sets {
    invariant every event: Event {
      events.has(event) == any set in hidden_sets {
        not _rest.has(set) and @sets.get(Int(set)) is some(members) and members.has(event)
      }
    }

    events.extend(@sets[Int(hidden)])
  }

  prove every node in @nodes {
    if node is :hide(_, set, _) { hidden_sets.has(set) }
  }

  events
}

// Returns the positions of the sets that it hides.
pub fn Model.hidden_positions(self) -> Set<SetPosition> {
  claim every set: SetPosition {
    result.has(set) == any node in @nodes { node is :hide(_, its, _) and its == set }
  }

  var positions = Set<SetPosition>()
  for node in @nodes {
    if node is :hide(_, hidden, _) { positions.add(hidden) }
  }

  positions
}

// Whether the event is in a set that's hidden anywhere, even around a part that never does it.
pub spec fn Model.hides(self, event: Event) -> Bool {
  any node in @nodes {
    node is :hide(_, hidden, _) and @sets.get(Int(hidden)) is some(members) and members.has(event)
  }
}

pub spec fn Model.declares(self, event: Event) -> Bool {
  any declaration in @declarations { declaration.event == event }
}

// A parallel operator stays in the state for good, so a loop through one adds a part each time.
// A loop through hiding is harmless, since one hiding directly inside another merges with it. But
// they can't merge if there's an undecided choice between them.
fn reject_growth(text: Str, syntax: Syntax, form: WrittenOut) {
  links = links_of(form.nodes)
  loops = links.strongly_connected_components()
  choices = List.filled_by(form.nodes.size, id => id).filter(id => form.nodes[id] is :external(_))
  is_in_open_choice = links.reached_along(choices, (from, to) => {
    loops.labels[from] == loops.labels[to] and form.nodes[from] is not :prefix(_, _)
  })

  for id, node in form.nodes {
    if not links.is_on_cycle(loops, id) { continue }
    problem: Recursion = match node {
      :parallel(_, _, _) => :in_parallel
      :hide(_, _, _) if is_in_open_choice[id] => :in_open_choice
      else => continue
    }

    fail recursion_error(
      text,
      syntax,
      form,
      problem,
      other => loops.labels[Int(other)] == loops.labels[id],
    )
  }
}

// Blames the first definition that takes part in the loop.
fn recursion_error(
  text: Str,
  syntax: Syntax,
  form: WrittenOut,
  problem: Recursion,
  is_in_loop: fn(NodeId) -> Bool,
) -> scan.ParseError {
  positions = form.processes.filter(it => is_in_loop(it.node)).map(it => it.definition)
  definition = syntax.definitions[positions.min() else panic("every loop goes through a name")]
  scan.new(text).error_at(definition.offset, "{definition.name} {problem.message}")
}

// Only the first process is checked, so a fault in one that it doesn't use would go unseen.
fn reject_unused(text: Str, syntax: Syntax) {
  claim succeeds == every definition in syntax.definitions { syntax.is_used(definition.node) }

  used = used_nodes(syntax)
  unused = syntax.definitions.first_where(it => not used.has(it.node)) else return
  first = syntax.definitions[0]
  message = "{unused.name} is never used by {first.name}, the file's first process"
  fail scan.new(text).error_at(unused.offset, message)
}

fn used_nodes(syntax: Syntax) -> Set<Int> {
  claim syntax.is_fenced_in(result) and every id in result { syntax.is_used(id) }

  var used = Set.of([Int(syntax.definitions[0].node)]), done = 0
  while done < used.size {
    invariant done <= used.size and every at in 0..done {
      syntax.nodes.get(used.key_at(at)) is some(node) and every other: ExpressionId {
        if node.has_operand(other) { used.has(other) }
      }
    }

    used.extend(syntax.nodes[used.key_at(done)].operands())
    done += 1
  }

  used
}

// Returns the graph that leads from each node to its operands.
pub fn links_of(nodes: [Node]) -> Graph {
  claim result.node_count == nodes.size

  Graph.of(nodes, (edges, node) => edges.add_all(operands(node)))
}

fn operands(node: Node) -> List<Int> {
  match node {
    :stop => []
    :named(inner) | :prefix(_, inner) | :hide(inner, _, _) => [Int(inner)]
    :external(options) | :internal(options) => options.map(option => Int(option))
    :parallel(left, _, right) => [Int(left), Int(right)]
  }
}

// Returns the operands that are running as soon as the node is, before any step is taken.
fn started_with(node: Node) -> List<Int> {
  if node is :prefix(_, _) | :internal(_) { [] } else { operands(node) }
}

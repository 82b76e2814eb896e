// A shortcut for large models, which stops hiding what a state can no longer let out. Otherwise a
// state would remember each set that was hidden on the way to it, and each such set could double
// the states.
import graph { Graph }
import ./expansion { NodeId }
import ./hidden_sets { Group, HiddenId, HiddenSets }
import ./lookup { has_sorted }
import ./model { Model, links_of }
import ./moves { State }

// Thousands of groups that are each let out along a long path would cost more to trace than
// trimming could save. So trimming stops once the searches have reached this many nodes in all.
const max_reached = 1 << 24

// Traces which nodes may let out which groups. A node lets a group out if it leads to one of the
// group's events, by a path on which no node hides it.
pub type Trimmer {
  users: Graph,                            // from each node to those that have it as an operand
  prefixes: Map<Group, List<Int>>,         // the nodes that begin with one of the group's events
  hidings: Map<NodeId, HiddenId>,          // what each :hide node hides
  starts: Map<State, NodeId> = Map(),      // one of the nodes that start in a state
  leaking: Map<Group, List<u32>> = Map(),  // sorted, for each group that has been asked about
  is_marked: List<Bool>,                   // each node's is false between searches
  reached_count: Int = 0,
}

pub fn Trimmer.new(model: Model, hidden: HiddenSets) -> Trimmer {
  var prefixes = Map<Group, List<Int>>(), hidings = Map<NodeId, HiddenId>()
  for id, node in model.nodes {
    if node is :hide(_, position, _) { hidings[NodeId(u32(id))] = hidden.written(position) }
    if node is :prefix(event, _) and hidden.group_of(event) is some(group) {
      prefixes.get_or_insert(group, []).push(id)
    }
  }

  users = links_of(model.nodes).reversed()
  Trimmer { users, prefixes, hidings, is_marked: List.filled(model.nodes.size, false) }
}

pub fn Trimmer.note_start(edit self, node: NodeId, state: State) { @starts[state] = node }

// Drops from the set what the state is known never to let out, and returns none if that's all of
// it.
pub fn Trimmer.trimmed(
  edit self,
  edit hidden: HiddenSets,
  set: HiddenId,
  state: State,
) -> HiddenId? {
  node = @starts.get(state) else return set
  kept = hidden.members(set).filter(group => @lets_out(hidden, node, group))
  if kept.is_empty() { none } else { hidden.id(kept) }
}

// Whether it has done all the tracing that's worth doing.
pub fn Trimmer.is_spent(self) -> Bool { @reached_count > max_reached }

// Whether the node may let the group out. It searches back from the group's events, which seldom
// takes it far before they're hidden.
fn Trimmer.lets_out(edit self, hidden: HiddenSets, node: NodeId, group: Group) -> Bool {
  if @leaking.get(group) is some(known) { return has_sorted(known, u32(node)) }
  prefixes = @prefixes.get(group) else return false
  if @is_spent() { return true }

  // allow(slow-guard): it only looks at each of the prefixes once.
  reached = @users.mark_reached(edit @is_marked, prefixes, (_, user) => {
    not (@hidings.get(NodeId(u32(user))) is some(set) and hidden.has_group(set, group))
  })

  @reached_count += reached.size
  for marked in reached { @is_marked[marked] = false }
  @leaking[group] = reached.sorted()
  reached.has(u32(node))
}

// The sets that a model's states hide. Where one hiding is directly inside another, they merge into
// a set that the file may not have.
import graph { Graph }
import ./events { Event }
import ./lookup { has_sorted, position_or_add }
import ./model { Model, links_of }
import ./moves { State }
import ./syntax { NodeId }

// Events that each of the model's hidden sets has all of, or none of. So a family costs no more to
// merge than one event does.
type Group = distinct u32

const never_hidden = Group(0)

// Thousands of groups that are each let out along a long path would cost more to trace than
// trimming could save. So trimming stops once the searches have reached this many nodes in all.
const max_reached = 1 << 24

pub type HiddenId = distinct u32

pub type HiddenSets {
  groups: List<Group>,               // of each event, up to the last that's hidden
  sets: Set<List<Group>> = Set(),    // each is sorted, with no repeats
  ids: Map<Size, HiddenId> = Map(),  // of the model's own sets, by position
  leaks: Leaks? = none,
}

// Which nodes may let out which groups. A node lets a group out if it leads to one of the group's
// events, by a path on which no node hides it.
type Leaks {
  users: Graph,                            // from each node to those that have it as an operand
  prefixes: Map<Group, List<Int>>,         // the nodes that begin with one of the group's events
  hidings: Map<NodeId, HiddenId>,          // what each :hide node hides
  starts: Map<State, NodeId> = Map(),      // one of the nodes that start in a state
  leaking: Map<Group, List<u32>> = Map(),  // sorted, for each group that has been asked about
  is_marked: List<Bool>,                   // each node's is false between searches
  reached_count: Int = 0,
}

// Sets are only trimmed if the model hides more than `few_groups`.
pub fn HiddenSets.new(model: Model, few_groups: Int) -> HiddenSets {
  positions = model.hidden_positions()
  var hidden = HiddenSets { groups: groups_of_events(model, positions) }
  for position in positions {
    id = hidden.id(model.sets[position].map(event => hidden.groups[Int(event)]))
    hidden.ids[position] = id
  }

  if Set.of(hidden.groups).count(it => it != never_hidden) > few_groups {
    hidden.leaks = Leaks(model, hidden)
  }

  hidden
}

// Returns the set that's at this position in the model's sets.
pub fn HiddenSets.written(self, position: Size) -> HiddenId {
  @ids.get(position) else panic("only a set that a node hides is asked for")
}

pub fn HiddenSets.has(self, set: HiddenId, event: Event) -> Bool {
  @groups.get(Int(event)) is some(group) and has_sorted(@members(set), group)
}

pub fn HiddenSets.merge(edit self, outer: HiddenId, inner: HiddenId) -> HiddenId {
  @id(@members(outer) + @members(inner))
}

pub fn HiddenSets.note_start(edit self, node: NodeId, state: State) {
  if edit @leaks is some(leaks) { leaks.starts[state] = node }
}

// Drops from the set what the state is known never to let out, and returns none if that's all of
// it. Otherwise a state would remember each set that was hidden on the way to it, and each such set
// could double the states.
pub fn HiddenSets.trimmed(edit self, set: HiddenId, state: State) -> HiddenId? {
  edit leaks = @leaks else return set
  node = leaks.starts.get(state) else return set
  kept = @sets.key_at(Int(set)).filter(group => leaks.lets_out(node, group, @sets))
  if leaks.reached_count > max_reached { @leaks = none }
  if kept.is_empty() { none } else { @id(kept) }
}

fn HiddenSets.members(self, set: HiddenId) -> [Group] { @sets.key_at(Int(set)) }

fn HiddenSets.id(edit self, take members: List<Group>) -> HiddenId {
  members.sort()
  members.dedup()
  HiddenId(position_or_add(edit @sets, members))
}

// The events begin in one group, and each set moves its part of a group to a new one.
fn groups_of_events(model: Model, positions: Set<Size>) -> List<Group> {
  var groups = List<Group>()

  // Each group has the one that was last split from it, or else itself.
  var moved_to: List<Group> = [never_hidden]
  for position in positions {
    first_new = moved_to.size
    for event in model.sets[position] {
      groups.grow_to(Int(event) + 1, never_hidden)
      old_group = Int(groups[Int(event)])
      if Int(moved_to[old_group]) < first_new {
        new_group = Group(u32(moved_to.size))
        moved_to[old_group] = new_group
        moved_to.push(new_group)
      }

      groups[Int(event)] = moved_to[old_group]
    }
  }

  groups
}

fn Leaks.new(model: Model, hidden: HiddenSets) -> Leaks {
  var prefixes = Map<Group, List<Int>>(), hidings = Map<NodeId, HiddenId>()
  for id, node in model.nodes {
    if node is :hide(_, position, _) { hidings[id] = hidden.written(position) }
    if node is :prefix(event, _) and hidden.groups.get(Int(event)) is some(group) {
      prefixes.get_or_insert(group, []).push(id)
    }
  }

  users = links_of(model.nodes).reversed()
  Leaks { users, prefixes, hidings, is_marked: List.filled(model.nodes.size, false) }
}

// Whether the node may let the group out. It searches back from the group's events, which seldom
// takes it far before they're hidden.
fn Leaks.lets_out(edit self, node: NodeId, group: Group, sets: Set<List<Group>>) -> Bool {
  if @leaking.get(group) is some(known) { return has_sorted(known, u32(node)) }
  prefixes = @prefixes.get(group) else return false
  if @reached_count > max_reached { return true }

  // allow(slow-guard): it only looks at each of the prefixes once.
  reached = @users.mark_reached(edit @is_marked, prefixes, (_, user) => {
    not (@hidings.get(user) is some(set) and has_sorted(sets.key_at(Int(set)), group))
  })

  @reached_count += reached.size
  for marked in reached { @is_marked[marked] = false }
  @leaking[group] = reached.sorted()
  reached.has(u32(node))
}

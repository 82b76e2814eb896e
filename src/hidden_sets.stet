// The sets that a model's states hide. Where one hiding is directly inside another, they merge into
// a set that the file may not have.
import ./events { Event }
import ./expansion { SetPosition }
import ./lookup { has_sorted, position_or_add }
import ./model { Model }

// Events that each of the model's hidden sets has all of, or none of. So a family costs no more to
// merge than one event does.
pub type Group = distinct u32

const never_hidden = Group(0)

pub type HiddenId = distinct u32

pub type HiddenSets {
  groups: List<Group>,                      // of each event, up to the last that's hidden
  sets: Set<List<Group>> = Set(),           // each is sorted, with no repeats
  ids: Map<SetPosition, HiddenId> = Map(),  // of the model's own sets
}

pub fn HiddenSets.new(model: Model) -> HiddenSets {
  positions = model.hidden_positions()
  var hidden = HiddenSets { groups: groups_of_events(model, positions) }
  for position in positions {
    id = hidden.id(model.sets[Int(position)].map(event => hidden.groups[Int(event)]))
    hidden.ids[position] = id
  }

  hidden
}

// Returns the set that's at this position in the model's sets.
pub fn HiddenSets.written(self, position: SetPosition) -> HiddenId {
  @ids.get(position) else panic("only a set that a node hides is asked for")
}

pub fn HiddenSets.group_count(self) -> Int { Set.of(@groups).count(it => it != never_hidden) }

pub fn HiddenSets.group_of(self, event: Event) -> Group? { @groups.get(Int(event)) }

pub fn HiddenSets.has_group(self, set: HiddenId, group: Group) -> Bool {
  has_sorted(@members(set), group)
}

pub fn HiddenSets.has(self, set: HiddenId, event: Event) -> Bool {
  @group_of(event) is some(group) and @has_group(set, group)
}

pub fn HiddenSets.merge(edit self, outer: HiddenId, inner: HiddenId) -> HiddenId {
  @id(@members(outer) + @members(inner))
}

pub fn HiddenSets.members(self, set: HiddenId) -> [Group] { @sets.key_at(Int(set)) }

pub fn HiddenSets.id(edit self, take members: List<Group>) -> HiddenId {
  members.sort()
  members.dedup()
  HiddenId(position_or_add(edit @sets, members))
}

// The events begin in one group, and each set moves its part of a group to a new one.
fn groups_of_events(model: Model, positions: Set<SetPosition>) -> List<Group> {
  var groups = List<Group>()

  // Each group has the one that was last split from it, or else itself.
  var moved_to: List<Group> = [never_hidden]
  for position in positions {
    first_new = moved_to.size
    for event in model.sets[Int(position)] {
      groups.grow_to(Int(event) + 1, never_hidden)
      old_group = Int(groups[Int(event)])
      if Int(moved_to[old_group]) < first_new {
        new_group = Group(u32(moved_to.size))
        moved_to[old_group] = new_group
        moved_to.push(new_group)
      }

      groups[Int(event)] = moved_to[old_group]
    }
  }

  groups
}

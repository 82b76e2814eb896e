// Events are numbered, so that a reference and a design agree on them by name just once.
import ./lookup { position_or_add }

pub type Event = distinct u32

// The names of the events in every model that has been read so far.
pub type Alphabet { names: Set<Text> = Set() }

pub fn Alphabet.new() -> Alphabet { Alphabet {} }

// Returns the event with this name, which is added if it's new.
pub fn Alphabet.add(edit self, name: Text) -> Event { Event(position_or_add(edit @names, name)) }

pub fn Alphabet.name(self, event: Event) -> Str { @names.key_at(Int(event)) }

pub fn Alphabet.events(self) -> List<Event> {
  claim every event: Event { result.has(event) == @has(event) }

  List.filled_by(@names.size, at => Event(u32(at)))
}

pub spec fn Alphabet.has(self, event: Event) -> Bool { Int(event) < @names.size }

test "a name always stands for the same event" {
  var alphabet = Alphabet()
  plug = alphabet.add("plug")
  expect alphabet.add("unplug") != plug and alphabet.add("plug") == plug
  expect alphabet.name(plug) == "plug"
}

// The names that are given with --ignore, and the events that they cover.
import ./parser { is_name }

pub type Name = Text
  where is_name(it),
    "needs a name, which has ASCII letters, digits, _ and dots, and begins with a letter or _"

pub type Ignored { names: Set<Text>, longest: Size }
  claim every name in @names { name.size <= @longest }

pub fn Ignored.new(names: [Name]) -> Ignored {
  Ignored {
    names: Set.of(names.map(it => Text(it))),
    longest: names.map(it => it.size).max() else 0,
  }
}

// Whether the event has one of the names, or begins with one and a dot. There may be thousands of
// names and a million events, so it looks up each beginning that's short enough to be a name.
pub fn Ignored.covers(self, event: Str) -> Bool {
  claim result == any name in @names {
    event == name or (event.starts_with(name) and event.get(name.size) == '.')
  }

  for at, byte in event.bytes.first_items(@longest + 1) {
    if byte == '.' and @names.has(event[..at]) { return true }
  }

  @names.has(event)
}

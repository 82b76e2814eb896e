// Knows which names, such as amps.1.6, are events of a family. It doesn't list a family's events,
// since one that's too large is only refused after the whole file has been read.
import ./values { Number, Range }

// The numbers at the end of a family's events' names, with any that end its own name.
data Block { family: Size, ranges: List<Range> }

// The keys are stems, which are names without the numbers at their ends.
pub type NumberedNames {
  blocks: Map<Text, List<Block>> = Map(),
  singles: Map<Text, List<List<Number>>> = Map(),
}

pub fn NumberedNames.new() -> NumberedNames { NumberedNames {} }

pub fn event_name(family: Str, values: [Number]) -> Text {
  var name: Text = family
  for value in values { name.add(".{value}") }
  name
}

// Notes a name that's in use, so that no later family takes it.
pub fn NumberedNames.add_single(edit self, name: Str) {
  (stem, numbers) = split(name)
  if not numbers.is_empty() { @singles.get_or_insert(stem, []).push(numbers) }
}

// If one of the family's events has a name that's taken, this returns that name and adds nothing.
pub fn NumberedNames.add_family(edit self, family: Size, name: Str, declared: [Range]) -> Text? {
  (stem, fixed) = split(name)
  ranges = fixed.map(number => Range { low: number, high: number }) + declared
  if @singles.get(stem) is some(singles) {
    for numbers in singles {
      if covers(ranges, numbers) { return event_name(stem, numbers) }
    }
  }

  edit blocks = @blocks.get_or_insert(stem, [])
  for other in blocks {
    if first_shared(ranges, other.ranges) is some(numbers) { return event_name(stem, numbers) }
  }

  blocks.push(Block { family, ranges })
  none
}

// Returns the family that has an event of this name, and all the numbers that end the name.
pub fn NumberedNames.find(self, name: Str) -> (Size, List<Number>)? {
  (stem, numbers) = split(name)
  blocks = try @blocks.get(stem)
  block = try blocks.first_where(it => covers(it.ranges, numbers))
  (block.family, numbers)
}

fn covers(ranges: [Range], numbers: [Number]) -> Bool {
  numbers.size == ranges.size and values.are_within(numbers, ranges)
}

fn first_shared(first: [Range], second: [Range]) -> List<Number>? {
  if first.size != second.size { return none }
  var numbers = List<Number>()
  for at, range in first {
    lowest = max(range.low, second[at].low)
    if lowest > min(range.high, second[at].high) { return none }
    numbers.push(lowest)
  }

  numbers
}

// Undoes `event_name` as far as it can. That never writes 01, so a.01 is all stem.
fn split(name: Str) -> (Str, List<Number>) {
  var stem = name, numbers = List<Number>()
  while stem.cut_last('.') is (front, some(last)) {
    whole = last.to_int() else break
    number = Number.of(whole) else break
    if last != "{number}" { break }
    numbers.push(number)
    stem = front
  }

  numbers.reverse()
  (stem, numbers)
}

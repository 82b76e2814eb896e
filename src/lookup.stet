// Two ways to look an item up that the standard collections lack.

// Returns the item's position in the set, where it's added at the end if it's new.
pub fn position_or_add<T: Key + Copy + Owned>(edit items: Set<T>, item: T) -> u32 {
  if items.position(item) is some(position) { return u32(position) }
  items.add(item)
  u32(items.size - 1)
}

// Whether a sorted list has the item.
pub fn has_sorted<T: Ordered + Equal + Copy>(items: [T], wanted: T) -> Bool {
  items.get(items.partition_point(item => item < wanted)) == wanted
}

test "an item keeps the position that it was first given" {
  var items = Set<Int>()
  expect [7, 5, 7, 9, 5].map(item => position_or_add(edit items, item)) == [0, 1, 0, 2, 1]
}

test "searching a sorted list finds just its items" (items: List<u8>, other: u8) {
  sorted = items.sorted()
  for wanted in items + [other] { expect has_sorted(sorted, wanted) == items.has(wanted) }
}

const a = Event(0)
const b = Event(1)
const c = Event(2)

test "a design may keep any one menu, or more" {
  menus: List<List<Event>> = [[a, b], [a, c]]
  expect find_refusal(Set.of([a, b]), menus) is none
  expect find_refusal(Set.of([a, c]), menus) is none
  expect find_refusal(Set.of([a, b, c]), menus) is none
}

test "it may not refuse an event that's on every menu, or a part of each menu" {
  menus: List<List<Event>> = [[a, b], [a, c]]
  expect find_refusal(Set.of([b, c]), menus) == :guaranteed([a])
  expect find_refusal(Set.of([a]), menus) == :every_option([b, c])
}

test "it may stop if the reference may" { expect find_refusal(Set(), [[a], []]) is none }

// The set of events that has a bit for each, in order.
fn events_of(bits: Int) -> List<Event> {
  List.filled_by(6, at => Event(u32(at))).filter(event => (bits >> Int(event)) % 2 == 1)
}

test "skipping never misses a menu that's offered, if the menus are in order" (drawn: List<u8>) {
  menus = Set.of(drawn.map(bits => events_of(bits))).keys().sorted()
  for bits in 0..64 {
    offered = Set.of(events_of(bits))
    expect finds_menu(offered, menus) == menus.any(menu => menu.all(event => offered.has(event)))
  }
}

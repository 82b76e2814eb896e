// The rule about refusing: a design that has settled has to offer all of one of the reference's
// menus. The reference chooses its menu by itself, so the design may drop the others.
import ./events { Event }

pub type Refusal =
  | guaranteed(List<Event>)    // the reference always accepts each of these
  | every_option(List<Event>)  // it always accepts at least one of these

// Returns what a design that offers just `offered` wrongly refuses. A reference that can't spin
// always has a menu.
pub fn find_refusal(offered: Set<Event>, menus: [List<Event>]) -> Refusal? {
  require menus.size > 0
  claim (result is none) == any menu in menus {
    every event in menu { offered.has(event) }
  }

  // Refusing a guaranteed event never passes, and the report names that event.
  claim every event: Event {
    if is_guaranteed(menus, event) and not offered.has(event) {
      result is some(:guaranteed(named)) and named.has(event)
    }
  }

  // What the report says is true.
  claim if result is some(:guaranteed(named)) {
    named.size > 0
      and every event in named { is_guaranteed(menus, event) and not offered.has(event) }
  }

  claim if result is some(:every_option(named)) {
    (every event in named { not offered.has(event) }) and every menu in menus {
      any event in menu { named.has(event) }
    }
  }

  // It never asks for an event that's on none of the menus.
  claim if result is some(:every_option(named)) {
    every event in named {
      any menu in menus { menu.has(event) }
    }
  }

  if finds_menu(offered, menus) { return none }

  // Only a fault gets this far, but trying each menu keeps the verdict from resting on their order.
  if menus.any(menu => menu.all(event => offered.has(event))) { return none }

  guaranteed = menus[0].filter(event => not offered.has(event) and menus.all(it => it.has(event)))
  if not guaranteed.is_empty() { return :guaranteed(guaranteed) }

  var missing = menus.flat_map(menu => menu.filter(event => not offered.has(event)))
  missing.sort()
  missing.dedup()
  :every_option(missing)
}

// Looks for a menu that's all offered. A reference's parts multiply each other's menus, so where
// one has a gap, it skips all that have a gap in the same place. It may miss a menu unless the
// events and the menus are in order.
fn finds_menu(offered: Set<Event>, menus: [List<Event>]) -> Bool {
  claim if result {
    any menu in menus {
      every event in menu { offered.has(event) }
    }
  }

  events = offered.keys()
  var at = 0
  while menus.get(at) is some(menu) {
    gap = menu.find_where(event => not offered.has(event)) else return true
    next = events.get(events.partition_point(event => event < menu[gap]))
    at += 1 + menus[at + 1..].partition_point(other => {
      other.starts_with(menu[..gap])
        and other.get(gap) is some(its)
        and (next is not some(event) or its < event)
    })
  }

  false
}

spec fn is_guaranteed(menus: [List<Event>], event: Event) -> Bool {
  every menu in menus { menu.has(event) }
}

import ./events { Alphabet }
import ./machine { Machine }
import ./model { Model }

// Returns the reference's menus after a history, or "forbidden".
fn menus_after(text: Str, history: Str) -> Text {
  var alphabet = Alphabet()
  var machine = Machine(Model.read("event a, b, c\n{text}", edit alphabet))
  reference = Reference.of(edit machine)
  var tracker = Tracker(reference)
  var view = tracker.start()
  for name in history.words() {
    view = tracker.after(view, alphabet.add(name)) else return "forbidden"
  }

  menus = tracker.menus(view).map(menu => "[{menu.map(it => alphabet.name(it)).join(" ")}]")
  menus.sorted().join(" ")
}

test "an external choice is one menu, and an internal choice is several" {
  expect menus_after("P = a -> P [] b -> P", "a b a") == "[a b]"
  expect menus_after("P = a -> P |~| b -> P |~| STOP", "b") == "[] [a] [b]"
}

test "the reference could be in any state that the history leads to" {
  text = "P = a -> b -> P [] a -> c -> STOP"
  expect menus_after(text, "a") == "[b] [c]"
  expect menus_after(text, "a b") == "[a]"
  expect menus_after(text, "a c") == "[]"
  expect menus_after(text, "a c a") == "forbidden"
}

test "a state with a hidden step allows its events, but has no menu" {
  text = `P = a -> STOP [] c -> c -> b -> STOP \ {c}`
  expect menus_after(text, "") == "[b]"
  expect menus_after(text, "a") == "[]"
  expect menus_after(text, "c") == "forbidden"
}

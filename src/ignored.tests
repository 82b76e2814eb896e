test "a name covers itself, and whatever follows it after a dot" {
  expect Ignored(["log"]).covers(each("log", "log.2.5", "log.done", "log."))
  expect not Ignored(["log"]).covers(each("logout", "log_1", "lo", "Log", "bay.log"))
  expect Ignored(["log.1"]).covers(each("log.1", "log.1.5"))
  expect not Ignored(["log.1"]).covers(each("log", "log.10", "log.01"))
}

test "a dot at the end is part of the name" {
  expect Ignored(["log."]).covers("log..1") and not Ignored(["log."]).covers("log.1")
}

table Letter | text: Str {
  a          | "a"
  one        | "1"
  dot        | "."
}

fn spelled(letters: [Letter]) -> Name { "a{letters.map(it => it.text).join("")}" }

test "several names cover just what each does" (given: List<List<Letter>>, ending: List<Letter>) {
  names = given.map(letters => spelled(letters))
  for beginning in given + [[]] {
    event = spelled(beginning + ending)
    expect Ignored(names).covers(event)
      == names.any(name => event == name or event.starts_with("{name}."))
  }
}

test "a name is spelled as in a model" {
  expect Name.of(each("log", "_", "Log_2.5", "log.", "event", "STOP")) is not none
  expect Name.of(each("", "log,ping", "log(1)", "log ", "1log", ".log", "log*", "lög")) is none
}

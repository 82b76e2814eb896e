import random { Rng }
import scan
import tasks

test "events are matched by name, whatever order they're declared in" {
  protocol = Protocol.read("event a, b R = a -> b -> R")
  expect protocol.check("event unused, b, a D = a -> b -> D") is none
  expect protocol.check("event b, a D = b -> a -> D") is not none
}

test "an event that the reference hides is forbidden in the open" {
  protocol = Protocol.read(`event a, h R = a -> h -> R \ {h}`)
  expect protocol.check("event a D = a -> D") is none
  expect protocol.check("event a, h D = a -> h -> D")?.counterexample.fault
    is some(:forbidden(_, _))
}

test "a reference that can spin is refused, and one that can only stop isn't" {
  expect Protocol.read("event a R = a -> R [] a -> a -> S S = S |~| R") fails SpinningReference {
    ..,
  }

  expect Protocol.read("R = STOP").check("D = STOP") is none
}

const sound: [u8] = embed "../examples/sound.csp"

test "a damaged design gets a verdict or a message" (position: u16, new_byte: u8?) {
  protocol = Protocol.read(sound.utf8_lossy())
  var damaged = copy sound
  at = Int(position) % damaged.size
  if new_byte is some(byte) { damaged[at] = byte } else { damaged.truncate(at) }
  tasks.isolated(limits: tasks.Limits { cpu: :total(5s), memory: 1 << 28 }, () => {
    _ = protocol.check(damaged.utf8_lossy()) catch _ {}
  })
}

const metered: [u8] = embed "../examples/metered.csp"

test "so does one that uses numbers" (position: u16) {
  protocol = Protocol.read(metered.utf8_lossy())
  var damaged = copy metered
  for byte in "09bn.,*-( ".bytes {
    damaged[Int(position) % damaged.size] = byte
    _ = protocol.check(damaged.utf8_lossy()) catch _ {}
  }
}

// Ways for a part to stay busy with hidden steps. # stands for the part's number.
const busy_parts: List<Text> = [
  "send# -> wait# -> Part#",
  "send# -> (STOP |~| wait# -> Part#)",
  "send# -> (a -> Part# [] wait# -> Part#)",
  "send# -> wait# -> Part# |~| wait# -> send# -> Part#",
  "STOP |~| (a -> STOP |~| Part#)",
]

// After `length` events, hidden steps can lead it to a billion states or more.
fn random_busy_model(edit rng: Rng, length: Int) -> Text {
  numbers = List.filled_by(30 + rng.below(20), at => "{at}")
  unseen = numbers.map(it => "send{it}, wait{it}").join(", ")
  parts =
    numbers.map(it => "Part{it}").join(if rng.below(2) == 0 { " ||| " } else { ` [| {a} |] ` })
  var text = "event a, {unseen}\nP = {"a -> ".repeat(length)}({parts}) \\ \{{unseen}}\n"
  for number in numbers {
    text.add("Part# = {busy_parts[rng.below(busy_parts.size)]}\n".replace("#", number))
  }

  text
}

test "many busy parts are reported without going through all of their states" {
  var rng = random.new(each(0..50))
  length = rng.below(4)
  text = random_busy_model(edit rng, length)
  tasks.isolated(limits: tasks.Limits { memory: 1 << 26 }, () => {
    expect Protocol.read("event a R = a -> R").check(text)?.counterexample is some(found)
      and found.fault is :spins(_)
      and found.history.size == length
    expect Protocol.read(text) fails SpinningReference { .. }
  })
}

// A depot whose bays take turns with one power module, so it has just one state more than it has
// bays. `bays` defines Bays from Bay0, Bay1 and so on.
fn depot_conforms(count: Int, bays: Str) -> Bool {
  numbers = List.filled_by(count, at => at)
  events = numbers.map(it => "on{it}, off{it}").join(", ")
  power = "Power = {numbers.map(it => "on{it} -> off{it} -> Power").join(" [] ")}\n"
  var design = "event {events}\nDepot = Bays [| \{{events}} |] Power\n{power}{bays}\n"
  for at in numbers { design.add("Bay{at} = on{at} -> off{at} -> Bay{at}\n") }
  tasks.isolated(limits: tasks.Limits { memory: 1 << 27 }, () => {
    Protocol.read("event {events}\n{power}").check(design) is none
  })
}

test "500 bays that take turns are checked in little memory" {
  expect depot_conforms(500, "Bays = {List.filled_by(500, at => "Bay{at}").join(" ||| ")}")
}

test "so are they however their ||| are grouped and named" {
  var rng = random.new(each(0..6))
  var bays = "Bay0", groups = ""
  for at in 1..500 {
    bays = if rng.below(2) == 0 { "{bays} ||| Bay{at}" } else { "Bay{at} ||| ({bays})" }
    if rng.below(2) == 0 {
      groups.add("Group{at} = {bays}\n")
      bays = "Group{at}"
    }
  }

  expect depot_conforms(500, "{groups}Bays = {bays}")
}

test "a reference's unused process is reported before its spin" {
  expect Protocol.read("R = R |~| R\nSpare = STOP") fails scan.ParseError { line: 2, .. }
}

test "where the processes all lead to each other, the first is the start" {
  protocol = Protocol.read("event a, b R = a -> b -> R")
  expect protocol.check("event a, b A = a -> B B = b -> A") is none
  expect protocol.check("event a, b B = b -> A A = a -> B") is not none
}

// Ways to build a depot's bays, each of which offers all of its currents while it waits.
const depot_bays: List<Text> = [
  `Bays = (||| b: 1..N @ Bay(b))`,
  `Bays = ([| {halt} |] b: 1..N @ Bay(b))`,
  `Bays = Row(N) Row(b: 0..N) = [b > 0] (Bay(b) ||| Row(b - 1))`,
  `Bays = (||| b: 0..1 @ (||| c: 1..Half @ Bay(b * Half + c)) \ {log})`,
]

const depot_bay_steps: List<Text> = [
  `Bay(b: 1..N) = ([] n: 6..32 @ draw(b, n) -> release(b, n) -> Bay(b))`,
  `Bay(b: 1..N) = ([] n: 6..32 @ draw(b, n) -> log(b) -> release(b, n) -> Bay(b)) \ {log(b)}`,
]

const releases = "Releases = ([] b: 1..N @ ([] n: 6..32 @ release(b, n) -> Releases))"
const draws = "Draws = ([] b: 1..N @ ([] n: 6..32 @ draw(b, n) -> Draws))"

// Ways to make them take turns, perhaps with a further part that allows everything.
const depots: List<Text> = [
  `Depot = Bays [| {draw, release} |] Supply`,
  `Depot = Supply [| {draw, release} |] Bays`,
  `Depot = (Bays [| {release} |] Releases) [| {draw, release} |] Supply ` + releases,
  `Depot = (Draws [| {draw} |] Bays) [| {draw, release} |] Supply ` + draws,
  `Depot = Bays [| {draw, release} |] (Draws [| {draw} |] Supply) ` + draws,
]

test "moves that the supply blocks take no memory, however a depot is put together" {
  set_time_limit(120s)
  events = "N = 100 Half = 50 event draw(1..N, 6..32), release(1..N, 6..32)"
  supply = """
    Supply = Turn(1)
    Turn(b: 1..N) = ([] n: 6..32 @ draw(b, n) -> release(b, n) -> Next(b))
    Next(b: 1..N) = [b < N] Turn(b + 1) [] [b == N] Supply
    """
  protocol = Protocol.read("{events}\n{supply}")
  parts = [each(depots), each(depot_bays), each(depot_bay_steps), supply]
  expect tasks.isolated(limits: tasks.Limits { memory: 1 << 26 }, () => {
    protocol.check("{events}, halt, log(1..N)\n{parts.join("\n")}") is none
  })
}

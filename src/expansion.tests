import ./mistakes { mistake }
import ./protocol { Protocol }

// Whether each model conforms to the other. Both have the events a and b.
fn are_alike(first: Str, second: Str) -> Bool {
  [(first, second), (second, first)].all(((reference, design)) => {
    Protocol.read("event a, b\n{reference}").check("event a, b\n{design}") is none
  })
}

fn holds(condition: Str) -> Bool { are_alike("Two = 2 P = [{condition}] a -> P", "P = a -> P") }

test "a guard is its process or STOP, and binds like an event" {
  expect are_alike("P = [1 < 2] a -> P [] [2 < 1] b -> P", "P = a -> P")
  expect are_alike("P = [2 < 1] a -> P [] b -> P", "P = b -> P")
  expect are_alike("P = [1 < 2] a -> [1 < 2] [2 < 1] b -> P", "P = a -> STOP")
  expect are_alike("P = [2 < 1] a -> P |~| b -> P", "P = STOP |~| b -> P")
}

test "each comparison holds just when it should" {
  n = each(1..=3)
  expect ["==", "!=", "<", "<=", ">", ">="].map(symbol => holds("{n}{symbol}Two"))
    == [n == 2, n != 2, n < 2, n <= 2, n > 2, n >= 2]
}

test "arithmetic has the usual precedence" {
  expect holds("1 + Two * 3 == 7") and holds("(1 + Two) * 3 == 9") and holds("2*3*4-1 == 023")
  expect holds("9 - 3 - Two == 4") and holds("9 - 3 + Two == 8") and holds("9 - (3 + Two) == 4")
  expect holds("1 - 3 < 0") and holds("(1 - 3) * (1 - 4) == 6")
}

test "no result is beyond a billion either way, even on the way to a smaller one" {
  expect holds("999999999 + 1 == 1000000000") and holds("0 - 1000000000 < 0")
  expect mistake("P = [1000000000 + 1 - 5 > 0] STOP")
    == "2:17: the result, 1000000001, is beyond a billion"
  expect mistake("P = [0 > 0 - 1000000000 - 1] STOP")
    == "2:25: the result, -1000000001, is beyond a billion"
  expect mistake("N = 1000000000 P = [N * N * N * 0 == 0] STOP")
    == "2:23: the result, 1000000000000000000, is beyond a billion"
}

test "nothing behind a false guard is worked out, but a process named there is used" {
  expect mistake("P = [0 > 1] [1000000 * 1000000 > 0] STOP") is none
  expect mistake("P = [0 > 1] (P ||| Q) Q = a -> Q") is none
  expect are_alike(`P = a -> [0 > 1] (P \ {a})`, "P = a -> STOP")
  expect mistake("P = [0 < 1] P") == "2:1: P leads back to itself with no event or |~| on the way"
}

test "the written-out form's mistakes come after those of reading, and before recursion" {
  text = "P = P\nQ = [1000000 * 1000000 > 0] STOP"
  expect mistake(text) == "3:14: the result, 1000000000000, is beyond a billion"
  expect mistake("{text}\nR = S") == "4:5: no process is named S"
}

test "a family's event is the ordinary one that has its values after dots" {
  expect are_alike(
    "Top = 8 event f(1..2, 6..Top), f.3(0..1) P = f(1, 8) -> f(2, 06) -> f.2.7 -> f.3.1 -> f.3(0) -> P",
    "event f.3.0, f.3.1, f.2.7, f.2.6, f.1.8 P = f.1.8 -> f.2.6 -> f.2.7 -> f.3.1 -> f.3.0 -> P",
  )
}

test "a set has a family's events that begin with the given values" {
  (members, left) = each(
    ("f", ""),
    ("f(1)", "f.2.0 -> f.2.1 ->"),
    ("f(2)", "f.1.0 -> f.1.1 ->"),
    ("f(2, 0), f.1.1", "f.1.0 -> f.2.1 ->"),
  )

  // With this, neither model hides an event that's public in the other.
  ending = `g -> (STOP \ {f})`
  run = "P = f(1, 0) -> f(1, 1) -> f(2, 0) -> f(2, 1) -> {ending}"
  expect are_alike(
    "event f(1..2, 0..1), g S = \{{members}} {run} \\ {each("S", "\{{members}}")}",
    "event f(1..2, 0..1), g P = {left} {ending}",
  )
}

test "an event out of range is a mistake, even where no run gets, unless a false guard is first" {
  family = "event f(1..2, 6..7)\n"
  expect mistake(family + "P = f(0, 6) -> P") == "3:5: f(0, 6) is out of range"
  expect mistake(family + `P = STOP [| {a} |] a -> f(1, 8) -> STOP`)
    == "3:25: f(1, 8) is out of range"
  expect mistake(family + `P = STOP \ {f(1 - 2)}`) == "3:13: f(-1) is out of range"
  expect mistake(family + `Spare = {f(3)} P = STOP`) == "3:10: f(3) is out of range"
  expect mistake(family + `P = [0 > 1] (f(0, 6) -> P \ {f(3)})`) is none
}

test "a family that's too large isn't made, and is only refused once the file has been read" {
  family = "N = 1000000000 event f(0..N, 0..N, 0..N)\n"
  expect mistake(family + "P = f.7.8.9 -> P")
    == "2:22: over a million events, processes and copies are made from values"
  expect mistake(family + "P = f.7.8.9 -> Q") == "3:16: no process is named Q"
}

test "a process with values is a process of its own for each list of them" {
  expect are_alike(
    "event f(0..2) P = Q(0, 2) Q(m: 0..2, n: 0..2) = f(m) -> Q(n, m)",
    "event f.0, f.2 P = f.0 -> f.2 -> P",
  )
}

test "a process's value out of range is a mistake, even where no run gets" {
  count = "Q(n: 1..3) = a -> Q(n + 1)"
  expect mistake("P = STOP [| \{a} |] Q(1)\n{count}") == "3:19: Q(4) is out of range"
  expect mistake("P = Q(0)\n{count}") == "2:5: Q(0) is out of range"
  expect mistake("P = [0 > 1] Q(0)\n{count}") is none
}

test "a process without parameters is written out even if it's only named behind a false guard" {
  expect mistake("P = [0 > 1] R\nR = Q(2) Q(n: 0..1) = STOP") == "3:5: Q(2) is out of range"
  expect mistake("P = [0 > 1] R\nR = R")
    == "3:1: R leads back to itself with no event or |~| on the way"
}

test "a process with parameters is used if it's named, and only written out with the values given" {
  expect mistake("P = Q(0) Q(n: 0..1000000000) = [n > 0] (Q(n) [] R(n)) R(n: 0..0) = R(n)") is none
  expect mistake("P = STOP\nQ(n: 0..1) = Q(n)")
    == "3:1: Q is never used by P, the file's first process"
}

test "a process may nest itself with a count that runs out, and not otherwise" {
  (body, problem) = each(
    ("a -> STOP [] Q(#)", "leads back to itself"),
    ("a -> (STOP ||| Q(#))", "restarts itself inside a parallel part"),
    (`a -> STOP [] (b -> Q(#) \ {b})`, "restarts itself inside an option"),
  )
  text = "P = Q(3)\nQ(n: 0..3) = [n > 0] ({body})"
  expect mistake(text.replace("#", "n - 1")) is none
  expect mistake(text.replace("#", "4 - n")) is some(found)
    and found.starts_with("3:1: Q {problem}")
}

test "a recursion is blamed on its first definition, whichever was written out first" {
  expect mistake("P = R\nQ(n: 0..1) = R\nR = Q(1)")
    == "3:1: Q leads back to itself with no event or |~| on the way"
}

test "copies are joined by their operator" {
  operator = each("[]", "|~|", "|||", `[| {a} |]`)
  high = each(1..=5)
  parts = List.filled_by(high, at => "f.{at + 1} -> a -> STOP")
  expect are_alike(
    "event f(1..5) P = ({operator} n: 1..{high} @ f(n) -> a -> STOP)",
    "event f(1..5) P = {parts.join(operator)}",
  )
}

test "the range of copies may use outer variables, and go below zero" {
  expect are_alike(
    "event f(0..2) P = ([] m: 0..1 @ f(m) -> (|~| n: 0 - m..0 @ f(n + 2) -> P))",
    "event f(0..2) P = f.0 -> f.2 -> P [] f.1 -> (f.1 -> P |~| f.2 -> P)",
  )
}

test "no copies are STOP for [], and otherwise a mistake" {
  expect are_alike("P = ([] n: 2..1 @ Q(7)) Q(n: 0..0) = a -> P", "P = STOP")
  copies = "({each("|~|", "|||", `[| {a} |]`)} n: 2..1 @ STOP)"
  expect mistake("P = {copies}") == "2:6: the range 2..1 is empty, which only [] allows"
  expect mistake("P = [0 > 1] {copies}") is none
}

test "a single copy has no operator" {
  expect are_alike("P = (||| n: 1..1 @ a -> P)", "P = a -> P")
  expect mistake("P = (|~| n: 1..1 @ P)") == mistake("P = P")
  expect mistake(`event f(0..1) P = ([| {f(2)} |] n: 1..1 @ STOP)`) == "2:24: f(2) is out of range"
}

test "copies can be nested 500 deep" {
  openings = List.filled_by(500, at => "(||| n{at}: 1..1 @ ").join("")
  deep_value = "{"(1 * ".repeat(500)}n0{")".repeat(500)}"
  expect are_alike("P = {openings}[{deep_value} == n499] a -> P{")".repeat(500)}", "P = a -> P")
}

test "a million events, processes and copies can be made from values, and no more" {
  // There are 6 events, 2 processes and 2 outer copies, and the rest are inner copies.
  text = "event f(1..2, 1..3) P = Q(0) [] Q(1) [] Q(0)\n"
    + "Q(n: 0..9) = ([] m: 1..1 @ ([] k: 1..499995 @ R)) R = STOP\n"
  expect mistake(text) is none
  one_more = each("event g(0..0)", "[] S(0) S(n: 0..0) = STOP", "[] ([] n: 0..0 @ STOP)")
  expect mistake(text + one_more) is some(found)
    and found.ends_with(": over a million events, processes and copies are made from values")
}

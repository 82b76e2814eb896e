import random
import tasks
import ./machine { Machine }
import ./mending { without_unused }
import ./mistakes { design_mistake, located, mistake, reference_mistake }
import ./protocol { Protocol }
import ./random_tangles { random_tangle }
import ./recursion { true_complaints, unused_definitions }
import ./reference { Reference }

test "a process has to take a step before it comes back to itself" {
  text = each("P = P", "P = a -> STOP [] P", `P = Q \ {a} Q = P`, "P = P ||| STOP")
  expect mistake(text) == "2:1: P leads back to itself with no event or |~| on the way"
}

test "the blame falls on a definition that's in the loop" {
  expect mistake("Top = a -> Q\nQ = R\nR = Q")
    == "3:1: Q leads back to itself with no event or |~| on the way"
}

test "a loop can't go through a parallel operator" {
  text = each("P = a -> (P ||| P)", `P = a -> STOP [| {a} |] Q Q = b -> P`)
  expect mistake(text)
    == "2:1: P restarts itself inside a parallel part, so it could grow without end"
}

test "a loop can't go through hiding that's an option of a choice" {
  text = each(`P = a -> STOP [] (b -> P \ {b})`, `P = a -> P [] (STOP |~| Q) Q = b -> P \ {b}`)
  expect mistake(text)
    == `2:1: P restarts itself inside an option of [] that has \, so it could grow without end`
}

test "other loops are allowed" {
  text = each(
    "P = a -> P",
    "P = P |~| a -> P",
    "P = a -> P [] (P |~| STOP)",
    "P = Q ||| Q Q = a -> Q",
    `P = (a -> P [] b -> P) \ {b}`,
    `P = a -> (b -> P \ {b}) [] b -> STOP`,
    `P = a -> P [] Q Q = a -> b -> Q \ {b}`,
  )
  expect mistake(text) is none
}

test "just the three kinds of recursion are refused, and any other model has an end of states" {
  set_time_limit(120s)
  var counts = Map<Text, Int>()
  for seed in 0..3000 {
    var rng = random.new(seed)
    program = without_unused(random_tangle(edit rng, 3))
    var alphabet = Alphabet()
    model = Model.read(program.source(), edit alphabet) catch e {
      expect true_complaints(program).has(located(e))
      counts.increment(e.message.cut(' ').1 else "")
      continue
    }

    expect true_complaints(program).is_empty()
    tasks.isolated(limits: tasks.Limits { memory: 1 << 28 }, () => {
      var machine = Machine(model)
      _ = Reference.of(edit machine)
    })

    counts.increment("accepted")
  }

  expect counts.size == 4 and counts.all((_, count) => count >= 100)
}

test "a mistake counts even in a definition that's never used" {
  expect mistake("P = STOP\nQ = c -> Q") == "3:5: c isn't an event that's declared above"
  expect mistake("P = STOP\nQ = R") == "3:5: no process is named R"
  expect mistake("P = STOP\nQ = Q") == "3:1: Q leads back to itself with no event or |~| on the way"
  expect mistake("P = STOP\nQ = a -> (Q ||| P)")
    == "3:1: Q restarts itself inside a parallel part, so it could grow without end"
}

test "a mistake in the text comes before a missing process, and that before any recursion" {
  expect mistake("P = P\nQ = R\nS = c -> S\nT = d -> T")
    == "4:5: c isn't an event that's declared above"
  expect mistake("P = P\nQ = R\nS = T") == "3:5: no process is named R"
}

test "a process is used if the first leads to its name, even where no run gets" {
  expect mistake(`P = STOP [| {a} |] a -> Q Q = b -> R R = STOP`) is none
  expect mistake("P = STOP\nQ = a -> P") == "3:1: Q is never used by P, the file's first process"
}

test "the earliest unused definition is blamed, whichever was named first" {
  expect mistake("P = a -> S\nS = STOP\nQ = a -> T [] b -> R\nR = STOP\nT = Q")
    == "4:1: Q is never used by P, the file's first process"
}

test "events and sets may go unused" { expect mistake(`event c S = {a, c} P = STOP`) is none }

test "a model whose recursion is allowed is refused just for its earliest unused process" {
  protocol = Protocol.read("R = STOP")
  var counts = Map<List<Int>, Int>()
  for seed in 0..3000 {
    var rng = random.new(seed)
    program = random_tangle(edit rng, 2)
    if not true_complaints(program).is_empty() { continue }
    unused = unused_definitions(program)
    expected =
      unused.first().map(at => "{at + 2}:1: P{at} is never used by P0, the file's first process")
    expect design_mistake(protocol, program.source()) == expected
    expect reference_mistake(program.source()) == expected
    counts.increment(unused)
  }

  expect counts.size == 4 and counts.all((_, count) => count >= 50)
}

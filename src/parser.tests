import ./mistakes { located }

// Writes a node with parentheses around every operator.
fn shown(syntax: Syntax, node: ExpressionId) -> Text {
  match syntax.nodes[node] {
    :stop => "STOP"
    :named(_) => syntax.definitions.first_where(it => it.node == node)?.name else "?"
    :call(mention) => "{shown(syntax, mention.target)}/{mention.values.size}"
    :prefix(event, next) => "({syntax.families[event.target].name} -> {shown(syntax, next)})"
    :guarded(condition, inner) => "([{condition.comparison.symbol}] {shown(syntax, inner)})"
    :external(options) => "({options.map(it => shown(syntax, it)).join(" [] ")})"
    :internal(options) => "({options.map(it => shown(syntax, it)).join(" |~| ")})"
    :parallel(left, together, right) => {
      "({shown(syntax, left)} [{shown_set(syntax, together)}] {shown(syntax, right)})"
    }
    :copies(_, body) => "(@ {shown(syntax, body)})"
    :hide(inner, hidden, _) => "({shown(syntax, inner)} hide {shown_set(syntax, hidden)})"
  }
}

fn shown_set(syntax: Syntax, set: EventSet) -> Text {
  members = match set {
    :named(position) => syntax.named_sets[position]
    :listed(listed) => listed
  }

  members.map(it => syntax.families[it.target].name).join(" ")
}

// Returns the first definition, or the mistake. The text is line 2, after the events a, b and c.
pub fn parsed(text: Str) -> Text {
  syntax = parse("event a, b, c\n{text}") catch e { return located(e) }

  :named(body) = syntax.nodes[syntax.definitions[0].node] else panic("a name has a :named node")
  shown(syntax, body)
}

test "operators bind as they do in CSP" {
  expect parsed("P = a -> b -> P [] c -> STOP") == "((a -> (b -> P)) [] (c -> STOP))"
  expect parsed("P = P [] P |~| P [] P [] P") == "((P [] P) |~| (P [] P [] P))"
  expect parsed(`P = P |~| P [| {a} |] P [|{}|] P`) == "(((P |~| P) [a] P) [] P)"
  expect parsed(`P = P ||| P [| {a, b} |] P`) == "(P [] (P [a b] P))"
  expect parsed(`P = P ||| P \ {a} \ {b}`) == "(((P [] P) hide a) hide b)"
  expect parsed("P = [1<2] a -> [1>=2] P [][1==2] P") == "(([<] (a -> ([>=] P))) [] ([==] P))"
  expect parsed("P = a -> (P |~| STOP)") == "(a -> (P |~| STOP))"
}

test "names, sets, comments and line breaks" {
  expect parsed("P = a -> Q -- not yet defined\r\n [] Q Q = P") == "((a -> Q) [] Q)"
  expect parsed(`Inner = {a, c} P = STOP \ Inner`) == "(STOP hide a c)"
  expect parsed("event card.ok, events_2 eventual = card.ok->events_2->STOP")
    == "(card.ok -> (events_2 -> STOP))"
}

test "a mistake in a name is reported where it is" {
  expect parsed("P = d -> P") == "2:5: d isn't an event that's declared above"
  expect parsed(`P = STOP \ {a, d}`) == "2:16: d isn't an event that's declared above"
  expect parsed(`P = STOP \ a`) == "2:12: a isn't a set that's defined above"
  expect parsed("P = a -> Q [] Q") == "2:10: no process is named Q"
  expect parsed("P = a -> b") == "2:10: b is an event, so -> has to follow it"
  expect parsed("P = a (b -> P)") == "2:5: a is an event, so -> has to follow it"
  expect parsed(`S = {} P = S`) == "2:12: S is a set, but a process is needed here"
  expect parsed("P = STOP P = STOP") == "2:10: P is declared twice"
  expect parsed("event b") == "2:7: b is declared twice"
  expect parsed("a = STOP") == "2:1: a is declared twice"
  expect parsed("P = Q event Q") == "2:13: Q was already used as a process"
  expect parsed("STOP = a -> STOP") == "2:1: STOP is a reserved word"
}

test "a mistake in the grammar is reported where it is" {
  expect parsed("") == "2:1: the file defines no process"
  expect parsed("P = a ->") == "2:9: expected an event or a process"
  expect parsed("P = a ->\nevent d") == "3:1: expected an event or a process"
  expect parsed("P = STOP ; P")
    == "2:10: expected an operator, a definition or an event declaration"
  expect parsed("P = STOP a -> P") == "2:12: expected = after a"
  expect parsed(`P = STOP \ {a b}`) == "2:15: expected , or }"
  expect parsed("P = (STOP").starts_with("2:10: expected")
}

test "a mistake in a number or a guard is reported where it is, even behind a false guard" {
  expect parsed("N = 1000000001") == "2:5: 1000000001 is over a billion"
  expect parsed("P = [0 > 1] [{"9".repeat(30)} > 0] P")
    == "2:14: {"9".repeat(30)} is over a billion"
  expect parsed("N = 1_000") == "2:5: 1_000 isn't a number in digits"
  expect parsed("N = 1 + 1") == "2:7: expected an operator, a definition or an event declaration"
  expect parsed("N.max = 1") == "2:1: N.max stands for a number, so it can't have a dot"
  expect parsed("a = 1") == "2:1: a is declared twice"
  expect parsed("N = 1 P = N") == "2:11: N is a number, but a process is needed here"
  expect parsed("P = [0 > 1] [N > 0] P N = 1")
    == "2:14: N isn't a variable or a number that's named above"
  expect parsed("P = [-1 < 0] P") == "2:6: expected a value"
  expect parsed("P = [1 = 1] P") == "2:8: expected ==, !=, <, <=, > or >="
  expect parsed("P = a -> [] P") == "2:10: expected an event or a process"
}

test "a mistake in a family is reported where it is, even behind a false guard" {
  expect parsed("event f(1..2, 3..2)") == "2:15: the range 3..2 is empty"
  expect parsed("event f(1 - 2..2)") == "2:9: the range -1..2 goes below zero"
  expect parsed("event f(0..2 * 1000000000)") == "2:14: the result, 2000000000, is beyond a billion"
  expect parsed("event f()") == "2:9: expected a value"
  expect parsed("event f(1..2 3..4)") == "2:14: expected , or )"
  expect parsed("event f(1..2) P = [0 > 1] f -> P") == "2:27: f takes 1 value, not 0"
  expect parsed(`event f(1..2) S = {f(1, 1)}`) == "2:20: f takes 1 value, not 2"
  expect parsed("event f(1..2) P = f.1(1) -> P") == "2:19: f.1 takes 0 values, not 1"
  expect parsed("P = a(1) -> P") == "2:5: a takes 0 values, not 1"
  expect parsed(`event f(1..2) P = P \ f`) == "2:23: f isn't a set that's defined above"
}

test "only a family's own events can be written by hand" {
  name = each("f.1", "f.1.5", "f.3.6", "f.01.6", "f.1.6.", "f.1.6.1", "f..1.6", "f.1.4294967302")
  expect parsed("event f(1..2, 6..7)\nP = {name} -> P")
    == "3:5: {name} isn't an event that's declared above"
  expect parsed("event f(1..2, 6..7), {name} P = STOP") == "STOP"
  expect parsed("event {name}, f(1..2, 6..7) P = STOP") == "STOP"
}

test "a family's events can't share a name with anything, above or below" {
  expect parsed("event f(1..2)\n{each("event f.2", "event f.2(0..0)", "      f.2 = STOP")}")
    == "3:7: f.2 is declared twice"
  expect parsed("{each("event f.2", "event f.2(0..0)", `f.2 = {}`, "P = f.2")}\nevent f(1..2)")
    == "3:7: f has the event f.2, but that name is already in use"
  expect parsed("event f(1..2, 6..7), f.2(7..9)")
    == "2:22: f.2 has the event f.2.7, but that name is already in use"
  expect parsed("event f(1..2, 6..7), f.2(8..9), f.3(6..7) P = STOP") == "STOP"
}

test "a mistake in a process's values is reported where it is, even behind a false guard" {
  expect parsed("P = Q(1, 2) Q(m: 0..1, n: 1..2) = P") == "Q/2"
  expect parsed("P(n: 0..1) = STOP")
    == "2:1: P is the file's first process, so it can't have parameters"
  expect parsed("P = [0 > 1] Q Q(n: 0..1) = STOP") == "2:13: Q takes 1 value, not 0"
  expect parsed("P = Q(0) [] Q(0, 0) Q(n: 0..1) = STOP") == "2:13: Q takes 1 value, not 2"
  expect parsed("P = Q(0) Q(n: 0..1) = a -> Q") == "2:28: Q takes 1 value, not 0"
  expect parsed("P = a -> P(1)") == "2:10: P takes 0 values, not 1"
  expect parsed("P = STOP(1)") == "2:5: STOP takes 0 values, not 1"
  expect parsed("P = Q(1)") == "2:5: no process is named Q"
  expect parsed("P = P Q(m: 0..1, n: 0..1 + 0 * m) = P")
    == "2:24: a declared range can't use a variable"
  expect parsed("P = P Q(n: 1..0) = P") == "2:12: the range 1..0 is empty"
  expect parsed("P = P Q(n: 0..1) = {each("2", `{a}`)}") == "2:20: expected an event or a process"
}

test "a variable can't take a name that's in force, and its own is free after its scope" {
  name = each("a", "N", "S", "P", "Q", "m")
  expect parsed("N = 1 S = \{} P = P\nQ(m: 0..1, {name}: 0..1) = P")
    == "3:12: {name} is declared twice"
  expect parsed("P = R Q(R: 0..1) = P") == "2:9: R was already used as a process"
  expect parsed("P = P Q(STOP: 0..1) = P") == "2:9: STOP is a reserved word"
  expect parsed("P = P Q(n.1: 0..1) = P") == "2:9: n.1 stands for a number, so it can't have a dot"
  expect parsed("P = P Q(n: 0..1) = P R = [n > 0] P")
    == "2:27: n isn't a variable or a number that's named above"
  expect parsed("P = P Q(n: 0..1) = P R(n: 0..1) = P event n") == "P"
}

test "copies reach to their closing parenthesis, and their variable no further" {
  expect parsed(`P = (||| n: 0..1 @ [n > 0] P [] P \ {a}) [] ([]n:0..1@P)`)
    == "((@ ((([>] P) [] P) hide a)) [] (@ P))"
  unknown = "n isn't a variable or a number that's named above"
  expect parsed("P = (|~| n: 0..1 @ P) [] [n > 0] P") == "2:27: {unknown}"
  expect parsed("P = (|~| n: 0..n @ P)") == "2:16: {unknown}"
  expect parsed(`event f(0..1) P = ([| {f(n)} |] n: 0..1 @ P)`) == "2:26: {unknown}"
  expect parsed("P = ([] n: 0..1 @ ([] n: 0..1 @ P))") == "2:23: n is declared twice"
  expect parsed("P = ||| n: 0..1 @ P") == "2:5: expected an event or a process"
}

test "parentheses can be nested 500 deep" {
  expect parsed("P = [{"(".repeat(500)}1{")".repeat(500)} < 2] P") == "([<] P)"
  expect parsed("P = [{"(".repeat(501)}") == "2:507: parentheses are nested more than 500 deep"
  expect parsed("P = {"(".repeat(500)}STOP{")".repeat(500)}") == "STOP"
  expect parsed("P = {"(".repeat(501)}") == "2:506: parentheses are nested more than 500 deep"
}

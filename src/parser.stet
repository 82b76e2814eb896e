// Reads a model's text. README.md describes the language.
part parser_values

import scan
import ./comments { check_comments, comment_start, has_mistyped_arrow }
import ./numbered { NumberedNames }
import ./syntax {
  Copies, Definition, EventSet, Expression, Family, Joiner, Mention, ExpressionId, Syntax,
}
import ./values { Comparison, Condition, Number, Operation, Operator, Range, Value }

const name_start = ascii_set_where(c => c is 'a'..='z' | 'A'..='Z' | '_')
const name_part = ascii_set_where(c => c is 'a'..='z' | 'A'..='Z' | '0'..='9' | '_' | '.')

// Deeper parentheses could overflow the stack.
const max_nesting = 500

// A name as it appears at one place in the file.
data Name { text: Text, offset: Size }

// Numbers, events, sets and processes share one namespace.
type Meaning =
  | value(Value)
  | family(Size)
  | member(Size, List<Number>)  // an event such as amps.1.6, and the numbers that end its name
  | set(Size)
  | process(ExpressionId, Size)  // its name's node, and how many parameters it has
  | awaited(ExpressionId)        // a process that isn't defined yet

// A process that's named above its definition.
data EarlyUse { name: Name, value_count: Size }

// What comes before a process in a sequence.
type Lead = event(Mention) | guard(Box<Condition>)

type Parser {
  input: scan.Scanner,
  meanings: Map<Text, Meaning> = Map(),
  numbered: NumberedNames = NumberedNames(),
  variables: List<Text> = [],  // those in scope, from the outermost
  early_uses: List<EarlyUse> = [],
  families: List<Family> = [],
  named_sets: List<List<Mention>> = [],
  nodes: List<Expression> = [],
  definitions: List<Definition> = [],
}

// Fails with a scan.ParseError.
pub fn parse(text: Str) -> Syntax {
  claim if succeeds { not has_mistyped_arrow(text.bytes) }

  check_comments(text)
  var parser = Parser { input: scan.new(text, scan.Comments { line: comment_start }) }
  while parser.input.skip_to_token() is not none {
    parser.declaration() catch TooDeep {} {
      fail parser.input.error("parentheses are nested more than {max_nesting} deep")
    }
  }

  for EarlyUse { name, value_count } in parser.early_uses {
    some(:process(_, wanted)) = parser.meaning(name)
      else fail parser.input.error_at(name.offset, "no process is named {name.text}")
    parser.check_count(name, value_count, wanted)
  }

  if parser.definitions.is_empty() { fail parser.input.error("the file defines no process") }
  Syntax {
    families: parser.families,
    named_sets: parser.named_sets,
    nodes: parser.nodes,
    definitions: parser.definitions,
  }
}

pub fn is_name(text: Str) -> Bool {
  text.get(0) is some(first) and name_start.has(first) and text.bytes.all(it => name_part.has(it))
}

fn Parser.declaration(edit self) {
  if @input.eat_keyword("event", name_part) {
    loop {
      @declare_family()
      if not @input.eat_token(",") { return }
    }
  }

  name = @name("an operator, a definition or an event declaration")
  ranges = @parameters(name)
  if not @input.eat_token("=") { fail @input.error("expected = after {name.text}") }
  if ranges.is_empty() and @input.eat_token("\{") {
    members = @members()
    @declare(name, :set(@named_sets.size))
    @named_sets.push(members)
  } else if ranges.is_empty() and @is_at(digits) {
    number = @number()
    @declare(name, :value(:number(number)))
  } else {
    @define_process(name, ranges)
  }
}

fn Parser.declare_family(edit self) {
  name = @name("an event's name")
  @declare(name, :family(@families.size))
  var ranges = List<Range>()
  while @has_item(is_first: ranges.is_empty()) { ranges.push(@declared_range()) }
  if not ranges.is_empty()
      and @numbered.add_family(@families.size, name.text, ranges) is some(taken) {
    fail @error(name, "has the event {taken}, but that name is already in use")
  }

  @families.push(Family { name: name.text, ranges, offset: name.offset })
}

fn Parser.declare(edit self, name: Name, take meaning: Meaning) {
  if name.text is "STOP" | "event" { fail @error(name, "is a reserved word") }
  if meaning is :value(_) and name.text.has('.') {
    fail @error(name, "stands for a number, so it can't have a dot")
  }

  match @meaning(name) {
    none => {}
    some(:awaited(_)) if meaning is :process(_, _) => {}
    some(:awaited(_)) => fail @error(name, "was already used as a process")
    some(_) => fail @error(name, "is declared twice")
  }

  @set_meaning(name, meaning)
}

fn Parser.set_meaning(edit self, name: Name, take meaning: Meaning) {
  @numbered.add_single(name.text)
  @meanings[name.text] = meaning
}

fn Parser.meaning(self, name: Name) -> Meaning? {
  if @meanings.get(name.text) is some(meaning) { return meaning }
  (family, numbers) = try @numbered.find(name.text)
  :member(family, numbers)
}

fn Parser.define_process(edit self, name: Name, take ranges: List<Range>) {
  if @definitions.is_empty() and not ranges.is_empty() {
    fail @error(name, "is the file's first process, so it can't have parameters")
  }

  node = if @meaning(name) is some(:awaited(known)) { known } else { @add(:stop) }
  @declare(name, :process(node, ranges.size))
  body = @process()
  @unbind(ranges.size)
  @nodes[node] = :named(body)
  @definitions.push(Definition { name: name.text, ranges, node, offset: name.offset })
}

// This and the next five methods each read one operator, from the loosest to the tightest.
fn Parser.process(edit self) -> ExpressionId {
  max_depth max_nesting + 1

  var process = @interleaving()
  while @input.eat_token(`\`) {
    offset = @next_offset()
    hidden = @event_set()
    process = @add(:hide(process, hidden, offset))
  }

  process
}

fn Parser.interleaving(edit self) -> ExpressionId {
  var left = @parallel()
  while @input.eat_token("|||") {
    right = @parallel()
    left = @add(:parallel(left, :listed([]), right))
  }

  left
}

fn Parser.parallel(edit self) -> ExpressionId {
  var left = @internal_choice()
  while @input.eat_token("[|") {
    together = @event_set()
    @input.expect_token("|]")
    right = @internal_choice()
    left = @add(:parallel(left, together, right))
  }

  left
}

fn Parser.internal_choice(edit self) -> ExpressionId {
  var options: List<ExpressionId> = [@external_choice()]
  while @input.eat_token("|~|") { options.push(@external_choice()) }
  if options is [only] { only } else { @add(:internal(options)) }
}

fn Parser.external_choice(edit self) -> ExpressionId {
  var options: List<ExpressionId> = [@sequence()]
  while @input.eat_token("[]") { options.push(@sequence()) }
  if options is [only] { only } else { @add(:external(options)) }
}

// Reads `a -> [n < 2] b -> P` in a loop, so that a sequence can have any length.
fn Parser.sequence(edit self) -> ExpressionId {
  var leads = List<Lead>()
  while not @input.eat_token("(") {
    if @eat_guard_start() {
      leads.push(:guard(Box.of(@condition())))
      continue
    }

    name = @name("an event or a process")
    given = @values() catch scan.ParseError(mistake) {
      // In `a (b -> P)`, the parentheses weren't meant to hold values.
      is_plain_event = @meaning(name) is some(:family(at)) and @families[at].ranges.is_empty()
      fail if is_plain_event { @missing_arrow(name) } else { mistake }
    }

    if not @input.eat_token("->") { return @add_leads(leads, @call(name, given)) }
    event = @events_named(name, given)
    @check_count(name, event.values.size, @families[event.target].ranges.size)
    leads.push(:event(event))
  }

  offset = @next_offset()
  inner = if @joiner() is some(joiner) { @copies(joiner, offset) } else { @process() }
  @input.expect_token(")")
  @add_leads(leads, inner)
}

fn Parser.joiner(edit self) -> Joiner? {
  if @input.eat_token("[]") { return :external }
  if @input.eat_token("|~|") { return :internal }
  if @input.eat_token("|||") { return :parallel(:listed([])) }
  if not @input.eat_token("[|") { return none }
  together = @event_set()
  @input.expect_token("|]")
  :parallel(together)
}

// Reads `b: low..high @ P`.
fn Parser.copies(edit self, take joiner: Joiner, offset: Size) -> ExpressionId {
  name = @name("a variable's name")
  @input.expect_token(":")
  low = @value()
  @input.expect_token("..")
  high = @value()
  @bind(name)
  @input.expect_token("@")
  body = @process()
  @unbind(1)
  @add(:copies(Box.of(Copies { joiner, low, high, offset }), body))
}

fn Parser.eat_guard_start(edit self) -> Bool {
  @input.skip_to_token() == '[' and @input.rest.get(1) is not some(']' | '|') and @input.eat("[")
}

fn Parser.add_leads(edit self, leads: [Lead], last: ExpressionId) -> ExpressionId {
  var process = last
  for lead in reverse leads {
    process = @add(match lead {
      :event(event) => :prefix(event, process)
      :guard(condition) => :guarded(condition, process)
    })
  }

  process
}

// Reads `{a, b}`, or the name of such a set.
fn Parser.event_set(edit self) -> EventSet {
  if @input.eat_token("\{") { return :listed(@members()) }
  name = @name("a set of events")
  some(:set(position)) = @meaning(name) else fail @error(name, "isn't a set that's defined above")

  :named(position)
}

// Reads the rest of a set, after its opening brace.
fn Parser.members(edit self) -> List<Mention> {
  var members = List<Mention>()
  while not @input.eat_token("}") {
    if not members.is_empty() and not @input.eat_token(",") { fail @input.error("expected , or }") }
    name = @name("an event")
    members.push(@events_named(name, @values()))
  }

  members
}

// Returns the events that begin with the given values, which may be too few to pick just one.
fn Parser.events_named(self, name: Name, take given: List<Value>) -> Mention {
  match @meaning(name) {
    some(:family(target)) => {
      wanted = @families[target].ranges.size
      if given.size > wanted { @check_count(name, given.size, wanted) }
      Mention { target, values: given, offset: name.offset }
    }
    some(:member(target, numbers)) => {
      @check_count(name, given.size, 0)
      own = numbers.last_items(@families[target].ranges.size)
      Mention { target, values: own.map(it => Value.number(it)), offset: name.offset }
    }
    else => fail @error(name, "isn't an event that's declared above")
  }
}

fn Parser.call(edit self, name: Name, take given: List<Value>) -> ExpressionId {
  target = @process_named(name, given.size)
  if given.is_empty() { return target }
  @add(:call(Mention { target, values: given, offset: name.offset }))
}

fn Parser.process_named(edit self, name: Name, value_count: Size) -> ExpressionId {
  if name.text == "STOP" {
    @check_count(name, value_count, 0)
    return @add(:stop)
  }

  if name.text == "event" {
    fail @input.error_at(name.offset, "expected an event or a process")
  }

  awaited = match @meaning(name) {
    some(:process(node, wanted)) => {
      @check_count(name, value_count, wanted)
      return node
    }
    some(:awaited(node)) => node
    some(:family(_) | :member(_, _)) => fail @missing_arrow(name)
    some(:value(_)) => fail @error(name, "is a number, but a process is needed here")
    some(:set(_)) => fail @error(name, "is a set, but a process is needed here")
    none => {
      node = @add(:stop)  // The definition will replace this.
      @set_meaning(name, :awaited(node))
      node
    }
  }

  @early_uses.push(EarlyUse { name, value_count })
  awaited
}

fn Parser.name(edit self, wanted: Str, parts: AsciiSet = name_part) -> Name {
  if not @is_at(name_start) { fail @input.error("expected {wanted}") }
  offset = @input.offset()
  Name { text: @input.eat_while(parts), offset }
}

// Whether the next token begins with one of these bytes.
fn Parser.is_at(edit self, starts: AsciiSet) -> Bool {
  @input.skip_to_token() is some(first) and starts.has(first)
}

fn Parser.next_offset(edit self) -> Size {
  _ = @input.skip_to_token()
  @input.offset()
}

fn Parser.add(edit self, take node: Expression) -> ExpressionId {
  @nodes.push(node)
  @nodes.size - 1
}

fn Parser.missing_arrow(self, event: Name) -> scan.ParseError {
  @error(event, "is an event, so -> has to follow it")
}

fn Parser.error(self, name: Name, problem: Str) -> scan.ParseError {
  @input.error_at(name.offset, "{name.text} {problem}")
}

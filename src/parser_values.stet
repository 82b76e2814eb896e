// Reads numbers, and what's made of them.
part of parser

const digits = ascii_set("0123456789")

// Without dots, `low..high` can't be taken for one name.
const value_name_part = ascii_set_where(c => c is 'a'..='z' | 'A'..='Z' | '0'..='9' | '_')

// Reads what comes before or after an item of `(x, y)`, and returns whether an item is next. With
// no items, there are no parentheses.
fn Parser.has_item(edit self, is_first: Bool) -> Bool {
  if is_first { return @input.eat_token("(") }
  if @input.eat_token(")") { return false }
  if not @input.eat_token(",") { fail @input.error("expected , or )") }
  true
}

// Reads the values after a name, if it has any.
fn Parser.values(edit self) -> List<Value> {
  var given = List<Value>()
  while @has_item(is_first: given.is_empty()) { given.push(@value()) }
  given
}

fn Parser.check_count(self, name: Name, given: Size, wanted: Size) {
  if given != wanted {
    fail @error(name, "takes {wanted.with_noun("value", "values")}, not {given}")
  }
}

// Reads a process's parameters, if it has any, and brings them into scope.
fn Parser.parameters(edit self, process: Name) -> List<Range> {
  var ranges = List<Range>()
  while @has_item(is_first: ranges.is_empty()) {
    name = @name("a parameter's name")
    if name.text == process.text { fail @error(name, "is declared twice") }
    @input.expect_token(":")
    ranges.push(@declared_range())
    @bind(name)
  }

  ranges
}

fn Parser.bind(edit self, name: Name) {
  @declare(name, :value(:variable(@variables.size)))
  @variables.push(name.text)
}

// Takes the innermost variables out of scope, which frees their names.
fn Parser.unbind(edit self, count: Size) {
  for name in @variables.split_off(@variables.size - count) { @meanings.swap_remove(name) }
}

fn Parser.declared_range(edit self) -> Range {
  offset = @next_offset()
  low = @constant()
  @input.expect_token("..")
  high = @constant()
  if low > high {
    fail @input.error_at(offset, "the range {low}..{high} is empty")
  }

  if low < 0 {
    fail @input.error_at(offset, "the range {low}..{high} goes below zero")
  }

  Range { low, high }
}

fn Parser.constant(edit self) -> Number {
  offset = @next_offset()
  value = @value()
  if value.has_variable() {
    fail @input.error_at(offset, "a declared range can't use a variable")
  }

  value.work_out([]) catch overflow { fail overflow.mistake(@input.text) }
}

// Reads the rest of a guard, after its opening bracket.
fn Parser.condition(edit self) -> Condition {
  left = @value()
  comparison = Comparison.all.first_where(it => @input.eat_token(it.symbol))
    else fail @input.error("expected ==, !=, <, <=, > or >=")
  right = @value()
  @input.expect_token("]")
  Condition { left, comparison, right }
}

fn Parser.value(edit self) -> Value {
  max_depth max_nesting + 1

  first = @product()
  var operations = List<Operation>()
  while @operator([:plus, :minus]) is some((operator, offset)) {
    operations.push(Operation { operator, operand: @product(), offset })
  }

  if operations.is_empty() { first } else { :chain(first, operations) }
}

fn Parser.product(edit self) -> Value {
  first = @factor()
  var operations = List<Operation>()
  while @operator([:times]) is some((operator, offset)) {
    operations.push(Operation { operator, operand: @factor(), offset })
  }

  if operations.is_empty() { first } else { :chain(first, operations) }
}

// Reads one of the operators if it's next, and returns it with its offset.
fn Parser.operator(edit self, wanted: [Operator]) -> (Operator, Size)? {
  offset = @next_offset()
  operator = try wanted.first_where(it => @input.eat_token(it.symbol))
  (operator, offset)
}

fn Parser.factor(edit self) -> Value {
  if @input.eat_token("(") {
    inner = @value()
    @input.expect_token(")")
    return inner
  }

  if @is_at(digits) { return :number(@number()) }
  name = @name("a value", value_name_part)
  some(:value(value)) =
    @meaning(name) else fail @error(name, "isn't a variable or a number that's named above")

  value
}

fn Parser.number(edit self) -> Number {
  word = Name { offset: @next_offset(), text: @input.eat_word(value_name_part) }
  if not word.text.bytes.all(c => digits.has(c)) { fail @error(word, "isn't a number in digits") }
  some(whole) = word.text.to_int() else fail @error(word, "is over a billion")
  Number.of(whole) else fail @error(word, "is over a billion")
}

// Whole numbers, and the arithmetic and comparisons that a model can write with them.
import scan

const billion = 1_000_000_000

pub type Number = Int where -billion <= it <= billion

// A chain is worked out from left to right. It's flat, so that only parentheses make a value deep.
pub type Value =
  | number(Number)
  | variable(Size)  // its position among those in scope, from the outermost
  | chain(Value, List<Operation>)

// `offset` is where the operator is in the file.
pub data Operation { operator: Operator, operand: Value, offset: Size }

pub table Operator | symbol: Str {
  plus             | "+"
  minus            | "-"
  times            | "*"
}

// The parser tries these in order, so < has to come after <=.
pub table Comparison | symbol: Str {
  equal              | "=="
  unequal            | "!="
  at_most            | "<="
  below              | "<"
  at_least           | ">="
  above              | ">"
}

pub data Condition { left: Value, comparison: Comparison, right: Value }

// It includes both ends.
pub data Range { low: Number, high: Number }

pub fn Range.count(self) -> Int {
  if @low > @high { 0 } else { @high - @low + 1 }
}

pub fn Range.numbers(self) -> List<Number> {
  claim result.size == max(@high - @low + 1, 0)
    and every at, number in result { number == @low + at }

  List.filled_by(@count(), at => Number(@low + at))
}

// Whether each number is in the range at its position. There may be more ranges than numbers.
pub fn are_within(numbers: [Number], ranges: [Range]) -> Bool {
  claim result == fit(numbers, ranges)

  for at, number in numbers {
    if number < ranges[at].low or number > ranges[at].high { return false }
  }

  true
}

pub spec fn fit(numbers: [Number], ranges: [Range]) -> Bool {
  every at, number in numbers {
    ranges.get(at) is some(range) and range.low <= number <= range.high
  }
}

pub type Overflow { exact: Int, offset: Size }

pub fn Overflow.mistake(self, text: Str) -> scan.ParseError {
  scan.new(text).error_at(@offset, "the result, {@exact}, is beyond a billion")
}

// Fails with an Overflow.
pub fn Value.work_out(self, variables: [Number]) -> Number {
  match self {
    :number(number) => number
    :variable(position) => variables[position]
    :chain(first, operations) => {
      var total = first.work_out(variables)
      for operation in operations {
        total = operation.apply(total, operation.operand.work_out(variables))
      }

      total
    }
  }
}

pub fn Value.has_variable(self) -> Bool {
  match self {
    :number(_) => false
    :variable(_) => true
    :chain(first, operations) =>
      first.has_variable() or operations.any(it => it.operand.has_variable())
  }
}

fn Operation.apply(self, left: Number, right: Number) -> Number {
  // A result is exact, and is refused just if it's beyond a billion either way.
  spec wanted = match @operator {
    :plus => left + right
    :minus => left - right
    :times => left * right
  }

  claim if -1_000_000_000 <= wanted <= 1_000_000_000 {
    succeeds and result == wanted
  } else {
    fails
  }

  exact: Int = match @operator {
    :plus => left + right
    :minus => left - right
    :times => left * right
  }

  Number.of(exact) else fail Overflow { exact, offset: @offset }
}

// Fails with an Overflow.
pub fn Condition.holds(self, variables: [Number]) -> Bool {
  left = @left.work_out(variables)
  right = @right.work_out(variables)
  match @comparison {
    :equal => left == right
    :unequal => left != right
    :at_most => left <= right
    :below => left < right
    :at_least => left >= right
    :above => left > right
  }
}

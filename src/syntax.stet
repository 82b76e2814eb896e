// A model as it's written. Its nodes are in one list, and a name's node leads to its definition, so
// recursion is a cycle.
import ./values { Condition, Range, Value }

pub type ExpressionId = Size  // a position in `Syntax.nodes`

pub type Expression =
  | stop
  | named(ExpressionId)  // a process's name, and its definition
  | call(Mention)  // P(1, n)
  | prefix(Mention, ExpressionId)  // event -> P
  | guarded(Box<Condition>, ExpressionId)  // [n < 2] P
  | external(List<ExpressionId>)  // P [] Q
  | internal(List<ExpressionId>)  // P |~| Q
  | parallel(ExpressionId, EventSet, ExpressionId)  // P [| shared |] Q, or P ||| Q
  | hide(ExpressionId, EventSet, Size)  // P \ hidden, and where the set begins in the file
  | copies(Box<Copies>, ExpressionId)  // (||| b: low..high @ P)

// `offset` is where the operator is in the file.
pub data Copies { joiner: Joiner, low: Value, high: Value, offset: Size }

pub type Joiner = external | internal | parallel(EventSet)

// A name, with the values that are written after it. `target` is an event's position in
// `families`, or the node of a process's name.
pub data Mention { target: Size, values: List<Value>, offset: Size }

// A named set is given by its position. A member with too few values is all that begin with them.
pub type EventSet = named(Size) | listed(List<Mention>)

// An event that's declared by itself is a family with no ranges.
pub data Family { name: Text, ranges: List<Range>, offset: Size }

// `node` is the name's own node, and `offset` is where the definition begins in the file.
pub data Definition { name: Text, ranges: List<Range>, node: ExpressionId, offset: Size }

// The first definition is the process that the file describes. The definitions are in the file's
// order.
pub data Syntax {
  families: List<Family>,
  named_sets: List<List<Mention>>,
  nodes: List<Expression>,
  definitions: List<Definition>,
} where definitions.size > 0

// Whether the first definition leads to the node, by any chain of operands and names. That's so if
// there's no way to fence the first definition in and leave the node outside.
pub spec fn Syntax.is_used(self, node: ExpressionId) -> Bool {
  every inside: Set<Int> {
    if @is_fenced_in(inside) { inside.has(node) }
  }
}

// Whether these nodes include the first definition, and all of their own operands.
pub spec fn Syntax.is_fenced_in(self, inside: Set<Int>) -> Bool {
  inside.has(@definitions[0].node) and every id, node in @nodes {
    every other: ExpressionId {
      if inside.has(id) and node.has_operand(other) { inside.has(other) }
    }
  }
}

pub spec fn Expression.has_operand(self, other: Int) -> Bool {
  match self {
    :stop => false
    :call(mention) => other == mention.target
    :named(inner)
      | :prefix(_, inner)
      | :guarded(_, inner)
      | :copies(_, inner)
      | :hide(inner, _, _) => other == inner
    :external(options) | :internal(options) => any option in options { other == option }
    :parallel(left, _, right) => other == left or other == right
  }
}

pub fn Expression.operands(self) -> List<Int> {
  claim every other: Int { result.has(other) == @has_operand(other) }

  match self {
    :stop => []
    :call(mention) => [mention.target]
    :named(inner)
      | :prefix(_, inner)
      | :guarded(_, inner)
      | :copies(_, inner)
      | :hide(inner, _, _) => [inner]
    :external(options) | :internal(options) => options.map(option => Int(option))
    :parallel(left, _, right) => [left, right]
  }
}

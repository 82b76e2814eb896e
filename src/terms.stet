// Gives each state of a model a number. A state is a term, whose operands are states in turn, so
// the parts that a step leaves alone are shared. Terms are simplified by laws of CSP as they're
// made, which is what keeps a recursive model's states finite.
import ./events { Event }
import ./expansion { NodeId }
import ./hidden_sets { HiddenId, HiddenSets }
import ./lookup { has_sorted, position_or_add }
import ./moves { State }
import ./trimming { Trimmer }

pub type OptionsId = distinct u32
pub type SetId = distinct u32

pub type Term =
  | prefix(Event, NodeId)
  | internal(NodeId, u32)  // the node that lists the options, and how many there are
  | external(OptionsId)    // STOP is the choice with no options
  | parallel(State, SetId, State)
  | hide(State, HiddenId)
  | ignore(State)  // a whole model, with its ignored events hidden

// How many parts run side by side in a state, and the moves that they have in all.
pub data Extent { parts: u32, moves: u32 }

pub Extent is Ordered

pub type Terms {
  pub readonly hidden: HiddenSets,
  trimmer: Trimmer?,  // none for a small model, and once it's spent
  terms: Set<Term> = Set(),
  option_lists: Set<List<State>> = Set(),  // each is sorted, with no repeats
  event_sets: Set<List<Event>> = Set(),    // likewise
  heights: Map<State, Int> = Map(),        // of the trees that `interleave` has made
  extents: List<Extent> = [],              // of each term
}
  claim every method { @extends(old self) }

pub fn Terms.new(take hidden: HiddenSets, take trimmer: Trimmer?) -> Terms {
  Terms { hidden, trimmer }
}

pub fn Terms.count(self) -> Size { @terms.size }

pub fn Terms.term(self, state: State) -> Term { @terms.key_at(Int(state)) }

pub fn Terms.options(self, id: OptionsId) -> [State] { @option_lists.key_at(Int(id)) }

pub fn Terms.extent(self, state: State) -> Extent { @extents[Int(state)] }

pub fn Terms.members(self, set: SetId) -> [Event] { @event_sets.key_at(Int(set)) }

pub fn Terms.set_has(self, set: SetId, event: Event) -> Bool { has_sorted(@members(set), event) }

pub fn Terms.event_set(edit self, take members: List<Event>) -> SetId {
  members.sort()
  members.dedup()
  SetId(position_or_add(edit @event_sets, members))
}

pub fn Terms.prefix(edit self, event: Event, next: NodeId) -> State { @state(:prefix(event, next)) }

pub fn Terms.internal(edit self, node: NodeId, count: Size) -> State {
  @state(:internal(node, u32(count)))
}

// [] is associative and commutative, and P [] P is P, so a choice is just a set of options.
pub fn Terms.external(edit self, options: [State]) -> State {
  var flat = List<State>()
  for option in options {
    if @term(option) is :external(inner) { flat.extend(@options(inner)) } else { flat.push(option) }
  }

  flat.sort()
  flat.dedup()
  if flat is [only] { return only }
  @state(:external(OptionsId(position_or_add(edit @option_lists, flat))))
}

pub fn Terms.parallel(edit self, left: State, together: SetId, right: State) -> State {
  @state(:parallel(left, together, right))
}

// ||| is associative and commutative, so its parts can be kept in a balanced tree. That matters
// because a part's step makes a new term at each level above it.
pub fn Terms.interleave(edit self, left: State, right: State) -> State {
  (tall, short) = @tallest_first(left, right)
  var branch = tall, passed = List<State>()
  while @height(branch) > @height(short) + 1 {
    :parallel(taller, _, shorter) = @term(branch) else panic("only a parallel term has a height")
    passed.push(taller)
    branch = shorter
  }

  var tree = @side_by_side(branch, short)
  for other in reverse passed { tree = @side_by_side(other, tree) }
  tree
}

fn Terms.side_by_side(edit self, left: State, right: State) -> State {
  (tall, short) = @tallest_first(left, right)
  nothing = @event_set([])
  tree = @parallel(tall, nothing, short)
  @heights[tree] = @height(tall) + 1
  tree
}

fn Terms.tallest_first(self, left: State, right: State) -> (State, State) {
  if @height(left) < @height(right) { (right, left) } else { (left, right) }
}

fn Terms.height(self, state: State) -> Int { @heights.get(state) else 0 }

// What's known of a node lets `hide` simplify the state that it starts in.
pub fn Terms.note_start(edit self, node: NodeId, state: State) {
  if edit @trimmer is some(trimmer) { trimmer.note_start(node, state) }
}

// Hiding an event that P never lets out changes nothing, and (P \ A) \ B hides both sets at once.
pub fn Terms.hide(edit self, inner: State, set: HiddenId) -> State {
  hidden = @trim(set, inner) else return inner
  :hide(core, also_hidden) = @term(inner) else return @state(:hide(inner, hidden))
  if hidden == also_hidden { return inner }
  both = @hidden.merge(hidden, also_hidden)
  @state(:hide(core, both))
}

// Returns what's left of the set to hide around the state. If that spends the trimmer, it's
// dropped, so no later set is trimmed.
fn Terms.trim(edit self, set: HiddenId, state: State) -> HiddenId? {
  edit trimmer = @trimmer else return set
  rest = trimmer.trimmed(edit @hidden, set, state)
  if trimmer.is_spent() { @trimmer = none }
  rest
}

// Unlike `hide`, this doesn't merge with a hiding inside it, since that would copy the ignored
// events for each such set. It's outside of every loop, so it can't pile up.
pub fn Terms.ignore(edit self, whole: State) -> State { @state(:ignore(whole)) }

fn Terms.state(edit self, term: Term) -> State {
  position = position_or_add(edit @terms, term)
  if position == @extents.size { @extents.push(@measure(term)) }
  State(position)
}

// Parts can double at each level, so the sums stop at a size that's large enough for any purpose.
fn Terms.measure(self, term: Term) -> Extent {
  match term {
    :prefix(_, _) => Extent { parts: 1, moves: 1 }
    :internal(_, count) => Extent { parts: 1, moves: count }
    :external(options) => {
      var moves = u32(0)
      for option in @options(options) { moves = moves.saturating_add(@extent(option).moves) }
      Extent { parts: 1, moves }
    }
    :parallel(left, _, right) => Extent {
      parts: @extent(left).parts.saturating_add(@extent(right).parts),
      moves: @extent(left).moves.saturating_add(@extent(right).moves),
    }
    :hide(inner, _) | :ignore(inner) => @extent(inner)
  }
}

pub spec fn Terms.is_ignoring(self, state: State) -> Bool {
  Int(state) < @count() and @term(state) is :ignore(_)
}

// Whether each of the earlier states still stands for the same term.
pub spec fn Terms.extends(self, earlier: Terms) -> Bool {
  earlier.count() <= @count()
    and every at in 0..earlier.count() { @terms.key_at(at) == earlier.terms.key_at(at) }
}

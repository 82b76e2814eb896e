// Runs a model by the operational semantics of CSP. A state's moves are only worked out when
// they're first needed, so an early fault is found even in a design that's too large to explore.
import ./behavior { Behavior, History, Run }
import ./blocking { Blocking }
import ./events { Event }
import ./expansion { Node, NodeId, SetPosition }
import ./hidden_sets { HiddenId, HiddenSets }
import ./model { Model }
import ./moves { Label, Move, State, is_tidy, performing }
import ./questions { Answers, Filter, Question, Unanswered }
import ./shortcuts { ShortcutThresholds }
import ./terms { OptionsId, SetId, Terms }
import ./trimming { Trimmer }

// What's hidden around a state.
type Hiding = set(HiddenId) | ignored

pub type Machine {
  pub readonly start: State,
  pub readonly ignored: Set<Event>,
  nodes: List<Node>,
  entries: List<State>,  // the state in which each node starts
  terms: Terms,
  blocking: Blocking,
  answers: Answers = Answers(),
}
  claim @answers.known.size <= @terms.count()
    and (@ignored.is_empty() or @terms.is_ignoring(@start))
  claim every state: State {
    if @terms.is_ignoring(state) { @keeps_ignoring(@moves_from(state)) }
  }

// The `ignored` events are hidden around the whole model, so its parts still do them together.
pub fn Machine.new(
  model: Model,
  ignored: [Event] = [],
  thresholds: ShortcutThresholds = ShortcutThresholds {},
) -> Machine {
  sets = HiddenSets(model)
  trimmer: Trimmer? = if sets.group_count() > thresholds.groups {
    Trimmer(model, sets)
  } else {
    none
  }

  var terms = Terms(sets, trimmer), shared = Map<SetPosition, SetId>()
  var entries = List.filled(model.nodes.size, terms.external([]))
  for id in model.order {
    entries[Int(id)] = match model.nodes[Int(id)] {
      :stop => terms.external([])
      :named(body) => entries[Int(body)]
      :prefix(event, next) => terms.prefix(event, next)
      :internal(options) => terms.internal(id, options.size)
      :external(options) => terms.external(options.map(option => entries[Int(option)]))
      :parallel(left, together, right) if model.sets[Int(together)].is_empty() => {
        terms.interleave(entries[Int(left)], entries[Int(right)])
      }
      :parallel(left, together, right) => {
        set = shared.get_or_insert_by(together, () => terms.event_set(model.sets[Int(together)]))
        terms.parallel(entries[Int(left)], set, entries[Int(right)])
      }
      :hide(inner, hidden, _) => terms.hide(entries[Int(inner)], terms.hidden.written(hidden))
    }

    terms.note_start(id, entries[Int(id)])
  }

  var start = entries[Int(model.start)]
  if not ignored.is_empty() { start = terms.ignore(start) }
  blocking = Blocking(thresholds)
  Machine { start, ignored: Set.of(ignored), nodes: model.nodes, entries, terms, blocking }
}

// Returns the moves of a state that has been expanded, as a tidy list.
pub fn Machine.moves(self, state: State) -> [Move] {
  claim @knows(state) and result == @moves_from(state) and is_tidy(result)

  @answers.known_moves(state)
}

// Works out a state's moves. A question that needs other answers first is tried again after them.
// It keeps a stack of its own, since a chain of definitions can nest terms to any depth.
pub fn Machine.expand(edit self, state: State) {
  // Once a state's moves are known, they never change.
  claim @knows(state) and @extends(old self)

  wanted = Question { state }
  if @answers.has(wanted) { return }
  var pending: List<Question> = [wanted]
  while pending.pop() is some(next) {
    invariant @extends(old self) and (@knows(state) or pending.has(wanted))

    if @answers.has(next) { continue }
    moves = @answer(next) catch Unanswered(first) {
      pending.push(next)
      match first {
        :one(question) => pending.push(question)
        :several(questions) => pending.extend(questions)
      }

      continue
    }

    @answers.add(next, moves)
  }
}

// Fails with Unanswered.
fn Machine.answer(edit self, question: Question) -> List<Move> {
  Question { state, filter } = question
  if filter is not :all and not @blocking.passes_filters(@terms, @answers, state) {
    return filter.select(@terms, @answers.need(Question { state }))
  }

  moves = @derive(state, filter)
  @blocking.note_passed(question)
  moves
}

// Works out moves from those of the state's operands, or fails with Unanswered. Only :parallel and
// :hide pass a filter down, so any other term's is :all.
fn Machine.derive(edit self, state: State, filter: Filter) -> List<Move> {
  claim @terms.extends(old @terms)
  claim if succeeds and @terms.is_ignoring(state) { @keeps_ignoring(result) }

  match @terms.term(state) {
    :prefix(event, next) => [Move { label: :visible(event), target: @entries[Int(next)] }]
    :internal(node, _) => @internal_moves(node)
    :external(options) => @external_moves(options)
    :parallel(left, together, right) => {
      @parallel_moves(Question { state: left, filter }, together, Question { state: right, filter })
    }
    :hide(inner, hidden) => {
      inside = @blocking.filter_inside(edit @terms, filter, hidden)
      var moves = @hiding_moves(Question { state: inner, filter: inside }, :set(hidden))
      if filter is not :all { moves.retain(move => filter.admits(@terms, move.label)) }
      moves
    }
    :ignore(whole) => @hiding_moves(Question { state: whole }, :ignored)
  }
}

fn Machine.internal_moves(self, node: NodeId) -> List<Move> {
  :internal(options) =
    @nodes[Int(node)] else panic("an :internal term is made from an :internal node")
  options.map(option => Move { label: :hidden(none), target: @entries[Int(option)] })
}

// An event decides the choice, but an option's hidden step leaves it open.
fn Machine.external_moves(edit self, id: OptionsId) -> List<Move> {
  @answers.need_all(@terms.options(id), state => Question { state })
  options = copy @terms.options(id)
  var moves = List<Move>()
  for at, option in options {
    for move in @answers.known_moves(option) {
      if move.label is :visible(_) {
        moves.push(move)
      } else {
        var changed = copy options
        changed[at] = move.target
        moves.push(Move { label: move.label, target: @terms.external(changed) })
      }
    }
  }

  moves
}

// The side with fewer parts leads, since it's likely to have fewer states to work out. The other
// may then skip the moves that it blocks.
fn Machine.parallel_moves(
  edit self,
  left: Question,
  together: SetId,
  right: Question,
) -> List<Move> {
  var left_unblocked: List<Move>? = none, right_unblocked: List<Move>? = none
  if @terms.extent(left.state) < @terms.extent(right.state) {
    right_unblocked = @blocking.unblocked_moves(edit @terms, @answers, right, together, left)
  } else {
    left_unblocked = @blocking.unblocked_moves(edit @terms, @answers, left, together, right)
  }

  // The side that's needed first has its targets numbered first, which decides ties between faults.
  right_moves: [Move] = if right_unblocked is some(moves) { moves } else { @answers.need(right) }
  left_moves: [Move] = if left_unblocked is some(moves) { moves } else { @answers.need(left) }
  joined_moves(edit @terms, left.state, left_moves, together, right.state, right_moves)
}

// An event in `together` needs both sides at once. Either side takes any other step by itself.
fn joined_moves(
  edit terms: Terms,
  left: State,
  left_moves: [Move],
  together: SetId,
  right: State,
  right_moves: [Move],
) -> List<Move> {
  var moves = List<Move>()
  for Move { label, target } in left_moves {
    if label is :visible(event) and terms.set_has(together, event) {
      for partner in performing(right_moves, event) {
        moves.push(Move { label, target: terms.parallel(target, together, partner.target) })
      }
    } else {
      moves.push(Move { label, target: terms.parallel(target, together, right) })
    }
  }

  for Move { label, target } in right_moves {
    if label is :visible(event) and terms.set_has(together, event) { continue }
    moves.push(Move { label, target: terms.parallel(left, together, target) })
  }

  moves
}

// A hidden event becomes a hidden step, and whatever follows a step is hidden in the same way.
fn Machine.hiding_moves(edit self, inner: Question, hiding: Hiding) -> List<Move> {
  var moves = copy @answers.need(inner)
  for edit move in moves {
    if move.label is :visible(event) and @hides(hiding, event) { move.label = :hidden(event) }
    move.target = match hiding {
      :set(hidden) => @terms.hide(move.target, hidden)
      :ignored => @terms.ignore(move.target)
    }
  }

  moves
}

fn Machine.hides(self, hiding: Hiding, event: Event) -> Bool {
  match hiding {
    :set(hidden) => @terms.hidden.has(hidden, event)
    :ignored => @ignored.has(event)
  }
}

pub spec fn Machine.knows(self, state: State) -> Bool {
  @answers.known.get(Int(state)) is some(some(_))
}

pub spec fn Machine.moves_from(self, state: State) -> [Move] {
  if @answers.known.get(Int(state)) is some(some(moves)) { moves } else { [] }
}

pub spec fn Machine.extends(self, earlier: Machine) -> Bool {
  @start == earlier.start and @ignored == earlier.ignored and every state: State {
    if earlier.knows(state) {
      @knows(state) and @moves_from(state) == earlier.moves_from(state)
    }
  }
}

// Whether the machine has worked out a part of `whole`. The graph that it would have if it went on
// to the end is one such, so what's true of them all is true of the model.
pub spec fn Machine.is_part_of(self, whole: Behavior) -> Bool {
  @start == whole.start and every state: State {
    if @knows(state) { whole.moves_from(state) == @moves_from(state) }
  }
}

// So a claim about every such graph is never an empty one.
pub proof fn is_part_of_something(machine: Machine) {
  claim any whole: Behavior { machine.is_part_of(whole) }

  moves = machine.answers.known.map(entry => entry else [])
  prove machine.is_part_of(Behavior { start: machine.start, moves })
}

// Whether none of the moves shows an ignored event, or leads to a state that could.
spec fn Machine.keeps_ignoring(self, moves: [Move]) -> Bool {
  every move in moves {
    @terms.is_ignoring(move.target) and not (move.label is :visible(event) and @ignored.has(event))
  }
}

// A history that the machine has, however it would go on, has no ignored event.
pub proof fn history_omits_ignored(machine: Machine, history: History) {
  require every whole: Behavior {
    if machine.is_part_of(whole) {
      any state: State { whole.can_reach(history, state) }
    }
  }

  claim every event in history.events { not machine.ignored.has(event) }

  explored = Behavior {
    start: machine.start,
    moves: machine.answers.known.map(entry => entry else []),
  }

  prove every run: Run {
    if explored.has_run(run) {
      every event in run.history().events { not machine.ignored.has(event) }
    }
  } by {
    run_omits_ignored(machine, explored, run)
  }
}

proof fn run_omits_ignored(machine: Machine, explored: Behavior, run: Run) {
  require explored.start == machine.start, explored.has_run(run)
  require every state: State { explored.moves_from(state) == machine.moves_from(state) }
  claim machine.ignored.is_empty() or machine.terms.is_ignoring(explored.end_of(run))
  claim every event in run.history().events { not machine.ignored.has(event) }

  if run is :then(earlier, _) { run_omits_ignored(machine, explored, earlier) }
}

// A shortcut for large models, which skips the moves that a parallel part blocks. Bays that wait
// for a supply offer thousands of events which it blocks, and making a target for each would cost
// far more than the states that are reached. So they're only asked for the moves that don't need
// the supply, and about each event that it offers.
import ./hidden_sets { HiddenId }
import ./moves { Move, State, tidy }
import ./questions { Answers, Filter, Question }
import ./shortcuts { ShortcutThresholds }
import ./terms { SetId, Terms }

pub type Blocking {
  thresholds: ShortcutThresholds,
  asked: Map<State, Int> = Map(),  // how many events each has been asked about, one at a time
  unions: Map<(SetId, SetId), SetId> = Map(),
  unhidden: Map<(SetId, HiddenId), SetId> = Map(),  // what's left of a set after a hiding
}

pub fn Blocking.new(thresholds: ShortcutThresholds) -> Blocking { Blocking { thresholds } }

// `follower` and `leader` ask about the two sides of a parallel operator. Returns a tidy list of
// the follower's moves that the leader doesn't block, or none if leaving the others out wouldn't
// pay. Fails with Unanswered.
pub inline fn Blocking.unblocked_moves(
  edit self,
  edit terms: Terms,
  answers: Answers,
  follower: Question,
  together: SetId,
  leader: Question,
) -> List<Move>? {
  claim terms.extends(old terms)

  Question { state, filter } = follower
  if filter is :only(_) or terms.members(together).is_empty() or not @is_wide(terms, state, 0) {
    return none
  }

  var offered = answers.need(leader).filter_map(move => {
    :visible(event) = move.label else return none
    if terms.set_has(together, event) { event } else { none }
  })

  offered.dedup()
  if not @is_wide(terms, state, offered.size) { return none }

  var filters = offered.map(event => Filter.only(event))
  filters.push(:except(@also_excepted(edit terms, filter, together)))
  answers.need_all(filters, it => Question { state, filter: it })
  var moves = List<Move>()
  for it in filters { moves.extend(answers.need(Question { state, filter: it })) }
  if filters.size > 1 { tidy(edit moves) }
  moves
}

// Whether a filter on the state is passed down to its parts. One that's asked about again and
// again, as idle bays are, is worked out in full after all.
pub fn Blocking.passes_filters(self, terms: Terms, answers: Answers, state: State) -> Bool {
  core = if terms.term(state) is :hide(inner, _) { inner } else { state }
  terms.term(core) is :parallel(_, _, _)
    and not answers.has(Question { state })
    and @is_wide(terms, state, @asked.get(state) else 0)
}

// Notes a question that was answered by passing its filter down.
pub fn Blocking.note_passed(edit self, question: Question) {
  if question.filter is :only(_) { @asked.increment(question.state) }
}

// Returns the filter for what's inside a hiding. An event that becomes a hidden step there gets
// past :except.
pub fn Blocking.filter_inside(
  edit self,
  edit terms: Terms,
  filter: Filter,
  hidden: HiddenId,
) -> Filter {
  claim terms.extends(old terms)

  :except(set) = filter else return filter
  if @unhidden.get((set, hidden)) is some(known) { return :except(known) }
  rest = terms.event_set(terms.members(set).filter(event => not terms.hidden.has(hidden, event)))
  @unhidden[(set, hidden)] = rest
  :except(rest)
}

// Returns the set with any events that the filter already excepts.
fn Blocking.also_excepted(edit self, edit terms: Terms, filter: Filter, set: SetId) -> SetId {
  claim terms.extends(old terms)

  :except(others) = filter else return set
  if @unions.get((set, others)) is some(known) { return known }
  both = terms.event_set(terms.members(set) + terms.members(others))
  @unions[(set, others)] = both
  both
}

// Whether the part has so many moves that it's cheaper to ask it about this many events.
fn Blocking.is_wide(self, terms: Terms, state: State, event_count: Int) -> Bool {
  terms.extent(state).moves > @thresholds.moves + @thresholds.moves_per_event * event_count
}

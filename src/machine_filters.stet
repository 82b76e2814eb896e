// Works out just some of a part's moves. Bays that wait for a supply offer thousands of events
// which it blocks, and making a target for each would cost far more than the states that are
// reached. So they're only asked for the moves that don't need the supply, and about each event
// that it offers. Each such question is a :filtered term, whose moves are kept like any state's.
part of machine

// The terms whose moves, taken together, are all that's needed of each side of a parallel operator.
data Sides { left: List<State>, right: List<State> }

fn Sides.both(self) -> List<State> { @left + @right }

// Whether the part has so many moves that it's cheaper to ask it about this many events.
fn Machine.is_wide(self, state: State, event_count: Int) -> Bool {
  @terms.extent(state).moves > @thresholds.moves + @thresholds.moves_per_event * event_count
}

// Whether a filter is passed down to the state's parts. One that's asked about again and again, as
// idle bays are, is worked out in full after all.
fn Machine.passes_filters(self, state: State) -> Bool {
  core = if @terms.term(state) is :hide(inner, _) { inner } else { state }
  @terms.term(core) is :parallel(_, _, _)
    and not @is_expanded(state)
    and @is_wide(state, @asked.get(state) else 0)
}

// Whether one side may block most of the other's moves.
fn Machine.may_block(self, left: State, together: SetId, right: State) -> Bool {
  not @terms.members(together).is_empty() and (@is_wide(left, 0) or @is_wide(right, 0))
}

fn Machine.filtered_operands(edit self, whole: State, filter: Filter) -> List<State> {
  if not @passes_filters(whole) { return [whole] }
  match @terms.term(whole) {
    :parallel(left, together, right) => @sides(left, together, right, filter).both()
    :hide(inner, hidden) => [@terms.filtered_inside(inner, hidden, filter)]
    else => panic("no other term passes a filter down")
  }
}

fn Machine.filtered_moves(edit self, whole: State, filter: Filter) -> List<Move> {
  claim @terms.extends(old @terms)

  if not @passes_filters(whole) {
    moves = known_moves(@known, whole)
    if filter is :only(event) { return performing(moves, event) }
    return moves.filter(move => @terms.admits(filter, move.label))
  }

  if filter is :only(_) { @asked.increment(whole) }
  match @terms.term(whole) {
    :parallel(left, together, right) => @moves_of_sides(left, together, right, filter)
    :hide(inner, hidden) => {
      inside = @terms.filtered_inside(inner, hidden, filter)
      @hiding_moves(inside, :set(hidden)).filter(move => @terms.admits(filter, move.label))
    }
    else => panic("no other term passes a filter down")
  }
}

fn Machine.moves_of_sides(
  edit self,
  left: State,
  together: SetId,
  right: State,
  filter: Filter,
) -> List<Move> {
  claim @terms.extends(old @terms)

  sides = @sides(left, together, right, filter)
  left_moves = gathered(@known, sides.left)
  right_moves = gathered(@known, sides.right)
  parallel_moves(edit @terms, left, left_moves, together, right, right_moves)
}

// The side with fewer parts leads, since it's likely to have fewer states to work out.
fn Machine.sides(edit self, left: State, together: SetId, right: State, filter: Filter) -> Sides {
  if @terms.extent(left) < @terms.extent(right) {
    leader = @terms.filtered(left, filter)
    Sides { left: [leader], right: @questions(right, together, leader, filter) }
  } else {
    leader = @terms.filtered(right, filter)
    Sides { left: @questions(left, together, leader, filter), right: [leader] }
  }
}

// Returns the terms that have each of the follower's moves that `leader` doesn't block. If that
// depends on the leader's moves, there are none until those are known.
fn Machine.questions(
  edit self,
  follower: State,
  together: SetId,
  leader: State,
  filter: Filter,
) -> List<State> {
  if filter is :only(_) or @terms.members(together).is_empty() or not @is_wide(follower, 0) {
    return [@terms.filtered(follower, filter)]
  }

  if not @is_expanded(leader) { return [] }
  var offered = known_moves(@known, leader).filter_map(move => {
    :visible(event) = move.label else return none
    if @terms.set_has(together, event) { event } else { none }
  })

  offered.dedup()
  if not @is_wide(follower, offered.size) { return [@terms.filtered(follower, filter)] }
  unshared = if filter is :except(others) { @terms.union(together, others) } else { together }
  offered.map(event => @terms.filtered(follower, :only(event)))
    + [@terms.filtered(follower, :except(unshared))]
}

fn gathered(known: [List<Move>?], states: [State]) -> List<Move> {
  var moves = List<Move>()
  for state in states { moves.extend(known_moves(known, state)) }
  if states.size > 1 { tidy(edit moves) }
  moves
}

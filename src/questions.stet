// What can be asked about a state's moves, and the answers that have been worked out so far.
import ./events { Event }
import ./moves { Label, Move, State, is_tidy, performing, tidy }
import ./terms { SetId, Terms }

pub type Filter = all | only(Event) | except(SetId)  // :except lets hidden steps through

// Asks for those of a state's moves that the filter admits.
pub data Question { state: State, filter: Filter = :all }

// The work can't go on until these have been answered. It's usually one, which needs no list.
pub type Unanswered = one(Question) | several(List<Question>)

pub type Answers {
  pub readonly known: List<List<Move>?> = [],  // the moves of each state that has been expanded
  pub readonly filtered: Map<Question, List<Move>> = Map(),  // for any filter but :all
}
  claim every entry in @known {
    if entry is some(moves) { is_tidy(moves) }
  }

pub fn Filter.admits(self, terms: Terms, label: Label) -> Bool {
  match self {
    :all => true
    :only(event) => label == :visible(event)
    :except(set) => not (label is :visible(event) and terms.set_has(set, event))
  }
}

// Returns the moves that it admits, from a tidy list.
pub fn Filter.select(self, terms: Terms, moves: [Move]) -> List<Move> {
  if self is :only(event) { return performing(moves, event) }
  moves.filter(move => @admits(terms, move.label))
}

pub fn Answers.new() -> Answers { Answers {} }

pub fn Answers.add(edit self, question: Question, take moves: List<Move>) {
  tidy(edit moves)
  if question.filter is :all {
    @known.grow_to(Int(question.state) + 1, none)
    @known[Int(question.state)] = moves
  } else {
    @filtered[question] = moves
  }
}

pub inline fn Answers.has(self, question: Question) -> Bool { @get(question) is not none }

pub fn Answers.known_moves(self, state: State) -> [Move] {
  @get(Question { state }) else panic("a state is expanded before its moves are read")
}

// Returns the answer as a tidy list, or fails with Unanswered.
pub inline fn Answers.need(self, question: Question) -> [Move] {
  @get(question) else fail Unanswered.one(question)
}

// Asks a question for each item, and fails with all that are unanswered. So work that needs
// thousands isn't begun again for each.
pub fn Answers.need_all<T>(self, items: [T], ask: fn(T) -> Question) {
  var missing = List<Question>()
  for item in items {
    question = ask(item)
    if not @has(question) { missing.push(question) }
  }

  if not missing.is_empty() { fail Unanswered.several(missing) }
}

inline fn Answers.get(self, question: Question) -> [Move]? {
  if question.filter is not :all { return (try @filtered.get(question))[..] }
  some(some(moves)) = @known.get(Int(question.state)) else return none
  moves[..]
}

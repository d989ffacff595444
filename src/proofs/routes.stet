// Why the routes come out in order.
//
// A route's outlook is its tally so far, plus the least that the rest of the way can cost. Taking
// the best step keeps the outlook, and any other step makes it no better. So a finished route
// scores what its branch promised, and every branch that leaves it promises at least that.
part of routes

// The least tally of any way from this state to the end, or none at a dead end.
spec fn least_rest(state: State, pieces: [List<Piece>], other: Reading) -> Tally? {
  decreases (max(pieces.size - state.at, 0), 2, 0)

  if state.at >= pieces.size { return Tally {} }
  least_of_first(pieces[state.at].size, state, pieces, other)
}

// The same, if it has to start with one of the first `count` choices.
spec fn least_of_first(count: Int, state: State, pieces: [List<Piece>], other: Reading) -> Tally? {
  decreases (max(pieces.size - state.at, 0), 1, max(count, 0))
  claim every choice in 0..count {
    if least_through(choice, state, pieces, other) is some(tally) {
      result is some(least) and least.is_no_worse_than(tally)
    }
  }

  claim result is none
    or any choice in 0..count { least_through(choice, state, pieces, other) == result }

  if count <= 0 { return none }
  earlier = least_of_first(count - 1, state, pieces, other)
  last = least_through(count - 1, state, pieces, other) else return earlier
  if earlier is some(tally) and tally.is_no_worse_than(last) { tally } else { last }
}

// The same, if it has to start with this choice.
spec fn least_through(choice: Int, state: State, pieces: [List<Piece>], other: Reading) -> Tally? {
  decreases (max(pieces.size - state.at, 0), 0, 0)

  piece = try piece_chosen(choice, state, pieces)
  if state.follows_leftover and piece.kind is :leftover { return none }
  cost_of(piece, state, other).plus(try least_rest(state_after(piece, state), pieces, other))
}

spec fn Search.outlook(self, route: [Size]) -> Tally? {
  so_far = progress(route, @pieces, @other, @max_spare)
  so_far.tally.plus(try least_rest(so_far.state, @pieces, @other))
}

spec fn Search.has_state(self, state: State) -> Bool {
  state.at <= @pieces.size and state.spare <= @max_spare
}

spec fn Search.slot_of(self, at: Int, spare: Int, follows_leftover: Bool) -> Int {
  (at * (@max_spare + 1) + spare) * 2 + if follows_leftover { 1 } else { 0 }
}

// Whether the table is right for every state from this letter on.
spec fn Search.is_solved_from(self, at: Int) -> Bool {
  goes_forward(@pieces) and every state: State {
    if @has_state(state) and state.at >= at { @is_solved(state) }
  }
}

spec fn Search.is_solved(self, state: State) -> Bool {
  @best_rest.get(@slot_of(state.at, state.spare, state.follows_leftover)) is some(best)
    and tally_if_any(best) == least_rest(state, @pieces, @other)
}

spec fn tally_if_any(score: Score?) -> Tally? { (try score).tally() }

// Whether this is the step that its choice makes from this state, and the end can be reached by it.
spec fn Search.is_step(self, step: Step, state: State) -> Bool {
  piece_chosen(step.choice, state, @pieces) is some(piece)
    and step.to == state_after(piece, state)
    and step.score.tally() == cost_of(piece, state, @other)
}

// Whether the branch, if it's taken from this route, will score what it promises.
spec fn Search.keeps_promise(self, branch: Branch, route: [Size]) -> Bool {
  branch.depth <= route.size
    and @outlook(route[..branch.depth] + [branch.choice]) == branch.total.tally()
}

proof fn reaches_the_end(state: State, pieces: [List<Piece>], other: Reading) {
  require goes_forward(pieces) and has_no_dead_end(pieces)
  require can_go_on(pieces, state.at, state.follows_leftover)
  decreases max(pieces.size - state.at, 0)
  claim least_rest(state, pieces, other) is not none

  if state.at < pieces.size
      and pieces[state.at].find_where(
        piece => not (state.follows_leftover and piece.kind is :leftover)
      ) is some(choice) {
    reaches_the_end(state_after(pieces[state.at][choice], state), pieces, other)
    prove least_through(choice, state, pieces, other) is not none
  }
}

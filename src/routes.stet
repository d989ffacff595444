// Finds the best ways to get from the first letter to the last, one piece after another.
//
// It first works out the best score from every state to the end. With that, the best route is found
// by always taking the best step, and each later one by leaving an earlier route at a single step.
// So the time doesn't depend on how many divisions there are.
import ./pieces { Piece, can_go_on, has_no_dead_end }
import ./ranking { Tally }
import ./reading { Reading }
import ./review { Score }

part proofs/routes

// For each step, which of the pieces that start there is taken.
pub type Route = List<Size>

// Leftover letters are added if the limit still has room for them all, and otherwise stranded.
pub fn is_added(piece: Piece, start: Size, spare: Size) -> Bool {
  piece.kind is :leftover and piece.end - start <= spare
}

// `spare` is how many more letters may be added.
pub data State { at: Size, spare: Size, follows_leftover: Bool = false }

data Step { choice: Size, to: State, score: Score }

// A route that hasn't been taken yet: it follows an earlier one for `depth` steps, and turns off.
data Branch { total: Score, from: Size, depth: Size, choice: Size }

type Search {
  pieces: [List<Piece>],
  other: read Reading,
  max_spare: Size,
  // For each state, the best score of the steps that remain, or none at a dead end.
  best_rest: List<Score?>,
}

// Returns up to `count` routes, best first. `other` is the reading whose breaks they should avoid.
pub fn best_routes(pieces: [List<Piece>], other: Reading, spare: Size, count: Size) -> List<Route> {
  proved require goes_forward(pieces) and has_no_dead_end(pieces) and count > 0
  claim 1 <= result.size <= count
  claim every route in result {
    progress(route, pieces, other, spare).state.at == pieces.size
  }

  claim every i in 1..result.size {
    progress(result[i - 1], pieces, other, spare).tally
      .is_no_worse_than(progress(result[i], pieces, other, spare).tally)
  }

  search = Search.new(pieces, other, spare)
  var routes = List<Route>(), branches = List<Branch>()
  proof reaches_the_end(State { at: 0, spare }, pieces, other)
  routes.push(search.finish([], 0, edit branches))
  while routes.size < count {
    invariant every branch in branches {
      branch.from < routes.size and search.keeps_promise(branch, routes[branch.from])
    }

    invariant every branch in branches {
      progress(routes[routes.size - 1], pieces, other, spare).tally
        .is_no_worse_than(branch.total.tally())
    }

    branch = branches.remove(branches.find_min_by(branch => branch.total) else break)
    beginning = routes[branch.from][..branch.depth] + [branch.choice]
    routes.push(search.finish(beginning, routes.size, edit branches))
  }

  routes
}

fn Search.new(pieces: [List<Piece>], other: Reading, max_spare: Size) -> Search {
  proved require goes_forward(pieces)
  claim result.pieces == pieces and result.other == other and result.max_spare == max_spare
  claim result.is_solved_from(0)

  state_count = (pieces.size + 1) * (max_spare + 1) * 2
  var search = Search { pieces, other, max_spare, best_rest: List.filled(state_count, none) }
  for at in reverse 0..pieces.size + 1 {
    for spare in 0..max_spare + 1 {
      invariant every state: State {
        if state.at == at and state.spare < spare { search.is_solved(state) }
      }

      search.solve(State { at, spare })
      search.solve(State { at, spare, follows_leftover: true })
    }
  }

  search
}

fn Search.solve(edit self, state: State) {
  proved require @has_state(state) and @is_solved_from(state.at + 1)
  claim @pieces == old @pieces and @other == old @other and @max_spare == old @max_spare
  claim @is_solved(state)
  claim every earlier: State {
    if @has_state(earlier) and (old self).is_solved(earlier) { @is_solved(earlier) }
  }

  @best_rest[@slot(state)] = @best_from(state)
}

fn Search.slot(self, state: State) -> Int {
  (state.at * (@max_spare + 1) + state.spare) * 2 + if state.follows_leftover { 1 } else { 0 }
}

fn Search.best_from(self, state: State) -> Score? {
  proved require @has_state(state) and @is_solved_from(state.at + 1)
  claim tally_if_any(result) == least_rest(state, @pieces, @other)

  if state.at == @pieces.size { return Score {} }
  @steps(state).map(step => @best_through(step)).min()
}

// Returns the steps from which the end can be reached.
fn Search.steps(self, state: State) -> List<Step> {
  proved require @has_state(state) and @is_solved_from(state.at + 1)
  claim every step in result {
    @is_step(step, state) and least_through(step.choice, state, @pieces, @other) is not none
  }

  claim every choice in 0..@pieces[state.at].size {
    least_through(choice, state, @pieces, @other) is none
      or any step in result { step.choice == choice }
  }

  var steps = List<Step>()
  for choice, piece in @pieces[state.at] {
    // Two leftovers in a row would only be one longer leftover.
    if state.follows_leftover and piece.kind is :leftover { continue }
    step = @step(state, choice)
    if @best_rest[@slot(step.to)] is not none { steps.push(step) }
  }

  steps
}

fn Search.step(self, state: State, choice: Size) -> Step {
  proved require goes_forward(@pieces)
  claim result.choice == choice and @is_step(result, state)

  piece = @pieces[state.at][choice]
  is_leftover = piece.kind is :leftover
  size = piece.end - state.at
  added = if is_added(piece, state.at, state.spare) { size } else { 0 }
  score = Score {
    stranded: if is_leftover { size - added } else { 0 },
    shared_breaks: if @other.has_break(piece.end) { 1 } else { 0 },
    added,
    words: 1,
  }

  Step {
    choice,
    to: State { at: piece.end, spare: state.spare - added, follows_leftover: is_leftover },
    score,
  }
}

fn Search.best_through(self, step: Step) -> Score {
  step.score.plus(@best_rest[@slot(step.to)] else panic("steps leaves out dead ends"))
}

// Completes a route in the best way, and notes each place where another could turn off from the new
// part of it. `number` is the route's own position among the routes.
fn Search.finish(self, take route: Route, number: Size, edit branches: List<Branch>) -> Route {
  proved require @is_solved_from(0) and @outlook(route) is not none
  claim progress(result, @pieces, @other, @max_spare).state.at == @pieces.size
  claim @outlook(old route) == progress(result, @pieces, @other, @max_spare).tally
  claim every branch in branches {
    (old branches).has(branch)
      or (branch.from == number
        and @keeps_promise(branch, result)
        and progress(result, @pieces, @other, @max_spare).tally
          .is_no_worse_than(branch.total.tally()))
  }

  var state = State { at: 0, spare: @max_spare }, score = Score {}
  for taken, choice in route {
    invariant progress(route[..taken], @pieces, @other, @max_spare)
      == Progress { state, tally: score.tally() }

    step = @step(state, choice)
    (state, score) = (step.to, score.plus(step.score))
  }

  while state.at < @pieces.size {
    invariant progress(route, @pieces, @other, @max_spare)
      == Progress { state, tally: score.tally() }
    invariant @outlook(route) == @outlook(old route)
    invariant every branch in branches {
      (old branches).has(branch)
        or (branch.from == number
          and @keeps_promise(branch, route)
          and @outlook(old route) is some(least)
          and least.is_no_worse_than(branch.total.tally()))
    }

    var steps = @steps(state)
    prove steps.size > 0  // So the search never gives up.
    best = steps.remove(
      steps.find_min_by(step => @best_through(step)) else panic("leftovers bridge any two words")
    )

    for step in steps {
      total = score.plus(@best_through(step))
      branches.push(Branch { total, from: number, depth: route.size, choice: step.choice })
    }

    route.push(best.choice)
    (state, score) = (best.to, score.plus(best.score))
  }

  route
}

// The rest is for claims. proofs/routes.stet says why they hold.

// Where a route has got to, and what its pieces add up to.
pub spec data Progress { state: State, tally: Tally = Tally {} }

pub spec fn progress(
  route: [Size],
  pieces: [List<Piece>],
  other: Reading,
  spare: Size,
) -> Progress {
  claim result.state.at <= pieces.size and result.state.spare <= spare

  choice = route.last() else return Progress { state: State { at: 0, spare } }
  before = progress(route[..route.size - 1], pieces, other, spare)
  piece = piece_chosen(choice, before.state, pieces) else return before
  Progress {
    state: state_after(piece, before.state),
    tally: before.tally.plus(cost_of(piece, before.state, other)),
  }
}

spec fn piece_chosen(choice: Int, state: State, pieces: [List<Piece>]) -> Piece? {
  piece = try (try pieces.get(state.at)).get(choice)
  if state.at < piece.end <= pieces.size { piece } else { none }
}

spec fn added_by(piece: Piece, state: State) -> Int {
  size = piece.end - state.at
  if piece.kind is :leftover and 0 <= size <= state.spare { size } else { 0 }
}

spec fn state_after(piece: Piece, state: State) -> State {
  spare = state.spare - added_by(piece, state)
  State { at: piece.end, spare, follows_leftover: piece.kind is :leftover }
}

spec fn cost_of(piece: Piece, state: State, other: Reading) -> Tally {
  added = added_by(piece, state)
  Tally {
    stranded: if piece.kind is :leftover { piece.end - state.at - added } else { 0 },
    shared_breaks: if other.has_break(piece.end) { 1 } else { 0 },
    added,
    words: 1,
  }
}

pub spec fn goes_forward(pieces: [List<Piece>]) -> Bool {
  every start, listed in pieces {
    every piece in listed { start < piece.end <= pieces.size }
  }
}

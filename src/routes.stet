// Finds the best ways to get from the first letter to the last, one piece after another.
//
// It first works out the best score from every state to the end. With that, the best route is found
// by always taking the best step, and each later one by leaving an earlier route at a single step.
// So the time doesn't depend on how many divisions there are.
import ./pieces { Piece }
import ./reading { Reading }
import ./review { Score }

// For each step, which of the pieces that start there is taken.
pub type Route = List<Size>

// Leftover letters are added if the limit still has room for them all, and otherwise stranded.
pub fn is_added(piece: Piece, start: Size, spare: Size) -> Bool {
  piece.kind is :leftover and piece.end - start <= spare
}

// `spare` is how many more letters may be added.
data State { at: Size, spare: Size, follows_leftover: Bool = false }

data Step { choice: Size, to: State, score: Score }

// A route that hasn't been taken yet: it follows an earlier one for `depth` steps, and turns off.
data Branch { total: Score, from: Size, depth: Size, choice: Size }

type Search {
  pieces: [List<Piece>],
  other: read Reading,
  max_spare: Size,
  // For each state, the best score of the steps that remain, or none at a dead end.
  best_rest: List<Score?>,
}

// Returns up to `count` routes, best first. `other` is the reading whose breaks they should avoid.
pub fn best_routes(pieces: [List<Piece>], other: Reading, spare: Size, count: Size) -> List<Route> {
  search = Search.new(pieces, other, min(spare, pieces.size))
  var routes = List<Route>(), branches = List<Branch>()
  routes.push(search.finish([], 0, edit branches))
  while routes.size < count {
    branch = branches.remove(branches.find_min_by(branch => branch.total) else break)
    beginning = routes[branch.from][..branch.depth] + [branch.choice]
    routes.push(search.finish(beginning, routes.size, edit branches))
  }

  routes
}

fn Search.new(pieces: [List<Piece>], other: Reading, max_spare: Size) -> Search {
  state_count = (pieces.size + 1) * (max_spare + 1) * 2
  var search = Search { pieces, other, max_spare, best_rest: List.filled(state_count, none) }
  for at in reverse 0..=pieces.size {
    for spare in 0..=max_spare {
      for follows_leftover in [false, true] {
        state = State { at, spare, follows_leftover }
        search.best_rest[search.slot(state)] = search.best_from(state)
      }
    }
  }

  search
}

fn Search.slot(self, state: State) -> Int {
  (state.at * (@max_spare + 1) + state.spare) * 2 + if state.follows_leftover { 1 } else { 0 }
}

fn Search.best_from(self, state: State) -> Score? {
  if state.at == @pieces.size { return Score {} }
  @steps(state).map(step => @best_through(step)).min()
}

// Returns the steps from which the end can be reached.
fn Search.steps(self, state: State) -> List<Step> {
  var steps = List<Step>()
  for choice, piece in @pieces[state.at] {
    // Two leftovers in a row would only be one longer leftover.
    if state.follows_leftover and piece.kind is :leftover { continue }
    step = @step(state, choice)
    if @best_rest[@slot(step.to)] is not none { steps.push(step) }
  }

  steps
}

fn Search.step(self, state: State, choice: Size) -> Step {
  piece = @pieces[state.at][choice]
  is_leftover = piece.kind is :leftover
  size = piece.end - state.at
  added = if is_added(piece, state.at, state.spare) { size } else { 0 }
  score = Score {
    stranded: if is_leftover { size - added } else { 0 },
    shared_breaks: if @other.has_break(piece.end) { 1 } else { 0 },
    added,
    words: 1,
  }

  Step {
    choice,
    to: State { at: piece.end, spare: state.spare - added, follows_leftover: is_leftover },
    score,
  }
}

fn Search.best_through(self, step: Step) -> Score {
  step.score.plus(@best_rest[@slot(step.to)] else panic("steps leaves out dead ends"))
}

// Completes a route in the best way, and notes each place where another could turn off from the new
// part of it. `number` is the route's own position among the routes.
fn Search.finish(self, take route: Route, number: Size, edit branches: List<Branch>) -> Route {
  var state = State { at: 0, spare: @max_spare }, score = Score {}
  for choice in route {
    step = @step(state, choice)
    (state, score) = (step.to, score.plus(step.score))
  }

  while state.at < @pieces.size {
    var steps = @steps(state)
    best = steps.remove(
      steps.find_min_by(step => @best_through(step)) else panic("leftovers bridge any two words")
    )

    for step in steps {
      total = score.plus(@best_through(step))
      branches.push(Branch { total, from: number, depth: route.size, choice: step.choice })
    }

    route.push(best.choice)
    (state, score) = (best.to, score.plus(best.score))
  }

  route
}

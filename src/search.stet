// Searches sequences of moves, including temporary ones, for the one that empties a machine and
// copies the least data. If none empties it, it looks for the one that strands the fewest services.
//
// A real home has too many layouts to visit, so the search heads for the best one that fits, and
// stops if it matches that one's score. But it accepts any ending that it comes to.
import ./home { Instance, Layout, Move }
import ./packing
import ./puzzle { Budget, Effort, Puzzle, Score, StopChoices }

// The best ending that was found. No ending scores below `floor`.
pub data Findings {
  stops: List<Size>,
  moves: List<Move>,
  stranded: List<Size>,
  score: Score,
  floor: Score,
}

// Returns false if the search reached its limit before it had ruled out a better ending.
pub fn Findings.is_best(self) -> Bool { @score <= @floor }

pub fn Findings.is_impossible(self) -> Bool { @floor.stranded > 0 }

// A greedy search takes whichever move leaves the least to do, to have some plan early. A thorough
// one is A*, so it comes to each layout by the cheapest way, and can rule out a better ending.
type Strategy = greedy | thorough

// Totals for the instances that aren't yet where the target has them.
data Distance { effort: Effort = Effort {}, memory_mb: Int = 0 }

// The last move on the way to a layout, and the position of the visit that it was made from.
data Arrival { parent: Size, move: Move }
data Visit { layout: Layout, spent: Effort, arrival: Arrival? }

// A move that's waiting to be tried. Its layout isn't built until then, since most never are.
data Candidate { rank: (Int, Int, Int), arrival: Arrival }

type Search {
  strategy: Strategy,
  target: packing.Packing,
  bar: Score,
  best: Findings,
  visits: List<Visit> = [],
  seen: Set<Layout> = Set(),
  waiting: Heap<Candidate> = Heap(),
}

// Stops nothing. Each stage gives up once it has considered `limit` moves.
pub fn find_moves(puzzle: Puzzle, limit: Int) -> Findings {
  var budget = Budget { limit }
  find_moves_after(puzzle, [], Score.worst(), edit budget)
}

// Looks only at endings that have just these stops, so the floor is only for those. It may miss one
// that doesn't beat `bar`.
pub fn find_moves_after(
  puzzle: Puzzle,
  stops: [Size],
  bar: Score,
  edit budget: Budget,
) -> Findings {
  target = packing.best_layout(puzzle, StopChoices { certain: stops }, bar, edit budget)
  start = Visit {
    layout: puzzle.home.starting_layout(stops),
    spent: Effort.of_stopping(puzzle.home, stops),
    arrival: none,
  }

  stranded = puzzle.stranded(start.layout)
  score = Score(stranded.size, start.spent)
  var best = Findings { stops, moves: [], stranded, score, floor: target.floor }
  for strategy in Strategy.all {
    var search = Search { strategy, target, bar, best }
    search.run(puzzle, start, edit budget)
    best = search.best
  }

  best
}

fn Search.run(edit self, puzzle: Puzzle, start: Visit, edit budget: Budget) {
  var next = start
  spent_before = budget.spent
  while budget.spent - spent_before < budget.limit and not @is_done() {
    budget.spent += @visit(puzzle, next)
    next = @next_visit(puzzle) else {
      if @strategy is :thorough { @best.floor = @score_to_beat() }
      return
    }
  }
}

fn Search.score_to_beat(self) -> Score { min(@best.score, @bar) }

fn Search.is_done(self) -> Bool {
  if @best.floor >= @bar { return true }
  match @strategy {
    :greedy => @best.score.stranded <= @target.score.stranded
    :thorough => @best.is_best()
  }
}

// Records the layout, and queues the moves that can be made from it. Returns how many there are.
fn Search.visit(edit self, puzzle: Puzzle, visit: Visit) -> Int {
  parent = @visits.size
  @seen.add(visit.layout)
  @visits.push(visit)

  stranded = puzzle.stranded(visit.layout)
  score = Score(stranded.size, visit.spent)
  if score < @best.score and stranded.all(index => puzzle.pieces[index].may_stay) {
    @best = Findings { ..@best, moves: @moves_to(parent), stranded, score }
  }

  // Whatever is still on the machine has to move at least once more.
  var least = visit.spent
  for index in stranded {
    least = least.plus(Effort.of_moving(puzzle.home.instances[index]))
  }

  if Score(0, least) >= @score_to_beat() { return 0 }

  var distance = Distance {}
  for index, instance in puzzle.home.instances {
    if visit.layout[index] != @target.layout[index] { distance.add(instance) }
  }

  moves = safe_moves(puzzle, visit.layout)
  for move in moves {
    instance = puzzle.home.instances[move.instance]
    var left = copy distance
    if move.to == @target.layout[move.instance] { left.remove(instance) }
    if move.from == @target.layout[move.instance] { left.add(instance) }
    rank = @strategy.rank(visit.spent.plus(Effort.of_moving(instance)), left)
    @waiting.push(Candidate { rank, arrival: Arrival { parent, move } }, comes_first)
  }

  moves.size
}

// The lowest rank is tried first. Ties go to whatever is nearer the target, or every order of the
// same moves would be tried.
fn Strategy.rank(self, spent: Effort, left: Distance) -> (Int, Int, Int) {
  total = spent.plus(left.effort)
  match self {
    :greedy => (left.effort.steps, left.memory_mb, total.data_mb)
    :thorough => (total.data_mb, total.steps, left.effort.steps)
  }
}

fn Distance.add(edit self, instance: Instance) {
  @effort = @effort.plus(Effort.of_moving(instance))
  @memory_mb += instance.memory_mb
}

fn Distance.remove(edit self, instance: Instance) {
  @effort = @effort.minus(Effort.of_moving(instance))
  @memory_mb -= instance.memory_mb
}

// Takes moves from the queue until one leads to a new layout.
fn Search.next_visit(edit self, puzzle: Puzzle) -> Visit? {
  loop {
    arrival = (try @waiting.pop(comes_first)).arrival
    parent = @visits[arrival.parent]
    var layout = copy parent.layout
    layout[arrival.move.instance] = arrival.move.to
    if not @seen.has(layout) {
      effort = Effort.of_moving(puzzle.home.instances[arrival.move.instance])
      return Visit { layout, spent: parent.spent.plus(effort), arrival }
    }
  }
}

fn comes_first(a: Candidate, b: Candidate) -> Bool { a.rank < b.rank }

fn Search.moves_to(self, visit: Size) -> List<Move> {
  var moves = List<Move>(), at = visit
  while @visits[at].arrival is some(arrival) {
    moves.push(arrival.move)
    at = arrival.parent
  }

  moves.reversed()
}

// The machine that's leaving is a destination too, since a service can wait there.
fn safe_moves(puzzle: Puzzle, layout: [Size?]) -> List<Move> {
  free = puzzle.free_memory(layout)
  var moves = List<Move>()
  for index, piece in puzzle.pieces {
    from = layout[index] else continue
    for to in piece.hosts {
      has_room = puzzle.home.instances[index].memory_mb <= free[to]
      if to != from and has_room and piece.siblings.all(sibling => layout[sibling] != to) {
        moves.push(Move { instance: index, from, to })
      }
    }
  }

  moves
}

// Searches sequences of moves, including temporary ones, for the one that empties a machine and
// copies the least data. If none empties it, it looks for the one that strands the fewest services.
//
// A real home has too many layouts to visit, so the search heads for the best one that fits, and
// stops if it matches that one's score. But it accepts any ending that it comes to.
import ./home { Instance, Layout, Move }
import ./packing
import ./puzzle { Effort, Puzzle, Score }

// The best ending that was found. No ending scores below `floor`.
pub data Findings { moves: List<Move>, stranded: List<Size>, score: Score, floor: Score }

// Returns false if the search reached its limit before it had ruled out a better ending.
pub fn Findings.is_best(self) -> Bool { @score <= @floor }

pub fn Findings.is_impossible(self) -> Bool { @floor.stranded > 0 }

// A greedy search takes whichever move leaves the least to do, to have some plan early. A thorough
// one is A*, so it comes to each layout by the cheapest way, and can rule out a better ending.
type Strategy = greedy | thorough

// Totals for the instances that aren't yet where the target has them.
data Distance { effort: Effort = Effort {}, memory_mb: Int = 0 }

// The last move on the way to a layout, and the position of the visit that it was made from.
data Arrival { parent: Size, move: Move }
data Visit { layout: Layout, spent: Effort, arrival: Arrival? }

// A move that's waiting to be tried. Its layout isn't built until then, since most never are.
data Candidate { rank: (Int, Int, Int), arrival: Arrival }

type Search {
  strategy: Strategy,
  target: packing.Packing,
  best: Findings,
  visits: List<Visit> = [],
  seen: Set<Layout> = Set(),
  waiting: Heap<Candidate> = Heap(),
}

// Each stage gives up once it has considered `limit` moves.
pub fn find_moves(puzzle: Puzzle, limit: Int) -> Findings {
  target = packing.best_layout(puzzle, limit)
  stranded = puzzle.stranded(puzzle.home.starting_layout([]))
  score = Score(stranded.size, Effort {})
  var best = Findings { moves: [], stranded, score, floor: target.floor }
  for strategy in Strategy.all {
    var search = Search { strategy, target, best }
    search.run(puzzle, limit)
    best = search.best
  }

  best
}

fn Search.run(edit self, puzzle: Puzzle, limit: Int) {
  var next = Visit { layout: puzzle.home.starting_layout([]), spent: Effort {}, arrival: none }
  var considered = 0
  while considered < limit and not @is_done() {
    considered += @visit(puzzle, next)
    next = @next_visit(puzzle) else {
      if @strategy is :thorough { @best.floor = @best.score }
      return
    }
  }
}

fn Search.is_done(self) -> Bool {
  match @strategy {
    :greedy => @best.score.stranded <= @target.score.stranded
    :thorough => @best.is_best()
  }
}

// Records the layout, and queues the moves that can be made from it. Returns how many there are.
fn Search.visit(edit self, puzzle: Puzzle, visit: Visit) -> Int {
  parent = @visits.size
  @seen.add(visit.layout)
  @visits.push(visit)

  stranded = puzzle.stranded(visit.layout)
  score = Score(stranded.size, visit.spent)
  if score < @best.score and stranded.all(index => puzzle.pieces[index].may_stay) {
    @best = Findings { moves: @moves_to(parent), stranded, score, floor: @best.floor }
  }

  // Whatever is still on the machine has to move at least once more.
  var least = visit.spent
  for index in stranded {
    least = least.plus(Effort.of_moving(puzzle.home.instances[index]))
  }

  if Score(0, least) >= @best.score { return 0 }

  var distance = Distance {}
  for index, instance in puzzle.home.instances {
    if visit.layout[index] != @target.layout[index] { distance.add(instance) }
  }

  moves = safe_moves(puzzle, visit.layout)
  for move in moves {
    instance = puzzle.home.instances[move.instance]
    var left = copy distance
    if move.to == @target.layout[move.instance] { left.remove(instance) }
    if move.from == @target.layout[move.instance] { left.add(instance) }
    rank = @strategy.rank(visit.spent.plus(Effort.of_moving(instance)), left)
    @waiting.push(Candidate { rank, arrival: Arrival { parent, move } }, comes_first)
  }

  moves.size
}

// The lowest rank is tried first. Ties go to whatever is nearer the target, or every order of the
// same moves would be tried.
fn Strategy.rank(self, spent: Effort, left: Distance) -> (Int, Int, Int) {
  total = spent.plus(left.effort)
  match self {
    :greedy => (left.effort.moves, left.memory_mb, total.data_mb)
    :thorough => (total.data_mb, total.moves, left.effort.moves)
  }
}

fn Distance.add(edit self, instance: Instance) {
  @effort = @effort.plus(Effort.of_moving(instance))
  @memory_mb += instance.memory_mb
}

fn Distance.remove(edit self, instance: Instance) {
  @effort = @effort.minus(Effort.of_moving(instance))
  @memory_mb -= instance.memory_mb
}

// Takes moves from the queue until one leads to a new layout.
fn Search.next_visit(edit self, puzzle: Puzzle) -> Visit? {
  loop {
    arrival = (try @waiting.pop(comes_first)).arrival
    parent = @visits[arrival.parent]
    var layout = copy parent.layout
    layout[arrival.move.instance] = arrival.move.to
    if not @seen.has(layout) {
      effort = Effort.of_moving(puzzle.home.instances[arrival.move.instance])
      return Visit { layout, spent: parent.spent.plus(effort), arrival }
    }
  }
}

fn comes_first(a: Candidate, b: Candidate) -> Bool { a.rank < b.rank }

fn Search.moves_to(self, visit: Size) -> List<Move> {
  var moves = List<Move>(), at = visit
  while @visits[at].arrival is some(arrival) {
    moves.push(arrival.move)
    at = arrival.parent
  }

  moves.reversed()
}

// The machine that's leaving is a destination too, since a service can wait there.
fn safe_moves(puzzle: Puzzle, layout: [Size?]) -> List<Move> {
  free = puzzle.free_memory(layout)
  var moves = List<Move>()
  for index, piece in puzzle.pieces {
    from = layout[index] else continue
    for to in piece.hosts {
      has_room = puzzle.home.instances[index].memory_mb <= free[to]
      if to != from and has_room and piece.siblings.all(sibling => layout[sibling] != to) {
        moves.push(Move { instance: index, from, to })
      }
    }
  }

  moves
}

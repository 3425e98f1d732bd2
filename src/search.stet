// Searches sequences of moves, including temporary ones, for the one that empties a machine and
// copies the least data. If none empties it, it looks for the one that strands the fewest services.
import ./home { Layout, Move }
import ./puzzle { Effort, Puzzle, Score }

// The best ending that was found. `is_best` is false if the search reached its limit before it had
// ruled out a better one.
pub data Findings { moves: List<Move>, stranded: List<Size>, score: Score, is_best: Bool }

// The last move on the way to a layout, and the position of the visit that it was made from.
data Arrival { parent: Size, move: Move }
data Visit { layout: Layout, spent: Effort, arrival: Arrival? }

// A move that's waiting to be tried. Its layout isn't built until then, since most never are.
data Candidate { rank: (Effort, Effort), arrival: Arrival }

type Search {
  best: Findings,
  visits: List<Visit> = [],
  seen: Set<Layout> = Set(),
  waiting: Heap<Candidate> = Heap(),
}

// Gives up once it has considered `limit` moves.
pub fn find_moves(puzzle: Puzzle, limit: Int) -> Findings {
  layout = puzzle.home.starting_layout()
  stranded = puzzle.stranded(layout)
  var search = Search {
    best: Findings { moves: [], stranded, score: Score(stranded.size, Effort {}), is_best: false },
  }

  var next = Visit { layout, spent: Effort {}, arrival: none }, considered = 0
  while considered < limit {
    considered += search.visit(puzzle, next)
    next = search.next_visit(puzzle) else return Findings { ..search.best, is_best: true }
  }

  search.best
}

// Records the layout, and queues the moves that can be made from it. Returns how many there are.
fn Search.visit(edit self, puzzle: Puzzle, visit: Visit) -> Int {
  parent = @visits.size
  @seen.add(visit.layout)
  @visits.push(visit)

  stranded = puzzle.stranded(visit.layout)
  score = Score(stranded.size, visit.spent)
  if score < @best.score and stranded.all(index => puzzle.pieces[index].may_stay) {
    @best = Findings { moves: @moves_to(parent), stranded, score, is_best: false }
  }

  // Whatever is still on the machine has to move at least once more.
  var remaining = Effort {}
  for index in stranded {
    remaining = remaining.plus(Effort.of_moving(puzzle.home.instances[index]))
  }

  if Score(0, visit.spent.plus(remaining)) >= @best.score { return 0 }

  moves = safe_moves(puzzle, visit.layout)
  for move in moves {
    effort = Effort.of_moving(puzzle.home.instances[move.instance])
    var after = remaining
    if move.from == puzzle.leaving { after = after.minus(effort) }
    if move.to == puzzle.leaving { after = after.plus(effort) }
    rank = (visit.spent.plus(effort).plus(after), after)
    @waiting.push(Candidate { rank, arrival: Arrival { parent, move } }, comes_first)
  }

  moves.size
}

// Takes moves from the queue until one leads to a new layout.
fn Search.next_visit(edit self, puzzle: Puzzle) -> Visit? {
  loop {
    arrival = (try @waiting.pop(comes_first)).arrival
    parent = @visits[arrival.parent]
    var layout = copy parent.layout
    layout[arrival.move.instance] = arrival.move.to
    if not @seen.has(layout) {
      effort = Effort.of_moving(puzzle.home.instances[arrival.move.instance])
      return Visit { layout, spent: parent.spent.plus(effort), arrival }
    }
  }
}

fn comes_first(a: Candidate, b: Candidate) -> Bool { a.rank < b.rank }

fn Search.moves_to(self, visit: Size) -> List<Move> {
  var moves = List<Move>(), at = visit
  while @visits[at].arrival is some(arrival) {
    moves.push(arrival.move)
    at = arrival.parent
  }

  moves.reversed()
}

// The machine that's leaving is a destination too, since a service can wait there.
fn safe_moves(puzzle: Puzzle, layout: [Size]) -> List<Move> {
  free = puzzle.free_memory(layout)
  var moves = List<Move>()
  for index, piece in puzzle.pieces {
    from = layout[index]
    for to in piece.hosts {
      has_room = puzzle.home.instances[index].memory_mb <= free[to]
      if to != from and has_room and piece.siblings.all(sibling => layout[sibling] != to) {
        moves.push(Move { instance: index, from, to })
      }
    }
  }

  moves
}

// Searches sequences of moves, including temporary ones, for the one that empties a machine and
// copies the least data. If none empties it, it looks for the one that strands the fewest services.
//
// A real home has too many layouts to visit, so the search heads for the best one that fits, and
// stops if it matches that one's score. But it accepts any ending that it comes to. Layouts with
// the same census count as one.
import ./budget { Budget, Limit }
import ./census { Census, Slots, Transfer }
import ./findings { Findings }
import ./home { Instance, Move }
import ./packing
import ./packing_list { StopChoices }
import ./puzzle { Puzzle }
import ./score { Effort, Score }
import ./shift

// A greedy search takes whichever move leaves the least to do, to have some plan early. A thorough
// one is A*, so it comes to each layout by the cheapest way, and can rule out a better ending. If
// both fail, a coarse one is greedy again, but only moves a small instance to get it off the
// machine.
type Strategy = greedy | thorough | coarse

// To a coarse search, all but this many of the largest instances are small.
const most_large = 10

// Totals for the instances that aren't yet where the target has them.
data Distance { effort: Effort = Effort {}, memory_mb: Int = 0 }

// The last move on the way to a layout, and the position of the visit that it was made from.
data Arrival { parent: Size, transfer: Transfer }

// No plan that goes on from here takes less than `least`, since whatever is still on the machine
// has to move again. There can be millions of visits, so a census is rebuilt from the moves that
// led to it.
data Visit { spent: Effort, least: Effort, hash: u64, arrival: Arrival? }

// A move that's waiting to be tried.
data Candidate { rank: (Int, Int, Int), arrival: Arrival }

type Search {
  strategy: Strategy,
  slots: read Slots,
  start: [Int],
  target: [Int],
  fewest_stranded: Int,  // How many instances the target strands.
  small_mb: Int?,        // If it's coarse, the most memory that a small instance has.
  bar: Score,
  score: Score,
  floor: Score,
  ending: Size? = none,  // The visit that has that score, if this search is the one that found it.
  visits: List<Visit> = [],
  seen: Map<u64, Size> = Map(),  // The latest visit whose census has each hash.
  waiting: Heap<Candidate> = Heap(),
}

// Looks for the best ending that stops nothing.
pub fn find_moves(puzzle: Puzzle, limit: Limit) -> Findings {
  var budget = Budget(limit)
  find_moves_after(puzzle, [], Score.worst(), edit budget)
}

// Looks only at endings that have just these stops, so the floor is only for those. It may miss one
// that doesn't beat `bar`.
pub fn find_moves_after(
  puzzle: Puzzle,
  stops: [Size],
  bar: Score,
  edit budget: Budget,
) -> Findings {
  packed = packing.best_layout(puzzle, StopChoices { certain: stops }, bar, edit budget)
  slots = Slots(puzzle)
  target = slots.count(puzzle, packed.layout)
  fewest_stranded = packed.score.stranded
  layout = puzzle.home.starting_layout(stops)
  start = slots.count(puzzle, layout)
  stranded = puzzle.stranded(layout)
  spent = Effort.of_stopping(puzzle.home, stops)
  var least = spent
  for index in stranded {
    least = least.plus(Effort.of_moving(puzzle.home.instances[index]))
  }

  score = Score(stranded.size, spent)
  var best = Findings { stops, moves: [], stranded, score, floor: packed.floor }
  for strategy in Strategy.all {
    var search = Search {
      strategy,
      slots,
      start,
      target,
      fewest_stranded,
      small_mb: if strategy is :coarse { largest_small(puzzle, layout) } else { none },
      bar,
      score: best.score,
      floor: best.floor,
    }

    var stage = budget.begin_stage()
    search.run(puzzle, Visit { spent, least, hash: 0, arrival: none }, edit stage)
    budget.end_stage(stage)
    best.floor = search.floor
    if search.ending is some(visit) { best = search.findings_at(puzzle, stops, visit) }
    if strategy is :greedy { shift.improve(puzzle, edit best, bar, edit budget) }
  }

  best
}

fn largest_small(puzzle: Puzzle, layout: [Size?]) -> Int? {
  var sizes = List<Int>()
  for index, instance in puzzle.home.instances {
    if layout[index] is not none { sizes.push(instance.memory_mb) }
  }

  sizes.sorted_by(size => -size).get(most_large)
}

fn Search.run(edit self, puzzle: Puzzle, first: Visit, edit budget: Budget) {
  var census = @record(first) else panic("nothing has been seen yet")
  while not budget.is_used_up() and not @is_done() {
    budget.spend(@explore(puzzle, census))
    census = @next_visit(puzzle) else {
      if @strategy is :thorough { @floor = @score_to_beat() }
      return
    }
  }
}

fn Search.score_to_beat(self) -> Score { min(@score, @bar) }

fn Search.is_done(self) -> Bool {
  if @floor >= @score_to_beat() { return true }
  match @strategy {
    :greedy | :coarse => @score.stranded <= @fewest_stranded
    :thorough => false
  }
}

// Scores the latest visit, and queues the moves that can be made from it. Returns how many there
// are.
fn Search.explore(edit self, puzzle: Puzzle, census: [Int]) -> Int {
  parent = @visits.size - 1
  visit = @visits[parent]
  var stranded = 0, is_ending = true, distance = Distance {}
  for at, slot in @slots.all {
    if census[at] == 0 { continue }
    instance = puzzle.home.instances[slot.instance]
    if census[at] > @target[at] { distance.add(instance, census[at] - @target[at]) }
    if slot.machine != puzzle.leaving { continue }
    stranded += census[at]
    if not puzzle.pieces[slot.instance].may_stay { is_ending = false }
  }

  score = Score(stranded, visit.spent)
  if is_ending and score < @score {
    @score = score
    @ending = parent
  }

  if @is_dead_end(visit) { return 0 }

  transfers = @slots.safe_transfers(puzzle, census, @small_mb)
  for transfer in transfers {
    arrival = Arrival { parent, transfer }
    next = @visit_by(puzzle, arrival)
    if @is_dead_end(next) { continue }

    instance = @moved_by(puzzle, transfer)
    var left = copy distance
    if census[transfer.from] > @target[transfer.from] { left.add(instance, -1) }
    if census[transfer.to] >= @target[transfer.to] { left.add(instance, 1) }
    @waiting.push(Candidate { rank: @strategy.rank(next.spent, left), arrival }, comes_first)
  }

  transfers.size
}

fn Search.is_dead_end(self, visit: Visit) -> Bool { Score(0, visit.least) >= @score_to_beat() }

fn Search.visit_by(self, puzzle: Puzzle, arrival: Arrival) -> Visit {
  parent = @visits[arrival.parent]
  instance = @moved_by(puzzle, arrival.transfer)

  // A move off the machine was counted already, and one onto it will take another.
  var more_moves = 1
  if @slots.all[arrival.transfer.from].machine == puzzle.leaving { more_moves = 0 }
  if @slots.all[arrival.transfer.to].machine == puzzle.leaving { more_moves = 2 }
  Visit {
    spent: parent.spent.plus(Effort.of_moving(instance)),
    least: parent.least.plus(Effort.of_moving(instance, more_moves)),
    hash: arrival.transfer.applied_to(parent.hash),
    arrival,
  }
}

// Returns an instance of the kind that the transfer moves.
fn Search.moved_by(self, puzzle: Puzzle, transfer: Transfer) -> read Instance {
  puzzle.home.instances[@slots.all[transfer.from].instance]
}

// The lowest rank is tried first. Ties go to whatever is nearer the target, or every order of the
// same moves would be tried.
fn Strategy.rank(self, spent: Effort, left: Distance) -> (Int, Int, Int) {
  total = spent.plus(left.effort)
  match self {
    :greedy | :coarse => (left.effort.steps, left.memory_mb, total.data_mb)
    :thorough => (total.data_mb, total.steps, left.effort.steps)
  }
}

fn Distance.add(edit self, instance: Instance, count: Int) {
  @effort = @effort.plus(Effort.of_moving(instance, count))
  @memory_mb += count * instance.memory_mb
}

// Takes moves from the queue until one leads to a new census that's worth a visit.
fn Search.next_visit(edit self, puzzle: Puzzle) -> Census? {
  loop {
    visit = @visit_by(puzzle, (try @waiting.pop(comes_first)).arrival)
    if not @is_dead_end(visit) and @record(visit) is some(census) { return census }
  }
}

// Adds the visit and returns its census, unless that has been seen. If two censuses share a hash,
// one may only be visited again.
fn Search.record(edit self, visit: Visit) -> Census? {
  census = @census_at(visit)
  if @seen.get(visit.hash) is some(earlier) and @census_at(@visits[earlier]) == census {
    return none
  }

  @seen[visit.hash] = @visits.size
  @visits.push(visit)
  census
}

fn Search.census_at(self, visit: Visit) -> Census {
  var census = copy @start, last = visit.arrival
  while last is some(arrival) {
    census[arrival.transfer.from] -= 1
    census[arrival.transfer.to] += 1
    last = @visits[arrival.parent].arrival
  }

  census
}

fn comes_first(a: Candidate, b: Candidate) -> Bool { a.rank < b.rank }

fn Search.findings_at(self, puzzle: Puzzle, stops: [Size], visit: Size) -> Findings {
  var layout = puzzle.home.starting_layout(stops), moves = List<Move>()
  for transfer in @path_to(visit) { moves.push(@slots.carry_out(transfer, edit layout)) }
  Findings { stops, moves, stranded: puzzle.stranded(layout), score: @score, floor: @floor }
}

fn Search.path_to(self, visit: Size) -> List<Transfer> {
  var path = List<Transfer>(), at = visit
  while @visits[at].arrival is some(arrival) {
    path.push(arrival.transfer)
    at = arrival.parent
  }

  path.reversed()
}

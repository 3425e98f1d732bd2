// Walks from layout to layout by safe moves, including temporary ones, looking for a better ending.
//
// A real home has too many layouts to visit, so a walk heads for a target, which is the best layout
// that fits. But it accepts any ending that it comes to. Layouts with the same census count as one.
import ./budget { Budget }
import ./census { Census, Slots, Transfer }
import ./findings { Findings }
import ./home { Instance, Move }
import ./packing { Packing }
import ./puzzle { Puzzle }
import ./score { Effort, Score }

// - A greedy walk takes whichever move leaves the least to do, and ends as soon as it strands no
//   more than the target does.
// - A thorough one is A*, so it comes to each layout by the cheapest way. Only it can rule out a
//   better ending.
// - A coarse one is greedy, but only moves a small instance to get it off the machine.
pub type Strategy = greedy | thorough | coarse

// A coarse walk moves at most this many instances freely, which are the largest.
const large_instance_count = 10

// Where each walk after one set of stops starts, and where it's heading.
pub type Course { slots: Slots, start: Census, target: Census, stranded_at_target: Int }

pub fn Course.new(puzzle: Puzzle, stops: [Size], target: Packing) -> Course {
  slots = Slots(puzzle)
  Course {
    start: slots.count(puzzle, puzzle.home.starting_layout(stops)),
    target: slots.count(puzzle, target.layout),
    stranded_at_target: target.score.stranded,
    slots,
  }
}

// Returns true if the score strands more instances than the target does.
pub fn Course.strands_too_many(self, score: Score) -> Bool { score.stranded > @stranded_at_target }

// Totals for the instances that aren't yet where the target has them.
data Distance { effort: Effort = Effort {}, memory_mb: Int = 0 }

// The last move on the way to a layout, and the position of the visit that it was made from.
data Arrival { parent: Size, transfer: Transfer }

// No plan that goes on from here takes less than `least`, since whatever is still on the machine
// has to move again. There can be millions of visits, so a census is rebuilt from the moves that
// led to it.
data Visit { spent: Effort, least: Effort, hash: u64, arrival: Arrival? }

// A move that's waiting to be tried.
data Candidate { rank: (Int, Int, Int), arrival: Arrival }

type Walk {
  course: read Course,
  strategy: Strategy,
  small_mb: Int?,  // If it's coarse, the most memory that a small instance has.
  bar: Score,
  score: Score,
  floor: Score,
  ending: Size? = none,  // The visit that has that score, if this walk is the one that found it.
  visits: List<Visit> = [],
  seen: Map<u64, Size> = Map(),  // The latest visit whose census has each hash.
  waiting: Heap<Candidate> = Heap(),
}

// Updates `best` with any better ending or higher floor that the walk finds. This is a stage, which
// counts each move that it considers.
pub fn Course.walk(
  self,
  puzzle: Puzzle,
  strategy: Strategy,
  edit best: Findings,
  bar: Score,
  edit budget: Budget,
) {
  var walk = Walk {
    course: self,
    strategy,
    small_mb: if strategy is :coarse { small_threshold_mb(puzzle, best.stops) } else { none },
    bar,
    score: best.score,
    floor: best.floor,
  }

  var stage = budget.begin_stage()
  walk.run(puzzle, first_visit(puzzle, best.stops), edit stage)
  budget.end_stage(stage)
  best.floor = walk.floor
  if walk.ending is some(visit) { best = walk.findings_at(puzzle, best.stops, visit) }
}

// Returns the memory up to which a running instance counts as small. Returns none if there are so
// few that all of them are large.
fn small_threshold_mb(puzzle: Puzzle, stops: [Size]) -> Int? {
  var sizes = List<Int>()
  for index, host in puzzle.home.starting_layout(stops) {
    if host is not none { sizes.push(puzzle.home.instances[index].memory_mb) }
  }

  largest_first = sizes.sorted_by(size => -size)
  largest_first.get(large_instance_count)
}

fn first_visit(puzzle: Puzzle, stops: [Size]) -> Visit {
  spent = Effort.of_stopping(puzzle.home, stops)
  var least = spent
  for index in puzzle.stranded(puzzle.home.starting_layout(stops)) {
    least = least.plus(Effort.of_moving(puzzle.home.instances[index]))
  }

  Visit { spent, least, hash: 0, arrival: none }
}

fn Walk.run(edit self, puzzle: Puzzle, first: Visit, edit budget: Budget) {
  var census = @record(first) else panic("nothing has been seen yet")
  while not budget.is_used_up() and not @is_done() {
    budget.spend(@explore(puzzle, census))
    census = @next_visit(puzzle) else {
      if @strategy is :thorough { @floor = @score_to_beat() }
      return
    }
  }
}

fn Walk.score_to_beat(self) -> Score { min(@score, @bar) }

fn Walk.is_done(self) -> Bool {
  if @floor >= @score_to_beat() { return true }
  match @strategy {
    :greedy | :coarse => not @course.strands_too_many(@score)
    :thorough => false
  }
}

// Scores the latest visit, and queues the moves that can be made from it. Returns how many there
// are.
fn Walk.explore(edit self, puzzle: Puzzle, census: [Int]) -> Int {
  parent = @visits.size - 1
  visit = @visits[parent]
  var stranded = 0, is_ending = true, distance = Distance {}
  for at, slot in @course.slots.all {
    if census[at] == 0 { continue }
    instance = puzzle.home.instances[slot.instance]
    if census[at] > @course.target[at] { distance.add(instance, census[at] - @course.target[at]) }
    if slot.machine != puzzle.leaving { continue }
    stranded += census[at]
    if not puzzle.pieces[slot.instance].may_stay { is_ending = false }
  }

  score = Score(stranded, visit.spent)
  if is_ending and score < @score {
    @score = score
    @ending = parent
  }

  if @is_dead_end(visit) { return 0 }

  transfers = @course.slots.safe_transfers(puzzle, census, @small_mb)
  for transfer in transfers {
    arrival = Arrival { parent, transfer }
    next = @visit_by(puzzle, arrival)
    if @is_dead_end(next) { continue }

    instance = @moved_by(puzzle, transfer)
    var left = copy distance
    if census[transfer.from] > @course.target[transfer.from] { left.add(instance, -1) }
    if census[transfer.to] >= @course.target[transfer.to] { left.add(instance, 1) }
    @waiting.push(Candidate { rank: @strategy.rank(next.spent, left), arrival }, comes_first)
  }

  transfers.size
}

fn Walk.is_dead_end(self, visit: Visit) -> Bool { Score(0, visit.least) >= @score_to_beat() }

fn Walk.visit_by(self, puzzle: Puzzle, arrival: Arrival) -> Visit {
  parent = @visits[arrival.parent]
  instance = @moved_by(puzzle, arrival.transfer)

  // A move off the machine was counted already, and one onto it will take another.
  var more_moves = 1
  if @course.slots.all[arrival.transfer.from].machine == puzzle.leaving { more_moves = 0 }
  if @course.slots.all[arrival.transfer.to].machine == puzzle.leaving { more_moves = 2 }
  Visit {
    spent: parent.spent.plus(Effort.of_moving(instance)),
    least: parent.least.plus(Effort.of_moving(instance, more_moves)),
    hash: arrival.transfer.applied_to(parent.hash),
    arrival,
  }
}

// Returns an instance of the kind that the transfer moves.
fn Walk.moved_by(self, puzzle: Puzzle, transfer: Transfer) -> read Instance {
  puzzle.home.instances[@course.slots.all[transfer.from].instance]
}

// The lowest rank is tried first. Ties go to whatever is nearer the target, or every order of the
// same moves would be tried.
fn Strategy.rank(self, spent: Effort, left: Distance) -> (Int, Int, Int) {
  total = spent.plus(left.effort)
  match self {
    :greedy | :coarse => (left.effort.steps, left.memory_mb, total.data_mb)
    :thorough => (total.data_mb, total.steps, left.effort.steps)
  }
}

fn Distance.add(edit self, instance: Instance, count: Int) {
  @effort = @effort.plus(Effort.of_moving(instance, count))
  @memory_mb += count * instance.memory_mb
}

// Takes moves from the queue until one leads to a new census that's worth a visit.
fn Walk.next_visit(edit self, puzzle: Puzzle) -> Census? {
  loop {
    visit = @visit_by(puzzle, (try @waiting.pop(comes_first)).arrival)
    if not @is_dead_end(visit) and @record(visit) is some(census) { return census }
  }
}

// Adds the visit and returns its census, unless that has been seen. If two censuses share a hash,
// one may only be visited again.
fn Walk.record(edit self, visit: Visit) -> Census? {
  census = @census_at(visit)
  if @seen.get(visit.hash) is some(earlier) and @census_at(@visits[earlier]) == census {
    return none
  }

  @seen[visit.hash] = @visits.size
  @visits.push(visit)
  census
}

fn Walk.census_at(self, visit: Visit) -> Census {
  var census = copy @course.start, last = visit.arrival
  while last is some(arrival) {
    census[arrival.transfer.from] -= 1
    census[arrival.transfer.to] += 1
    last = @visits[arrival.parent].arrival
  }

  census
}

fn comes_first(a: Candidate, b: Candidate) -> Bool { a.rank < b.rank }

fn Walk.findings_at(self, puzzle: Puzzle, stops: [Size], visit: Size) -> Findings {
  var layout = puzzle.home.starting_layout(stops), moves = List<Move>()
  for transfer in @path_to(visit) { moves.push(@course.slots.carry_out(transfer, edit layout)) }
  Findings { stops, moves, stranded: puzzle.stranded(layout), score: @score, floor: @floor }
}

fn Walk.path_to(self, visit: Size) -> List<Transfer> {
  var path = List<Transfer>(), at = visit
  while @visits[at].arrival is some(arrival) {
    path.push(arrival.transfer)
    at = arrival.parent
  }

  path.reversed()
}

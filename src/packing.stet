// Finds the best layout to end on, without asking whether safe moves can reach it. No plan can beat
// that layout's score, so it tells the search both where to head and when to stop.
//
// This is a branch and bound that gives each instance a machine in turn, or stops it, hardest to
// place first.
import ./budget { Budget }
import ./home { Layout }
import ./puzzle { Puzzle, StopChoices }
import ./score { Effort, Score }
import ./sums { Sums }
import ./tradeoffs { Tradeoffs }

// No layout scores below `floor`. That's the same as `score`, unless the limit was reached.
pub data Packing { layout: Layout, score: Score, floor: Score }

// An instance that may end on any of `choices`. `rest[n]` is what this instance and those after it
// would take if the machines that stay were one, once n of its service's copies have stopped.
data Item { index: Size, choices: List<Size>, is_optional: Bool, rest: List<Tradeoffs> = [] }

fn Item.may_stop(self, puzzle: Puzzle, stopped_copies: Int) -> Bool {
  @is_optional and stopped_copies < puzzle.stoppable_copies(@index)
}

type Packer {
  hosts: Layout,  // An instance has none until it's been given a machine.
  is_stopped: List<Bool>,
  free: List<Int>,
  // What would be free if the instances with no machine stayed where they began.
  unclaimed: List<Int>,
  best_layout: Layout,
  best_score: Score,
  bar: Score,
  budget: Budget,
  has_given_up: Bool = false,
  sums: Sums? = none,  // These are the items' sums, if it's looking for a shift.
  // The best score with which each number of items has left each amount of memory free.
  reached: Map<(Int, List<Int>), Score> = Map(),
  most_reached: Int,
}

// Each entry in `reached` has an amount for every machine. So beyond this many machines, it keeps
// fewer entries than the limit, which only means that some tries may be repeated.
const machines_per_step = 6

// Finds the best layout with any of these sets of stops. It may miss one that doesn't beat `bar`.
//
// Whether any layout empties the machine is asked first, and by itself. That's often plain even
// when the fewest services to strand is too hard to find.
//
// Given a `source`, it only moves instances off that machine and the one that's leaving, and the
// floor is only for such layouts.
pub fn best_layout(
  puzzle: Puzzle,
  stops: StopChoices,
  bar: Score,
  edit budget: Budget,
  source: Size? = none,
) -> Packing {
  layout = puzzle.home.starting_layout(stops.certain)
  score = Score(puzzle.stranded(layout).size, Effort.of_stopping(puzzle.home, stops.certain))
  start = Packing { layout, score, floor: Score.lowest() }
  first = improve(puzzle, stops, source, start, min(bar, Score.bar_for_plans()), edit budget)
  if first.score.stranded == 0 or bar.stranded == 0 or first.floor >= bar { return first }
  improve(puzzle, stops, source, first, first.score, edit budget)
}

// Looks for the best layout that scores below `bar`. Each partial layout counts toward the limit.
fn improve(
  puzzle: Puzzle,
  stops: StopChoices,
  source: Size?,
  known: Packing,
  bar: Score,
  edit budget: Budget,
) -> Packing {
  layout = puzzle.home.starting_layout(stops.certain)
  var packer = Packer {
    hosts: layout,
    is_stopped: layout.map(host => host is none),
    free: puzzle.free_memory(layout),
    unclaimed: puzzle.free_memory(layout),
    best_layout: known.layout,
    best_score: known.score,
    bar,
    budget: budget.begin_stage(),
    most_reached: budget.limit / puzzle.home.machines.size.ceil_div(machines_per_step),
  }

  var items = movable_items(puzzle, stops, source)
  add_tradeoffs(puzzle, stops, edit items, edit budget)
  for item in items { packer.lift(puzzle, item.index) }
  if source is some(machine) { packer.add_sums(puzzle, items, machine, edit budget) }

  stuck = Score(
    packer.hosts.count(host => host == puzzle.leaving),
    Effort.of_stopping(puzzle.home, stops.certain),
  )
  packer.pack(puzzle, items, stuck)
  budget.end_stage(packer.budget)
  floor = if packer.has_given_up { max(known.floor, stuck) } else { packer.score_to_beat() }
  Packing { layout: packer.best_layout, score: packer.best_score, floor }
}

fn Packer.score_to_beat(self) -> Score { min(@best_score, @bar) }

fn movable_items(puzzle: Puzzle, stops: StopChoices, source: Size?) -> List<Item> {
  instances = puzzle.home.instances
  emptiest = puzzle.home.starting_layout(stops.certain + stops.optional)
  total_free_mb = puzzle.free_memory(emptiest).sum()
  var items = List<Item>()
  for index, piece in puzzle.pieces {
    start = instances[index].host
    if source is not none and start != source and start != puzzle.leaving { continue }
    if stops.certain.has(index) { continue }
    is_optional = emptiest[index] is none
    is_stuck = start == puzzle.leaving
      and surplus_hosts(puzzle, index) < 0
      and piece.siblings.all(sibling => emptiest[sibling] is not none)

    // Moves never change the total of free memory, so what needs more than that can never move.
    is_fixed = is_stuck or instances[index].memory_mb > total_free_mb or piece.hosts == [start]
    if is_fixed and not is_optional { continue }

    may_stay = if source is none { piece.may_stay } else { start == puzzle.leaving }
    choices = piece.hosts.filter(host => host != puzzle.leaving or may_stay)
    items.push(Item { index, choices, is_optional })
  }

  // Services with no choice go first, however small, or the rest would take the room that they
  // need. The name keeps a service's copies together, which `is_repeat` and `rest` rely on.
  items.sort_by(
    item => (
      surplus_hosts(puzzle, item.index) > 0,
      puzzle.pieces[item.index].hosts.size,
      -Int(instances[item.index].memory_mb),
      instances[item.index].service[..],
    )
  )

  items
}

// Fills in each item's `rest`, keeping no more tradeoffs in all than about the limit.
fn add_tradeoffs(puzzle: Puzzle, stops: StopChoices, edit items: List<Item>, edit budget: Budget) {
  instances = puzzle.home.instances
  lists = items.sum(item => puzzle.stoppable_copies(item.index) + 1)
  for at in reverse 0..items.size {
    index = items[at].index
    instance = instances[index]
    moving = if instance.host == puzzle.leaving { Effort.of_moving(instance) } else { Effort {} }
    for stopped in 0..=puzzle.stoppable_copies(index) {
      var rest =
        tradeoffs_after(puzzle, stops, items[at..], stopped).plus(instance.memory_mb, moving)
      if items[at].may_stop(puzzle, stopped) {
        without = tradeoffs_after(puzzle, stops, items[at..], stopped + 1)
          .plus(0, Effort.of_stopping(puzzle.home, [index]))
        rest = rest.merged(without, budget.limit.ceil_div(lists))
      }

      budget.spend(rest.count())
      items[at].rest.push(rest)
    }
  }
}

// Returns the tradeoffs for the items after the first, once this many of its service's copies have
// stopped.
fn tradeoffs_after(puzzle: Puzzle, stops: StopChoices, items: [Item], stopped: Int) -> Tradeoffs {
  index = items[0].index
  if items.get(1) is some(next) and puzzle.pieces[index].siblings.has(next.index) {
    return next.rest[stopped]
  }

  later = match items.get(1) {
    some(next) => next.rest[puzzle.copies_among(stops.certain, next.index)]
    none => Tradeoffs()
  }

  // A service with too many copies for the machines can't avoid the cost of a stop.
  owes_a_stop =
    stopped == 0 and surplus_hosts(puzzle, index) < 0 and puzzle.stoppable_copies(index) > 0
  if owes_a_stop { later.plus(0, Effort.of_stopping(puzzle.home, [index])) } else { later }
}

// Returns how many more machines will be able to run the service than it has copies. That's at
// least -1, since each copy began on a machine of its own.
fn surplus_hosts(puzzle: Puzzle, index: Size) -> Int {
  piece = puzzle.pieces[index]
  piece.hosts.count(host => host != puzzle.leaving) - (piece.siblings.size + 1)
}

// Tries each way to place the items. `score` is for the instances that are placed already.
fn Packer.pack(edit self, puzzle: Puzzle, items: [Item], score: Score) {
  item = items.first() else {
    if score < @best_score {
      @best_layout = @hosts
      @best_score = score
    }

    return
  }

  least = @least_score(puzzle, items, score)
  if least >= @score_to_beat() or @lacks_room(puzzle, items, score) { return }
  if @budget.is_used_up() {
    @has_given_up = true
    return
  }

  @budget.spend(1)
  if @is_repeat(puzzle, items, score) { return }

  if not item.may_stop(puzzle, @stopped_copies(puzzle, item.index)) {
    return @pack_running(puzzle, items, score)
  }

  // Stop it first if that's what the best tradeoff does.
  stopped = Score(score.stranded, score.effort.plus(Effort.of_stopping(puzzle.home, [item.index])))
  @is_stopped[item.index] = true
  stops_first = @least_score(puzzle, items[1..], stopped) <= least
  for stops in [stops_first, not stops_first] {
    @is_stopped[item.index] = stops
    if stops { @pack(puzzle, items[1..], stopped) } else { @pack_running(puzzle, items, score) }
  }

  @is_stopped[item.index] = false
}

fn Packer.stopped_copies(self, puzzle: Puzzle, index: Size) -> Int {
  puzzle.pieces[index].siblings.count(sibling => @is_stopped[sibling])
}

// Tries each machine for the first item.
fn Packer.pack_running(edit self, puzzle: Puzzle, items: [Item], score: Score) {
  item = items[0]
  instance = puzzle.home.instances[item.index]

  // A good layout prunes the rest, so start with the choices that displace nothing.
  choices = item.choices.sorted_by(
    host => (host == puzzle.leaving, host != instance.host, -@unclaimed[host])
  )
  for host in choices {
    if instance.memory_mb > @free[host] { continue }
    if puzzle.pieces[item.index].siblings.any(sibling => @hosts[sibling] == host) { continue }

    @place(puzzle, item.index, host)
    stranded = score.stranded + if host == puzzle.leaving { 1 } else { 0 }
    effort = if host == instance.host { Effort {} } else { Effort.of_moving(instance) }
    @pack(puzzle, items[1..], Score(stranded, score.effort.plus(effort)))
    @lift(puzzle, item.index)
  }
}

fn Packer.place(edit self, puzzle: Puzzle, index: Size, host: Size) {
  instance = puzzle.home.instances[index]
  @hosts[index] = host
  @free[host] -= instance.memory_mb
  @unclaimed[host] -= instance.memory_mb
  @unclaimed[instance.host] += instance.memory_mb
}

fn Packer.lift(edit self, puzzle: Puzzle, index: Size) {
  host = @hosts[index].take() else panic("only a placed instance is lifted")
  instance = puzzle.home.instances[index]
  @free[host] += instance.memory_mb
  @unclaimed[host] += instance.memory_mb
  @unclaimed[instance.host] -= instance.memory_mb
}

// No way of placing the items scores below this.
fn Packer.least_score(self, puzzle: Puzzle, items: [Item], score: Score) -> Score {
  first = items.first() else return score
  rest = first.rest[@stopped_copies(puzzle, first.index)]
  room_mb = @free.sum() - @free[puzzle.leaving]
  if rest.least_effort(room_mb) is some(effort) {
    return Score(score.stranded, score.effort.plus(effort))
  }

  var excess_mb = rest.least_memory() - room_mb, stranded = score.stranded

  // What doesn't fit has to stay behind, and it takes the fewest services if they're the largest.
  sizes = items
    .filter_map(item => if puzzle.pieces[item.index].may_stay {
      puzzle.home.instances[item.index].memory_mb
    } else {
      none
    })
    .sorted()
  for _, size in reverse sizes {
    if excess_mb <= 0 { break }
    excess_mb -= size
    stranded += 1
  }

  if excess_mb <= 0 { Score.stranding(stranded) } else { Score.worst() }
}

// A shift has to be found however tight it is. With two machines that stay, whatever doesn't go to
// the other one ends on `source`, so these sums lead straight to a layout if there is one.
fn Packer.add_sums(edit self, puzzle: Puzzle, items: [Item], source: Size, edit budget: Budget) {
  var highest_mb = 0
  for machine, free_mb in @free {
    if machine != source and machine != puzzle.leaving { highest_mb = max(highest_mb, free_mb) }
  }

  sums = Sums(
    items.map(item => Int(puzzle.home.instances[item.index].memory_mb)),
    highest_mb,
    budget.limit,
  )
  budget.spend(sums.count())
  @sums = sums
}

// Returns true if all of the items have to be placed, and can't fill the machines closely enough.
fn Packer.lacks_room(self, puzzle: Puzzle, items: [Item], score: Score) -> Bool {
  sums = @sums else return false
  if Score.stranding(score.stranded + 1) < @score_to_beat() { return false }

  needed_mb = items[0].rest[@stopped_copies(puzzle, items[0].index)].least_memory()
  var usable_mb = 0
  for machine, free_mb in @free {
    if machine != puzzle.leaving {
      usable_mb += sums.best_fit(min(free_mb, needed_mb), items.size)
    }
  }

  usable_mb < needed_mb
}

// Returns true if these items have been tried with the same free memory, from a score that was no
// worse. Otherwise it records this try, if there's room.
fn Packer.is_repeat(edit self, puzzle: Puzzle, items: [Item], score: Score) -> Bool {
  // Between two copies of a service, it also matters where the earlier one went.
  if puzzle.pieces[items[0].index].siblings.any(
    sibling => @hosts[sibling] is not none or @is_stopped[sibling]
  ) {
    return false
  }

  key = (items.size, @free)
  if @reached.get(key) is some(earlier) and earlier <= score { return true }
  if @reached.size < @most_reached or @reached.has(key) { @reached[key] = score }
  false
}

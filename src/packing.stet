// Finds the best layout to end on, without asking whether safe moves can reach it. No plan can beat
// that layout's score, so it tells the search both where to head and when to stop.
//
// This is a branch and bound that gives each instance a machine in turn, or stops it, hardest to
// place first.
import ./budget { Budget }
import ./home { Layout }
import ./packing_list { Item, Mover, PackingList, StopChoices }
import ./puzzle { Puzzle }
import ./score { Effort, Score }
import ./sums { Sums }

// No layout scores below `floor`. That's the same as `score`, unless the limit was reached.
pub data Packing { layout: Layout, score: Score, floor: Score }

type Packer {
  hosts: Layout,  // An instance has none until it's been given a machine.
  is_stopped: List<Bool>,
  free: List<Int>,
  // What would be free if the instances with no machine stayed where they began.
  unclaimed: List<Int>,
  best_layout: Layout,
  best_score: Score,
  bar: Score,
  budget: Budget,
  has_given_up: Bool = false,
  sums: read Sums?,
  // The best score with which each number of items has left each amount of memory free.
  reached: Map<(Int, List<Int>), Score> = Map(),
  most_reached: Int,
}

// Each entry in `reached` has an amount for every machine. So beyond this many machines, it keeps
// fewer entries than the limit, which only means that some tries may be repeated.
const machines_per_step = 6

// Finds the best layout with any of these sets of stops. It may miss one that doesn't beat `bar`.
pub fn best_layout(puzzle: Puzzle, stops: StopChoices, bar: Score, edit budget: Budget) -> Packing {
  everything = List.filled_by(puzzle.pieces.size, index => Mover {
    index,
    may_stay: puzzle.pieces[index].may_stay,
  })

  best_layout_of(puzzle, PackingList(puzzle, stops, everything, budget), bar, edit budget)
}

// Finds the best layout that the list allows, so the floor is only for those.
//
// Whether any layout empties the machine is asked first, and by itself. That's often plain even
// when the fewest services to strand is too hard to find.
pub fn best_layout_of(
  puzzle: Puzzle,
  list: PackingList,
  bar: Score,
  edit budget: Budget,
) -> Packing {
  layout = puzzle.home.starting_layout(list.certain_stops)
  score = Score(puzzle.stranded(layout).size, Effort.of_stopping(puzzle.home, list.certain_stops))
  start = Packing { layout, score, floor: Score.lowest() }
  first = improve(puzzle, list, start, min(bar, Score.bar_for_plans()), edit budget)
  if first.score.stranded == 0 or bar.stranded == 0 or first.floor >= bar { return first }
  improve(puzzle, list, first, first.score, edit budget)
}

// Looks for the best layout that scores below `bar`. This is a stage, which counts each partial
// layout. The list's tables count only toward the whole budget, so they leave the stage its limit.
fn improve(
  puzzle: Puzzle,
  list: PackingList,
  known: Packing,
  bar: Score,
  edit budget: Budget,
) -> Packing {
  layout = puzzle.home.starting_layout(list.certain_stops)
  var packer = Packer {
    hosts: layout,
    is_stopped: layout.map(host => host is none),
    free: puzzle.free_memory(layout),
    unclaimed: puzzle.free_memory(layout),
    best_layout: known.layout,
    best_score: known.score,
    bar,
    budget: budget.begin_stage(),
    sums: list.sums,
    most_reached: budget.limit / puzzle.home.machines.size.ceil_div(machines_per_step),
  }

  for item in list.items { packer.lift(puzzle, item.index) }
  stuck = Score(
    packer.hosts.count(host => host == puzzle.leaving),
    Effort.of_stopping(puzzle.home, list.certain_stops),
  )

  packer.pack(puzzle, list.items, stuck)
  budget.end_stage(packer.budget)
  budget.spend(list.table_size())
  floor = if packer.has_given_up { max(known.floor, stuck) } else { packer.score_to_beat() }
  Packing { layout: packer.best_layout, score: packer.best_score, floor }
}

fn Packer.score_to_beat(self) -> Score { min(@best_score, @bar) }

// Tries each way to place the items. `score` is for the instances that are placed already.
fn Packer.pack(edit self, puzzle: Puzzle, items: [Item], score: Score) {
  item = items.first() else {
    if score < @best_score {
      @best_layout = @hosts
      @best_score = score
    }

    return
  }

  least = @least_score(puzzle, items, score)
  if least >= @score_to_beat() or @lacks_room(puzzle, items, score) { return }
  if @budget.is_used_up() {
    @has_given_up = true
    return
  }

  @budget.spend(1)
  if @is_repeat(puzzle, items, score) { return }

  if not item.may_stop(puzzle, @stopped_copies(puzzle, item.index)) {
    return @pack_running(puzzle, items, score)
  }

  // Stop it first if that's what the best tradeoff does.
  stopped = Score(score.stranded, score.effort.plus(Effort.of_stopping(puzzle.home, [item.index])))
  @is_stopped[item.index] = true
  stops_first = @least_score(puzzle, items[1..], stopped) <= least
  for stops in [stops_first, not stops_first] {
    @is_stopped[item.index] = stops
    if stops { @pack(puzzle, items[1..], stopped) } else { @pack_running(puzzle, items, score) }
  }

  @is_stopped[item.index] = false
}

fn Packer.stopped_copies(self, puzzle: Puzzle, index: Size) -> Int {
  puzzle.pieces[index].siblings.count(sibling => @is_stopped[sibling])
}

// Tries each machine for the first item.
fn Packer.pack_running(edit self, puzzle: Puzzle, items: [Item], score: Score) {
  item = items[0]
  instance = puzzle.home.instances[item.index]

  // A good layout prunes the rest, so start with the choices that displace nothing.
  choices = item.choices.sorted_by(
    host => (host == puzzle.leaving, host != instance.host, -@unclaimed[host])
  )
  for host in choices {
    if instance.memory_mb > @free[host] { continue }
    if puzzle.pieces[item.index].siblings.any(sibling => @hosts[sibling] == host) { continue }

    @place(puzzle, item.index, host)
    stranded = score.stranded + if host == puzzle.leaving { 1 } else { 0 }
    effort = if host == instance.host { Effort {} } else { Effort.of_moving(instance) }
    @pack(puzzle, items[1..], Score(stranded, score.effort.plus(effort)))
    @lift(puzzle, item.index)
  }
}

fn Packer.place(edit self, puzzle: Puzzle, index: Size, host: Size) {
  instance = puzzle.home.instances[index]
  @hosts[index] = host
  @free[host] -= instance.memory_mb
  @unclaimed[host] -= instance.memory_mb
  @unclaimed[instance.host] += instance.memory_mb
}

fn Packer.lift(edit self, puzzle: Puzzle, index: Size) {
  host = @hosts[index].take() else panic("only a placed instance is lifted")
  instance = puzzle.home.instances[index]
  @free[host] += instance.memory_mb
  @unclaimed[host] += instance.memory_mb
  @unclaimed[instance.host] -= instance.memory_mb
}

// No way of placing the items scores below this.
fn Packer.least_score(self, puzzle: Puzzle, items: [Item], score: Score) -> Score {
  first = items.first() else return score
  rest = first.rest[@stopped_copies(puzzle, first.index)]
  room_mb = @free.sum() - @free[puzzle.leaving]
  if rest.least_effort(room_mb) is some(effort) {
    return Score(score.stranded, score.effort.plus(effort))
  }

  var excess_mb = rest.least_memory() - room_mb, stranded = score.stranded

  // What doesn't fit has to stay behind, and it takes the fewest services if they're the largest.
  sizes = items
    .filter_map(item => if puzzle.pieces[item.index].may_stay {
      puzzle.home.instances[item.index].memory_mb
    } else {
      none
    })
    .sorted()
  for _, size in reverse sizes {
    if excess_mb <= 0 { break }
    excess_mb -= size
    stranded += 1
  }

  if excess_mb <= 0 { Score.stranding(stranded) } else { Score.worst() }
}

// Returns true if all of the items have to be placed, and can't fill the machines closely enough.
fn Packer.lacks_room(self, puzzle: Puzzle, items: [Item], score: Score) -> Bool {
  sums = @sums else return false
  if Score.stranding(score.stranded + 1) < @score_to_beat() { return false }

  needed_mb = items[0].rest[@stopped_copies(puzzle, items[0].index)].least_memory()
  var usable_mb = 0
  for machine, free_mb in @free {
    if machine != puzzle.leaving {
      usable_mb += sums.best_fit(min(free_mb, needed_mb), items.size)
    }
  }

  usable_mb < needed_mb
}

// Returns true if these items have been tried with the same free memory, from a score that was no
// worse. Otherwise it records this try, if there's room.
fn Packer.is_repeat(edit self, puzzle: Puzzle, items: [Item], score: Score) -> Bool {
  // Between two copies of a service, it also matters where the earlier one went.
  if puzzle.pieces[items[0].index].siblings.any(
    sibling => @hosts[sibling] is not none or @is_stopped[sibling]
  ) {
    return false
  }

  key = (items.size, @free)
  if @reached.get(key) is some(earlier) and earlier <= score { return true }
  if @reached.size < @most_reached or @reached.has(key) { @reached[key] = score }
  false
}

// Finds the best layout to end on, without asking whether safe moves can reach it. No plan can beat
// that layout's score, so it tells the search both where to head and when to stop.
//
// This is a branch and bound that gives each instance a machine in turn, hardest to place first.
import ./home { Layout }
import ./puzzle { Budget, Effort, Puzzle, Score }

// No layout scores below `floor`. That's the same as `score`, unless the limit was reached.
pub data Packing { layout: Layout, score: Score, floor: Score }

// An instance that may end on any of `choices`. The other fields are totals for this instance and
// those after it: their memory, and the effort of moving the ones that have to move.
data Item { index: Size, choices: List<Size>, rest_mb: Int = 0, rest_effort: Effort = Effort {} }

type Packer {
  hosts: Layout,  // An instance has none until it's been given a machine.
  free: List<Int>,
  spare: List<Int>,  // What would be free if the instances with no machine stayed where they began.
  best_layout: Layout,
  best_score: Score,
  bar: Score,
  steps_left: Int,
  has_given_up: Bool = false,
  // The best score with which each number of items has left each amount of memory free.
  reached: Map<(Int, List<Int>), Score> = Map(),
}

// Finds the best layout of what's left after `stops`. It may miss one that doesn't beat `bar`.
//
// Whether any layout empties the machine is asked first, and by itself. That's often plain even
// when the fewest services to strand is too hard to find.
pub fn best_layout(puzzle: Puzzle, stops: [Size], bar: Score, edit budget: Budget) -> Packing {
  layout = puzzle.home.starting_layout(stops)
  score = Score(puzzle.stranded(layout).size, Effort.of_stopping(puzzle.home, stops))
  start = Packing { layout, score, floor: Score(0, Effort {}) }
  first = improve(puzzle, stops, start, min(bar, Score(1, Effort {})), edit budget)
  if first.score.stranded == 0 or bar.stranded == 0 or first.floor >= bar { return first }
  improve(puzzle, stops, first, first.score, edit budget)
}

// Looks for the best layout that scores below `bar`. Each partial layout counts toward the limit.
fn improve(
  puzzle: Puzzle,
  stops: [Size],
  known: Packing,
  bar: Score,
  edit budget: Budget,
) -> Packing {
  layout = puzzle.home.starting_layout(stops)
  var packer = Packer {
    hosts: layout,
    free: puzzle.free_memory(layout),
    spare: puzzle.free_memory(layout),
    best_layout: known.layout,
    best_score: known.score,
    bar,
    steps_left: budget.limit,
  }

  items = movable_items(puzzle, stops)
  for item in items { packer.lift(puzzle, item.index) }
  stuck = Score(
    packer.hosts.count(host => host == puzzle.leaving),
    Effort.of_stopping(puzzle.home, stops),
  )
  packer.pack(puzzle, items, stuck)
  budget.spent += budget.limit - packer.steps_left
  floor = if packer.has_given_up { max(known.floor, stuck) } else { packer.score_to_beat() }
  Packing { layout: packer.best_layout, score: packer.best_score, floor }
}

fn Packer.score_to_beat(self) -> Score { min(@best_score, @bar) }

fn movable_items(puzzle: Puzzle, stops: [Size]) -> List<Item> {
  instances = puzzle.home.instances
  spare_mb = puzzle.free_memory(puzzle.home.starting_layout(stops)).sum()
  var items = List<Item>()
  for index, piece in puzzle.pieces {
    if stops.has(index) { continue }
    start = instances[index].host
    is_stuck = start == puzzle.leaving
      and spare_machines(puzzle, index) < 0
      and not piece.siblings.any(sibling => stops.has(sibling))

    // Moves never change the total of free memory, so what needs more than that can never move.
    if is_stuck or instances[index].memory_mb > spare_mb or piece.hosts == [start] { continue }

    choices = piece.hosts.filter(host => host != puzzle.leaving or piece.may_stay)
    items.push(Item { index, choices })
  }

  // Services with no choice go first, however small, or the rest would take the room that they
  // need. The name keeps a service's copies together, which `is_repeat` relies on.
  items.sort_by(
    item => (
      spare_machines(puzzle, item.index) > 0,
      puzzle.pieces[item.index].hosts.size,
      -Int(instances[item.index].memory_mb),
      instances[item.index].service[..],
    )
  )

  var rest_mb = 0, rest_effort = Effort {}
  for at in reverse 0..items.size {
    instance = instances[items[at].index]
    rest_mb += instance.memory_mb
    if instance.host == puzzle.leaving {
      rest_effort = rest_effort.plus(Effort.of_moving(instance))
    }

    items[at].rest_mb = rest_mb
    items[at].rest_effort = rest_effort
  }

  items
}

// Returns how many more machines will be able to run the service than it has copies. That's at
// least
// -1, since each copy began on a machine of its own.
fn spare_machines(puzzle: Puzzle, index: Size) -> Int {
  piece = puzzle.pieces[index]
  piece.hosts.count(host => host != puzzle.leaving) - (piece.siblings.size + 1)
}

// Tries each way to place the items. `score` is for the instances that are placed already.
fn Packer.pack(edit self, puzzle: Puzzle, items: [Item], score: Score) {
  item = items.first() else {
    if score < @best_score {
      @best_layout = @hosts
      @best_score = score
    }

    return
  }

  if not @could_improve(puzzle, items, score) { return }
  if @steps_left == 0 {
    @has_given_up = true
    return
  }

  @steps_left -= 1
  if @is_repeat(puzzle, items, score) { return }

  instance = puzzle.home.instances[item.index]

  // A good layout prunes the rest, so start with the choices that displace nothing.
  choices =
    item.choices.sorted_by(host => (host == puzzle.leaving, host != instance.host, -@spare[host]))
  for host in choices {
    if instance.memory_mb > @free[host] { continue }
    if puzzle.pieces[item.index].siblings.any(sibling => @hosts[sibling] == host) { continue }

    @place(puzzle, item.index, host)
    stranded = score.stranded + if host == puzzle.leaving { 1 } else { 0 }
    effort = if host == instance.host { Effort {} } else { Effort.of_moving(instance) }
    @pack(puzzle, items[1..], Score(stranded, score.effort.plus(effort)))
    @lift(puzzle, item.index)
  }
}

fn Packer.place(edit self, puzzle: Puzzle, index: Size, host: Size) {
  instance = puzzle.home.instances[index]
  @hosts[index] = host
  @free[host] -= instance.memory_mb
  @spare[host] -= instance.memory_mb
  @spare[instance.host] += instance.memory_mb
}

fn Packer.lift(edit self, puzzle: Puzzle, index: Size) {
  host = @hosts[index].take() else panic("only a placed instance is lifted")
  instance = puzzle.home.instances[index]
  @free[host] += instance.memory_mb
  @spare[host] += instance.memory_mb
  @spare[instance.host] -= instance.memory_mb
}

// Returns false only if no way of placing the items can beat both the bar and the best layout so
// far.
fn Packer.could_improve(self, puzzle: Puzzle, items: [Item], score: Score) -> Bool {
  var excess_mb = items[0].rest_mb - (@free.sum() - @free[puzzle.leaving])
  var stranded = score.stranded
  if excess_mb > 0 {
    // What doesn't fit has to stay behind, and it takes the fewest services if they're the largest.
    sizes = items
      .filter_map(item => if puzzle.pieces[item.index].may_stay {
        puzzle.home.instances[item.index].memory_mb
      } else {
        none
      })
      .sorted()
    for _, size in reverse sizes {
      if excess_mb <= 0 { break }
      excess_mb -= size
      stranded += 1
    }
  }

  excess_mb <= 0 and Score(stranded, score.effort.plus(items[0].rest_effort)) < @score_to_beat()
}

// Returns true if these items have been tried with the same free memory, from a score that was no
// worse. Otherwise it records this try.
fn Packer.is_repeat(edit self, puzzle: Puzzle, items: [Item], score: Score) -> Bool {
  // Between two copies of a service, it also matters where the earlier one went.
  if puzzle.pieces[items[0].index].siblings.any(sibling => @hosts[sibling] is not none) {
    return false
  }

  key = (items.size, @free)
  if @reached.get(key) is some(earlier) and earlier <= score { return true }
  @reached[key] = score
  false
}

// What the packer has to place, hardest first, with the tables that let it rule out layouts early.
import ./budget { Budget }
import ./puzzle { Puzzle }
import ./score { Effort }
import ./sums { Sums }
import ./tradeoffs { Tradeoffs }

// The sets of stops that have all of `certain`, and whichever of `optional` can be spared as well.
pub data StopChoices { certain: List<Size> = [], optional: List<Size> = [] }

// An instance that the packer is allowed to move. `may_stay` is true if it may end on the machine
// that's leaving.
pub data Mover { index: Size, may_stay: Bool }

// An instance that may end on any of `choices`. `rest[n]` is what this instance and those after it
// would take if the machines that stay were one, once n of its service's copies have stopped.
pub data Item { index: Size, choices: List<Size>, is_optional: Bool, rest: List<Tradeoffs> = [] }

pub fn Item.may_stop(self, puzzle: Puzzle, stopped_copies: Int) -> Bool {
  @is_optional and stopped_copies < puzzle.stoppable_copies(@index)
}

// Any instance that isn't an item or a certain stop stays where it began.
pub type PackingList {
  pub readonly certain_stops: List<Size>,
  pub readonly items: List<Item>,
  pub readonly sums: Sums? = none,
}

// The budget bounds the size of the tables, but nothing is spent until the list is packed.
pub fn PackingList.new(
  puzzle: Puzzle,
  stops: StopChoices,
  movers: [Mover],
  budget: Budget,
) -> PackingList {
  var items = movable_items(puzzle, stops, movers)
  add_tradeoffs(puzzle, stops, edit items, budget)
  PackingList { certain_stops: stops.certain, items }
}

// Works out which amounts of room, up to `highest_mb`, the items can fill exactly. That's costly,
// but lets the packer find a layout that only just fits.
pub fn PackingList.add_sums(edit self, puzzle: Puzzle, highest_mb: Int, budget: Budget) {
  sizes = @items.map(item => Int(puzzle.home.instances[item.index].memory_mb))
  @sums = Sums(sizes, highest_mb, budget.limit)
}

// Returns how many tradeoffs and sums the list keeps.
pub fn PackingList.table_size(self) -> Int {
  @items.sum(item => item.rest.sum(tradeoffs => tradeoffs.count())) + (@sums?.count() else 0)
}

fn movable_items(puzzle: Puzzle, stops: StopChoices, movers: [Mover]) -> List<Item> {
  instances = puzzle.home.instances
  emptiest = puzzle.home.starting_layout(stops.certain + stops.optional)
  total_free_mb = puzzle.free_memory(emptiest).sum()
  var items = List<Item>()
  for mover in movers {
    index = mover.index
    if stops.certain.has(index) { continue }

    piece = puzzle.pieces[index]
    start = instances[index].host
    is_optional = emptiest[index] is none
    is_stuck = start == puzzle.leaving
      and surplus_hosts(puzzle, index) < 0
      and piece.siblings.all(sibling => emptiest[sibling] is not none)

    // Moves never change the total of free memory, so what needs more than that can never move.
    is_fixed = is_stuck or instances[index].memory_mb > total_free_mb or piece.hosts == [start]
    if is_fixed and not is_optional { continue }

    choices = piece.hosts.filter(host => host != puzzle.leaving or mover.may_stay)
    items.push(Item { index, choices, is_optional })
  }

  // Services with no choice go first, however small, or the rest would take the room that they
  // need. The name keeps a service's copies together, which `rest` and the packer rely on.
  items.sort_by(
    item => (
      surplus_hosts(puzzle, item.index) > 0,
      puzzle.pieces[item.index].hosts.size,
      -Int(instances[item.index].memory_mb),
      instances[item.index].service[..],
    )
  )

  items
}

// Fills in each item's `rest`, keeping no more tradeoffs in all than about the limit.
fn add_tradeoffs(puzzle: Puzzle, stops: StopChoices, edit items: List<Item>, budget: Budget) {
  instances = puzzle.home.instances
  lists = items.sum(item => puzzle.stoppable_copies(item.index) + 1)
  for at in reverse 0..items.size {
    index = items[at].index
    instance = instances[index]
    moving = if instance.host == puzzle.leaving { Effort.of_moving(instance) } else { Effort {} }
    for stopped in 0..=puzzle.stoppable_copies(index) {
      var rest =
        tradeoffs_after(puzzle, stops, items[at..], stopped).plus(instance.memory_mb, moving)
      if items[at].may_stop(puzzle, stopped) {
        without = tradeoffs_after(puzzle, stops, items[at..], stopped + 1)
          .plus(0, Effort.of_stopping(puzzle.home, [index]))
        rest = rest.merged(without, budget.limit.ceil_div(lists))
      }

      items[at].rest.push(rest)
    }
  }
}

// Returns the tradeoffs for the items after the first, once this many of its service's copies have
// stopped.
fn tradeoffs_after(puzzle: Puzzle, stops: StopChoices, items: [Item], stopped: Int) -> Tradeoffs {
  index = items[0].index
  if items.get(1) is some(next) and puzzle.pieces[index].siblings.has(next.index) {
    return next.rest[stopped]
  }

  later = match items.get(1) {
    some(next) => next.rest[puzzle.copies_among(stops.certain, next.index)]
    none => Tradeoffs()
  }

  // A service with too many copies for the machines can't avoid the cost of a stop.
  owes_a_stop =
    stopped == 0 and surplus_hosts(puzzle, index) < 0 and puzzle.stoppable_copies(index) > 0
  if owes_a_stop { later.plus(0, Effort.of_stopping(puzzle.home, [index])) } else { later }
}

// Returns how many more machines will be able to run the service than it has copies. That's at
// least -1, since each copy began on a machine of its own.
fn surplus_hosts(puzzle: Puzzle, index: Size) -> Int {
  piece = puzzle.pieces[index]
  piece.hosts.count(host => host != puzzle.leaving) - (piece.siblings.size + 1)
}

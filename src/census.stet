// Counts the instances of each kind on each machine, without saying which is where.
//
// Instances are of one kind if either can stand in for the other: they're copies of one service, or
// lone services with the same memory, data and hosts. Sixteen alike apps have 43 million layouts on
// three machines, but only 153 censuses.
import splitmix
import ./home { Layout, Move }
import ./puzzle { Puzzle }

// A place for one kind on one of its hosts. `instance` is the first of that kind.
pub data Slot { instance: Size, machine: Size }

// How many instances are in each slot.
pub type Census = List<Int>

// A move of any one instance. Both fields are positions of slots.
pub data Transfer { from: Size, to: Size }

// Updates a census's hash. Any transfers that lead to the same census give the same hash.
pub fn Transfer.applied_to(self, hash: u64) -> u64 {
  hash -% splitmix.mix(u64(@from)) +% splitmix.mix(u64(@to))
}

// A kind's slots are together, in the order of its hosts. `first` has where each instance's begin.
pub type Slots { pub readonly all: List<Slot>, first: List<Size> }

pub fn Slots.new(puzzle: Puzzle) -> Slots {
  var all = List<Slot>(), first = List<Size>()
  var kinds = Map<(Int, Int, List<Size>, Bool, Size?), Size>()
  for index, piece in puzzle.pieces {
    instance = puzzle.home.instances[index]
    first_copy = piece.siblings.first().map(sibling => min(sibling, index))
    kind = (Int(instance.memory_mb), Int(instance.data_mb), piece.hosts, piece.may_stay, first_copy)
    first.push(kinds.get_or_insert(kind, all.size))
    if first[index] == all.size {
      for machine in piece.hosts { all.push(Slot { instance: index, machine }) }
    }
  }

  Slots { all, first }
}

pub fn Slots.count(self, puzzle: Puzzle, layout: [Size?]) -> Census {
  var census = List.filled(@all.size, 0)
  for index, host in layout {
    machine = host else continue
    offset = puzzle.pieces[index].hosts.find(machine) else panic("an instance has its devices")
    census[@first[index] + offset] += 1
  }

  census
}

// The machine that's leaving is a destination too, since a service can wait there. Instances of up
// to `small_mb` only move off that one.
pub fn Slots.safe_transfers(
  self,
  puzzle: Puzzle,
  census: [Int],
  small_mb: Int? = none,
) -> List<Transfer> {
  instances = puzzle.home.instances
  var free = puzzle.home.machines.map(machine => Int(machine.memory_mb))
  for at, slot in @all {
    free[slot.machine] -= census[at] * instances[slot.instance].memory_mb
  }

  var transfers = List<Transfer>()
  for from, slot in @all {
    if census[from] == 0 { continue }
    is_small = small_mb is some(most_mb) and instances[slot.instance].memory_mb <= most_mb
    if is_small and slot.machine != puzzle.leaving { continue }

    piece = puzzle.pieces[slot.instance]
    for offset, machine in piece.hosts {
      to = @first[slot.instance] + offset
      has_room = instances[slot.instance].memory_mb <= free[machine]
      has_a_copy = census[to] > 0 and not piece.siblings.is_empty()
      if to != from and has_room and not has_a_copy { transfers.push(Transfer { from, to }) }
    }
  }

  transfers
}

// Chooses an instance to make the transfer, and moves it.
pub fn Slots.carry_out(self, transfer: Transfer, edit layout: Layout) -> Move {
  from = @all[transfer.from]
  to = @all[transfer.to]
  for index in from.instance..layout.size {
    if @first[index] == @first[from.instance] and layout[index] == from.machine {
      layout[index] = to.machine
      return Move { instance: index, from: from.machine, to: to.machine }
    }
  }

  panic("a transfer is from a slot that has an instance")
}

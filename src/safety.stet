// What it means for a list of moves to be safe. Only claims use these definitions.
//
// Step n is the time during which moves[n] is under way. The step after the last move is the home
// at rest.
import ./home { Home, Move }

// Returns the machine that an instance is on once these moves have finished.
pub spec fn host_after(home: Home, moves: [Move], index: Int) -> Int {
  last = moves.last() else return home.instances.get(index)?.host else 0
  if last.instance == index { last.to } else { host_after(home, moves[..moves.size - 1], index) }
}

// An instance in transit occupies both the machine that it's leaving and the one it's going to.
pub spec fn occupies(home: Home, moves: [Move], step: Int, index: Int, machine: Int) -> Bool {
  host_after(home, moves.first_items(step), index) == machine
    or (moves.get(step) is some(move) and move.instance == index and move.to == machine)
}

pub spec fn memory_of(home: Home, index: Int) -> Int {
  Int(home.instances.get(index)?.memory_mb else 0)
}

pub spec fn memory_used(home: Home, moves: [Move], step: Int, machine: Int) -> Int {
  range_list(0, home.instances.size).sum(index => if occupies(home, moves, step, index, machine) {
    memory_of(home, index)
  } else {
    0
  })
}

pub spec fn stays_within_memory(home: Home, moves: [Move], step: Int) -> Bool {
  every at, machine in home.machines { memory_used(home, moves, step, at) <= machine.memory_mb }
}

pub spec fn keeps_copies_apart(home: Home, moves: [Move], step: Int) -> Bool {
  every i, one in home.instances {
    every j, other in home.instances {
      every at in 0..home.machines.size {
        if i != j and one.service == other.service {
          not (occupies(home, moves, step, i, at) and occupies(home, moves, step, j, at))
        }
      }
    }
  }
}

pub spec fn respects_devices(home: Home, move: Move) -> Bool {
  home.instances.get(move.instance) is some(instance)
    and home.machines.get(move.to) is some(machine)
    and every device in instance.devices { machine.devices.has(device) }
}

// The move takes a real instance from where it is to a different, real machine.
pub spec fn is_possible(home: Home, earlier: [Move], move: Move) -> Bool {
  move.instance < home.instances.size
    and move.to < home.machines.size
    and move.from == host_after(home, earlier, move.instance)
    and move.from != move.to
}

pub spec fn is_safe_step(home: Home, moves: [Move], step: Int) -> Bool {
  stays_within_memory(home, moves, step)
    and keeps_copies_apart(home, moves, step)
    and if moves.get(step) is some(move) {
      is_possible(home, moves[..step], move) and respects_devices(home, move)
    }
}

// Every instance ends on a real machine, and none on this one.
pub spec fn empties(home: Home, moves: [Move], leaving: Int) -> Bool {
  every index in 0..home.instances.size {
    0 <= host_after(home, moves, index) < home.machines.size
      and host_after(home, moves, index) != leaving
  }
}

pub spec fn is_safe(home: Home, moves: [Move]) -> Bool {
  every step in 0..=moves.size { is_safe_step(home, moves, step) }
}

pub spec fn is_valid(home: Home, moves: [Move], leaving: Int) -> Bool {
  empties(home, moves, leaving) and is_safe(home, moves)
}

// The moves are safe, and leave these instances on the machine and no others. None is listed twice.
pub spec fn leaves_only(home: Home, moves: [Move], leaving: Int, left: [Size]) -> Bool {
  is_safe(home, moves)
    and left.map(index => Int(index)) == range_list(0, home.instances.size)
      .filter(index => host_after(home, moves, index) == leaving)
}

pub spec fn data_copied(home: Home, moves: [Move]) -> Int {
  moves.sum(move => Int(home.instances.get(move.instance)?.data_mb else 0))
}

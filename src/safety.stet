// What it means for a plan's stops and moves to be safe. Only claims use these definitions.
//
// Step n is the time during which moves[n] is under way. The step after the last move is the home
// at rest. `stops` are the instances that count as switched off. For one step, those are the stops
// that have been made by then. A whole plan is judged as if all of its stops came first.
import ./home { Home, Move }

// Returns the machine that an instance is on once these moves have finished.
pub spec fn host_after(home: Home, moves: [Move], index: Int) -> Int {
  last = moves.last() else return home.instances.get(index)?.host else 0
  if last.instance == index { last.to } else { host_after(home, moves[..moves.size - 1], index) }
}

// An instance in transit occupies both the machine that it's leaving and the one it's going to. A
// stopped one occupies none.
pub spec fn occupies(
  home: Home,
  stops: [Size],
  moves: [Move],
  step: Int,
  index: Int,
  machine: Int,
) -> Bool {
  not stops.has(index)
    and (host_after(home, moves.first_items(step), index) == machine
      or (moves.get(step) is some(move) and move.instance == index and move.to == machine))
}

pub spec fn memory_of(home: Home, index: Int) -> Int {
  Int(home.instances.get(index)?.memory_mb else 0)
}

pub spec fn memory_used(home: Home, stops: [Size], moves: [Move], step: Int, machine: Int) -> Int {
  range_list(0, home.instances.size)
    .sum(index => if occupies(home, stops, moves, step, index, machine) {
      memory_of(home, index)
    } else {
      0
    })
}

pub spec fn stays_within_memory(home: Home, stops: [Size], moves: [Move], step: Int) -> Bool {
  every at, machine in home.machines {
    memory_used(home, stops, moves, step, at) <= machine.memory_mb
  }
}

pub spec fn keeps_copies_apart(home: Home, stops: [Size], moves: [Move], step: Int) -> Bool {
  every i, one in home.instances {
    every j, other in home.instances {
      every at in 0..home.machines.size {
        if i != j and one.service == other.service {
          not (occupies(home, stops, moves, step, i, at)
            and occupies(home, stops, moves, step, j, at))
        }
      }
    }
  }
}

pub spec fn respects_devices(home: Home, move: Move) -> Bool {
  home.instances.get(move.instance) is some(instance)
    and home.machines.get(move.to) is some(machine)
    and every device in instance.devices { machine.devices.has(device) }
}

// The move takes a running instance from where it is to a different, real machine.
pub spec fn is_possible(home: Home, stops: [Size], earlier: [Move], move: Move) -> Bool {
  move.instance < home.instances.size
    and not stops.has(move.instance)
    and move.to < home.machines.size
    and move.from == host_after(home, earlier, move.instance)
    and move.from != move.to
}

pub spec fn is_safe_step(home: Home, stops: [Size], moves: [Move], step: Int) -> Bool {
  stays_within_memory(home, stops, moves, step)
    and keeps_copies_apart(home, stops, moves, step)
    and if moves.get(step) is some(move) {
      is_possible(home, stops, moves[..step], move) and respects_devices(home, move)
    }
}

// Every instance that isn't stopped ends on a real machine, and none on this one.
pub spec fn empties(home: Home, stops: [Size], moves: [Move], leaving: Int) -> Bool {
  every index in 0..home.instances.size {
    if not stops.has(index) {
      0 <= host_after(home, moves, index) < home.machines.size
        and host_after(home, moves, index) != leaving
    }
  }
}

pub spec fn running_copies(home: Home, stops: [Size], service: Str) -> Int {
  range_list(0, home.instances.size)
    .count(index => home.instances[index].service == service and not stops.has(index))
}

// The instance has a cost, and enough of its service's copies keep running after these stops.
pub spec fn can_spare(home: Home, stops: [Size], index: Int) -> Bool {
  home.instances.get(index) is some(instance)
    and instance.stop_cost is not none
    and running_copies(home, stops, instance.service) >= instance.min_copies
}

// The stops are in the file's order, with none twice, and each can be spared.
pub spec fn may_stop(home: Home, stops: [Size]) -> Bool {
  every at, index in stops {
    can_spare(home, stops, index) and (at == 0 or stops[at - 1] < index)
  }
}

pub spec fn is_safe(home: Home, stops: [Size], moves: [Move]) -> Bool {
  may_stop(home, stops) and every step in 0..=moves.size { is_safe_step(home, stops, moves, step) }
}

pub spec fn is_valid(home: Home, stops: [Size], moves: [Move], leaving: Int) -> Bool {
  empties(home, stops, moves, leaving) and is_safe(home, stops, moves)
}

// The steps are safe, and leave these instances on the machine and no others. None is listed twice.
pub spec fn leaves_only(
  home: Home,
  stops: [Size],
  moves: [Move],
  leaving: Int,
  left: [Size],
) -> Bool {
  is_safe(home, stops, moves)
    and left.map(index => Int(index)) == range_list(0, home.instances.size)
      .filter(index => not stops.has(index) and host_after(home, moves, index) == leaving)
}

pub spec fn cost_of_stops(home: Home, stops: [Size]) -> Int {
  stops.sum(index => Int(home.instances.get(index)?.stop_cost else 0))
}

pub spec fn data_copied(home: Home, moves: [Move]) -> Int {
  moves.sum(move => Int(home.instances.get(move.instance)?.data_mb else 0))
}

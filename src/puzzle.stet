// The facts about a home that a search needs, worked out once.
part proofs/puzzle

import ./home { Home, Instance, Move, equipped, has_devices, residents }
import ./old_placer { OldPlacer }
import ./safety

// `hosts` are the machines that pass the device filter. `siblings` are the service's other copies.
// `may_stay` is true if the service began on the machine that's leaving, since no other service
// should be reported as stranded there.
pub data Piece { hosts: List<Size>, siblings: List<Size>, may_stay: Bool }

// There's a piece for each of the home's instances.
pub type Puzzle {
  pub readonly home: Home,
  pub readonly leaving: Size,
  pub readonly pieces: List<Piece>,
}
  claim @pieces.size == @home.instances.size
  claim every index, piece in @pieces { describes(piece, @home, index) }

spec fn describes(piece: Piece, home: Home, index: Int) -> Bool {
  home.instances.get(index) is some(instance)
    and piece.hosts.map(host => Int(host)) == equipped(home.machines, instance.devices)
    and piece.siblings.map(at => Int(at)) == other_copies(home, index, home.instances.size)
}

// Returns the positions of the same service's other instances, among the first `count`.
spec fn other_copies(home: Home, index: Int, count: Int) -> [Int] {
  range_list(0, count).filter(
    at => at != index and home.instances.get(at)?.service == home.instances.get(index)?.service
  )
}

pub fn Puzzle.new(home: Home, leaving: Size) -> Puzzle {
  claim result.home == home and result.leaving == leaving

  var pieces = List<Piece>()
  for index, instance in home.instances {
    var siblings = List<Size>(), may_stay = false
    for at, other in home.instances {
      invariant siblings.map(sibling => Int(sibling)) == other_copies(home, index, at)

      if other.service != instance.service { continue }
      if at != index { siblings.push(at) }
      if other.host == leaving { may_stay = true }
    }

    pieces.push(Piece {
      hosts: OldPlacer.filter(home.machines, instance.devices),
      siblings,
      may_stay,
    })
  }

  Puzzle { home, leaving, pieces }
}

// Returns each machine's unused memory.
pub fn Puzzle.free_memory(self, layout: [Size?]) -> List<Int> {
  var free = @home.machines.map(machine => Int(machine.memory_mb))
  for index, host in layout {
    if host is some(at) { free[at] -= @home.instances[index].memory_mb }
  }

  free
}

// Returns the instances that are on the machine that's leaving.
pub fn Puzzle.stranded(self, layout: [Size?]) -> List<Size> { residents(layout, @leaving) }

// Why an instance might be stranded. The first two are certain, whatever else is moved.
pub type Obstacle = no_device | too_few_machines | no_room

pub fn Puzzle.obstacle(self, index: Size) -> Obstacle {
  require index < @home.instances.size
  spec devices = @home.instances[index].devices
  claim (result is :no_device)
    == (must_run(@home, index) > 0
      and not devices.is_empty()
      and every at, machine in @home.machines {
        at == @leaving or not has_devices(machine, devices)
      })

  claim (result is :no_room) == has_enough_machines(@home, @leaving, index)
  claim if result is not :no_room {
    every stops: [Size], moves: [Move] { not safety.is_valid(@home, stops, moves, @leaving) }
  } by {
    prove every stops: [Size], moves: [Move] {
      if safety.is_valid(@home, stops, moves, @leaving) {
        has_enough_machines(@home, @leaving, index)
      }
    } by {
      plan_needs_enough_machines(@home, @leaving, index, stops, moves)
    }
  }

  piece = @pieces[index]
  others = piece.hosts.count(host => host != @leaving)

  // This step makes the proof of the first claim quicker.
  prove if others == 0 {
    every host in equipped(@home.machines, devices) { host == @leaving }
  }

  if others >= @copies_needed(index) { return :no_room }
  if others == 0 and not @home.instances[index].devices.is_empty() { return :no_device }
  :too_few_machines
}

// Returns how many copies of the instance's service must keep running.
fn Puzzle.copies_needed(self, index: Size) -> Int {
  instance = @home.instances[index]
  if instance.stop_cost is none { 1 + @pieces[index].siblings.size } else { instance.min_copies }
}

// Returns how many copies of the instance's service may stop.
pub fn Puzzle.stoppable_copies(self, index: Size) -> Int {
  1 + @pieces[index].siblings.size - @copies_needed(index)
}

// Returns how many other copies of the instance's service are among these.
pub fn Puzzle.copies_among(self, instances: [Size], index: Size) -> Int {
  @pieces[index].siblings.count(sibling => instances.has(sibling))
}

// The machines that stay and have the instance's devices.
spec fn destinations(home: Home, leaving: Int, index: Int) -> [Int] {
  instance = home.instances.get(index) else return []
  equipped(home.machines, instance.devices).filter(at => at != leaving)
}

// How many copies of the instance's service no plan may stop.
spec fn must_run(home: Home, index: Int) -> Int {
  if home.instances.get(index) is some(instance) and instance.stop_cost is not none {
    instance.min_copies
  } else {
    1 + other_copies(home, index, home.instances.size).size
  }
}

// There's a destination for each copy that must keep running.
spec fn has_enough_machines(home: Home, leaving: Int, index: Int) -> Bool {
  destinations(home, leaving, index).size >= must_run(home, index)
}

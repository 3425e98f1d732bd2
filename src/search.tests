import ./drawn { Job }
import ./home { Home, Instance }
import ./replay
import ./samples { instance, machines, move, plenty, spare }
import ./tally { Tally }

fn empty_first(start: Home) -> Findings { find_moves(Puzzle(start, 0), plenty) }

test "a machine with nothing on it needs no moves" {
  found = empty_first(Home.new(machines([4, 4, 4]), [instance("x", 1, 1)]))
  expect found.moves.is_empty() and found.stranded.is_empty() and found.is_best()
}

test "the service with less data steps aside to make room" {
  start = Home.new(machines([4, 4, 4]), [
    instance("big", 4, 0),
    instance("heavy", 2, 1, 900),
    instance("light", 2, 2, 5),
  ])

  expect empty_first(start).moves == [move(2, 2, 1), move(0, 0, 2)]
}

// Only b has the device that x needs, and y and z have to trade places before x fits there.
fn needs_a_detour() -> Home {
  var three = machines([5, 5, 4])
  three[0].devices = ["zigbee"]
  three[1].devices = ["zigbee"]
  Home.new(three, [instance("x", 2, 0, device: "zigbee"), instance("y", 4, 1), instance("z", 3, 2)])
}

test "a service waits on the machine that's being emptied" {
  found = empty_first(needs_a_detour())
  expect found.moves[..2] == [move(2, 2, 0), move(1, 1, 2)] and found.moves.size == 4
}

test "a layout that fits but can't be reached is no plan" {
  var three = copy needs_a_detour().machines
  three[0].memory_mb = 4
  found = empty_first(Home.new(three, needs_a_detour().instances))
  expect found.stranded == [0] and found.is_best()
}

test "a search that reaches its limit says so" {
  found = find_moves(Puzzle(needs_a_detour(), 0), 1)
  expect found.stranded == [0] and not found.is_best()
}

test "the room that a stop makes is used, and the stop is paid for" {
  start = Home.new(machines([4, 4]), [
    instance("wiki", 3, 0, 700),
    spare(instance("dns", 1, 0), 2, 1),
    spare(instance("dns", 1, 1), 2, 1),
    spare(instance("games", 3, 1), 9),
  ])

  var budget = Budget(plenty)
  found = find_moves_after(Puzzle(start, 0), [2, 3], Score.worst(), edit budget)
  expect replay.replay(start, 0, found.stops, found.moves).stops == [2, 3]
  expect found.score == Score(0, Effort { stop_cost: 11, data_mb: 701, steps: 4 })
  expect found.is_best()
}

test "a search that can't beat its bar says no more than that" {
  var budget = Budget(plenty)
  bar = Score(0, Effort { data_mb: 3, steps: 9 })
  expect find_moves_after(Puzzle(needs_a_detour(), 0), [], bar, edit budget).floor == bar
}

// Returns what was found, once it has been compared with the model.
fn compare_with_model(job: Job) -> Findings {
  found = find_moves(Puzzle(job.home, job.leaving), plenty)
  truth = job.best_score()
  expect found.is_best()
  expect found.score == truth and found.stranded.size == truth.stranded
  if found.stranded.is_empty() {
    expect replay.replay(job.home, job.leaving, [], found.moves).data_mb == truth.effort.data_mb
  }

  found
}

// Few drawn homes are like the next three.

test "if memory is short, the one large service is listed and not the small ones too" {
  start =
    Home.new(machines([14, 2]), [instance("x", 1, 0), instance("y", 1, 0), instance("z", 5, 0)])
  expect compare_with_model(Job { home: start, leaving: 0 }).stranded == [2]
}

test "a service from another machine isn't listed, though it could be the one left" {
  // Either photos or a copy of dns could be the only one left on a.
  var four = machines([21, 8, 17, 10])
  for at in 1..3 { four[at].devices = ["disks"] }
  start = Home.new(four, [
    instance("dns", 3, 0),
    instance("dns", 3, 2),
    instance("dns", 3, 3),
    instance("mail", 5, 0),
    instance("mail", 5, 3),
    instance("backup", 8, 1, device: "disks"),
    instance("photos", 10, 2),
  ])

  found = compare_with_model(Job { home: start, leaving: 0 })
  expect found.stranded.map(index => start.instances[index].service) == ["dns"]
}

test "services with no data aren't moved more often than they have to be" {
  start = Home.new(machines([16, 27, 12]), [
    instance("t", 6, 0, 0),
    instance("u", 5, 1, 49),
    instance("v", 4, 2, 0),
    instance("w", 4, 0, 0),
    instance("x", 11, 1, 12),
    instance("y", 4, 0, 0),
    instance("z", 9, 1, 80),
  ])

  expect compare_with_model(Job { home: start, leaving: 2 }).stranded.is_empty()
}

test "it agrees with the model on any small home" (seed: u64) {
  _ = compare_with_model(drawn.tight_job(seed))
  _ = compare_with_model(drawn.varied_job(seed))
}

test "it agrees with the model on homes that include detours and dead ends" {
  set_time_limit(120s)
  var detours = 0, dead_ends = 0
  for seed in 0..1500 {
    found = compare_with_model(drawn.tight_job(u64(seed)))
    if Set.of(found.moves.map(step => step.instance)).size < found.moves.size { detours += 1 }
    if not found.stranded.is_empty() { dead_ends += 1 }
  }

  expect detours >= 20
  expect dead_ends >= 100
}

test "it agrees with the model whichever machine leaves, with several devices and copies" {
  set_time_limit(120s)
  var kinds = Tally()
  for seed in 0..1500 {
    job = drawn.varied_job(u64(seed))
    found = compare_with_model(job)
    kinds.add("machine {job.leaving}")
    if not found.stranded.is_empty() {
      kinds.add("dead end")
      continue
    }

    moved = Set.of(found.moves.map(step => step.instance)).map(index => job.home.instances[index])
    if moved.size < found.moves.size { kinds.add("detour") }
    if moved.any(one => one.devices.size >= 2) { kinds.add("several devices") }
    if moved.any(one => job.home.instances.count(other => other.service == one.service) >= 2) {
      kinds.add("several copies")
    }
  }

  kinds.expect_at_least(20, [
    "machine 0", "machine 3", "dead end", "detour", "several devices", "several copies",
  ])
}

test "a search that's cut short claims no more than is true" {
  set_time_limit(120s)
  for seed in 0..300 {
    job = drawn.tight_job(u64(seed))
    truth = job.best_score()
    for limit in [1, 3, 10, 30, 100] {
      found = find_moves(Puzzle(job.home, job.leaving), limit)
      expect found.floor <= truth <= found.score
    }
  }
}

test "thirty small services don't hide a detour" {
  var three = copy needs_a_detour().machines, instances = copy needs_a_detour().instances
  for edit machine in three { machine.memory_mb = machine.memory_mb * 1000 + 10 }
  three[2].memory_mb += 10
  for edit large in instances {
    large.memory_mb *= 1000
    large.data_mb = 5000
  }

  for number in 0..30 { instances.push(instance("small{number}", 1, number % 3)) }
  found = empty_first(Home.new(three, instances))
  expect found.score == Score(0, Effort { data_mb: 4 * 5000 + 10, steps: 4 + 10 })
}

test "larger services don't take the room that small ones with two copies need" {
  // Each pair has to end on b and c, and those would have 2,393 MB to spare.
  var instances: List<Instance> = [instance("wiki", 9000, 1), instance("photos", 4000, 2)]
  for number in 0..10 {
    instances.push(instance("app{number}", u32(500 + number * number), 0))
  }

  for number in 0..30 {
    for host in [0, 2] {
      instances.push(instance("pair{number}", u32(100 + 7 * number), host))
    }
  }

  found = empty_first(Home.new(machines([16_384, 16_384, 16_384]), instances))
  expect found.score == Score(0, Effort { data_mb: 40, steps: 40 })
  expect found.is_best()
}

test "a household of three machines that has a plan gets one, and the matter is settled" {
  set_time_limit(120s)
  for seed in 0..200 {
    known = drawn.household_job(u64(seed))
    found = find_moves(Puzzle(known.job.home, known.job.leaving), plenty)
    expect replay.replay(known.job.home, known.job.leaving, [], found.moves).data_mb
      <= known.data_mb
    expect found.is_best()
  }
}

test "a home that's gigabytes short of memory is known to have no plan" {
  // The other four machines have 10,800 MB free between them, and a's services need 13,487 MB.
  var five = machines([0, 2700, 2700, 2700, 2700]), instances = List<Instance>()
  for number in 0..150 {
    one = instance("s{number}", u32(100 + number * number % 997), number % 5)
    five[one.host].memory_mb += one.memory_mb
    instances.push(one)
  }

  expect empty_first(Home.new(five, instances)).is_impossible()
}

import tasks
import ./budget { default_limit }
import ./drawn { Job }
import ./home { Home, Instance, Machine }
import ./replay
import ./samples { instance, machines, plenty, spare }
import ./tally { Tally }

fn small_jobs(seed: u64) -> List<Job> {
  [drawn.tight_job(seed), drawn.varied_job(seed)].map(job => drawn.with_spares(job, seed))
}

// Returns what's found with plenty of time, once it and what's found with less have been compared
// with the model.
fn compare_with_model(job: Job) -> Findings {
  truth = job.best_score()
  puzzle = Puzzle(job.home, job.leaving)
  for limit in [1, 3, 10, 30, 100, 300] {
    hurried = find_steps(puzzle, limit)
    expect hurried.floor <= truth <= hurried.score and replayed(job, hurried) == hurried.score
  }

  found = find_steps(puzzle, plenty)
  expect found.is_best() and found.score == truth and replayed(job, found) == truth
  found
}

fn replayed(job: Job, found: Findings) -> Score {
  plan = replay.replay(job.home, job.leaving, found.stops, found.moves) catch :left_behind(left) {
    return Score(left.size, Effort {})
  }

  Score(0, Effort {
    stop_cost: plan.stop_cost,
    data_mb: plan.data_mb,
    steps: plan.stops.size + plan.moves.size,
  })
}

test "it agrees with the model on any small home" (seed: u64) {
  for job in small_jobs(seed) { _ = compare_with_model(job) }
}

test "it agrees with the model on homes that need each kind of stop" {
  set_time_limit(120s)
  var kinds = Tally()
  for seed in 0..1500 {
    for job in small_jobs(u64(seed)) {
      found = compare_with_model(job)
      stopped = found.stops.map(index => job.home.instances[index])
      if stopped.is_empty() { continue }
      if not found.stranded.is_empty() {
        kinds.add("dead end")
        continue
      }

      if stopped.size >= 2 { kinds.add("several") }
      if stopped.any(one => one.host != job.leaving) { kinds.add("elsewhere") }
      if stopped.any(one => one.min_copies > 0) { kinds.add("some copies") }
      if Set.of(found.moves.map(step => step.instance)).size < found.moves.size {
        kinds.add("detour")
      }
    }
  }

  kinds.expect_at_least(5, ["dead end", "several", "elsewhere", "some copies", "detour"])
}

test "it agrees with the model on homes with alike services, which may differ in their stops" {
  set_time_limit(120s)
  for seed in 0..1000 {
    alike = drawn.with_alike_services(drawn.tight_job(u64(seed)), u64(seed))
    for job in [alike, drawn.with_spares(alike, u64(seed))] {
      for index in compare_with_model(job).stranded {
        name = job.home.instances[index].service
        expect job.home.instances.any(one => one.service == name and one.host == job.leaving)
      }
    }
  }
}

// A layout with no stops fits, but y and z can't trade places to reach it.
fn deadlocked(small_services: Int) -> Home {
  var three = machines([4010, 5010, 4020])
  for at in 0..2 { three[at].devices = ["zigbee"] }
  var instances: List<Instance> = [
    instance("x", 2000, 0, device: "zigbee"),
    spare(instance("y", 4000, 1), 900),
    spare(instance("z", 3000, 2), 500),
  ]

  for number in 0..small_services {
    instances.push(spare(instance("small{number}", 1, number % 3), 1))
  }

  Home.new(three, instances)
}

test "a stop is made where everything would fit, but can't get there" {
  found = find_steps(Puzzle(deadlocked(3), 0), plenty)
  expect found.stops == [2] and found.is_best()
}

test "a search that can't rule out cheaper stops still drops the needless ones" {
  found = find_steps(Puzzle(deadlocked(30), 0), default_limit / 20)
  expect found.stops == [2] and found.stranded.is_empty() and not found.is_best()
}

test "a home of 40 services that needs a third more memory than will be left is usually settled" {
  set_time_limit(120s)
  var plans = 0, without_room = 0, cut_short = 0
  for seed in 0..800 {
    job = drawn.overfull_job(u64(seed))
    puzzle = Puzzle(job.home, job.leaving)
    found = find_steps(puzzle, default_limit)
    expect replayed(job, found) == found.score and found.score.stranded == found.floor.stranded
    expect Effort { ..found.score.effort, steps: 0 } == Effort { ..found.floor.effort, steps: 0 }
    if not found.is_best() { cut_short += 1 }
    if found.stranded.is_empty() { plans += 1 }
    if found.stranded.any(index => puzzle.obstacle(index) is :no_room) { without_room += 1 }
  }

  // Most of the rest have a service that must run, and has no machine to go to.
  expect plans >= 100 and without_room < plans

  // In one, the search reaches its limit before it can rule out a plan with fewer steps.
  expect cut_short <= 1
}

// The limit is low, since many of these searches use it up.
fn expect_moves_alone(job: Job) {
  spared = Home.new(job.home.machines, job.home.instances.map(one => spare(one, 1)))
  for start in [job.home, spared] {
    found = find_steps(Puzzle(start, job.leaving), default_limit / 20)
    expect found.stops.is_empty() and found.stranded.is_empty()
    expect replayed(Job { ..job, home: start }, found) == found.score
  }
}

test "if a shift makes room for direct moves, there's a plan that stops nothing" {
  set_time_limit(120s)
  for seed in 0..400 { expect_moves_alone(drawn.shiftable_job(u64(seed))) }
}

test "a shift is found even if it has to be exact to the megabyte" {
  set_time_limit(120s)
  for seed in 0..40 { expect_moves_alone(drawn.exact_shift_job(u64(seed))) }
}

test "an exact shift is found beside a stop that's needed, or a machine that's no use" {
  set_time_limit(120s)
  for seed in 0..20 {
    exact = drawn.exact_shift_job(u64(seed)).home
    nearly_full = Machine { name: "d", memory_mb: 31, devices: [] }
    expect_moves_alone(Job {
      home: Home.new(exact.machines + [nearly_full], exact.instances),
      leaving: 0,
    })

    var three = copy exact.machines
    three[0].devices = ["tuner"]
    instances = [instance("tv", 0, 0, device: "tuner")] + exact.instances
    spared = instances.map(one => if one.host == 0 { spare(one, 1) } else { one })
    found = find_steps(Puzzle(Home.new(three, spared), 0), default_limit / 20)
    expect found.stops == [0] and found.stranded.is_empty()
  }
}

test "two dozen alike apps that needn't move don't hide the best answer" {
  set_time_limit(120s)
  for seed in 0..400 {
    job = drawn.with_spares(drawn.tight_job(u64(seed)), u64(seed))
    if job.home.machines.size > 3 { continue }
    found = find_steps(Puzzle(drawn.with_idle_apps(job, 24).home, job.leaving), default_limit)
    expect found.is_best() and found.score == job.best_score()
  }
}

// README.md allows 650 MB for 100 services and 1.5 GB for 1,000, at the default limit.
test "memory is in proportion to the limit, whatever the home" {
  set_time_limit(480s)
  seed = u64(each(0..60))
  plain = drawn.sprawling_job(seed)
  memory = if plain.home.instances.size <= 100 { 650_000_000 / 50 } else { 1_500_000_000 / 50 }
  for job in [plain, drawn.with_spares(plain, seed)] {
    puzzle = Puzzle(job.home, job.leaving)
    found =
      tasks.isolated(limits: tasks.Limits { memory }, () => find_steps(puzzle, default_limit / 50))
    expect replayed(job, found) == found.score
  }
}

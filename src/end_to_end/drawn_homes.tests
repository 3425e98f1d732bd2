// Runs the command on drawn homes, and makes sure that they lead to each kind of answer.
import server/scenarios
import /src/budget { Limit, default_limit }
import /src/drawn { Job }
import /src/home { Home, Instance, Machine }
import /src/main { run_job, with_tool }
import /src/puzzle { Puzzle }
import /src/reader { Printout }
import /src/stopping
import ./checks { check_job, check_late_stops }

test "what's printed is true of any small home" (seed: u64, limit: Limit) with scenarios {
  with_tool(() => {
    plain = drawn.varied_job(seed)
    for job in [plain, drawn.with_spares(plain, seed)] {
      _ = check_job(job)
      _ = check_job(job, limit)
    }
  })
}

test "what's printed is true of homes that have each kind of answer" with scenarios {
  set_time_limit(120s)
  var printouts = List<Printout>()
  with_tool(() => for seed in 0..600 { printouts.push(check_job(drawn.varied_job(u64(seed)))) })

  expect printouts.count(one => one.rows.any(row => row.get(4) == "temporary")) >= 10
  expect printouts.count(one => one.exit_code == 1 and one.rows.size >= 2) >= 10
  for words in ["no other machine has", "gpu and", "each copy needs", "couldn't make room"] {
    expect printouts.count(one => one.rows.any(row => row[1].contains(words))) >= 10
  }

  for words in ["copying", "couldn't place", "which would need"] {
    expect printouts.count(one => one.old_placer.contains(words)) >= 10
  }
}

// Returns each limit that gives the search other findings than the one below it, as far as the
// first that settles the matter.
fn turning_points(job: Job) -> List<Limit> {
  puzzle = Puzzle(job.home, job.leaving)
  var limits: List<Limit> = [1], limit = 1, last = stopping.find_steps(puzzle, 1)
  while not last.is_best() and limit < 100 {
    limit += 1
    found = stopping.find_steps(puzzle, limit)
    if found != last { limits.push(limit) }
    last = found
  }

  limits
}

test "what's printed is true wherever the limit stops the search" with scenarios {
  set_time_limit(120s)
  var printouts = List<Printout>()
  with_tool(
    () => for seed in 0..600 {
      job = drawn.varied_job(u64(seed))
      for limit in turning_points(job) { printouts.push(check_job(job, limit)) }
    }
  )

  for exit_code in [0, 1, 4] {
    expect printouts.count(one => one.exit_code == exit_code and one.mentions_limit()) >= 10
  }

  for planner in ["the old placer's plan", "the search's plan"] {
    expect printouts.count(one => one.heading.contains(planner) and one.mentions_limit()) >= 10
  }
}

test "what's printed is true of homes with services to spare, at any limit" with scenarios {
  set_time_limit(120s)
  var printouts = List<Printout>()
  with_tool(
    () => for seed in 0..600 {
      job = drawn.with_spares(drawn.varied_job(u64(seed)), u64(seed))
      printouts.push(check_job(job))
      for limit in turning_points(job) { printouts.push(check_job(job, limit)) }
    }
  )

  for is_cut_short in [false, true] {
    alike = printouts.filter(one => one.mentions_limit() == is_cut_short)
    for words in ["1 stop,", "2 stops,", "and 0 moves", "and 2 moves", "couldn't place"] {
      expect alike.count(one => one.search.contains(words)) >= 5
    }
  }

  for words in ["no other machine has", "each copy needs", "couldn't make room"] {
    expect printouts.count(one => one.rows.any(row => row[1].contains(words))) >= 10
  }
}

test "saying what can be spared changes nothing in a plan, at any limit" with scenarios {
  set_time_limit(120s)
  var plans = List<Printout>()
  with_tool(
    () => for seed in 0..1500 {
      job = drawn.varied_job(u64(seed))
      spared = drawn.with_spares(job, u64(seed))
      plain = Job { ..job, home: Home.new(spared.home.machines, job.home.instances) }
      for limit in turning_points(plain) + [default_limit] {
        printout = run_job(plain, limit)
        if printout.exit_code != 0 { continue }
        expect run_job(spared, limit) == printout
        plans.push(printout)
      }
    }
  )

  for planner in ["the old placer's plan", "the search's plan"] {
    expect plans.count(one => one.heading.contains(planner) and one.mentions_limit()) >= 10
  }
}

test "listing devices again changes nothing that's printed" with scenarios {
  var printouts = List<Printout>()
  with_tool(
    () => for seed in 0..300 {
      job = drawn.with_spares(drawn.varied_job(u64(seed)), u64(seed))
      machines = job.home.machines.map(one => Machine { ..one, devices: twice(one.devices) })
      instances = job.home.instances.map(one => Instance { ..one, devices: twice(one.devices) })
      printout = run_job(job, none)
      expect run_job(Job { ..job, home: Home.new(machines, instances) }, none) == printout
      printouts.push(printout)
    }
  )

  for words in ["no other machine has", " and ", " -> "] {
    expect printouts.count(one => one.rows.any(row => row.any(cell => cell.contains(words)))) >= 5
  }
}

// The repeats are in another order, so it matters which of them counts.
fn twice(devices: List<Text>) -> List<Text> { devices + devices.reversed() }

// Returns s for a stop, m for a move or t for a temporary one.
fn initial(row: List<Text>) -> Text {
  if row.size == 3 { "s" } else if row.size == 4 { "m" } else { "t" }
}

test "--late-stops only puts off the stops, at any limit" with scenarios {
  set_time_limit(120s)
  var printouts = List<Printout>()
  with_tool(() => {
    for seed in 0..600 {
      job = drawn.with_spares(drawn.varied_job(u64(seed)), u64(seed))
      for limit in turning_points(job) + [default_limit] {
        printouts.push(check_late_stops(job, limit))
      }
    }

    for seed in 0..100 {
      printouts.push(check_late_stops(drawn.overfull_job(u64(seed)), none))
    }
  })

  for exit_code in [0, 1, 4] {
    expect printouts.count(one => one.exit_code == exit_code and one.mentions_limit()) >= 5
  }

  shapes = printouts.filter(one => one.exit_code == 0).map(plan => plan.rows.map(initial).join(""))
  for part in ["ssm", "msm"] { expect shapes.count(shape => shape.contains(part)) >= 5 }
  expect shapes.count(shape => shape.ends_with("ms")) >= 5
  expect shapes.any(shape => shape.contains("t") and shape.ends_with("s"))
}

test "a larger home that's known to have a plan gets one, which copies no more" with scenarios {
  set_time_limit(120s)
  var long_plans = 0, detours = 0, cut_short = 0
  with_tool(
    () => for seed in 0..400 {
      known = drawn.solvable_job(u64(seed))
      printout = run_job(known.job, none)
      expect printout.exit_code == 0
      expect reader.follow(known.job, printout.rows).data_mb <= known.data_mb
      if printout.mentions_limit() { cut_short += 1 }
      if printout.rows.size >= 10 { long_plans += 1 }
      if printout.rows.any(row => row.get(4) == "temporary") { detours += 1 }
    }
  )

  expect long_plans >= 5 and detours >= 3

  // One is so tight that the search reaches its limit before it can rule out a cheaper plan.
  expect cut_short <= 1
}

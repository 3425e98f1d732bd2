// Checks all that the command prints about a drawn home, against the model.
import /src/budget { Limit, default_limit }
import /src/drawn { Job }
import /src/findings { Findings }
import /src/home { Move }
import /src/main { run_job }
import /src/model
import /src/old_placer { OldPlacer }
import /src/puzzle { Puzzle }
import /src/reader { Followed, Printout }
import /src/search
import /src/stopping

// Runs the command on a drawn home, and checks all that it prints. Whatever it doesn't put down to
// the limit has to be the model's answer.
pub fn check_job(job: Job, limit: Limit? = none) -> Printout {
  printout = run_job(job, limit)
  proposal = OldPlacer.drain(job.home.machines, job.home.instances, job.leaving)
  expect printout.old_placer == reader.verdict_on(job, proposal)

  puzzle = Puzzle(job.home, job.leaving)
  found = if has_valid_old_plan(printout) {
    search.find_moves(puzzle, limit else default_limit)
  } else {
    stopping.find_steps(puzzle, limit else default_limit)
  }

  expect printout.mentions_limit() == not found.is_best()
  if limit is none { expect not printout.mentions_limit() }

  if printout.exit_code == 0 {
    check_plan(job, printout, found, proposal.moves)
  } else if found.is_impossible() {
    check_impossible(job, printout)
  } else {
    check_gave_up(job, printout)
  }

  printout
}

fn has_valid_old_plan(printout: Printout) -> Bool { printout.old_placer.contains(", copying ") }

fn check_plan(job: Job, printout: Printout, found: Findings, old_moves: [Move]) {
  followed = follow_steps(job, printout, found, old_moves)
  if has_valid_old_plan(printout) {
    expect followed.stops.is_empty()
    expect followed.data_mb <= old_moves.sum(move => Int(job.home.instances[move.instance].data_mb))
  }

  if not printout.mentions_limit() {
    optimum = model.optimum(job.home, job.leaving)
    expect printout.footer == ""
    expect (followed.stop_cost, followed.data_mb, printout.rows.size)
      == (optimum.stop_cost, optimum.data_mb, optimum.steps)
  } else if followed.stops.is_empty() {
    expect printout.footer == "The search reached its limit, so a cheaper plan may exist."
  } else {
    expect printout.footer
      == "The search reached its limit, so a plan that stops less or copies less may exist."
  }
}

// Follows the printed steps, and checks that they're those of the planner that's named.
fn follow_steps(job: Job, printout: Printout, found: Findings, old_moves: [Move]) -> Followed {
  followed = reader.follow(job, printout.rows)
  name = job.leaving_name()
  if printout.heading == "To empty {name}, follow the old placer's plan, one move at a time:" {
    expect followed.moves == old_moves and printout.old_placer == followed.summary()
    return followed
  }

  expect followed.stops == found.stops and followed.moves == found.moves
  expect printout.search == followed.summary()
  expect printout.heading
    == if not followed.stops.is_empty() {
      "To empty {name}, follow the search's plan, one step at a time:"
    } else if followed.moves.is_empty() {
      "Nothing runs on {name}. It can be unplugged now."
    } else {
      "To empty {name}, follow the search's plan, one move at a time:"
    }

  followed
}

fn check_impossible(job: Job, printout: Printout) {
  expect printout.exit_code == 1
  check_stranded(job, printout)

  optimum = model.optimum(job.home, job.leaving)
  expect optimum.stranded > 0
  if printout.mentions_limit() {
    expect printout.heading
      == "{job.leaving_name()} can't be emptied. "
        + "The search reached its limit, so this list may be too long. Couldn't place:"
  } else {
    expect printout.heading == "{job.leaving_name()} can't be emptied. Couldn't place:"
    expect printout.rows.size == optimum.stranded
  }
}

fn check_gave_up(job: Job, printout: Printout) {
  expect printout.exit_code == 4
  check_stranded(job, printout)
  expect printout.heading
    == "The search reached its limit, so a plan may still exist. Couldn't place:"

  // Either of the other reasons would rule out a plan.
  expect printout.rows.all(row => row[1].starts_with("the search stopped"))

  // So would too little memory in all.
  expect model.has_enough_memory(job.home, job.leaving)
}

// Checks that the listed services began on the machine and could be the only ones left there, and
// that each one's reason is true.
fn check_stranded(job: Job, printout: Printout) {
  expect printout.footer == "" and not has_valid_old_plan(printout)
  names = printout.rows.map(row => row[0])
  expect printout.search == "couldn't place {names.join(", ")}"
  endings = model.layouts_leaving(job.home, job.leaving, names)
  expect not endings.is_empty()

  for row in printout.rows {
    copies = job.home.instances.filter(one => one.service == row[0])
    listed = copies.first_where(one => one.host == job.leaving) else panic("{row[0]} wasn't there")
    must_run = if listed.stop_cost is none { copies.size } else { listed.min_copies }
    expect must_run > 0

    var suitable = List<Size>()
    for at, machine in job.home.machines {
      has_devices = listed.devices.all(device => machine.devices.has(device))
      if at != job.leaving and has_devices { suitable.push(at) }
    }

    expect row[1..].join("  ")
      == if suitable.is_empty() and not listed.devices.is_empty() {
        "no other machine has {listed.devices.join(" and ")}"
      } else if suitable.size < must_run {
        "each copy needs a machine of its own, and too few would be left"
      } else if printout.mentions_limit() {
        "the search stopped before it found room for its {Int(listed.memory_mb).with_commas()} MB"
      } else {
        "couldn't make room for its {Int(listed.memory_mb).with_commas()} MB"
      }

    if row[1].starts_with("the search stopped") { continue }

    // Any other reason says that this one has nowhere to go, however the others are placed.
    expect endings.all(
      ((rest, hosts)) => not suitable.any(to => model.can_arrive(rest, hosts, listed, to))
    )
  }
}

// Checks that --late-stops prints the same rows in the model's order, and changes nothing else.
pub fn check_late_stops(job: Job, limit: Limit?) -> Printout {
  early = run_job(job, limit)
  late = run_job(job, limit, "--late-stops")
  if early.exit_code != 0 {
    expect late == early
    return late
  }

  followed = reader.follow(job, early.rows)
  var rows = List<List<Text>>(), moves_made = 0
  for at, step in model.late_order(job.home, followed.stops, followed.moves) {
    was_at = match step {
      :stop(index) => followed.stops.find(index) else panic("it's one of the stops")
      :move(_) => followed.stops.size + moves_made
    }

    if step is :move(_) { moves_made += 1 }
    var row = copy early.rows[was_at]
    row[0] = "{at + 1}."
    rows.push(row)
  }

  expect late == Printout { ..early, rows }
  late
}

// Reads what the command printed as a person would, going by names alone, and follows it under the
// model's rules.
import server/scenarios { CommandResult }
import ./drawn { Job }
import ./home { Instance, Move }
import ./model
import ./old_placer { Proposal }

// `old_placer` and `search` are the two summaries. `rows` has the cells of the table that's below
// `heading`, and `footer` is whatever follows the table.
pub data Printout {
  exit_code: Int,
  old_placer: Text,
  search: Text,
  heading: Text,
  rows: List<List<Text>>,
  footer: Text,
}

pub fn Printout.mentions_limit(self) -> Bool { "{@heading} {@footer}".contains("limit") }

pub fn read(outcome: CommandResult) -> Printout {
  expect outcome.stderr == ""
  lines = outcome.stdout.lines()
  expect not lines.any(line => line.ends_with(" "))
  [first, second, "", heading, ..] = lines else panic("no summaries in {outcome.stdout}")
  end = 4 + (lines[4..].find("") else lines.size - 4)
  Printout {
    exit_code: outcome.exit_code,
    old_placer: first.strip_prefix("Old placer: ") else panic("not the old placer's: {first}"),
    search: second.strip_prefix("Search:     ") else panic("not the search's: {second}"),
    heading,
    rows: lines[4..end].map(line => cells(line)),
    footer: lines[end..].join(""),
  }
}

// No drawn name has two spaces together.
fn cells(line: Str) -> List<Text> {
  var found = List<Text>()
  for cell in line.split_text("  ") {
    if not cell.is_blank() { found.push(cell.trim()) }
  }

  found
}

pub data Followed {
  stops: List<Size> = [],
  stop_cost: Int = 0,
  moves: List<Move> = [],
  data_mb: Int = 0,
}

pub fn Followed.summary(self) -> Text {
  noun = if @moves.size == 1 { "move" } else { "moves" }
  moves = "{@moves.size} {noun}, copying {@data_mb.with_commas()} MB"
  match @stops.size {
    0 => moves
    1 => "1 stop, costing {@stop_cost.with_commas()}, and {moves}"
    else => "{@stops.size} stops, costing {@stop_cost.with_commas()}, and {moves}"
  }
}

// Takes each printed step in turn. Every one has to be allowed, and they have to empty the machine.
pub fn follow(job: Job, rows: [List<Text>]) -> Followed {
  var running = copy job.home, followed = Followed {}
  for step, row in rows { expect row[0] == "{step + 1}." }
  for row in rows {
    [number, service, action] = row else break
    host = position(job, action.strip_prefix("stop on ") else panic("not a stop: {row}"))
    stopped = running.instances.first_where(one => one.service == service and one.host == host)
      else panic("{service} isn't there at step {number}")

    expect model.can_stop(running, stopped)
    followed.stops.push(position_in_file(job, stopped))
    followed.stop_cost += stopped.stop_cost else panic("it can stop")
    running = model.without(running, stopped)
  }

  expect followed.stops.is_sorted()
  instances = running.instances
  move_rows = rows[followed.stops.size..]
  var hosts = instances.map(one => one.host)
  for row in move_rows {
    [number, service, route, amount, ..] = row else panic("not a step: {row}")
    (from_name, some(to_name)) = route.cut_text(" -> ") else panic("not a route: {route}")
    from = position(job, from_name)
    to = position(job, to_name)
    index = List
        .filled_by(instances.size, at => Size(at))
        .first_where(at => instances[at].service == service and hosts[at] == from)
      else panic("{service} isn't on {from_name} at step {number}")

    expect model.can_arrive(running, hosts, instances[index], to)
    expect amount == "{Int(instances[index].data_mb).with_commas()} MB"
    hosts[index] = to
    followed.moves.push(Move { instance: position_in_file(job, instances[index]), from, to })
    followed.data_mb += instances[index].data_mb
  }

  expect not hosts.has(job.leaving)
  for step, row in move_rows {
    moved = followed.moves[step].instance
    is_last = followed.moves.find_last_where(move => move.instance == moved) == step
    expect row[4..].join(" ") == if is_last { "" } else { "temporary" }
  }

  followed
}

fn position_in_file(job: Job, instance: Instance) -> Size {
  job.home.instances.find(instance) else panic("stops add nothing to a home")
}

fn position(job: Job, name: Str) -> Size {
  job.home.machines.find_where(machine => machine.name == name) else panic("no machine {name}")
}

// Returns the summary that the old placer's moves deserve. It never sends a copy to a machine that
// lacks a device or has another copy, so only memory can make a step unsafe.
pub fn verdict_on(job: Job, proposal: Proposal) -> Text {
  instances = job.home.instances
  gave_up = "couldn't place {proposal.unplaced.join(", ")}"
  var hosts = instances.map(one => one.host), data_mb = 0
  for step, move in proposal.moves {
    moving = instances[move.instance]
    if not model.can_arrive(job.home, hosts, moving, move.to) {
      if not proposal.unplaced.is_empty() { return gave_up }
      machine = job.home.machines[move.to]
      needed_mb = model.memory_used(job.home, hosts, move.to) + moving.memory_mb
      return "unsafe at step {step + 1}: {moving.service} goes to {machine.name}, which would need "
        + "{needed_mb.with_commas()} MB of its {Int(machine.memory_mb).with_commas()} MB"
    }

    hosts[move.instance] = move.to
    data_mb += moving.data_mb
  }

  if hosts.has(job.leaving) {
    gave_up
  } else {
    Followed { moves: proposal.moves, data_mb }.summary()
  }
}

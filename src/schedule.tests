import random
import ./drawn
import ./home { Instance, Machine, Megabytes }
import ./model
import ./replay
import ./samples { instance, machines, move, spare }
import ./tally { Tally }

// Returns the late order of a plan that empties a.
fn late(memory_mb: [Megabytes], instances: [Instance], stops: [Size], moves: [Move]) -> List<Step> {
  with_late_stops(replay.replay(Home.new(machines(memory_mb), instances), 0, stops, moves))
}

const x_to_b: Move = move(0, 0, 1)

test "a stop comes just before the move that needs its memory" {
  instances = [instance("x", 2, 0), instance("y", 2, 0), spare(instance("games", 3, 1), 1)]
  moves = [x_to_b, move(1, 0, 1)]
  expect late([4, 4], instances, [2], moves) == [:stop(2), :move(x_to_b), :move(moves[1])]
  expect late([4, each(5, 6)], instances, [2], moves) == [:move(x_to_b), :stop(2), :move(moves[1])]
  expect late([4, 7], instances, [2], moves) == [:move(x_to_b), :move(moves[1]), :stop(2)]
}

test "a copy stops before another copy arrives, however much room there is" {
  dns = [spare(instance("dns", 0, 0), 1), spare(instance("dns", 0, 1), 1)]
  expect late([9, 9], dns, [1], [x_to_b]) == [:stop(1), :move(x_to_b)]
}

test "a copy on the machine that's leaving stops before a service needs to wait there" {
  instances = [instance("x", 4, 1), instance("y", 4, 2), spare(instance("tv", 1, 0), 1)]
  moves = [move(0, 1, 0), move(1, 2, 1), move(0, 0, 2)]
  expect late([4, 4, 4], instances, [2], moves).find(:stop(2)) == 0
  expect late([5, 4, 4], instances, [2], moves).find(:stop(2)) == 3
}

test "a small copy stays on if a large one has to stop anyway" {
  instances = [
    instance("x", 4, 0),
    spare(instance("small", 1, 1), each(1, 9)),
    spare(instance("large", 4, 1), 5),
  ]

  expect late([4, 5], instances, [1, 2], [x_to_b]) == [:stop(2), :move(x_to_b), :stop(1)]
}

test "if there's room for one of two, the costlier stays on, or else the first" {
  cost = each(4, 5, 6)
  instances = [instance("x", 2, 0), spare(instance("y", 2, 1), 5), spare(instance("z", 2, 1), cost)]
  expect late([4, 4], instances, [1, 2], [x_to_b])
    == if cost > 5 {
      [:stop(1), :move(x_to_b), :stop(2)]
    } else {
      [:stop(2), :move(x_to_b), :stop(1)]
    }
}

test "stops that come together are in the file's order, whatever they cost" {
  instances = [instance("x", 2, 0), spare(instance("y", 1, 1), 1), spare(instance("z", 1, 1), 9)]
  expect late([4, 2], instances, [1, 2], [x_to_b]) == [:stop(1), :stop(2), :move(x_to_b)]
  expect late([4, 4], instances, [1, 2], [x_to_b]) == [:move(x_to_b), :stop(1), :stop(2)]
}

// Returns a plan of random stops and moves, which get in each other's way far more than the
// search's do. The machine that it empties is an extra one, which is never used.
fn random_plan(seed: u64) -> Plan {
  var rng = random.new(seed)
  job = if seed % 2 == 0 { drawn.varied_job(seed) } else { drawn.solvable_job(seed).job }
  start = drawn.with_spares(job, seed).home
  var running = copy start, stops = List<Size>()
  var hosts = start.instances.map(one => one.host)
  for index, one in start.instances {
    if not model.can_stop(running, one) or rng.below(4) == 0 { continue }
    running = model.without(running, one)
    stops.push(index)
    hosts[index] = start.machines.size
  }

  var moves = List<Move>()
  for _ in 0..rng.below(60) {
    index = Size(rng.below(hosts.size))
    to = Size(rng.below(start.machines.size))
    if stops.has(index) or not model.can_arrive(start, hosts, start.instances[index], to) {
      continue
    }

    moves.push(move(index, hosts[index], to))
    hosts[index] = to
  }

  extra = Machine { name: "extra", memory_mb: 0, devices: [] }
  replay.replay(
    Home.new(start.machines + [extra], start.instances),
    start.machines.size,
    stops,
    moves,
  )
}

fn compare_with_model(plan: Plan) -> List<Step> {
  steps = with_late_stops(plan)
  expect steps == model.late_order(plan.home, plan.stops, plan.moves)

  // These two hold whichever copy is favored.
  expect model.can_follow(plan.home, steps)
  for index in plan.stops {
    if model.put_off(steps, :stop(index)) is some(later) {
      expect not model.can_follow(plan.home, later)
    }
  }

  steps
}

test "late stops agree with the model on any plan" (seed: u64) {
  _ = compare_with_model(random_plan(seed))
}

test "late stops agree with the model on plans that have them in every position" {
  set_time_limit(120s)
  var kinds = Tally()
  for seed in 0..2000 {
    steps = compare_with_model(random_plan(u64(seed)))
    runs = steps.split_where(step => step is :move(_)).map(run => run.size)
    if runs.size < 3 { continue }
    between = runs[1..runs.size - 1]
    if runs[0] > 0 { kinds.add("first") }
    if runs[runs.size - 1] > 0 { kinds.add("last") }
    if between.any(size => size >= 2) { kinds.add("together") }
    if between.count(size => size > 0) >= 3 { kinds.add("spread out") }
  }

  kinds.expect_at_least(50, ["first", "last", "together", "spread out"])
}

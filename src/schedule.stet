// Puts a plan's stops and moves into one list, in the order in which they're to be made.
part proofs/schedule

import ./home { Home, Move }
import ./replay { Plan }
import ./safety

pub type Step = stop(instance: Size) | move(Move)

pub fn with_early_stops(plan: Plan) -> List<Step> {
  claim result.size == plan.stops.size + plan.moves.size
  claim every at, index in plan.stops { result[at] == :stop(index) }
  claim every at, move in plan.moves { result[plan.stops.size + at] == :move(move) }

  plan.stops.map(index => Step.stop(index)) + plan.moves.map(move => Step.move(move))
}

// Puts off each stop until just before the first move that it's in the way of, or else to the end.
// The copies that would be missed most have first call on the room that a move leaves.
pub fn with_late_stops(plan: Plan) -> List<Step> {
  claim moves_in(result) == plan.moves and is_permutation(stops_in(result), plan.stops)
  claim is_safe_throughout(plan, result)
  claim stops_only_when_needed(plan, result)
  claim keeps_file_order(result)

  home = plan.home
  var steps = List<Step>(), layout = home.starting_layout(plan.stops)
  var waiting = plan.stops.sorted_by(index => -home.cost_of([index]))
  proof starts_safely(plan)
  for made, move in plan.moves {
    invariant moves_in(steps) == plan.moves[..made]
    invariant is_permutation(stops_in(steps) + waiting, plan.stops)
    invariant replay.is_layout_after(home, plan.stops, plan.moves[..made], layout)
    invariant is_safe_throughout(plan, steps)
    invariant stops_only_when_needed(plan, steps) and keeps_file_order(steps)
    invariant latest_stops(steps).is_empty()

    proof room_is_as_planned(plan, made, layout)
    (staying, due) = make_way(home, waiting, move, room_during(home, layout, move))
    proof adding_stops(plan, steps, in_file_order(due), due.sorted())
    steps += in_file_order(due)
    proof move_is_safe(plan, steps, staying)
    proof move_needs_stops(plan, steps, staying, due)
    steps.push(:move(move))
    waiting = staying
    proof layout_follows_move(plan, made, layout)
    layout[move.instance] = move.to
  }

  proof adding_stops(plan, steps, in_file_order(waiting), waiting.sorted())
  steps + in_file_order(waiting)
}

// Returns the memory that would be free on the move's destination if every stop had been made.
fn room_during(home: Home, layout: [Size?], move: Move) -> Int {
  claim result == room_in(home, layout, move)

  var used_mb = Int(home.instances[move.instance].memory_mb)
  for index, host in layout {
    if host == move.to { used_mb += home.instances[index].memory_mb }
  }

  home.machines[move.to].memory_mb - used_mb
}

// Splits the copies that are waiting to stop into those that stay on for this move and those that
// can't. Each is taken in turn, and stays on if it can.
fn make_way(home: Home, waiting: [Size], move: Move, room_mb: Int) -> (List<Size>, List<Size>) {
  proved require room_mb >= 0
  claim is_permutation(result.0 + result.1, waiting)
  claim can_stay(home, result.0, move, room_mb)
  claim every index in result.1 { is_in_the_way(home, index, result.0, move, room_mb) }

  var staying = List<Size>(), due = List<Size>(), left_mb = room_mb
  for at, index in waiting {
    invariant is_permutation(staying + due, waiting[..at])
    invariant left_mb == room_mb - memory_on(home, staying, move.to)

    instance = home.instances[index]
    if instance.host != move.to {
      staying.push(index)
    } else if instance.service == home.instances[move.instance].service
        or instance.memory_mb > left_mb {
      due.push(index)
    } else {
      staying.push(index)
      left_mb -= instance.memory_mb
    }
  }

  (staying, due)
}

fn in_file_order(stops: [Size]) -> List<Step> {
  claim are_stops(result, stops.sorted())

  stops.sorted().map(index => Step.stop(index))
}

spec fn stops_in(steps: [Step]) -> [Size] {
  last = steps.last() else return []
  earlier = stops_in(steps[..steps.size - 1])
  if last is :stop(index) { earlier + [index] } else { earlier }
}

spec fn moves_in(steps: [Step]) -> [Move] {
  last = steps.last() else return []
  earlier = moves_in(steps[..steps.size - 1])
  if last is :move(move) { earlier + [move] } else { earlier }
}

// The rules hold at the start, during each move and after each step. Only the stops that have been
// made by then count.
spec fn is_safe_throughout(plan: Plan, steps: [Step]) -> Bool {
  stops = stops_in(steps)
  made = moves_in(steps).size
  is_safe_at_rest = safety.is_safe_step(plan.home, stops, plan.moves.first_items(made), made)
  last = steps.last() else return is_safe_at_rest
  is_safe_throughout(plan, steps[..steps.size - 1])
    and is_safe_at_rest
    and if last is :move(_) { safety.is_safe_step(plan.home, stops, plan.moves, made - 1) }
}

// Returns the stops that come after the last move.
spec fn latest_stops(steps: [Step]) -> [Size] {
  some(:stop(index)) = steps.last() else return []
  latest_stops(steps[..steps.size - 1]) + [index]
}

// Each move would break a rule if any one of the stops just before it hadn't been made.
spec fn stops_only_when_needed(plan: Plan, steps: [Step]) -> Bool {
  last = steps.last() else return true
  before = steps[..steps.size - 1]
  stops_only_when_needed(plan, before)
    and if last is :move(_) {
      every index in latest_stops(before) {
        not safety.is_safe_step(
          plan.home,
          stops_in(before).filter(other => other != index),
          plan.moves,
          moves_in(before).size,
        )
      }
    }
}

spec fn keeps_file_order(steps: [Step]) -> Bool {
  every at in 1..steps.size {
    if steps[at - 1] is :stop(one) and steps[at] is :stop(next) { one <= next }
  }
}

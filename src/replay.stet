// Replays stops and then moves, step by step. Neither planner is trusted: this is the only way to
// make a Plan.
part proofs/replay

import ./home { Home, Layout, Move, residents }
import ./safety

pub type Plan {
  pub readonly home: Home,
  pub readonly leaving: Size,
  pub readonly stops: List<Size>,
  pub readonly moves: List<Move>,
  pub readonly stop_cost: Int,
  pub readonly data_mb: Int,
}
  claim safety.is_valid(@home, @stops, @moves, @leaving)
  claim @stop_cost == safety.cost_of_stops(@home, @stops)
  claim @data_mb == safety.data_copied(@home, @moves)

// Why a move can't be made.
pub type Objection = impossible | missing_device(Text) | shared_machine | no_room(needed_mb: Int)

// `step` is a position in the list of moves.
pub type Rejection =
  | bad_stop(instance: Size)
  | bad_move(step: Size, move: Move, Objection)
  | left_behind(List<Size>)

pub fn replay(home: Home, leaving: Size, stops: [Size], moves: [Move]) -> Plan {
  claim succeeds == safety.is_valid(home, stops, moves, leaving)
  claim if succeeds {
    result.home == home
      and result.leaving == leaving
      and result.stops == stops
      and result.moves == moves
  }

  claim if fails :left_behind(left) { safety.leaves_only(home, stops, moves, leaving, left) }

  if first_bad_stop(home, stops) is some(index) { fail Rejection.bad_stop(index) }

  var layout = home.starting_layout(stops), data_mb = 0
  for step, move in moves {
    // `layout` is where the earlier moves have put everything.
    invariant is_layout_after(home, stops, moves[..step], layout)
    invariant is_safe_at_rest(home, layout)
    invariant every earlier in 0..step { safety.is_safe_step(home, stops, moves, earlier) }

    proof judge_move(home, stops, moves, step, layout)
    if objection(home, layout, move) is some(reason) { fail Rejection.bad_move(step, move, reason) }
    proof allowed_move_ends_safely(home, layout, move)
    layout[move.instance] = move.to
    data_mb += home.instances[move.instance].data_mb
  }

  proof judge_end(home, stops, moves, layout)
  if layout.has(leaving) { fail Rejection.left_behind(residents(layout, leaving)) }
  Plan { home, leaving, stops, moves, stop_cost: home.cost_of(stops), data_mb }
}

fn first_bad_stop(home: Home, stops: [Size]) -> Size? {
  claim (result is none) == safety.may_stop(home, stops)

  for at, index in stops {
    if not can_spare(home, stops, index) or (at > 0 and stops[at - 1] >= index) { return index }
  }

  none
}

fn can_spare(home: Home, stops: [Size], index: Size) -> Bool {
  claim result == safety.can_spare(home, stops, index)

  stopping = home.instances.get(index) else return false
  var running = 0
  for at, other in home.instances {
    if other.service == stopping.service and not stops.has(at) { running += 1 }
  }

  stopping.stop_cost is not none and running >= stopping.min_copies
}

// The source only loses an instance, so only the destination can break a rule.
fn objection(home: Home, layout: [Size?], move: Move) -> Objection? {
  require layout.size == home.instances.size
  claim (result is none) == is_allowed(home, layout, move)

  moving = home.instances.get(move.instance) else return :impossible
  destination = home.machines.get(move.to) else return :impossible
  if layout[move.instance] != move.from or move.from == move.to { return :impossible }
  if destination.missing_device(moving) is some(device) { return :missing_device(device) }

  var needed_mb = Int(moving.memory_mb)
  for index, resident in home.instances {
    if layout[index] != move.to { continue }
    if resident.service == moving.service { return :shared_machine }
    needed_mb += resident.memory_mb
  }

  if needed_mb > destination.memory_mb { :no_room(needed_mb) } else { none }
}

// No plan stops a service that has no cost, or leaves any service with too few copies.
pub proof fn keeps_what_must_run(plan: Plan) {
  claim every index, instance in plan.home.instances {
    (if instance.stop_cost is none { not plan.stops.has(index) })
      and safety.running_copies(plan.home, plan.stops, instance.service) >= instance.min_copies
  }
}

// The rules also hold partway through a plan's stops.
pub proof fn is_safe_between_stops(plan: Plan, done: Size) {
  claim safety.is_safe_step(plan.home, plan.stops.first_items(done), [], 0)
}

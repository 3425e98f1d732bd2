// Puts a plan's stops and moves into one list, in the order in which they're to be made.
import ./home { Home, Move }
import ./replay { Plan }

pub type Step = stop(instance: Size) | move(Move)

pub fn with_early_stops(plan: Plan) -> List<Step> {
  claim result.size == plan.stops.size + plan.moves.size
  claim every at, index in plan.stops { result[at] == :stop(index) }
  claim every at, move in plan.moves { result[plan.stops.size + at] == :move(move) }

  plan.stops.map(index => Step.stop(index)) + plan.moves.map(move => Step.move(move))
}

// Puts off each stop until just before the first move that it's in the way of, or else to the end.
// The copies that would be missed most have first call on the room that a move leaves.
pub fn with_late_stops(plan: Plan) -> List<Step> {
  claim moves_in(result) == plan.moves and is_permutation(stops_in(result), plan.stops)

  home = plan.home
  var steps = List<Step>(), layout = home.starting_layout(plan.stops)
  var waiting = plan.stops.sorted_by(index => -home.cost_of([index]))
  for made, move in plan.moves {
    invariant moves_in(steps) == plan.moves[..made]
    invariant is_permutation(stops_in(steps) + waiting, plan.stops)

    (staying, due) = make_way(home, waiting, move, room_during(home, layout, move))
    add_stops(edit steps, due)
    steps.push(:move(move))
    waiting = staying
    layout[move.instance] = move.to
  }

  add_stops(edit steps, waiting)
  steps
}

// Returns the memory that would be free on the move's destination if every stop had been made.
fn room_during(home: Home, layout: [Size?], move: Move) -> Int {
  var used_mb = Int(home.instances[move.instance].memory_mb)
  for index, host in layout {
    if host == move.to { used_mb += home.instances[index].memory_mb }
  }

  home.machines[move.to].memory_mb - used_mb
}

// Splits the copies that are waiting to stop into those that stay on for this move and those that
// can't. Each is taken in turn, and stays on if it can.
fn make_way(home: Home, waiting: [Size], move: Move, room_mb: Int) -> (List<Size>, List<Size>) {
  claim is_permutation(result.0 + result.1, waiting)

  var staying = List<Size>(), due = List<Size>(), left_mb = room_mb
  for at, index in waiting {
    invariant is_permutation(staying + due, waiting[..at])

    instance = home.instances[index]
    if instance.host != move.to {
      staying.push(index)
    } else if instance.service == home.instances[move.instance].service
        or instance.memory_mb > left_mb {
      due.push(index)
    } else {
      staying.push(index)
      left_mb -= instance.memory_mb
    }
  }

  (staying, due)
}

fn add_stops(edit steps: List<Step>, stops: [Size]) {
  claim moves_in(steps) == moves_in(old steps)
  claim stops_in(steps) == stops_in(old steps) + stops.sorted()

  ordered = stops.sorted()
  for at, index in ordered {
    invariant moves_in(steps) == moves_in(old steps)
    invariant stops_in(steps) == stops_in(old steps) + ordered[..at]

    steps.push(:stop(index))
  }
}

spec fn stops_in(steps: [Step]) -> [Size] {
  last = steps.last() else return []
  earlier = stops_in(steps[..steps.size - 1])
  if last is :stop(index) { earlier + [index] } else { earlier }
}

spec fn moves_in(steps: [Step]) -> [Move] {
  last = steps.last() else return []
  earlier = moves_in(steps[..steps.size - 1])
  if last is :move(move) { earlier + [move] } else { earlier }
}

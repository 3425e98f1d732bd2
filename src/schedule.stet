// Puts a plan's stops and moves into one list, in the order in which they're to be made.
import ./home { Home, Move }
import ./replay { Plan }

pub type Step = stop(instance: Size) | move(Move)

pub fn with_early_stops(plan: Plan) -> List<Step> {
  claim result.size == plan.stops.size + plan.moves.size
  claim every at, index in plan.stops { result[at] == :stop(index) }
  claim every at, move in plan.moves { result[plan.stops.size + at] == :move(move) }

  plan.stops.map(index => Step.stop(index)) + plan.moves.map(move => Step.move(move))
}

// Puts off each stop until just before the first move that it's in the way of, or else to the end.
pub fn with_late_stops(plan: Plan) -> List<Step> {
  var steps = List<Step>(), waiting = copy plan.stops
  var layout = plan.home.starting_layout(plan.stops)
  for move in plan.moves {
    due = in_the_way(plan.home, layout, waiting, move)
    for index in waiting {
      if due.has(index) { steps.push(:stop(index)) }
    }

    waiting.retain(index => not due.has(index))
    steps.push(:move(move))
    layout[move.instance] = move.to
  }

  for index in waiting { steps.push(:stop(index)) }
  steps
}

// Returns which of the copies that are waiting to stop can't stay on for this move. `layout` leaves
// them all out. Those that would be missed most have first call on the room that the move leaves.
fn in_the_way(home: Home, layout: [Size?], waiting: [Size], move: Move) -> List<Size> {
  moving = home.instances[move.instance]
  var room_mb = Int(home.machines[move.to].memory_mb) - moving.memory_mb
  for index, host in layout {
    if host == move.to { room_mb -= home.instances[index].memory_mb }
  }

  var due = List<Size>()
  there = waiting.filter(index => home.instances[index].host == move.to)
  for index in there.sorted_by(index => -home.cost_of([index])) {
    resident = home.instances[index]
    if resident.service == moving.service or resident.memory_mb > room_mb {
      due.push(index)
    } else {
      room_mb -= resident.memory_mb
    }
  }

  due
}

// Puts a plan's stops and moves into one list, in the order in which they're to be made.
import ./home { Home, Move }
import ./replay { Plan }

pub type Step = stop(instance: Size) | move(Move)

pub fn with_early_stops(plan: Plan) -> List<Step> {
  claim result.size == plan.stops.size + plan.moves.size
  claim every at, index in plan.stops { result[at] == :stop(index) }
  claim every at, move in plan.moves { result[plan.stops.size + at] == :move(move) }

  plan.stops.map(index => Step.stop(index)) + plan.moves.map(move => Step.move(move))
}

// Puts off each stop until just before the first move that it's in the way of, or else to the end.
// The copies that would be missed most have first call on the room that a move leaves.
pub fn with_late_stops(plan: Plan) -> List<Step> {
  home = plan.home
  var steps = List<Step>(), layout = home.starting_layout(plan.stops)
  var waiting = plan.stops.sorted_by(index => -home.cost_of([index]))
  for move in plan.moves {
    (staying, due) = make_way(home, waiting, move, room_during(home, layout, move))
    add_stops(edit steps, due)
    steps.push(:move(move))
    waiting = staying
    layout[move.instance] = move.to
  }

  add_stops(edit steps, waiting)
  steps
}

// Returns the memory that would be free on the move's destination if every stop had been made.
fn room_during(home: Home, layout: [Size?], move: Move) -> Int {
  var used_mb = Int(home.instances[move.instance].memory_mb)
  for index, host in layout {
    if host == move.to { used_mb += home.instances[index].memory_mb }
  }

  home.machines[move.to].memory_mb - used_mb
}

// Splits the copies that are waiting to stop into those that stay on for this move and those that
// can't. Each is taken in turn, and stays on if it can.
fn make_way(home: Home, waiting: [Size], move: Move, room_mb: Int) -> (List<Size>, List<Size>) {
  var staying = List<Size>(), due = List<Size>(), left_mb = room_mb
  for index in waiting {
    instance = home.instances[index]
    if instance.host != move.to {
      staying.push(index)
    } else if instance.service == home.instances[move.instance].service
        or instance.memory_mb > left_mb {
      due.push(index)
    } else {
      staying.push(index)
      left_mb -= instance.memory_mb
    }
  }

  (staying, due)
}

fn add_stops(edit steps: List<Step>, stops: [Size]) {
  for index in stops.sorted() { steps.push(:stop(index)) }
}

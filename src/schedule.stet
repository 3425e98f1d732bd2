// Puts a plan's stops and moves into one list, in the order in which they're to be made.
import ./home { Move }
import ./replay { Plan }

pub type Step = stop(instance: Size) | move(Move)

pub fn with_early_stops(plan: Plan) -> List<Step> {
  claim result.size == plan.stops.size + plan.moves.size
  claim every at, index in plan.stops { result[at] == :stop(index) }
  claim every at, move in plan.moves { result[plan.stops.size + at] == :move(move) }

  plan.stops.map(index => Step.stop(index)) + plan.moves.map(move => Step.move(move))
}

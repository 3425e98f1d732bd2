// Looks for a shift: a plan that moves services off one machine that stays, called the source, and
// then makes direct moves off the machine that's leaving.
//
// Any such layout that fits can be reached, since the source loses before it gains, the machine
// that's leaving only loses, and the others only gain. So a shift takes only the packer, and no
// search of moves, where many small services can hide a plan.
import ./budget { Budget }
import ./findings { Findings }
import ./home { Move }
import ./packing
import ./packing_list { Mover, PackingList, StopChoices }
import ./puzzle { Puzzle }
import ./score { Score }

// Gives each machine that stays a turn as the source, and a share of the limit. The floor never
// rises, since other kinds of plan aren't ruled out.
pub fn improve(puzzle: Puzzle, edit best: Findings, bar: Score, edit budget: Budget) {
  machines = puzzle.home.machines.size
  for source in 0..machines {
    if best.is_settled(bar) { return }
    if source == puzzle.leaving { continue }

    var share = budget.begin_stage(shares: machines)
    list = list_for(puzzle, best.stops, source, share)
    packed = packing.best_layout_of(puzzle, list, min(best.score, bar), edit share)
    budget.end_stage(share)
    if packed.score < best.score {
      best.moves = moves_to(puzzle, packed.layout)
      best.stranded = puzzle.stranded(packed.layout)
      best.score = packed.score
    }
  }
}

fn list_for(puzzle: Puzzle, stops: [Size], source: Size, budget: Budget) -> PackingList {
  var movers = List<Mover>()
  for index, instance in puzzle.home.instances {
    if instance.host == source { movers.push(Mover { index, may_stay: false }) }
    if instance.host == puzzle.leaving { movers.push(Mover { index, may_stay: true }) }
  }

  // A shift has to be found however tight it is. With two machines that stay, whatever doesn't go
  // to the other one ends on the source, so sums up to that one's room lead straight to a layout.
  var highest_mb = 0
  for machine, free_mb in puzzle.free_memory(puzzle.home.starting_layout(stops)) {
    if machine != source and machine != puzzle.leaving { highest_mb = max(highest_mb, free_mb) }
  }

  var list = PackingList(puzzle, StopChoices { certain: stops }, movers, budget)
  list.add_sums(puzzle, highest_mb, budget)
  list
}

// Returns the moves off the source, and then those off the machine that's leaving.
fn moves_to(puzzle: Puzzle, layout: [Size?]) -> List<Move> {
  var moves = List<Move>()
  for index, instance in puzzle.home.instances {
    if layout[index] is some(to) and to != instance.host {
      moves.push(Move { instance: index, from: instance.host, to })
    }
  }

  moves.sort_by(move => move.from == puzzle.leaving)
  moves
}

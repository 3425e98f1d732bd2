// Searches for the moves that empty a machine and copy the least data. If none empty it, it looks
// for those that strand the fewest services.
import ./budget { Budget, Limit }
import ./findings { Findings }
import ./packing
import ./packing_list { StopChoices }
import ./puzzle { Puzzle }
import ./score { Effort, Score }
import ./shift
import ./walk { Course }

// Looks for the best ending that stops nothing.
pub fn find_moves(puzzle: Puzzle, limit: Limit) -> Findings {
  var budget = Budget(limit)
  find_moves_after(puzzle, [], Score.worst(), edit budget)
}

// Looks only at endings that have just these stops, so the floor is only for those. It may miss one
// that doesn't beat `bar`.
pub fn find_moves_after(
  puzzle: Puzzle,
  stops: [Size],
  bar: Score,
  edit budget: Budget,
) -> Findings {
  // The best layout that fits says where to head, and gives the first floor.
  target = packing.best_layout(puzzle, StopChoices { certain: stops }, bar, edit budget)
  var best = before_any_move(puzzle, stops, target.floor)
  if best.is_settled(bar) { return best }

  // 1. Head straight for the target, to have some plan early.
  course = Course(puzzle, stops, target)
  if course.strands_too_many(best.score) {
    course.walk(puzzle, :greedy, edit best, bar, edit budget)
  }

  if best.is_settled(bar) { return best }

  // 2. Try shifting services off one machine, which works however many small ones there are.
  shift.improve(puzzle, edit best, bar, edit budget)
  if best.is_settled(bar) { return best }

  // 3. Find the best ending, and rule out a better one. Only the limit leaves that unsettled.
  course.walk(puzzle, :thorough, edit best, bar, edit budget)
  if best.is_settled(bar) { return best }

  // 4. If all else failed, try again with the small services left where they are.
  if course.strands_too_many(best.score) {
    course.walk(puzzle, :coarse, edit best, bar, edit budget)
  }

  best
}

fn before_any_move(puzzle: Puzzle, stops: [Size], floor: Score) -> Findings {
  stranded = puzzle.stranded(puzzle.home.starting_layout(stops))
  score = Score(stranded.size, Effort.of_stopping(puzzle.home, stops))
  Findings { stops, moves: [], stranded, score, floor }
}

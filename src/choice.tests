import ./samples { instance, machines, move }

fn winner_of(old_moves: [Move], searched_moves: [Move]) -> Planner? {
  start = Home.new(machines([4, 4, 4]), [instance("x", 1, 0, 10), instance("stateless", 1, 1, 0)])
  choose(start, 0, old_moves, searched_moves).winner?.planner
}

const direct: List<Move> = [move(0, 0, 1)]
const roundabout: List<Move> = [move(0, 0, 2), move(0, 2, 1)]
const fidgety: List<Move> = [move(0, 0, 1), move(1, 1, 2), move(1, 2, 1)]

test "the plan that copies less wins, even with more moves" {
  expect winner_of(roundabout, fidgety) == :search
  expect winner_of(fidgety, roundabout) == :old_placer
}

test "a tie goes to fewer moves, and then to the search" {
  expect winner_of(direct, fidgety) == :old_placer
  expect winner_of(direct, direct) == :search
}

test "an invalid plan never wins, however cheap" {
  expect winner_of([], roundabout) == :search
  expect winner_of(roundabout, []) == :old_placer
  expect winner_of([], []) is none
}

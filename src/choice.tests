import ./samples { instance, machines, move, spare }

fn winner_of(old_moves: [Move], searched_moves: [Move], stops: [Size] = []) -> Planner? {
  start = Home.new(machines([4, 4, 4]), [
    spare(instance("x", 1, 0, 10), 1),
    instance("stateless", 1, 1, 0),
  ])
  choose(start, 0, old_moves, stops, searched_moves).winner?.planner
}

const direct: List<Move> = [move(0, 0, 1)]
const roundabout: List<Move> = [move(0, 0, 2), move(0, 2, 1)]
const fidgety: List<Move> = [move(0, 0, 1), move(1, 1, 2), move(1, 2, 1)]

test "the plan that copies less wins, even with more moves" {
  expect winner_of(roundabout, fidgety) == :search
  expect winner_of(fidgety, roundabout) == :old_placer
}

test "a tie goes to fewer moves, and then to the search" {
  expect winner_of(direct, fidgety) == :old_placer
  expect winner_of(direct, direct) == :search
}

test "an invalid plan never wins, however cheap" {
  expect winner_of([], roundabout) == :search
  expect winner_of(roundabout, []) == :old_placer
  expect winner_of([], []) is none
}

test "any amount of copying beats a stop" {
  expect winner_of(roundabout, [], stops: [0]) == :old_placer
  expect winner_of([], [], stops: [0]) == :search
}

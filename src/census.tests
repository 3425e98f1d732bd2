import ./home { Home, Instance }
import ./samples { instance, machines, move }

fn census_of(puzzle: Puzzle, layout: [Size?]) -> Census { Slots(puzzle).count(puzzle, layout) }

// Returns true if nothing tells the services apart once they have traded machines. x is on b.
fn is_like_x(other: Instance) -> Bool {
  var three = machines([9, 9, 9])
  for at in 1..3 { three[at].devices = ["gpu"] }
  puzzle = Puzzle(Home.new(three, [instance("x", 2, 1, 5), other]), 0)
  census_of(puzzle, [1, 2]) == census_of(puzzle, [2, 1])
}

test "alike services have the same memory, data and hosts, and both or neither may stay" {
  expect is_like_x(instance("y", 2, 2, 5))
  expect not is_like_x(instance("y", 3, 2, 5))
  expect not is_like_x(instance("y", 2, 2, 6))
  expect not is_like_x(instance("y", 2, 2, 5, "gpu"))
  expect not is_like_x(instance("y", 2, 0, 5))
}

test "alike services may share a machine, and copies may not" {
  instances: List<Instance> = [
    instance("x", 1, 1),
    instance("y", 1, 1),
    instance("z", 1, 2),
    instance("dns", 1, 1),
    instance("dns", 1, 2),
  ]

  puzzle = Puzzle(Home.new(machines([0, 9, 9]), instances), 0)
  slots = Slots(puzzle)
  start = puzzle.home.starting_layout([])
  moves = slots.safe_transfers(puzzle, slots.count(puzzle, start)).map(transfer => {
    var layout = copy start
    slots.carry_out(transfer, edit layout)
  })

  expect moves == [move(0, 1, 2), move(2, 2, 1)]
}

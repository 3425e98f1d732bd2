import ./samples { instance, machines, move, spare }

// Machine a is empty, and b and c are full.
fn full_pair() -> Home {
  Home.new(machines([4, 4, 4]), [instance("x", 4, 1, 10), instance("y", 4, 2, 300)])
}

test "a swap between full machines is rejected, though it would end well" {
  expect replay(full_pair(), 0, [], [move(0, 1, 2), move(1, 2, 1)]) fails :bad_move(
    0,
    _,
    :no_room(8),
  )
}

test "the same swap works with a temporary move, which is paid for" {
  expect replay(full_pair(), 0, [], [move(0, 1, 0), move(1, 2, 1), move(0, 0, 2)]).data_mb == 320
}

test "a plan has to end with the machine empty" {
  expect replay(full_pair(), 0, [], []).data_mb == 0
  expect replay(full_pair(), 0, [], [move(1, 2, 0)]) fails :left_behind([1])
}

test "every instance that's left on the machine is named" {
  three =
    Home.new(machines([4, 4]), [instance("x", 1, 0), instance("y", 1, 0), instance("z", 1, 0)])
  expect replay(three, 0, [], [move(1, 0, 1)]) fails :left_behind([0, 2])
}

test "two copies can't share a machine, even for one step" {
  pair = Home.new(machines([9, 9, 9]), [instance("dns", 0, 0), instance("dns", 0, 1)])
  expect replay(pair, 0, [], [move(0, 0, 1), move(1, 1, 2)]) fails :bad_move(0, _, :shared_machine)
  expect replay(pair, 0, [], [move(1, 1, 2), move(0, 0, 1)]).data_mb == 2
}

test "a service can't go to a machine without its device, even for one step" {
  var three = machines([9, 9, 9])
  three[0].devices = ["zigbee"]
  three[2].devices = ["zigbee"]
  tied = Home.new(three, [instance("lights", 1, 0, device: "zigbee")])
  expect replay(tied, 0, [], [move(0, 0, 1), move(0, 1, 2)]) fails :bad_move(
    0,
    _,
    :missing_device("zigbee"),
  )
  expect replay(tied, 0, [], [move(0, 0, 2)]).data_mb == 1
}

test "a move that makes no sense is rejected" {
  nonsense = each(move(2, 1, 0), move(0, 1, 3), move(0, 2, 0), move(0, 1, 1))
  expect replay(full_pair(), 0, [], [nonsense]) fails :bad_move(0, _, :impossible)
}

// Both machines are full. Only wiki can't be stopped, and dns has to keep one copy.
fn with_spares() -> Home {
  Home.new(machines([4, 4]), [
    instance("wiki", 3, 0, 700),
    spare(instance("games", 3, 1), 1500),
    spare(instance("dns", 1, 0), 2, 1),
    spare(instance("dns", 1, 1), 2, 1),
  ])
}

test "a stop frees its copy's memory, and copies nothing" {
  plan = replay(with_spares(), 0, [1, 2], [move(0, 0, 1)])
  expect plan.stop_cost == 1502 and plan.data_mb == 700
  expect replay(with_spares(), 0, [2], [move(0, 0, 1)]) fails :bad_move(0, _, :no_room(7))
}

test "a stopped copy no longer counts as being on its machine" {
  expect replay(with_spares(), 0, [1, 3], [move(0, 0, 1), move(2, 0, 1)]).data_mb == 701
  expect replay(with_spares(), 0, [2], []) fails :left_behind([0])
}

test "a stopped copy never moves" {
  expect replay(with_spares(), 0, [1, 2], [move(2, 0, 1)]) fails :bad_move(0, _, :impossible)
}

test "a stop needs a cost, and has to leave enough copies" {
  expect replay(with_spares(), 0, [0, 2], []) fails :bad_stop(0)
  expect replay(with_spares(), 0, [1, 2, 3], [move(0, 0, 1)]) fails :bad_stop(2)
}

test "stops are of real copies, once each, in the file's order" {
  expect replay(with_spares(), 0, [4], []) fails :bad_stop(4)
  expect replay(with_spares(), 0, [each(1, 2), 1], []) fails :bad_stop(1)
}

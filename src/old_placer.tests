// These call the real Go code.
import ./samples { instance, machines, move }

test "the filter keeps the machines that have every device" {
  var three = machines([8, 8, 8])
  three[0].devices = ["gpu"]
  three[2].devices = ["zigbee", "gpu"]

  expect OldPlacer.filter(three, []) == [0, 1, 2]
  expect OldPlacer.filter(three, ["gpu"]) == [0, 2]
  expect OldPlacer.filter(three, ["gpu", "zigbee"]) == [2]
  expect OldPlacer.filter(three, ["printer"]).is_empty()
}

test "each service goes to the emptiest machine, largest first" {
  instances = [instance("small", 2, 0), instance("large", 5, 0)]
  expect OldPlacer.drain(machines([8, 6, 8]), instances, 0)
    == Proposal { moves: [move(1, 0, 2), move(0, 0, 1)], unplaced: [] }
}

test "a device matters more than being emptiest" {
  var three = machines([8, 2, 8])
  three[0].devices = ["zigbee"]
  three[1].devices = ["zigbee"]
  expect OldPlacer.drain(three, [instance("lights", 1, 0, device: "zigbee")], 0).moves
    == [move(0, 0, 1)]
}

test "a copy that's already on a chosen machine stays there" {
  instances = [instance("dns", 1, 0), instance("dns", 1, 2)]
  expect OldPlacer.drain(machines([8, 4, 8]), instances, 0).moves == [move(0, 0, 1)]
}

test "a service that fits nowhere is named" {
  expect OldPlacer.drain(machines([8, 4, 4]), [instance("photos", 5, 0)], 0)
    == Proposal { moves: [], unplaced: ["photos"] }
}

test "it swaps services between two full machines, ignoring the space that takes" {
  instances = [instance("x", 4, 2), instance("y", 4, 1)]
  expect OldPlacer.drain(machines([1, 4, 4]), instances, 0).moves == [move(0, 2, 1), move(1, 1, 2)]
}

// These call the real Go code.
import ./drawn
import ./samples { instance, machines, move }

test "the filter keeps the machines that have every device" {
  var three = machines([8, 8, 8])
  three[0].devices = ["gpu"]
  three[2].devices = ["zigbee", "gpu"]

  expect OldPlacer.filter(three, []) == [0, 1, 2]
  expect OldPlacer.filter(three, ["gpu"]) == [0, 2]
  expect OldPlacer.filter(three, ["gpu", "zigbee"]) == [2]
  expect OldPlacer.filter(three, ["printer"]).is_empty()
}

test "each service goes to the emptiest machine, largest first" {
  instances = [instance("small", 2, 0), instance("large", 5, 0)]
  expect OldPlacer.drain(machines([8, 6, 8]), instances, 0)
    == Proposal { moves: [move(1, 0, 2), move(0, 0, 1)], unplaced: [] }
}

test "a device matters more than being emptiest" {
  var three = machines([8, 2, 8])
  three[0].devices = ["zigbee"]
  three[1].devices = ["zigbee"]
  expect OldPlacer.drain(three, [instance("lights", 1, 0, device: "zigbee")], 0).moves
    == [move(0, 0, 1)]
}

test "a copy that's already on a chosen machine stays there" {
  instances = [instance("dns", 1, 0), instance("dns", 1, 2)]
  expect OldPlacer.drain(machines([8, 4, 8]), instances, 0).moves == [move(0, 0, 1)]
}

test "a service that fits nowhere is named" {
  expect OldPlacer.drain(machines([8, 4, 4]), [instance("photos", 5, 0)], 0)
    == Proposal { moves: [], unplaced: ["photos"] }
}

test "it swaps services between two full machines, ignoring the space that takes" {
  instances = [instance("x", 4, 2), instance("y", 4, 1)]
  expect OldPlacer.drain(machines([1, 4, 4]), instances, 0).moves == [move(0, 2, 1), move(1, 1, 2)]
}

test "two copies that both move go to the emptiest machines, in the order that they're listed" {
  instances = [instance("wiki", 1, 4), instance("dns", 2, 1), instance("dns", 2, 0)]
  expect OldPlacer.drain(machines([8, 2, 7, 8, 6]), instances, 0).moves
    == [move(1, 1, 3), move(2, 0, 2), move(0, 4, 3)]
}

test "the largest amounts reach Go unchanged" {
  most = u32.max_value()
  instances = [instance("small", 1, 0), instance("huge", most, 0)]
  expect OldPlacer.drain(machines([most, most - 1, most]), instances, 0).moves
    == [move(1, 0, 2), move(0, 0, 1)]
}

// Go's unstable sort only reorders ties in a list of more than twelve.
test "ties go to whatever is listed first, even in long lists" {
  many =
    List.filled_by(40, at => Machine { name: "m{at}", memory_mb: u32(8 + at % 2), devices: [] })
  instances = List.filled_by(40, at => instance("s{at}", u32(1 + at % 2), 0))
  expect OldPlacer.drain(many, instances, 0) == by_the_notes(many, instances, 0)
}

// The old placer's rule as NOTES.md gives it, one choice at a time and with no sorting.
fn by_the_notes(all: [Machine], instances: [Instance], leaving: Size) -> Proposal {
  var proposal = Proposal { moves: [], unplaced: [] }
  var free = all.map(machine => Int(machine.memory_mb)), waiting = copy instances
  while waiting.map(one => one.memory_mb).max() is some(largest) {
    next = waiting.first_where(one => one.memory_mb == largest) else panic("one is the largest")
    waiting.retain(one => one.service != next.service)
    copies = List
      .filled_by(instances.size, index => Size(index))
      .filter(index => instances[index].service == next.service)

    var chosen = List<Size>()
    for _ in copies {
      var emptiest: Size? = none
      for at, machine in all {
        if at == leaving or chosen.has(at) or free[at] < next.memory_mb { continue }
        if not next.devices.all(device => machine.devices.has(device)) { continue }
        if not (emptiest is some(rival) and free[rival] >= free[at]) { emptiest = at }
      }

      if emptiest is some(at) { chosen.push(at) }
    }

    if chosen.size < copies.size {
      proposal.unplaced.push(next.service)
      continue
    }

    for at in chosen { free[at] -= next.memory_mb }
    var vacant = chosen.filter(at => copies.all(index => instances[index].host != at))
    for index in copies {
      from = instances[index].host
      if not chosen.has(from) { proposal.moves.push(move(index, from, vacant.remove(0))) }
    }
  }

  proposal
}

test "it follows the rule in the notes on drawn homes" {
  var with_two_copies_moved = 0, with_unplaced = 0
  for seed in 0..6000 {
    job = drawn.varied_job(u64(seed))
    instances = job.home.instances
    proposal = OldPlacer.drain(job.home.machines, instances, job.leaving)
    expect proposal == by_the_notes(job.home.machines, instances, job.leaving)

    moved = proposal.moves.map(step => instances[step.instance].service)
    if Set.of(moved).size < moved.size { with_two_copies_moved += 1 }
    if not proposal.unplaced.is_empty() { with_unplaced += 1 }
  }

  expect with_two_copies_moved >= 20
  expect with_unplaced >= 100
}

test "it follows the rule in the notes on larger homes" (seed: u64) {
  job = drawn.solvable_job(seed).job
  expect OldPlacer.drain(job.home.machines, job.home.instances, job.leaving)
    == by_the_notes(job.home.machines, job.home.instances, job.leaving)
}

test "a wrong answer from the filter isn't believed" {
  var three = machines([8, 8, 8])
  three[0].devices = ["gpu", "zigbee"]
  three[1].devices = ["gpu"]
  three[2].devices = ["zigbee", "gpu"]
  expect is_filtered(three, ["gpu", "zigbee"], [0, 2])
  wrong: List<List<Size>> = [[], [0], [0, 1, 2], [0, 2, 2], [0, 3]]
  for hosts in wrong { expect not is_filtered(three, ["gpu", "zigbee"], hosts) }
}

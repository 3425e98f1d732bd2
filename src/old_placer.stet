// The old placer, which is the Go package in placer/. old_placer.go answers this port.
import ./home { Instance, Machine, Move, equipped }

// `unplaced` names the services that the placer found no machine for.
pub data Proposal { moves: List<Move>, unplaced: List<Text> }

pub port OldPlacer {
  // Returns the positions of the machines that have all of these devices.
  filter(machines: [Machine], devices: [Text]) readonly -> List<Size>
    // If it left a machine out, the search could report that there's no plan when there is one.
    guarded claim is_filtered(machines, devices, result)

  // The moves may be unsafe, since the placer only looks at where they end.
  drain(machines: [Machine], instances: [Instance], leaving: Size) readonly -> Proposal
}

pub fn is_filtered(machines: [Machine], devices: [Text], hosts: [Size]) -> Bool {
  claim result == (hosts.map(host => Int(host)) == equipped(machines, devices))

  var expected = List<Size>()
  for at, machine in machines {
    if devices.all(device => machine.devices.has(device)) { expected.push(at) }
  }

  hosts == expected
}

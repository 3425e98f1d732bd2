// The old placer, which is the Go package in placer/. old_placer.go answers this port.
import ./home { Instance, Machine, Move }

// `unplaced` names the services that the placer found no machine for.
pub data Proposal { moves: List<Move>, unplaced: List<Text> }

pub port OldPlacer {
  // Returns the positions of the machines that have all of these devices.
  filter(machines: [Machine], devices: [Text]) readonly -> List<Size>

  // The moves may be unsafe, since the placer only looks at where they end.
  drain(machines: [Machine], instances: [Instance], leaving: Size) readonly -> Proposal
}

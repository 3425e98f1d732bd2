// Short ways to write machines, services and moves in tests.
import ./home { Instance, Machine, Megabytes, Move, StopCost }

// A limit that the small homes never reach.
pub const plenty = 1_000_000

// Returns machines named a, b, c and so on, with this much memory and no devices.
pub fn machines(memory_mb: [Megabytes]) -> List<Machine> {
  names = ["a", "b", "c", "d", "e"]
  List.filled_by(memory_mb.size, at => Machine {
    name: names[at],
    memory_mb: memory_mb[at],
    devices: [],
  })
}

pub fn instance(
  service: Str,
  memory_mb: Megabytes,
  host: Size,
  data_mb: Megabytes = 1,
  device: Str? = none,
) -> Instance {
  var devices = List<Text>()
  if device is some(name) { devices.push(name) }
  Instance { service, memory_mb, data_mb, devices, host }
}

pub fn spare(one: Instance, stop_cost: StopCost, min_copies: Size = 0) -> Instance {
  Instance { ..one, stop_cost, min_copies }
}

pub fn move(index: Size, from: Size, to: Size) -> Move { Move { instance: index, from, to } }

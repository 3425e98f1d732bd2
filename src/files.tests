// Writes the JSON of home files. Nothing is checked, so a test can write one that will be refused.
import json
import ./home { Home }

// The home that README.md begins with.
pub const example: [u8] = embed "../examples/home.json"

// A home in which one move empties a.
pub const roomy: Text = file([machine("a", 4), machine("b", 4)], [service("dns", 1, 20, on: ["a"])])

pub fn file(machines: [Text], services: [Text]) -> Text {
  `{"machines": [` + machines.join(", ") + `], "services": [` + services.join(", ") + "]}"
}

pub fn machine(name: Text, memory_mb: Int, devices: List<Text> = []) -> Text {
  entry(name, memory_mb, devices, "")
}

pub fn service(
  name: Text,
  memory_mb: Int,
  data_mb: Int,
  on: List<Text>,
  devices: List<Text> = [],
  stop_cost: Int? = none,
  min_copies: Int? = none,
) -> Text {
  var more = `, "data_mb": ` + "{data_mb}" + `, "on": ` + json.encode(on)
  if stop_cost is some(cost) { more += `, "stop_cost": ` + "{cost}" }
  if min_copies is some(count) { more += `, "min_copies": ` + "{count}" }
  entry(name, memory_mb, devices, more)
}

fn entry(name: Text, memory_mb: Int, devices: List<Text>, more: Str) -> Text {
  var text = `{"name": ` + json.encode(name) + `, "memory_mb": ` + "{memory_mb}"
  if not devices.is_empty() { text += `, "devices": ` + json.encode(devices) }
  text + more + "}"
}

// Returns the machines of most worked cases, which are attic, desk and closet, in that order.
pub fn three_machines(
  memory_mb: [Int] = [4096, 4096, 4096],
  attic_has: List<Text> = [],
  desk_has: List<Text> = [],
  closet_has: List<Text> = [],
) -> List<Text> {
  [
    machine("attic", memory_mb[0], attic_has),
    machine("desk", memory_mb[1], desk_has),
    machine("closet", memory_mb[2], closet_has),
  ]
}

// Returns the file that describes a home. A service's copies have to be next to each other.
pub fn file_of(home: Home) -> Text {
  var services = List<Text>()
  for copies in home.instances.chunks_by(one => one.service[..]) {
    first = copies[0]
    services.push(
      service(
        first.service,
        first.memory_mb,
        first.data_mb,
        copies.map(one => home.machines[one.host].name),
        first.devices,
        first.stop_cost,
        if first.min_copies > 0 { first.min_copies } else { none },
      )
    )
  }

  file(home.machines.map(one => machine(one.name, one.memory_mb, one.devices)), services)
}

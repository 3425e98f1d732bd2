// Reads the JSON file that describes a home.
import json { Json }
import ./home { Home, Instance, Machine, Megabytes }

// Names are printed in plans, so they can't hold anything that would garble a terminal.
type Name = Text where is_name(it), "can't be blank or have control characters"
type MachineNames = List<Name> where not it.is_empty(), "needs at least one machine"

fn is_name(text: Str) -> Bool {
  not text.is_blank() and not text.chars.any(c => c.is_unsafe_to_print())
}

data HomeFile is Json { machines: List<MachineEntry>, services: List<ServiceEntry> }
data MachineEntry is Json { name: Name, memory_mb: Megabytes, devices: List<Name> = [] }

data ServiceEntry is Json {
  name: Name,
  memory_mb: Megabytes,
  data_mb: Megabytes,
  devices: List<Name> = [],
  on: MachineNames,
}

pub type BadName =
  | repeated_machine(Text)
  | repeated_service(Text)
  | unknown_machine(service: Text, machine: Text)

BadName is Shown {
  fn text(self) -> Text {
    match self {
      :repeated_machine(name) => "two machines are named {name}"
      :repeated_service(name) => "two services are named {name}"
      :unknown_machine(service, machine) => "{service} is on {machine}, which isn't listed"
    }
  }
}

pub fn parse(source: [u8]) -> Home {
  // A misspelled "devices" would otherwise untie a service from its device.
  file = json.decode_strict<HomeFile>(source)
  if first_repeated(file.machines.map(entry => entry.name)) is some(name) {
    fail BadName.repeated_machine(name)
  }

  if first_repeated(file.services.map(entry => entry.name)) is some(name) {
    fail BadName.repeated_service(name)
  }

  machines = file.machines.map(entry => Machine {
    name: entry.name,
    memory_mb: entry.memory_mb,
    devices: entry.devices,
  })

  var instances = List<Instance>()
  for service in file.services {
    for name in service.on {
      host = machines.find_where(machine => machine.name == name)
        else fail BadName.unknown_machine(service.name, name)
      instances.push(Instance {
        service: service.name,
        memory_mb: service.memory_mb,
        data_mb: service.data_mb,
        devices: service.devices,
        host,
      })
    }
  }

  Home.new(machines, instances)
}

fn first_repeated(names: [Name]) -> Text? {
  var seen = Set<Text>()
  for name in names {
    if seen.has(name) { return name }
    seen.add(name)
  }

  none
}

// Reads the JSON file that describes a home.
part proofs/home_file

import json { Json }
import unicode
import ./home { Home, Instance, Machine, Megabytes, StopCost }

// Names are printed in plans, so they can't hold anything that would garble a terminal, or have a
// space at an end, where it wouldn't show. A blank one is left to the second complaint.
type Name = Text
  where it.is_blank() or is_trimmed(it), "can't begin or end with a space",
    is_name(it), "can't be blank or have control characters"

type MachineNames = List<Name> where not it.is_empty(), "needs at least one machine"

fn is_name(text: Str) -> Bool {
  not text.is_blank() and not text.chars.any(c => c.is_unsafe_to_print())
}

fn is_trimmed(text: Str) -> Bool { unicode.trim(text) == text }

data HomeFile is Json { machines: List<MachineEntry>, services: List<ServiceEntry> }
data MachineEntry is Json { name: Name, memory_mb: Megabytes, devices: List<Name> = [] }

data ServiceEntry {
  name: Name,
  memory_mb: Megabytes,
  data_mb: Megabytes,
  devices: List<Name> = [],
  on: MachineNames,
  stop_cost: StopCost? = none,
  min_copies: Int? = none,
}
  where min_copies is none or stop_cost is not none, "min_copies is only allowed beside stop_cost",
    0 <= (min_copies else 0) <= on.size, "min_copies must be from 0 to the number of copies"

ServiceEntry is Json { null_is_none = false }

pub type BadName =
  | repeated_machine(Text)
  | repeated_service(Text)
  | look_alikes(kind: Text, one: Text, other: Text)
  | unknown_machine(service: Text, machine: Text)

BadName is Shown {
  fn text(self) -> Text {
    match self {
      :repeated_machine(name) => "two machines are named {name}"
      :repeated_service(name) => "two services are named {name}"
      :look_alikes(kind, one, other) => "the {kind} {one} and {other} differ only in capitals"
      :unknown_machine(service, machine) => "{service} is on {machine}, which isn't listed"
    }
  }
}

pub fn parse(source: [u8]) -> Home {
  // A misspelled "devices" would otherwise untie a service from its device.
  json.decode_strict<HomeFile>(source).to_home()
}

fn HomeFile.to_home(self) -> Home {
  claim succeeds
    == (has_clear_names(self)
      and has_no_look_alikes(self)
      and home.keeps_rules(listed_machines(self), listed_instances(self)))
  claim if succeeds {
    result.machines == listed_machines(self) and result.instances == listed_instances(self)
  }

  claim if succeeds { has_trimmed_names(result.machines, result.instances) }
  claim if succeeds { capitals_hide_nothing(result.machines, result.instances) }

  if first_repeated(@machines.map(entry => entry.name)) is some(name) {
    fail BadName.repeated_machine(name)
  }

  if first_repeated(@services.map(entry => entry.name)) is some(name) {
    fail BadName.repeated_service(name)
  }

  @check_capitals()

  machines = @machines.map(entry => Machine {
    name: entry.name,
    memory_mb: entry.memory_mb,
    devices: entry.devices,
  })

  var instances = List<Instance>()
  for done, service in @services {
    invariant instances == @services[..done].flat_map(entry => copies(self, entry))
    invariant every one in instances { @services.any(entry => is_copy_of(one, entry)) }

    for name in service.on {
      host = @machines.find_where(machine => machine.name == name)
        else fail BadName.unknown_machine(service.name, name)
      instances.push(Instance {
        service: service.name,
        memory_mb: service.memory_mb,
        data_mb: service.data_mb,
        devices: service.devices,
        host,
        stop_cost: service.stop_cost,
        min_copies: service.min_copies else 0,
      })
    }
  }

  proof listed_names_are_trimmed(self)
  proof listed_capitals_hide_nothing(self)
  proof listed_copies_are_enough(self, @services)
  Home.new(machines, instances)
}

fn first_repeated(names: [Name]) -> Text? {
  claim (result is none) == every i, name in names {
    every j in 0..i { names[j] != name }
  }

  var seen = Set<Text>()
  for at, name in names {
    invariant every other: Name { seen.has(other) == names[..at].has(other) }

    if seen.has(name) { return name }
    seen.add(name)
  }

  none
}

fn HomeFile.check_capitals(self) {
  claim succeeds == has_no_look_alikes(self)

  check_spellings("machines", @machines.map(entry => entry.name))
  check_spellings("services", @services.map(entry => entry.name))
  check_spellings(
    "devices",
    @machines.flat_map(entry => entry.devices) + @services.flat_map(entry => entry.devices),
  )
}

// Fails if two of the names differ only in capitals. The same spelling may come up more than once.
fn check_spellings(kind: Str, names: [Name]) {
  claim succeeds == are_spelled_one_way(names)

  var spellings = Map<Text, Text>()
  for at, name in names {
    invariant every one in names[..at] { spellings.get(one.lower_ascii()) == one }
    invariant every key, one in spellings {
      key == one.lower_ascii() and names[..at].any(other => other == one)
    }

    first = spellings.get_or_insert(name.lower_ascii(), name)
    if first != name { fail BadName.look_alikes(kind, first, name) }
  }
}

// No two machines or services have the same name, and each name in an `on` is a machine's.
spec fn has_clear_names(file: HomeFile) -> Bool {
  (every i, one in file.machines {
    every j in 0..i { file.machines[j].name != one.name }
  })
    and (every i, one in file.services {
      every j in 0..i { file.services[j].name != one.name }
    })
    and every service in file.services {
      every name in service.on { file.machines.any(machine => machine.name == name) }
    }
}

// No two machines, services or devices have names that differ only in the capitals A to Z.
spec fn has_no_look_alikes(file: HomeFile) -> Bool {
  opaque
  are_spelled_one_way(file.machines.map(entry => entry.name))
    and are_spelled_one_way(file.services.map(entry => entry.name))
    and are_spelled_one_way(listed_devices(file))
}

spec fn are_spelled_one_way(names: [Text]) -> Bool {
  opaque
  every one in names {
    every other in names {
      if one.lower_ascii() == other.lower_ascii() { one == other }
    }
  }
}

// The planners compare names exactly. So a capital mustn't make one machine or service pass for
// two, or make a machine seem to lack a device that a service needs.
spec fn capitals_hide_nothing(machines: [Machine], instances: [Instance]) -> Bool {
  are_spelled_one_way(machines.map(machine => machine.name))
    and are_spelled_one_way(instances.map(one => one.service))
    and every one in instances {
      every machine in machines { are_spelled_one_way(one.devices + machine.devices) }
    }
}

// The output wouldn't show white space at an end of a name.
spec fn has_trimmed_names(machines: [Machine], instances: [Instance]) -> Bool {
  (every machine in machines {
    is_trimmed(machine.name) and every device in machine.devices { is_trimmed(device) }
  })
    and every one in instances {
      is_trimmed(one.service) and every device in one.devices { is_trimmed(device) }
    }
}

spec fn listed_devices(file: HomeFile) -> [Name] {
  file.machines.flat_map(entry => entry.devices) + file.services.flat_map(entry => entry.devices)
}

spec fn listed_machines(file: HomeFile) -> [Machine] {
  file.machines.map(entry => Machine {
    name: entry.name,
    memory_mb: entry.memory_mb,
    devices: entry.devices,
  })
}

spec fn listed_instances(file: HomeFile) -> [Instance] {
  file.services.flat_map(service => copies(file, service))
}

// A service has a copy for each name in its `on`.
spec fn copies(file: HomeFile, service: ServiceEntry) -> [Instance] {
  service.on.map(name => Instance {
    service: service.name,
    memory_mb: service.memory_mb,
    data_mb: service.data_mb,
    devices: service.devices,
    host: file.machines.find_where(machine => machine.name == name) else 0,
    stop_cost: service.stop_cost,
    min_copies: service.min_copies else 0,
  })
}

spec fn is_copy_of(instance: Instance, service: ServiceEntry) -> Bool {
  instance.service == service.name
    and instance.memory_mb == service.memory_mb
    and instance.data_mb == service.data_mb
    and instance.devices == service.devices
    and instance.stop_cost == service.stop_cost
    and instance.min_copies == (service.min_copies else 0)
}

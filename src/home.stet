// The household's machines, and the services that run on them.

pub type Megabytes = u32
pub type StopCost = Int where 1 <= it <= 4_294_967_295

pub data Machine { name: Text, memory_mb: Megabytes, devices: List<Text> }

// One running copy of a service. `host` is the position of the machine that it starts on.
pub data Instance {
  service: Text,
  memory_mb: Megabytes,
  data_mb: Megabytes,
  devices: List<Text>,
  host: Size,
  stop_cost: StopCost? = none,  // A service that has none is never stopped.
  min_copies: Size = 0,
}

// Each field is a position in the list of instances or of machines.
pub data Move { instance: Size, from: Size, to: Size }

// The position of each instance's machine, at some point in a plan. A stopped one has none.
pub type Layout = List<Size?>

// A home that keeps the rules before anything has moved.
pub type Home { pub readonly machines: List<Machine>, pub readonly instances: List<Instance> }
  claim keeps_rules(@machines, @instances)
  claim copies_are_alike(@instances)
  claim has_min_copies(@instances)

// Every instance is on a real machine that has its devices, no machine is overfull, and no two
// copies of a service are together.
pub spec fn keeps_rules(machines: [Machine], instances: [Instance]) -> Bool {
  (every instance in instances {
    instance.host < machines.size and has_devices(machines[instance.host], instance.devices)
  })
    and (every at, machine in machines { memory_at_start(instances, at) <= machine.memory_mb })
    and every i, one in instances {
      every j, other in instances {
        if i != j and one.service == other.service { one.host != other.host }
      }
    }
}

// The planners let one copy of a service stand for the others.
pub spec fn copies_are_alike(instances: [Instance]) -> Bool {
  every one in instances {
    every other in instances {
      if one.service == other.service {
        one.memory_mb == other.memory_mb
          and one.data_mb == other.data_mb
          and one.devices == other.devices
          and one.stop_cost == other.stop_cost
          and one.min_copies == other.min_copies
      }
    }
  }
}

pub spec fn has_min_copies(instances: [Instance]) -> Bool {
  every one in instances {
    instances.count(other => other.service == one.service) >= one.min_copies
  }
}

pub spec fn has_devices(machine: Machine, devices: [Text]) -> Bool {
  every device in devices { machine.devices.has(device) }
}

pub spec fn memory_at_start(instances: [Instance], machine: Int) -> Int {
  range_list(0, instances.size).sum(index => if instances[index].host == machine {
    Int(instances[index].memory_mb)
  } else {
    0
  })
}

pub type BadStart =
  | no_such_host(service: Text)
  | shared_machine(service: Text, machine: Text)
  | missing_device(service: Text, machine: Text, device: Text)
  | overfull(machine: Text, used_mb: Int, memory_mb: Megabytes)

BadStart is Shown {
  fn text(self) -> Text {
    match self {
      :no_such_host(service) => "{service} is on a machine that isn't listed"
      :shared_machine(service, machine) => "two copies of {service} are on {machine}"
      :missing_device(service, machine, device) =>
        "{service} is on {machine}, which has no {device}"
      :overfull(machine, used_mb, memory_mb) =>
        "the services on {machine} need {used_mb} MB, but it has {memory_mb} MB"
    }
  }
}

pub fn Home.new(machines: [Machine], instances: [Instance]) -> Home {
  proved require copies_are_alike(instances), has_min_copies(instances)
  claim succeeds == keeps_rules(machines, instances)
  claim if succeeds {
    result.machines == machines and result.instances == instances
  }

  for index, instance in instances {
    host = machines.get(instance.host) else fail BadStart.no_such_host(instance.service)
    if instances[..index].any(
      other => other.host == instance.host and other.service == instance.service
    ) {
      fail BadStart.shared_machine(instance.service, host.name)
    }

    if host.missing_device(instance) is some(device) {
      fail BadStart.missing_device(instance.service, host.name, device)
    }
  }

  for at, machine in machines {
    used_mb =
      instances.sum(instance => if instance.host == at { Int(instance.memory_mb) } else { 0 })
    if used_mb > machine.memory_mb {
      fail BadStart.overfull(machine.name, used_mb, machine.memory_mb)
    }
  }

  Home { machines, instances }
}

// Returns a device that the instance needs and this machine doesn't have.
pub fn Machine.missing_device(self, instance: Instance) -> Text? {
  instance.devices.first_where(device => not @devices.has(device))
}

// Returns the positions of the machines that have all of these devices.
pub spec fn equipped(machines: [Machine], devices: [Text]) -> [Int] {
  claim every at, machine in machines {
    if has_devices(machine, devices) { result.has(at) }
  } by {
    prove range_list(0, machines.size)[at] == at
  }

  range_list(0, machines.size).filter(at => has_devices(machines[at], devices))
}

pub fn Home.find_machine(self, name: Str) -> Size? {
  @machines.find_where(machine => machine.name == name)
}

// Returns where everything is once these instances have stopped, and before any has moved.
pub fn Home.starting_layout(self, stops: [Size]) -> Layout {
  var layout = @instances.map(instance => some(instance.host))
  for index in stops { layout[index] = none }
  layout
}

pub fn Home.cost_of(self, stops: [Size]) -> Int {
  stops.sum(index => @instances[index].stop_cost else panic("only what has a cost is stopped"))
}

// Returns the instances that are on this machine.
pub fn residents(layout: [Size?], machine: Size) -> List<Size> {
  claim result.map(index => Int(index))
    == range_list(0, layout.size).filter(index => layout[index] == machine)

  var found = List<Size>()
  for index, host in layout {
    if host == machine { found.push(index) }
  }

  found
}

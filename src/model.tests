// A slow and obvious planner, written from the spec. It shares no logic with the real one.
import ./home { Home, Instance, Move }
import ./schedule { Step }

// The fewest services that can be left on the machine, and the least cost of stops, then data and
// then steps that it takes to leave none.
pub data Optimum { stranded: Int, stop_cost: Int = 0, data_mb: Int, steps: Int }

// Returns every layout that safe moves can lead to, with the least data and then moves it takes.
fn reachable(home: Home) -> Map<List<Size>, (Int, Int)> {
  var costs = Map<List<Size>, (Int, Int)>(), changed = Deque<List<Size>>()
  start = home.instances.map(instance => instance.host)
  costs[start] = (0, 0)
  changed.push_back(start)
  while changed.pop_front() is some(hosts) {
    (data_mb, moves) = costs.get(hosts) else panic("a layout is queued with its cost")
    for index, instance in home.instances {
      for to in 0..home.machines.size {
        if not can_arrive(home, hosts, instance, to) { continue }
        var next = copy hosts
        next[index] = to
        cost = (data_mb + instance.data_mb, moves + 1)
        if costs.get(next) is some(known) and known <= cost { continue }
        costs[next] = cost
        changed.push_back(next)
      }
    }
  }

  costs
}

// What's left of a home after some stops.
data Remainder { home: Home, stop_cost: Int, stops: Int }

// Tries every set of instances, and keeps those that may stop.
fn remainders(home: Home) -> List<Remainder> {
  var all: List<Remainder> = [Remainder { home, stop_cost: 0, stops: 0 }]
  for instance in home.instances {
    for before in copy all {
      if not can_stop(before.home, instance) { continue }
      all.push(Remainder {
        home: without(before.home, instance),
        stop_cost: before.stop_cost + (instance.stop_cost else panic("it can stop")),
        stops: before.stops + 1,
      })
    }
  }

  all
}

pub fn can_stop(home: Home, instance: Instance) -> Bool {
  instance.stop_cost is not none
    and home.instances.count(other => other.service == instance.service) > instance.min_copies
}

pub fn without(home: Home, instance: Instance) -> Home {
  Home.new(home.machines, home.instances.filter(other => other != instance))
}

pub fn optimum(home: Home, leaving: Size) -> Optimum {
  first_there = services_on(home, home.instances.map(instance => instance.host), leaving)
  var endings = List<(Int, Int, Int, Int)>()
  for rest in remainders(home) {
    for hosts, cost in reachable(rest.home) {
      left = services_on(rest.home, hosts, leaving)
      if left.is_empty() {
        endings.push((0, rest.stop_cost, cost.0, rest.stops + cost.1))
      } else if left.all(name => first_there.has(name)) {
        endings.push((left.size, 0, 0, 0))
      }
    }
  }

  best = endings.min() else panic("the start is an ending")
  Optimum { stranded: best.0, stop_cost: best.1, data_mb: best.2, steps: best.3 }
}

// Returns the layouts that allowed stops and safe moves can lead to, where just these services are
// on the machine. Each comes with the home that its stops leave.
pub fn layouts_leaving(home: Home, leaving: Size, services: [Text]) -> List<(Home, List<Size>)> {
  remainders(home).flat_map(
    rest => reachable(rest.home)
      .keys()
      .filter(hosts => services_on(rest.home, hosts, leaving).sorted() == services.sorted())
      .map(hosts => (rest.home, hosts))
  )
}

fn services_on(home: Home, hosts: [Size], machine: Int) -> List<Text> {
  var names = List<Text>()
  for index, host in hosts {
    if host == machine { names.push(home.instances[index].service) }
  }

  names
}

pub fn memory_used(home: Home, hosts: [Size], machine: Size) -> Int {
  var used = 0
  for index, host in hosts {
    if host == machine { used += home.instances[index].memory_mb }
  }

  used
}

// Returns true if the machines that stay have as much memory between them as the services need,
// after some stops that are allowed.
pub fn has_enough_memory(home: Home, leaving: Size) -> Bool {
  left_mb = home.machines.sum(machine => Int(machine.memory_mb)) - home.machines[leaving].memory_mb
  remainders(home).any(rest => rest.home.instances.sum(one => Int(one.memory_mb)) <= left_mb)
}

pub fn can_arrive(home: Home, hosts: [Size], instance: Instance, to: Size) -> Bool {
  memory_used(home, hosts, to) + instance.memory_mb <= home.machines[to].memory_mb
    and not services_on(home, hosts, to).has(instance.service)
    and instance.devices.all(device => home.machines[to].devices.has(device))
}

// Returns true if each move is allowed when its turn comes. A stopped copy is on no machine.
pub fn can_follow(home: Home, steps: [Step]) -> Bool {
  var hosts = home.instances.map(instance => instance.host)
  for step in steps {
    match step {
      :stop(index) => hosts[index] = home.machines.size
      :move(move) => {
        if not can_arrive(home, hosts, home.instances[move.instance], move.to) { return false }
        hosts[move.instance] = move.to
      }
    }
  }

  true
}

// Returns the steps with this one put after the next move, if there is one.
pub fn put_off(steps: [Step], step: Step) -> List<Step>? {
  at = steps.find(step) else panic("it's one of the steps")
  next = at + try steps[at..].find_where(later => later is :move(_))
  var changed = copy steps
  changed.insert(next, changed.remove(at))
  changed
}

// Starts with the stops first, and puts each one off for as long as the steps can be followed,
// beginning with the costliest. Stops that end up together are then put in the file's order.
pub fn late_order(home: Home, stops: [Size], moves: [Move]) -> List<Step> {
  var steps = stops.map(index => Step.stop(index)) + moves.map(move => Step.move(move))
  for index in stops.sorted_by(index => -(home.instances[index].stop_cost else panic("it stops"))) {
    while put_off(steps, :stop(index)) is some(later) and can_follow(home, later) { steps = later }
  }

  for _ in stops {
    for at in 1..steps.size {
      if steps[at - 1] is :stop(one) and steps[at] is :stop(other) and one > other {
        steps.swap(at - 1, at)
      }
    }
  }

  steps
}

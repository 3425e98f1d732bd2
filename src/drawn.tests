// Draws homes of every shape that a file can describe.
import random { Rng }
import ./home { Home, Instance, Machine }
import ./model
import ./samples
import ./score { Effort, Score }

pub data Job { home: Home, leaving: Size }

pub fn Job.leaving_name(self) -> Str { @home.machines[@leaving].name }

// Returns the model's answer as a score, for a home that's small enough.
pub fn Job.best_score(self) -> Score {
  best = model.optimum(@home, @leaving)
  effort = Effort { stop_cost: best.stop_cost, data_mb: best.data_mb, steps: best.steps }
  score = Score(best.stranded, effort)

  // The planners make their scores in the same way, so a slip there mustn't change both sides.
  expect score.stranded == best.stranded and score.effort == effort
  score
}

const device_names: List<Text> = ["gpu", "zigbee", "usb disk"]

// Some of these begin with another, need escaping in JSON, or are words that the program prints.
const machine_names: List<Text> = ["attic", "desk", "desk 2", "Küche", "書斎", `"old" one`]

const service_names: List<Text> = [
  "dns",
  "dns2",
  "CAFÉ",
  "wiki",
  "temporary",
  "photos 3",
  "café",
  `c:\games`,
  "attic",
]

// Returns a home that's small enough for the model, with one to five machines, of which any may be
// the one to empty. A service may have several copies and need several devices. The machines that
// stay mostly have about enough room, and now and then half of that.
pub fn varied_job(seed: u64) -> Job {
  var rng = random.new(seed)
  count = Size([1, 2, 3, 3, 3, 3, 3, 3, 3, 3, 4, 4, 4, 4, 4, 5][rng.below(16)])
  leaving = Size(rng.below(count))
  var machines = draw_machines(edit rng, count), instances = List<Instance>()
  most = if count == 5 { 5 } else { 7 }
  for number, name in rng.sample(service_names, Size(most - rng.below(4))) {
    host = Size(if number < count { (leaving + 1 + number) % count } else { rng.below(count) })
    memory_mb = u32(if host == leaving { rng.below(7) } else { 3 + rng.below(10) })
    copies = draw_service(edit rng, machines, name, memory_mb, host)
    if instances.size + copies.size <= most { instances += copies }
  }

  is_short = rng.below(8) == 0
  for instance in instances {
    machines[instance.host].memory_mb += instance.memory_mb
    if instance.host == leaving and count > 1 {
      for _ in 0..if is_short { instance.memory_mb / 2 } else { instance.memory_mb } {
        machines[(leaving + 1 + rng.below(count - 1)) % count].memory_mb += 1
      }
    }
  }

  machines[leaving].memory_mb += u32(rng.below(16))
  machines[rng.below(count)].memory_mb += u32(rng.below(4) * rng.below(6))

  // The largest unit takes sums past 32 bits.
  unit = u32([1, 1, 512, 30_000_000][rng.below(4)])
  for edit machine in machines { machine.memory_mb *= unit }
  for edit instance in instances {
    instance.memory_mb *= unit
    instance.data_mb *= unit
  }

  Job { home: Home.new(machines, instances), leaving }
}

// Returns a home of two to four machines, with up to seven instances. The machines that stay have
// about enough room for those of machine 0, which is when the order of moves matters most.
pub fn tight_job(seed: u64) -> Job {
  var rng = random.new(seed)
  count = [2, 3, 3, 3, 3, 3, 3, 4][rng.below(8)]
  var machines = samples.machines(List.filled(count, u32(0))), instances = List<Instance>()
  for edit machine in machines {
    if rng.below(3) > 0 { machine.devices.push("gpu") }
  }

  for number in 0..4 + rng.below(4) {
    host = Size(if number < count { number } else { rng.below(count) })
    if number > 0 and rng.below(6) == 0 {
      twin = Instance { ..instances[rng.below(instances.size)], host }
      is_taken = instances.any(other => other.service == twin.service and other.host == host)
      if not is_taken and machines[host].missing_device(twin) is none { instances.push(twin) }
    } else {
      instances.push(Instance {
        service: "s{number}",
        memory_mb: u32(if host == 0 { rng.below(6) } else { 3 + rng.below(10) }),
        data_mb: u32(rng.below(3) * rng.below(10)),
        devices: if rng.below(8) == 0 { machines[host].devices } else { [] },
        host,
      })
    }
  }

  for instance in instances {
    machines[instance.host].memory_mb += instance.memory_mb
    if instance.host == 0 {
      for _ in 0..instance.memory_mb { machines[1 + rng.below(count - 1)].memory_mb += 1 }
    }
  }

  machines[0].memory_mb += u32(rng.below(16))
  machines[1].memory_mb += u32(rng.below(2))
  Job { home: Home.new(machines, instances), leaving: 0 }
}

// Lets about half of the services stop, with costs that often tie. In half of the homes, it also
// takes away some of the free memory.
pub fn with_spares(job: Job, seed: u64) -> Job {
  var rng = random.new(~seed)
  var machines = copy job.home.machines
  var instances = copy job.home.instances
  unit = [1, 1, 700, 1_073_741_823][rng.below(4)]
  for name in Set.of(job.home.instances.map(one => one.service)) {
    copies = instances.count(one => one.service == name)
    if rng.below(copies + 1) == 0 { continue }
    stop_cost = unit * (1 + rng.below(4))
    min_copies = if rng.below(8) == 0 { copies } else { rng.below(copies) }
    for edit one in instances {
      if one.service == name { one = Instance { ..one, stop_cost, min_copies } }
    }
  }

  if rng.below(2) == 0 {
    for at, edit machine in machines {
      free_mb = machine.memory_mb - model.memory_used(job.home, instances.map(one => one.host), at)
      if at != job.leaving { machine.memory_mb -= u32(rng.below(free_mb + 1)) }
    }
  }

  Job { ..job, home: Home.new(machines, instances) }
}

// Gives about half of the services the first or the last one's memory and data. Each machine has as
// much free as before.
pub fn with_alike_services(job: Job, seed: u64) -> Job {
  var rng = random.new(seed +% 1)
  var machines = copy job.home.machines, instances = copy job.home.instances
  for name in Set.of(job.home.instances.map(one => one.service)) {
    if rng.below(2) == 0 { continue }
    like = job.home.instances[rng.below(2) * (instances.size - 1)]
    for edit one in instances {
      if one.service != name { continue }
      edit machine = machines[one.host]
      machine.memory_mb = machine.memory_mb - one.memory_mb + like.memory_mb
      one = Instance { ..one, memory_mb: like.memory_mb, data_mb: like.data_mb }
    }
  }

  Job { ..job, home: Home.new(machines, instances) }
}

// A job that can be done, by a plan that copies `data_mb`.
pub data Solvable { job: Job, data_mb: Int }

// Returns a home of 10 to 30 services, which is too large for the model. It starts with the machine
// empty and the others nearly full, and makes safe moves at random. Undoing those is a plan, since
// a move occupies the same two machines in either direction.
pub fn solvable_job(seed: u64) -> Solvable {
  var rng = random.new(seed)
  count = Size(3 + rng.below(2))
  leaving = Size(rng.below(count))
  var machines = draw_machines(edit rng, count), instances = List<Instance>()
  for number in 0..10 + rng.below(21) {
    host = Size((leaving + 1 + rng.below(count - 1)) % count)
    copies = draw_service(edit rng, machines, "s{number}", u32(1 + rng.below(12)), host)
    instances += copies.filter(one => one.host != leaving)
  }

  for instance in instances { machines[instance.host].memory_mb += instance.memory_mb }
  machines[leaving].memory_mb = u32(10 + rng.below(60))
  machines[rng.below(count)].memory_mb += u32(rng.below(2))

  scramble(edit rng, Job { home: Home.new(machines, instances), leaving }, 10 + rng.below(150))
}

// Returns a home like a real one: three machines, and 40 to 80 services of 32 MB to 4 GB, measured
// to the megabyte. Up to half have two copies. Each machine that stays will have up to 2 GB to
// spare.
pub fn household_job(seed: u64) -> Solvable {
  var rng = random.new(seed)
  leaving = Size(rng.below(3))
  staying = [Size((leaving + 1) % 3), Size((leaving + 2) % 3)]
  var machines = draw_machines(edit rng, 3), instances = List<Instance>()
  pairs_in_ten = rng.below(6)
  for number in 0..40 + rng.below(41) {
    least_mb = 32 << rng.below(7)
    memory_mb = u32(least_mb + rng.below(least_mb))
    host = staying[rng.below(2)]
    first = draw_service(edit rng, machines, "s{number}", memory_mb, host)[0]
    if rng.below(10) < pairs_in_ten {
      for at in staying { instances.push(Instance { ..first, devices: [], host: at }) }
    } else {
      instances.push(Instance { ..first, host })
    }
  }

  for instance in instances { machines[instance.host].memory_mb += instance.memory_mb }
  for at in staying { machines[at].memory_mb += u32(rng.below(2048)) }
  machines[leaving].memory_mb = machines[staying[0]].memory_mb
  scramble(edit rng, Job { home: Home.new(machines, instances), leaving }, 500)
}

// Returns a home of three machines and 40 services of real sizes, half of which may stop. They need
// a third more memory than will be left.
pub fn overfull_job(seed: u64) -> Job {
  var rng = random.new(seed)
  highest_cost = [1, 10, 1_000_000][rng.below(3)]
  loop {
    var machines = draw_machines(edit rng, 3), instances = List<Instance>()
    for number in 0..40 {
      least_mb = 32 << rng.below(7)
      memory_mb = u32(least_mb + rng.below(least_mb))
      host = Size(rng.below(3))
      copies = draw_service(edit rng, machines, "s{number}", memory_mb, host)
      stop_cost = 1 + rng.below(highest_cost)
      min_copies = rng.below(copies.size)
      instances += if number % 2 == 0 {
        copies
      } else {
        copies.map(one => Instance { ..one, stop_cost, min_copies })
      }
    }

    for instance in instances { machines[instance.host].memory_mb += instance.memory_mb }
    free_mb = machines[0].memory_mb - instances.sum(one => Int(one.memory_mb)) / 4
    if free_mb < 0 { continue }

    share_mb = rng.below(free_mb + 1)
    machines[1].memory_mb += u32(share_mb)
    machines[2].memory_mb += u32(free_mb - share_mb)
    return Job { home: Home.new(machines, instances), leaving: 0 }
  }
}

// Returns a home that's emptied by shifting some apps from one machine that stays to another, and
// then making direct moves. It has three large services, and mostly 12 to 37 apps of 32 to 200 MB,
// or else up to eight times as many smaller ones. Some homes have apps that can't be shifted, more
// services to move, a fourth machine, or not a megabyte to spare.
pub fn shiftable_job(seed: u64) -> Job {
  var rng = random.new(seed)
  loop {
    if draw_shiftable(edit rng) is some(job) { return job }
  }
}

// Returns none if the shift that it draws isn't needed, or doesn't make room.
fn draw_shiftable(edit rng: Rng) -> Job? {
  var machines = draw_machines(edit rng, Size(3 + rng.below(8) / 7))
  [attic, desk, closet] =
    rng.sample(List.filled_by(machines.size, at => Size(at)), 3) else panic("it asked for three")
  for edit machine in machines { machine.memory_mb = u32(rng.below(100)) }
  machines[attic].memory_mb = 4096
  for at in [desk, closet] { machines[at].memory_mb = 8192 }

  var instances: List<Instance> = [
    samples.instance("media", u32(rng.between(3046, 4096)), attic, 500),
    samples.instance("wiki", u32(rng.between(3046, 4121)), desk, 700),
    samples.instance("db", u32(rng.between(4352, 5888)), closet, 2000),
  ]

  scale = [1, 1, 1, 1, 2, 8][rng.below(6)]
  is_plain = rng.below(2) == 0
  for number in 0..rng.between(12, 37) * scale {
    memory_mb = u32(rng.between(32, 200) / scale)
    app = samples.instance("app{number}", memory_mb, desk, u32(rng.between(100, 3000)))
    instances += match if is_plain { 0 } else { rng.below(12) } {
      1 => [Instance { ..app, devices: machines[desk].devices }]
      2 => [app, Instance { ..app, host: closet }]
      3 => [app, Instance { ..app, host: attic }]
      4 => [Instance { ..app, host: attic }]
      else => [app]
    }
  }

  start = Home.new(machines, instances) catch _ { return none }
  var hosts = instances.map(one => one.host), order = List.filled_by(hosts.size, at => Size(at))
  rng.shuffle(edit order)
  for index in order {
    if model.can_arrive(start, hosts, instances[0], desk) { break }
    if index > 2
        and hosts[index] == desk
        and model.can_arrive(start, hosts, instances[index], closet) {
      hosts[index] = closet
    }
  }

  if hosts == instances.map(one => one.host) { return none }
  for index, one in instances {
    if one.host == attic {
      hosts[index] = try [desk, closet].first_where(to => model.can_arrive(start, hosts, one, to))
    }
  }

  if rng.below(4) == 0 {
    for at in [desk, closet] {
      at_start = model.memory_used(start, instances.map(one => one.host), at)
      machines[at].memory_mb = u32(max(at_start, model.memory_used(start, hosts, at)))
    }
  }

  Job { home: Home.new(machines, instances), leaving: attic }
}

// Returns a home of 100 to 300 apps, in which a shift makes room for direct moves, with not a
// megabyte to spare. Most apps have round sizes, so it matters where the few other services go.
pub fn exact_shift_job(seed: u64) -> Job {
  var rng = random.new(seed)
  unit = [2, 4, 10, 32][rng.below(4)]
  odd_apps = rng.below(3)
  var machines = samples.machines([0, 0, 0]), instances = List<Instance>()
  for number in 0..rng.between(100, 300) {
    memory_mb = u32(rng.between(32, 200).round_up(if number < odd_apps { 1 } else { unit }))
    instances.push(samples.instance("app{number}", memory_mb, 1, u32(rng.between(100, 3000))))
    machines[1 + rng.below(2)].memory_mb += memory_mb
  }

  // These need more than the shift frees, or b couldn't have held the apps at the start.
  shifted_mb = Int(machines[2].memory_mb)
  for number in 0..4 {
    memory_mb = u32(rng.between(shifted_mb / 2 + 1, shifted_mb))
    instances.push(samples.instance("large{number}", memory_mb, 0))
    for at in [0, 1 + number % 2] { machines[at].memory_mb += memory_mb }
  }

  Job { home: Home.new(machines, instances), leaving: 0 }
}

// Returns the job in units a thousand times as large, with this many apps of 1 MB added to a
// machine that stays. There's room for them anywhere, and they're never in the way, so the answer
// is the same.
pub fn with_idle_apps(job: Job, count: Size) -> Job {
  machines =
    job.home.machines.map(one => Machine { ..one, memory_mb: one.memory_mb * 1000 + u32(count) })
  large = job.home.instances.map(one => Instance { ..one, memory_mb: one.memory_mb * 1000 })
  host = Size((job.leaving + 1) % machines.size)
  apps = List.filled_by(count, number => samples.instance("app{number}", 1, host))
  Job { ..job, home: Home.new(machines, large + apps) }
}

// Returns a home of up to 1,000 services on up to 80 machines, whose search is long. Either the
// best layout needs a detour, which leaves many arrangements of the apps to rule out, or the
// machines that stay have hardly more room than is needed, which leaves many ways to pack them.
pub fn sprawling_job(seed: u64) -> Job {
  var rng = random.new(seed)
  count = Size([3, 3, 4, 10, 80][rng.below(5)])
  apps = [37, 97, 97, 300, 997][rng.below(5)]
  needs_a_detour = rng.below(2) == 0
  var machines = List.filled_by(count, at => Machine { name: "m{at}", memory_mb: 0, devices: [] })
  var instances = List<Instance>()
  on_first = rng.between(4, if needs_a_detour { 12 } else { apps / 2 })
  least_data_mb = [0, 12_000][rng.below(2)]
  for number in 0..apps {
    host = Size(if number < on_first { 0 } else { rng.between(1, count - 1) })
    app = samples.instance(
      "app{number}",
      u32(rng.between(32, 200)),
      host,
      u32(least_data_mb + rng.below(1000)),
    )
    instances.push(app)
    machines[host].memory_mb += app.memory_mb
  }

  for _ in 0..machines[0].memory_mb { machines[rng.between(1, count - 1)].memory_mb += 1 }
  if needs_a_detour {
    for at, (name, needs, has) in [("x", 2, 5), ("y", 4, 5), ("z", 3, 4)] {
      instances.push(samples.instance(name, u32(needs * 1_000_000), at, 500))
      machines[at].memory_mb += u32(has * 1_000_000)
    }

    for edit machine in machines { machine.memory_mb += 1000 }
  }

  Job { home: Home.new(machines, instances), leaving: 0 }
}

// Tries this many moves at random, in a home whose machine is empty already, and makes the safe
// ones.
fn scramble(edit rng: Rng, done: Job, tries: Int) -> Solvable {
  var instances = copy done.home.instances
  var hosts = instances.map(one => one.host), data_mb = 0
  for _ in 0..tries {
    index = rng.below(instances.size)
    to = Size(rng.below(done.home.machines.size))
    if not model.can_arrive(done.home, hosts, instances[index], to) { continue }
    hosts[index] = to
    data_mb += instances[index].data_mb
  }

  for index, host in hosts { instances[index].host = host }
  Solvable { job: Job { ..done, home: Home.new(done.home.machines, instances) }, data_mb }
}

// They have no memory yet.
fn draw_machines(edit rng: Rng, count: Size) -> List<Machine> {
  var machines = List<Machine>()
  for name in rng.sample(machine_names, count) {
    devices = rng.sample(device_names, Size([0, 1, 2, 2, 2, 3, 3, 3][rng.below(8)]))
    machines.push(Machine { name, memory_mb: 0, devices })
  }

  machines
}

// Returns the copies of a service, in any order. One of them is on `host`.
fn draw_service(
  edit rng: Rng,
  machines: [Machine],
  name: Str,
  memory_mb: u32,
  host: Size,
) -> List<Instance> {
  attached = machines[host].devices
  first = Instance {
    service: name,
    memory_mb,
    data_mb: u32(rng.below(3) * rng.below(50)),
    devices: rng.sample(attached, Size(min([0, 0, 0, 0, 1, 2, 2, 3][rng.below(8)], attached.size))),
    host,
  }

  var copies: List<Instance> = [first]
  if rng.below(4) == 0 {
    for at, machine in machines {
      has_devices = first.devices.all(device => machine.devices.has(device))
      if at != host and has_devices and rng.below(2) == 0 {
        copies.push(Instance { ..first, host: at })
      }
    }
  }

  rng.shuffle(edit copies)
  copies
}

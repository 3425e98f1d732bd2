import random { Rng }
import ./drawn
import ./files { file, file_of, machine }
import ./samples { instance }

const two_machines: List<Text> = [machine("a", 8, ["gpu"]), machine("b", 4)]

// Returns a service named dns that needs 4 MB, with these other fields.
fn dns(fields: Str) -> Text {
  `{"name": "dns", "memory_mb": 4, "data_mb": 1, ` + fields + "}"
}

fn dns_file(fields: Str) -> Text { file(two_machines, [dns(fields)]) }

fn complaint(source: Str) -> Text {
  _ = parse(source) catch e { return "{e}" }
  "accepted"
}

test "a service has an instance on each of its machines" {
  read_home = parse(dns_file(`"on": ["b", "a"]`))
  expect read_home.instances == [instance("dns", 4, 1), instance("dns", 4, 0)]
  expect read_home.machines == [
    Machine { name: "a", memory_mb: 8, devices: ["gpu"] },
    Machine { name: "b", memory_mb: 4, devices: [] },
  ]
}

test "a service keeps its devices" {
  expect parse(dns_file(`"on": ["a"], "devices": ["gpu"]`)).instances
    == [instance("dns", 4, 0, device: "gpu")]
}

test "a home that keeps the rules is read back as it was written" (seed: u64) {
  job = drawn.varied_job(seed)
  for written in [job.home, drawn.with_spares(job, seed).home, drawn.solvable_job(seed).job.home] {
    read_home = parse(file_of(written))
    expect read_home.machines == written.machines and read_home.instances == written.instances
  }
}

test "a home that already breaks a rule is refused" {
  expect complaint(dns_file(`"on": ["a", "a"]`)) == "two copies of dns are on a"
  expect complaint(dns_file(`"on": ["b"], "devices": ["gpu"]`)) == "dns is on b, which has no gpu"
  expect complaint(file([machine("a", 3)], [dns(`"on": ["a"]`)]))
    == "the services on a need 4 MB, but it has 3 MB"
}

test "names have to be known and different" {
  expect complaint(dns_file(`"on": ["z"]`)) == "dns is on z, which isn't listed"
  expect complaint(file(two_machines, [dns(`"on": ["a"]`), dns(`"on": ["b"]`)]))
    == "two services are named dns"
  expect complaint(file(two_machines + two_machines, [])) == "two machines are named a"
}

test "a bad field is refused with its path" {
  expect parse(dns_file(`"on": []`)) fails json.Error { path: "services[0].on", .. }
  expect complaint(dns_file(`"on": ["a"], "device": ["gpu"]`)).contains("device")
  expect parse(
    file([`{"name": "a", "memory_mb": ` + each("-1", "1.5", "4294967296") + "}"], [])
  ) fails json.Error { path: "machines[0].memory_mb", .. }
  expect parse(
    file([`{"memory_mb": 1, "name": "` + each("", " ", `a\nb`) + `"}`], [])
  ) fails json.Error { path: "machines[0].name", .. }
}

test "each copy has its service's stop_cost and min_copies" {
  (fields, stop_cost, min_copies) = each(
    (`"stop_cost": 1`, 1, 0),
    (`"stop_cost": 7, "min_copies": 0`, 7, 0),
    (`"stop_cost": 4294967295, "min_copies": 2`, 4_294_967_295, 2),
  )

  pair = parse(dns_file(`"on": ["a", "b"], ` + fields)).instances
  expect pair.count(one => one.stop_cost == stop_cost and one.min_copies == min_copies) == 2
}

test "any other stop_cost is refused by name" {
  value = each("0", "-1", "4294967296", "1.5", `"5"`, "true", "null")
  expect complaint(dns_file(`"on": ["a"], "stop_cost": ` + value))
    .starts_with(`"services[0].stop_cost": `)
}

test "any other min_copies is refused by name" {
  pair = `"on": ["a", "b"], "stop_cost": 1, "min_copies": `
  for value in ["-1", "3"] {
    expect complaint(dns_file(pair + value))
      == `"services[0]": min_copies must be from 0 to the number of copies`
  }

  for value in ["1.5", `"1"`, "null", "99999999999999999999"] {
    expect complaint(dns_file(pair + value)).starts_with(`"services[0].min_copies": `)
  }
}

test "min_copies is only allowed beside stop_cost" {
  expect complaint(dns_file(`"on": ["a"], "min_copies": ` + each("0", "1")))
    == `"services[0]": min_copies is only allowed beside stop_cost`
}

// All that Unicode gives the property White_Space.
const white_space = "\t\n\u{b}\u{c}\r \u{85}\u{a0}\u{1680}\u{2000}\u{2001}\u{2002}\u{2003}\u{2004}"
  + "\u{2005}\u{2006}\u{2007}\u{2008}\u{2009}\u{200a}\u{2028}\u{2029}\u{202f}\u{205f}\u{3000}"

test "white space at either end of any name is refused with its path" {
  (path, before, name) = each(
    ("machines[1].name", `"name": `, "b"),
    ("machines[0].devices[0]", `8, "devices": [`, "gpu"),
    ("services[0].name", `"name": `, "dns"),
    ("services[0].devices[0]", `1, "devices": [`, "gpu"),
    ("services[0].on[0]", `"on": [`, "a"),
  )

  source = dns_file(`"devices": ["gpu"], "on": ["a"]`)
  expect complaint(source) == "accepted"
  for space in white_space.chars {
    for typed in ["{space}{name}", "{name}{space}"] {
      expect complaint(source.replace(before + json.encode(name), before + json.encode(typed)))
        == "\"{path}\": can't begin or end with a space"
    }
  }
}

test "a name with nothing but spaces is called blank" {
  expect complaint(file([machine("  ", 1)], []))
    == `"machines[0].name": can't be blank or have control characters`
}

test "any other printable character may end a name, and spaces may be inside one" {
  for code in 0..=0x10ffff {
    c = Char.of(u32(code)) else continue
    is_printable = not c.is_unsafe_to_print()
    may_end = is_printable and not white_space.contains("{c}")
    expect (Name.of("{c}a") is not none) == may_end
    expect (Name.of("a{c}") is not none) == may_end
    expect (Name.of("a{c}b") is not none) == is_printable
  }
}

// The spellings in each group differ only in the capitals A to Z, and no others do. Those that
// stand alone have the characters next to A and Z, the Kelvin sign, or é in its different forms.
const spelling_groups: List<List<Name>> = [
  ["az", "Az", "aZ", "AZ"],
  ["usb k", "USB K"],
  ["café", "CAFé"],
  ["CAFÉ"],
  ["cafe\u{301}"],
  ["usb \u{212a}"],
  ["usb  k"],
  ["@["],
  ["`["],
  ["@\{"],
]

fn draw_names(edit rng: Rng, most: Int) -> List<Name> {
  rng.sample(spelling_groups.flat_map(group => group), Size(rng.below(most + 1)))
}

// Returns a file whose names are all that could be wrong with it. Its services are on a machine
// that has their devices, though it may spell them differently.
fn draw_file(edit rng: Rng) -> HomeFile {
  var host = MachineEntry { name: "host", memory_mb: 0, devices: [] }
  var machines = List<MachineEntry>(), services = List<ServiceEntry>()
  for name in draw_names(edit rng, 4) {
    devices = draw_names(edit rng, 1)
    for device in devices {
      group =
        spelling_groups.first_where(one => one.has(device)) else panic("it was drawn from one")
      host.devices.push(group[rng.below(group.size)])
    }

    services.push(ServiceEntry { name, memory_mb: 0, data_mb: 0, devices, on: ["host"] })
  }

  for name in draw_names(edit rng, 4) {
    machines.push(MachineEntry { name, memory_mb: 0, devices: draw_names(edit rng, 2) })
  }

  machines.push(host)
  HomeFile { machines, services }
}

// Returns each complaint about capitals that would be true of these names.
fn true_complaints(kind: Str, names: [Name]) -> List<Text> {
  var complaints = List<Text>()
  for one in names {
    for other in names {
      if one != other and spelling_groups.any(group => group.has(one) and group.has(other)) {
        complaints.push("the {kind} {one} and {other} differ only in capitals")
      }
    }
  }

  complaints
}

test "a file is refused exactly when two names of one kind differ only in the capitals A to Z" {
  var outcomes = List<Text>()
  for seed in 0..3000 {
    var rng = random.new(u64(seed))
    written = draw_file(edit rng)
    var devices = List<Name>()
    for entry in written.machines { devices += entry.devices }
    for entry in written.services { devices += entry.devices }
    allowed = true_complaints("machines", written.machines.map(entry => entry.name))
      + true_complaints("services", written.services.map(entry => entry.name))
      + true_complaints("devices", devices)

    outcome = complaint(json.encode(written))
    expect if allowed.is_empty() { outcome == "accepted" } else { allowed.has(outcome) }
    outcomes.push(outcome)
  }

  for start in ["accepted", "the machines", "the services", "the devices"] {
    expect outcomes.count(outcome => outcome.starts_with(start)) >= 100
  }
}

test "a damaged file never causes a panic" (position: u16, new_byte: u8?) {
  var source = dns_file(`"on": ["a"], "devices": ["gpu"]`).into_bytes()
  at = Int(position) % source.size
  if new_byte is some(byte) { source[at] = byte } else { source.truncate(at) }
  _ = parse(source) catch _ { return }
}

// These tests run the real main, and the real Go code, on a simulated machine.
import shlex
import server/scenarios { CommandResult, run_command, start_command }
import ./drawn { Job }
import ./files { example, file, file_of }
import ./reader { Printout }

const roomy = `{"machines": [{"name": "a", "memory_mb": 4}, {"name": "b", "memory_mb": 4}], `
  + `"services": [{"name": "dns", "memory_mb": 1, "data_mb": 20, "on": ["a"]}]}`

const stuck = `{"machines": [{"name": "a", "memory_mb": 9, "devices": ["gpu"]}, `
  + `{"name": "b", "memory_mb": 4}], "services": [`
  + `{"name": "films", "memory_mb": 1, "data_mb": 1, "devices": ["gpu"], "on": ["a"]},`
  + `{"name": "dns", "memory_mb": 1, "data_mb": 1, "on": ["a", "b"]},`
  + `{"name": "wiki", "memory_mb": 3, "data_mb": 1, "on": ["a"]},`
  + `{"name": "photos", "memory_mb": 4, "data_mb": 1, "on": ["a"]}]}`

pub fn with_tool(scene: fn()) {
  scenarios.run(
    main,
    autostart: false,
    files: [("roomy", roomy), ("stuck", stuck), ("broken", "[")],
    () => {
      scenarios.write_file("example", example)
      scene()
    },
  )
}

// Saves the file as home.json, and runs the command.
pub fn run_on(contents: [u8], arguments: Str) -> CommandResult {
  scenarios.write_file("home.json", contents)
  run_command(arguments)
}

test "the search finds a safe order where the old placer's is unsafe" with scenarios {
  with_tool(() => {
    expect run_command("example attic") == CommandResult {
      stdout: """
        Old placer: unsafe at step 1: photos goes to desk, which would need 5,632 MB of its 4,096 MB
        Search:     5 moves, copying 10,820 MB

        To empty attic, follow the search's plan, one move at a time:
        1.  dns     attic -> desk       20 MB
        2.  wiki    desk -> attic      700 MB  temporary
        3.  photos  closet -> desk   9,000 MB
        4.  wiki    attic -> closet    700 MB
        5.  lights  attic -> closet    400 MB

        """,
    }
  })
}

test "an empty machine can be unplugged at once" with scenarios {
  with_tool(() => {
    expect run_command("roomy b") == CommandResult {
      stdout: """
        Old placer: 0 moves, copying 0 MB
        Search:     0 moves, copying 0 MB

        Nothing runs on b. It can be unplugged now.

        """,
    }
  })
}

test "each service that can't be placed is listed with its reason" with scenarios {
  with_tool(() => {
    expect run_command("stuck a") == CommandResult {
      exit_code: 1,
      stdout: """
        Old placer: couldn't place wiki, films, dns
        Search:     couldn't place films, dns, photos

        a can't be emptied. Couldn't place:
        films   no other machine has gpu
        dns     each copy needs a machine of its own, and too few would be left
        photos  couldn't make room for its 4 MB

        """,
    }
  })
}

test "if the search gives up, the old placer's plan is used if it's safe" with scenarios {
  with_tool(() => {
    expect run_command("--limit 1 roomy a") == CommandResult {
      stdout: """
        Old placer: 1 move, copying 20 MB
        Search:     couldn't place dns

        To empty a, follow the old placer's plan, one move at a time:
        1.  dns  a -> b  20 MB

        The search reached its limit, so a cheaper plan may exist.

        """,
    }
  })
}

test "giving up isn't reported as there being no plan" with scenarios {
  with_tool(() => {
    outcome = run_command("--limit 1 example attic")
    expect outcome.exit_code == 4
    expect outcome.stdout.contains("The search reached its limit, so a plan may still exist.")
  })
}

test "a missing device rules out a plan even if the search gives up" with scenarios {
  with_tool(() => {
    outcome = run_command("--limit 1 stuck a")
    expect outcome.exit_code == 1
    expect outcome.stdout.contains("a can't be emptied. The search reached its limit, so this list")
  })
}

test "giving up isn't reported as a lack of room" with scenarios {
  with_tool(() => {
    // There's room on b for wiki.
    expect run_command("--limit 1 stuck a").stdout
      .contains("wiki    the search stopped before it found room for its 3 MB\n")
  })
}

test "bad input exits with 2" with scenarios {
  with_tool(() => {
    expect run_command("absent a")
      == CommandResult { exit_code: 2, stderr: "unplug: \"absent\": no such file or folder\n" }
    expect run_command("roomy z")
      == CommandResult { exit_code: 2, stderr: "unplug: there's no machine named z\n" }
    expect run_command("broken a").exit_code == 2
    expect run_command("roomy").exit_code == 2
    expect run_command("--limit 0 roomy a").exit_code == 2
  })
}

fn write_home(machines: Str, services: Str) {
  scenarios.write_file("typed", file([machines], [services]))
}

fn run_home(machines: Str, services: Str, leaving: Str) -> CommandResult {
  write_home(machines, services)
  run_command(shlex.join(["typed", leaving]))
}

pub fn refusal(complaint: Str) -> CommandResult {
  CommandResult { exit_code: 2, stderr: "unplug: {complaint}\n" }
}

const attic_and_desk = `{"name": "attic", "memory_mb": 4096}, {"name": "desk", "memory_mb": 4096}`

fn dns(name: Str, machine: Str) -> Text {
  `{"name": "` + name + `", "memory_mb": 64, "data_mb": 5, "on": ["` + machine + `"]}`
}

// Asks to empty attic, where lights uses zigbee. The only other machine lists this device.
fn move_lights(device: Str) -> CommandResult {
  run_home(
    `{"name": "attic", "memory_mb": 4096, "devices": ["zigbee"]}, `
      + `{"name": "desk", "memory_mb": 4096, "devices": ["`
      + device
      + `"]}`,
    `{"name": "lights", "memory_mb": 512, "data_mb": 40, "devices": ["zigbee"], "on": ["attic"]}`,
    "attic",
  )
}

test "a name with a space at an end is refused" with scenarios {
  with_tool(() => {
    expect run_home(attic_and_desk, dns("dns", "attic") + "," + dns("dns ", "desk"), "attic")
      == refusal(`"services[1].name": can't begin or end with a space`)

    desks = `{"name": "desk", "memory_mb": 4096}, {"name": "desk ", "memory_mb": 4096}`
    expect run_home(desks, dns("dns", "desk "), "desk")
      == refusal(`"machines[1].name": can't begin or end with a space`)

    for device in ["zigbee ", `\u00a0zigbee`] {
      expect move_lights(device)
        == refusal(`"machines[1].devices[0]": can't begin or end with a space`)
    }
  })
}

test "two names of one kind that differ only in capitals are refused" with scenarios {
  with_tool(() => {
    expect move_lights("Zigbee") == refusal("the devices zigbee and Zigbee differ only in capitals")

    wiki = `{"name": "wiki", "memory_mb": 512, "data_mb": 700, "on": ["desk"]}`
    expect run_home(
      attic_and_desk,
      [dns("dns", "attic"), wiki, dns("DNS", "desk")].join(","),
      "attic",
    ) == refusal("the services dns and DNS differ only in capitals")

    machines = `{"name": "desk", "memory_mb": 4096}, {"name": "attic", "memory_mb": 4096}, `
      + `{"name": "Desk", "memory_mb": 4096}`
    expect run_home(machines, dns("dns", "Desk"), "desk")
      == refusal("the machines desk and Desk differ only in capitals")
  })
}

test "names of different kinds may be alike, and are printed as they were typed" with scenarios {
  with_tool(() => {
    machines = `{"name": "Living room", "memory_mb": 4096, "devices": ["zigbee"]}, `
      + `{"name": "nas", "memory_mb": 4096, "devices": ["zigbee"]}`
    services = `{"name": "Zigbee", "memory_mb": 512, "data_mb": 40, "devices": ["zigbee"], `
      + `"on": ["Living room"]}, {"name": "NAS", "memory_mb": 1024, "data_mb": 9000, "on": ["nas"]}`
    expect run_home(machines, services, "Living room") == CommandResult {
      stdout: """
        Old placer: 1 move, copying 40 MB
        Search:     1 move, copying 40 MB

        To empty Living room, follow the search's plan, one move at a time:
        1.  Zigbee  Living room -> nas  40 MB

        """,
    }
  })
}

test "a machine is only found by its exact name" with scenarios {
  with_tool(() => {
    for name in ["Attic", "attic "] {
      expect run_home(attic_and_desk, dns("dns", "attic"), name)
        == refusal("there's no machine named {name}")
    }

    expect run_home(attic_and_desk, dns("dns", "Attic"), "attic")
      == refusal("dns is on Attic, which isn't listed")
  })
}

// Asks to empty attic, where lights needs these devices. desk has those in `on_desk`.
fn move_lights_needing(devices: Str, on_desk: Str) -> CommandResult {
  machines = [
    `{"name": "attic", "memory_mb": 4096, "devices": ["disks", "zigbee"]}`,
    `{"name": "desk", "memory_mb": 4096, "devices": ` + on_desk + "}",
    `{"name": "closet", "memory_mb": 4096}`,
  ]
  lights = `{"name": "lights", "memory_mb": 512, "data_mb": 400, "on": ["attic"], "devices": `
  run_home(machines.join(","), lights + devices + "}", "attic")
}

test "a device that's listed twice is named once, where it's first listed" with scenarios {
  with_tool(() => {
    heading = """
      Old placer: couldn't place lights
      Search:     couldn't place lights

      attic can't be emptied. Couldn't place:

      """
    expect move_lights_needing(`["zigbee", "zigbee"]`, "[]")
      == CommandResult { exit_code: 1, stdout: heading + "lights  no other machine has zigbee\n" }
    expect move_lights_needing(`["zigbee", "disks", "zigbee"]`, `["disks"]`) == CommandResult {
      exit_code: 1,
      stdout: heading + "lights  no other machine has zigbee and disks\n",
    }

    expect move_lights_needing(`["zigbee", "zigbee"]`, `["zigbee"]`) == CommandResult {
      stdout: """
        Old placer: 1 move, copying 400 MB
        Search:     1 move, copying 400 MB

        To empty attic, follow the search's plan, one move at a time:
        1.  lights  attic -> desk  400 MB

        """,
    }
  })
}

test "--late-stops is in the help, and takes no value" with scenarios {
  with_tool(() => {
    expect run_command("--help").stdout.contains("--late-stops")
    expect run_command("--late-stops=yes roomy a").exit_code == 2
  })
}

test "a plan that can't be written exits with 3" with scenarios {
  with_tool(() => {
    process = start_command("roomy a")
    process.close_output()
    expect process.wait_for_exit(1m) == 3
  })
}

pub fn run_job(job: Job, limit: Limit?, flag: Str = "") -> Printout {
  scenarios.write_file("drawn", file_of(job.home))
  option = if limit is some(moves) { "--limit {moves} " } else { "" }
  reader.read(run_command(option + shlex.join(["drawn", job.leaving_name()]) + " {flag}"))
}

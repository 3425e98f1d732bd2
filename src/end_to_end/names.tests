// Worked cases about the names of machines, services and devices.
import server/scenarios { CommandResult }
import /src/files { file, machine, service, three_machines }
import /src/main { refusal, run_on, with_tool }

fn small_service(name: Text, host: Text) -> Text { service(name, 64, 5, on: [host]) }

// Asks to empty attic, where lights runs.
fn move_lights(needs: List<Text>, desk_has: List<Text>) -> CommandResult {
  machines = three_machines(attic_has: ["disks", "zigbee"], desk_has: desk_has)
  lights = service("lights", 512, 400, on: ["attic"], devices: needs)
  run_on(file(machines, [lights]), "home.json attic")
}

test "a name with a space at an end is refused" with scenarios {
  with_tool(() => {
    services = [small_service("dns", "attic"), small_service("dns ", "desk")]
    expect run_on(file(three_machines(), services), "home.json attic")
      == refusal(`"services[1].name": can't begin or end with a space`)

    desks = [machine("desk", 4096), machine("desk ", 4096)]
    expect run_on(file(desks, [small_service("dns", "desk ")]), "home.json desk")
      == refusal(`"machines[1].name": can't begin or end with a space`)

    for device in ["zigbee ", "\u{a0}zigbee"] {
      expect move_lights(needs: ["zigbee"], desk_has: [device])
        == refusal(`"machines[1].devices[0]": can't begin or end with a space`)
    }
  })
}

test "a space at an end is refused if it's written as an escape" with scenarios {
  with_tool(() => {
    plain = file(three_machines(desk_has: ["zigbee"]), [])
    expect run_on(plain.replace("zigbee", `\u00a0zigbee`), "home.json attic")
      == refusal(`"machines[1].devices[0]": can't begin or end with a space`)
  })
}

test "two names of one kind that differ only in capitals are refused" with scenarios {
  with_tool(() => {
    expect move_lights(needs: ["zigbee"], desk_has: ["Zigbee"])
      == refusal("the devices zigbee and Zigbee differ only in capitals")

    services = [
      small_service("dns", "attic"),
      small_service("wiki", "desk"),
      small_service("DNS", "desk"),
    ]
    expect run_on(file(three_machines(), services), "home.json attic")
      == refusal("the services dns and DNS differ only in capitals")

    machines = [machine("desk", 4096), machine("attic", 4096), machine("Desk", 4096)]
    expect run_on(file(machines, [small_service("dns", "Desk")]), "home.json desk")
      == refusal("the machines desk and Desk differ only in capitals")
  })
}

test "names of different kinds may be alike, and are printed as they were typed" with scenarios {
  with_tool(() => {
    machines = [machine("Living room", 4096, ["zigbee"]), machine("nas", 4096, ["zigbee"])]
    services = [
      service("Zigbee", 512, 40, on: ["Living room"], devices: ["zigbee"]),
      service("NAS", 1024, 9000, on: ["nas"]),
    ]

    expect run_on(file(machines, services), "home.json 'Living room'") == CommandResult {
      stdout: """
        Old placer: 1 move, copying 40 MB
        Search:     1 move, copying 40 MB

        To empty Living room, follow the search's plan, one move at a time:
        1.  Zigbee  Living room -> nas  40 MB

        """,
    }
  })
}

test "a machine is only found by its exact name" with scenarios {
  with_tool(() => {
    for name in ["Attic", "attic "] {
      expect run_on(file(three_machines(), [small_service("dns", "attic")]), "home.json '{name}'")
        == refusal("there's no machine named {name}")
    }

    expect run_on(file(three_machines(), [small_service("dns", "Attic")]), "home.json attic")
      == refusal("dns is on Attic, which isn't listed")
  })
}

test "a device that's listed twice is named once, where it's first listed" with scenarios {
  with_tool(() => {
    heading = """
      Old placer: couldn't place lights
      Search:     couldn't place lights

      attic can't be emptied. Couldn't place:

      """
    expect move_lights(needs: ["zigbee", "zigbee"], desk_has: [])
      == CommandResult { exit_code: 1, stdout: heading + "lights  no other machine has zigbee\n" }
    expect move_lights(needs: ["zigbee", "disks", "zigbee"], desk_has: ["disks"]) == CommandResult {
      exit_code: 1,
      stdout: heading + "lights  no other machine has zigbee and disks\n",
    }

    expect move_lights(needs: ["zigbee", "zigbee"], desk_has: ["zigbee"]) == CommandResult {
      stdout: """
        Old placer: 1 move, copying 400 MB
        Search:     1 move, copying 400 MB

        To empty attic, follow the search's plan, one move at a time:
        1.  lights  attic -> desk  400 MB

        """,
    }
  })
}

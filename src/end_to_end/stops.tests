// Worked cases with services that can be spared.
import server/scenarios { CommandResult }
import /src/files { file, service, three_machines }
import /src/main { refusal, run_on, with_tool }

test "a service that's tied to the machine is stopped, if it can be spared" with scenarios {
  with_tool(() => {
    machines = three_machines([4096, 4096, 1024], desk_has: ["disks"])
    services = [
      service("wiki", 2048, 700, on: ["desk"]),
      service("backup", 512, 100, on: ["desk"], devices: ["disks"], stop_cost: 5),
    ]

    expect run_on(file(machines, services), "home.json desk") == CommandResult {
      stdout: """
        Old placer: couldn't place backup
        Search:     1 stop, costing 5, and 1 move, copying 700 MB

        To empty desk, follow the search's plan, one step at a time:
        1.  backup  stop on desk
        2.  wiki    desk -> attic  700 MB

        """,
    }
  })
}

test "a copy too many is stopped, even with nothing to move" with scenarios {
  with_tool(() => {
    machines = three_machines()
    services = [
      service("dns", 256, 20, on: ["desk", "attic", "closet"], stop_cost: 3, min_copies: 2),
      service("wiki", 2048, 700, on: ["desk"], stop_cost: 1),
    ]

    expect run_on(file(machines, services), "home.json attic") == CommandResult {
      stdout: """
        Old placer: couldn't place dns
        Search:     1 stop, costing 3, and 0 moves, copying 0 MB

        To empty attic, follow the search's plan, one step at a time:
        1.  dns  stop on attic

        """,
    }
  })
}

test "the cheapest stops make room on another machine" with scenarios {
  with_tool(() => {
    machines = three_machines()
    services = [
      service("photos", 3072, 9000, on: ["attic"]),
      service("torrents", 1536, 50, on: ["desk"], stop_cost: 3),
      service("games", 4096, 30000, on: ["closet"], stop_cost: 6),
      service("graphs", 1536, 800, on: ["desk"], stop_cost: 2),
      service("feeds", 256, 10, on: ["desk"], stop_cost: 1),
    ]

    expect run_on(file(machines, services), "home.json attic") == CommandResult {
      stdout: """
        Old placer: couldn't place torrents, graphs
        Search:     2 stops, costing 5, and 1 move, copying 9,000 MB

        To empty attic, follow the search's plan, one step at a time:
        1.  torrents  stop on desk
        2.  graphs    stop on desk
        3.  photos    attic -> desk  9,000 MB

        """,
    }
  })
}

test "nothing is stopped if moves will do, however much they copy" with scenarios {
  with_tool(() => {
    machines = three_machines(attic_has: ["zigbee"], desk_has: ["disks"], closet_has: ["zigbee"])
    services = [
      service("lights", 1536, 400, on: ["attic"], devices: ["zigbee"]),
      service("dns", 256, 20, on: ["attic", "closet"]),
      service("photos", 3072, 9000, on: ["closet"], stop_cost: 1),
      service("wiki", 2048, 700, on: ["desk"], stop_cost: 1),
      service("backup", 512, 100, on: ["desk"], devices: ["disks"]),
    ]

    expect run_on(file(machines, services), "home.json attic") == CommandResult {
      stdout: """
        Old placer: unsafe at step 1: photos goes to desk, which would need 5,632 MB of its 4,096 MB
        Search:     5 moves, copying 10,820 MB

        To empty attic, follow the search's plan, one move at a time:
        1.  dns     attic -> desk       20 MB
        2.  wiki    desk -> attic      700 MB  temporary
        3.  photos  closet -> desk   9,000 MB
        4.  wiki    attic -> closet    700 MB
        5.  lights  attic -> closet    400 MB

        """,
    }
  })
}

test "of two stops that cost the same, the one that saves more copying is made" with scenarios {
  with_tool(() => {
    machines = three_machines([4096, 4096, 2048], attic_has: ["zigbee"], closet_has: ["zigbee"])
    services = [
      service("lights", 2048, 400, on: ["attic"], devices: ["zigbee"]),
      service("wiki", 1024, 700, on: ["closet"], stop_cost: 4),
      service("music", 1024, 20000, on: ["closet"], stop_cost: 4),
      service("photos", 3072, 9000, on: ["desk"]),
    ]

    expect run_on(file(machines, services), "home.json attic") == CommandResult {
      stdout: """
        Old placer: couldn't place music
        Search:     1 stop, costing 4, and 2 moves, copying 1,100 MB

        To empty attic, follow the search's plan, one step at a time:
        1.  music   stop on closet
        2.  wiki    closet -> desk   700 MB
        3.  lights  attic -> closet  400 MB

        """,
    }
  })
}

test "a costly service stops if a cheap one has to keep a copy" with scenarios {
  with_tool(() => {
    machines = three_machines([4096, 4096, 512])
    services = [
      service("proxy", 1024, 10, on: ["attic", "desk"], stop_cost: 1, min_copies: 1),
      service("photos", 2048, 9000, on: ["attic"]),
      service("games", 2048, 30000, on: ["desk"], stop_cost: 1500),
    ]

    expect run_on(file(machines, services), "home.json attic") == CommandResult {
      stdout: """
        Old placer: couldn't place proxy
        Search:     2 stops, costing 1,501, and 1 move, copying 9,000 MB

        To empty attic, follow the search's plan, one step at a time:
        1.  proxy   stop on attic
        2.  games   stop on desk
        3.  photos  attic -> desk  9,000 MB

        """,
    }
  })
}

test "a service that can be spared isn't listed as having to stay" with scenarios {
  with_tool(() => {
    machines = three_machines(attic_has: ["zigbee", "disks"])
    services = [
      service("backup", 1024, 100, on: ["attic"], devices: ["disks"], stop_cost: 5),
      service("lights", 512, 400, on: ["attic"], devices: ["zigbee"]),
      service("dns", 256, 20, on: ["attic", "desk", "closet"], stop_cost: 1, min_copies: 2),
    ]

    expect run_on(file(machines, services), "home.json attic") == CommandResult {
      exit_code: 1,
      stdout: """
        Old placer: couldn't place backup, lights, dns
        Search:     couldn't place lights

        attic can't be emptied. Couldn't place:
        lights  no other machine has zigbee

        """,
    }
  })
}

test "min_copies by itself is refused" with scenarios {
  with_tool(() => {
    machines = three_machines()
    services = [service("dns", 256, 20, on: ["attic", "desk", "closet"], min_copies: 2)]

    expect run_on(file(machines, services), "home.json attic")
      == refusal(`"services[0]": min_copies is only allowed beside stop_cost`)
  })
}

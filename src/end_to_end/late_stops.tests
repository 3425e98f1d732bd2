// Worked cases for --late-stops.
import server/scenarios { CommandResult }
import /src/files { example, file, machine, service, three_machines }
import /src/main { run_on, with_tool }

test "a stop is put off until after the copying, but only if that's asked for" with scenarios {
  with_tool(() => {
    machines = three_machines([8192, 8192, 1024], attic_has: ["gpu"])
    services = [
      service("media", 2048, 14000, on: ["attic"], devices: ["gpu"], stop_cost: 8),
      service("photos", 4096, 180000, on: ["attic"]),
      service("wiki", 2048, 700, on: ["desk"], stop_cost: 1),
    ]

    expect run_on(file(machines, services), "--late-stops home.json attic") == CommandResult {
      stdout: """
        Old placer: couldn't place media
        Search:     1 stop, costing 8, and 1 move, copying 180,000 MB

        To empty attic, follow the search's plan, one step at a time:
        1.  photos  attic -> desk  180,000 MB
        2.  media   stop on attic

        """,
    }

    expect run_on(file(machines, services), "home.json attic") == CommandResult {
      stdout: """
        Old placer: couldn't place media
        Search:     1 stop, costing 8, and 1 move, copying 180,000 MB

        To empty attic, follow the search's plan, one step at a time:
        1.  media   stop on attic
        2.  photos  attic -> desk  180,000 MB

        """,
    }
  })
}

test "a stop comes between two moves if the second needs its room" with scenarios {
  with_tool(() => {
    machines = three_machines([4096, 2048, 4096], attic_has: ["zigbee", "tuner"], closet_has: [
      "zigbee", "gpu",
    ])
    services = [
      service("tv", 256, 300, on: ["attic"], devices: ["tuner"], stop_cost: 2),
      service("games", 2048, 30000, on: ["closet"], devices: ["gpu"], stop_cost: 6),
      service("lights", 3072, 400, on: ["attic"], devices: ["zigbee"]),
      service("wiki", 2048, 700, on: ["closet"]),
    ]

    expect run_on(file(machines, services), "--late-stops home.json attic") == CommandResult {
      stdout: """
        Old placer: couldn't place games, tv
        Search:     2 stops, costing 8, and 2 moves, copying 1,100 MB

        To empty attic, follow the search's plan, one step at a time:
        1.  wiki    closet -> desk   700 MB
        2.  games   stop on closet
        3.  lights  attic -> closet  400 MB
        4.  tv      stop on attic

        """,
    }
  })
}

test "--late-stops may come last" with scenarios {
  with_tool(() => {
    machines = three_machines([4096, 4096, 1024], desk_has: ["disks"])
    services = [
      service("wiki", 2048, 700, on: ["desk"], stop_cost: 1),
      service("backup", 512, 100, on: ["desk"], devices: ["disks"], stop_cost: 5),
      service("dns", 256, 20, on: ["attic", "desk", "closet"], stop_cost: 3, min_copies: 2),
    ]

    expect run_on(file(machines, services), "home.json desk --late-stops") == CommandResult {
      stdout: """
        Old placer: couldn't place backup, dns
        Search:     2 stops, costing 8, and 1 move, copying 700 MB

        To empty desk, follow the search's plan, one step at a time:
        1.  wiki    desk -> attic  700 MB
        2.  backup  stop on desk
        3.  dns     stop on desk

        """,
    }
  })
}

test "late stops are in the file's order, and are numbered as they're printed" with scenarios {
  with_tool(() => {
    machines = [machine("attic", 16384, ["gpu", "disks"]), machine("desk", 16384)]
    services = [
      service("tv", 256, 10, on: ["attic"], devices: ["gpu"], stop_cost: 900),
      service("backup", 256, 10, on: ["attic"], devices: ["disks"], stop_cost: 5),
      service("scrub", 256, 10, on: ["attic"], devices: ["disks"], stop_cost: 1),
      service("media", 256, 10, on: ["attic"], devices: ["gpu"], stop_cost: 80),
      service("photos", 4096, 180000, on: ["attic"]),
      service("games", 256, 10, on: ["attic"], devices: ["gpu"], stop_cost: 20),
      service("archive", 256, 10, on: ["attic"], devices: ["disks"], stop_cost: 2),
      service("faces", 256, 10, on: ["attic"], devices: ["gpu"], stop_cost: 7),
      service("share", 256, 10, on: ["attic"], devices: ["disks"], stop_cost: 30),
      service("speech", 256, 10, on: ["attic"], devices: ["gpu"], stop_cost: 4),
    ]

    expect run_on(file(machines, services), "--late-stops --limit 3000000 home.json attic")
      == CommandResult {
        stdout: """
          Old placer: couldn't place tv, backup, scrub, media, games, archive, faces, share, speech
          Search:     9 stops, costing 1,049, and 1 move, copying 180,000 MB

          To empty attic, follow the search's plan, one step at a time:
           1.  photos   attic -> desk  180,000 MB
           2.  tv       stop on attic
           3.  backup   stop on attic
           4.  scrub    stop on attic
           5.  media    stop on attic
           6.  games    stop on attic
           7.  archive  stop on attic
           8.  faces    stop on attic
           9.  share    stop on attic
          10.  speech   stop on attic

          """,
      }
  })
}

test "--late-stops changes nothing in a plan with no moves" with scenarios {
  with_tool(() => {
    machines = three_machines(attic_has: ["tuner"])
    services = [
      service("tv", 512, 900, on: ["attic"], devices: ["tuner"], stop_cost: 4),
      service("dns", 256, 20, on: ["desk", "attic", "closet"], stop_cost: 3, min_copies: 2),
    ]

    expect run_on(file(machines, services), "--late-stops home.json attic") == CommandResult {
      stdout: """
        Old placer: couldn't place tv, dns
        Search:     2 stops, costing 7, and 0 moves, copying 0 MB

        To empty attic, follow the search's plan, one step at a time:
        1.  tv   stop on attic
        2.  dns  stop on attic

        """,
    }
  })
}

test "--late-stops changes nothing in a plan with no stops" with scenarios {
  with_tool(() => {
    expect run_on(example, "--late-stops home.json attic") == run_on(example, "home.json attic")
  })
}

test "--late-stops changes nothing if there's no plan" with scenarios {
  with_tool(() => {
    machines = three_machines(attic_has: ["zigbee", "disks"])
    services = [
      service("backup", 512, 100, on: ["attic"], devices: ["disks"], stop_cost: 5),
      service("wiki", 2048, 700, on: ["attic"]),
      service("lights", 512, 400, on: ["attic"], devices: ["zigbee"]),
    ]

    expect run_on(file(machines, services), "--late-stops home.json attic") == CommandResult {
      exit_code: 1,
      stdout: """
        Old placer: couldn't place backup, lights
        Search:     couldn't place lights

        attic can't be emptied. Couldn't place:
        lights  no other machine has zigbee

        """,
    }
  })
}

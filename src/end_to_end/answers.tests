// Worked cases for each kind of answer: a plan, no plan, and a search that reached its limit.
import server/scenarios { CommandResult }
import /src/files { example, file, machine, roomy, service, three_machines }
import /src/main { run_on, with_tool }

const stuck: Text = file(
  [machine("a", 9, ["gpu"]), machine("b", 4)],
  [
    service("films", 1, 1, on: ["a"], devices: ["gpu"]),
    service("dns", 1, 1, on: ["a", "b"]),
    service("wiki", 3, 1, on: ["a"]),
    service("photos", 4, 1, on: ["a"]),
  ],
)

test "the search finds a safe order where the old placer's is unsafe" with scenarios {
  with_tool(() => {
    expect run_on(example, "home.json attic") == CommandResult {
      stdout: """
        Old placer: unsafe at step 1: photos goes to desk, which would need 5,632 MB of its 4,096 MB
        Search:     5 moves, copying 10,820 MB

        To empty attic, follow the search's plan, one move at a time:
        1.  dns     attic -> desk       20 MB
        2.  wiki    desk -> attic      700 MB  temporary
        3.  photos  closet -> desk   9,000 MB
        4.  wiki    attic -> closet    700 MB
        5.  lights  attic -> closet    400 MB

        """,
    }
  })
}

test "a fourth machine is used to make room" with scenarios {
  with_tool(() => {
    machines = three_machines([4096, 4096, 2048]) + [machine("laptop", 1024)]
    services = [
      service("photos", 4096, 9000, on: ["attic"]),
      service("wiki", 2048, 700, on: ["desk"]),
      service("git", 1024, 200, on: ["closet"]),
    ]

    expect run_on(file(machines, services), "home.json attic") == CommandResult {
      stdout: """
        Old placer: unsafe at step 1: photos goes to desk, which would need 6,144 MB of its 4,096 MB
        Search:     3 moves, copying 9,900 MB

        To empty attic, follow the search's plan, one move at a time:
        1.  git     closet -> laptop    200 MB
        2.  wiki    desk -> closet      700 MB
        3.  photos  attic -> desk     9,000 MB

        """,
    }
  })
}

test "an empty machine can be unplugged at once" with scenarios {
  with_tool(() => {
    expect run_on(roomy, "home.json b") == CommandResult {
      stdout: """
        Old placer: 0 moves, copying 0 MB
        Search:     0 moves, copying 0 MB

        Nothing runs on b. It can be unplugged now.

        """,
    }
  })
}

test "nothing moves for an empty machine, even if the old placer would move it" with scenarios {
  with_tool(() => {
    machines = three_machines()
    services = [service("wiki", 2048, 700, on: ["closet"])]
    expect run_on(file(machines, services), "home.json attic") == CommandResult {
      stdout: """
        Old placer: 1 move, copying 700 MB
        Search:     0 moves, copying 0 MB

        Nothing runs on attic. It can be unplugged now.

        """,
    }
  })
}

test "each service that can't be placed is listed with its reason" with scenarios {
  with_tool(() => {
    expect run_on(stuck, "home.json a") == CommandResult {
      exit_code: 1,
      stdout: """
        Old placer: couldn't place wiki, films, dns
        Search:     couldn't place films, dns, photos

        a can't be emptied. Couldn't place:
        films   no other machine has gpu
        dns     each copy needs a machine of its own, and too few would be left
        photos  couldn't make room for its 4 MB

        """,
    }
  })
}

test "with three machines, all three reasons can be given together" with scenarios {
  with_tool(() => {
    machines = three_machines([8192, 4096, 2048], attic_has: ["gpu"])
    services = [
      service("media", 1024, 500, on: ["attic"], devices: ["gpu"]),
      service("dns", 256, 20, on: ["attic", "desk", "closet"]),
      service("photos", 5120, 9000, on: ["attic"]),
      service("wiki", 512, 700, on: ["attic"]),
    ]

    expect run_on(file(machines, services), "home.json attic") == CommandResult {
      exit_code: 1,
      stdout: """
        Old placer: couldn't place photos, media, dns
        Search:     couldn't place media, dns, photos

        attic can't be emptied. Couldn't place:
        media   no other machine has gpu
        dns     each copy needs a machine of its own, and too few would be left
        photos  couldn't make room for its 5,120 MB

        """,
    }
  })
}

test "if the search gives up, the old placer's plan is used if it's safe" with scenarios {
  with_tool(() => {
    expect run_on(roomy, "--limit 1 home.json a") == CommandResult {
      stdout: """
        Old placer: 1 move, copying 20 MB
        Search:     couldn't place dns

        To empty a, follow the old placer's plan, one move at a time:
        1.  dns  a -> b  20 MB

        The search reached its limit, so a cheaper plan may exist.

        """,
    }
  })
}

test "the old placer's plan wins if it's the only one" with scenarios {
  with_tool(() => {
    machines = three_machines([4096, 4096, 1024])
    services = [service("wiki", 2048, 700, on: ["attic"])]
    expect run_on(file(machines, services), "--limit 1 home.json attic") == CommandResult {
      stdout: """
        Old placer: 1 move, copying 700 MB
        Search:     couldn't place wiki

        To empty attic, follow the old placer's plan, one move at a time:
        1.  wiki  attic -> desk  700 MB

        The search reached its limit, so a cheaper plan may exist.

        """,
    }
  })
}

test "giving up isn't reported as there being no plan" with scenarios {
  with_tool(() => {
    outcome = run_on(example, "--limit 1 home.json attic")
    expect outcome.exit_code == 4
    expect outcome.stdout.contains("The search reached its limit, so a plan may still exist.")
  })
}

test "giving up exits with 4 if the old placer's plan is unsafe" with scenarios {
  with_tool(() => {
    machines = three_machines(attic_has: ["zigbee"], closet_has: ["zigbee"])
    services = [
      service("lights", 1536, 400, on: ["attic"], devices: ["zigbee"]),
      service("photos", 3072, 9000, on: ["closet"]),
      service("wiki", 2048, 700, on: ["desk"]),
    ]

    expect run_on(file(machines, services), "--limit 1 home.json attic") == CommandResult {
      exit_code: 4,
      stdout: """
        Old placer: unsafe at step 1: photos goes to desk, which would need 5,120 MB of its 4,096 MB
        Search:     couldn't place lights

        The search reached its limit, so a plan may still exist. Couldn't place:
        lights  the search stopped before it found room for its 1,536 MB

        """,
    }
  })
}

test "a missing device rules out a plan even if the search gives up" with scenarios {
  with_tool(() => {
    outcome = run_on(stuck, "--limit 1 home.json a")
    expect outcome.exit_code == 1
    expect outcome.stdout.contains("a can't be emptied. The search reached its limit, so this list")
  })
}

test "giving up isn't reported as a lack of room" with scenarios {
  with_tool(() => {
    // There's room on b for wiki.
    expect run_on(stuck, "--limit 1 home.json a").stdout
      .contains("wiki    the search stopped before it found room for its 3 MB\n")
  })
}

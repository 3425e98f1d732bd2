// Worked cases for each kind of answer: a plan, no plan, and a search that reached its limit.
import server/scenarios { CommandResult }
import /src/files { example, file, machine, roomy, service }
import /src/main { run_on, with_tool }

const stuck: Text = file(
  [machine("a", 9, ["gpu"]), machine("b", 4)],
  [
    service("films", 1, 1, on: ["a"], devices: ["gpu"]),
    service("dns", 1, 1, on: ["a", "b"]),
    service("wiki", 3, 1, on: ["a"]),
    service("photos", 4, 1, on: ["a"]),
  ],
)

test "the search finds a safe order where the old placer's is unsafe" with scenarios {
  with_tool(() => {
    expect run_on(example, "home.json attic") == CommandResult {
      stdout: """
        Old placer: unsafe at step 1: photos goes to desk, which would need 5,632 MB of its 4,096 MB
        Search:     5 moves, copying 10,820 MB

        To empty attic, follow the search's plan, one move at a time:
        1.  dns     attic -> desk       20 MB
        2.  wiki    desk -> attic      700 MB  temporary
        3.  photos  closet -> desk   9,000 MB
        4.  wiki    attic -> closet    700 MB
        5.  lights  attic -> closet    400 MB

        """,
    }
  })
}

test "an empty machine can be unplugged at once" with scenarios {
  with_tool(() => {
    expect run_on(roomy, "home.json b") == CommandResult {
      stdout: """
        Old placer: 0 moves, copying 0 MB
        Search:     0 moves, copying 0 MB

        Nothing runs on b. It can be unplugged now.

        """,
    }
  })
}

test "each service that can't be placed is listed with its reason" with scenarios {
  with_tool(() => {
    expect run_on(stuck, "home.json a") == CommandResult {
      exit_code: 1,
      stdout: """
        Old placer: couldn't place wiki, films, dns
        Search:     couldn't place films, dns, photos

        a can't be emptied. Couldn't place:
        films   no other machine has gpu
        dns     each copy needs a machine of its own, and too few would be left
        photos  couldn't make room for its 4 MB

        """,
    }
  })
}

test "if the search gives up, the old placer's plan is used if it's safe" with scenarios {
  with_tool(() => {
    expect run_on(roomy, "--limit 1 home.json a") == CommandResult {
      stdout: """
        Old placer: 1 move, copying 20 MB
        Search:     couldn't place dns

        To empty a, follow the old placer's plan, one move at a time:
        1.  dns  a -> b  20 MB

        The search reached its limit, so a cheaper plan may exist.

        """,
    }
  })
}

test "giving up isn't reported as there being no plan" with scenarios {
  with_tool(() => {
    outcome = run_on(example, "--limit 1 home.json attic")
    expect outcome.exit_code == 4
    expect outcome.stdout.contains("The search reached its limit, so a plan may still exist.")
  })
}

test "a missing device rules out a plan even if the search gives up" with scenarios {
  with_tool(() => {
    outcome = run_on(stuck, "--limit 1 home.json a")
    expect outcome.exit_code == 1
    expect outcome.stdout.contains("a can't be emptied. The search reached its limit, so this list")
  })
}

test "giving up isn't reported as a lack of room" with scenarios {
  with_tool(() => {
    // There's room on b for wiki.
    expect run_on(stuck, "--limit 1 home.json a").stdout
      .contains("wiki    the search stopped before it found room for its 3 MB\n")
  })
}

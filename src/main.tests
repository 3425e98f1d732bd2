// These tests run the real main, and the real Go code, on a simulated machine.
import server/scenarios { CommandResult, run_command, start_command }

const example: [u8] = embed "../examples/home.json"

const roomy = """
  \{"machines": [\{"name": "a", "memory_mb": 4}, \{"name": "b", "memory_mb": 4}],
   "services": [\{"name": "dns", "memory_mb": 1, "data_mb": 20, "on": ["a"]}]}
  """

fn with_tool(scene: fn()) {
  scenarios.run(main, autostart: false, files: [("roomy", roomy), ("broken", "[")], () => {
    scenarios.write_file("example", example)
    scene()
  })
}

test "the old placer's plan is printed if it's safe" with scenarios {
  with_tool(() => {
    expect run_command("roomy a") == CommandResult {
      stdout: """
        Old placer: 1 move, copying 20 MB

        To empty a, finish each move before you start the next:
        1.  dns  a -> b  20 MB

        """,
    }
  })
}

test "the step at which the old placer goes wrong is named" with scenarios {
  with_tool(() => {
    expect run_command("example attic") == CommandResult {
      exit_code: 1,
      stdout: "Old placer: unsafe at step 1: photos goes to desk, which would need 5,632 MB of its 4,096 MB\n",
    }
  })
}

test "bad input exits with 2" with scenarios {
  with_tool(() => {
    expect run_command("absent a")
      == CommandResult { exit_code: 2, stderr: "unplug: \"absent\": no such file or folder\n" }
    expect run_command("roomy z")
      == CommandResult { exit_code: 2, stderr: "unplug: there's no machine named z\n" }
    expect run_command("broken a").exit_code == 2
    expect run_command("roomy").exit_code == 2
  })
}

test "a plan that can't be written exits with 3" with scenarios {
  with_tool(() => {
    process = start_command("roomy a")
    process.close_output()
    expect process.wait_for_exit(1m) == 3
  })
}

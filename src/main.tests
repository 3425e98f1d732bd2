// Runs the real main, and the real Go code, on a simulated machine. The tests here are of its input
// and output, and those in end_to_end/ use the same helpers to test the answers.
import shlex
import server/scenarios { CommandResult, run_command, start_command }
import ./drawn { Job }
import ./files { file, file_of, roomy, service, three_machines }
import ./reader { Printout }

pub fn with_tool(scene: fn()) { scenarios.run(main, autostart: false, scene) }

// Saves the file as home.json, and runs the command.
pub fn run_on(contents: [u8], arguments: Str) -> CommandResult {
  scenarios.write_file("home.json", contents)
  run_command(arguments)
}

pub fn run_job(job: Job, limit: Limit?, flag: Str = "") -> Printout {
  option = if limit is some(moves) { "--limit {moves}" } else { "" }
  operands = shlex.join(["home.json", job.leaving_name()])
  reader.read(run_on(file_of(job.home), "{option} {operands} {flag}"))
}

pub fn refusal(complaint: Str) -> CommandResult {
  CommandResult { exit_code: 2, stderr: "unplug: {complaint}\n" }
}

test "bad input exits with 2" with scenarios {
  with_tool(() => {
    expect run_command("absent a") == refusal(`"absent": no such file or folder`)
    expect run_on(roomy, "home.json z") == refusal("there's no machine named z")
    expect run_on("[", "home.json a").exit_code == 2
    expect run_on(roomy, "home.json").exit_code == 2
    expect run_on(roomy, "--limit 0 home.json a").exit_code == 2
  })
}

test "a home that's overfull at the start is refused" with scenarios {
  with_tool(() => {
    services = [
      service("photos", 3072, 9000, on: ["desk"]),
      service("wiki", 1025, 700, on: ["desk"]),
    ]
    expect run_on(file(three_machines(), services), "home.json attic")
      == refusal("the services on desk need 4097 MB, but it has 4096 MB")
  })
}

test "a misspelled field is refused by name" with scenarios {
  with_tool(() => {
    lights = service("lights", 512, 400, on: ["attic"], devices: ["zigbee"])
    misspelled = file(three_machines(attic_has: ["zigbee"]), [lights.replace("devices", "devcies")])
    outcome = run_on(misspelled, "home.json attic")
    expect outcome.exit_code == 2 and outcome.stdout == "" and outcome.stderr.contains("devcies")
  })
}

test "--late-stops is in the help, and takes no value" with scenarios {
  with_tool(() => {
    expect run_command("--help").stdout.contains("--late-stops")
    expect run_on(roomy, "--late-stops=yes home.json a").exit_code == 2
  })
}

test "a plan that can't be written exits with 3" with scenarios {
  with_tool(() => {
    scenarios.write_file("home.json", roomy)
    process = start_command("home.json a")
    process.close_output()
    expect process.wait_for_exit(1m) == 3
  })
}

// unplug HOME MACHINE
//
// Prints an order of service moves that empties one machine.
import cli
import io
import system
import ./home { Home }
import ./home_file
import ./old_placer { OldPlacer }
import ./replay
import ./report

// Plans an order of service moves that empties one machine.
data Options {
  file: cli.File,  // a JSON file that lists the machines and services
  machine: Text,   // the machine to empty
}

Options is cli.Cli { file as "HOME", machine as "MACHINE" }

table Exit    | code: u8 {
  planned     | 0
  no_plan     | 1
  bad_input   | 2
  output_lost | 3
}

fn old_plan(home: Home, leaving: Size) -> (Text, Exit) {
  proposal = OldPlacer.drain(home.machines, home.instances, leaving)
  if not proposal.unplaced.is_empty() {
    return ("Old placer: couldn't place {proposal.unplaced.join(", ")}\n", :no_plan)
  }

  plan = replay.replay(home, leaving, proposal.moves) catch rejected {
    return ("Old placer: {report.rejection(home, rejected)}\n", :no_plan)
  }

  ("Old placer: {report.summary(plan)}\n\n{report.steps(plan)}", :planned)
}

fn complain(exit: Exit, message: Str) -> u8 {
  io.report(exit.code, "unplug: {system.unquoted_line(message)}")
}

fn main() -> u8 {
  options = cli.read<Options>("unplug") catch e { return cli.report(e) }
  home = home_file.parse(io.read(options.file.path())) catch e {
    return complain(:bad_input, "{e}")
  }

  leaving = home.find_machine(options.machine)
    else return complain(:bad_input, "there's no machine named {options.machine}")

  (text, exit) = old_plan(home, leaving)
  io.write_stdout(text) catch e {
    return complain(:output_lost, "the output is incomplete: {e}")
  }

  exit.code
}

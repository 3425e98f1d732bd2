// unplug [--limit N] [--late-stops] HOME MACHINE
//
// Prints an order of service moves that empties one machine, with any stops that it takes.
import cli
import io
import system
import ./budget { Limit, default_limit }
import ./choice
import ./home { Home }
import ./home_file
import ./old_placer { OldPlacer }
import ./puzzle { Puzzle }
import ./report
import ./search
import ./stopping

// Plans an order of service moves that empties one machine.
data Options {
  file: cli.File,                // a JSON file that lists the machines and services
  machine: Text,                 // the machine to empty
  limit: Limit = default_limit,  // how many moves a search may consider before it gives up
  late_stops: Bool,              // put off each stop for as long as the moves allow
}

Options is cli.Cli { file as "HOME", machine as "MACHINE" }

table Exit    | code: u8 {
  planned     | 0
  impossible  | 1
  bad_input   | 2
  output_lost | 3
  gave_up     | 4
}

fn plan(home: Home, leaving: Size, limit: Limit, has_late_stops: Bool) -> (Text, Exit) {
  proposal = OldPlacer.drain(home.machines, home.instances, leaving)
  puzzle = Puzzle(home, leaving)

  // No stop can beat a valid plan of the old placer's, so then the search tries none.
  found = if choice.judge(home, leaving, [], proposal.moves) is :valid(_) {
    search.find_moves(puzzle, limit)
  } else {
    stopping.find_steps(puzzle, limit)
  }

  chosen = choice.choose(home, leaving, proposal.moves, found.stops, found.moves)
  stranded: List<Size> = match chosen.search {
    :valid(_) => []
    :rejected(:left_behind(left)) => left
    :rejected(:bad_stop(_)) => panic("the search only stops what it may")
    :rejected(:bad_move(_, _, _)) => panic("the search only makes safe moves")
  }

  exit: Exit = if chosen.winner is not none {
    :planned
  } else if found.is_impossible() {
    :impossible
  } else {
    :gave_up
  }

  (report.full(puzzle, proposal.unplaced, stranded, found, chosen, has_late_stops), exit)
}

fn complain(exit: Exit, message: Str) -> u8 {
  io.report(exit.code, "unplug: {system.unquoted_line(message)}")
}

fn main() -> u8 {
  options = cli.read<Options>("unplug") catch e { return cli.report(e) }
  home = home_file.parse(io.read(options.file.path())) catch e {
    return complain(:bad_input, "{e}")
  }

  leaving = home.find_machine(options.machine)
    else return complain(:bad_input, "there's no machine named {options.machine}")

  (text, exit) = plan(home, leaving, options.limit, options.late_stops)
  io.write_stdout(text) catch e {
    return complain(:output_lost, "the output is incomplete: {e}")
  }

  exit.code
}

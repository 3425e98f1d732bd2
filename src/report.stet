// Words the results for the person who will make the moves.
import unicode
import ./choice { Choice, Planner, Verdict }
import ./findings { Findings }
import ./home { Home, Move }
import ./puzzle { Puzzle }
import ./replay { Objection, Plan }
import ./schedule { Step }

// Says how each planner did, and then gives the winning plan or the services that are stranded.
// `unplaced` are the services that the old placer gave up on, and `stranded` are the instances that
// the replay of the search's steps left behind.
pub fn full(
  puzzle: Puzzle,
  unplaced: [Text],
  stranded: [Size],
  found: Findings,
  choice: Choice,
  has_late_stops: Bool,
) -> Text {
  home = puzzle.home
  var text = "Old placer: {summary(home, choice.old_placer, unplaced)}\n"
    + "Search:     {summary(home, choice.search, names(home, stranded))}\n\n"

  match choice.winner {
    some(winner) => {
      text += steps(winner.planner, winner.plan, has_late_stops)
      if not found.is_best() {
        better = if winner.plan.stops.is_empty() {
          "a cheaper plan"
        } else {
          "a plan that stops less or copies less"
        }

        text += "\nThe search reached its limit, so {better} may exist.\n"
      }
    }
    none => text += no_plan(puzzle, stranded, found)
  }

  text
}

table title(planner: Planner) -> Str {
  :old_placer => "the old placer"
  :search     => "the search"
}

fn steps(planner: Planner, plan: Plan, has_late_stops: Bool) -> Text {
  leaving = plan.home.machines[plan.leaving].name
  if plan.stops.is_empty() and plan.moves.is_empty() {
    return "Nothing runs on {leaving}. It can be unplugged now.\n"
  }

  order = if has_late_stops {
    schedule.with_late_stops(plan)
  } else {
    schedule.with_early_stops(plan)
  }

  unit = if plan.stops.is_empty() { "move" } else { "step" }
  "To empty {leaving}, follow {title(planner)}'s plan, one {unit} at a time:\n"
    + unicode.format_table(step_rows(plan.home, order), [:right, :left, :left, :right])
}

// Lists the steps, and marks each move whose service will move again.
fn step_rows(home: Home, order: [Step]) -> List<List<Text>> {
  claim result.size == order.size
  claim every at, row in result { shows_step(row, home, at + 1, order[at]) }

  var rows = List<List<Text>>()
  for at, step in order {
    invariant rows.size == at
      and every done, row in rows { shows_step(row, home, done + 1, order[done]) }

    match step {
      :stop(index) => {
        instance = home.instances[index]
        rows.push(["{at + 1}.", instance.service, "stop on {home.machines[instance.host].name}"])
      }
      :move(move) => {
        instance = home.instances[move.instance]
        var row: List<Text> = [
          "{at + 1}.",
          instance.service,
          route(home, move),
          megabytes(instance.data_mb),
        ]
        if order[at + 1..].any(later => later is :move(next) and next.instance == move.instance) {
          row.push("temporary")
        }

        rows.push(row)
      }
    }
  }

  rows
}

// The row has the step's number, and the names of its service and its machines.
spec fn shows_step(row: [Text], home: Home, number: Int, step: Step) -> Bool {
  row.size >= 3 and row[0].bytes == signed_decimal(number) + ".".bytes and match step {
    :stop(index) => shows_stop(row, home, index)
    :move(move) => shows_move(row, home, move)
  }
}

spec fn shows_stop(row: [Text], home: Home, index: Size) -> Bool {
  home.instances.get(index) is some(instance)
    and home.machines.get(instance.host) is some(host)
    and row.size == 3
    and row[1] == instance.service
    and row[2].bytes == "stop on ".bytes + host.name.bytes
}

spec fn shows_move(row: [Text], home: Home, move: Move) -> Bool {
  home.instances.get(move.instance) is some(instance)
    and home.machines.get(move.from) is some(source)
    and home.machines.get(move.to) is some(destination)
    and row.size >= 3
    and row[1] == instance.service
    and row[2].bytes == source.name.bytes + " -> ".bytes + destination.name.bytes
}

fn no_plan(puzzle: Puzzle, stranded: [Size], found: Findings) -> Text {
  leaving = puzzle.home.machines[puzzle.leaving].name
  heading = if found.is_best() {
    "{leaving} can't be emptied."
  } else if found.is_impossible() {
    "{leaving} can't be emptied. The search reached its limit, so this list may be too long."
  } else {
    "The search reached its limit, so a plan may still exist."
  }

  rows = stranded.map(index => stranded_row(puzzle, index, found.is_best()))
  "{heading} Couldn't place:\n" + unicode.format_table(rows, [])
}

// A search that was cut short may have left a service that there's room for.
fn stranded_row(puzzle: Puzzle, index: Size, is_settled: Bool) -> List<Text> {
  instance = puzzle.home.instances[index]
  reason = match puzzle.obstacle(index) {
    :no_device => "no other machine has {Set.of(instance.devices).keys().join(" and ")}"
    :too_few_machines => "each copy needs a machine of its own, and too few would be left"
    :no_room if is_settled => "couldn't make room for its {megabytes(instance.memory_mb)}"
    :no_room => "the search stopped before it found room for its {megabytes(instance.memory_mb)}"
  }

  [instance.service, reason]
}

fn summary(home: Home, verdict: Verdict, unplaced: [Text]) -> Text {
  match verdict {
    :valid(plan) => totals(plan)
    :rejected(_) if not unplaced.is_empty() => "couldn't place {unplaced.join(", ")}"
    :rejected(:bad_stop(_)) => "makes a stop that isn't allowed"
    :rejected(:bad_move(step, move, objection)) =>
      "unsafe at step {step + 1}: {bad_move(home, move, objection)}"
    :rejected(:left_behind(left)) => "leaves {names(home, left).join(", ")} behind"
  }
}

fn totals(plan: Plan) -> Text {
  moves = "{plan.moves.size.with_noun("move")}, copying {megabytes(plan.data_mb)}"
  if plan.stops.is_empty() { return moves }
  "{plan.stops.size.with_noun("stop")}, costing {plan.stop_cost.with_commas()}, and {moves}"
}

fn names(home: Home, instances: [Size]) -> List<Text> {
  instances.map(index => home.instances[index].service)
}

fn bad_move(home: Home, move: Move, objection: Objection) -> Text {
  match objection {
    :impossible => "there's no such move"
    :missing_device(device) => "{arrival(home, move)}, which has no {device}"
    :shared_machine => "{arrival(home, move)}, which already runs a copy"
    :no_room(needed_mb) => "{arrival(home, move)}, which would need {megabytes(needed_mb)} of its "
      + megabytes(home.machines[move.to].memory_mb)
  }
}

fn arrival(home: Home, move: Move) -> Text {
  "{home.instances[move.instance].service} goes to {home.machines[move.to].name}"
}

fn route(home: Home, move: Move) -> Text {
  "{home.machines[move.from].name} -> {home.machines[move.to].name}"
}

fn megabytes(amount: Int) -> Text { "{amount.with_commas()} MB" }

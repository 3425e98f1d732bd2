// Words the results for the person who will make the moves.
import unicode
import ./home { Home, Move }
import ./replay { Objection, Plan, Rejection }

// Lists the moves in order, and marks each one whose service will move again.
pub fn steps(plan: Plan) -> Text {
  leaving = plan.home.machines[plan.leaving].name
  if plan.moves.is_empty() {
    return "Nothing runs on {leaving}. It can be unplugged now.\n"
  }

  var rows = List<List<Text>>()
  for step, move in plan.moves {
    instance = plan.home.instances[move.instance]
    var row: List<Text> = [
      "{step + 1}.",
      instance.service,
      route(plan.home, move),
      megabytes(instance.data_mb),
    ]
    if plan.moves[step + 1..].any(later => later.instance == move.instance) {
      row.push("temporary")
    }

    rows.push(row)
  }

  "To empty {leaving}, finish each move before you start the next:\n"
    + unicode.format_table(rows, [:right, :left, :left, :right])
}

pub fn summary(plan: Plan) -> Text {
  "{plan.moves.size.with_noun("move")}, copying {megabytes(plan.data_mb)}"
}

pub fn rejection(home: Home, rejected: Rejection) -> Text {
  match rejected {
    :bad_move(step, move, objection) =>
      "unsafe at step {step + 1}: {bad_move(home, move, objection)}"
    :left_behind(index) => "leaves {home.instances[index].service} behind"
  }
}

fn bad_move(home: Home, move: Move, objection: Objection) -> Text {
  match objection {
    :impossible => "there's no such move"
    :missing_device(device) => "{arrival(home, move)}, which has no {device}"
    :shared_machine => "{arrival(home, move)}, which already runs a copy"
    :no_room(needed_mb) => "{arrival(home, move)}, which would need {megabytes(needed_mb)} of its "
      + megabytes(home.machines[move.to].memory_mb)
  }
}

fn arrival(home: Home, move: Move) -> Text {
  "{home.instances[move.instance].service} goes to {home.machines[move.to].name}"
}

fn route(home: Home, move: Move) -> Text {
  "{home.machines[move.from].name} -> {home.machines[move.to].name}"
}

fn megabytes(amount: Int) -> Text { "{amount.with_commas()} MB" }

// Replays both planners' steps, and chooses between them.
import ./home { Home, Move }
import ./replay { Plan, Rejection }
import ./safety

pub type Verdict = valid(Plan) | rejected(Rejection)
pub type Planner = old_placer | search
pub data Winner { planner: Planner, plan: Plan }
pub data Choice { old_placer: Verdict, search: Verdict, winner: Winner? }

// The lower cost of stops wins, then less data, then fewer steps, and after that the search's plan.
pub fn choose(
  home: Home,
  leaving: Size,
  old_moves: [Move],
  searched_stops: [Size],
  searched_moves: [Move],
) -> Choice {
  spec is_old_valid = safety.is_valid(home, [], old_moves, leaving)
  spec is_searched_valid = safety.is_valid(home, searched_stops, searched_moves, leaving)
  claim (result.winner is not none) == (is_old_valid or is_searched_valid)
  claim if result.winner is some(winner) {
    winner.plan.home == home
      and winner.plan.leaving == leaving
      and (if winner.planner is :search {
        winner.plan.stops == searched_stops
      } else {
        winner.plan.stops.is_empty()
      })
      and winner.plan.moves == if winner.planner is :search { searched_moves } else { old_moves }
      and (if is_old_valid { is_no_worse(winner.plan, [], old_moves) })
      and (if is_searched_valid { is_no_worse(winner.plan, searched_stops, searched_moves) })
  }

  claim if result.search is :rejected(:left_behind(left)) {
    safety.leaves_only(home, searched_stops, searched_moves, leaving, left)
  }

  old_placer = judge(home, leaving, [], old_moves)
  search = judge(home, leaving, searched_stops, searched_moves)
  var winner: Winner? = none
  if search is :valid(plan) { winner = Winner { planner: :search, plan } }
  if old_placer is :valid(plan) and not (search is :valid(rival) and cost(rival) <= cost(plan)) {
    winner = Winner { planner: :old_placer, plan }
  }

  Choice { old_placer, search, winner }
}

pub fn judge(home: Home, leaving: Size, stops: [Size], moves: [Move]) -> Verdict {
  :valid(replay.replay(home, leaving, stops, moves) catch rejection { return :rejected(rejection) })
}

fn cost(plan: Plan) -> (Int, Int, Int) {
  (plan.stop_cost, plan.data_mb, plan.stops.size + plan.moves.size)
}

// The plan's stops cost less than these, or they cost the same and it copies no more.
spec fn is_no_worse(plan: Plan, stops: [Size], moves: [Move]) -> Bool {
  plan.stop_cost < safety.cost_of_stops(plan.home, stops)
    or (plan.stop_cost == safety.cost_of_stops(plan.home, stops)
      and plan.data_mb <= safety.data_copied(plan.home, moves))
}

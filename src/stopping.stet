// Chooses which copies to stop, if moves alone can't empty the machine.
//
// The best layout says which stops to try, and the search looks for moves after them. Those usually
// match the layout's score. Other sets of stops are tried only if they don't.
import ./budget { Budget, Limit }
import ./findings { Findings }
import ./packing
import ./packing_list { StopChoices }
import ./puzzle { Puzzle }
import ./score { Effort, Score }
import ./search

// `floors` has the search's floor for each set of stops that's been tried.
type Chooser { best: Findings, floors: Map<List<Size>, Score> = Map() }

// Finds the best stops and moves. If `search.find_moves` would find a plan, that's the answer.
pub fn find_steps(puzzle: Puzzle, limit: Limit) -> Findings {
  stoppable = List
    .filled_by(puzzle.pieces.size, index => Size(index))
    .filter(index => puzzle.stoppable_copies(index) > 0)
  if stoppable.is_empty() { return search.find_moves(puzzle, limit) }

  var budget = Budget(limit)
  unstopped = search.find_moves_after(puzzle, [], Score.bar_for_plans(), edit budget)
  if unstopped.stranded.is_empty() { return unstopped }

  var chooser = Chooser { best: stop_stranded(puzzle, unstopped) }
  var floor = Score.stranding(chooser.strand_fewest(puzzle, stoppable, limit))
  if chooser.best.stranded.is_empty() {
    chooser.floors[unstopped.stops] = unstopped.floor
    budget = Budget(limit)
    floor = chooser.explore(puzzle, StopChoices { optional: stoppable }, edit budget)
    if chooser.best.score.effort.stop_cost > floor.effort.stop_cost {
      chooser.drop_stops(puzzle, limit)
    }
  }

  Findings { ..chooser.best, floor: min(floor, chooser.best.score) }
}

// Looks for any plan, whatever its stops cost. Returns how many instances at least are stranded.
fn Chooser.strand_fewest(edit self, puzzle: Puzzle, stoppable: [Size], limit: Limit) -> Int {
  instances = puzzle.home.instances
  var budget = Budget(limit), most = List<Size>()
  for index in stoppable.sorted_by(index => instances[index].host != puzzle.leaving) {
    if can_add(puzzle, most, index) { most.push(index) }
  }

  _ = @attempt(puzzle, most.sorted(), edit budget)
  if @best.stranded.is_empty() { return 0 }

  // A stop never gets in the way, so all that could help is to keep other copies running instead.
  choices = StopChoices {
    certain: stoppable.filter(index => instances[index].min_copies == 0),
    optional: stoppable.filter(index => instances[index].min_copies > 0),
  }

  @explore(puzzle, choices, edit budget).stranded
}

// Looks for a better ending among these sets of stops, and returns a floor for all of them.
fn Chooser.explore(edit self, puzzle: Puzzle, choices: StopChoices, edit budget: Budget) -> Score {
  if choices.optional.is_empty() {
    return @attempt(puzzle, choices.certain.sorted(), edit budget)
  }

  target = packing.best_layout(puzzle, choices, @best.score, edit budget)
  if target.floor >= @best.score { return target.floor }

  chosen = choices.optional.filter(index => target.layout[index] is none)
  var floor = @attempt(puzzle, (choices.certain + chosen).sorted(), edit budget)

  // Each other set agrees with that one as far as some instance, and differs there.
  var certain = copy choices.certain
  for at, index in choices.optional {
    if @best.score <= target.floor or budget.is_used_up() { return target.floor }

    var others = StopChoices { certain, optional: choices.optional[at + 1..] }
    if chosen.has(index) {
      certain.push(index)
    } else if can_add(puzzle, certain, index) {
      others.certain.push(index)
    } else {
      continue
    }

    floor = min(floor, @explore(puzzle, others, edit budget))
  }

  max(floor, target.floor)
}

// Looks for a better ending with just these stops, and returns a floor for them.
fn Chooser.attempt(edit self, puzzle: Puzzle, stops: List<Size>, edit budget: Budget) -> Score {
  if @floors.get(stops) is some(floor) { return floor }

  found = search.find_moves_after(puzzle, stops, @best.score, edit budget)
  ending = stop_stranded(puzzle, found)
  if ending.score < @best.score { @best = ending }
  @floors[stops] = found.floor
  budget.spend(stops.size)  // They're kept, so the limit has to bound them too.
  found.floor
}

// The limit may have left a plan that stops far too much. This tries to do without each of its
// stops in turn, costliest first, with a share of the limit for each.
fn Chooser.drop_stops(edit self, puzzle: Puzzle, limit: Limit) {
  stops = @best.stops.sorted_by(index => -puzzle.home.cost_of([index]))
  for index in stops {
    var budget = Budget(limit.ceil_div(stops.size))
    _ = @attempt(puzzle, @best.stops.filter(other => other != index), edit budget)
  }
}

// Also stops each stranded instance that can be spared, and leaves out any moves that it made. That
// only leaves more room for the other moves.
fn stop_stranded(puzzle: Puzzle, found: Findings) -> Findings {
  var stops = copy found.stops, stranded = List<Size>()
  for index in found.stranded {
    if can_add(puzzle, stops, index) { stops.push(index) } else { stranded.push(index) }
  }

  moves = found.moves.filter(move => not stops.has(move.instance))
  var effort = Effort.of_stopping(puzzle.home, stops)
  for move in moves {
    effort = effort.plus(Effort.of_moving(puzzle.home.instances[move.instance]))
  }

  Findings { ..found, stops: stops.sorted(), moves, stranded, score: Score(stranded.size, effort) }
}

fn can_add(puzzle: Puzzle, stops: [Size], index: Size) -> Bool {
  puzzle.copies_among(stops, index) < puzzle.stoppable_copies(index)
}

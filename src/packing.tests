import ./drawn
import ./home { Home }
import ./samples { instance, machines, plenty, spare }

fn pack(puzzle: Puzzle, limit: Int, optional: [Size] = []) -> Packing {
  var budget = Budget(limit)
  best_layout(puzzle, StopChoices { optional }, Score.worst(), edit budget)
}

fn pack_first(start: Home) -> Packing { pack(Puzzle(start, 0), plenty) }

test "it makes room by moving the service with less data" {
  start = Home.new(machines([4, 4, 4]), [
    instance("big", 4, 0),
    instance("heavy", 2, 1, 900),
    instance("light", 2, 2, 5),
  ])

  score = Score(0, Effort { data_mb: 6, steps: 2 })
  expect pack_first(start) == Packing { layout: [2, 1, 1], score, floor: score }
  expect pack(Puzzle(start, 0), 1).floor == Score(0, Effort {})
}

test "it strands one large service and not two small ones" {
  start =
    Home.new(machines([9, 4]), [instance("x", 2, 0), instance("y", 4, 0), instance("z", 2, 0)])
  expect pack_first(start).layout == [1, 0, 1]
}

test "a service that's larger than all the free memory stays where it is" {
  // Everything would fit if y and z could trade places.
  start =
    Home.new(machines([2, 10, 9]), [instance("x", 2, 0), instance("y", 9, 1), instance("z", 8, 2)])
  expect pack_first(start).layout == [0, 1, 2]
}

test "it stops two cheap services and not one that costs more" {
  start = Home.new(machines([4, 4, 4]), [
    instance("photos", 4, 0),
    spare(instance("games", 4, 1), 6),
    spare(instance("feeds", 2, 2), 2),
    spare(instance("graphs", 2, 2), 3),
  ])

  expect pack(Puzzle(start, 0), 1000, [1, 2, 3]).layout == [2, 1, none, none]
  expect pack(Puzzle(start, 0), 1000, [1, 2]).layout == [1, none, 2, 2]
}

test "it stops no more copies than can be spared" {
  dns = List.filled_by(3, host => spare(instance("dns", 2, host), 1, 1))
  start = Home.new(machines([8, 3, 3]), dns + [instance("x", 3, 0), spare(instance("y", 3, 0), 9)])
  expect pack(Puzzle(start, 0), 1000, [0, 1, 2, 4]).score.effort.stop_cost == 2 + 9
}

test "a service with a copy too many isn't charged again for one that's certain to stop" {
  dns = List.filled_by(3, host => spare(instance("dns", 1, host), 5))
  start = Home.new(machines([9, 9, 9]), dns + [instance("x", 2, 1), instance("x", 2, 2)])
  var budget = Budget(1000)
  bar = Score(0, Effort { stop_cost: 6 })
  packed = best_layout(Puzzle(start, 0), StopChoices { certain: [1] }, bar, edit budget)
  expect packed.score == Score(0, Effort { stop_cost: 5, data_mb: 1, steps: 2 })
}

test "no plan of the model's beats the best layout" (seed: u64) {
  for job in [drawn.tight_job(seed), drawn.varied_job(seed)] {
    packed = pack(Puzzle(job.home, job.leaving), plenty)
    expect packed.floor == packed.score
    expect packed.score <= job.best_score()
  }
}

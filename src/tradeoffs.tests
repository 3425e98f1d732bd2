type Spares = List<(u8, u8)> where it.size <= 8

test "the least effort is exact, or else too low once neighbors are joined" (
  spares: Spares,
  room: u8,
) {
  most = each(1, 3, 256)
  var tradeoffs = Tradeoffs(), choices: List<(Int, Int)> = [(0, 0)]
  for (memory_mb, stop_cost) in spares {
    running = tradeoffs.plus(memory_mb, Effort {})
    tradeoffs = running.merged(tradeoffs.plus(0, Effort { stop_cost }), most)
    choices = choices.map(one => (one.0 + memory_mb, one.1))
      + choices.map(one => (one.0, one.1 + stop_cost))
  }

  cheapest = choices.filter(one => one.0 <= room).map(one => one.1).min() else panic("all may stop")
  least = tradeoffs.least_effort(room) else panic("all may stop")
  expect if most >= choices.size {
    least.stop_cost == cheapest
  } else {
    least.stop_cost <= cheapest
  }

  expect tradeoffs.count() <= most
  expect tradeoffs.least_memory() == 0 and tradeoffs.least_effort(-1) is none
}

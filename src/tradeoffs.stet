// What it takes to fit some instances into less and less memory, by stopping more of them. This is
// a knapsack problem, solved for every amount of memory at once.
import ./score { Effort }

// One choice of stops. `memory_mb` is what the instances that keep running need.
data Tradeoff { memory_mb: Int = 0, effort: Effort = Effort {} }

// Each takes more memory than the one before, and less effort.
pub type Tradeoffs { list: List<Tradeoff> }

// The tradeoffs for no instances.
pub fn Tradeoffs.new() -> Tradeoffs { Tradeoffs { list: [Tradeoff {}] } }

pub fn Tradeoffs.count(self) -> Int { @list.size }

pub fn Tradeoffs.least_memory(self) -> Int { @list[0].memory_mb }

// No choice that fits in this much memory takes less effort. Returns none if none fits.
pub fn Tradeoffs.least_effort(self, room_mb: Int) -> Effort? {
  @list[..@list.partition_point(one => one.memory_mb <= room_mb)].last()?.effort
}

pub fn Tradeoffs.plus(self, memory_mb: Int, effort: Effort) -> Tradeoffs {
  Tradeoffs {
    list: @list.map(one => Tradeoff {
      memory_mb: one.memory_mb + memory_mb,
      effort: one.effort.plus(effort),
    }),
  }
}

// Returns the best of both. Their number can double with each instance, so beyond `most`, neighbors
// are joined into one that's as good as each. `least_effort` may then be too low, but never too
// high.
pub fn Tradeoffs.merged(self, other: Tradeoffs, most: Int) -> Tradeoffs {
  var best = List<Tradeoff>()
  for one in (@list + other.list).sorted_by(one => (one.memory_mb, one.effort)) {
    if not (best.last() is some(last) and last.effort <= one.effort) { best.push(one) }
  }

  Tradeoffs {
    list: best.chunks(best.size.ceil_div(most))
      .map(run => Tradeoff { memory_mb: run[0].memory_mb, effort: run[run.size - 1].effort }),
  }
}

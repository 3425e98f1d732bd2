// The amounts of memory that some of a list's last instances add up to. This is a subset sum
// problem, solved for every amount and every tail of the list at once.

// Some of the last `tail` instances need just this much between them, and no shorter tail will do.
data Sum { memory_mb: Int, tail: Int }

// `list` has every sum up to `highest_mb`, in order.
pub type Sums { list: List<Sum>, highest_mb: Int }

// Their number can double with each instance, so it keeps only the lowest `most`, and the sum of
// none.
pub fn Sums.new(sizes: [Int], highest_mb: Int, most: Int) -> Sums {
  var sums = Sums { list: [Sum { memory_mb: 0, tail: 0 }], highest_mb }
  for at, size in reverse sizes {
    sums.add(size, sizes.size - at)
    if sums.list.get(most + 1) is some(dropped) {
      sums.highest_mb = dropped.memory_mb - 1
      sums.list.truncate(most + 1)
    }
  }

  sums
}

pub fn Sums.count(self) -> Int { @list.size }

// Merges in the sums that have one more instance.
fn Sums.add(edit self, size: Int, tail: Int) {
  var merged = List<Sum>(), next = 0
  for known in @list {
    memory_mb = known.memory_mb + size
    if memory_mb > @highest_mb { break }
    while next < @list.size and @list[next].memory_mb <= memory_mb {
      merged.push(@list[next])
      next += 1
    }

    if merged.last()?.memory_mb != memory_mb { merged.push(Sum { memory_mb, tail }) }
  }

  merged.extend(@list[next..])
  @list = merged
}

// No choice among the last `tail` instances fills more of this room.
pub fn Sums.best_fit(self, room_mb: Int, tail: Int) -> Int {
  if room_mb > @highest_mb { return room_mb }
  fitting = @list[..@list.partition_point(sum => sum.memory_mb <= room_mb)]
  fitting.last_where(sum => sum.tail <= tail)?.memory_mb else panic("the sum of none always fits")
}

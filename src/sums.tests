type Sizes = List<u8> where it.size <= 7

test "the best fit is exact, or else too high beyond the sums that were kept" (
  sizes: Sizes,
  room: u8,
  highest: u8,
) {
  most = each(0, 3, 128)
  sums = Sums(sizes.map(size => Int(size)), 3 * Int(highest), most)
  expect sums.count() <= most + 1

  room_mb = 2 * Int(room)
  var totals: List<Int> = [0]
  for tail in 0..=sizes.size {
    if tail > 0 {
      totals += totals.map(total => total + sizes[sizes.size - tail])
    }

    best_mb = totals.filter(total => total <= room_mb).max() else panic("0 is a total")
    expect best_mb <= sums.best_fit(room_mb, tail) <= room_mb
    if most == 128 and room_mb <= 3 * Int(highest) {
      expect sums.best_fit(room_mb, tail) == best_mb
    }
  }
}

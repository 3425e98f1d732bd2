type Sizes = List<u8> where it.size <= 7

test "a range is ruled out exactly when no choice is in it, unless it's beyond what was kept" (
  sizes: Sizes,
  least: u8,
  width: u8,
  highest: u8,
) {
  kept = each(0, 3, 128)
  highest_mb = 3 * Int(highest)
  most_mb = Int(least) + width % 8
  sums = Sums(sizes.map(size => Int(size)), highest_mb, kept)
  expect sums.count() <= kept + 1

  var totals: List<Int> = [0]
  for tail in 0..=sizes.size {
    if tail > 0 {
      totals += totals.map(total => total + sizes[sizes.size - tail])
    }

    if totals.any(total => least <= total <= most_mb) {
      expect sums.may_reach(least, most_mb, tail)
    } else if kept == 128 and most_mb <= highest_mb {
      expect not sums.may_reach(least, most_mb, tail)
    }
  }
}

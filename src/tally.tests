// Counts the kinds of case that drawn inputs lead to, so that a test can't pass by missing one.

pub type Tally { counts: Map<Text, Int> }

pub fn Tally.new() -> Tally { Tally { counts: Map() } }

pub fn Tally.add(edit self, kind: Str) { @counts.increment(kind) }

pub fn Tally.expect_at_least(self, least: Int, kinds: [Str]) {
  too_rare = kinds.filter(kind => (@counts.get(kind) else 0) < least)
  expect too_rare == []
}

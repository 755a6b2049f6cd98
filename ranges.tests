// Tries more kinds than a test could put in a survey.

const most_kinds = (1 << 32) - 1

test "the unseen kinds have a finite range of some width at the limits" {
  once = each(1, 2, 3, 1 << 16, 1 << 31, most_kinds - 1, most_kinds)
  twice = min(each(0, 1, 1 << 16, most_kinds), most_kinds - once)
  seen = each(once + twice, most_kinds)
  samples = each(2, 3, 1 << 53, Int.max_value())
  found = unseen(once, twice, seen, samples, each(Level.all))
  expect (found is none) == (once == 1 and twice == 0)
  if found is some(range) {
    expect 0.0 < range.low < estimates.chao(once, twice, samples) < range.high
    expect range.high.is_finite()
  }
}

// Tries more kinds than a test could put in a survey. That takes the private names of ranges.stet,
// so this file sits beside it. The tests of a survey's ranges are in tests/ranges.tests.

const most_kinds = (1 << 32) - 1

// An end that the code had to limit would equal its estimate, so these comparisons are strict.
fn expect_finite_around_estimates(once: Kinds, twice: Kinds, seen: Kinds, samples: Int, more: Int) {
  f0 = estimates.chao(once, twice, samples)
  for level in Level.all {
    remaining = unseen(once, twice, seen, samples, level)
    expect (remaining is none) == (f0 == 0.0)
    if remaining is some(range) { expect 0.0 < range.low < f0 < range.high < F64.infinity() }

    found = gain(once, twice, seen, samples, more, level)
    expect (found is none) == (f0 == 0.0)
    if found is some(range) {
      expect range.low < estimates.gain(f0, F64(once), samples, more) < range.high < F64.infinity()
      expect (range.low > 0.0) == (once_low(once, twice, level) > 0.0)
    }
  }
}

test "ranges are finite and surround their estimates at the limits" {
  once = each(1, 2, 3, 1 << 16, 1 << 31, most_kinds - 1, most_kinds)
  twice = min(each(0, 1, 1 << 16, most_kinds), most_kinds - once)
  seen = each(once + twice, most_kinds)
  samples = each(2, 3, 1 << 53, Int.max_value())
  expect_finite_around_estimates(once, twice, seen, samples, each(1, Int.max_value()))
}

type Samples = Int where it >= 2
type Effort = Int where it >= 1

test "ranges are finite and surround their estimates at any size" (
  sizes: [Kinds; 3],
  samples: Samples,
  more: Effort,
) {
  [once, rare, seen] = sizes.sorted() else panic("there are three")
  expect_finite_around_estimates(once, rare - once, seen, samples, more)
}

// A survey limits the gain from single observations to their number as a float, which above 2^53
// could be rounded up. The gain comes nearest to its effort when nearly every observation was new.
test "the gain from 2^53 or more single observations is well below their number" {
  twice = each(0, 1, 2, 1 << 16)
  once = each(1 << 27, 1 << 31, most_kinds - twice)
  more = each((1 << 53) + 3, Int.max_value())
  found = gain(once, twice, once + twice, once + 2 * twice, more, each(Level.all))
  expect found is some(range) and range.high < F64(more) * (1.0 - 1e-6)
}

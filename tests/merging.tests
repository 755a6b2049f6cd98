import ./steps { Moth }
import ./surveys { sessions_of }

test "a merge has the estimates of one survey of all the samples" (
  first: List<List<Moth>>,
  second: List<List<Moth>>,
) {
  var merged = sessions_of(second)
  merged.merge(sessions_of(first))
  whole = sessions_of(first + second)
  expect merged.chance_of_new() == whole.chance_of_new()
  expect merged.chance_per_observation() == whole.chance_per_observation()
  expect merged.richness() == whole.richness()
  expect merged.expected_gain(10) == whole.expected_gain(10)
}

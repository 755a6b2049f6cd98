// Checks the estimates against answers that were worked out by hand.
import unseen { Survey }
import ./surveys { observed_singly, sessions_of }

fn gain(survey: Survey<Int>, more: Int) -> F64 {
  survey.expected_gain(more) else panic("the survey should have two samples")
}

test "the chance of a new kind is the share of observations whose kind was seen once" {
  survey = observed_singly([1, 1, 1, 2, 5])
  expect survey.chance_of_new() == 0.3 and survey.chance_per_observation() == 0.3
  expect observed_singly([2, 5]).chance_of_new() == 0.0
  expect observed_singly([1, 1]).chance_of_new() == 1.0
}

test "the first observation is sure to be new" {
  expect observed_singly([]).chance_of_new() == 1.0
    and observed_singly([]).chance_per_observation() == 1.0
}

test "common kinds don't hide that every session finds something new" {
  survey = sessions_of([[1, 2, 3, 10, 11], [1, 2, 3, 12], [1, 2, 3]])
  expect survey.chance_of_new() == 1.0 and survey.chance_per_observation() == 0.25
}

test "empty sessions lower the chance for a session, but not for an observation" {
  survey = sessions_of([[1], [], [], []])
  expect survey.chance_of_new() == 0.25 and survey.chance_per_observation() == 1.0
}

test "richness goes by the kinds that were seen once and twice" {
  survey = observed_singly([1, 1, 1, 1, 2, 2, 8])
  expect survey.unseen() == 3.75  // 15/16 * 4^2 / (2 * 2)
  expect survey.richness() == 10.75
}

test "richness is finite when no kind was seen twice" {
  expect observed_singly([1, 1, 1, 5]).richness() == 6.625  // 4 + 7/8 * (3 * 2) / 2
}

test "richness for sessions goes by their number, and not by their size" {
  survey = sessions_of([[1, 2, 3], [1, 2, 4], [1, 5], [1]])
  expect survey.richness() == 8.375  // 5 + 3/4 * 3^2 / (2 * 1)
}

test "with no sign of other kinds, richness is the number seen" {
  expect observed_singly([]).richness() == 0.0
  expect observed_singly([1]).richness() == 1.0
  expect observed_singly([1, 7]).richness() == 2.0
  expect observed_singly([2, 2, 7]).richness() == 3.0
  expect sessions_of([[1, 2, 3]]).richness() == 3.0
}

test "more effort finds the unseen kinds at a falling rate" {
  // 3.75 kinds are unseen, and a sample finds each with a chance of 4 / (16 * 3.75 + 4) = 1/16.
  survey = observed_singly([1, 1, 1, 1, 2, 2, 8])
  expect gain(survey, 0) == 0.0
  expect gain(survey, 1).is_near(3.75 / 16.0, 1e-14)
  expect gain(survey, 2).is_near(3.75 * 31.0 / 256.0, 1e-14)
  expect gain(survey, Int.max_value()) == 3.75
}

test "the gain for sessions is in sessions" {
  // 3.375 kinds are unseen, and a session finds each with a chance of 3 / (4 * 3.375 + 3) = 2/11.
  survey = sessions_of([[1, 2, 3], [1, 2, 4], [1, 5], [1]])
  expect gain(survey, 1).is_near(3.375 * 2.0 / 11.0, 1e-14)
}

test "there's no gain to estimate from fewer than two samples" {
  expect observed_singly([]).expected_gain(10) is none
  expect sessions_of([[1, 2, 3]]).expected_gain(10) is none
  expect observed_singly([2]).expected_gain(10) == 0.0
}

test "a tiny chance isn't rounded away in a huge survey" {
  // 2 kinds are unseen, and a sample finds each with a chance of about 1e-18.
  survey = observed_singly([1, 1, 2, 1_000_000_000_000_000_000])
  expect (gain(survey, 1) * 1e18).is_near(2.0, 1e-12)
  expect gain(survey, survey.samples).is_near(2.0 * (1.0 - (-1.0).exp()), 1e-12)
}

type Small = Int where 0 <= it <= 3

test "the gain grows with effort, within its limits" (
  rare: List<Small>,
  common: u32,
  a: Size,
  b: Size,
) {
  survey = observed_singly(rare.map(count => Int(count)) + [Int(common) + 2])
  (less, more) = (min(a, b), max(a, b))
  expect 0.0 <= gain(survey, less) <= gain(survey, more) <= survey.unseen()

  // No later sample is likelier to find something than the next one. The factor is for rounding.
  expect gain(survey, more) <= survey.chance_of_new() * F64(more) * (1.0 + 1e-12)
}

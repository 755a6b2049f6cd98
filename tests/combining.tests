import unseen { CountAboveSessions, KeptAndDropped, Row, StopRule, Survey }
import ./steps { Moth, Step, survey_after }
import ./surveys { expect_same_answers, rounded, sessions_of, sixteen_birds }

fn listed(survey: Survey<Text>) -> Text {
  survey.counts().map((kind, count) => "{kind} {count}").join(", ")
}

test "the kept kind gets both counts, and the estimates go by them" {
  var birds = sixteen_birds()
  expect birds.chance_of_new() == 0.25 and birds.richness() == 10.75

  birds.combine(drop: "swift", keep: "owl")
  expect listed(birds) == "wren 8, robin 2, jay 2, owl 2, kite 1, rook 1"
  expect birds.kinds() == 6 and birds.samples == 16 and birds.observations() == 16
  expect birds.tally()
    == [Row { times: 1, kinds: 2 }, Row { times: 2, kinds: 3 }, Row { times: 8, kinds: 1 }]
  expect birds.chance_of_new() == 0.125 and birds.richness() == 6.625
  expect rounded(birds.richness_range(:percent_95), 4) == "6.0525 to 13.4342"
}

test "a dropped kind that arrives again is new" {
  var birds = sixteen_birds()
  birds.combine(drop: "swift", keep: "owl")
  birds.observe("swift")
  expect listed(birds) == "wren 8, robin 2, jay 2, owl 2, kite 1, rook 1, swift 1"
  expect birds.richness().to_fixed(4) == "8.4118"
}

test "a dropped kind is new to a session, a summary and a merge too" {
  var birds = sessions_of([["owl"], ["jay"], ["wren"]])
  birds.combine(drop: "owl", keep: "jay")
  birds.observe_session(["owl"])
  expect listed(birds) == "jay 2, wren 1, owl 1"

  birds.combine(drop: "owl", keep: "jay")
  birds.observe_summary(1, Map.of_pairs([("owl", 1)]))
  expect listed(birds) == "jay 3, wren 1, owl 1"

  birds.combine(drop: "owl", keep: "jay")
  birds.merge(sessions_of([["owl"]]))
  expect listed(birds) == "jay 4, wren 1, owl 1"
}

test "the kept kind moves up if the dropped kind was discovered first" {
  var birds = sixteen_birds()
  birds.combine(drop: "robin", keep: "rook")
  expect listed(birds) == "wren 8, rook 3, jay 2, owl 1, kite 1, swift 1"
  expect birds.chance_of_new() == 0.1875 and birds.richness() == 10.21875
}

test "keeping a kind that hasn't been seen renames the dropped one" {
  before = sixteen_birds()
  var birds = sixteen_birds()
  birds.combine(drop: "jay", keep: "magpie")
  expect listed(birds) == "wren 8, robin 2, magpie 2, owl 1, kite 1, rook 1, swift 1"
  expect birds.count("jay") == 0 and birds.tally() == before.tally()
  expect birds.chance_of_new() == 0.25 and birds.chance_per_observation() == 0.25
  expect birds.richness() == 10.75 and birds.unseen() == 3.75
  expect birds.expected_gain(16) == before.expected_gain(16)
}

test "two kinds can swap names by way of a spare one" {
  var birds = Survey<Text>.new()
  for (bird, times) in [("wren", 8), ("robin", 2), ("owl", 1)] { birds.observe(bird, times) }
  birds.combine(drop: "wren", keep: "spare")
  birds.combine(drop: "robin", keep: "wren")
  birds.combine(drop: "spare", keep: "robin")
  expect listed(birds) == "robin 8, wren 2, owl 1"
}

test "combining can raise the richness, by leaving fewer kinds that were seen twice" {
  var birds = Survey<Text>.new()
  for number in 0..20 { birds.observe("rare {number}") }
  for (bird, times) in [("jay", 2), ("owl", 2), ("wren", 76)] { birds.observe(bird, times) }
  expect birds.richness().is_near(122.0, 1e-12)

  birds.combine(drop: "jay", keep: "wren")
  expect birds.kinds() == 22 and listed(birds).ends_with(", wren 78, owl 2")
  expect birds.chance_of_new() == 0.2 and birds.richness().is_near(220.0, 1e-12)
}

test "dropping a kind that hasn't been seen, or the one that's kept, changes nothing" {
  before = each(sixteen_birds(), Survey<Text>.new(), sessions_of([["wren"]]))
  var birds = copy before
  (drop, keep) = each(("heron", "wren"), ("heron", "crane"), ("wren", "wren"))
  birds.combine(drop, keep)
  expect listed(birds) == listed(before) and birds.tally() == before.tally()
  expect birds.samples == before.samples and birds.observations() == before.observations()
  expect birds.sort == before.sort
}

test "both forms of advice go by the new counts" {
  plain = StopRule { min_samples: 60, threshold: 0.03 }
  cautious = StopRule { min_samples: 60, threshold: 0.1 }
  var survey = Survey<Text>.new()
  survey.observe("a", 96)
  for kind in ["b", "c", "d", "e"] { survey.observe(kind) }
  expect survey.chance_of_new() == 0.04
  expect survey.chance_of_new_range(:percent_95).high.to_fixed(6) == "0.102859"
  expect survey.advice(plain) == :keep_going
  expect survey.cautious_advice(cautious, :percent_95) == :not_sure_yet

  survey.combine(drop: "c", keep: "b")
  expect survey.chance_of_new() == 0.02
  expect survey.chance_of_new_range(:percent_95).high.to_fixed(6) == "0.082859"
  expect survey.advice(plain) == :stop
  expect survey.cautious_advice(cautious, :percent_95) == :stop
}

test "kinds can be combined in a survey of sessions" {
  var crashes =
    sessions_of([["segv"], ["segv", "abort"], ["hang"], [], ["segv", "timeout"], ["segv", "leak"]])
  expect crashes.richness() == 10.0

  crashes.combine(drop: "timeout", keep: "hang")
  expect listed(crashes) == "segv 4, abort 1, hang 2, leak 1"
  expect crashes.sort == :sessions and crashes.samples == 6 and crashes.observations() == 8
  expect crashes.chance_of_new().to_fixed(4) == "0.3333"
  expect crashes.chance_per_observation() == 0.25
  expect crashes.richness().to_fixed(4) == "5.6667"
  expect crashes.expected_gain(6) is some(gain) and gain.to_fixed(4) == "1.1085"
}

test "a combined count can be the largest Int" {
  var birds = Survey<Text>.new()
  birds.observe("wren", Int.max_value() - 1)
  birds.observe("owl")
  birds.combine(drop: "owl", keep: "wren")
  expect birds.kinds() == 1 and birds.count("wren") == Int.max_value()
  expect birds.chance_of_new() == 0.0
}

test "a combined count above the sessions is refused, and changes nothing" {
  var crashes = sessions_of([["hang", "timeout"], ["hang"]])
  (drop, keep) = each(("timeout", "hang"), ("hang", "timeout"))
  expect crashes.combine(drop, keep) fails CountAboveSessions {}
  expect listed(crashes) == "hang 2, timeout 1" and crashes.observations() == 3
  expect "{CountAboveSessions {}}"
    == "a combined count can't be above the survey's number of sessions"
}

test "a session that had both kinds counts twice, if the sum is within the sessions" {
  var crashes = sessions_of([["hang", "timeout"], []])
  crashes.combine(drop: "timeout", keep: "hang")
  expect listed(crashes) == "hang 2" and crashes.samples == 2 and crashes.observations() == 2
}

test "many pairs are combined in one call" {
  var birds = sixteen_birds()
  birds.combine_all(Map.of_pairs([
    ("swift", "rook"),
    ("robin", "rook"),
    ("jay", "magpie"),
    ("heron", "wren"),
    ("rook", "rook"),
  ]))
  expect listed(birds) == "wren 8, rook 4, magpie 2, owl 1, kite 1"
  expect birds.samples == 16 and birds.observations() == 16
  expect birds.chance_of_new() == 0.125 and birds.richness() == 6.875
}

test "a kind can't be both kept and dropped, whether or not it has been seen" {
  tables: List<List<(Text, Text)>> = [
    [("swift", "owl"), ("owl", "kite")],
    [("swift", "owl"), ("owl", "swift")],
    [("heron", "crane"), ("crane", "wren")],
  ]

  var birds = sixteen_birds()
  expect birds.combine_all(Map.of_pairs(each(tables))) fails KeptAndDropped {}
  expect birds == sixteen_birds() and listed(birds) == listed(sixteen_birds())
  expect "{KeptAndDropped {}}" == "a kind can't be kept by one pair and dropped by another"
}

test "an empty table of pairs changes nothing" {
  var birds = sixteen_birds()
  birds.combine_all(Map())
  expect birds == sixteen_birds() and listed(birds) == listed(sixteen_birds())
}

test "many pairs are refused whole for a count above the sessions" {
  var crashes = Survey<Text>.new()
  crashes.observe_summary(5, Map.of_pairs([("hang", 2), ("timeout", 2), ("stall", 2), ("leak", 1)]))
  pairs = Map<Text, Text>.of_pairs([("leak", "oom"), ("timeout", "hang"), ("stall", "hang")])
  expect crashes.combine_all(pairs) fails CountAboveSessions {}
  expect listed(crashes) == "hang 2, timeout 2, stall 2, leak 1"

  var chained = copy pairs
  chained["oom"] = "crash"
  expect crashes.combine_all(chained) fails KeptAndDropped {}

  crashes.observe_session([])
  crashes.combine_all(pairs)
  expect listed(crashes) == "hang 6, oom 1"
}

test "a session counts for each of its kinds that many pairs combine, and those are forgotten" {
  var crashes = sessions_of([["hang", "timeout", "stall"], []])
  pairs = Map<Text, Text>.of_pairs([("timeout", "hang"), ("stall", "hang")])
  expect crashes.combine_all(pairs) fails CountAboveSessions {}

  crashes.observe_session([])
  crashes.combine_all(pairs)
  expect listed(crashes) == "hang 3"

  crashes.observe_session(["stall"])
  expect listed(crashes) == "hang 3, stall 1" and crashes.chance_of_new() == 0.25
}

test "many pairs can add up to the largest Int" {
  var birds = Survey<Text>.new()
  birds.observe("wren", Int.max_value() - 2)
  for bird in ["owl", "jay"] { birds.observe(bird) }
  birds.combine_all(Map.of_pairs([("wren", "jay"), ("owl", "jay")]))
  expect birds.kinds() == 1 and birds.count("jay") == Int.max_value()
}

// Returns false at the first pair that's refused.
fn combine_one_at_a_time(edit survey: Survey<Moth>, pairs: [MapEntry<Moth, Moth>]) -> Bool {
  for pair in pairs {
    survey.combine(pair.key, pair.value) catch _ { return false }
  }

  true
}

// A drawn table usually keeps a kind that it drops, so this leaves those pairs out.
test "many pairs give what one at a time would, in either order" (
  steps: List<Step>,
  drawn: Map<Moth, Moth>,
) {
  var at_once = survey_after(steps)
  var in_turn = copy at_once

  pairs = drawn.filter((_, keep) => (drawn.get(keep) else keep) == keep)
  if combine_one_at_a_time(edit in_turn, each(pairs.entry_list(), pairs.entry_list().reversed())) {
    at_once.combine_all(pairs)
    expect_same_answers(at_once, in_turn)
  } else {
    expect at_once.combine_all(pairs) fails CountAboveSessions {}
  }
}

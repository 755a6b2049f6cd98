// Claims about several calls. The package's users can't import this file.
import ./counts { order_after, present_in }
import ./ranges
import ./unseen { Advice, CountAboveSessions, KeptAndDropped, Level, Problem, StopRule, Survey }

// A rebuilt survey can stand in for its original, since the two start alike (`rebuild_from_own`),
// surveys that are alike give the same answers (`answers_agree`), and each call treats them the
// same and leaves them alike (`calls_agree`).
spec fn are_alike<Kind: Key + Copy + Owned>(a: Survey<Kind>, b: Survey<Kind>) -> Bool {
  a.sort == b.sort
    and a.samples == b.samples
    and a.observations() == b.observations()
    and a.counts().keys() == b.counts().keys()
    and every kind: Kind { a.count(kind) == b.count(kind) }
}

fn rebuild_from_own<Kind: Key + Copy + Owned>(original: Survey<Kind>) -> Survey<Kind> {
  claim succeeds and are_alike(result, original)

  saved = original.counts()
  proof own_counts_are_accepted(original)
  Survey<Kind>.rebuild(original.sort, saved, original.samples, original.observations())
}

// Some programs rebuild a survey by recording its counts again, which notices no damage.
fn rebuild_by_hand<Kind: Key + Copy + Owned>(original: Survey<Kind>) -> Survey<Kind> {
  claim succeeds and are_alike(result, original)

  saved = original.counts()
  var survey = Survey<Kind>.new()
  if original.sort == :sessions {
    proof own_counts_are_accepted(original)
    survey.observe_summary(original.samples, saved)
  } else {
    for kind, count in saved {
      invariant survey.sort != :sessions
      invariant survey.samples + _rest.entry_list().sum(entry => entry.value) == original.samples
      invariant survey.counts().keys() + _rest.entry_list().map(entry => entry.key) == saved.keys()
      invariant every other: Kind {
        survey.count(other) == if _rest.has(other) { 0 } else { original.count(other) }
      }

      prove survey.count(kind) == 0
      prove not survey.counts().has(kind)
      survey.observe(kind, count)
    }
  }

  survey
}

// A rebuild and a summary both refuse a count that's negative or above the samples, and leave out
// one that's 0. A survey's own counts have none of those.
proof fn own_counts_are_accepted<Kind: Key + Copy + Owned>(survey: Survey<Kind>) {
  spec saved = survey.counts()

  claim every _, count in saved { 1 <= count <= survey.samples }
  claim present_in(saved.entry_list()) == saved.keys()

  // Survey's limit on counts goes by kind, and this carries it over to the Map's entries.
  prove every kind, count in saved { count == survey.count(kind) }
}

// Every answer that `are_alike` doesn't compare itself. A new answer needs a line here.
fn answers_agree<Kind: Key + Copy + Owned>(
  a: Survey<Kind>,
  b: Survey<Kind>,
  times: Int,
  more: Int,
  rule: StopRule,
  level: Level,
) -> Bool {
  require more >= 0

  claim if are_alike(a, b) { result }

  proof tallies_agree(a, b)
  a.counts().values() == b.counts().values()
    and a.kinds() == b.kinds()
    and a.kinds_seen(times) == b.kinds_seen(times)
    and a.tally() == b.tally()
    and a.chance_of_new() == b.chance_of_new()
    and a.chance_per_observation() == b.chance_per_observation()
    and a.unseen() == b.unseen()
    and a.richness() == b.richness()
    and a.expected_gain(more) == b.expected_gain(more)
    and a.advice(rule) == b.advice(rule)
    and a.chance_of_new_range(level) == b.chance_of_new_range(level)
    and a.chance_per_observation_range(level) == b.chance_per_observation_range(level)
    and a.unseen_range(level) == b.unseen_range(level)
    and a.richness_range(level) == b.richness_range(level)
    and a.expected_gain_range(more, level) == b.expected_gain_range(more, level)
    and a.cautious_advice(rule, level) == b.cautious_advice(rule, level)
}

proof fn entries_agree<Kind: Key + Copy + Owned>(a: Survey<Kind>, b: Survey<Kind>) {
  claim if are_alike(a, b) { a.counts().entry_list() == b.counts().entry_list() }

  if are_alike(a, b) {
    prove every at, kind in a.counts().keys() {
      a.counts().values()[at] == a.count(kind) and b.counts().values()[at] == b.count(kind)
    }

    prove a.counts().values() == b.counts().values()
  }
}

proof fn tallies_agree<Kind: Key + Copy + Owned>(a: Survey<Kind>, b: Survey<Kind>) {
  claim if are_alike(a, b) {
    a.counts().values() == b.counts().values() and a.tally() == b.tally()
  }

  if are_alike(a, b) {
    entries_agree(a, b)
    prove every times: Int { a.kinds_seen(times) == b.kinds_seen(times) }
    same_members_sorted(a.tally(), b.tally(), (x, y) => x.times < y.times)
  }
}

// Every call that changes a survey. A new one needs a case here, and check then asks for its arms.
type Call<Kind: Key + Copy + Owned> =
  | observe(Kind, Int)
  | observe_session(List<Kind>)
  | observe_summary(Int, Map<Kind, Int>)
  | merge
  | combine(Kind, Kind)
  | combine_all(Map<Kind, Kind>)

// Each type that those calls can fail with.
type Refusal = problem(Problem) | count_above_sessions | kept_and_dropped

// Makes the call, and returns why it was refused, if it was. Only a merge uses `other`.
fn attempt<Kind: Key + Copy + Owned>(
  edit survey: Survey<Kind>,
  call: Call<Kind>,
  other: Survey<Kind>,
) -> Refusal? {
  {
    match call {
      :observe(kind, times) => survey.observe(kind, times)
      :observe_session(kinds) => survey.observe_session(kinds)
      :observe_summary(sessions, tallied) => survey.observe_summary(sessions, tallied)
      :merge => survey.merge(other)
      :combine(drop, keep) => survey.combine(drop, keep)
      :combine_all(pairs) => survey.combine_all(pairs)
    }
  } catch failure {
    return match failure {
      Problem(problem) => :problem(problem)
      CountAboveSessions(_) => :count_above_sessions
      KeptAndDropped(_) => :kept_and_dropped
    }
  }

  none
}

// A merge brings `into_a` and `into_b`, so this covers a rebuilt survey on either side of one.
fn calls_agree<Kind: Key + Copy + Owned>(
  edit a: Survey<Kind>,
  edit b: Survey<Kind>,
  call: Call<Kind>,
  into_a: Survey<Kind>,
  into_b: Survey<Kind>,
) -> Bool {
  claim if are_alike(old a, old b) and are_alike(into_a, into_b) { result and are_alike(a, b) }

  // The calls that add samples say their order by the kinds that arrive.
  spec arrivals = match call {
    :observe(kind, times) => if times > 0 { [kind] } else { [] }
    :observe_session(kinds) => Set.of(kinds).keys()
    :observe_summary(_, tallied) => present_in(tallied.entry_list())
    :merge => into_a.counts().keys()
    :combine(_, _) | :combine_all(_) => []
  }

  proof orders_agree(a.counts(), b.counts(), arrivals)

  // `combine_all` says its counts by the Map's entries.
  proof entries_agree(a, b)
  attempt(edit a, call, into_a) == attempt(edit b, call, into_b)
}

proof fn orders_agree<Kind: Key + Copy + Owned>(
  a: Map<Kind, Int>,
  b: Map<Kind, Int>,
  arrivals: [Kind],
) {
  claim if a.keys() == b.keys() { order_after(a, arrivals) == order_after(b, arrivals) }

  if a.keys() == b.keys() {
    filter_same(arrivals, kind => not a.has(kind), kind => not b.has(kind))
  }
}

// Asking to be surer never makes anyone stop sooner.
fn lower_level_stops_too<Kind: Key + Copy + Owned>(
  survey: Survey<Kind>,
  rule: StopRule,
  lower: Level,
  higher: Level,
) -> Bool {
  require Int(lower) < Int(higher)

  claim result

  proof ranges.chance_rises_with_level(
    survey.kinds_seen(1),
    survey.kinds_seen(2),
    survey.samples,
    lower,
    higher,
  )
  if survey.cautious_advice(rule, higher) is not :stop { return true }
  survey.cautious_advice(rule, lower) is :stop and survey.advice(rule) is :stop
}

// A generic function is proved only for the types that something calls it with, so these calls have
// all of the package's claims proved for several types of kind. A user's release proves again what
// it needs to rule out panics, and fails if it can't, so a proof mustn't suit just one type.
fn use_all<Kind: Key + Copy + Owned>(kind: Kind, session: [Kind], rule: StopRule) -> Advice {
  var survey = Survey<Kind>.new()
  survey.observe(kind)
  survey.observe_session(session)
  survey.observe_summary(survey.samples, survey.counts())
  survey.merge(survey)
  _ = (survey.count(kind), survey.counts().size, survey.tally())
  _ = (survey.chance_per_observation(), survey.richness(), survey.expected_gain(1))
  _ = lower_level_stops_too(survey, rule, :percent_80, :percent_99)

  _ = rebuild_by_hand(survey)
  var rebuilt = rebuild_from_own(survey)
  _ = answers_agree(rebuilt, survey, 1, 1, rule, :percent_95)
  _ = calls_agree(edit rebuilt, edit survey, :merge, Survey<Kind>.new(), Survey<Kind>.new())
  survey.advice(rule)
}

data Crash { signal: Int, frames: List<Text> }
type Moth = hawk | tiger | other(Text)

pub fn use_with_each_type(rule: StopRule) {
  _ = use_all<Text>("wren", [], rule)
  _ = use_all<Int>(0, [], rule)
  _ = use_all<u64>(0, [], rule)
  _ = use_all<u8>(0, [], rule)
  _ = use_all<Crash>(Crash { signal: 11, frames: [] }, [], rule)
  _ = use_all<Moth>(:hawk, [], rule)
}

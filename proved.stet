// Claims about several calls. The package's users can't import this file.
import ./counts { order_after, present_in }
import ./ranges
import ./unseen { Advice, CountAboveSessions, KeptAndDropped, Level, Problem, StopRule, Survey }

// A rebuilt survey can stand in for its original, since the two start alike (`rebuild_from_own`),
// surveys that are alike give the same answers (`answers_agree`, `ranges_agree`), and each call
// treats them the same and leaves them alike (`outcomes_agree`, `combining_agrees`,
// `combining_all_agrees`). A new call or answer needs adding to those.
spec fn are_alike<Kind: Key + Copy + Owned>(a: Survey<Kind>, b: Survey<Kind>) -> Bool {
  a.sort == b.sort
    and a.samples == b.samples
    and a.observations() == b.observations()
    and a.counts().keys() == b.counts().keys()
    and every kind: Kind { a.count(kind) == b.count(kind) }
}

fn rebuild_from_own<Kind: Key + Copy + Owned>(original: Survey<Kind>) -> Survey<Kind> {
  claim succeeds and are_alike(result, original)

  saved = original.counts()
  prove every kind, count in saved { count == original.count(kind) }
  prove every _, count in saved { 1 <= count <= original.samples }
  prove present_in(saved.entry_list()) == saved.keys()
  Survey<Kind>.rebuild(original.sort, saved, original.samples, original.observations())
}

// Some programs rebuild a survey by recording its counts again, which notices no damage.
fn rebuild_by_hand<Kind: Key + Copy + Owned>(original: Survey<Kind>) -> Survey<Kind> {
  claim succeeds and are_alike(result, original)

  saved = original.counts()
  var survey = Survey<Kind>.new()
  if original.sort == :sessions {
    prove every kind, count in saved { count == original.count(kind) }
    prove every _, count in saved { 1 <= count <= original.samples }
    prove present_in(saved.entry_list()) == saved.keys()
    survey.observe_summary(original.samples, saved)
  } else {
    for kind, count in saved {
      invariant survey.sort != :sessions
      invariant survey.samples + _rest.entry_list().sum(entry => entry.value) == original.samples
      invariant survey.counts().keys() + _rest.entry_list().map(entry => entry.key) == saved.keys()
      invariant every other: Kind {
        survey.count(other) == if _rest.has(other) { 0 } else { original.count(other) }
      }

      prove survey.count(kind) == 0
      prove not survey.counts().has(kind)
      survey.observe(kind, count)
    }
  }

  survey
}

fn answers_agree<Kind: Key + Copy + Owned>(
  a: Survey<Kind>,
  b: Survey<Kind>,
  times: Int,
  more: Int,
  rule: StopRule,
) -> Bool {
  require more >= 0

  claim if are_alike(a, b) { result }

  proof tallies_agree(a, b)
  a.counts().values() == b.counts().values()
    and a.kinds() == b.kinds()
    and a.kinds_seen(times) == b.kinds_seen(times)
    and a.tally() == b.tally()
    and a.chance_of_new() == b.chance_of_new()
    and a.chance_per_observation() == b.chance_per_observation()
    and a.unseen() == b.unseen()
    and a.richness() == b.richness()
    and a.expected_gain(more) == b.expected_gain(more)
    and a.advice(rule) == b.advice(rule)
}

fn ranges_agree<Kind: Key + Copy + Owned>(
  a: Survey<Kind>,
  b: Survey<Kind>,
  more: Int,
  rule: StopRule,
  level: Level,
) -> Bool {
  require more >= 0

  claim if are_alike(a, b) { result }

  proof tallies_agree(a, b)
  a.chance_of_new_range(level) == b.chance_of_new_range(level)
    and a.chance_per_observation_range(level) == b.chance_per_observation_range(level)
    and a.unseen_range(level) == b.unseen_range(level)
    and a.richness_range(level) == b.richness_range(level)
    and a.expected_gain_range(more, level) == b.expected_gain_range(more, level)
    and a.cautious_advice(rule, level) == b.cautious_advice(rule, level)
}

proof fn tallies_agree<Kind: Key + Copy + Owned>(a: Survey<Kind>, b: Survey<Kind>) {
  claim if are_alike(a, b) {
    a.counts().values() == b.counts().values() and a.tally() == b.tally()
  }

  if are_alike(a, b) {
    prove every at, kind in a.counts().keys() {
      a.counts().values()[at] == a.count(kind) and b.counts().values()[at] == b.count(kind)
    }

    prove a.counts().values() == b.counts().values()
    prove every times: Int { a.kinds_seen(times) == b.kinds_seen(times) }
    same_members_sorted(a.tally(), b.tally(), (x, y) => x.times < y.times)
  }
}

proof fn orders_agree<Kind: Key + Copy + Owned>(
  a: Map<Kind, Int>,
  b: Map<Kind, Int>,
  arrivals: [Kind],
) {
  claim if a.keys() == b.keys() { order_after(a, arrivals) == order_after(b, arrivals) }

  if a.keys() == b.keys() {
    filter_same(arrivals, kind => not a.has(kind), kind => not b.has(kind))
  }
}

type Call<Kind: Key + Copy + Owned> =
  | observe(Kind, Int)
  | session(List<Kind>)
  | summary(Int, Map<Kind, Int>)
  | merge

fn outcome<Kind: Key + Copy + Owned>(
  edit survey: Survey<Kind>,
  call: Call<Kind>,
  other: Survey<Kind>,
) -> Problem? {
  {
    match call {
      :observe(kind, times) => survey.observe(kind, times)
      :session(kinds) => survey.observe_session(kinds)
      :summary(sessions, tallied) => survey.observe_summary(sessions, tallied)
      :merge => survey.merge(other)
    }
  } catch problem {
    return problem
  }

  none
}

// A merge brings `into_a` and `into_b`, so this covers a rebuilt survey on either side of one.
fn outcomes_agree<Kind: Key + Copy + Owned>(
  edit a: Survey<Kind>,
  edit b: Survey<Kind>,
  call: Call<Kind>,
  into_a: Survey<Kind>,
  into_b: Survey<Kind>,
) -> Bool {
  claim if are_alike(old a, old b) and are_alike(into_a, into_b) { result and are_alike(a, b) }

  spec arrivals = match call {
    :observe(kind, times) => if times > 0 { [kind] } else { [] }
    :session(kinds) => Set.of(kinds).keys()
    :summary(_, tallied) => present_in(tallied.entry_list())
    :merge => into_a.counts().keys()
  }

  proof orders_agree(a.counts(), b.counts(), arrivals)
  outcome(edit a, call, into_a) == outcome(edit b, call, into_b)
}

fn is_refused<Kind: Key + Copy + Owned>(edit survey: Survey<Kind>, drop: Kind, keep: Kind) -> Bool {
  survey.combine(drop, keep) catch _ { return true }
  false
}

fn combining_agrees<Kind: Key + Copy + Owned>(
  edit a: Survey<Kind>,
  edit b: Survey<Kind>,
  drop: Kind,
  keep: Kind,
) -> Bool {
  claim if are_alike(old a, old b) { result and are_alike(a, b) }

  is_refused(edit a, drop, keep) == is_refused(edit b, drop, keep)
}

type Refusal = kept_and_dropped | count_above_sessions

fn refusal_of_all<Kind: Key + Copy + Owned>(
  edit survey: Survey<Kind>,
  pairs: Map<Kind, Kind>,
) -> Refusal? {
  survey.combine_all(pairs) catch problem {
    return match problem {
      KeptAndDropped(_) => :kept_and_dropped
      CountAboveSessions(_) => :count_above_sessions
    }
  }

  none
}

fn combining_all_agrees<Kind: Key + Copy + Owned>(
  edit a: Survey<Kind>,
  edit b: Survey<Kind>,
  pairs: Map<Kind, Kind>,
) -> Bool {
  claim if are_alike(old a, old b) { result and are_alike(a, b) }

  proof tallies_agree(a, b)
  prove if are_alike(a, b) { a.counts().entry_list() == b.counts().entry_list() }
  refusal_of_all(edit a, pairs) == refusal_of_all(edit b, pairs)
}

// Asking to be surer never makes anyone stop sooner.
fn lower_level_stops_too<Kind: Key + Copy + Owned>(
  survey: Survey<Kind>,
  rule: StopRule,
  lower: Level,
  higher: Level,
) -> Bool {
  require Int(lower) < Int(higher)

  claim result

  proof ranges.chance_rises_with_level(
    survey.kinds_seen(1),
    survey.kinds_seen(2),
    survey.samples,
    lower,
    higher,
  )
  if survey.cautious_advice(rule, higher) is not :stop { return true }
  survey.cautious_advice(rule, lower) is :stop and survey.advice(rule) is :stop
}

// A generic function is proved only for the types that something calls it with, so these calls have
// all of the package's claims proved for several types of kind. A user's release proves again what
// it needs to rule out panics, and fails if it can't, so a proof mustn't suit just one type.
fn use_all<Kind: Key + Copy + Owned>(kind: Kind, session: [Kind], rule: StopRule) -> Advice {
  var survey = Survey<Kind>.new()
  survey.observe(kind)
  survey.observe_session(session)
  survey.observe_summary(survey.samples, survey.counts())
  survey.merge(survey)
  _ = (survey.count(kind), survey.counts().size, survey.tally())
  _ = (survey.chance_per_observation(), survey.richness(), survey.expected_gain(1))
  _ = lower_level_stops_too(survey, rule, :percent_80, :percent_99)

  _ = rebuild_by_hand(survey)
  var rebuilt = rebuild_from_own(survey)
  _ = answers_agree(rebuilt, survey, 1, 1, rule)
  _ = ranges_agree(rebuilt, survey, 1, rule, :percent_95)
  _ = outcomes_agree(edit rebuilt, edit survey, :merge, Survey<Kind>.new(), Survey<Kind>.new())
  _ = combining_agrees(edit rebuilt, edit survey, kind, kind)
  _ = combining_all_agrees(edit rebuilt, edit survey, Map())
  survey.advice(rule)
}

data Crash { signal: Int, frames: List<Text> }
type Moth = hawk | tiger | other(Text)

pub fn use_with_each_type(rule: StopRule) {
  _ = use_all<Text>("wren", [], rule)
  _ = use_all<Int>(0, [], rule)
  _ = use_all<u64>(0, [], rule)
  _ = use_all<u8>(0, [], rule)
  _ = use_all<Crash>(Crash { signal: 11, frames: [] }, [], rule)
  _ = use_all<Moth>(:hawk, [], rule)
}

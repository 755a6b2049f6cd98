// Estimates how many kinds remain undiscovered, from how many have been seen once, twice and more.
//
// The four types of refusal come first, and a call that fails with one changes nothing. Then come
// Survey, the calls that add samples, combining, rebuilding, and last the answers: the counts, the
// estimates, their ranges and the advice.

pub module

must not panic

import ./counts {
  Counts, count_combined, order_after, order_combined, order_for_one_pair, present_in,
}
import ./estimates
import ./ranges

// Why `observe`, `observe_session`, `observe_summary` or `merge` was refused.
pub type Problem = negative_count | too_many | count_above_sessions | mixed_sorts

Problem is Shown {
  fn text(self) -> Text {
    match self {
      :negative_count => "a count can't be negative"
      :too_many => "a survey holds at most {Int.max_value()} samples, and as many observations"
      :count_above_sessions => "a count can't be above the summary's number of sessions"
      :mixed_sorts => "a survey can't hold both single observations and sessions"
    }
  }
}

// Why `combine` or `combine_all` was refused. The kinds must have shared a session, in which one
// kind can count only once, and the survey doesn't know how many they shared. No survey may hold
// such a count, since `rebuild` would take it for damage.
pub data CountAboveSessions {}

CountAboveSessions is Shown {
  fn text(self) -> Text {
    "a combined count can't be above the survey's number of sessions"
  }
}

// Why `combine_all` was refused. The result would depend on the order of the pairs.
pub data KeptAndDropped {}

KeptAndDropped is Shown {
  fn text(self) -> Text { "a kind can't be kept by one pair and dropped by another" }
}

// Why `rebuild` was refused. No survey has those numbers, so some were lost or changed.
pub data DamagedSurvey {}

DamagedSurvey is Shown {
  fn text(self) -> Text { "no survey has this sort, these counts and these totals" }
}

// What a survey's samples are. Nothing says how many single observations a session is worth, so
// no survey holds both.
pub type Sort = single_observations | sessions

// What has been seen so far. A Kind is any type that can be a Map's key. A sample is one
// unit of effort: an observation that was made singly, or a whole session.
pub type Survey<Kind: Key + Copy + Owned> {
  seen: Counts<Kind>,
  pub readonly samples: Int,
  pub readonly sort: Sort?,
}
  claim @samples >= 0
  // A sample counts each kind at most once. This goes by kind, as the methods' claims do, since a
  // claim about the Map's entries can't be proved from theirs for every type of kind.
  claim every kind: Kind { @seen.of(kind) <= @samples }
  // The first sample settles the sort, and no call changes it after that.
  claim (@sort is none) == (@samples == 0)
  claim every method { old @sort is none or @sort == old @sort }
  // Only a session can be more or less than one observation.
  claim if @sort != :sessions { @samples == @seen.total }

pub fn Survey.new() -> Survey<Kind> {
  claim result.samples == 0 and result.observations() == 0 and result.kinds() == 0
  claim every kind: Kind { result.count(kind) == 0 }

  Survey { seen: Counts.new(), samples: 0, sort: none }
}

// Records a kind that was observed singly. Each of the `times` is a sample of its own.
pub fn Survey.observe(edit self, kind: Kind, times: Int = 1) fails Problem {
  claim if times < 0 {
    fails :negative_count
  } else if times > 0 and old @sort == :sessions {
    fails :mixed_sorts
  } else if max(old @samples, (old self).observations()) + times > Int.max_value() {
    fails :too_many
  } else {
    succeeds
  }

  claim if fails { identical(self, old self) }
  claim if succeeds and times > 0 { @sort == :single_observations }
  claim if succeeds {
    @samples == old @samples + times and @observations() == (old self).observations() + times
  }

  claim if succeeds {
    every other: Kind {
      @count(other) == (old self).count(other) + (if other == kind { times } else { 0 })
    }
  }

  claim if succeeds {
    @counts().keys() == order_after((old self).counts(), if times > 0 { [kind] } else { [] })
  }

  if times < 0 { fail :negative_count }
  if times == 0 { return }
  if @would_mix(:single_observations) { fail :mixed_sorts }
  if not @has_room(times, times) { fail :too_many }
  @seen.add(kind, times)
  @samples += times
  @sort = :single_observations
}

// Records one sampling session, such as a fuzzing run or a night's trapping, as one sample. A kind
// counts once however often the session saw it. Record the sessions that found nothing too, or
// new kinds will look more frequent than they are.
pub fn Survey.observe_session(edit self, kinds: [Kind]) fails Problem {
  spec added = Set.of(kinds).size

  claim if old @sort == :single_observations {
    fails :mixed_sorts
  } else if old @samples == Int.max_value() or (old self).observations() + added > Int.max_value() {
    fails :too_many
  } else {
    succeeds
  }

  claim if fails { identical(self, old self) }
  claim if succeeds { @sort == :sessions }
  claim if succeeds {
    @samples == old @samples + 1 and @observations() == (old self).observations() + added
  }

  claim if succeeds {
    every kind: Kind {
      @count(kind) == (old self).count(kind) + Int(kinds.has(kind))
    }
  }

  claim if succeeds {
    @counts().keys() == order_after((old self).counts(), Set.of(kinds).keys())
  }

  if @would_mix(:sessions) { fail :mixed_sorts }
  present = Set.of(kinds)
  if not @has_room(1, present.size) { fail :too_many }
  @seen.add_each(present)
  @samples += 1
  @sort = :sessions
}

// Records many sessions at once, from how many there were and how many of them each kind was seen
// in, as `samples` and `counts()` give for a survey of sessions. The survey mustn't have any of
// them already, since those would be counted twice.
pub fn Survey.observe_summary(edit self, sessions: Int, counts: Map<Kind, Int>) fails Problem {
  spec samples = old @samples + sessions
  spec observations = (old self).observations() + counts.values().sum()

  claim if sessions < 0 or any _, count in counts { count < 0 } {
    fails :negative_count
  } else if any _, count in counts { count > sessions } {
    fails :count_above_sessions
  } else if sessions > 0 and old @sort == :single_observations {
    fails :mixed_sorts
  } else if max(samples, observations) > Int.max_value() {
    fails :too_many
  } else {
    succeeds
  }

  claim if fails { identical(self, old self) }
  claim if succeeds and sessions > 0 { @sort == :sessions }
  claim if succeeds { @samples == samples and @observations() == observations }
  claim if succeeds {
    every kind: Kind {
      @count(kind) == (old self).count(kind) + (counts.get(kind) else 0)
    }
  }

  claim if succeeds {
    @counts().keys() == order_after((old self).counts(), present_in(counts.entry_list()))
  }

  if sessions < 0 or counts.any((_, count) => count < 0) { fail :negative_count }
  if counts.any((_, count) => count > sessions) { fail :count_above_sessions }
  if sessions > 0 and @would_mix(:sessions) { fail :mixed_sorts }

  summary = Counts<Kind>.from_map(counts) else fail :too_many
  if not @has_room(sessions, summary.total) { fail :too_many }
  @seen.merge(summary)
  @samples += sessions
  if sessions > 0 { @sort = :sessions }
}

// Adds another survey's samples to this one's. The two mustn't share any samples, since those
// would be counted twice.
pub fn Survey.merge(edit self, other: Survey<Kind>) fails Problem {
  spec samples = old @samples + other.samples
  spec observations = (old self).observations() + other.observations()

  claim if old @samples > 0 and other.samples > 0 and old @sort != other.sort {
    fails :mixed_sorts
  } else if max(samples, observations) > Int.max_value() {
    fails :too_many
  } else {
    succeeds
  }

  claim if fails { identical(self, old self) }
  claim if succeeds and other.samples > 0 { @sort == other.sort }
  claim if succeeds { @samples == samples and @observations() == observations }
  claim if succeeds {
    every kind: Kind { @count(kind) == (old self).count(kind) + other.count(kind) }
  }

  claim if succeeds {
    @counts().keys() == order_after((old self).counts(), other.counts().keys())
  }

  if other.sort is some(sort) and @would_mix(sort) { fail :mixed_sorts }
  if not @has_room(other.samples, other.seen.total) { fail :too_many }
  @seen.merge(other.seen)
  @samples += other.samples
  @sort = other.sort else @sort
}

fn Survey.would_mix(self, sort: Sort) -> Bool { @sort is some(held) and held != sort }

fn Survey.has_room(self, samples: Int, observations: Int) -> Bool {
  @samples.checked_add(samples) is not none and @seen.total.checked_add(observations) is not none
}

// Makes two kinds one. `keep` gets the sum of their counts and the earlier of their places, and
// `drop` is forgotten. A session that had both is counted twice.
pub fn Survey.combine(edit self, drop: Kind, keep: Kind) fails CountAboveSessions {
  spec sum = (old self).count(drop) + (old self).count(keep)
  spec is_needed = drop != keep and (old self).count(drop) > 0

  claim fails == (old @sort == :sessions and drop != keep and sum > old @samples)
  claim if fails or not is_needed { identical(self, old self) }
  claim if succeeds and drop != keep { @count(keep) == sum and @count(drop) == 0 }
  claim if succeeds and is_needed {
    @counts().keys() == order_for_one_pair((old self).counts().keys(), drop, keep)
  }

  // No observation is lost or invented, and no other kind is touched.
  claim @samples == old @samples and @sort == old @sort
  claim @observations() == (old self).observations()
  claim every other: Kind {
    other == drop or other == keep or @count(other) == (old self).count(other)
  }

  // These come before the recount, so a call that changes nothing takes constant time.
  if drop == keep or @count(drop) == 0 { return }
  if @count(drop) > @samples - @count(keep) { fail CountAboveSessions {} }

  proof counts.one_pair_moves_one_count(@seen, drop, keep)
  proof counts.one_pair_takes_earlier_place(@counts().keys(), drop, keep)
  @seen = @seen.combined(:one(drop, keep))
}

// Does what `combine` would for each pair, in one pass over the kinds. `pairs` maps each kind to
// drop to the kind to keep, and a pair that names one kind twice is ignored.
pub fn Survey.combine_all(edit self, pairs: Map<Kind, Kind>)
    fails KeptAndDropped | CountAboveSessions {
  spec before = (old self).counts().entry_list()

  claim if any drop, keep in pairs { drop != keep and pairs.has(keep) and pairs[keep] != keep } {
    fails KeptAndDropped
  } else if old @sort == :sessions
      and any kind: Kind { count_combined(before, :many(pairs), kind) > old @samples } {
    fails CountAboveSessions
  } else {
    succeeds
  }

  claim if fails { identical(self, old self) }
  claim if succeeds {
    every kind: Kind { @count(kind) == count_combined(before, :many(pairs), kind) }
  }

  claim if succeeds {
    @counts().keys() == order_combined((old self).counts().keys(), :many(pairs))
  }

  // No observation is lost or invented, and no other kind is touched.
  claim @samples == old @samples and @sort == old @sort
  claim @observations() == (old self).observations()
  claim every other: Kind {
    pairs.has(other)
      or (any _, keep in pairs { keep == other })
      or @count(other) == (old self).count(other)
  }

  if pairs.any((_, keep) => pairs.get(keep) is some(next) and next != keep) {
    fail KeptAndDropped {}
  }

  proof counts.unnamed_kinds_keep_counts(@seen, pairs)
  combined = @seen.combined(:many(pairs))

  // The test below goes by the Map's entries, but the claims go by kind. These connect the two.
  prove every kind, count in combined.by_kind { count == combined.of(kind) }
  prove every kind, count in combined.by_kind {
    count == count_combined(before, :many(pairs), kind)
  }

  // The total of single observations is their samples, so this shows that they're never refused.
  prove every _, count in combined.by_kind { count <= combined.total }
  if combined.by_kind.any((_, count) => count > @samples) { fail CountAboveSessions {} }
  @seen = combined
}

// Makes a survey again from its `sort`, its `counts()` in their order, its `samples` and its
// `observations()`. A kind with a count of 0 isn't seen. Damaged numbers that still agree with each
// other go unnoticed.
pub fn Survey.rebuild(
  sort: Sort?,
  counts: Map<Kind, Int>,
  samples: Int,
  observations: Int,
) -> Survey<Kind> fails DamagedSurvey {
  claim succeeds
    == (samples >= 0
      and observations >= 0
      and (every _, count in counts { 0 <= count <= samples })
      and counts.values().sum() == observations
      and (sort != :single_observations or samples == observations)
      and (sort is none) == (samples == 0))

  claim if succeeds {
    result.sort == sort and result.samples == samples and result.observations() == observations
  }

  claim if succeeds {
    every kind: Kind { result.count(kind) == (counts.get(kind) else 0) }
  }

  claim if succeeds { result.counts().keys() == present_in(counts.entry_list()) }

  if samples < 0 or (sort is none) != (samples == 0) { fail DamagedSurvey {} }
  if sort != :sessions and samples != observations { fail DamagedSurvey {} }
  if counts.any((_, count) => count < 0 or count > samples) { fail DamagedSurvey {} }

  seen = Counts<Kind>.from_map(counts) else fail DamagedSurvey {}
  if seen.total != observations { fail DamagedSurvey {} }
  Survey { seen, samples, sort }
}

// The number of different kinds that have been seen.
pub fn Survey.kinds(self) -> Int {
  claim result == @counts().size

  @seen.by_kind.size
}

// The total of all the kinds' counts.
pub fn Survey.observations(self) -> Int {
  claim result == @counts().values().sum()

  @seen.total
}

// The number of samples that this kind was seen in.
pub fn Survey.count(self, kind: Kind) -> Int {
  claim result == (@counts().get(kind) else 0)

  @seen.of(kind)
}

// Each kind that has been seen with its count, in the order they were discovered.
pub fn Survey.counts(self) -> read Map<Kind, Int> { @seen.by_kind }

// The number of kinds that have been seen exactly this many times.
pub fn Survey.kinds_seen(self, times: Int) -> Int {
  claim result == @counts().values().count(count => count == times)

  @seen.tally.get(times) else 0
}

// A row of the tally, which says that `kinds` kinds have each been seen exactly `times` times.
pub data Row { times: Int, kinds: Int }

// The whole tally, rarest first. It has no row for a count that no kind has.
pub fn Survey.tally(self) -> List<Row> {
  claim result.sum(row => row.kinds) == @kinds()
  claim result.sum(row => row.times * row.kinds) == @observations()
  claim every row in result { row.kinds >= 1 and row.kinds == @kinds_seen(row.times) }
  claim every times: Int {
    @kinds_seen(times) == 0 or result.has(Row { times, kinds: @kinds_seen(times) })
  }

  claim every at in 1..result.size { result[at - 1].times < result[at].times }

  var rows = @seen.tally.entry_list().map(entry => Row { times: entry.key, kinds: entry.value })
  rows.sort_by(row => row.times)
  rows
}

// The estimated chance that the next sample has a kind that hasn't been seen. For sessions it errs
// on the high side, since it supposes that new kinds never arrive together.
pub fn Survey.chance_of_new(self) -> F64 {
  spec once = @kinds_seen(1)

  claim 0.0 <= result <= 1.0
  claim result == if once < @samples { F64(once) / F64(@samples) } else { 1.0 }

  estimates.good_turing(@kinds_seen(1), @samples)
}

// The estimated chance that the next observation is of a new kind, however many sessions it takes
// to make one. If every kind was observed singly, it's the same as `chance_of_new`.
pub fn Survey.chance_per_observation(self) -> F64 {
  spec once = @kinds_seen(1)

  claim 0.0 <= result <= 1.0
  claim result == if once < @observations() { F64(once) / F64(@observations()) } else { 1.0 }

  estimates.good_turing(@kinds_seen(1), @observations())
}

// A lower estimate of how many kinds exist but haven't been seen. Kinds that are far rarer than
// any seen so far leave no trace in a sample, so there may be many more.
pub fn Survey.unseen(self) -> F64 {
  spec once = @kinds_seen(1)
  spec twice = @kinds_seen(2)

  claim result >= 0.0 and result.is_finite()
  claim estimates.is_chao(result, once, twice, @samples)

  // Rounding never hides the signs of other kinds, and none are made up without those signs.
  claim (result > 0.0) == (@samples >= 2 and once >= 1 and once + twice >= 2)

  estimates.chao(@kinds_seen(1), @kinds_seen(2), @samples)
}

// A lower estimate of how many kinds there are in all, seen or not.
pub fn Survey.richness(self) -> F64 {
  claim result >= F64(@kinds()) and result.is_finite()
  claim result == F64(@kinds()) + @unseen()

  F64(@kinds()) + @unseen()
}

// How many new kinds this many more samples are expected to find. It levels off at `unseen`, so it
// runs low beyond about as many samples again as the survey has. For single observations, it's at
// most `more_samples`. It's none until there are two samples, since one says nothing about how
// often kinds repeat.
pub fn Survey.expected_gain(self, more_samples: Int) -> F64? {
  require more_samples >= 0

  claim (result is none) == (@samples < 2)
  claim if result is some(gain) { 0.0 <= gain <= @unseen() }
  claim if more_samples == 0 and result is some(gain) { gain == 0.0 }
  claim if @sort == :single_observations and result is some(gain) { gain <= F64(more_samples) }

  if @samples < 2 { return none }
  gain = estimates.gain(@unseen(), F64(@kinds_seen(1)), @samples, more_samples)
  @possible_gain(gain, more_samples)
}

// One observation finds one kind at most, but a session can find many.
fn Survey.possible_gain(self, gain: F64, more_samples: Int) -> F64 {
  if @sort == :single_observations { min(gain, F64(more_samples)) } else { gain }
}

// A confidence level, which is `:percent_80`, `:percent_90`, `:percent_95` or `:percent_99`.
pub type Level = ranges.Level

// How sure an estimate is, as a `low` end and a `high` end.
pub type Range = ranges.Range

// The range around `chance_of_new`. It's 0 to 1 before the first sample.
pub fn Survey.chance_of_new_range(self, level: Level) -> Range {
  claim 0.0 <= result.low <= @chance_of_new() <= result.high <= 1.0

  ranges.chance(@kinds_seen(1), @kinds_seen(2), @samples, level)
}

// The range around `chance_per_observation`. It's 0 to 1 before the first observation.
pub fn Survey.chance_per_observation_range(self, level: Level) -> Range {
  claim 0.0 <= result.low <= @chance_per_observation() <= result.high <= 1.0

  ranges.chance(@kinds_seen(1), @kinds_seen(2), @observations(), level)
}

// The range around `unseen`. It's none while that's 0, since a range of no width would claim
// certainty.
pub fn Survey.unseen_range(self, level: Level) -> Range? {
  claim (result is none) == (@unseen() == 0.0)
  claim if result is some(range) { 0.0 <= range.low <= @unseen() <= range.high }

  ranges.unseen(@kinds_seen(1), @kinds_seen(2), @kinds(), @samples, level)
}

// The range around `richness`, or none while `unseen` is 0. It surrounds a lower estimate, so with
// many very rare kinds the truth lies above it.
pub fn Survey.richness_range(self, level: Level) -> Range? {
  claim (result is none) == (@unseen() == 0.0)
  claim if result is some(range) { F64(@kinds()) <= range.low <= @richness() <= range.high }

  ranges.richness(@kinds_seen(1), @kinds_seen(2), @kinds(), @samples, level)
}

// The range around `expected_gain`, or none while `unseen` is 0. It's for the average gain, so what
// is really found often lies outside it, especially for a small effort. For single observations,
// neither end is above `more_samples`.
pub fn Survey.expected_gain_range(self, more_samples: Int, level: Level) -> Range? {
  require more_samples >= 0

  claim (result is none) == (@unseen() == 0.0)
  claim if result is some(range) {
    @expected_gain(more_samples) is some(gain) and 0.0 <= range.low <= gain <= range.high
  }

  claim if more_samples == 0 and result is some(range) { range.high == 0.0 }
  claim if @sort == :single_observations and result is some(range) {
    range.high <= F64(more_samples)
  }

  ends = try ranges.gain(@kinds_seen(1), @kinds_seen(2), @kinds(), @samples, more_samples, level)
  Range {
    low: @possible_gain(ends.low, more_samples),
    high: @possible_gain(ends.high, more_samples),
  }
}

// For a number from outside, `Threshold.of(x)` is none if it's out of range or NaN.
pub type Threshold = F64 where 0.0 <= it <= 1.0

// When to stop. The chance of a new kind is estimated as 0 whenever no kind has been seen just
// once, which easily happens early on. So make `min_samples` at least 3 / threshold.
pub data StopRule { min_samples: Size, threshold: Threshold }

pub type Advice = too_early | keep_going | stop

// Advises stopping once there are `min_samples` samples and `chance_of_new` is below the threshold.
// A later discovery can change the advice back.
pub fn Survey.advice(self, rule: StopRule) -> Advice {
  claim (result is :too_early) == (@samples < rule.min_samples)
  claim (result is :stop) == (@samples >= rule.min_samples and @chance_of_new() < rule.threshold)

  // Whatever the rule, nobody is told to stop before they've begun, or while the kinds seen just
  // once are as many as the samples.
  claim if result is :stop { @samples > 0 and @kinds_seen(1) < @samples }

  if @samples < rule.min_samples { return :too_early }
  if @chance_of_new() < rule.threshold { :stop } else { :keep_going }
}

pub type CautiousAdvice = too_early | keep_going | not_sure_yet | stop

// This is `advice`, except that it's not sure about stopping until the high end of
// `chance_of_new_range` is below the threshold too. A later discovery can change it back.
pub fn Survey.cautious_advice(self, rule: StopRule, level: Level) -> CautiousAdvice {
  spec plain = @advice(rule)
  spec high = @chance_of_new_range(level).high

  claim (result is :too_early) == (plain is :too_early)
  claim (result is :keep_going) == (plain is :keep_going)
  claim (result is :stop) == (plain is :stop and high < rule.threshold)

  match @advice(rule) {
    :too_early => :too_early
    :keep_going => :keep_going
    :stop if @chance_of_new_range(level).high < rule.threshold => :stop
    :stop => :not_sure_yet
  }
}

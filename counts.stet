// A count for each kind, and a running tally of how many kinds have each count.

must not panic

pub type Counts<Kind: Key + Copy + Owned> {
  pub readonly by_kind: Map<Kind, Int>,
  // Maps a count to the number of kinds that have it. A count that no kind has is left out, so n
  // observations need at most about sqrt(2n) entries, however common one kind is.
  pub readonly tally: Map<Int, Int>,
  pub readonly total: Int,
}
  claim every _, count in @by_kind { count >= 1 }
  claim @total == @by_kind.values().sum()
  // The tally says what a recount would.
  claim every times: Int {
    (@tally.get(times) else 0) == @by_kind.values().count(count => count == times)
  }
  claim every times, kinds in @tally { times >= 1 and kinds >= 1 }
  // It accounts for every kind and every observation.
  claim @tally.values().sum() == @by_kind.size
  claim @tally.entry_list().sum(row => row.key * row.value) == @total

// Each kind to drop, with the kind to keep. One pair has a case of its own, since making a Map for
// it would slow a small survey's `combine` by up to a fifth.
pub type Pairs<Kind: Key + Copy> = one(read Kind, read Kind) | many(read Map<Kind, Kind>)

// A kind that isn't dropped is kept for itself.
inline fn Pairs.kept_for(self, kind: Kind) -> read Kind {
  match self {
    :one(drop, keep) => if kind == drop { keep } else { kind }
    :many(kept) => kept.get(kind) else kind
  }
}

// The known kinds keep their places, and the new ones among `arrivals` follow in their own order.
pub spec fn order_after<Kind: Key + Copy>(known: Map<Kind, Int>, arrivals: [Kind]) -> [Kind] {
  known.keys() + arrivals.filter(kind => not known.has(kind))
}

// The kinds whose counts are above 0, in their order.
pub spec fn present_in<Kind: Key + Copy>(entries: [MapEntry<Kind, Int>]) -> [Kind] {
  entries.filter(entry => entry.value > 0).map(entry => entry.key)
}

// The kind that this one's observations belong to once the pairs have been combined.
spec fn kind_combined<Kind: Key + Copy>(kind: Kind, pairs: Pairs<Kind>) -> Kind {
  match pairs {
    :one(drop, keep) if kind == drop => keep
    :many(kept) if kept.has(kind) => kept[kind]
    else => kind
  }
}

// The sum of the counts that end up under `keep`.
pub spec fn count_combined<Kind: Key + Copy>(
  entries: [MapEntry<Kind, Int>],
  pairs: Pairs<Kind>,
  keep: Kind,
) -> Int {
  entries.sum(entry => if kind_combined(entry.key, pairs) == keep { entry.value } else { 0 })
}

// Each kept kind takes the earliest place of the kinds that end up under it.
pub spec fn order_combined<Kind: Key + Copy>(kinds: [Kind], pairs: Pairs<Kind>) -> [Kind] {
  last = kinds.last() else return []
  before = order_combined(kinds[..kinds.size - 1], pairs)
  keep = kind_combined(last, pairs)
  if before.has(keep) { before } else { before + [keep] }
}

// `keep` takes the earlier of the two kinds' places, and the other kinds keep their order.
pub spec fn order_for_one_pair<Kind: Key + Copy>(kinds: [Kind], drop: Kind, keep: Kind) -> [Kind] {
  first = kinds.find_where(kind => kind == drop or kind == keep) else return kinds
  kinds[..first] + [keep] + kinds[first..].filter(kind => kind != drop and kind != keep)
}

pub fn Counts.new() -> Counts<Kind> {
  claim result.by_kind.is_empty() and result.total == 0

  Counts { by_kind: Map(), tally: Map(), total: 0 }
}

// Leaves out the kinds whose counts are 0. It's none if the total wouldn't fit.
pub fn Counts.from_map(counts: Map<Kind, Int>) -> Counts<Kind>? {
  spec total = counts.values().sum()
  spec present = present_in(counts.entry_list())

  require counts.all((_, count) => count >= 0)

  claim (result is none) == (total > Int.max_value())
  claim if result is some(made) { made.total == total and made.by_kind.keys() == present }
  claim if result is some(made) {
    every kind: Kind { made.of(kind) == (counts.get(kind) else 0) }
  }

  var seen = Counts<Kind>.new()
  for kind, count in counts {
    invariant seen.total + _rest.entry_list().sum(entry => entry.value) == total
    invariant seen.by_kind.keys() + present_in(_rest.entry_list()) == present
    invariant every other: Kind {
      seen.of(other) == if _rest.has(other) { 0 } else { counts.get(other) else 0 }
    }

    prove seen.of(kind) == 0
    prove not seen.by_kind.has(kind)
    if seen.total.checked_add(count) is none { return none }
    if count > 0 { seen.add(kind, count) }
  }

  seen
}

pub fn Counts.of(self, kind: Kind) -> Int { @by_kind.get(kind) else 0 }

pub fn Counts.add(edit self, kind: Kind, times: Int) {
  require times >= 1, @total <= Int.max_value() - times

  claim @of(kind) == (old self).of(kind) + times
  claim every other: Kind { other == kind or @of(other) == (old self).of(other) }
  claim @total == old @total + times
  claim @by_kind.keys()
    == (old @by_kind).keys() + if (old @by_kind).has(kind) { [] } else { [kind] }

  edit count = @by_kind.get_or_insert(kind, 0)
  before = count
  count += times
  @total += times

  if before > 0 {
    if @tally[before] == 1 { @tally.swap_remove(before) } else { @tally[before] -= 1 }
  }

  @tally.get_or_insert(before + times, 0) += 1
}

pub fn Counts.add_each(edit self, kinds: Set<Kind>) {
  require @total <= Int.max_value() - kinds.size

  claim every kind: Kind { @of(kind) == (old self).of(kind) + Int(kinds.has(kind)) }
  claim @total == old @total + kinds.size
  claim @by_kind.keys() == order_after(old @by_kind, kinds.keys())

  for kind in kinds { @add(kind, 1) }
}

pub fn Counts.merge(edit self, other: Counts<Kind>) {
  require @total <= Int.max_value() - other.total

  claim every kind: Kind { @of(kind) == (old self).of(kind) + other.of(kind) }
  claim @total == old @total + other.total
  claim @by_kind.keys() == order_after(old @by_kind, other.by_kind.keys())

  for kind, count in other.by_kind {
    invariant @total + _rest.entry_list().sum(entry => entry.value) == old @total + other.total

    @add(kind, count)
  }
}

// A Map can't replace a key in its place, so this counts everything again, each kind under the one
// that's kept for it. A kept kind then lands wherever the first of its kinds was. It's inline, as
// `kept_for` is, so that the loop doesn't test which case `pairs` is for each kind.
pub inline fn Counts.combined(self, pairs: Pairs<Kind>) -> Counts<Kind> {
  spec entries = @by_kind.entry_list()

  claim every keep: Kind { result.of(keep) == count_combined(entries, pairs, keep) }
  claim result.total == @total
  claim result.by_kind.keys() == order_combined(@by_kind.keys(), pairs)

  var combined = Counts<Kind>.new()
  spec var done = List<Kind>()
  for kind, count in @by_kind {
    invariant combined.total + _rest.entry_list().sum(entry => entry.value) == @total
    invariant every keep: Kind {
      combined.of(keep) + count_combined(_rest.entry_list(), pairs, keep)
        == count_combined(entries, pairs, keep)
    }

    invariant done + _rest.entry_list().map(entry => entry.key) == @by_kind.keys()
    invariant combined.by_kind.keys() == order_combined(done, pairs)

    spec done = done + [kind]
    combined.add(pairs.kept_for(kind), count)
  }

  combined
}

// With one pair, `keep` gets both counts, and every other kind has its own.
pub proof fn one_pair_moves_one_count<Kind: Key + Copy + Owned>(
  seen: Counts<Kind>,
  drop: Kind,
  keep: Kind,
) {
  require drop != keep

  claim every kind: Kind {
    count_combined(seen.by_kind.entry_list(), :one(drop, keep), kind)
      == if kind == drop {
        0
      } else {
        seen.of(kind) + if kind == keep { seen.of(drop) } else { 0 }
      }
  }
}

// With many pairs, a kind that none of them names has its own count.
pub proof fn unnamed_kinds_keep_counts<Kind: Key + Copy + Owned>(
  seen: Counts<Kind>,
  pairs: Map<Kind, Kind>,
) {
  claim every other: Kind {
    pairs.has(other)
      or (any _, keep in pairs { keep == other })
      or count_combined(seen.by_kind.entry_list(), :many(pairs), other) == seen.of(other)
  }
}

// With one pair, the two ways of saying the order agree, so long as no kind is listed twice.
pub proof fn one_pair_takes_earlier_place<Kind: Key + Copy>(kinds: [Kind], drop: Kind, keep: Kind) {
  require every at, kind in kinds { not kinds[..at].has(kind) }

  claim order_combined(kinds, :one(drop, keep)) == order_for_one_pair(kinds, drop, keep)

  if kinds.last() is some(last) {
    one_pair_takes_earlier_place(kinds[..kinds.size - 1], drop, keep)
    order_for_one_pair_grows(kinds[..kinds.size - 1], last, drop, keep)
  }
}

// One more kind goes at the end, unless it's one of the two and `keep` already has its place.
proof fn order_for_one_pair_grows<Kind: Key + Copy>(
  kinds: [Kind],
  next: Kind,
  drop: Kind,
  keep: Kind,
) {
  spec before = order_for_one_pair(kinds, drop, keep)
  spec added = if next != drop and next != keep {
    [next]
  } else if before.has(keep) {
    []
  } else {
    [keep]
  }

  claim order_for_one_pair(kinds + [next], drop, keep) == before + added
}

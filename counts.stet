// A count for each kind, and a running tally of how many kinds have each count.

must not panic

pub type Counts<Kind: Key + Copy + Owned> {
  pub readonly by_kind: Map<Kind, Int>,
  // Maps a count to the number of kinds that have it. A count that no kind has is left out, so n
  // observations need at most about sqrt(2n) entries, however common one kind is.
  pub readonly tally: Map<Int, Int>,
  pub readonly total: Int,
}
  claim every _, count in @by_kind { count >= 1 }
  claim @total == @by_kind.values().sum()
  // The tally says what a recount would.
  claim every times: Int {
    (@tally.get(times) else 0) == @by_kind.values().count(count => count == times)
  }
  claim every times, kinds in @tally { times >= 1 and kinds >= 1 }
  // It accounts for every kind and every observation.
  claim @tally.values().sum() == @by_kind.size
  claim @tally.entry_list().sum(row => row.key * row.value) == @total

// The known kinds keep their places, and the new ones among `arrivals` follow in their own order.
pub spec fn order_after<Kind: Key + Copy>(known: Map<Kind, Int>, arrivals: [Kind]) -> [Kind] {
  known.keys() + arrivals.filter(kind => not known.has(kind))
}

// The kinds whose counts are above 0, in their order.
pub spec fn present_in<Kind: Key + Copy>(entries: [MapEntry<Kind, Int>]) -> [Kind] {
  entries.filter(entry => entry.value > 0).map(entry => entry.key)
}

// `keep` takes the earlier of the two kinds' places, and the other kinds keep their order.
pub spec fn order_combined<Kind: Key + Copy>(kinds: [Kind], drop: Kind, keep: Kind) -> [Kind] {
  first = kinds.find_where(kind => kind == drop or kind == keep) else return kinds
  kinds[..first] + [keep] + kinds[first..].filter(kind => kind != drop and kind != keep)
}

// The sum of the counts that `name` has once each key of `names` has its new name.
pub spec fn count_renamed<Kind: Key + Copy>(
  entries: [MapEntry<Kind, Int>],
  names: Map<Kind, Kind>,
  name: Kind,
) -> Int {
  entries.sum(entry => if (names.get(entry.key) else entry.key) == name { entry.value } else { 0 })
}

// Each new name takes the earliest place of the kinds that get it.
pub spec fn order_renamed<Kind: Key + Copy>(kinds: [Kind], names: Map<Kind, Kind>) -> [Kind] {
  last = kinds.last() else return []
  before = order_renamed(kinds[..kinds.size - 1], names)
  name = names.get(last) else last
  if before.has(name) { before } else { before + [name] }
}

pub fn Counts.new() -> Counts<Kind> {
  claim result.by_kind.is_empty() and result.total == 0

  Counts { by_kind: Map(), tally: Map(), total: 0 }
}

// Leaves out the kinds whose counts are 0. It's none if the total wouldn't fit.
pub fn Counts.from_map(counts: Map<Kind, Int>) -> Counts<Kind>? {
  spec total = counts.values().sum()
  spec present = present_in(counts.entry_list())

  require counts.all((_, count) => count >= 0)

  claim (result is none) == (total > Int.max_value())
  claim if result is some(made) { made.total == total and made.by_kind.keys() == present }
  claim if result is some(made) {
    every kind: Kind { made.of(kind) == (counts.get(kind) else 0) }
  }

  var seen = Counts<Kind>.new()
  for kind, count in counts {
    invariant seen.total + _rest.entry_list().sum(entry => entry.value) == total
    invariant seen.by_kind.keys() + present_in(_rest.entry_list()) == present
    invariant every other: Kind {
      seen.of(other) == if _rest.has(other) { 0 } else { counts.get(other) else 0 }
    }

    prove seen.of(kind) == 0
    prove not seen.by_kind.has(kind)
    if seen.total.checked_add(count) is none { return none }
    if count > 0 { seen.add(kind, count) }
  }

  seen
}

pub fn Counts.of(self, kind: Kind) -> Int { @by_kind.get(kind) else 0 }

pub fn Counts.add(edit self, kind: Kind, times: Int) {
  require times >= 1, @total <= Int.max_value() - times

  claim @of(kind) == (old self).of(kind) + times
  claim every other: Kind { other == kind or @of(other) == (old self).of(other) }
  claim @total == old @total + times
  claim @by_kind.keys()
    == (old @by_kind).keys() + if (old @by_kind).has(kind) { [] } else { [kind] }

  edit count = @by_kind.get_or_insert(kind, 0)
  before = count
  count += times
  @total += times

  if before > 0 {
    if @tally[before] == 1 { @tally.swap_remove(before) } else { @tally[before] -= 1 }
  }

  @tally.get_or_insert(before + times, 0) += 1
}

pub fn Counts.add_each(edit self, kinds: Set<Kind>) {
  require @total <= Int.max_value() - kinds.size

  claim every kind: Kind { @of(kind) == (old self).of(kind) + Int(kinds.has(kind)) }
  claim @total == old @total + kinds.size
  claim @by_kind.keys() == order_after(old @by_kind, kinds.keys())

  for kind in kinds { @add(kind, 1) }
}

pub fn Counts.merge(edit self, other: Counts<Kind>) {
  require @total <= Int.max_value() - other.total

  claim every kind: Kind { @of(kind) == (old self).of(kind) + other.of(kind) }
  claim @total == old @total + other.total
  claim @by_kind.keys() == order_after(old @by_kind, other.by_kind.keys())

  for kind, count in other.by_kind {
    invariant @total + _rest.entry_list().sum(entry => entry.value) == old @total + other.total

    @add(kind, count)
  }
}

// A Map can't replace a key in its place, so this counts everything again under the new name. The
// kept kind then lands wherever the first of the two was.
pub fn Counts.combine(edit self, drop: Kind, keep: Kind) {
  require drop != keep

  claim @of(drop) == 0 and @of(keep) == (old self).of(keep) + (old self).of(drop)
  claim every other: Kind {
    other == drop or other == keep or @of(other) == (old self).of(other)
  }

  claim @total == old @total
  claim @by_kind.keys() == order_combined((old @by_kind).keys(), drop, keep)

  var combined = Counts<Kind>.new()
  spec var done = List<Kind>()
  for kind, count in @by_kind {
    invariant combined.total + _rest.entry_list().sum(entry => entry.value) == @total
    invariant combined.of(drop) == 0
    invariant combined.of(keep)
      == (if _rest.has(keep) { 0 } else { @of(keep) })
        + (if _rest.has(drop) { 0 } else { @of(drop) })
    invariant every other: Kind {
      other == drop
        or other == keep
        or combined.of(other) == if _rest.has(other) { 0 } else { @of(other) }
    }

    invariant done + _rest.entry_list().map(entry => entry.key) == @by_kind.keys()
    invariant combined.by_kind.keys() == order_combined(done, drop, keep)

    proof order_combined_grows(done, kind, drop, keep)
    spec done = done + [kind]
    combined.add(if kind == drop { keep } else { kind }, count)
  }

  self = combined
}

// One more kind goes at the end, unless it's one of the two and `keep` already has its place.
proof fn order_combined_grows<Kind: Key + Copy>(kinds: [Kind], next: Kind, drop: Kind, keep: Kind) {
  spec before = order_combined(kinds, drop, keep)
  spec added = if next != drop and next != keep {
    [next]
  } else if before.has(keep) {
    []
  } else {
    [keep]
  }

  claim order_combined(kinds + [next], drop, keep) == before + added
}

// Counts everything again, with each key of `names` under its new name. Kinds that get the same
// name land wherever the first of them was.
pub fn Counts.renamed(self, names: Map<Kind, Kind>) -> Counts<Kind> {
  spec entries = @by_kind.entry_list()

  claim every name: Kind { result.of(name) == count_renamed(entries, names, name) }
  claim result.total == @total
  claim result.by_kind.keys() == order_renamed(@by_kind.keys(), names)
  claim every other: Kind {
    names.has(other) or (any _, name in names { name == other }) or result.of(other) == @of(other)
  }

  var renamed = Counts<Kind>.new()
  spec var done = List<Kind>()
  for kind, count in @by_kind {
    invariant renamed.total + _rest.entry_list().sum(entry => entry.value) == @total
    invariant every name: Kind {
      renamed.of(name) + count_renamed(_rest.entry_list(), names, name)
        == count_renamed(entries, names, name)
    }

    invariant every other: Kind {
      names.has(other)
        or (any _, name in names { name == other })
        or renamed.of(other) == if _rest.has(other) { 0 } else { @of(other) }
    }

    invariant done + _rest.entry_list().map(entry => entry.key) == @by_kind.keys()
    invariant renamed.by_kind.keys() == order_renamed(done, names)

    spec done = done + [kind]
    renamed.add(names.get(kind) else kind, count)
  }

  renamed
}

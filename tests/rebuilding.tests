import unseen { Sort, Survey }
import ./surveys { rebuild }

// What a user stores.
data Stored { sort: Sort?, counts: Map<Text, Int>, samples: Int, observations: Int }

// It's none if the rebuild is refused.
fn Stored.rebuilt(self) -> Survey<Text>? {
  rebuild(@sort, @counts, @samples) catch _ { return none }
}

fn stored(sort: Sort?, counts: [(Text, Int)], samples: Int, observations: Int) -> Stored {
  Stored { sort, counts: Map.of_pairs(counts), samples, observations }
}

test "single observations whose counts were cut short are refused" {
  expect stored(:single_observations, [("wren", 90)], 100, each(100, 90)).rebuilt() is none
}

// A rebuild may be refused, but it may never make a survey that differs from what it was given.
fn expect_refused_or_exact(numbers: Stored) {
  survey = numbers.rebuilt() else return
  expect survey.sort == numbers.sort and survey.samples == numbers.samples
  expect survey.observations() == numbers.observations
  expect survey.counts().entry_list() == numbers.counts.entry_list().filter(row => row.value != 0)
}

test "an accepted rebuild has exactly the numbers that it was given" (numbers: Stored) {
  expect_refused_or_exact(numbers)
}

// Drawn numbers seldom come close to agreeing, so this tries every small set of them.
test "an accepted rebuild of small numbers has exactly those" {
  sorts: List<Sort?> = [none, :single_observations, :sessions]
  sort = each(sorts)
  counts: List<(Text, Int)> = [("owl", each(-1..=3)), ("jay", each(-1..=3))]
  for samples in -1..=6 {
    for observations in -2..=6 {
      expect_refused_or_exact(stored(sort, counts, samples, observations))
    }
  }
}

type Bird = wren | robin | jay | owl | kite

test "a rebuild is refused whichever kind was lost" (sessions: List<List<Bird>>) {
  var survey = Survey<Text>.new()
  is_single = each(true, false)
  for session in sessions {
    names = session.map(bird => "{bird}")
    if is_single {
      for name in names { survey.observe(name) }
    } else {
      survey.observe_session(names)
    }
  }

  whole = Stored {
    sort: survey.sort,
    counts: survey.counts(),
    samples: survey.samples,
    observations: survey.observations(),
  }

  expect whole.rebuilt() == survey
  for lost in whole.counts.keys() {
    expect Stored { ..whole, counts: whole.counts.filter((kind, _) => kind != lost) }.rebuilt()
      is none
  }
}

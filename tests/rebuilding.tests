import unseen { Sort, Survey }
import ./surveys { rebuild }

// What a user stores.
data Stored { sort: Sort?, counts: Map<Text, Int>, samples: Int, observations: Int }

// It's none if the rebuild is refused.
fn Stored.rebuilt(self) -> Survey<Text>? {
  rebuild(@sort, @counts, @samples) catch _ { return none }
}

fn stored(sort: Sort?, counts: [(Text, Int)], samples: Int, observations: Int) -> Stored {
  Stored { sort, counts: Map.of_pairs(counts), samples, observations }
}

test "single observations whose counts were cut short are refused" {
  expect stored(:single_observations, [("wren", 90)], 100, each(100, 90)).rebuilt() is none
}

import ./examples { growing, stand_of }

test "a year's growth, worked by hand" {
  // Nine in ten survive. A tenth of them leave a 10 cm class, and a fifth leave a 5 cm one.
  next = growing(1, 0.9, 50).next_year(stand_of([1000, 500, 200, 100, 10]), [])
  expect next == stand_of([810 + 50, 360 + 90, 144 + 90, 81 + 36, 9 + 9])
}

test "each class has its own rates" {
  var growth = growing(0, 1, 0)
  growth.rates.small_pole = Rate { growth_cm: 5, survival: 0.5 }
  growth.rates.large_sawlog = Rate { growth_cm: 5, survival: 0 }
  expect growth.next_year(stand_of([10, 10, 10, 10, 10]), []) == stand_of([10, 0, 15, 10, 0])
}

test "part of a tree moves up" {
  expect growing(1, 1, 0).next_year(stand_of([1, 0, 0, 0, 0]), []).small_pole == 100_000
}

test "new saplings are scaled by the woodlot's area" {
  expect Growth(growing(0, 1, 0).rates, 101, 0.5).new_saplings == 50_500_000
}

// Returns the whole seedlings, saplings and small poles in each year, from when they're planted.
fn years_of_planting(count: Count, growth: Growth, years: Int) -> List<(Int, Int, Int)> {
  var stand = stand_of([0; 5]), seedlings = with_planted([], count), found = List<(Int, Int, Int)>()
  for _ in 0..=years {
    found.push((whole_seedlings(seedlings), stand.sapling / one_tree, stand.small_pole / one_tree))
    (stand, seedlings) = (growth.next_year(stand, seedlings), growth.older(seedlings))
  }

  found
}

test "seedlings become saplings once they could have grown 10 cm, and poles no sooner than that" {
  expect years_of_planting(1000, growing(5, 0.9, 0), 3)
    == [(1000, 0, 0), (900, 0, 0), (0, 810, 0), (0, 364, 364)]
  expect years_of_planting(1000, growing(4.99, 0.9, 0), 3)[2..] == [(810, 0, 0), (0, 729, 0)]
  expect years_of_planting(7, growing(0.01, 1, 0), 1000)[999..] == [(7, 0, 0), (0, 7, 0)]
  expect years_of_planting(7, growing(0, 1, 0), 1001)[1001] == (7, 0, 0)
}

test "each year's seedlings wait their own turn, and arrive with the new saplings" {
  growth = growing(5, 1, 3)
  seedlings = with_planted(with_planted(growth.older(with_planted([], 100)), 15), 5)
  expect growth.next_year(stand_of([0; 5]), seedlings) == stand_of([103, 0, 0, 0, 0])
  expect growth.older(seedlings) == [0, 20 * one_tree]
}

test "the most seedlings that an owner can record grow without overflow" {
  most = 10_000 * 1_000_000
  expect years_of_planting(most, growing(5, 1, 0), 3)[3] == (0, most / 2, most / 2)
}

import ./examples { growing, stand_of }

test "a year's growth, worked by hand" {
  // Nine in ten survive. A tenth of them leave a 10 cm class, and a fifth leave a 5 cm one.
  next = growing(1, 0.9, 50).next_year(stand_of([1000, 500, 200, 100, 10]))
  expect next == stand_of([810 + 50, 360 + 90, 144 + 90, 81 + 36, 9 + 9])
}

test "each class has its own rates" {
  var growth = growing(0, 1, 0)
  growth.rates.small_pole = Rate { growth_cm: 5, survival: 0.5 }
  growth.rates.large_sawlog = Rate { growth_cm: 5, survival: 0 }
  expect growth.next_year(stand_of([10, 10, 10, 10, 10])) == stand_of([10, 0, 15, 10, 0])
}

test "part of a tree moves up" {
  expect growing(1, 1, 0).next_year(stand_of([1, 0, 0, 0, 0])).small_pole == 100_000
}

test "new saplings are scaled by the woodlot's area" {
  expect Growth(growing(0, 1, 0).rates, 101, 0.5).new_saplings == 50_500_000
}

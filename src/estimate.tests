import ./examples { growing, moment, stand_of, trees }

// Half of the poles in each class move up every year.
fn surveyed() -> Baseline {
  Baseline {
    measured_at: moment("2025-06-01T09:00:00Z"),
    stand: stand_of([0, 100, 0, 0, 0]),
    growth: growing(2.5, 1, 0),
  }
}

fn Baseline.unplanted(self, removals: [Removed], now: Moment) -> Stand? {
  @stand_at(removals, [], now).map(found => found.0)
}

fn poles(count: Int, at: Str) -> Removed {
  Removed { at: moment(at), trees: trees([0, count, 0, 0, 0]), kind: :felling, cut_at: moment(at) }
}

test "only trees felled since the survey are subtracted" {
  fellings = [
    poles(4, "2025-06-01T09:00:01Z"),
    poles(1, "2025-06-01T08:59:59Z"),
    poles(2, "2025-06-01T09:00:00Z"),
  ]
  expect surveyed().unplanted(fellings, moment("2026-05-31T09:00:00Z"))
    == stand_of([0, 94, 0, 0, 0])
}

test "a felling is subtracted once, in its own year" {
  // 80 poles become 40 and 40. Ten small ones are felled, and 30 and 40 become 15, 35 and 20.
  fellings = [poles(10, "2026-07-01T09:00:00Z"), poles(20, "2025-07-01T09:00:00Z")]
  expect surveyed().unplanted(fellings, moment("2027-06-01T09:00:00Z"))
    == stand_of([0, 15, 35, 20, 0])
}

test "felling more than was estimated empties the class" {
  fellings = [poles(101, "2025-07-01T09:00:00Z")]
  expect surveyed().unplanted(fellings, moment("2027-06-01T09:00:00Z")) == stand_of([0; 5])
}

test "a year's excess comes off each smaller class in turn, to the fraction of a tree" {
  // A year on, there are 7.5 saplings, 7 small poles and 4.5 large ones.
  baseline = Baseline { ..surveyed(), stand: stand_of([10, 9, 0, 0, 0]) }
  now = moment("2026-07-01T09:00:00Z")
  felled = Removed { at: now, trees: trees([0, 0, 0, 0, 6]), kind: :felling, cut_at: now }
  expect baseline.unplanted([felled], now)
    == Stand { ..stand_of([0; 5]), sapling: 7_500_000, small_pole: 5_500_000 }
  expect baseline.unplanted([felled, felled], now) == stand_of([7, 0, 0, 0, 0])
}

test "the most that an owner can fell or sell leaves no trees, unless she fells only saplings" {
  baseline = Baseline { ..surveyed(), stand: stand_of([100; 5]) }
  at = baseline.measured_at
  most = Removed { at, trees: trees([0, 0, 0, 10_000_000_000, 0]), kind: :felling, cut_at: at }
  expect baseline.unplanted(List.filled(10_000, most), at) == stand_of([0; 5])

  saplings = Removed { ..most, trees: trees([10_000_000_000, 0, 0, 0, 0]) }
  expect baseline.unplanted(List.filled(10_000, saplings), at) == stand_of([0, 100, 100, 100, 100])

  sale = Removed { ..most, at: each(at, at - 1ms), kind: :sale }
  expect baseline.unplanted(List.filled(10_000, sale), at) == stand_of([0; 5])
}

test "an earlier sale comes off the count before it grows, unless it was cut before the survey" {
  sale = Removed { ..poles(20, "2023-01-01T09:00:00Z"), kind: :sale }
  (measured_at, now) = (surveyed().measured_at, moment("2026-07-01T09:00:00Z"))
  cut_at = each(none, some(measured_at), some(now))
  expect surveyed().unplanted([Removed { ..sale, cut_at }], now) == stand_of([0, 40, 40, 0, 0])
  expect surveyed().unplanted([Removed { ..sale, cut_at: measured_at - 1ms }], now)
    == stand_of([0, 50, 50, 0, 0])
}

test "a sale since the survey is subtracted in the year that it was sold, cut or not" {
  now = moment("2026-07-01T09:00:00Z")
  sale = Removed { ..poles(20, "2025-06-01T09:00:00Z"), kind: :sale, cut_at: each(none, some(now)) }

  expect surveyed().unplanted([sale], now) == stand_of([0, 40, 40, 0, 0])
}

fn sold(counts: [Int; 5], at: Moment) -> Removed {
  Removed { at, trees: trees(counts), kind: :sale, cut_at: none }
}

test "an earlier sale's excess goes up and then down, before a felling's goes down" {
  baseline = Baseline { ..surveyed(), stand: stand_of([10; 5]) }
  now = baseline.measured_at
  expect baseline.unplanted([sold([0, 0, 25, 0, 0], now - 1ms)], now) == stand_of([10, 10, 0, 0, 5])

  sale = sold([0, 0, 45, 0, 0], now - 1ms)
  expect baseline.unplanted([sale], now) == stand_of([5, 0, 0, 0, 0])

  felled = Removed { at: now, trees: trees([0, 0, 0, 0, 3]), kind: :felling, cut_at: now }
  expect baseline.unplanted([felled, sale], now) == stand_of([2, 0, 0, 0, 0])
}

test "a later sale's excess goes down and then up, and only what no class has is dropped" {
  baseline = Baseline { ..surveyed(), stand: stand_of([10; 5]) }
  now = baseline.measured_at
  expect baseline.unplanted([sold([0, 0, 25, 0, 0], now)], now) == stand_of([5, 0, 0, 10, 10])
  expect baseline.unplanted([sold([0, 0, 35, 0, 0], now)], now) == stand_of([0, 0, 0, 5, 10])
  expect baseline.unplanted([sold([0, 0, 55, 0, 0], now)], now) == stand_of([0; 5])
}

test "in a growth year, a sale comes off before a felling that's dated earlier" {
  baseline = Baseline { ..surveyed(), stand: stand_of([10, 0, 10, 0, 0]) }
  now = moment("2025-08-01T09:00:00Z")
  saplings = Removed { ..poles(0, "2025-07-01T09:00:00Z"), trees: trees([10, 0, 0, 0, 0]) }
  records = [saplings, sold([0, 10, 0, 0, 0], now)]
  expect baseline.unplanted(records, now) == stand_of([0, 0, 10, 0, 0])
}

test "setting the clock back doesn't bring trees back" {
  fellings = [poles(10, "2026-06-02T09:00:00Z")]
  expect surveyed().unplanted(fellings, moment("2026-06-01T09:00:00Z"))
    == stand_of([0, 40, 50, 0, 0])
  expect surveyed().unplanted(fellings, moment("2026-05-31T09:00:00Z")) is none
}

test "only plantings since the survey are added, each in its own growth year" {
  plantings = [
    Planted { at: moment("2026-05-31T21:00:00Z"), seedlings: 8 },
    Planted { at: moment("2025-06-01T08:59:59Z"), seedlings: 1 },
    Planted { at: moment("2026-05-31T20:59:59Z"), seedlings: 4 },
    Planted { at: moment("2025-06-01T09:00:00Z"), seedlings: 2 },
  ]

  // They wait four years.
  bare = Baseline { ..surveyed(), stand: stand_of([0; 5]) }
  expect bare.stand_at([], plantings, moment("2029-06-01T09:00:00Z")) is some((stand, seedlings))
    and stand == stand_of([6, 0, 0, 0, 0])
    and seedlings.sum() == 8 * one_tree
  expect bare.stand_at([], plantings, moment("2026-05-31T20:59:59Z")) is none
}

test "no sale's or felling's excess takes seedlings" {
  now = surveyed().measured_at
  sale = sold([0, 500, 0, 0, 0], now)
  felling = Removed { at: now, trees: trees([500, 500, 0, 0, 0]), kind: :felling, cut_at: now }
  record = each(sale, Removed { ..sale, at: now - 1ms }, felling)
  expect surveyed().stand_at([record], [Planted { at: now, seedlings: 9 }], now)
      is some((stand, seedlings))
    and stand == stand_of([0; 5])
    and seedlings.sum() == 9 * one_tree
}

// Proofs that each planting is added once, that its seedlings wait to grow, and that no tree is
// invented.
part of estimate

// A planting before the survey changes nothing, wherever it comes among the records.
pub proof fn earlier_planting_is_ignored(
  baseline: Baseline,
  removals: [Removed],
  first: [Planted],
  earlier: Planted,
  rest: [Planted],
  now: Moment,
) {
  require earlier.at < baseline.measured_at

  spec with_it = first + [earlier] + rest
  spec others = first + rest
  claim baseline.has_reached(removals, with_it, now) == baseline.has_reached(removals, others, now)
  claim baseline.standing(removals, with_it, now) == baseline.standing(removals, others, now)
  claim baseline.seedlings(with_it, now) == baseline.seedlings(others, now)

  years_go_forward(baseline.measured_at, earlier.at, baseline.measured_at)
  planting_joins_its_year(baseline, first, earlier, rest)
  year = anniversaries(baseline.measured_at, now)
  same_plantings_so_far(baseline, removals, with_it, others, year)
}

// A planting in this year is added to the seedlings once, and to no class.
pub proof fn planting_this_year_is_added_once(
  baseline: Baseline,
  removals: [Removed],
  first: [Planted],
  planting: Planted,
  rest: [Planted],
  now: Moment,
) {
  require planting.at >= baseline.measured_at
  require anniversaries(baseline.measured_at, planting.at)
    == anniversaries(baseline.measured_at, now)

  spec with_it = first + [planting] + rest
  spec others = first + rest
  claim baseline.has_reached(removals, with_it, now) == baseline.has_reached(removals, others, now)
  claim baseline.standing(removals, with_it, now) == baseline.standing(removals, others, now)
  claim baseline.seedlings(with_it, now)
    == planted(baseline.seedlings(others, now), planting.seedlings)

  planting_joins_its_year(baseline, first, planting, rest)
  year = anniversaries(baseline.measured_at, now)
  same_plantings_so_far(baseline, removals, with_it, others, year)
}

// Only the years' totals matter, and a year's seedlings change no class until after it.
proof fn same_plantings_so_far(
  baseline: Baseline,
  removals: [Removed],
  one: [Planted],
  other: [Planted],
  year: Int,
) {
  require every earlier in 0..year {
    baseline.planted_in(one, earlier) == baseline.planted_in(other, earlier)
  }

  require year >= 0

  claim baseline.left_in(removals, one, year) == baseline.left_in(removals, other, year)
  claim year == 0 or baseline.seedlings_in(one, year - 1) == baseline.seedlings_in(other, year - 1)

  if year > 0 {
    same_plantings_so_far(baseline, removals, one, other, year - 1)
  }
}

proof fn planting_joins_its_year(
  baseline: Baseline,
  first: [Planted],
  planting: Planted,
  rest: [Planted],
) {
  claim every year: Int {
    baseline.planted_in(first + [planting] + rest, year)
      == baseline.planted_in(first + rest, year)
        + if baseline.is_in_year(planting.at, year) { planting.seedlings } else { 0 }
  }
}

// Until a planting has had the anniversaries to grow 10 cm, it changes no class. Even the one on
// which it has brings only saplings.
pub proof fn planting_waits_to_grow(
  baseline: Baseline,
  removals: [Removed],
  first: [Planted],
  planting: Planted,
  rest: [Planted],
  year: Int,
) {
  spec age = year - anniversaries(baseline.measured_at, planting.at)

  require year >= 0 and age * baseline.growth.rates.sapling.growth_cm.units < 1000

  spec with_it = first + [planting] + rest
  spec others = first + rest
  claim baseline.left_in(removals, with_it, year) == baseline.left_in(removals, others, year)
  claim every class: SizeClass {
    class is :sapling
      or baseline.start_of(removals, with_it, year + 1).at(class)
        == baseline.start_of(removals, others, year + 1).at(class)
  }

  only_one_age_differs(baseline, removals, with_it, others, year, age)
}

proof fn only_one_age_differs(
  baseline: Baseline,
  removals: [Removed],
  one: [Planted],
  other: [Planted],
  year: Int,
  age: Int,
) {
  require year >= 0 and age * baseline.growth.rates.sapling.growth_cm.units < 1000
  require every each: Int {
    each == year - age or baseline.planted_in(one, each) == baseline.planted_in(other, each)
  }

  claim baseline.left_in(removals, one, year) == baseline.left_in(removals, other, year)
  claim differ_only_at(baseline.seedlings_in(one, year), baseline.seedlings_in(other, year), age)

  (count, other_count) = (baseline.planted_in(one, year), baseline.planted_in(other, year))
  if year == 0 { return }

  only_one_age_differs(baseline, removals, one, other, year - 1, age - 1)
  (last, other_last) =
    (baseline.seedlings_in(one, year - 1), baseline.seedlings_in(other, year - 1))
  model.ageing_keeps_ages_apart(last, other_last, baseline.growth, age)
  model.planting_keeps_ages_apart(
    aged(last, baseline.growth),
    aged(other_last, baseline.growth),
    count,
    other_count,
    age,
  )
}

// In any year, the trees and seedlings together are no more than the survey found, the new saplings
// that it gave, and what was planted since. So no seedling is counted twice.
pub proof fn no_tree_is_invented(
  baseline: Baseline,
  removals: [Removed],
  plantings: [Planted],
  year: Int,
) {
  require year >= 0

  claim baseline.left_in(removals, plantings, year).total()
      + baseline.seedlings_in(plantings, year).sum()
    <= exact(baseline.stand).total()
      + year * baseline.growth.new_saplings
      + baseline.planted_by(plantings, year) * 1_000_000

  each_year_adds_its_plantings(baseline, plantings, year)
  sold = baseline.taken(removals, year, :sale)
  start = baseline.start_of(removals, plantings, year)
  if year > 0 {
    no_tree_is_invented(baseline, removals, plantings, year - 1)
    last = baseline.seedlings_in(plantings, year - 1)
    model.growth_adds_only_new_saplings(
      baseline.left_in(removals, plantings, year - 1),
      last,
      baseline.growth,
    )
    model.planting_adds_its_number(
      aged(last, baseline.growth),
      baseline.planted_in(plantings, year),
    )
  }

  model.taking_leaves_no_excess(start, sold)
  model.felling_leaves_only_saplings_excess(
    start.less_taken_since(sold),
    baseline.taken(removals, year, :felling),
  )
  prove baseline.left_in(removals, plantings, year).total() <= start.total()
}

// The seedlings that were planted from the survey to the end of this year.
spec fn Baseline.planted_by(self, plantings: [Planted], year: Int) -> Int {
  plantings.sum(
    each => if each.at >= @measured_at and anniversaries(@measured_at, each.at) <= year {
      each.seedlings
    } else {
      0
    }
  )
}

proof fn each_year_adds_its_plantings(baseline: Baseline, plantings: [Planted], year: Int) {
  claim baseline.planted_by(plantings, year)
    == baseline.planted_by(plantings, year - 1) + baseline.planted_in(plantings, year)
  claim if year <= 0 { baseline.planted_by(plantings, year - 1) == 0 }

  if not plantings.is_empty() {
    each_year_adds_its_plantings(baseline, plantings[..plantings.size - 1], year)
  }
}

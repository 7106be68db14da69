// Proofs that each sale and felling comes off the estimate once, and in full.
part of estimate

// Trees that were cut before the survey change nothing, wherever they come among the records.
pub proof fn earlier_removal_is_ignored(
  baseline: Baseline,
  first: [Removed],
  earlier: Removed,
  rest: [Removed],
  plantings: [Planted],
  now: Moment,
) {
  require earlier.cut_at is some(cut_at) and earlier.at <= cut_at < baseline.measured_at
  require first.size + rest.size < 1 << 48  // No list can be longer.

  claim if baseline.stand_at(first + [earlier] + rest, plantings, now) returns with_it
      and baseline.stand_at(first + rest, plantings, now) returns without_it {
    with_it == without_it
  }

  years_go_forward(baseline.measured_at, earlier.at, baseline.measured_at)
  prove baseline.has_reached(first + [earlier] + rest, plantings, now)
    == baseline.has_reached(first + rest, plantings, now)
  prove baseline.already_sold(first + [earlier] + rest) == baseline.already_sold(first + rest)
  prove every year: Int, kind: Kind {
    baseline.taken(first + [earlier] + rest, year, kind) == baseline.taken(first + rest, year, kind)
  }

  year = anniversaries(baseline.measured_at, now)
  same_removals_so_far(baseline, first + [earlier] + rest, first + rest, plantings, year)
}

// Only the years' totals matter, and a year's removals don't change what it starts with.
proof fn same_removals_so_far(
  baseline: Baseline,
  one: [Removed],
  other: [Removed],
  plantings: [Planted],
  year: Int,
) {
  require baseline.already_sold(one) == baseline.already_sold(other)
  require every earlier in 0..year {
    every kind: Kind {
      baseline.taken(one, earlier, kind) == baseline.taken(other, earlier, kind)
    }
  }

  claim baseline.start_of(one, plantings, year) == baseline.start_of(other, plantings, year)

  if year > 0 {
    same_removals_so_far(baseline, one, other, plantings, year - 1)
  }
}

// A record changes nothing before its own year, and there it's only added to the others of its
// kind.
proof fn record_joins_its_year(
  baseline: Baseline,
  first: [Removed],
  removal: Removed,
  rest: [Removed],
  plantings: [Planted],
  year: Int,
) {
  require baseline.is_in_year(removal.at, year)

  spec with_it = first + [removal] + rest
  spec others = first + rest
  claim baseline.start_of(with_it, plantings, year) == baseline.start_of(others, plantings, year)
  claim every kind: Kind {
    added = if kind == removal.kind { whole(removal.trees) } else { nothing() }
    baseline.taken(with_it, year, kind) == baseline.taken(others, year, kind).plus(added)
  }

  prove baseline.already_sold(with_it) == baseline.already_sold(others)
  prove every earlier in 0..year {
    every kind: Kind {
      baseline.taken(with_it, earlier, kind) == baseline.taken(others, earlier, kind)
    }
  }

  same_removals_so_far(baseline, with_it, others, plantings, year)
}

// A felling in this year is subtracted once, wherever it comes among the records. So is a sale of
// trees that are in the estimate. Saplings that aren't in it may have stood in for felled poles, so
// `removal_takes_its_full_number` covers those.
pub proof fn removal_this_year_is_taken_once(
  baseline: Baseline,
  first: [Removed],
  removal: Removed,
  rest: [Removed],
  plantings: [Planted],
  now: Moment,
) {
  require removal.at >= baseline.measured_at
  require anniversaries(baseline.measured_at, removal.at)
    == anniversaries(baseline.measured_at, now)
  require may_take_last(
    baseline.standing(first + rest, plantings, now),
    removal.trees,
    removal.kind,
  )

  claim baseline.standing(first + [removal] + rest, plantings, now)
    == baseline.standing(first + rest, plantings, now).less_felled(whole(removal.trees))

  year = anniversaries(baseline.measured_at, now)
  record_joins_its_year(baseline, first, removal, rest, plantings, year)
  (start, trees) = (baseline.start_of(first + rest, plantings, year), whole(removal.trees))
  (sold, felled) =
    (baseline.taken(first + rest, year, :sale), baseline.taken(first + rest, year, :felling))
  if removal.kind is :sale {
    takings_add_up(start, sold, trees)
    model.spare_trees_come_off_last(start.less_taken_since(sold), felled, trees)
  } else {
    fellings_add_up(start.less_taken_since(sold), felled, trees)
    model.spare_trees_come_off_last(start.less_taken_since(sold), felled, trees.saplings())
  }
}

// In its growth year, a removal since the survey takes its full number off the estimate, so long as
// trees of its sizes or smaller are left. It never takes more. A felling's poles and sawlogs
// come off in full so long as any trees are left, so none of them can be sold as another size.
pub proof fn removal_takes_its_full_number(
  baseline: Baseline,
  first: [Removed],
  removal: Removed,
  rest: [Removed],
  plantings: [Planted],
) {
  require removal.at >= baseline.measured_at

  spec before = baseline.standing(first + rest, plantings, removal.at)
  spec left = baseline.standing(first + [removal] + rest, plantings, removal.at)
  claim before.covers(left) and left.total() >= before.total() - whole(removal.trees).total()
  claim if every class: SizeClass { removal.trees.at(class) == 0 or left.up_to(class) > 0 } {
    left.total() == before.total() - whole(removal.trees).total()
  }

  spec poles_and_sawlogs = whole(removal.trees).total() - whole(removal.trees).sapling
  claim removal.kind is :sale or left.total() <= max(before.total() - poles_and_sawlogs, 0)

  year = anniversaries(baseline.measured_at, removal.at)
  record_joins_its_year(baseline, first, removal, rest, plantings, year)
  (start, trees) = (baseline.start_of(first + rest, plantings, year), whole(removal.trees))
  (sold, felled) =
    (baseline.taken(first + rest, year, :sale), baseline.taken(first + rest, year, :felling))
  unsold = start.less_taken_since(sold)
  model.taking_leaves_no_excess(start, sold)
  if removal.kind is :sale {
    takings_add_up(start, sold, trees)
    prove before == unsold.less_felled(felled)
      and left == unsold.less_taken_since(trees).less_felled(felled)
    model.sale_before_fellings(unsold, trees, felled)
  } else {
    prove before == unsold.less_felled(felled) and left == unsold.less_felled(felled.plus(trees))
    model.one_more_felling(unsold, felled, trees)
  }
}

// A year's sales take their full number of the trees that it began with, whatever their sizes. No
// felling in that year makes them take fewer.
pub proof fn sales_take_their_full_number(
  baseline: Baseline,
  removals: [Removed],
  plantings: [Planted],
  now: Moment,
) {
  spec year = anniversaries(baseline.measured_at, now)
  spec sold = baseline.taken(removals, year, :sale)
  spec felled = baseline.taken(removals, year, :felling)
  spec unsold = max(baseline.start_of(removals, plantings, year).total() - sold.total(), 0)
  claim unsold - felled.total() <= baseline.standing(removals, plantings, now).total() <= unsold

  // So do the sales before the survey, from its count.
  claim baseline.start_of(removals, plantings, 0).total()
    == max(exact(baseline.stand).total() - baseline.already_sold(removals).total(), 0)

  start = baseline.start_of(removals, plantings, year)
  model.felling_leaves_only_saplings_excess(start.less_taken_since(sold), felled)
}

// A new survey frees no trees that are sold and still standing, even if it's entered late. No class
// has more than its count less those sold from it, and all are left out, whatever size it found
// them.
pub proof fn survey_frees_no_sold_trees(
  baseline: Baseline,
  removals: [Removed],
  plantings: [Planted],
) {
  require every sale in removals {
    sale.cut_at is not none
      or sale.at < baseline.measured_at
      or (sale.kind is :sale and baseline.is_in_year(sale.at, 0))
  }

  spec counted = exact(baseline.stand)
  spec sold = still_standing(removals)
  spec left = baseline.standing(removals, plantings, baseline.measured_at)
  claim counted.minus(sold).covers(left)
  claim left.total() <= max(counted.total() - sold.total(), 0)

  years_go_forward(baseline.measured_at, baseline.measured_at, baseline.measured_at)
  (earlier, since) = (baseline.already_sold(removals), baseline.taken(removals, 0, :sale))
  model.sales_leave_none_of(counted, earlier, since, baseline.taken(removals, 0, :felling), sold)
}

// Where nothing grows or dies, what stands is the survey's unsold trees less all that were felled
// or sold since, whatever their dates. Only the order of felled saplings can matter. So no record
// is missed, or is subtracted twice.
pub proof fn every_removal_is_taken_once(
  baseline: Baseline,
  removals: [Removed],
  plantings: [Planted],
  now: Moment,
) {
  require is_still(baseline.growth) and baseline.has_reached(removals, plantings, now)

  spec since = trees_in(removals, removal => removal.at >= baseline.measured_at)
  spec left = baseline.standing(removals, plantings, now)
  claim baseline.unsold(removals).less_going_down(since).covers(left)
  claim if since.sapling == 0 { left == baseline.unsold(removals).less_taken_since(since) }

  claim left.total()
    >= exact(baseline.stand).total()
      - trees_in(removals, removal => not baseline.was_gone(removal)).total()

  taken_so_far(baseline, removals, plantings, anniversaries(baseline.measured_at, now))
  all_are_removed_by(baseline, removals, anniversaries(baseline.measured_at, now))
  each_record_is_earlier_or_since(baseline, removals)
}

spec fn is_still(growth: Growth) -> Bool {
  growth.new_saplings == 0 and every class: SizeClass {
    growth.rates.at(class).growth_cm == 0 and growth.rates.at(class).survival == 1
  }
}

proof fn each_record_is_earlier_or_since(baseline: Baseline, removals: [Removed]) {
  spec since = trees_in(removals, removal => removal.at >= baseline.measured_at)
  claim trees_in(removals, removal => not baseline.was_gone(removal))
    == baseline.already_sold(removals).plus(since)

  if not removals.is_empty() {
    each_record_is_earlier_or_since(baseline, removals[..removals.size - 1])
  }
}

// The trees that were felled or sold from the survey to the end of this year.
spec fn Baseline.removed_by(self, removals: [Removed], year: Int) -> Exact {
  trees_in(
    removals,
    removal => removal.at >= @measured_at and anniversaries(@measured_at, removal.at) <= year,
  )
}

proof fn all_are_removed_by(baseline: Baseline, removals: [Removed], year: Int) {
  require every removal in removals { anniversaries(baseline.measured_at, removal.at) <= year }

  claim baseline.removed_by(removals, year)
    == trees_in(removals, removal => removal.at >= baseline.measured_at)

  if not removals.is_empty() {
    all_are_removed_by(baseline, removals[..removals.size - 1], year)
  }
}

proof fn each_year_adds_its_records(baseline: Baseline, removals: [Removed], year: Int) {
  spec sold = baseline.taken(removals, year, :sale)
  claim baseline.removed_by(removals, year)
    == baseline.removed_by(removals, year - 1)
      .plus(sold)
      .plus(baseline.taken(removals, year, :felling))
  claim if year <= 0 { baseline.removed_by(removals, year - 1) == nothing() }

  if not removals.is_empty() {
    each_year_adds_its_records(baseline, removals[..removals.size - 1], year)
  }
}

proof fn taken_so_far(baseline: Baseline, removals: [Removed], plantings: [Planted], year: Int) {
  require is_still(baseline.growth) and year >= 0

  spec start = baseline.unsold(removals)
  spec so_far = baseline.removed_by(removals, year)
  spec left = baseline.left_in(removals, plantings, year)
  claim start.less_going_down(so_far).covers(left)
    and left.total() >= start.total() - so_far.total()
  claim if so_far.sapling == 0 { left == start.less_taken_since(so_far) }

  each_year_adds_its_records(baseline, removals, year)
  (earlier, at_start) =
    (baseline.removed_by(removals, year - 1), baseline.start_of(removals, plantings, year))
  if year > 0 {
    taken_so_far(baseline, removals, plantings, year - 1)
    prove at_start == baseline.left_in(removals, plantings, year - 1)
  }

  (sold, felled) = (baseline.taken(removals, year, :sale), baseline.taken(removals, year, :felling))
  model.year_keeps_the_tally(start, earlier, at_start, sold, felled)
}

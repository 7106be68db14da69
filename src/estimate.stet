// What is standing and unsold now. It's worked out afresh from the newest survey, the fellings, the
// sales and the plantings, and never stored, so there's no running total in which one could be
// counted twice.
import ./calendar { anniversaries, growth_year, years_go_forward }
import ./growth { Growth, Seedlings, with_planted }
import ./model {
  Exact, after, aged, aged_by, differ_only_at, exact, fellings_add_up, grown, nothing, planted,
  takings_add_up, whole,
}
import ./sizes { Count, Millionths, SizeClass, Stand, Trees, by_class, no_trees, one_tree, without }

// What a survey found.
pub data Baseline { measured_at: Moment, stand: Stand, growth: Growth }

// The two kinds of removal.
pub type Kind = sale | felling

// A removal. A sale is dated `at` when it was sold, and has no `cut_at` while it stands.
pub data Removed { at: Moment, trees: Trees, kind: Kind, cut_at: Moment? }

pub data Planted { at: Moment, seedlings: Count }

// Trees felled before a survey were gone when it counted. A tie is subtracted, which errs toward
// fewer trees.
pub fn is_subtracted(felled_at: Moment, measured_at: Moment) -> Bool { felled_at >= measured_at }

fn trees_where(removals: [Removed], counts: pure fn(Removed) -> Bool) -> Trees {
  by_class<Count>(class => removals.sum(each => if counts(each) {
    each.trees.at(class)
  } else {
    0
  }))
}

pub fn sold_standing(removals: [Removed]) -> Trees {
  claim whole(result) == still_standing(removals)

  trees_where(removals, sale => sale.cut_at is none)
}

// The trees that were sold before the survey, and were still there for it to count.
fn Baseline.sold_but_counted(self, removals: [Removed]) -> Trees {
  claim whole(result) == @already_sold(removals)

  trees_where(removals, sale => {
    was_standing = if sale.cut_at is some(cut_at) {
      is_subtracted(cut_at, @measured_at)
    } else {
      true
    }

    was_standing and not is_subtracted(sale.at, @measured_at)
  })
}

// Takes `count` trees from a class, and the `excess` that other classes lacked. What this one lacks
// is the new excess. It's in millionths, of which a woodlot's records can have more than an Int.
fn take_from(edit standing: Millionths, count: Count, edit excess: i128) {
  wanted = excess + i128(count) * one_tree
  excess = max(wanted - standing, 0)
  standing = Int(max(standing - wanted, 0))
}

// These two take trees from each class in turn, and carry the excess on to the next.
fn take_going_down(edit stand: Stand, trees: Trees, edit excess: i128) {
  take_from(edit stand.large_sawlog, trees.large_sawlog, edit excess)
  take_from(edit stand.small_sawlog, trees.small_sawlog, edit excess)
  take_from(edit stand.large_pole, trees.large_pole, edit excess)
  take_from(edit stand.small_pole, trees.small_pole, edit excess)
  take_from(edit stand.sapling, trees.sapling, edit excess)
}

fn take_going_up(edit stand: Stand, trees: Trees, edit excess: i128) {
  take_from(edit stand.sapling, trees.sapling, edit excess)
  take_from(edit stand.small_pole, trees.small_pole, edit excess)
  take_from(edit stand.large_pole, trees.large_pole, edit excess)
  take_from(edit stand.small_sawlog, trees.small_sawlog, edit excess)
  take_from(edit stand.large_sawlog, trees.large_sawlog, edit excess)
}

// For poles and sawlogs that were sold or felled since the survey. Trees grow between
// anniversaries, so those that a class lacks were counted in a smaller one. Any that are still
// lacking are in a larger class, where the survey or the projection put them.
fn without_taken_since(stand: Stand, taken: Trees) -> Stand {
  claim exact(result) == exact(stand).less_taken_since(whole(taken))

  var left = stand, excess = i128(0)
  take_going_down(edit left, taken, edit excess)
  take_going_up(edit left, no_trees, edit excess)
  left
}

// Felled saplings take no larger tree. They go first, so that the poles' excess isn't spent on
// saplings that are already down.
fn without_felled(stand: Stand, felled: Trees) -> Stand {
  claim exact(result) == exact(stand).less_felled(whole(felled))

  left = without(stand, Trees { ..no_trees, sapling: felled.sapling })
  without_taken_since(left, Trees { ..felled, sapling: 0 })
}

// Trees grow after they're sold, so those that a class lacks were counted in a larger one. Any that
// are still lacking were smaller than they were sold as.
fn without_sold_earlier(stand: Stand, sold: Trees) -> Stand {
  claim exact(result) == exact(stand).less_sold_earlier(whole(sold))

  var left = stand, excess = i128(0)
  take_going_up(edit left, sold, edit excess)
  take_going_down(edit left, no_trees, edit excess)
  left
}

data InYear { year: Int, trees: Trees }

fn trees_in_year(dated: [InYear], year: Int) -> Trees {
  claim every class: SizeClass { result.at(class) == total(dated, year, class) }

  by_class<Count>(class => dated.sum(each => if each.year == year {
    each.trees.at(class)
  } else {
    0
  }))
}

spec fn total(dated: [InYear], year: Int, class: SizeClass) -> Int {
  dated.sum(each => if each.year == year { each.trees.at(class) } else { 0 })
}

// The trees in the records that `counts` picks.
spec fn trees_in(removals: [Removed], counts: fn(Removed) -> Bool) -> Exact {
  Exact {
    sapling: removals.sum(each => if counts(each) { each.trees.sapling } else { 0 }) * 1_000_000,
    small_pole: removals.sum(each => if counts(each) { each.trees.small_pole } else { 0 })
      * 1_000_000,
    large_pole: removals.sum(each => if counts(each) { each.trees.large_pole } else { 0 })
      * 1_000_000,
    small_sawlog: removals.sum(each => if counts(each) { each.trees.small_sawlog } else { 0 })
      * 1_000_000,
    large_sawlog: removals.sum(each => if counts(each) { each.trees.large_sawlog } else { 0 })
      * 1_000_000,
  }
}

pub spec fn still_standing(removals: [Removed]) -> Exact {
  trees_in(removals, sale => sale.cut_at is none)
}

spec fn Baseline.was_gone(self, removal: Removed) -> Bool {
  removal.at < @measured_at and removal.cut_at is some(cut_at) and cut_at < @measured_at
}

spec fn Baseline.already_sold(self, removals: [Removed]) -> Exact {
  trees_in(removals, sale => sale.at < @measured_at and not @was_gone(sale))
}

// The earlier sales come off the survey's count before anything else.
spec fn Baseline.unsold(self, removals: [Removed]) -> Exact {
  exact(@stand).less_sold_earlier(@already_sold(removals))
}

// The trees in the removals of one kind that are since the survey and in this year.
spec fn Baseline.taken(self, removals: [Removed], year: Int, kind: Kind) -> Exact {
  trees_in(removals, removal => removal.kind == kind and @is_in_year(removal.at, year))
}

spec fn Baseline.is_in_year(self, moment: Moment, year: Int) -> Bool {
  moment >= @measured_at and anniversaries(@measured_at, moment) == year
}

// A planting before the survey is in no year, since the survey counted it.
spec fn Baseline.planted_in(self, plantings: [Planted], year: Int) -> Int {
  plantings.sum(each => if @is_in_year(each.at, year) { each.seedlings } else { 0 })
}

// These depend on no felling or sale.
spec fn Baseline.seedlings_in(self, plantings: [Planted], year: Int) -> [Int] {
  claim every trees in result { trees >= 0 }

  older = if year <= 0 { [] } else { aged(@seedlings_in(plantings, year - 1), @growth) }
  planted(older, @planted_in(plantings, year))
}

pub spec fn Baseline.seedlings(self, plantings: [Planted], now: Moment) -> [Int] {
  @seedlings_in(plantings, anniversaries(@measured_at, now))
}

// Each year's sales and then its fellings are taken once, from the trees that have grown into it.
spec fn Baseline.left_in(self, removals: [Removed], plantings: [Planted], year: Int) -> Exact {
  claim result.covers(nothing())

  at_start = if year <= 0 {
    @unsold(removals)
  } else {
    grown(@left_in(removals, plantings, year - 1), @seedlings_in(plantings, year - 1), @growth)
  }

  at_start.less_taken_since(@taken(removals, year, :sale))
    .less_felled(@taken(removals, year, :felling))
}

// What a year's sales come off.
spec fn Baseline.start_of(self, removals: [Removed], plantings: [Planted], year: Int) -> Exact {
  if year <= 0 {
    @unsold(removals)
  } else {
    grown(@left_in(removals, plantings, year - 1), @seedlings_in(plantings, year - 1), @growth)
  }
}

pub spec fn Baseline.standing(
  self,
  removals: [Removed],
  plantings: [Planted],
  now: Moment,
) -> Exact {
  @left_in(removals, plantings, anniversaries(@measured_at, now))
}

// Whether every record is in this growth year or an earlier one.
pub spec fn Baseline.has_reached(
  self,
  removals: [Removed],
  plantings: [Planted],
  now: Moment,
) -> Bool {
  every removal in removals {
    anniversaries(@measured_at, removal.at) <= anniversaries(@measured_at, now)
  }
    and every planting in plantings {
      anniversaries(@measured_at, planting.at) <= anniversaries(@measured_at, now)
    }
}

// Whether a new removal takes the same trees as if it came after the others in its year. A sale and
// a felling's saplings come off sooner, which makes no difference if they're still there.
pub spec fn may_take_last(standing: Exact, trees: Trees, kind: Kind) -> Bool {
  match kind {
    :sale => standing.covers(whole(trees))
    :felling => standing.covers(whole(trees).saplings())
  }
}

// Picks the removals of one kind since the survey, and puts each in its year.
fn Baseline.by_year(self, removals: [Removed], kind: Kind) -> List<InYear> {
  claim every year: Int {
    every class: SizeClass {
      total(result, year, class) * 1_000_000 == @taken(removals, year, kind).at(class)
    }
  }

  var dated = List<InYear>()
  for removal in removals {
    if removal.kind != kind or not is_subtracted(removal.at, @measured_at) { continue }
    dated.push(InYear { year: growth_year(@measured_at, removal.at), trees: removal.trees })
  }

  dated
}

// The seedlings that were planted since the survey, in each growth year up to this one.
fn Baseline.planted_by_year(self, plantings: [Planted], this_year: Size) -> List<Count> {
  require plantings.all(planting => growth_year(@measured_at, planting.at) <= this_year)

  claim result.size == this_year + 1
  claim every year in 0..this_year + 1 { result[year] == @planted_in(plantings, year) }

  var totals = List<Count>.filled(this_year + 1, 0)
  for planting in plantings {
    if planting.at < @measured_at { continue }  // The survey counted these.
    totals[growth_year(@measured_at, planting.at)] += planting.seedlings
  }

  totals
}

// The records may be in any order. Returns none if one is in a later growth year, which takes a
// clock that is or was wrong. Its trees are down or planted, but there's no telling what size they
// are now.
pub fn Baseline.stand_at(
  self,
  removals: [Removed],
  plantings: [Planted],
  now: Moment,
) -> (Stand, Seedlings)? {
  claim (result is not none) == @has_reached(removals, plantings, now)
  claim if result is some((stand, seedlings)) {
    exact(stand) == @standing(removals, plantings, now) and seedlings == @seedlings(plantings, now)
  }

  this_year = growth_year(@measured_at, now)
  if removals.any(removal => growth_year(@measured_at, removal.at) > this_year) { return none }
  if plantings.any(planting => growth_year(@measured_at, planting.at) > this_year) { return none }

  (sold, felled) = (@by_year(removals, :sale), @by_year(removals, :felling))
  new_seedlings = @planted_by_year(plantings, this_year)
  var stand = without_sold_earlier(@stand, @sold_but_counted(removals)), seedlings: Seedlings = []
  for year in 0..this_year + 1 {
    invariant exact(stand)
      == if year == 0 { @unsold(removals) } else { @left_in(removals, plantings, year - 1) }
    invariant if year == 0 {
      seedlings.is_empty()
    } else {
      seedlings == @seedlings_in(plantings, year - 1)
    }

    if year > 0 { stand = @growth.next_year(stand, seedlings) }
    seedlings = with_planted(@growth.older(seedlings), new_seedlings[year])
    stand = without_taken_since(stand, trees_in_year(sold, year))
    stand = without_felled(stand, trees_in_year(felled, year))
  }

  (stand, seedlings)
}

// Trees that were cut before the survey change nothing, wherever they come among the records.
pub proof fn earlier_removal_is_ignored(
  baseline: Baseline,
  first: [Removed],
  earlier: Removed,
  rest: [Removed],
  plantings: [Planted],
  now: Moment,
) {
  require earlier.cut_at is some(cut_at) and earlier.at <= cut_at < baseline.measured_at
  require first.size + rest.size < 1 << 48  // No list can be longer.

  claim if baseline.stand_at(first + [earlier] + rest, plantings, now) returns with_it
      and baseline.stand_at(first + rest, plantings, now) returns without_it {
    with_it == without_it
  }

  years_go_forward(baseline.measured_at, earlier.at, baseline.measured_at)
  prove baseline.has_reached(first + [earlier] + rest, plantings, now)
    == baseline.has_reached(first + rest, plantings, now)
  prove baseline.already_sold(first + [earlier] + rest) == baseline.already_sold(first + rest)
  prove every year: Int, kind: Kind {
    baseline.taken(first + [earlier] + rest, year, kind) == baseline.taken(first + rest, year, kind)
  }

  prove baseline.standing(first + [earlier] + rest, plantings, now)
    == baseline.standing(first + rest, plantings, now)
}

// A record changes nothing before its own year, and there it's only added to the others of its
// kind.
proof fn record_joins_its_year(
  baseline: Baseline,
  first: [Removed],
  removal: Removed,
  rest: [Removed],
  plantings: [Planted],
  year: Int,
) {
  require baseline.is_in_year(removal.at, year)

  spec with_it = first + [removal] + rest
  spec others = first + rest
  claim baseline.start_of(with_it, plantings, year) == baseline.start_of(others, plantings, year)
  claim every kind: Kind {
    added = if kind == removal.kind { whole(removal.trees) } else { nothing() }
    baseline.taken(with_it, year, kind) == baseline.taken(others, year, kind).plus(added)
  }

  prove baseline.already_sold(with_it) == baseline.already_sold(others)
  prove every earlier in 0..year {
    every kind: Kind {
      baseline.taken(with_it, earlier, kind) == baseline.taken(others, earlier, kind)
    }
  }

  prove every earlier in 0..year {
    baseline.left_in(with_it, plantings, earlier) == baseline.left_in(others, plantings, earlier)
  }
}

// A felling in this year is subtracted once, wherever it comes among the records. So is a sale of
// trees that are in the estimate. Saplings that aren't in it may have stood in for felled poles, so
// `removal_takes_its_full_number` covers those.
pub proof fn removal_this_year_is_taken_once(
  baseline: Baseline,
  first: [Removed],
  removal: Removed,
  rest: [Removed],
  plantings: [Planted],
  now: Moment,
) {
  require removal.at >= baseline.measured_at
  require anniversaries(baseline.measured_at, removal.at)
    == anniversaries(baseline.measured_at, now)
  require may_take_last(
    baseline.standing(first + rest, plantings, now),
    removal.trees,
    removal.kind,
  )

  claim baseline.standing(first + [removal] + rest, plantings, now)
    == baseline.standing(first + rest, plantings, now).less_felled(whole(removal.trees))

  year = anniversaries(baseline.measured_at, now)
  record_joins_its_year(baseline, first, removal, rest, plantings, year)
  (start, trees) = (baseline.start_of(first + rest, plantings, year), whole(removal.trees))
  (sold, felled) =
    (baseline.taken(first + rest, year, :sale), baseline.taken(first + rest, year, :felling))
  if removal.kind is :sale {
    takings_add_up(start, sold, trees)
    model.spare_trees_come_off_last(start.less_taken_since(sold), felled, trees)
  } else {
    fellings_add_up(start.less_taken_since(sold), felled, trees)
    model.spare_trees_come_off_last(start.less_taken_since(sold), felled, trees.saplings())
  }
}

// In its growth year, a removal since the survey takes its full number off the estimate, so long as
// trees of its sizes or smaller are left. It never takes more. A felling's poles and sawlogs
// come off in full so long as any trees are left, so none of them can be sold as another size.
pub proof fn removal_takes_its_full_number(
  baseline: Baseline,
  first: [Removed],
  removal: Removed,
  rest: [Removed],
  plantings: [Planted],
) {
  require removal.at >= baseline.measured_at

  spec before = baseline.standing(first + rest, plantings, removal.at)
  spec left = baseline.standing(first + [removal] + rest, plantings, removal.at)
  claim before.covers(left) and left.total() >= before.total() - whole(removal.trees).total()
  claim if every class: SizeClass { removal.trees.at(class) == 0 or left.up_to(class) > 0 } {
    left.total() == before.total() - whole(removal.trees).total()
  }

  spec poles_and_sawlogs = whole(removal.trees).total() - whole(removal.trees).sapling
  claim removal.kind is :sale or left.total() <= max(before.total() - poles_and_sawlogs, 0)

  year = anniversaries(baseline.measured_at, removal.at)
  record_joins_its_year(baseline, first, removal, rest, plantings, year)
  (start, trees) = (baseline.start_of(first + rest, plantings, year), whole(removal.trees))
  (sold, felled) =
    (baseline.taken(first + rest, year, :sale), baseline.taken(first + rest, year, :felling))
  unsold = start.less_taken_since(sold)
  model.taking_leaves_no_excess(start, sold)
  if removal.kind is :sale {
    takings_add_up(start, sold, trees)
    prove before == unsold.less_felled(felled)
      and left == unsold.less_taken_since(trees).less_felled(felled)
    model.sale_before_fellings(unsold, trees, felled)
  } else {
    prove before == unsold.less_felled(felled) and left == unsold.less_felled(felled.plus(trees))
    model.one_more_felling(unsold, felled, trees)
  }
}

// A year's sales take their full number of the trees that it began with, whatever their sizes. No
// felling in that year makes them take fewer.
pub proof fn sales_take_their_full_number(
  baseline: Baseline,
  removals: [Removed],
  plantings: [Planted],
  now: Moment,
) {
  spec year = anniversaries(baseline.measured_at, now)
  spec sold = baseline.taken(removals, year, :sale)
  spec felled = baseline.taken(removals, year, :felling)
  spec unsold = max(baseline.start_of(removals, plantings, year).total() - sold.total(), 0)
  claim unsold - felled.total() <= baseline.standing(removals, plantings, now).total() <= unsold

  // So do the sales before the survey, from its count.
  claim baseline.start_of(removals, plantings, 0).total()
    == max(exact(baseline.stand).total() - baseline.already_sold(removals).total(), 0)

  start = baseline.start_of(removals, plantings, year)
  model.felling_leaves_only_saplings_excess(start.less_taken_since(sold), felled)
}

// A new survey frees no trees that are sold and still standing, even if it's entered late. No class
// has more than its count less those sold from it, and all are left out, whatever size it found
// them.
pub proof fn survey_frees_no_sold_trees(
  baseline: Baseline,
  removals: [Removed],
  plantings: [Planted],
) {
  require every sale in removals {
    sale.cut_at is not none
      or sale.at < baseline.measured_at
      or (sale.kind is :sale and baseline.is_in_year(sale.at, 0))
  }

  spec counted = exact(baseline.stand)
  spec sold = still_standing(removals)
  spec left = baseline.standing(removals, plantings, baseline.measured_at)
  claim counted.minus(sold).covers(left)
  claim left.total() <= max(counted.total() - sold.total(), 0)

  years_go_forward(baseline.measured_at, baseline.measured_at, baseline.measured_at)
  (earlier, since) = (baseline.already_sold(removals), baseline.taken(removals, 0, :sale))
  model.sales_leave_none_of(counted, earlier, since, baseline.taken(removals, 0, :felling), sold)
}

// Where nothing grows or dies, what stands is the survey's unsold trees less all that were felled
// or sold since, whatever their dates. Only the order of felled saplings can matter. So no record
// is missed, or is subtracted twice.
pub proof fn every_removal_is_taken_once(
  baseline: Baseline,
  removals: [Removed],
  plantings: [Planted],
  now: Moment,
) {
  require is_still(baseline.growth) and baseline.has_reached(removals, plantings, now)

  spec since = trees_in(removals, removal => removal.at >= baseline.measured_at)
  spec left = baseline.standing(removals, plantings, now)
  claim baseline.unsold(removals).less_going_down(since).covers(left)
  claim if since.sapling == 0 { left == baseline.unsold(removals).less_taken_since(since) }

  claim left.total()
    >= exact(baseline.stand).total()
      - trees_in(removals, removal => not baseline.was_gone(removal)).total()

  taken_so_far(baseline, removals, plantings, anniversaries(baseline.measured_at, now))
  all_are_removed_by(baseline, removals, anniversaries(baseline.measured_at, now))
  each_record_is_earlier_or_since(baseline, removals)
}

proof fn each_record_is_earlier_or_since(baseline: Baseline, removals: [Removed]) {
  spec since = trees_in(removals, removal => removal.at >= baseline.measured_at)
  claim trees_in(removals, removal => not baseline.was_gone(removal))
    == baseline.already_sold(removals).plus(since)

  if not removals.is_empty() {
    each_record_is_earlier_or_since(baseline, removals[..removals.size - 1])
  }
}

// The trees that were felled or sold from the survey to the end of this year.
spec fn Baseline.removed_by(self, removals: [Removed], year: Int) -> Exact {
  trees_in(
    removals,
    removal => removal.at >= @measured_at and anniversaries(@measured_at, removal.at) <= year,
  )
}

proof fn all_are_removed_by(baseline: Baseline, removals: [Removed], year: Int) {
  require every removal in removals { anniversaries(baseline.measured_at, removal.at) <= year }

  claim baseline.removed_by(removals, year)
    == trees_in(removals, removal => removal.at >= baseline.measured_at)

  if not removals.is_empty() {
    all_are_removed_by(baseline, removals[..removals.size - 1], year)
  }
}

proof fn each_year_adds_its_records(baseline: Baseline, removals: [Removed], year: Int) {
  spec sold = baseline.taken(removals, year, :sale)
  claim baseline.removed_by(removals, year)
    == baseline.removed_by(removals, year - 1)
      .plus(sold)
      .plus(baseline.taken(removals, year, :felling))
  claim if year <= 0 { baseline.removed_by(removals, year - 1) == nothing() }

  if not removals.is_empty() {
    each_year_adds_its_records(baseline, removals[..removals.size - 1], year)
  }
}

proof fn taken_so_far(baseline: Baseline, removals: [Removed], plantings: [Planted], year: Int) {
  require is_still(baseline.growth) and year >= 0

  spec start = baseline.unsold(removals)
  spec so_far = baseline.removed_by(removals, year)
  spec left = baseline.left_in(removals, plantings, year)
  claim start.less_going_down(so_far).covers(left)
    and left.total() >= start.total() - so_far.total()
  claim if so_far.sapling == 0 { left == start.less_taken_since(so_far) }

  each_year_adds_its_records(baseline, removals, year)
  (earlier, at_start) =
    (baseline.removed_by(removals, year - 1), baseline.start_of(removals, plantings, year))
  if year > 0 {
    taken_so_far(baseline, removals, plantings, year - 1)
    prove at_start == baseline.left_in(removals, plantings, year - 1)
  }

  (sold, felled) = (baseline.taken(removals, year, :sale), baseline.taken(removals, year, :felling))
  model.year_keeps_the_tally(start, earlier, at_start, sold, felled)
}

spec fn is_still(growth: Growth) -> Bool {
  growth.new_saplings == 0 and every class: SizeClass {
    growth.rates.at(class).growth_cm == 0 and growth.rates.at(class).survival == 1
  }
}

// If nothing more is recorded, the estimate in a later year is what the projection said it would
// be.
pub proof fn waiting_follows_the_projection(
  baseline: Baseline,
  removals: [Removed],
  plantings: [Planted],
  now: Moment,
  later: Moment,
) {
  require now <= later and baseline.has_reached(removals, plantings, now)

  spec this_year = anniversaries(baseline.measured_at, now)
  spec wait = anniversaries(baseline.measured_at, later) - this_year
  claim baseline.has_reached(removals, plantings, later)
  claim baseline.standing(removals, plantings, later) == after(
    baseline.standing(removals, plantings, now),
    baseline.seedlings(plantings, now),
    baseline.growth,
    wait,
  )
  claim baseline.seedlings(plantings, later)
    == aged_by(baseline.seedlings(plantings, now), baseline.growth, wait)

  left_after_waiting(baseline, removals, plantings, now, wait)
}

proof fn left_after_waiting(
  baseline: Baseline,
  removals: [Removed],
  plantings: [Planted],
  now: Moment,
  wait: Int,
) {
  require wait >= 0 and baseline.has_reached(removals, plantings, now)

  spec year = anniversaries(baseline.measured_at, now) + wait
  claim baseline.left_in(removals, plantings, year) == after(
    baseline.standing(removals, plantings, now),
    baseline.seedlings(plantings, now),
    baseline.growth,
    wait,
  )
  claim baseline.seedlings_in(plantings, year)
    == aged_by(baseline.seedlings(plantings, now), baseline.growth, wait)

  if wait > 0 {
    left_after_waiting(baseline, removals, plantings, now, wait - 1)
    prove baseline.taken(removals, year, :sale) == nothing()
    prove baseline.taken(removals, year, :felling) == nothing()
  }
}

// Only the years' totals matter, and a year's seedlings change no class until after it.
proof fn same_plantings_so_far(
  baseline: Baseline,
  removals: [Removed],
  one: [Planted],
  other: [Planted],
  year: Int,
) {
  require every earlier in 0..year {
    baseline.planted_in(one, earlier) == baseline.planted_in(other, earlier)
  }

  require year >= 0

  claim baseline.left_in(removals, one, year) == baseline.left_in(removals, other, year)
  claim year == 0 or baseline.seedlings_in(one, year - 1) == baseline.seedlings_in(other, year - 1)

  if year > 0 {
    same_plantings_so_far(baseline, removals, one, other, year - 1)
  }
}

proof fn planting_joins_its_year(
  baseline: Baseline,
  first: [Planted],
  planting: Planted,
  rest: [Planted],
) {
  claim every year: Int {
    baseline.planted_in(first + [planting] + rest, year)
      == baseline.planted_in(first + rest, year)
        + if baseline.is_in_year(planting.at, year) { planting.seedlings } else { 0 }
  }
}

// A planting before the survey changes nothing, wherever it comes among the records.
pub proof fn earlier_planting_is_ignored(
  baseline: Baseline,
  removals: [Removed],
  first: [Planted],
  earlier: Planted,
  rest: [Planted],
  now: Moment,
) {
  require earlier.at < baseline.measured_at

  spec with_it = first + [earlier] + rest
  spec others = first + rest
  claim baseline.has_reached(removals, with_it, now) == baseline.has_reached(removals, others, now)
  claim baseline.standing(removals, with_it, now) == baseline.standing(removals, others, now)
  claim baseline.seedlings(with_it, now) == baseline.seedlings(others, now)

  years_go_forward(baseline.measured_at, earlier.at, baseline.measured_at)
  planting_joins_its_year(baseline, first, earlier, rest)
  year = anniversaries(baseline.measured_at, now)
  same_plantings_so_far(baseline, removals, with_it, others, year)
}

// A planting in this year is added to the seedlings once, and to no class.
pub proof fn planting_this_year_is_added_once(
  baseline: Baseline,
  removals: [Removed],
  first: [Planted],
  planting: Planted,
  rest: [Planted],
  now: Moment,
) {
  require planting.at >= baseline.measured_at
  require anniversaries(baseline.measured_at, planting.at)
    == anniversaries(baseline.measured_at, now)

  spec with_it = first + [planting] + rest
  spec others = first + rest
  claim baseline.has_reached(removals, with_it, now) == baseline.has_reached(removals, others, now)
  claim baseline.standing(removals, with_it, now) == baseline.standing(removals, others, now)
  claim baseline.seedlings(with_it, now)
    == planted(baseline.seedlings(others, now), planting.seedlings)

  planting_joins_its_year(baseline, first, planting, rest)
  year = anniversaries(baseline.measured_at, now)
  same_plantings_so_far(baseline, removals, with_it, others, year)
}

// Until a planting has had the anniversaries to grow 10 cm, it changes no class. Even the one on
// which it has brings only saplings.
pub proof fn planting_waits_to_grow(
  baseline: Baseline,
  removals: [Removed],
  first: [Planted],
  planting: Planted,
  rest: [Planted],
  year: Int,
) {
  spec age = year - anniversaries(baseline.measured_at, planting.at)

  require year >= 0 and age * baseline.growth.rates.sapling.growth_cm.units < 1000

  spec with_it = first + [planting] + rest
  spec others = first + rest
  claim baseline.left_in(removals, with_it, year) == baseline.left_in(removals, others, year)
  claim every class: SizeClass {
    class is :sapling
      or baseline.start_of(removals, with_it, year + 1).at(class)
        == baseline.start_of(removals, others, year + 1).at(class)
  }

  only_one_age_differs(baseline, removals, with_it, others, year, age)
}

proof fn only_one_age_differs(
  baseline: Baseline,
  removals: [Removed],
  one: [Planted],
  other: [Planted],
  year: Int,
  age: Int,
) {
  require year >= 0 and age * baseline.growth.rates.sapling.growth_cm.units < 1000
  require every each: Int {
    each == year - age or baseline.planted_in(one, each) == baseline.planted_in(other, each)
  }

  claim baseline.left_in(removals, one, year) == baseline.left_in(removals, other, year)
  claim differ_only_at(baseline.seedlings_in(one, year), baseline.seedlings_in(other, year), age)

  (count, other_count) = (baseline.planted_in(one, year), baseline.planted_in(other, year))
  if year == 0 { return }

  only_one_age_differs(baseline, removals, one, other, year - 1, age - 1)
  (last, other_last) =
    (baseline.seedlings_in(one, year - 1), baseline.seedlings_in(other, year - 1))
  model.ageing_keeps_ages_apart(last, other_last, baseline.growth, age)
  model.planting_keeps_ages_apart(
    aged(last, baseline.growth),
    aged(other_last, baseline.growth),
    count,
    other_count,
    age,
  )
}

// In any year, the trees and seedlings together are no more than the survey found, the new saplings
// that it gave, and what was planted since. So no seedling is counted twice.
pub proof fn no_tree_is_invented(
  baseline: Baseline,
  removals: [Removed],
  plantings: [Planted],
  year: Int,
) {
  require year >= 0

  claim baseline.left_in(removals, plantings, year).total()
      + baseline.seedlings_in(plantings, year).sum()
    <= exact(baseline.stand).total()
      + year * baseline.growth.new_saplings
      + baseline.planted_by(plantings, year) * 1_000_000

  each_year_adds_its_plantings(baseline, plantings, year)
  sold = baseline.taken(removals, year, :sale)
  start = baseline.start_of(removals, plantings, year)
  if year > 0 {
    no_tree_is_invented(baseline, removals, plantings, year - 1)
    last = baseline.seedlings_in(plantings, year - 1)
    model.growth_adds_only_new_saplings(
      baseline.left_in(removals, plantings, year - 1),
      last,
      baseline.growth,
    )
    model.planting_adds_its_number(
      aged(last, baseline.growth),
      baseline.planted_in(plantings, year),
    )
  }

  model.taking_leaves_no_excess(start, sold)
  model.felling_leaves_only_saplings_excess(
    start.less_taken_since(sold),
    baseline.taken(removals, year, :felling),
  )
  prove baseline.left_in(removals, plantings, year).total() <= start.total()
}

// The seedlings that were planted from the survey to the end of this year.
spec fn Baseline.planted_by(self, plantings: [Planted], year: Int) -> Int {
  plantings.sum(
    each => if each.at >= @measured_at and anniversaries(@measured_at, each.at) <= year {
      each.seedlings
    } else {
      0
    }
  )
}

proof fn each_year_adds_its_plantings(baseline: Baseline, plantings: [Planted], year: Int) {
  claim baseline.planted_by(plantings, year)
    == baseline.planted_by(plantings, year - 1) + baseline.planted_in(plantings, year)
  claim if year <= 0 { baseline.planted_by(plantings, year - 1) == 0 }

  if not plantings.is_empty() {
    each_year_adds_its_plantings(baseline, plantings[..plantings.size - 1], year)
  }
}

// The projection as claims speak of it, in numbers that can't overflow. None of this runs.
import ./growth { Growth, Rate }
import ./harvest { Reserve }
import ./sizes { SizeClass, Stand, Trees, no_trees }

// Millionths of a tree in each class.
pub spec data Exact {
  sapling: Int,
  small_pole: Int,
  large_pole: Int,
  small_sawlog: Int,
  large_sawlog: Int,
}

pub spec fn exact(stand: Stand) -> Exact {
  Exact {
    sapling: stand.sapling,
    small_pole: stand.small_pole,
    large_pole: stand.large_pole,
    small_sawlog: stand.small_sawlog,
    large_sawlog: stand.large_sawlog,
  }
}

pub spec fn Exact.at(self, class: SizeClass) -> Int {
  match class {
    :sapling => @sapling
    :small_pole => @small_pole
    :large_pole => @large_pole
    :small_sawlog => @small_sawlog
    :large_sawlog => @large_sawlog
  }
}

pub spec fn Exact.total(self) -> Int {
  @sapling + @small_pole + @large_pole + @small_sawlog + @large_sawlog
}

// The trees in this class and all smaller ones.
pub spec fn Exact.up_to(self, class: SizeClass) -> Int {
  match class {
    :sapling => @sapling
    :small_pole => @sapling + @small_pole
    :large_pole => @sapling + @small_pole + @large_pole
    :small_sawlog => @sapling + @small_pole + @large_pole + @small_sawlog
    :large_sawlog => @total()
  }
}

pub spec fn alive(trees: Int, rate: Rate) -> Int { trees * rate.survival.units / 1000 }

// A class's width is in hundredths of a centimetre.
spec fn staying(trees: Int, rate: Rate, width: Int) -> Int {
  alive(trees, rate) * (width - rate.growth_cm.units) / width
}

spec fn leaving(trees: Int, rate: Rate, width: Int) -> Int {
  alive(trees, rate) * rate.growth_cm.units / width
}

// The anniversaries until a seedling is a sapling, if saplings grow at all.
pub spec fn years_to_10_cm(growth: Growth) -> Int? {
  hundredths = growth.rates.sapling.growth_cm.units
  if hundredths == 0 { none } else { (1000 + hundredths - 1) / hundredths }
}

// Seedlings are listed by their age, in anniversaries.
pub spec fn of_age(seedlings: [Int], age: Int) -> Int { seedlings.get(age) else 0 }

// The seedlings that become saplings on the next anniversary.
pub spec fn coming_of_age(seedlings: [Int], growth: Growth) -> Int {
  years = years_to_10_cm(growth) else return 0
  alive(of_age(seedlings, years - 1), growth.rates.sapling)
}

// Those that are still seedlings after it.
pub spec fn aged(seedlings: [Int], growth: Growth) -> [Int] {
  if seedlings.is_empty() { return [] }
  young = if years_to_10_cm(growth) is some(years) {
    min(years - 1, seedlings.size)
  } else {
    seedlings.size
  }

  [0] + seedlings[..young].map(trees => alive(trees, growth.rates.sapling))
}

pub spec fn aged_by(seedlings: [Int], growth: Growth, years: Int) -> [Int] {
  if years <= 0 { seedlings } else { aged(aged_by(seedlings, growth, years - 1), growth) }
}

// With this many whole seedlings more, planted this year.
pub spec fn planted(seedlings: [Int], count: Int) -> [Int] {
  if count == 0 { return seedlings }
  if seedlings.is_empty() { return [count * 1_000_000] }
  seedlings.with_item_at(0, seedlings[0] + count * 1_000_000)
}

pub spec fn grown(now: Exact, seedlings: [Int], growth: Growth) -> Exact {
  rates = growth.rates
  Exact {
    sapling: staying(now.sapling, rates.sapling, 1000)
      + growth.new_saplings
      + coming_of_age(seedlings, growth),
    small_pole: staying(now.small_pole, rates.small_pole, 500)
      + leaving(now.sapling, rates.sapling, 1000),
    large_pole: staying(now.large_pole, rates.large_pole, 500)
      + leaving(now.small_pole, rates.small_pole, 500),
    small_sawlog: staying(now.small_sawlog, rates.small_sawlog, 1000)
      + leaving(now.large_pole, rates.large_pole, 500),
    large_sawlog: alive(now.large_sawlog, rates.large_sawlog)
      + leaving(now.small_sawlog, rates.small_sawlog, 1000),
  }
}

pub spec fn after(now: Exact, seedlings: [Int], growth: Growth, years: Int) -> Exact {
  if years <= 0 { return now }
  grown(after(now, seedlings, growth, years - 1), aged_by(seedlings, growth, years - 1), growth)
}

// What counts toward the reserve.
pub spec fn Exact.with_seedlings(self, seedlings: [Int]) -> Exact {
  Exact { ..self, sapling: @sapling + seedlings.sum() }
}

pub spec fn kept_after(now: Exact, seedlings: [Int], growth: Growth, years: Int) -> Exact {
  after(now, seedlings, growth, years).with_seedlings(aged_by(seedlings, growth, years))
}

pub spec fn whole(trees: Trees) -> Exact {
  Exact {
    sapling: trees.sapling * 1_000_000,
    small_pole: trees.small_pole * 1_000_000,
    large_pole: trees.large_pole * 1_000_000,
    small_sawlog: trees.small_sawlog * 1_000_000,
    large_sawlog: trees.large_sawlog * 1_000_000,
  }
}

// Whether this has at least as many trees in every class.
pub spec fn Exact.covers(self, other: Exact) -> Bool {
  @sapling >= other.sapling
    and @small_pole >= other.small_pole
    and @large_pole >= other.large_pole
    and @small_sawlog >= other.small_sawlog
    and @large_sawlog >= other.large_sawlog
}

pub spec fn nothing() -> Exact { whole(no_trees) }

pub spec fn Exact.plus(self, other: Exact) -> Exact {
  Exact {
    sapling: @sapling + other.sapling,
    small_pole: @small_pole + other.small_pole,
    large_pole: @large_pole + other.large_pole,
    small_sawlog: @small_sawlog + other.small_sawlog,
    large_sawlog: @large_sawlog + other.large_sawlog,
  }
}

// A class that has too few is emptied.
pub spec fn Exact.minus(self, other: Exact) -> Exact {
  Exact {
    sapling: max(@sapling - other.sapling, 0),
    small_pole: max(@small_pole - other.small_pole, 0),
    large_pole: max(@large_pole - other.large_pole, 0),
    small_sawlog: max(@small_sawlog - other.small_sawlog, 0),
    large_sawlog: max(@large_sawlog - other.large_sawlog, 0),
  }
}

// Where a class has too few, the excess comes off the next smaller one.
pub spec fn Exact.less_going_down(self, removed: Exact) -> Exact {
  large_sawlog = removed.large_sawlog
  small_sawlog = removed.small_sawlog + max(large_sawlog - @large_sawlog, 0)
  large_pole = removed.large_pole + max(small_sawlog - @small_sawlog, 0)
  small_pole = removed.small_pole + max(large_pole - @large_pole, 0)
  sapling = removed.sapling + max(small_pole - @small_pole, 0)
  @minus(Exact { sapling, small_pole, large_pole, small_sawlog, large_sawlog })
}

// Where a class has too few, the excess comes off the next larger one.
spec fn Exact.less_grown(self, sold: Exact) -> Exact {
  sapling = sold.sapling
  small_pole = sold.small_pole + max(sapling - @sapling, 0)
  large_pole = sold.large_pole + max(small_pole - @small_pole, 0)
  small_sawlog = sold.small_sawlog + max(large_pole - @large_pole, 0)
  large_sawlog = sold.large_sawlog + max(small_sawlog - @small_sawlog, 0)
  @minus(Exact { sapling, small_pole, large_pole, small_sawlog, large_sawlog })
}

// For sales before the survey. The excess goes up, and what's left of it comes back down.
pub spec fn Exact.less_sold_earlier(self, sold: Exact) -> Exact {
  left = @less_grown(sold)
  left.less_going_down(Exact {
    ..nothing(),
    large_sawlog: sold.total() - (@total() - left.total()),
  })
}

// For trees sold or felled since the survey. The excess goes down, and what's left of it comes back
// up.
pub spec fn Exact.less_taken_since(self, taken: Exact) -> Exact {
  left = @less_going_down(taken)
  left.less_grown(Exact { ..nothing(), sapling: taken.total() - (@total() - left.total()) })
}

pub spec fn Exact.saplings(self) -> Exact { Exact { ..nothing(), sapling: @sapling } }
pub spec fn Exact.poles_and_sawlogs(self) -> Exact { Exact { ..self, sapling: 0 } }

// For fellings. The saplings come off first, and their excess is dropped.
pub spec fn Exact.less_felled(self, felled: Exact) -> Exact {
  @minus(felled.saplings()).less_taken_since(felled.poles_and_sawlogs())
}

// It makes no difference whether trees are recorded together or in turn.
proof fn going_down_adds_up(stand: Exact, first: Exact, second: Exact) {
  require stand.covers(nothing()) and first.covers(nothing()) and second.covers(nothing())

  claim stand.less_going_down(first).less_going_down(second)
    == stand.less_going_down(first.plus(second))
}

pub proof fn takings_add_up(stand: Exact, first: Exact, second: Exact) {
  require stand.covers(nothing()) and first.covers(nothing()) and second.covers(nothing())

  claim stand.less_taken_since(first).less_taken_since(second)
    == stand.less_taken_since(first.plus(second))
}

// A felling's saplings come off before the poles and sawlogs of those already recorded.
pub proof fn fellings_add_up(stand: Exact, first: Exact, second: Exact) {
  require stand.covers(nothing()) and first.covers(nothing()) and second.covers(nothing())

  claim stand.less_felled(first.plus(second))
    == stand.minus(second.saplings())
      .less_felled(first)
      .less_taken_since(second.poles_and_sawlogs())

  left = stand.minus(second.saplings()).minus(first.saplings())
  takings_add_up(left, first.poles_and_sawlogs(), second.poles_and_sawlogs())
}

// Trees that are left after a year's fellings needn't come off before them.
pub proof fn spare_trees_come_off_last(stand: Exact, felled: Exact, spare: Exact) {
  require stand.covers(nothing()) and felled.covers(nothing()) and spare.covers(nothing())
  require stand.less_felled(felled).covers(spare)

  claim stand.less_taken_since(spare) == stand.minus(spare)
  claim stand.minus(spare).less_felled(felled) == stand.less_felled(felled).minus(spare)
}

// Going up takes the rest of the number, if there are that many.
pub proof fn taking_leaves_no_excess(stand: Exact, taken: Exact) {
  require stand.covers(nothing()) and taken.covers(nothing())

  spec left = stand.less_taken_since(taken)
  claim stand.less_going_down(taken).covers(left) and left.covers(nothing())
  claim left.total() == max(stand.total() - taken.total(), 0)
}

// A felling takes its number too, less any saplings that aren't there.
pub proof fn felling_leaves_only_saplings_excess(stand: Exact, felled: Exact) {
  require stand.covers(nothing()) and felled.covers(nothing())

  spec left = stand.less_felled(felled)
  spec taken = min(felled.sapling, stand.sapling) + felled.poles_and_sawlogs().total()
  claim stand.less_going_down(felled).covers(left) and left.covers(nothing())
  claim left.total() == max(stand.total() - taken, 0)
}

proof fn going_down_leaves_more_of_more(more: Exact, fewer: Exact, removed: Exact) {
  require more.covers(fewer) and fewer.covers(nothing()) and removed.covers(nothing())

  claim more.less_going_down(removed).covers(fewer.less_going_down(removed))
}

proof fn felling_leaves_more_of_more(more: Exact, fewer: Exact, felled: Exact) {
  require more.covers(fewer) and fewer.covers(nothing()) and felled.covers(nothing())

  claim more.less_felled(felled).covers(fewer.less_felled(felled))
}

// A sale that comes off before a year's fellings takes as many as if it came after them, so long as
// trees of its sizes or smaller are left.
pub proof fn sale_before_fellings(stand: Exact, sold: Exact, felled: Exact) {
  require stand.covers(nothing()) and sold.covers(nothing()) and felled.covers(nothing())

  spec before = stand.less_felled(felled)
  spec left = stand.less_taken_since(sold).less_felled(felled)
  claim before.covers(left) and left.total() >= before.total() - sold.total()
  claim if every class: SizeClass { sold.at(class) == 0 or left.up_to(class) > 0 } {
    left.total() == before.total() - sold.total()
  }

  felling_leaves_more_of_more(stand, stand.less_taken_since(sold), felled)
  felling_leaves_only_saplings_excess(stand, felled)
  felling_leaves_only_saplings_excess(stand.less_taken_since(sold), felled)
}

// The same goes for another felling, whose poles and sawlogs come off while any trees are left.
pub proof fn one_more_felling(stand: Exact, felled: Exact, more: Exact) {
  require stand.covers(nothing()) and felled.covers(nothing()) and more.covers(nothing())

  spec before = stand.less_felled(felled)
  spec left = stand.less_felled(felled.plus(more))
  claim before.covers(left) and left.total() >= before.total() - more.total()
  claim left.total() <= max(before.total() - more.poles_and_sawlogs().total(), 0)
  claim if every class: SizeClass { more.at(class) == 0 or left.up_to(class) > 0 } {
    left.total() == before.total() - more.total()
  }

  fellings_add_up(stand, felled, more)
  felling_leaves_more_of_more(stand, stand.minus(more.saplings()), felled)
  felling_leaves_only_saplings_excess(stand, felled)
  felling_leaves_only_saplings_excess(stand, felled.plus(more))
}

// If a stand has lost its earlier records, and no more than their number, then the same is so after
// another year's sales and fellings.
pub proof fn year_keeps_the_tally(
  first: Exact,
  earlier: Exact,
  stand: Exact,
  sold: Exact,
  felled: Exact,
) {
  require first.covers(nothing()) and earlier.covers(nothing()) and stand.covers(nothing())
  require sold.covers(nothing()) and felled.covers(nothing())
  require first.less_going_down(earlier).covers(stand)
    and stand.total() >= first.total() - earlier.total()

  spec all = earlier.plus(sold).plus(felled)
  spec left = stand.less_taken_since(sold).less_felled(felled)
  claim first.less_going_down(all).covers(left) and left.total() >= first.total() - all.total()
  claim if felled.sapling == 0 and stand == first.less_taken_since(earlier) {
    left == first.less_taken_since(all)
  }

  taking_leaves_no_excess(stand, sold)
  felling_leaves_only_saplings_excess(stand.less_taken_since(sold), felled)
  going_down_leaves_more_of_more(
    first.less_going_down(earlier.plus(sold)),
    stand.less_taken_since(sold),
    felled,
  )
  going_down_adds_up(first, earlier.plus(sold), felled)
  takings_add_up(first, earlier, sold)
  takings_add_up(first, earlier.plus(sold), felled)
}

// Trees that are among the sales before or since a survey are left out of its count.
pub proof fn sales_leave_none_of(
  counted: Exact,
  earlier: Exact,
  since: Exact,
  felled: Exact,
  sold: Exact,
) {
  require counted.covers(nothing()) and earlier.covers(nothing()) and since.covers(nothing())
  require felled.covers(nothing()) and earlier.plus(since).covers(sold)

  spec unsold = counted.less_sold_earlier(earlier)
  spec left = unsold.less_taken_since(since).less_felled(felled)
  claim counted.minus(sold).covers(left)
  claim left.total() <= max(counted.total() - sold.total(), 0)

  prove unsold.total() == max(counted.total() - earlier.total(), 0)
  felling_leaves_only_saplings_excess(unsold.less_taken_since(since), felled)
}

// The rule for a sale: the trees are there, and what's left keeps the reserve in every planned
// year.
pub spec fn may_sell(
  now: Exact,
  seedlings: [Int],
  growth: Growth,
  reserve: Reserve,
  cut: Trees,
) -> Bool {
  now.covers(whole(cut)) and every year in 0..reserve.years + 1 {
    kept_after(now.minus(whole(cut)), seedlings, growth, year).covers(whole(reserve.trees))
  }
}

proof fn more_grows_into_more(more: Exact, fewer: Exact, seedlings: [Int], growth: Growth) {
  require more.covers(fewer)

  claim grown(more, seedlings, growth).covers(grown(fewer, seedlings, growth))
}

proof fn more_stays_more(more: Exact, fewer: Exact, seedlings: [Int], growth: Growth, years: Int) {
  require more.covers(fewer)

  claim after(more, seedlings, growth, years).covers(after(fewer, seedlings, growth, years))

  if years > 0 {
    more_stays_more(more, fewer, seedlings, growth, years - 1)
    more_grows_into_more(
      after(more, seedlings, growth, years - 1),
      after(fewer, seedlings, growth, years - 1),
      aged_by(seedlings, growth, years - 1),
      growth,
    )
  }
}

// Rounding never makes part of an allowed sale unsafe. This is also why the allowance can be found
// by bisection.
pub proof fn part_may_be_sold(
  now: Exact,
  seedlings: [Int],
  growth: Growth,
  reserve: Reserve,
  cut: Trees,
  part: Trees,
) {
  require whole(cut).covers(whole(part))

  claim if may_sell(now, seedlings, growth, reserve, cut) {
    may_sell(now, seedlings, growth, reserve, part)
  }

  (more, fewer) = (now.minus(whole(part)), now.minus(whole(cut)))
  prove every year in 0..reserve.years + 1 {
    kept_after(more, seedlings, growth, year).covers(kept_after(fewer, seedlings, growth, year))
  } by {
    more_stays_more(more, fewer, seedlings, growth, year)
  }
}

// Whether there are at least as many seedlings of every age.
spec fn has_as_many(more: [Int], fewer: [Int]) -> Bool {
  more.size >= fewer.size and every age in 0..more.size { more[age] >= of_age(fewer, age) }
}

proof fn more_of_each_age_is_more(more: [Int], fewer: [Int]) {
  require has_as_many(more, fewer)

  claim more.sum() >= fewer.sum()

  if not more.is_empty() {
    last = more.size - 1
    more_of_each_age_is_more(more[..last], fewer[..min(last, fewer.size)])
  }
}

proof fn more_seedlings_grow_into_more(more: [Int], fewer: [Int], growth: Growth) {
  require has_as_many(more, fewer)

  claim has_as_many(aged(more, growth), aged(fewer, growth))
  claim coming_of_age(more, growth) >= coming_of_age(fewer, growth)
}

proof fn more_seedlings_stay_more(
  now: Exact,
  more: [Int],
  fewer: [Int],
  growth: Growth,
  years: Int,
) {
  require has_as_many(more, fewer)

  claim has_as_many(aged_by(more, growth, years), aged_by(fewer, growth, years))
  claim after(now, more, growth, years).covers(after(now, fewer, growth, years))

  if years > 0 {
    more_seedlings_stay_more(now, more, fewer, growth, years - 1)
    (many, few) = (aged_by(more, growth, years - 1), aged_by(fewer, growth, years - 1))
    more_seedlings_grow_into_more(many, few, growth)
    more_grows_into_more(
      after(now, more, growth, years - 1),
      after(now, fewer, growth, years - 1),
      few,
      growth,
    )
  }
}

// A larger planting never stops a sale. This is why the seedlings needed can be found by bisection.
pub proof fn more_may_be_planted(
  now: Exact,
  seedlings: [Int],
  growth: Growth,
  reserve: Reserve,
  cut: Trees,
  count: Int,
  larger: Int,
) {
  require 0 <= count <= larger

  spec fewer = planted(seedlings, count)
  spec more = planted(seedlings, larger)
  claim if may_sell(now, fewer, growth, reserve, cut) { may_sell(now, more, growth, reserve, cut) }

  left = now.minus(whole(cut))
  prove every year in 0..reserve.years + 1 {
    kept_after(left, more, growth, year).covers(kept_after(left, fewer, growth, year))
  } by {
    more_seedlings_stay_more(left, more, fewer, growth, year)
    more_of_each_age_is_more(aged_by(more, growth, year), aged_by(fewer, growth, year))
  }
}

// An anniversary leaves each surviving seedling as either a seedling or a sapling, and not both.
pub proof fn no_seedling_is_doubled(seedlings: [Int], growth: Growth) {
  require every trees in seedlings { trees >= 0 }

  claim aged(seedlings, growth).sum() + coming_of_age(seedlings, growth) <= seedlings.sum()

  rate = growth.rates.sapling
  young = if years_to_10_cm(growth) is some(years) {
    min(years - 1, seedlings.size)
  } else {
    seedlings.size
  }

  sum_le(seedlings[..young], trees => alive(trees, rate), trees => trees)
}

pub proof fn growth_adds_only_new_saplings(now: Exact, seedlings: [Int], growth: Growth) {
  require now.covers(nothing()) and every trees in seedlings { trees >= 0 }

  claim grown(now, seedlings, growth).covers(nothing())
  claim grown(now, seedlings, growth).total() + aged(seedlings, growth).sum()
    <= now.total() + seedlings.sum() + growth.new_saplings

  no_seedling_is_doubled(seedlings, growth)
}

pub proof fn planting_adds_its_number(seedlings: [Int], count: Int) {
  claim planted(seedlings, count).sum() == seedlings.sum() + count * 1_000_000
}

// It makes no difference how a year's plantings are split.
pub proof fn plantings_add_up(seedlings: [Int], first: Int, second: Int) {
  require first >= 0 and second >= 0

  claim planted(planted(seedlings, first), second) == planted(seedlings, first + second)
}

pub spec fn differ_only_at(one: [Int], other: [Int], age: Int) -> Bool {
  every each: Int { each == age or of_age(one, each) == of_age(other, each) }
}

pub proof fn planting_keeps_ages_apart(
  one: [Int],
  other: [Int],
  count: Int,
  other_count: Int,
  age: Int,
) {
  require differ_only_at(one, other, age) and (age == 0 or count == other_count)

  claim differ_only_at(planted(one, count), planted(other, other_count), age)
}

// Seedlings that reach this age without growing 10 cm have no part in that year's saplings.
pub proof fn ageing_keeps_ages_apart(one: [Int], other: [Int], growth: Growth, age: Int) {
  require differ_only_at(one, other, age - 1) and age * growth.rates.sapling.growth_cm.units < 1000

  claim differ_only_at(aged(one, growth), aged(other, growth), age)
  claim coming_of_age(one, growth) == coming_of_age(other, growth)

  prove if years_to_10_cm(growth) is some(years) { age < years }
}

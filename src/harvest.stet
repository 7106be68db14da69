// Decides what may be cut: whether a sale is refused, when it would be possible, what planting
// would allow it, and the allowance.
import json { Json }
import ./growth { Growth, Seedlings, largest_planting, with_planted }
import ./model {
  after, aged_by, exact, kept_after, may_sell, more_may_be_planted, part_may_be_sold, planted,
  whole,
}
import ./sizes { Count, SizeClass, Stand, Trees, no_trees, whole_trees, with_count, without }

pub type PlanYears = Int where 1 <= it <= 50

// The trees that an owner wants standing in each class, this year and for `years` more.
pub data Reserve { trees: Trees, years: PlanYears = 10 }
pub Reserve is Json

// How many years ahead a refused sale is tried.
pub const longest_wait = 50

// A woodlot in one year.
pub data Outlook { stand: Stand, seedlings: Seedlings, growth: Growth, reserve: Reserve }

pub data Shortfall { class: SizeClass, years_ahead: Int, trees: Count }
pub type Refusal = too_few_trees(Shortfall) | below_reserve(Shortfall)

pub spec fn Outlook.allows(self, cut: Trees) -> Bool {
  may_sell(exact(@stand), @seedlings, @growth, @reserve, cut)
}

pub spec fn Outlook.allows_after(self, wait: Int, cut: Trees) -> Bool {
  stand = after(exact(@stand), @seedlings, @growth, wait)
  may_sell(stand, aged_by(@seedlings, @growth, wait), @growth, @reserve, cut)
}

// Whether a refusal is true: its class has that many trees in that year, which is too few, and the
// reserve is kept in every year before.
pub spec fn Outlook.is_reason(self, refusal: Refusal, cut: Trees) -> Bool {
  now = exact(@stand)
  left = now.minus(whole(cut))
  match refusal {
    :too_few_trees(Shortfall { class, years_ahead, trees }) =>
      years_ahead == 0 and trees == now.at(class) / 1_000_000 and trees < cut.at(class)
    :below_reserve(Shortfall { class, years_ahead, trees }) => now.covers(whole(cut))
      and 0 <= years_ahead <= @reserve.years
      and trees == kept_after(left, @seedlings, @growth, years_ahead).at(class) / 1_000_000
      and trees < @reserve.trees.at(class)
      and every year in 0..years_ahead {
        kept_after(left, @seedlings, @growth, year).covers(whole(@reserve.trees))
      }
  }
}

fn short_of(needed: Trees, stand: Stand, years_ahead: Int) -> Shortfall? {
  trees = whole_trees(stand)
  class = try SizeClass.all.first_where(each => trees.at(each) < needed.at(each))
  Shortfall { class, years_ahead, trees: trees.at(class) }
}

// The same woodlot a year later, if nothing is cut.
pub fn Outlook.next_year(self) -> Outlook {
  Outlook {
    ..self,
    stand: @growth.next_year(@stand, @seedlings),
    seedlings: @growth.older(@seedlings),
  }
}

// Returns the earliest reason against cutting these trees this year, or none if they may be sold.
pub fn Outlook.refusal(self, cut: Trees) -> Refusal? {
  claim (result is none) == @allows(cut)
  claim if result is some(refusal) { @is_reason(refusal, cut) }

  if short_of(cut, @stand, 0) is some(shortfall) { return :too_few_trees(shortfall) }

  spec left = exact(@stand).minus(whole(cut))
  var stand = without(@stand, cut), seedlings = @seedlings
  for year in 0..@reserve.years + 1 {
    invariant exact(stand) == after(left, @seedlings, @growth, year)
    invariant seedlings == aged_by(@seedlings, @growth, year)

    kept = Stand { ..stand, sapling: stand.sapling + seedlings.sum() }
    if short_of(@reserve.trees, kept, year) is some(shortfall) { return :below_reserve(shortfall) }
    stand = @growth.next_year(stand, seedlings)
    if not seedlings.is_empty() { seedlings = @growth.older(seedlings) }
  }

  none
}

// Supposes that nothing else is cut meanwhile. The reserve's years count from the year of the sale.
pub fn Outlook.years_until_possible(self, cut: Trees) -> Int? {
  claim if result is some(wait) { 0 <= wait <= 50 and @allows_after(wait, cut) }
  claim every sooner in 0..(result else 51) { not @allows_after(sooner, cut) }

  var later = self
  for wait in 0..longest_wait + 1 {
    invariant later.growth == @growth and later.reserve == @reserve
    invariant exact(later.stand) == after(exact(@stand), @seedlings, @growth, wait)
    invariant later.seedlings == aged_by(@seedlings, @growth, wait)

    if later.refusal(cut) is none { return wait }
    later = later.next_year()
  }

  none
}

// Whether this is the fewest seedlings that would allow the sale, if they were planted this year.
// It's none just when a million wouldn't.
pub spec fn Outlook.is_fewest_needed(self, needed: Count?, cut: Trees) -> Bool {
  (needed else 0) <= 1_000_000 and every count in 0..1_000_001 {
    @allows_with(count, cut) == (needed is some(fewest) and count >= fewest)
  }
}

pub spec fn Outlook.allows_with(self, count: Int, cut: Trees) -> Bool {
  may_sell(exact(@stand), planted(@seedlings, count), @growth, @reserve, cut)
}

fn Outlook.is_allowed_with(self, count: Count, cut: Trees) -> Bool {
  claim result == @allows_with(count, cut)

  Outlook { ..self, seedlings: with_planted(@seedlings, count) }.refusal(cut) is none
}

// Returns 0 if the sale is allowed already, and none if the largest planting wouldn't do.
pub fn Outlook.seedlings_needed(self, cut: Trees) -> Count? {
  claim @is_fewest_needed(result, cut)

  proof @larger_planting_allows_too(0, cut)
  if @refusal(cut) is none { return 0 }

  // The answer is always more than `too_few`, and at most `enough`, unless there's none.
  var too_few = 0, enough = largest_planting + 1
  while enough - too_few > 1 {
    invariant 0 <= too_few < enough <= largest_planting + 1
    invariant every count in 0..too_few + 1 { not @allows_with(count, cut) }
    invariant every count in enough..largest_planting + 1 { @allows_with(count, cut) }

    middle = too_few + (enough - too_few) / 2
    proof @larger_planting_allows_too(middle, cut)
    if @is_allowed_with(middle, cut) { enough = middle } else { too_few = middle }
  }

  if enough > largest_planting { none } else { enough }
}

proof fn Outlook.larger_planting_allows_too(self, count: Int, cut: Trees) {
  require count >= 0

  claim every other: Int {
    if other >= count and @allows_with(count, cut) { @allows_with(other, cut) }
  } by {
    more_may_be_planted(exact(@stand), @seedlings, @growth, @reserve, cut, count, other)
  }

  claim every other in 0..count {
    if @allows_with(other, cut) { @allows_with(count, cut) }
  } by {
    more_may_be_planted(exact(@stand), @seedlings, @growth, @reserve, cut, other, count)
  }
}

// The most of one class that can be cut along with `others`, or 0 if even those can't be.
fn Outlook.most_with(self, others: Trees, class: SizeClass) -> Count {
  claim result == 0 or @allows(with_count(others, class, result))
  claim every larger: Trees {
    if whole(larger).covers(whole(others)) and larger.at(class) > result { not @allows(larger) }
  }

  var allowed = 0, refused = whole_trees(@stand).at(class) + 1
  while refused - allowed > 1 {
    // The answer is always at least `allowed`, and less than `refused`.
    invariant allowed == 0 or @allows(with_count(others, class, allowed))
    invariant not @allows(with_count(others, class, refused))  // At first, more than are standing.

    middle = allowed + (refused - allowed) / 2
    if @refusal(with_count(others, class, middle)) is none {
      allowed = middle
    } else {
      refused = middle
    }
  }

  prove every larger: Trees {
    if whole(larger).covers(whole(others)) and larger.at(class) >= refused { not @allows(larger) }
  } by {
    part_may_be_sold(
      exact(@stand),
      @seedlings,
      @growth,
      @reserve,
      larger,
      with_count(others, class, refused),
    )
  }

  allowed
}

// The most of one class that can be cut this year, if nothing else is.
pub fn Outlook.most_alone(self, class: SizeClass) -> Count {
  claim @is_most_alone(class, result)

  @most_with(no_trees, class)
}

// Whether this many may be sold by themselves, unless it's none, and no allowed sale has more.
pub spec fn Outlook.is_most_alone(self, class: SizeClass, count: Count) -> Bool {
  every cut: Trees {
    if count > 0 and every each: SizeClass {
      cut.at(each) == (if each == class { count } else { 0 })
    } {
      @allows(cut)
    }
  }
    and every cut: Trees {
      if @allows(cut) { cut.at(class) <= count }
    }
}

// What can all be cut together this year. A pole that's cut never becomes a sawlog, so the classes
// compete. The largest trees go first, which leaves the young ones to grow. Saplings aren't sold.
pub fn Outlook.allowance(self) -> Trees {
  claim result.sapling == 0
  claim result == no_trees or @allows(result)

  // No allowed sale has more of one class, unless it has fewer of a larger one. So none has all of
  // this and another pole or sawlog besides.
  claim every other: Trees {
    if @allows(other) { largest_first(other) <= largest_first(result) }
  }

  var cut = no_trees
  cut.large_sawlog = @most_with(cut, :large_sawlog)
  cut.small_sawlog = @most_with(cut, :small_sawlog)
  cut.large_pole = @most_with(cut, :large_pole)
  cut.small_pole = @most_with(cut, :small_pole)
  cut
}

spec fn largest_first(trees: Trees) -> (Count, Count, Count, Count) {
  (trees.large_sawlog, trees.small_sawlog, trees.large_pole, trees.small_pole)
}

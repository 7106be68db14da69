// The projection as claims speak of it, in numbers that can't overflow. None of this runs.
//
// The proofs trust the definitions in this file, so read them, from `may_sell` down. Its parts have
// only lemmas, which the prover checks.
part model/removal_lemmas, model/growth_lemmas, model/planting_lemmas

import ./growth { Growth, Rate }
import ./harvest { Reserve }
import ./sizes { SizeClass, Stand, Trees, no_trees }

// The rule for a sale: the trees are there, and what's left keeps the reserve in every planned
// year.
pub spec fn may_sell(
  now: Exact,
  seedlings: [Int],
  growth: Growth,
  reserve: Reserve,
  cut: Trees,
) -> Bool {
  now.covers(whole(cut)) and every year in 0..reserve.years + 1 {
    kept_after(now.minus(whole(cut)), seedlings, growth, year).covers(whole(reserve.trees))
  }
}

// The trees and seedlings together, after this many years.
pub spec fn kept_after(now: Exact, seedlings: [Int], growth: Growth, years: Int) -> Exact {
  after(now, seedlings, growth, years).with_seedlings(aged_by(seedlings, growth, years))
}

pub spec fn after(now: Exact, seedlings: [Int], growth: Growth, years: Int) -> Exact {
  if years <= 0 { return now }
  grown(after(now, seedlings, growth, years - 1), aged_by(seedlings, growth, years - 1), growth)
}

// A year later, if nothing is cut.
pub spec fn grown(now: Exact, seedlings: [Int], growth: Growth) -> Exact {
  rates = growth.rates
  Exact {
    sapling: staying(now.sapling, rates.sapling, 1000)
      + growth.new_saplings
      + coming_of_age(seedlings, growth),
    small_pole: staying(now.small_pole, rates.small_pole, 500)
      + leaving(now.sapling, rates.sapling, 1000),
    large_pole: staying(now.large_pole, rates.large_pole, 500)
      + leaving(now.small_pole, rates.small_pole, 500),
    small_sawlog: staying(now.small_sawlog, rates.small_sawlog, 1000)
      + leaving(now.large_pole, rates.large_pole, 500),
    large_sawlog: alive(now.large_sawlog, rates.large_sawlog)
      + leaving(now.small_sawlog, rates.small_sawlog, 1000),
  }
}

pub spec fn alive(trees: Int, rate: Rate) -> Int { trees * rate.survival.units / 1000 }

// A class's width is in hundredths of a centimetre.
spec fn staying(trees: Int, rate: Rate, width: Int) -> Int {
  alive(trees, rate) * (width - rate.growth_cm.units) / width
}

spec fn leaving(trees: Int, rate: Rate, width: Int) -> Int {
  alive(trees, rate) * rate.growth_cm.units / width
}

// The anniversaries until a seedling is a sapling, if saplings grow at all.
pub spec fn years_to_10_cm(growth: Growth) -> Int? {
  hundredths = growth.rates.sapling.growth_cm.units
  if hundredths == 0 { none } else { (1000 + hundredths - 1) / hundredths }
}

// Seedlings are listed by their age, in anniversaries.
pub spec fn of_age(seedlings: [Int], age: Int) -> Int { seedlings.get(age) else 0 }

// The seedlings that become saplings on the next anniversary.
pub spec fn coming_of_age(seedlings: [Int], growth: Growth) -> Int {
  years = years_to_10_cm(growth) else return 0
  alive(of_age(seedlings, years - 1), growth.rates.sapling)
}

// Those that are still seedlings after it.
pub spec fn aged(seedlings: [Int], growth: Growth) -> [Int] {
  if seedlings.is_empty() { return [] }
  young = if years_to_10_cm(growth) is some(years) {
    min(years - 1, seedlings.size)
  } else {
    seedlings.size
  }

  [0] + seedlings[..young].map(trees => alive(trees, growth.rates.sapling))
}

pub spec fn aged_by(seedlings: [Int], growth: Growth, years: Int) -> [Int] {
  if years <= 0 { seedlings } else { aged(aged_by(seedlings, growth, years - 1), growth) }
}

// With this many whole seedlings more, planted this year.
pub spec fn planted(seedlings: [Int], count: Int) -> [Int] {
  if count == 0 { return seedlings }
  if seedlings.is_empty() { return [count * 1_000_000] }
  seedlings.with_item_at(0, seedlings[0] + count * 1_000_000)
}

// For sales before the survey. The excess goes up, and what's left of it comes back down.
pub spec fn Exact.less_sold_earlier(self, sold: Exact) -> Exact {
  left = @less_going_up(sold)
  left.less_going_down(Exact {
    ..nothing(),
    large_sawlog: sold.total() - (@total() - left.total()),
  })
}

// For trees sold or felled since the survey. The excess goes down, and what's left of it comes back
// up.
pub spec fn Exact.less_taken_since(self, taken: Exact) -> Exact {
  left = @less_going_down(taken)
  left.less_going_up(Exact { ..nothing(), sapling: taken.total() - (@total() - left.total()) })
}

// For fellings. The saplings come off first, and their excess is dropped.
pub spec fn Exact.less_felled(self, felled: Exact) -> Exact {
  @minus(felled.saplings()).less_taken_since(felled.poles_and_sawlogs())
}

// Where a class has too few, the excess comes off the next smaller one.
pub spec fn Exact.less_going_down(self, removed: Exact) -> Exact {
  large_sawlog = removed.large_sawlog
  small_sawlog = removed.small_sawlog + max(large_sawlog - @large_sawlog, 0)
  large_pole = removed.large_pole + max(small_sawlog - @small_sawlog, 0)
  small_pole = removed.small_pole + max(large_pole - @large_pole, 0)
  sapling = removed.sapling + max(small_pole - @small_pole, 0)
  @minus(Exact { sapling, small_pole, large_pole, small_sawlog, large_sawlog })
}

// Where a class has too few, the excess comes off the next larger one.
spec fn Exact.less_going_up(self, sold: Exact) -> Exact {
  sapling = sold.sapling
  small_pole = sold.small_pole + max(sapling - @sapling, 0)
  large_pole = sold.large_pole + max(small_pole - @small_pole, 0)
  small_sawlog = sold.small_sawlog + max(large_pole - @large_pole, 0)
  large_sawlog = sold.large_sawlog + max(small_sawlog - @small_sawlog, 0)
  @minus(Exact { sapling, small_pole, large_pole, small_sawlog, large_sawlog })
}

// Millionths of a tree in each class.
pub spec data Exact {
  sapling: Int,
  small_pole: Int,
  large_pole: Int,
  small_sawlog: Int,
  large_sawlog: Int,
}

pub spec fn exact(stand: Stand) -> Exact {
  Exact {
    sapling: stand.sapling,
    small_pole: stand.small_pole,
    large_pole: stand.large_pole,
    small_sawlog: stand.small_sawlog,
    large_sawlog: stand.large_sawlog,
  }
}

pub spec fn whole(trees: Trees) -> Exact {
  Exact {
    sapling: trees.sapling * 1_000_000,
    small_pole: trees.small_pole * 1_000_000,
    large_pole: trees.large_pole * 1_000_000,
    small_sawlog: trees.small_sawlog * 1_000_000,
    large_sawlog: trees.large_sawlog * 1_000_000,
  }
}

pub spec fn nothing() -> Exact { whole(no_trees) }

pub spec fn Exact.at(self, class: SizeClass) -> Int {
  match class {
    :sapling => @sapling
    :small_pole => @small_pole
    :large_pole => @large_pole
    :small_sawlog => @small_sawlog
    :large_sawlog => @large_sawlog
  }
}

pub spec fn Exact.total(self) -> Int {
  @sapling + @small_pole + @large_pole + @small_sawlog + @large_sawlog
}

// The trees in this class and all smaller ones.
pub spec fn Exact.up_to(self, class: SizeClass) -> Int {
  match class {
    :sapling => @sapling
    :small_pole => @sapling + @small_pole
    :large_pole => @sapling + @small_pole + @large_pole
    :small_sawlog => @sapling + @small_pole + @large_pole + @small_sawlog
    :large_sawlog => @total()
  }
}

// Whether this has at least as many trees in every class.
pub spec fn Exact.covers(self, other: Exact) -> Bool {
  @sapling >= other.sapling
    and @small_pole >= other.small_pole
    and @large_pole >= other.large_pole
    and @small_sawlog >= other.small_sawlog
    and @large_sawlog >= other.large_sawlog
}

pub spec fn Exact.plus(self, other: Exact) -> Exact {
  Exact {
    sapling: @sapling + other.sapling,
    small_pole: @small_pole + other.small_pole,
    large_pole: @large_pole + other.large_pole,
    small_sawlog: @small_sawlog + other.small_sawlog,
    large_sawlog: @large_sawlog + other.large_sawlog,
  }
}

// A class that has too few is emptied.
pub spec fn Exact.minus(self, other: Exact) -> Exact {
  Exact {
    sapling: max(@sapling - other.sapling, 0),
    small_pole: max(@small_pole - other.small_pole, 0),
    large_pole: max(@large_pole - other.large_pole, 0),
    small_sawlog: max(@small_sawlog - other.small_sawlog, 0),
    large_sawlog: max(@large_sawlog - other.large_sawlog, 0),
  }
}

// What counts toward the reserve.
pub spec fn Exact.with_seedlings(self, seedlings: [Int]) -> Exact {
  Exact { ..self, sapling: @sapling + seedlings.sum() }
}

pub spec fn Exact.saplings(self) -> Exact { Exact { ..nothing(), sapling: @sapling } }
pub spec fn Exact.poles_and_sawlogs(self) -> Exact { Exact { ..self, sapling: 0 } }

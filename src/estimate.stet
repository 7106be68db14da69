// What is standing now. It's worked out afresh from the newest survey and the fellings, and never
// stored, so there's no running total from which a felling could be subtracted twice.
import ./calendar { growth_year }
import ./growth { Growth }
import ./model { Exact, exact, grown }
import ./sizes { Count, SizeClass, Stand, Trees, by_class, without }

// What a survey found.
pub data Baseline { measured_at: Moment, stand: Stand, growth: Growth }

pub data Felled { at: Moment, trees: Trees }

// Trees felled before a survey were gone when it counted. A tie is subtracted, which errs toward
// fewer trees.
pub fn is_subtracted(felled_at: Moment, measured_at: Moment) -> Bool { felled_at >= measured_at }

data Removal { year: Int, trees: Trees }

fn removed_in(removals: [Removal], year: Int) -> Trees {
  by_class<Count>(class => removals.sum(each => if each.year == year {
    each.trees.at(class)
  } else {
    0
  }))
}

spec fn total(removals: [Removal], year: Int, class: SizeClass) -> Int {
  removals.sum(each => if each.year == year { each.trees.at(class) } else { 0 }) * 1_000_000
}

// Each year's fellings are taken once, from the trees that have grown into that year.
spec fn Baseline.left_in(self, removals: [Removal], year: Int) -> Exact {
  at_start = if year <= 0 { exact(@stand) } else { grown(@left_in(removals, year - 1), @growth) }
  at_start.minus(Exact {
    sapling: total(removals, year, :sapling),
    small_pole: total(removals, year, :small_pole),
    large_pole: total(removals, year, :large_pole),
    small_sawlog: total(removals, year, :small_sawlog),
    large_sawlog: total(removals, year, :large_sawlog),
  })
}

fn Baseline.replay(self, removals: [Removal], this_year: Size) -> Stand {
  claim exact(result) == @left_in(removals, this_year)

  var stand = without(@stand, removed_in(removals, 0))
  for year in 0..this_year {
    invariant exact(stand) == @left_in(removals, year)

    stand = without(@growth.next_year(stand), removed_in(removals, year + 1))
  }

  stand
}

// The fellings may be in any order.
pub fn Baseline.stand_at(self, fellings: [Felled], now: Moment) -> Stand {
  this_year = growth_year(@measured_at, now)
  since = fellings.filter(felled => is_subtracted(felled.at, @measured_at))

  // If the clock is set back, a felling may seem to be in a later year, but its trees are still
  // down.
  removals = since.map(felled => Removal {
    year: min(growth_year(@measured_at, felled.at), this_year),
    trees: felled.trees,
  })

  @replay(removals, this_year)
}

// A felling from before the survey changes nothing, wherever it comes among the records.
pub proof fn earlier_felling_is_ignored(
  baseline: Baseline,
  first: [Felled],
  earlier: Felled,
  rest: [Felled],
  now: Moment,
) {
  require earlier.at < baseline.measured_at
  require first.size + rest.size < 1 << 48  // No list can be longer.

  claim baseline.stand_at(first + [earlier] + rest, now) == baseline.stand_at(first + rest, now)
}

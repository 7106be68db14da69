// What is standing now. It's worked out afresh from the newest survey and the fellings, and never
// stored, so there's no running total from which a felling could be subtracted twice.
import ./calendar { growth_year }
import ./growth { Growth }
import ./sizes { Count, Stand, Trees, by_class, without }

// What a survey found.
pub data Baseline { measured_at: Moment, stand: Stand, growth: Growth }

pub data Felled { at: Moment, trees: Trees }

// Trees felled before a survey were gone when it counted. A tie is subtracted, which errs toward
// fewer trees.
pub fn is_subtracted(felled_at: Moment, measured_at: Moment) -> Bool { felled_at >= measured_at }

data Removal { year: Int, trees: Trees }

fn removed_in(removals: [Removal], year: Int) -> Trees {
  by_class<Count>(class => removals.sum(each => if each.year == year {
    each.trees.at(class)
  } else {
    0
  }))
}

fn Baseline.replay(self, removals: [Removal], this_year: Size) -> Stand {
  var stand = without(@stand, removed_in(removals, 0))
  for year in 0..this_year {
    stand = without(@growth.next_year(stand), removed_in(removals, year + 1))
  }

  stand
}

// The fellings may be in any order.
pub fn Baseline.stand_at(self, fellings: [Felled], now: Moment) -> Stand {
  this_year = growth_year(@measured_at, now)
  since = fellings.filter(felled => is_subtracted(felled.at, @measured_at))

  // If the clock is set back, a felling may seem to be in a later year, but its trees are still
  // down.
  removals = since.map(felled => Removal {
    year: min(growth_year(@measured_at, felled.at), this_year),
    trees: felled.trees,
  })

  @replay(removals, this_year)
}

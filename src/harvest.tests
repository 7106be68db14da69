import ./examples { growing, stand_of, trees }
import ./growth { Fraction, Increment, Rate, with_planted }
import ./sizes { ByClass, Millionths, by_class }

fn outlook(standing: [Int; 5], growth: Growth, reserved: [Int; 5], years: PlanYears) -> Outlook {
  Outlook {
    stand: stand_of(standing),
    seedlings: [],
    growth,
    reserve: Reserve { trees: trees(reserved), years },
  }
}

test "a sale may reach the reserve, but not pass it" {
  still = outlook([0, 100, 0, 0, 0], growing(0, 1, 0), [0, 60, 0, 0, 0], 10)
  expect still.refusal(trees([0, 40, 0, 0, 0])) is none
  expect still.refusal(trees([0, 41, 0, 0, 0]))
    == :below_reserve(Shortfall { class: :small_pole, years_ahead: 0, trees: 59 })
  expect still.years_until_possible(trees([0, 41, 0, 0, 0])) is none
}

test "trees that aren't there can't be sold, even with no reserve" {
  still = outlook([0, 100, 0, 0, 0], growing(0, 1, 0), [0; 5], 10)
  expect still.refusal(trees([0, each(101, Int.max_value()), 0, 0, 0]))
    == :too_few_trees(Shortfall { class: :small_pole, years_ahead: 0, trees: 100 })
}

test "a sale is refused if it starves a larger class later" {
  // Every pole moves up each year, so next year's large poles are the small ones left today.
  fast = outlook([0, 100, 100, 0, 0], growing(5, 1, 0), [0, 0, 80, 0, 0], 1)
  expect fast.refusal(trees([0, 21, 0, 0, 0]))
    == :below_reserve(Shortfall { class: :large_pole, years_ahead: 1, trees: 79 })
}

test "the reserve holds through the last planned year, and no further" {
  (halving, cut) = (growing(0, 0.5, 0), trees([0, 0, 0, 0, 20]))
  expect outlook([0, 0, 0, 0, 100], halving, [0, 0, 0, 0, 10], 3).refusal(cut) is none
  expect outlook([0, 0, 0, 0, 100], halving, [0, 0, 0, 0, 10], 4).refusal(cut)
    == :below_reserve(Shortfall { class: :large_sawlog, years_ahead: 4, trees: 5 })
}

test "too few saplings stop a sale of sawlogs until they have been replanted" {
  replanting = outlook([10, 0, 0, 0, 100], growing(0, 1, 30), [100, 0, 0, 0, 0], 10)
  expect replanting.years_until_possible(trees([0, 0, 0, 0, 1])) == 3
}

test "a sale that is possible in just one year is found" {
  passing = outlook([0, 100, 0, 0, 0], growing(5, 1, 0), [0; 5], 10)
  expect passing.years_until_possible(trees([0, 0, 100, 0, 0])) == 1
  expect passing.years_until_possible(trees([0, 100, 0, 0, 0])) == 0
}

test "the allowance is rounded down, and has no saplings" {
  // 63 trees leave 50.4 next year, and 62 would leave 49.6.
  dying = outlook([100, 100, 0, 0, 7], growing(0, 0.8, 0), [0, 50, 0, 0, 0], 1)
  expect dying.allowance() == trees([0, 37, 0, 0, 7])
}

test "where classes compete, the larger trees are allowed first" {
  // Next year's large poles are half of each class of poles.
  mixed = outlook([0, 100, 100, 0, 0], growing(2.5, 1, 0), [0, 0, 60, 0, 0], 1)
  expect mixed.allowance() == trees([0, 40, 40, 0, 0])
  expect mixed.most_alone(:small_pole) == 80
}

test "nothing is allowed while any class is below its reserve" {
  expect outlook([9, 50, 50, 50, 50], growing(0, 1, 0), [10, 0, 0, 0, 0], 1).allowance() == no_trees
}

test "seedlings count toward the sapling reserve, with any part of a sapling" {
  // A year on, there are 2.5 saplings and 7.5 seedlings.
  bare = outlook([5, 0, 0, 0, 100], growing(0, 0.5, 0), [10, 0, 0, 0, 0], 1)
  cut = trees([0, 0, 0, 0, 100])
  expect Outlook { ..bare, seedlings: with_planted([], 15) }.allowance() == cut
  expect Outlook { ..bare, seedlings: with_planted([], 14) }.refusal(cut)
    == :below_reserve(Shortfall { class: :sapling, years_ahead: 1, trees: 9 })
}

test "a million seedlings are the most that are asked for" {
  for (reserved, needed) in [
    (0, some(0)),
    (1, some(1)),
    (1_000_000, some(1_000_000)),
    (1_000_001, none),
  ] {
    bare = outlook([0, 0, 0, 0, 1], growing(0, 1, 0), [reserved, 0, 0, 0, 0], 50)
    expect bare.seedlings_needed(trees([0, 0, 0, 0, 1])) == needed
  }
}

test "planting can mend a later shortage of sawlogs, but not one that comes too soon" {
  // Half of the small sawlogs leave each year, and the first that were planted arrive in the fifth.
  ageing = outlook([0, 0, 0, 160, 0], growing(5, 1, 0), [0, 0, 0, 10, 0], 5)
  expect ageing.seedlings_needed(no_trees) == 10
  expect ageing.seedlings_needed(trees([0, 0, 0, 1, 0])) is none
}

// A textbook stand table projection in floats. Returns the least by which any class clears its
// reserve.
fn model_margin(woodlot: Outlook, cut: Trees) -> F64 {
  widths = [10.0, 5.0, 5.0, 10.0]
  var counts = SizeClass.all.map(class => F64(woodlot.stand.at(class)) / 1e6 - F64(cut.at(class)))
  var margin = F64.infinity()
  for _ in 0..=woodlot.reserve.years {
    var next: List<F64> = [F64(woodlot.growth.new_saplings) / 1e6, 0.0, 0.0, 0.0, 0.0]
    for i, class in SizeClass.all {
      reserved = woodlot.reserve.trees.at(class)
      if reserved > 0 or counts[i] < 0.0 { margin = min(margin, counts[i] - F64(reserved)) }
      rate = woodlot.growth.rates.at(class)
      alive = counts[i] * F64(rate.survival)
      next[i] += alive
      if i < 4 {
        moving = alive * F64(rate.growth_cm) / widths[i]
        next[i] -= moving
        next[i + 1] += moving
      }
    }

    counts = next
  }

  margin
}

type Few = Int where 0 <= it <= 20
data DrawnClass { standing: u8, reserved: Few, growth_cm: Increment, deaths_per_thousand: u8 }

test "the allowance is safe and can't be raised, by a plain model" (
  classes: ByClass<DrawnClass>,
  new_saplings: u8,
  years: PlanYears,
) {
  rates = by_class(class => Rate {
    growth_cm: classes.at(class).growth_cm,
    survival: Fraction.units(1000 - Int(classes.at(class).deaths_per_thousand)),
  })

  woodlot = Outlook {
    stand: by_class<Millionths>(class => (Int(classes.at(class).standing) + 2) * 7_654_321),
    seedlings: [],
    growth: Growth(rates, Int(new_saplings), 1),
    reserve: Reserve { trees: by_class<Count>(class => classes.at(class).reserved), years },
  }

  allowance = woodlot.allowance()
  expect allowance == no_trees or model_margin(woodlot, allowance) > -1e-9

  // Fifty years of rounding down lose less than a thousandth of a tree.
  for class in SizeClass.all[1..] {
    expect model_margin(woodlot, with_count(allowance, class, allowance.at(class) + 1)) < 0.001
  }
}

import ./examples { growing, stand_of, trees }

fn outlook(standing: [Int; 5], growth: Growth, reserved: [Int; 5], years: PlanYears) -> Outlook {
  Outlook { stand: stand_of(standing), growth, reserve: Reserve { trees: trees(reserved), years } }
}

test "a sale may reach the reserve, but not pass it" {
  still = outlook([0, 100, 0, 0, 0], growing(0, 1, 0), [0, 60, 0, 0, 0], 10)
  expect still.refusal(trees([0, 40, 0, 0, 0])) is none
  expect still.refusal(trees([0, 41, 0, 0, 0]))
    == :below_reserve(Shortfall { class: :small_pole, years_ahead: 0, trees: 59 })
  expect still.years_until_possible(trees([0, 41, 0, 0, 0])) is none
}

test "trees that aren't there can't be sold, even with no reserve" {
  still = outlook([0, 100, 0, 0, 0], growing(0, 1, 0), [0; 5], 10)
  expect still.refusal(trees([0, each(101, Int.max_value()), 0, 0, 0]))
    == :too_few_trees(Shortfall { class: :small_pole, years_ahead: 0, trees: 100 })
}

test "a sale is refused if it starves a larger class later" {
  // Every pole moves up each year, so next year's large poles are the small ones left today.
  fast = outlook([0, 100, 100, 0, 0], growing(5, 1, 0), [0, 0, 80, 0, 0], 1)
  expect fast.refusal(trees([0, 21, 0, 0, 0]))
    == :below_reserve(Shortfall { class: :large_pole, years_ahead: 1, trees: 79 })
}

test "the reserve holds through the last planned year, and no further" {
  (halving, cut) = (growing(0, 0.5, 0), trees([0, 0, 0, 0, 20]))
  expect outlook([0, 0, 0, 0, 100], halving, [0, 0, 0, 0, 10], 3).refusal(cut) is none
  expect outlook([0, 0, 0, 0, 100], halving, [0, 0, 0, 0, 10], 4).refusal(cut)
    == :below_reserve(Shortfall { class: :large_sawlog, years_ahead: 4, trees: 5 })
}

test "too few saplings stop a sale of sawlogs until they have been replanted" {
  replanting = outlook([10, 0, 0, 0, 100], growing(0, 1, 30), [100, 0, 0, 0, 0], 10)
  expect replanting.years_until_possible(trees([0, 0, 0, 0, 1])) == 3
}

test "a sale that is possible in just one year is found" {
  passing = outlook([0, 100, 0, 0, 0], growing(5, 1, 0), [0; 5], 10)
  expect passing.years_until_possible(trees([0, 0, 100, 0, 0])) == 1
  expect passing.years_until_possible(trees([0, 100, 0, 0, 0])) == 0
}

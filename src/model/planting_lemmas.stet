// Lemmas about plantings, and how their seedlings age.
part of model

// Whether there are at least as many seedlings of every age.
spec fn has_as_many(more: [Int], fewer: [Int]) -> Bool {
  more.size >= fewer.size and every age in 0..more.size { more[age] >= of_age(fewer, age) }
}

proof fn more_of_each_age_is_more(more: [Int], fewer: [Int]) {
  require has_as_many(more, fewer)

  claim more.sum() >= fewer.sum()

  if not more.is_empty() {
    last = more.size - 1
    more_of_each_age_is_more(more[..last], fewer[..min(last, fewer.size)])
  }
}

proof fn more_seedlings_grow_into_more(more: [Int], fewer: [Int], growth: Growth) {
  require has_as_many(more, fewer)

  claim has_as_many(aged(more, growth), aged(fewer, growth))
  claim coming_of_age(more, growth) >= coming_of_age(fewer, growth)
}

proof fn more_seedlings_stay_more(
  now: Exact,
  more: [Int],
  fewer: [Int],
  growth: Growth,
  years: Int,
) {
  require has_as_many(more, fewer)

  claim has_as_many(aged_by(more, growth, years), aged_by(fewer, growth, years))
  claim after(now, more, growth, years).covers(after(now, fewer, growth, years))

  if years > 0 {
    more_seedlings_stay_more(now, more, fewer, growth, years - 1)
    (many, few) = (aged_by(more, growth, years - 1), aged_by(fewer, growth, years - 1))
    more_seedlings_grow_into_more(many, few, growth)
    more_grows_into_more(
      after(now, more, growth, years - 1),
      after(now, fewer, growth, years - 1),
      few,
      growth,
    )
  }
}

// A larger planting never stops a sale. This is why the seedlings needed can be found by bisection.
pub proof fn more_may_be_planted(
  now: Exact,
  seedlings: [Int],
  growth: Growth,
  reserve: Reserve,
  cut: Trees,
  count: Int,
  larger: Int,
) {
  require 0 <= count <= larger

  spec fewer = planted(seedlings, count)
  spec more = planted(seedlings, larger)
  claim if may_sell(now, fewer, growth, reserve, cut) { may_sell(now, more, growth, reserve, cut) }

  left = now.minus(whole(cut))
  prove every year in 0..reserve.years + 1 {
    kept_after(left, more, growth, year).covers(kept_after(left, fewer, growth, year))
  } by {
    more_seedlings_stay_more(left, more, fewer, growth, year)
    more_of_each_age_is_more(aged_by(more, growth, year), aged_by(fewer, growth, year))
  }
}

pub proof fn planting_adds_its_number(seedlings: [Int], count: Int) {
  claim planted(seedlings, count).sum() == seedlings.sum() + count * 1_000_000
}

// It makes no difference how a year's plantings are split.
pub proof fn plantings_add_up(seedlings: [Int], first: Int, second: Int) {
  require first >= 0 and second >= 0

  claim planted(planted(seedlings, first), second) == planted(seedlings, first + second)
}

pub spec fn differ_only_at(one: [Int], other: [Int], age: Int) -> Bool {
  every each: Int { each == age or of_age(one, each) == of_age(other, each) }
}

pub proof fn planting_keeps_ages_apart(
  one: [Int],
  other: [Int],
  count: Int,
  other_count: Int,
  age: Int,
) {
  require differ_only_at(one, other, age) and (age == 0 or count == other_count)

  claim differ_only_at(planted(one, count), planted(other, other_count), age)
}

// Seedlings that reach this age without growing 10 cm have no part in that year's saplings.
pub proof fn ageing_keeps_ages_apart(one: [Int], other: [Int], growth: Growth, age: Int) {
  require differ_only_at(one, other, age - 1) and age * growth.rates.sapling.growth_cm.units < 1000

  claim differ_only_at(aged(one, growth), aged(other, growth), age)
  claim coming_of_age(one, growth) == coming_of_age(other, growth)

  prove if years_to_10_cm(growth) is some(years) { age < years }
}

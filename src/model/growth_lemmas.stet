// Lemmas about growth: it invents no trees, and more trees never grow into fewer.
part of model

proof fn more_grows_into_more(more: Exact, fewer: Exact, seedlings: [Int], growth: Growth) {
  require more.covers(fewer)

  claim grown(more, seedlings, growth).covers(grown(fewer, seedlings, growth))
}

proof fn more_stays_more(more: Exact, fewer: Exact, seedlings: [Int], growth: Growth, years: Int) {
  require more.covers(fewer)

  claim after(more, seedlings, growth, years).covers(after(fewer, seedlings, growth, years))

  if years > 0 {
    more_stays_more(more, fewer, seedlings, growth, years - 1)
    more_grows_into_more(
      after(more, seedlings, growth, years - 1),
      after(fewer, seedlings, growth, years - 1),
      aged_by(seedlings, growth, years - 1),
      growth,
    )
  }
}

// Rounding never makes part of an allowed sale unsafe. This is also why the allowance can be found
// by bisection.
pub proof fn part_may_be_sold(
  now: Exact,
  seedlings: [Int],
  growth: Growth,
  reserve: Reserve,
  cut: Trees,
  part: Trees,
) {
  require whole(cut).covers(whole(part))

  claim if may_sell(now, seedlings, growth, reserve, cut) {
    may_sell(now, seedlings, growth, reserve, part)
  }

  (more, fewer) = (now.minus(whole(part)), now.minus(whole(cut)))
  prove every year in 0..reserve.years + 1 {
    kept_after(more, seedlings, growth, year).covers(kept_after(fewer, seedlings, growth, year))
  } by {
    more_stays_more(more, fewer, seedlings, growth, year)
  }
}

// An anniversary leaves each surviving seedling as either a seedling or a sapling, and not both.
pub proof fn no_seedling_is_doubled(seedlings: [Int], growth: Growth) {
  require every trees in seedlings { trees >= 0 }

  claim aged(seedlings, growth).sum() + coming_of_age(seedlings, growth) <= seedlings.sum()

  rate = growth.rates.sapling
  young = if years_to_10_cm(growth) is some(years) {
    min(years - 1, seedlings.size)
  } else {
    seedlings.size
  }

  sum_le(seedlings[..young], trees => alive(trees, rate), trees => trees)
}

pub proof fn growth_adds_only_new_saplings(now: Exact, seedlings: [Int], growth: Growth) {
  require now.covers(nothing()) and every trees in seedlings { trees >= 0 }

  claim grown(now, seedlings, growth).covers(nothing())
  claim grown(now, seedlings, growth).total() + aged(seedlings, growth).sum()
    <= now.total() + seedlings.sum() + growth.new_saplings

  no_seedling_is_doubled(seedlings, growth)
}

// Proofs that the estimate follows the projection while nothing is recorded.
part of estimate

// If nothing more is recorded, the estimate in a later year is what the projection said it would
// be.
pub proof fn waiting_follows_the_projection(
  baseline: Baseline,
  removals: [Removed],
  plantings: [Planted],
  now: Moment,
  later: Moment,
) {
  require now <= later and baseline.has_reached(removals, plantings, now)

  spec this_year = anniversaries(baseline.measured_at, now)
  spec wait = anniversaries(baseline.measured_at, later) - this_year
  claim baseline.has_reached(removals, plantings, later)
  claim baseline.standing(removals, plantings, later) == after(
    baseline.standing(removals, plantings, now),
    baseline.seedlings(plantings, now),
    baseline.growth,
    wait,
  )
  claim baseline.seedlings(plantings, later)
    == aged_by(baseline.seedlings(plantings, now), baseline.growth, wait)

  left_after_waiting(baseline, removals, plantings, now, wait)
}

proof fn left_after_waiting(
  baseline: Baseline,
  removals: [Removed],
  plantings: [Planted],
  now: Moment,
  wait: Int,
) {
  require wait >= 0 and baseline.has_reached(removals, plantings, now)

  spec year = anniversaries(baseline.measured_at, now) + wait
  claim baseline.left_in(removals, plantings, year) == after(
    baseline.standing(removals, plantings, now),
    baseline.seedlings(plantings, now),
    baseline.growth,
    wait,
  )
  claim baseline.seedlings_in(plantings, year)
    == aged_by(baseline.seedlings(plantings, now), baseline.growth, wait)

  if wait > 0 {
    left_after_waiting(baseline, removals, plantings, now, wait - 1)
    prove baseline.taken(removals, year, :sale) == nothing()
    prove baseline.taken(removals, year, :felling) == nothing()
  }
}

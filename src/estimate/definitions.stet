// What the estimate is, as claims speak of it. The proofs trust these definitions, and
// `Baseline.stand_at` is proved to follow them. None of this runs.
part of estimate

// The unsold trees, without seedlings.
pub spec fn Baseline.standing(
  self,
  removals: [Removed],
  plantings: [Planted],
  now: Moment,
) -> Exact {
  @left_in(removals, plantings, anniversaries(@measured_at, now))
}

pub spec fn Baseline.seedlings(self, plantings: [Planted], now: Moment) -> [Int] {
  @seedlings_in(plantings, anniversaries(@measured_at, now))
}

// Whether every record is in this growth year or an earlier one.
pub spec fn Baseline.has_reached(
  self,
  removals: [Removed],
  plantings: [Planted],
  now: Moment,
) -> Bool {
  every removal in removals {
    anniversaries(@measured_at, removal.at) <= anniversaries(@measured_at, now)
  }
    and every planting in plantings {
      anniversaries(@measured_at, planting.at) <= anniversaries(@measured_at, now)
    }
}

// Each year's sales and then its fellings are taken once, from the trees that have grown into it.
spec fn Baseline.left_in(self, removals: [Removed], plantings: [Planted], year: Int) -> Exact {
  claim result.covers(nothing())

  @start_of(removals, plantings, year)
    .less_taken_since(@taken(removals, year, :sale))
    .less_felled(@taken(removals, year, :felling))
}

// What a year's sales come off.
spec fn Baseline.start_of(self, removals: [Removed], plantings: [Planted], year: Int) -> Exact {
  if year <= 0 {
    @unsold(removals)
  } else {
    grown(@left_in(removals, plantings, year - 1), @seedlings_in(plantings, year - 1), @growth)
  }
}

// The earlier sales come off the survey's count before anything else.
spec fn Baseline.unsold(self, removals: [Removed]) -> Exact {
  exact(@stand).less_sold_earlier(@already_sold(removals))
}

spec fn Baseline.already_sold(self, removals: [Removed]) -> Exact {
  trees_in(removals, sale => sale.at < @measured_at and not @was_gone(sale))
}

spec fn Baseline.was_gone(self, removal: Removed) -> Bool {
  removal.at < @measured_at and removal.cut_at is some(cut_at) and cut_at < @measured_at
}

// The trees in the removals of one kind that are since the survey and in this year.
spec fn Baseline.taken(self, removals: [Removed], year: Int, kind: Kind) -> Exact {
  trees_in(removals, removal => removal.kind == kind and @is_in_year(removal.at, year))
}

spec fn Baseline.is_in_year(self, moment: Moment, year: Int) -> Bool {
  moment >= @measured_at and anniversaries(@measured_at, moment) == year
}

pub spec fn still_standing(removals: [Removed]) -> Exact {
  trees_in(removals, sale => sale.cut_at is none)
}

// The trees in the records that `counts` picks.
spec fn trees_in(removals: [Removed], counts: fn(Removed) -> Bool) -> Exact {
  Exact {
    sapling: removals.sum(each => if counts(each) { each.trees.sapling } else { 0 }) * 1_000_000,
    small_pole: removals.sum(each => if counts(each) { each.trees.small_pole } else { 0 })
      * 1_000_000,
    large_pole: removals.sum(each => if counts(each) { each.trees.large_pole } else { 0 })
      * 1_000_000,
    small_sawlog: removals.sum(each => if counts(each) { each.trees.small_sawlog } else { 0 })
      * 1_000_000,
    large_sawlog: removals.sum(each => if counts(each) { each.trees.large_sawlog } else { 0 })
      * 1_000_000,
  }
}

// These depend on no felling or sale.
spec fn Baseline.seedlings_in(self, plantings: [Planted], year: Int) -> [Int] {
  claim every trees in result { trees >= 0 }

  older = if year <= 0 { [] } else { aged(@seedlings_in(plantings, year - 1), @growth) }
  planted(older, @planted_in(plantings, year))
}

// A planting before the survey is in no year, since the survey counted it.
spec fn Baseline.planted_in(self, plantings: [Planted], year: Int) -> Int {
  plantings.sum(each => if @is_in_year(each.at, year) { each.seedlings } else { 0 })
}

// Whether a new removal takes the same trees as if it came after the others in its year. A sale and
// a felling's saplings come off sooner, which makes no difference if they're still there.
pub spec fn may_take_last(standing: Exact, trees: Trees, kind: Kind) -> Bool {
  match kind {
    :sale => standing.covers(whole(trees))
    :felling => standing.covers(whole(trees).saplings())
  }
}

spec fn total(dated: [InYear], year: Int, class: SizeClass) -> Int {
  dated.sum(each => if each.year == year { each.trees.at(class) } else { 0 })
}

// What is standing and unsold now. It's worked out afresh from the newest survey, the fellings, the
// sales and the plantings, and never stored, so there's no running total in which one could be
// counted twice.
//
// All the code that runs is in this file. Its parts have the definitions that it's proved against,
// and what follows from those.
part estimate/definitions
part estimate/removal_proofs
part estimate/waiting_proofs
part estimate/planting_proofs

import ./calendar { anniversaries, growth_year, years_go_forward }
import ./growth { Growth, Seedlings, with_planted }
import ./model {
  Exact, after, aged, aged_by, differ_only_at, exact, fellings_add_up, grown, nothing, planted,
  takings_add_up, whole,
}
import ./sizes { Count, Millionths, SizeClass, Stand, Trees, by_class, no_trees, one_tree, without }

// What a survey found.
pub data Baseline { measured_at: Moment, stand: Stand, growth: Growth }

// The two kinds of removal.
pub type Kind = sale | felling

// A removal. A sale is dated `at` when it was sold, and has no `cut_at` while it stands.
pub data Removed { at: Moment, trees: Trees, kind: Kind, cut_at: Moment? }

pub data Planted { at: Moment, seedlings: Count }

// The records may be in any order. Returns none if one is in a later growth year, which takes a
// clock that is or was wrong. Its trees are down or planted, but there's no telling what size they
// are now.
pub fn Baseline.stand_at(
  self,
  removals: [Removed],
  plantings: [Planted],
  now: Moment,
) -> (Stand, Seedlings)? {
  claim (result is not none) == @has_reached(removals, plantings, now)
  claim if result is some((stand, seedlings)) {
    exact(stand) == @standing(removals, plantings, now) and seedlings == @seedlings(plantings, now)
  }

  this_year = growth_year(@measured_at, now)
  if removals.any(removal => growth_year(@measured_at, removal.at) > this_year) { return none }
  if plantings.any(planting => growth_year(@measured_at, planting.at) > this_year) { return none }

  (sold, felled) = (@by_year(removals, :sale), @by_year(removals, :felling))
  new_seedlings = @planted_by_year(plantings, this_year)
  var stand = without_sold_earlier(@stand, @sold_but_counted(removals)), seedlings: Seedlings = []
  for year in 0..this_year + 1 {
    invariant exact(stand)
      == if year == 0 { @unsold(removals) } else { @left_in(removals, plantings, year - 1) }
    invariant if year == 0 {
      seedlings.is_empty()
    } else {
      seedlings == @seedlings_in(plantings, year - 1)
    }

    if year > 0 { stand = @growth.next_year(stand, seedlings) }
    seedlings = with_planted(@growth.older(seedlings), new_seedlings[year])
    stand = without_taken_since(stand, trees_in_year(sold, year))
    stand = without_felled(stand, trees_in_year(felled, year))
  }

  (stand, seedlings)
}

pub fn sold_standing(removals: [Removed]) -> Trees {
  claim whole(result) == still_standing(removals)

  trees_where(removals, sale => sale.cut_at is none)
}

// Trees felled before a survey were gone when it counted. A tie is subtracted, which errs toward
// fewer trees.
pub fn is_subtracted(felled_at: Moment, measured_at: Moment) -> Bool { felled_at >= measured_at }

// The trees that were sold before the survey, and were still there for it to count.
fn Baseline.sold_but_counted(self, removals: [Removed]) -> Trees {
  claim whole(result) == @already_sold(removals)

  trees_where(removals, sale => {
    was_standing = if sale.cut_at is some(cut_at) {
      is_subtracted(cut_at, @measured_at)
    } else {
      true
    }

    was_standing and not is_subtracted(sale.at, @measured_at)
  })
}

fn trees_where(removals: [Removed], counts: pure fn(Removed) -> Bool) -> Trees {
  by_class<Count>(class => removals.sum(each => if counts(each) {
    each.trees.at(class)
  } else {
    0
  }))
}

data InYear { year: Int, trees: Trees }

// Picks the removals of one kind since the survey, and puts each in its year.
fn Baseline.by_year(self, removals: [Removed], kind: Kind) -> List<InYear> {
  claim every year: Int {
    every class: SizeClass {
      total(result, year, class) * 1_000_000 == @taken(removals, year, kind).at(class)
    }
  }

  var dated = List<InYear>()
  for removal in removals {
    if removal.kind != kind or not is_subtracted(removal.at, @measured_at) { continue }
    dated.push(InYear { year: growth_year(@measured_at, removal.at), trees: removal.trees })
  }

  dated
}

fn trees_in_year(dated: [InYear], year: Int) -> Trees {
  claim every class: SizeClass { result.at(class) == total(dated, year, class) }

  by_class<Count>(class => dated.sum(each => if each.year == year {
    each.trees.at(class)
  } else {
    0
  }))
}

// The seedlings that were planted since the survey, in each growth year up to this one.
fn Baseline.planted_by_year(self, plantings: [Planted], this_year: Size) -> List<Count> {
  require plantings.all(planting => growth_year(@measured_at, planting.at) <= this_year)

  claim result.size == this_year + 1
  claim every year in 0..this_year + 1 { result[year] == @planted_in(plantings, year) }

  var totals = List<Count>.filled(this_year + 1, 0)
  for planting in plantings {
    if planting.at < @measured_at { continue }  // The survey counted these.
    totals[growth_year(@measured_at, planting.at)] += planting.seedlings
  }

  totals
}

// Trees grow after they're sold, so those that a class lacks were counted in a larger one. Any that
// are still lacking were smaller than they were sold as.
fn without_sold_earlier(stand: Stand, sold: Trees) -> Stand {
  claim exact(result) == exact(stand).less_sold_earlier(whole(sold))

  var left = stand, excess = i128(0)
  take_going_up(edit left, sold, edit excess)
  take_going_down(edit left, no_trees, edit excess)
  left
}

// For poles and sawlogs that were sold or felled since the survey. Trees grow between
// anniversaries, so those that a class lacks were counted in a smaller one. Any that are still
// lacking are in a larger class, where the survey or the projection put them.
fn without_taken_since(stand: Stand, taken: Trees) -> Stand {
  claim exact(result) == exact(stand).less_taken_since(whole(taken))

  var left = stand, excess = i128(0)
  take_going_down(edit left, taken, edit excess)
  take_going_up(edit left, no_trees, edit excess)
  left
}

// Felled saplings take no larger tree. They go first, so that the poles' excess isn't spent on
// saplings that are already down.
fn without_felled(stand: Stand, felled: Trees) -> Stand {
  claim exact(result) == exact(stand).less_felled(whole(felled))

  left = without(stand, Trees { ..no_trees, sapling: felled.sapling })
  without_taken_since(left, Trees { ..felled, sapling: 0 })
}

// These two take trees from each class in turn, and carry the excess on to the next.
fn take_going_down(edit stand: Stand, trees: Trees, edit excess: i128) {
  take_from(edit stand.large_sawlog, trees.large_sawlog, edit excess)
  take_from(edit stand.small_sawlog, trees.small_sawlog, edit excess)
  take_from(edit stand.large_pole, trees.large_pole, edit excess)
  take_from(edit stand.small_pole, trees.small_pole, edit excess)
  take_from(edit stand.sapling, trees.sapling, edit excess)
}

fn take_going_up(edit stand: Stand, trees: Trees, edit excess: i128) {
  take_from(edit stand.sapling, trees.sapling, edit excess)
  take_from(edit stand.small_pole, trees.small_pole, edit excess)
  take_from(edit stand.large_pole, trees.large_pole, edit excess)
  take_from(edit stand.small_sawlog, trees.small_sawlog, edit excess)
  take_from(edit stand.large_sawlog, trees.large_sawlog, edit excess)
}

// Takes `count` trees from a class, and the `excess` that other classes lacked. What this one lacks
// is the new excess. It's in millionths, of which a woodlot's records can have more than an Int.
fn take_from(edit standing: Millionths, count: Count, edit excess: i128) {
  wanted = excess + i128(count) * one_tree
  excess = max(wanted - standing, 0)
  standing = Int(max(standing - wanted, 0))
}

// Projects a stand year by year. Trunks are taken to be spread evenly through their class, so the
// share of survivors that moves up is a year's growth divided by the class's width.
import json { Json }
import ./model { aged, coming_of_age, exact, grown, no_seedling_is_doubled, planted }
import ./sample { WoodlotArea }
import ./sizes { ByClass, Count, Millionths, SizeClass, Stand, one_tree }

pub type Fraction = Decimal(3)
pub type Survival = Fraction where 0 <= it <= 1

// No more than the narrowest class is wide, so that no tree skips a class.
pub type CentimetresAYear = Decimal(2)
pub type Increment = CentimetresAYear where 0 <= it <= 5

pub type SaplingsPerHectare = Int where 0 <= it <= 10_000

pub const largest_planting = 1_000_000
pub type PlantingSize = Int where 1 <= it <= largest_planting

// What happens to one class in a year.
pub data Rate { growth_cm: Increment, survival: Survival }
pub Rate is Json

pub data Growth { rates: ByClass<Rate>, new_saplings: Millionths }

pub fn Growth.new(
  rates: ByClass<Rate>,
  per_hectare: SaplingsPerHectare,
  area: WoodlotArea,
) -> Growth {
  claim result.rates == rates
  claim result.new_saplings * 10_000 == per_hectare * area.units * 1_000_000

  // A unit of area is a ten-thousandth of a hectare, so 100 makes up the million.
  Growth { rates, new_saplings: per_hectare * area.units * 100 }
}

// Every share is rounded down, so the projection is never above its exact value.
fn share(trees: Millionths, part: Int, whole: Int) -> Millionths {
  require 0 <= part <= whole and whole > 0

  // With the most seedlings that an owner can record, the product is too large for an Int.
  Int(u64(trees) * u64(part) / u64(whole))
}

fn survivors(trees: Millionths, rate: Rate) -> Millionths {
  share(trees, rate.survival.units, 1000)
}

data Movement { stay: Millionths, move_up: Millionths }

fn Growth.movement(self, stand: Stand, class: SizeClass, next: SizeClass) -> Movement {
  rate = @rates.at(class)
  alive = survivors(stand.at(class), rate)
  width = (next.from_cm() - class.from_cm()) * 100
  Movement {
    stay: share(alive, width - rate.growth_cm.units, width),
    move_up: share(alive, rate.growth_cm.units, width),
  }
}

// Planted trees that aren't saplings yet, listed by how many anniversaries they've lived through.
// It's empty if none were planted.
pub type Seedlings = List<Millionths>

pub fn whole_seedlings(seedlings: [Millionths]) -> Count { seedlings.sum() / one_tree }

pub fn with_planted(take seedlings: Seedlings, count: Count) -> Seedlings {
  claim result == planted(old seedlings, count)

  if count == 0 { return seedlings }
  if seedlings.is_empty() { seedlings.push(0) }
  seedlings[0] += count * one_tree
  seedlings
}

// A sapling may be a pole next year, so seedlings wait until they could have grown through the
// whole class. Returns none if they never will.
fn Growth.years_as_seedlings(self) -> Int? {
  growth = @rates.sapling.growth_cm.units
  if growth == 0 { none } else { (SizeClass.small_pole.from_cm() * 100).ceil_div(growth) }
}

fn Growth.grown_seedlings(self, seedlings: [Millionths]) -> Millionths {
  claim result == coming_of_age(seedlings, self)

  if seedlings.is_empty() { return 0 }  // This spares most woodlots a slow division.
  years = @years_as_seedlings() else return 0
  if seedlings.size < years { 0 } else { survivors(seedlings[years - 1], @rates.sapling) }
}

// The seedlings a year later, without those that `next_year` makes saplings.
pub fn Growth.older(self, seedlings: [Millionths]) -> Seedlings {
  claim result == aged(seedlings, self)

  if seedlings.is_empty() { return [] }
  young = if @years_as_seedlings() is some(years) {
    seedlings.first_items(years - 1)
  } else {
    seedlings
  }

  var older = young.map(trees => survivors(trees, @rates.sapling))
  older.insert(0, 0)
  older
}

pub fn Growth.next_year(self, stand: Stand, seedlings: [Millionths]) -> Stand {
  claim exact(result) == grown(exact(stand), seedlings, self)

  // No tree is invented, and no seedling is counted both as that and as a sapling.
  claim exact(result).total() + aged(seedlings, self).sum()
    <= exact(stand).total() + seedlings.sum() + @new_saplings

  proof no_seedling_is_doubled(seedlings, self)
  saplings = @movement(stand, :sapling, :small_pole)
  small_poles = @movement(stand, :small_pole, :large_pole)
  large_poles = @movement(stand, :large_pole, :small_sawlog)
  small_sawlogs = @movement(stand, :small_sawlog, :large_sawlog)
  Stand {
    sapling: saplings.stay + @new_saplings + @grown_seedlings(seedlings),
    small_pole: small_poles.stay + saplings.move_up,
    large_pole: large_poles.stay + small_poles.move_up,
    small_sawlog: small_sawlogs.stay + large_poles.move_up,
    large_sawlog: survivors(stand.large_sawlog, @rates.large_sawlog) + small_sawlogs.move_up,
  }
}

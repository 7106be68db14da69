// Projects a stand year by year. Trunks are taken to be spread evenly through their class, so the
// share of survivors that moves up is a year's growth divided by the class's width.
import json { Json }
import ./model { exact, grown }
import ./sample { WoodlotArea }
import ./sizes { ByClass, Millionths, SizeClass, Stand }

pub type Fraction = Decimal(3)
pub type Survival = Fraction where 0 <= it <= 1

// No more than the narrowest class is wide, so that no tree skips a class.
pub type CentimetresAYear = Decimal(2)
pub type Increment = CentimetresAYear where 0 <= it <= 5

pub type SaplingsPerHectare = Int where 0 <= it <= 10_000

// What happens to one class in a year.
pub data Rate { growth_cm: Increment, survival: Survival }
pub Rate is Json

pub data Growth { rates: ByClass<Rate>, new_saplings: Millionths }

pub fn Growth.new(
  rates: ByClass<Rate>,
  per_hectare: SaplingsPerHectare,
  area: WoodlotArea,
) -> Growth {
  claim result.rates == rates
  claim result.new_saplings * 10_000 == per_hectare * area.units * 1_000_000

  // A unit of area is a ten-thousandth of a hectare, so 100 makes up the million.
  Growth { rates, new_saplings: per_hectare * area.units * 100 }
}

// Every share is rounded down, so the projection is never above its exact value.
fn share(trees: Millionths, part: Int, whole: Int) -> Millionths {
  require 0 <= part <= whole and whole > 0

  trees * part / whole
}

fn survivors(trees: Millionths, rate: Rate) -> Millionths {
  share(trees, rate.survival.units, 1000)
}

data Movement { stay: Millionths, move_up: Millionths }

fn Growth.movement(self, stand: Stand, class: SizeClass, next: SizeClass) -> Movement {
  rate = @rates.at(class)
  alive = survivors(stand.at(class), rate)
  width = (next.from_cm() - class.from_cm()) * 100
  Movement {
    stay: share(alive, width - rate.growth_cm.units, width),
    move_up: share(alive, rate.growth_cm.units, width),
  }
}

pub fn Growth.next_year(self, stand: Stand) -> Stand {
  claim exact(result) == grown(exact(stand), self)

  // No tree is invented.
  claim exact(result).total() <= exact(stand).total() + @new_saplings

  saplings = @movement(stand, :sapling, :small_pole)
  small_poles = @movement(stand, :small_pole, :large_pole)
  large_poles = @movement(stand, :large_pole, :small_sawlog)
  small_sawlogs = @movement(stand, :small_sawlog, :large_sawlog)
  Stand {
    sapling: saplings.stay + @new_saplings,
    small_pole: small_poles.stay + saplings.move_up,
    large_pole: large_poles.stay + small_poles.move_up,
    small_sawlog: small_sawlogs.stay + large_poles.move_up,
    large_sawlog: survivors(stand.large_sawlog, @rates.large_sawlog) + small_sawlogs.move_up,
  }
}

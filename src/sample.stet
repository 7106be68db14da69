// Scales the trunks that were measured in sample plots up to the whole woodlot.
import json { Json }
import ./sizes { Diameter, Millionths, SizeClass, Stand, by_class, class_of, one_tree }

pub type Hectares = Decimal(4)  // So a unit is one square metre.
pub type WoodlotArea = Hectares where 0 < it <= 1_000

pub type SquareMetres = Decimal(2)
pub type PlotArea = SquareMetres where 1 <= it <= 10_000_000

// An empty plot is evidence too, and lowers the estimate.
pub data Plot { area_m2: PlotArea, diameters_cm: List<Diameter> }
  where diameters_cm.size <= area_m2.units / 10, "can't have over 10 trunks to a square metre"

pub Plot is Json

pub type Plots = List<Plot> where it.size >= 1, "needs at least one plot"

pub data Sample { area_ha: WoodlotArea, plots: Plots }

// Both areas are in hundredths of a square metre.
fn Sample.woodlot_area(self) -> Int { @area_ha.units * 100 }
fn Sample.sampled_area(self) -> Int { @plots.sum(plot => plot.area_m2.units) }

pub fn Sample.fits_woodlot(self) -> Bool {
  claim result == (@plots.sum(plot => plot.area_m2.units) <= @area_ha.units * 100)

  @sampled_area() <= @woodlot_area()
}

// Whether the woodlot has as many trees to the square metre as all of the plots together, in every
// class, rounded down to a millionth of a tree.
pub spec fn Sample.scales_to(self, stand: Stand) -> Bool {
  sampled = @plots.sum(plot => plot.area_m2.units)
  every class: SizeClass {
    trunks = @plots.sum(plot => plot.diameters_cm.count(diameter => class_of(diameter) == class))
    scaled = trunks * 1_000_000 * @area_ha.units * 100
    stand.at(class) * sampled <= scaled < (stand.at(class) + 1) * sampled
  }
}

// Pools the plots, so that each counts by its area, and rounds down.
pub fn Sample.stand(self) -> Stand {
  claim @scales_to(result)

  // A class in which no plot had a trunk gets no trees, so none can be sold from it.
  claim every class: SizeClass {
    if @plots.all(plot => plot.diameters_cm.all(diameter => class_of(diameter) != class)) {
      result.at(class) == 0
    }
  }

  by_class<Millionths>(class => {
    trunks = @plots.sum(plot => plot.diameters_cm.count(diameter => class_of(diameter) == class))
    Int(i128(trunks) * one_tree * @woodlot_area() / @sampled_area())
  })
}

// A sample with its stand, which can be counted before the change that saves them both.
pub type Scaled { pub readonly sample: Sample, pub readonly stand: Stand }
  claim @sample.scales_to(@stand)

pub fn Scaled.new(take sample: Sample) -> Scaled { Scaled { stand: sample.stand(), sample } }

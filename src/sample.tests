import ./examples { stand_of, trees }
import ./sizes { whole_trees }

test "plots are pooled by area, and an empty one counts" {
  plots: List<Plot> = [
    Plot { area_m2: 100, diameters_cm: [31, 4, 12, 9.9] },
    Plot { area_m2: 300, diameters_cm: [20] },
    Plot { area_m2: 100, diameters_cm: [] },
  ]
  expect Sample { area_ha: 2, plots }.stand() == stand_of([80, 40, 0, 40, 40])
}

test "an estimate is rounded down" {
  stand = Sample { area_ha: 0.02, plots: [Plot { area_m2: 30, diameters_cm: [12] }] }.stand()
  expect stand.small_pole == 6_666_666
  expect whole_trees(stand) == trees([0, 6, 0, 0, 0])
}

test "plots may cover the woodlot, but no more" {
  plot = Plot { area_m2: 100, diameters_cm: [12] }
  expect Sample { area_ha: 0.02, plots: [plot, plot] }.fits_woodlot()
  expect not Sample { area_ha: 0.0199, plots: [plot, plot] }.fits_woodlot()
}

test "a count of the whole woodlot has each trunk once" (diameters_cm: List<Diameter>) {
  stand = Sample { area_ha: 1, plots: [Plot { area_m2: 10_000, diameters_cm }] }.stand()
  expect sizes.SizeClass.all.sum(class => stand.at(class)) == diameters_cm.size * one_tree
}

type Trunks = List<Diameter> where it.size <= 10
data DrawnPlot { extra_m2: u8, diameters_cm: Trunks }

test "a woodlot is as dense as its plots together" (
  first: DrawnPlot,
  others: List<DrawnPlot>,
  unsampled_m2: u16,
) {
  var plots = List<Plot>(), sampled_m2 = 0, trunks = [0; 5]
  for drawn in [first] + others {
    area_m2 = Int(drawn.extra_m2) + 1
    plots.push(Plot {
      area_m2: SquareMetres.units(area_m2 * 100),
      diameters_cm: drawn.diameters_cm,
    })

    sampled_m2 += area_m2
    for diameter in drawn.diameters_cm {
      trunks[[100, 150, 200, 300].count(from_mm => diameter.units >= from_mm)] += 1
    }
  }

  woodlot_m2 = sampled_m2 + Int(unsampled_m2)
  sample = Sample { area_ha: Hectares.units(woodlot_m2), plots }
  expect sample.fits_woodlot()
  for i, class in SizeClass.all {
    expect sample.stand().at(class) == trunks[i] * woodlot_m2 * 1_000_000 / sampled_m2
  }
}

test "the densest survey of the largest woodlot doesn't overflow" {
  plots = List.filled(1_000, Plot { area_m2: 1, diameters_cm: List<Diameter>.filled(10, 30) })
  expect Sample { area_ha: 1_000, plots }.stand() == stand_of([0, 0, 0, 0, 100_000_000])
}

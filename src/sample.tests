import ./examples { stand_of, trees }
import ./sizes { whole_trees }

test "plots are pooled by area, and an empty one counts" {
  plots: List<Plot> = [
    Plot { area_m2: 100, diameters_cm: [31, 4, 12, 9.9] },
    Plot { area_m2: 300, diameters_cm: [20] },
    Plot { area_m2: 100, diameters_cm: [] },
  ]
  expect Sample { area_ha: 2, plots }.stand() == stand_of([80, 40, 0, 40, 40])
}

test "an estimate is rounded down" {
  stand = Sample { area_ha: 0.02, plots: [Plot { area_m2: 30, diameters_cm: [12] }] }.stand()
  expect stand.small_pole == 6_666_666
  expect whole_trees(stand) == trees([0, 6, 0, 0, 0])
}

test "plots may cover the woodlot, but no more" {
  plot = Plot { area_m2: 100, diameters_cm: [12] }
  expect Sample { area_ha: 0.02, plots: [plot, plot] }.fits_woodlot()
  expect not Sample { area_ha: 0.0199, plots: [plot, plot] }.fits_woodlot()
}

test "a count of the whole woodlot has each trunk once" (diameters_cm: List<Diameter>) {
  stand = Sample { area_ha: 1, plots: [Plot { area_m2: 10_000, diameters_cm }] }.stand()
  expect sizes.SizeClass.all.sum(class => stand.at(class)) == diameters_cm.size * one_tree
}

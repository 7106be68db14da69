// The projection as claims speak of it, in numbers that can't overflow. None of this runs.
import ./growth { Growth, Rate }
import ./sizes { Stand }

// Millionths of a tree in each class.
pub spec data Exact {
  sapling: Int,
  small_pole: Int,
  large_pole: Int,
  small_sawlog: Int,
  large_sawlog: Int,
}

pub spec fn exact(stand: Stand) -> Exact {
  Exact {
    sapling: stand.sapling,
    small_pole: stand.small_pole,
    large_pole: stand.large_pole,
    small_sawlog: stand.small_sawlog,
    large_sawlog: stand.large_sawlog,
  }
}

pub spec fn Exact.total(self) -> Int {
  @sapling + @small_pole + @large_pole + @small_sawlog + @large_sawlog
}

spec fn alive(trees: Int, rate: Rate) -> Int { trees * rate.survival.units / 1000 }

// A class's width is in hundredths of a centimetre.
spec fn staying(trees: Int, rate: Rate, width: Int) -> Int {
  alive(trees, rate) * (width - rate.growth_cm.units) / width
}

spec fn leaving(trees: Int, rate: Rate, width: Int) -> Int {
  alive(trees, rate) * rate.growth_cm.units / width
}

pub spec fn grown(now: Exact, growth: Growth) -> Exact {
  rates = growth.rates
  Exact {
    sapling: staying(now.sapling, rates.sapling, 1000) + growth.new_saplings,
    small_pole: staying(now.small_pole, rates.small_pole, 500)
      + leaving(now.sapling, rates.sapling, 1000),
    large_pole: staying(now.large_pole, rates.large_pole, 500)
      + leaving(now.small_pole, rates.small_pole, 500),
    small_sawlog: staying(now.small_sawlog, rates.small_sawlog, 1000)
      + leaving(now.large_pole, rates.large_pole, 500),
    large_sawlog: alive(now.large_sawlog, rates.large_sawlog)
      + leaving(now.small_sawlog, rates.small_sawlog, 1000),
  }
}

// A slow, plain woodlot for history.tests, written from SPEC.md, NOTES.md and README.md. It uses
// none of the server's code, so that one slip can't change both.
import time { Date }

// From saplings to large sawlogs.
pub type Counts = [Int; 5]

pub const class_names: List<Text> = [
  "sapling", "small_pole", "large_pole", "small_sawlog", "large_sawlog",
]

const million = 1_000_000

pub data Plot { square_metres: Int, diameters_cm: List<Int> }

pub data Survey {
  id: Text,
  at: Moment,
  square_metres: Int,
  plots: List<Plot>,
  growth_mm: Counts,
  survival_percent: Counts,
  saplings_per_ha: Int,
}

// A sale or a felling. `at` is when the trees were sold, if they were. They stand until
// `felled_at`.
pub data Removal { id: Text, at: Moment, trees: Counts, is_sale: Bool, felled_at: Moment? }

pub data Planting { id: Text, at: Moment, seedlings: Int }

// The records are in the order that they were entered.
pub data Woodlot {
  reserve: Counts,
  years: Int,
  max_survey_years: Int? = none,
  surveys: List<Survey> = [],
  removals: List<Removal> = [],
  plantings: List<Planting> = [],
}

// A woodlot in one growth year. The stand is in millionths of a tree, and so are the seedlings,
// which are kept by the number of the year that they were planted in.
pub data Year {
  survey: Survey,
  number: Int,
  stand: Counts,
  seedlings: Map<Int, Int> = Map(),
  reserve: Counts,
  planned_years: Int,
}

pub data Reason { code: Text, class: Text, year_from: Date, trees: Int }

pub fn counts(of: fn(Int) -> Int) -> Counts { [of(0), of(1), of(2), of(3), of(4)] }

pub fn midnight(day: Date) -> Moment { day.start_of_day() - 3h }

pub fn Woodlot.newest_survey(self) -> Survey? { @surveys.sorted_by(survey => survey.at).pop() }

pub fn Woodlot.sold_standing(self) -> Counts {
  counts(i => @removals.filter(sale => sale.felled_at is none).sum(sale => sale.trees[i]))
}

pub fn Woodlot.survey_due(self) -> Date? {
  (try @newest_survey()).anniversary(try @max_survey_years)
}

pub fn Woodlot.is_too_old(self, moment: Moment) -> Bool {
  @survey_due() is some(due) and moment >= midnight(due)
}

pub fn Woodlot.first_possible_day(self, cut: Counts, now: Moment) -> Date? {
  day = try @year_at(now)?.first_possible_day(cut)
  if @is_too_old(midnight(day)) { none } else { day }
}

// Lives through all that has happened since the newest survey, in order.
pub fn Woodlot.year_at(self, now: Moment) -> Year? {
  survey = try @newest_survey()
  var year = Year {
    survey,
    number: 0,
    stand: survey.found(),
    reserve: @reserve,
    planned_years: @years,
  }

  for sale in @removals {
    was_counted = if sale.felled_at is some(cut_at) { cut_at >= survey.at } else { true }
    if sale.at < survey.at and was_counted { year = year.without(sale.trees, steps: [1, -1]) }
  }

  loop {
    for planting in @plantings {
      if year.includes(planting.at) { year = year.with_planting(planting.seedlings) }
    }

    records = @removals.filter(each => year.includes(each.at))
    for sale in records.filter(each => each.is_sale) {
      year = year.without(sale.trees, steps: [-1, 1])
    }

    felled = records.filter(each => not each.is_sale).map(each => each.trees)
    for trees in felled { year = year.without([trees[0], 0, 0, 0, 0], steps: [-1]) }
    for trees in felled {
      year = year.without([0, trees[1], trees[2], trees[3], trees[4]], steps: [-1, 1])
    }

    if now < midnight(year.next().first_day()) { return year }
    year = year.next()
  }
}

// The first year begins at the instant of the survey.
fn Year.includes(self, moment: Moment) -> Bool {
  max(@survey.at, midnight(@first_day())) <= moment < midnight(@next().first_day())
}

fn Survey.found(self) -> Counts {
  var trunks = [0; 5]
  for plot in @plots {
    for cm in plot.diameters_cm { trunks[[10, 15, 20, 30].count(from => cm >= from)] += 1 }
  }

  sampled = @plots.sum(plot => plot.square_metres)
  counts(i => trunks[i] * million * @square_metres / sampled)
}

fn Survey.anniversary(self, number: Int) -> Date {
  Date { year, month, day } = time.date(@at + 3h)
  Date.of(year + number, month, day) else Date.of(year + number, 2, 28) else panic("no such year")
}

pub fn Year.first_day(self) -> Date { @survey.anniversary(@number) }

pub fn Year.standing(self) -> Counts { counts(i => @stand[i] / million) }

pub fn Year.whole_seedlings(self) -> Int { @seedlings.values().sum() / million }

pub fn Year.with_planting(self, count: Int) -> Year {
  var year = copy self
  year.seedlings.get_or_insert(@number, 0) += count * million
  year
}

pub fn Year.next(self) -> Year {
  var stand = [@survey.saplings_per_ha * million * @survey.square_metres / 10_000, 0, 0, 0, 0]
  for i, width_mm in [100, 50, 50, 100] {
    alive = @stand[i] * @survey.survival_percent[i] / 100
    stand[i] += alive * (width_mm - @survey.growth_mm[i]) / width_mm
    stand[i + 1] += alive * @survey.growth_mm[i] / width_mm
  }

  stand[4] += @stand[4] * @survey.survival_percent[4] / 100
  var seedlings = Map<Int, Int>()
  for planted_in, trees in @seedlings {
    alive = trees * @survey.survival_percent[0] / 100
    grown_mm = (@number + 1 - planted_in) * @survey.growth_mm[0]
    if grown_mm >= 100 { stand[0] += alive } else { seedlings[planted_in] = alive }
  }

  Year { ..self, number: @number + 1, stand, seedlings }
}

// Each tree comes from its own class, or else from the nearest one that has any. Each of `steps` is
// a side to look on, in turn: 1 for the larger classes, and -1 for the smaller.
fn Year.without(self, trees: Counts, steps: [Int]) -> Year {
  var stand = @stand
  for class in 0..5 {
    var wanted = trees[class] * million
    for step in steps {
      var source = class
      while 0 <= source < 5 {
        found = min(wanted, stand[source])
        stand[source] -= found
        wanted -= found
        source += step
      }
    }
  }

  Year { ..self, stand }
}

fn Year.short_of(self, needed: Counts, code: Str) -> Reason? {
  for i, standing in @stand {
    seedlings = if i == 0 and code == "below_reserve" { @seedlings.values().sum() } else { 0 }
    trees = (standing + seedlings) / million
    if trees < needed[i] {
      return Reason { code, class: class_names[i], year_from: @first_day(), trees }
    }
  }

  none
}

pub fn Year.reason_against(self, cut: Counts) -> Reason? {
  if @short_of(cut, "too_few_trees") is some(reason) { return reason }
  var year = @without(cut, steps: [-1])
  for _ in 0..=@planned_years {
    if year.short_of(@reserve, "below_reserve") is some(reason) { return reason }
    year = year.next()
  }

  none
}

// To try each number in turn would be too slow, so this only checks an answer.
pub fn Year.is_fewest_needed(self, needed: Int?, cut: Counts) -> Bool {
  count = needed else return @with_planting(million).reason_against(cut) is not none
  0 <= count <= million
    and @with_planting(count).reason_against(cut) is none
    and (count == 0 or @with_planting(count - 1).reason_against(cut) is not none)
}

fn Year.first_possible_day(self, cut: Counts) -> Date? {
  var year = copy self
  for _ in 0..=50 {
    if year.reason_against(cut) is none { return year.first_day() }
    year = year.next()
  }

  none
}

// Adds trees of one class to a sale, one at a time, for as long as it's allowed.
pub fn Year.topped_up(self, cut: Counts, class: Int) -> Counts {
  var more = cut
  more[class] += 1
  while @reason_against(more) is none { more[class] += 1 }
  more[class] -= 1
  more
}

pub fn Year.allowance(self) -> Counts {
  var cut = [0; 5]
  for class in reverse 1..5 { cut = @topped_up(cut, class) }
  cut
}

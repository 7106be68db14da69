// What the stored rows say about a woodlot, as claims speak of it. None of this runs.
import time { Date }
import server/private_rows { Private }
import ./calendar { anniversaries, date_in_tanzania, is_anniversary }
import ./estimate { may_take_last, Baseline, Removed, Planted }
import ./growth { Growth }
import ./harvest { Reserve }
import ./model { Exact, may_sell, planted, whole }
import ./sizes { Trees }
import ./state { Removal, Planting, RecordKey, State, Survey, WoodlotKey }

pub spec fn opened<T>(stored: Private<T>) -> T {
  stored.read(private_rows.read_as(stored.owner)) else never
}

pub spec fn is_of(key: RecordKey, lot: WoodlotKey) -> Bool { key.0 == lot.0 and key.1 == lot.1 }

// The last measured of the woodlot's surveys, and of those the last entered, since ids rise.
pub spec fn is_newest_survey(state: State, lot: WoodlotKey, key: RecordKey) -> Bool {
  is_of(key, lot) and state.surveys.row(key) is not none and every other: RecordKey {
    if is_of(other, lot) and state.surveys.row(other) is not none {
      other.2 < key.2 or (other.2 == key.2 and other.3 <= key.3)
    }
  }
}

pub spec fn newest_survey_of(state: State, lot: WoodlotKey) -> RecordKey? {
  opaque

  claim if result is some(key) { is_newest_survey(state, lot, key) }
  claim every key: RecordKey {
    if is_newest_survey(state, lot, key) { result == some(key) }
  }

  state.surveys.entries()
    .first_where(((key, _)) => is_newest_survey(state, lot, key))
    .map(row => row.0)
}

// All of the woodlot's fellings and sales, each once, and no other woodlot's.
pub spec fn removals_of(state: State, lot: WoodlotKey) -> [Removed] {
  removed_in(state.removals.entries(), lot)
}

spec fn removed_of(key: RecordKey, stored: Private<Removal>) -> Removed {
  removal = opened(stored)
  Removed {
    at: key.2,
    trees: removal.trees,
    kind: removal.kind(),
    cut_at: removal.felled_at(key.2),
  }
}

spec fn removed_in(rows: [(RecordKey, Private<Removal>)], lot: WoodlotKey) -> [Removed] {
  own = rows.filter(((key, _)) => is_of(key, lot))
  own.map(((key, stored)) => removed_of(key, stored))
}

pub spec fn plantings_of(state: State, lot: WoodlotKey) -> [Planted] {
  planted_in(state.plantings.entries(), lot)
}

spec fn planted_of(key: RecordKey, stored: Private<Planting>) -> Planted {
  Planted { at: key.2, seedlings: opened(stored).seedlings }
}

spec fn planted_in(rows: [(RecordKey, Private<Planting>)], lot: WoodlotKey) -> [Planted] {
  own = rows.filter(((key, _)) => is_of(key, lot))
  own.map(((key, stored)) => planted_of(key, stored))
}

pub spec fn baseline_of(survey: Survey, measured_at: Moment) -> Baseline {
  new_saplings = survey.new_saplings_per_ha * survey.sample.area_ha.units * 100
  Baseline {
    measured_at,
    stand: survey.stand,
    growth: Growth { rates: survey.rates, new_saplings },
  }
}

// A woodlot at one moment.
pub spec data Position {
  survey_id: Text,
  measured_at: Moment,
  growth_year: Int,
  max_survey_years: Int?,
  standing: Exact,
  seedlings: [Int],
  growth: Growth,
  reserve: Reserve,
}

// From the woodlot's newest survey, all of its removals and plantings, and its owner's present
// reserve and limit. It's none if there's no such woodlot, it has no survey, or the clock is too
// far behind its records.
pub spec fn position_of(state: State, lot: WoodlotKey, now: Moment) -> Position? {
  woodlot = opened(try state.woodlots.row(lot))
  key = try newest_survey_of(state, lot)
  (_, _, measured_at, survey_id) = key
  baseline = baseline_of(opened(try state.surveys.row(key)), measured_at)
  if measured_at > now + 24h
      or not baseline.has_reached(removals_of(state, lot), plantings_of(state, lot), now) {
    return none
  }

  Position {
    survey_id,
    measured_at,
    growth_year: anniversaries(measured_at, now),
    max_survey_years: woodlot.max_survey_years,
    standing: baseline.standing(removals_of(state, lot), plantings_of(state, lot), now),
    seedlings: baseline.seedlings(plantings_of(state, lot), now),
    growth: baseline.growth,
    reserve: woodlot.reserve,
  }
}

pub spec fn Position.is_too_old(self) -> Bool {
  @max_survey_years is some(limit) and @growth_year >= limit
}

pub spec fn Position.allows(self, cut: Trees) -> Bool {
  not @is_too_old() and may_sell(@standing, @seedlings, @growth, @reserve, cut)
}

pub spec fn Position.less(self, cut: Trees) -> Position {
  Position { ..self, standing: @standing.minus(whole(cut)) }
}

pub spec fn Position.less_felled(self, felled: Trees) -> Position {
  Position { ..self, standing: @standing.less_felled(whole(felled)) }
}

pub spec fn Position.with_planted(self, count: Int) -> Position {
  Position { ..self, seedlings: planted(@seedlings, count) }
}

// Whether the woodlot could spare these trees before a change, and has just those fewer after it.
pub spec fn is_sound_sale(
  before: State,
  after: State,
  lot: WoodlotKey,
  now: Moment,
  cut: Trees,
) -> Bool {
  opaque

  position_of(before, lot, now) is some(position)
    and position.allows(cut)
    and position_of(after, lot, now) == some(position.less(cut))
}

// Whether that's so of each sale that a change adds, and its trees are left standing. A record
// that's already stored may only be marked cut.
pub spec fn sales_are_sound(before: State, after: State, now: Moment) -> Bool {
  every key: RecordKey {
    if after.removals.row(key) is some(stored)
        and not identical(before.removals.row(key), some(stored)) {
      record = opened(stored)
      if before.removals.row(key) is some(was) {
        is_marked_cut(opened(was), record, key.2)
      } else if record.is_sale {
        record.cut is :not_yet and is_sound_sale(before, after, (key.0, key.1), now, record.trees)
      } else {
        true
      }
    }
  }
}

pub spec fn is_marked_cut(was: Removal, sale: Removal, sold_at: Moment) -> Bool {
  was.is_sale
    and sale.is_sale
    and sale.trees == was.trees
    and sale.note == was.note
    and sale.cut is :at(felled_at)
    and felled_at >= sold_at
}

// Whether each survey that a change adds or alters is stored with the stand that its plots give.
pub spec fn surveys_are_scaled(before: State, after: State) -> Bool {
  every key: RecordKey {
    if after.surveys.row(key) is some(stored)
        and not identical(before.surveys.row(key), some(stored)) {
      opened(stored).sample.scales_to(opened(stored).stand)
    }
  }
}

pub proof fn removal_this_year_is_counted(
  before: State,
  after: State,
  key: RecordKey,
  now: Moment,
) {
  require identical(after.woodlots, before.woodlots) and identical(after.surveys, before.surveys)
  require identical(after.plantings, before.plantings)
  require after.removals.differs_only_at(before.removals, key) and before.removals.row(key) is none

  claim if position_of(before, (key.0, key.1), now) is some(position)
      and after.removals.row(key) is some(stored)
      and key.2 >= position.measured_at
      and anniversaries(position.measured_at, key.2) == position.growth_year
      and may_take_last(position.standing, opened(stored).trees, opened(stored).kind()) {
    position_of(after, (key.0, key.1), now) == some(position.less_felled(opened(stored).trees))
  }

  lot = (key.0, key.1)
  stored = after.removals.row(key) else return
  removed = removed_of(key, stored)
  at = after.removals.entries().find_where(row => row.0 == key) else return
  first = after.removals.entries()[..at]
  rest = after.removals.entries()[at + 1..]
  prove identical(before.removals.entries(), first + rest)
  prove removals_of(after, lot) == removed_in(first, lot) + [removed] + removed_in(rest, lot)
  prove removals_of(before, lot) == removed_in(first, lot) + removed_in(rest, lot)
  survey_key = newest_survey_of(before, lot) else return
  prove newest_survey_of(after, lot) == some(survey_key)
  survey = before.surveys.row(survey_key) else return
  baseline = baseline_of(opened(survey), survey_key.2)
  if key.2 >= survey_key.2
      and anniversaries(survey_key.2, key.2) == anniversaries(survey_key.2, now)
      and may_take_last(
        baseline.standing(removals_of(before, lot), plantings_of(before, lot), now),
        removed.trees,
        removed.kind,
      ) {
    estimate.removal_this_year_is_taken_once(
      baseline,
      removed_in(first, lot),
      removed,
      removed_in(rest, lot),
      plantings_of(before, lot),
      now,
    )
  }
}

pub proof fn planting_this_year_is_counted(
  before: State,
  after: State,
  key: RecordKey,
  now: Moment,
) {
  require identical(after.woodlots, before.woodlots) and identical(after.surveys, before.surveys)
  require identical(after.removals, before.removals)
  require after.plantings.differs_only_at(before.plantings, key)
    and before.plantings.row(key) is none

  claim if position_of(before, (key.0, key.1), now) is some(position)
      and after.plantings.row(key) is some(stored)
      and key.2 >= position.measured_at
      and anniversaries(position.measured_at, key.2) == position.growth_year {
    position_of(after, (key.0, key.1), now) == some(position.with_planted(opened(stored).seedlings))
  }

  lot = (key.0, key.1)
  stored = after.plantings.row(key) else return
  planting = planted_of(key, stored)
  at = after.plantings.entries().find_where(row => row.0 == key) else return
  first = after.plantings.entries()[..at]
  rest = after.plantings.entries()[at + 1..]
  prove identical(before.plantings.entries(), first + rest)
  prove plantings_of(after, lot) == planted_in(first, lot) + [planting] + planted_in(rest, lot)
  prove plantings_of(before, lot) == planted_in(first, lot) + planted_in(rest, lot)
  survey_key = newest_survey_of(before, lot) else return
  prove newest_survey_of(after, lot) == some(survey_key)
  survey = before.surveys.row(survey_key) else return
  baseline = baseline_of(opened(survey), survey_key.2)
  if key.2 >= survey_key.2
      and anniversaries(survey_key.2, key.2) == anniversaries(survey_key.2, now) {
    estimate.planting_this_year_is_added_once(
      baseline,
      removals_of(before, lot),
      planted_in(first, lot),
      planting,
      planted_in(rest, lot),
      now,
    )
  }
}

// While a woodlot has an estimate, none of its records is dated in a later growth year.
pub proof fn no_record_is_ahead(state: State, lot: WoodlotKey, now: Moment, key: RecordKey) {
  require is_of(key, lot)
  require state.removals.row(key) is not none or state.plantings.row(key) is not none

  claim if position_of(state, lot, now) is some(position) {
    anniversaries(position.measured_at, key.2) <= position.growth_year
  }

  if state.removals.row(key) is some(stored) {
    prove removals_of(state, lot).has(removed_of(key, stored))
  } else if state.plantings.row(key) is some(stored) {
    prove plantings_of(state, lot).has(planted_of(key, stored))
  }
}

// While the rows stay as they are, a woodlot only grows as it was projected to, whatever their
// dates. So no removal that's already recorded takes its trees later on.
pub proof fn only_growth_follows(state: State, lot: WoodlotKey, now: Moment, later: Moment) {
  require now <= later

  claim if position_of(state, lot, now) is some(position) {
    growth_year = anniversaries(position.measured_at, later)
    wait = growth_year - position.growth_year
    standing = model.after(position.standing, position.seedlings, position.growth, wait)
    seedlings = model.aged_by(position.seedlings, position.growth, wait)
    position_of(state, lot, later)
      == some(Position { ..position, growth_year, standing, seedlings })
  }

  key = newest_survey_of(state, lot) else return
  survey = state.surveys.row(key) else return
  baseline = baseline_of(opened(survey), key.2)
  if not baseline.has_reached(removals_of(state, lot), plantings_of(state, lot), now) { return }
  estimate.waiting_follows_the_projection(
    baseline,
    removals_of(state, lot),
    plantings_of(state, lot),
    now,
    later,
  )
}

// If nothing is recorded after a sale, the owner has the whole reserve on every day that she
// planned for.
pub proof fn sale_keeps_the_reserve(
  before: State,
  after: State,
  lot: WoodlotKey,
  now: Moment,
  cut: Trees,
  later: Moment,
) {
  require is_sound_sale(before, after, lot, now, cut) and now <= later

  claim position_of(before, lot, now) is some(sold)
    and position_of(after, lot, later) is some(then)
    and if then.growth_year <= sold.growth_year + sold.reserve.years {
      then.standing.with_seedlings(then.seedlings).covers(whole(sold.reserve.trees))
    }

  prove position_of(before, lot, now) is some(sold)
    and sold.allows(cut)
    and position_of(after, lot, now) == some(sold.less(cut))

  only_growth_follows(after, lot, now, later)
  calendar.years_go_forward(position_of(before, lot, now)?.measured_at else now, now, later)
}

// No change adds a sale from the start of the day on which the newest survey reaches its owner's
// limit. This goes by the stored rows and the calendar alone.
pub proof fn no_sale_on_an_old_survey(
  before: State,
  after: State,
  now: Moment,
  sale: RecordKey,
  survey: RecordKey,
  due: Date,
) {
  require sales_are_sound(before, after, now)
  require before.removals.row(sale) is none
  require after.removals.row(sale) is some(stored) and opened(stored).is_sale
  require is_newest_survey(before, (sale.0, sale.1), survey)

  claim if before.woodlots.row((sale.0, sale.1)) is some(woodlot)
      and opened(woodlot).max_survey_years is some(limit)
      and is_anniversary(due, survey.2, limit) {
    date_in_tanzania(now) < due
  }
}

// What the stored rows say about a woodlot, as claims speak of it. None of this runs.
import server/private_rows { Private }
import ./calendar { anniversaries }
import ./estimate { Baseline, Felled }
import ./growth { Growth }
import ./harvest { Reserve }
import ./model { Exact }
import ./state { RecordKey, State, Survey, WoodlotKey }

pub spec fn opened<T>(stored: Private<T>) -> T {
  stored.read(private_rows.read_as(stored.owner)) else never
}

pub spec fn is_of(key: RecordKey, lot: WoodlotKey) -> Bool { key.0 == lot.0 and key.1 == lot.1 }

// The last measured of the woodlot's surveys, and of those the last entered, since ids rise.
pub spec fn is_newest_survey(state: State, lot: WoodlotKey, key: RecordKey) -> Bool {
  is_of(key, lot) and state.surveys.row(key) is not none and every other: RecordKey {
    if is_of(other, lot) and state.surveys.row(other) is not none {
      other.2 < key.2 or (other.2 == key.2 and other.3 <= key.3)
    }
  }
}

pub spec fn newest_survey_of(state: State, lot: WoodlotKey) -> RecordKey? {
  opaque

  claim if result is some(key) { is_newest_survey(state, lot, key) }
  claim every key: RecordKey {
    if is_newest_survey(state, lot, key) { result == some(key) }
  }

  state.surveys.entries()
    .first_where(((key, _)) => is_newest_survey(state, lot, key))
    .map(row => row.0)
}

// All of the woodlot's fellings and sales, each once, and no other woodlot's.
pub spec fn fellings_of(state: State, lot: WoodlotKey) -> [Felled] {
  rows = state.fellings.entries().filter(((key, _)) => is_of(key, lot))
  rows.map(((key, stored)) => Felled { at: key.2, trees: opened(stored).trees })
}

pub spec fn baseline_of(survey: Survey, measured_at: Moment) -> Baseline {
  new_saplings = survey.new_saplings_per_ha * survey.sample.area_ha.units * 100
  Baseline {
    measured_at,
    stand: survey.stand,
    growth: Growth { rates: survey.rates, new_saplings },
  }
}

// A woodlot at one moment.
pub spec data Position {
  survey_id: Text,
  measured_at: Moment,
  growth_year: Int,
  standing: Exact,
  growth: Growth,
  reserve: Reserve,
}

// From the woodlot's newest survey, all of its fellings and its owner's present reserve. It's none
// if there's no such woodlot, or it has no survey.
pub spec fn position_of(state: State, lot: WoodlotKey, now: Moment) -> Position? {
  woodlot = opened(try state.woodlots.row(lot))
  key = try newest_survey_of(state, lot)
  (_, _, measured_at, survey_id) = key
  baseline = baseline_of(opened(try state.surveys.row(key)), measured_at)
  Position {
    survey_id,
    measured_at,
    growth_year: anniversaries(measured_at, now),
    standing: baseline.standing(fellings_of(state, lot), now),
    growth: baseline.growth,
    reserve: woodlot.reserve,
  }
}

// Gathers a woodlot's stored rows into its outlook for this year.
import error
import json { Json }
import time { Date }
import server/http { Request, SignedIn }
import ./access { Found, Viewer }
import ./calendar
import ./estimate { Baseline, Felled }
import ./growth { Growth }
import ./harvest { Outlook, Refusal }
import ./sizes { SizeClass }
import ./state { database, State }

pub data Current { survey_id: Text, measured_at: Moment, growth_year: Int, outlook: Outlook }

// Fails with 409 if the woodlot hasn't been surveyed.
pub fn Current.load(state: State, viewer: Viewer, found: Found, now: Moment) -> Current {
  newest = state.surveys.all().under(found.key()).reversed().limit(1).to_list()
  [((_, _, measured_at, survey_id), stored)] = newest
    else fail error.conflict("a field officer has to survey this woodlot first", code: "no_survey")

  survey = viewer.read(stored) else panic("whoever sees a woodlot sees its surveys")
  fellings = state.fellings.all().under(found.key()).map(row => {
    felling = viewer.read(row.value()) else panic("whoever sees a woodlot sees its fellings")
    Felled { at: row.key().2, trees: felling.trees }
  })

  growth = Growth(survey.rates, survey.new_saplings_per_ha, survey.sample.area_ha)
  stand = Baseline { measured_at, stand: survey.stand, growth }.stand_at(fellings, now)
  Current {
    survey_id,
    measured_at,
    growth_year: calendar.growth_year(measured_at, now),
    outlook: Outlook { stand, growth, reserve: found.woodlot.reserve },
  }
}

pub fn Current.read(caller: SignedIn<Text>, request: Request, id: Str) -> Current {
  now = Clock.now()
  database.read(request, state => {
    viewer = access.viewer_for(caller)
    Current.load(state, viewer, viewer.find(state, id), now)
  })
}

pub fn Current.year_start(self, years_ahead: Int) -> Date {
  calendar.year_start(@measured_at, @growth_year + years_ahead)
}

// A refusal as it's sent: `class` has only `trees` in the growth year that begins on `year_from`.
pub data Reason { code: Text, class: SizeClass, year_from: Date, trees: Int }
pub Reason is Json

pub fn Current.reason(self, refusal: Refusal) -> Reason {
  (code, shortfall) = match refusal {
    :too_few_trees(short) => ("too_few_trees", short)
    :below_reserve(short) => ("below_reserve", short)
  }

  Reason {
    code,
    class: shortfall.class,
    year_from: @year_start(shortfall.years_ahead),
    trees: shortfall.trees,
  }
}

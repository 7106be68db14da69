// The routes for surveys, which field officers enter.
import error
import format
import json { Json }
import server/http { Created, Reply, Request, Response, SignedIn }
import server/private_rows { Private }
import server/verbs { Verbs }
import ./access { Officer }
import ./growth { Rate, SaplingsPerHectare }
import ./paging { Page, Wanted }
import ./records { When }
import ./sample { Plot, Plots, Sample, Scaled, WoodlotArea }
import ./sizes { ByClass, Trees, whole_trees }
import ./state { database, RecordKey, Survey }

pub fn add_routes(edit router: http.Router<Text>) {
  router.with(http.Options { max_body: 1 << 20, cpu: 2s }, group => {
    group.write("POST /woodlots/:id/surveys", create)
  })

  router.read("GET /woodlots/:id/surveys", list)
  router.read("GET /woodlots/:id/surveys/:survey_id", show)
  router.write("DELETE /woodlots/:id/surveys/:survey_id", delete)
}

data SurveyForm is Json {
  measured_at: When,
  area_ha: WoodlotArea,
  plots: Plots,
  rates: ByClass<Rate>,
  new_saplings_per_ha: SaplingsPerHectare = 0,
}

data Summary is Json {
  id: Text,
  measured_at: Moment,
  officer: Text,
  area_ha: WoodlotArea,
  estimated: Trees,
}

fn summary(key: RecordKey, survey: Survey) -> Summary {
  (_, _, measured_at, id) = key
  Summary {
    id,
    measured_at,
    officer: survey.officer,
    area_ha: survey.sample.area_ha,
    estimated: whole_trees(survey.stand),
  }
}

fn new_survey(officer: Str, scaled: Scaled, form: SurveyForm) -> Survey {
  claim result.sample.scales_to(result.stand)

  Survey {
    officer,
    sample: Frozen.of(scaled.sample),
    stand: scaled.stand,
    rates: form.rates,
    new_saplings_per_ha: form.new_saplings_per_ha,
  }
}

fn create(officer: Officer, request: Request, id: Str, form: SurveyForm) -> Response {
  sample = Sample { area_ha: form.area_ha, plots: form.plots }
  if not sample.fits_woodlot() {
    fail error.bad_request("the plots cover more than the woodlot", code: "plots_too_large")
  }

  scaled = Scaled(sample)
  database.write(request, officer.caller, (state, tx) => {
    viewer = access.writer_for(tx)
    found = viewer.find_to_survey(state, id)
    measured_at = records.survey_time(state, viewer, found.key(), form.measured_at, tx.now)
    key: RecordKey = (found.owner, found.id, measured_at, tx.new_id())
    survey = new_survey(error.found(tx.members.get(tx.user_id)).name, scaled, form)
    reply = summary(key, survey)
    state.surveys.insert(key, Private(found.owner, survey))
    Created(reply).respond()
  })
}

// The newest is first, and is the one that the estimate rests on.
fn list(caller: SignedIn<Text>, request: Request, id: Str, wanted: Wanted) -> Page<Summary> {
  database.read(request, state => {
    viewer = access.viewer_for(caller)
    rows = state.surveys.all().under(viewer.find(state, id).key()).reversed()
    page =
      rows.page(wanted.from, wanted.limit, (key, stored) => summary(key, try viewer.read(stored)))
    Page { items: page.items, next: page.next }
  })
}

data Details is Json {
  summary: format.Flat<Summary>,
  plots: List<Plot>,
  rates: ByClass<Rate>,
  new_saplings_per_ha: Int,
}

fn show(caller: SignedIn<Text>, request: Request, id: Str, survey_id: Str) -> Details {
  database.read(request, state => {
    viewer = access.viewer_for(caller)
    key = records.key_of(state.surveys, viewer.find(state, id), survey_id)
    stored = error.found(state.surveys.get(key))
    survey = viewer.read(stored) else fail error.not_found()
    Details {
      summary: format.Flat(summary(key, survey)),
      plots: survey.sample.plots,
      rates: survey.rates,
      new_saplings_per_ha: survey.new_saplings_per_ha,
    }
  })
}

// Withdraws a survey that was entered by mistake. The one before it then applies again.
fn delete(officer: Officer, request: Request, id: Str, survey_id: Str) -> Response {
  database.write(request, officer.caller, (state, tx) => {
    found = access.writer_for(tx).find_to_survey(state, id)
    key = records.key_of(state.surveys, found, survey_id)
    state.surveys.remove(key)
    http.empty(204)
  })
}

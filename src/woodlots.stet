// The routes for registering woodlots and choosing their reserves and limits on a survey's age.
import error
import json { Json }
import server/http { Created, Reply, Request, Response, SignedIn }
import server/private_rows { Private }
import server/verbs { Verbs }
import ./access { Officer }
import ./harvest { PlanYears, Reserve }
import ./paging { Page, Wanted }
import ./sizes { Trees }
import ./state { database, Name, SurveyYears, Woodlot }

pub fn add_routes(edit router: http.Router<Text>) {
  router.read("GET /owners/:name/woodlots", list_for_owner)
  router.read("GET /woodlots", list_own)
  router.write("POST /woodlots", create)
  router.read("GET /woodlots/:id", show)
  router.write("PUT /woodlots/:id", update)
  router.write("DELETE /woodlots/:id", delete)
}

data WoodlotReply { id: Text, name: Text, reserve: Reserve, max_survey_years: SurveyYears? }
WoodlotReply is Json { writes_null = true }

fn reply(id: Str, woodlot: Woodlot) -> WoodlotReply {
  WoodlotReply {
    id,
    name: woodlot.name,
    reserve: woodlot.reserve,
    max_survey_years: woodlot.max_survey_years,
  }
}

fn list_own(caller: SignedIn<Text>, request: Request, wanted: Wanted) -> Page<WoodlotReply> {
  list(caller, request, caller.id, wanted)
}

fn list_for_owner(
  officer: Officer,
  request: Request,
  name: Str,
  wanted: Wanted,
) -> Page<WoodlotReply> {
  owner = error.found(database.members().any_by_name(name))
  list(officer.caller, request, owner.id, wanted)
}

fn list(
  caller: SignedIn<Text>,
  request: Request,
  owner: Str,
  wanted: Wanted,
) -> Page<WoodlotReply> {
  database.read(request, state => {
    viewer = access.viewer_for(caller)
    rows = state.woodlots.all().under(owner)
    page =
      rows.page(wanted.from, wanted.limit, ((_, id), stored) => reply(id, try viewer.read(stored)))

    Page { items: page.items, next: page.next }
  })
}

fn show(caller: SignedIn<Text>, request: Request, id: Str) -> WoodlotReply {
  database.read(request, state => reply(id, access.viewer_for(caller).find(state, id).woodlot))
}

data WoodlotForm is Json { name: Name, reserve: Reserve, max_survey_years: SurveyYears? }

fn create(caller: SignedIn<Text>, request: Request, form: WoodlotForm) -> Response {
  woodlot = Woodlot {
    name: form.name,
    reserve: form.reserve,
    max_survey_years: form.max_survey_years,
  }

  database.write(request, caller, (state, tx) => {
    id = tx.new_id()
    state.woodlots.insert((tx.user_id, id), Private(tx.user_id, woodlot))
    Created(reply(id, woodlot)).respond()
  })
}

// Unlike a new reserve, this has no default for its years. If they're left out, they don't change.
data ReserveChange { trees: Trees, years: PlanYears? }
ReserveChange is Json { null_is_none = false }

// A limit that's left out doesn't change, and null removes it.
data ChangeForm is Json { name: Name, reserve: ReserveChange, max_survey_years: SurveyYears?? }

fn update(caller: SignedIn<Text>, request: Request, id: Str, form: ChangeForm) -> Response {
  database.write(request, caller, (state, tx) => {
    found = access.writer_for(tx).find_own(state, id)
    years = form.reserve.years else found.woodlot.reserve.years
    woodlot = Woodlot {
      name: form.name,
      reserve: Reserve { trees: form.reserve.trees, years },
      max_survey_years: form.max_survey_years else found.woodlot.max_survey_years,
    }

    state.woodlots.put(found.key(), Private(found.owner, woodlot))
    http.json_of(200, reply(id, woodlot))
  })
}

fn delete(caller: SignedIn<Text>, request: Request, id: Str) -> Response {
  database.write(request, caller, (state, tx) => {
    found = access.writer_for(tx).find_own(state, id)
    state.remove_woodlot(found.key())
    http.empty(204)
  })
}

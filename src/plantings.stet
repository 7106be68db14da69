// The routes for recording the seedlings that an owner has planted.
import json { Json }
import server/http { Created, Reply, Request, Response, SignedIn }
import server/private_rows { Private }
import server/saved_state { Tx }
import server/verbs { Verbs }
import ./growth { PlantingSize }
import ./ledger { position_of }
import ./paging { Page, Wanted }
import ./records { When }
import ./state { database, Note, Planting, RecordKey, State }
import ./access

pub fn add_routes(edit router: http.Router<Text>) {
  router.write("POST /woodlots/:id/plantings", create)
  router.read("GET /woodlots/:id/plantings", list)
  router.write("DELETE /woodlots/:id/plantings/:planting_id", delete)
}

data PlantingForm is Json { seedlings: PlantingSize, planted_at: When, note: Note = "" }
data PlantingReply is Json { id: Text, planted_at: Moment, seedlings: Int, note: Text }

fn reply(key: RecordKey, planting: Planting) -> PlantingReply {
  (_, _, planted_at, id) = key
  PlantingReply { id, planted_at, seedlings: planting.seedlings, note: planting.note }
}

fn create(caller: SignedIn<Text>, request: Request, id: Str, form: PlantingForm) -> Response {
  planting = Planting { seedlings: form.seedlings, note: form.note }
  database.write(request, caller, (state, tx) => {
    Created(save(edit state, edit tx, id, planting, form.planted_at)).respond()
  })
}

fn save(edit state: State, edit tx: Tx, id: Str, planting: Planting, given: When) -> PlantingReply {
  // A planting dated "now" adds just its seedlings to the estimate. `sales.planting_is_enough` goes
  // on from there.
  claim if succeeds
      and given is :now
      and position_of(old state, (tx.user_id, id), tx.now) is some(position) {
    position_of(state, (tx.user_id, id), tx.now) == some(position.with_planted(planting.seedlings))
  }

  viewer = access.writer_for(tx)
  found = viewer.find_own(state, id)
  planted_at = records.planting_time(state, viewer, found.key(), given, tx.now)
  key: RecordKey = (found.owner, found.id, planted_at, tx.new_id())
  state.plantings.insert(key, Private(found.owner, planting))
  proof ledger.planting_this_year_is_counted(old state, state, key, tx.now)
  reply(key, planting)
}

fn list(caller: SignedIn<Text>, request: Request, id: Str, wanted: Wanted) -> Page<PlantingReply> {
  database.read(request, state => {
    viewer = access.viewer_for(caller)
    rows = state.plantings.all().under(viewer.find(state, id).key()).reversed()
    page =
      rows.page(wanted.from, wanted.limit, (key, stored) => reply(key, try viewer.read(stored)))
    Page { items: page.items, next: page.next }
  })
}

// Withdraws a planting that was a mistake, or has died. Sales that it allowed stay.
fn delete(caller: SignedIn<Text>, request: Request, id: Str, planting_id: Str) -> Response {
  database.write(request, caller, (state, tx) => {
    found = access.writer_for(tx).find_own(state, id)
    key = records.key_of(state.plantings, found, planting_id)
    state.plantings.remove(key)
    http.empty(204)
  })
}

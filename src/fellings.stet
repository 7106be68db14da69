// The routes for recording trees that are already down, whether they were cut, stolen or burnt.
import json { Json }
import server/http { Created, Reply, Request, Response, SignedIn }
import server/private_rows { Private }
import server/saved_state { Tx }
import server/verbs { Verbs }
import ./access { Found }
import ./calendar { anniversaries }
import ./ledger { is_sound_sale, position_of, sales_are_sound }
import ./model { whole }
import ./paging { Page, Wanted }
import ./records { When }
import ./sizes { Trees }
import ./state { database, Felling, Note, RecordKey, State }

pub fn add_routes(edit router: http.Router<Text>) {
  router.write("POST /woodlots/:id/fellings", create)
  router.read("GET /woodlots/:id/fellings", list)
  router.write("DELETE /woodlots/:id/fellings/:felling_id", delete)
}

// A survey finds at most 100 million trees, but an allowance can grow past that. Only nearly all
// the seedlings that an owner can record would take one past this, and it's then sold in two parts.
pub type Tally = Int where 0 <= it <= 10_000_000_000

data FelledTrees {
  sapling: Tally = 0,
  small_pole: Tally = 0,
  large_pole: Tally = 0,
  small_sawlog: Tally = 0,
  large_sawlog: Tally = 0,
}
  where sapling + small_pole + large_pole + small_sawlog + large_sawlog > 0,
    "needs at least one tree"

data FellingForm is Json { trees: FelledTrees, felled_at: When, note: Note = "" }

pub data FellingReply {
  id: Text,
  sold_at: Moment?,
  felled_at: Moment?,
  trees: Trees,
  is_sale: Bool,
  note: Text,
}

pub FellingReply is Json { writes_null = true }

pub fn reply(key: RecordKey, felling: Felling) -> FellingReply {
  (_, _, dated, id) = key
  FellingReply {
    id,
    sold_at: if felling.is_sale { dated } else { none },
    felled_at: felling.felled_at(dated),
    trees: felling.trees,
    is_sale: felling.is_sale,
    note: felling.note,
  }
}

pub fn save(
  edit state: State,
  edit tx: Tx,
  found: Found,
  dated: Moment,
  felling: Felling,
) -> FellingReply {
  // A felling in this growth year is subtracted once if the woodlot has its saplings, and so is a
  // sale of trees that it has.
  claim if position_of(old state, found.key(), tx.now) is some(position)
      and dated >= position.measured_at
      and anniversaries(position.measured_at, dated) == position.growth_year
      and position.standing.may_take_last(whole(felling.trees), felling.is_sale) {
    position_of(state, found.key(), tx.now) == some(position.less_felled(felling.trees))
  }

  // It changes no other record, so a change that saves a sound sale passes the rule for all of
  // them.
  claim if felling.cut is :not_yet
      and is_sound_sale(old state, state, found.key(), tx.now, felling.trees) {
    sales_are_sound(old state, state, tx.now)
  }

  key: RecordKey = (found.owner, found.id, dated, tx.new_id())
  state.fellings.insert(key, Private(found.owner, felling))
  proof ledger.felling_this_year_is_counted(old state, state, key, tx.now)
  reply(key, felling)
}

// The reserve isn't consulted. Refusing the record would leave felled trees in the estimate.
fn create(caller: SignedIn<Text>, request: Request, id: Str, form: FellingForm) -> Response {
  FelledTrees { sapling, small_pole, large_pole, small_sawlog, large_sawlog } = form.trees
  trees = Trees { sapling, small_pole, large_pole, small_sawlog, large_sawlog }
  database.write(request, caller, (state, tx) => {
    viewer = access.writer_for(tx)
    found = viewer.find_own(state, id)
    felled_at = records.felling_time(state, viewer, found.key(), form.felled_at, tx.now)
    felling = Felling { trees, is_sale: false, note: form.note }
    Created(save(edit state, edit tx, found, felled_at, felling)).respond()
  })
}

fn list(caller: SignedIn<Text>, request: Request, id: Str, wanted: Wanted) -> Page<FellingReply> {
  database.read(request, state => {
    viewer = access.viewer_for(caller)
    rows = state.fellings.all().under(viewer.find(state, id).key()).reversed()
    page =
      rows.page(wanted.from, wanted.limit, (key, stored) => reply(key, try viewer.read(stored)))
    Page { items: page.items, next: page.next }
  })
}

// Withdraws a mistaken record, or a sale that fell through, which puts its trees back.
fn delete(caller: SignedIn<Text>, request: Request, id: Str, felling_id: Str) -> Response {
  database.write(request, caller, (state, tx) => {
    found = access.writer_for(tx).find_own(state, id)
    key = records.key_of(state.fellings, found, felling_id)
    state.fellings.remove(key)
    http.empty(204)
  })
}

// A removal is a sale or a felling. Both take trees off the estimate, so they're saved in one
// table, and are listed and withdrawn by the same routes.
import json { Json }
import server/http { Request, Response, SignedIn }
import server/private_rows { Private }
import server/saved_state { Tx }
import server/verbs { Verbs }
import ./access { Found }
import ./calendar { anniversaries }
import ./estimate { may_take_last }
import ./ledger { is_sound_sale, position_of, sales_are_sound }
import ./paging { Page, Wanted }
import ./records
import ./sizes { Trees }
import ./state { database, Removal, RecordKey, State }

pub fn add_routes(edit router: http.Router<Text>) {
  router.read("GET /woodlots/:id/fellings", list)
  router.write("DELETE /woodlots/:id/fellings/:felling_id", delete)
}

// A survey finds at most 100 million trees, but an allowance can grow past that. Only nearly all
// the seedlings that an owner can record would take one past this, and it's then sold in two parts.
const largest_tally = 10_000_000_000
type Tally = Int where 0 <= it <= largest_tally

type Saplings<most> = Int
  where most > 0 or it == 0, "saplings aren't for sale", 0 <= it <= most, "must be 0 to 10000000000"

// The trees in a request, which may leave out any class.
pub data TreesForm<most_saplings> {
  sapling: Saplings<most_saplings> = 0,
  small_pole: Tally = 0,
  large_pole: Tally = 0,
  small_sawlog: Tally = 0,
  large_sawlog: Tally = 0,
}
  where sapling + small_pole + large_pole + small_sawlog + large_sawlog > 0,
    "needs at least one tree"

pub type FelledTrees = TreesForm<largest_tally>

// An allowance lists its saplings as 0, and may be sent back as an offer.
pub type OfferedTrees = TreesForm<0>

pub fn TreesForm.counts(self) -> Trees {
  TreesForm { sapling, small_pole, large_pole, small_sawlog, large_sawlog } = self
  Trees { sapling, small_pole, large_pole, small_sawlog, large_sawlog }
}

pub data RemovalReply {
  id: Text,
  sold_at: Moment?,
  felled_at: Moment?,
  trees: Trees,
  is_sale: Bool,
  note: Text,
}

pub RemovalReply is Json { writes_null = true }

pub fn reply(key: RecordKey, removal: Removal) -> RemovalReply {
  (_, _, dated, id) = key
  RemovalReply {
    id,
    sold_at: if removal.is_sale { dated } else { none },
    felled_at: removal.felled_at(dated),
    trees: removal.trees,
    is_sale: removal.is_sale,
    note: removal.note,
  }
}

pub fn save(
  edit state: State,
  edit tx: Tx,
  found: Found,
  dated: Moment,
  removal: Removal,
) -> RemovalReply {
  // A felling in this growth year is subtracted once if the woodlot has its saplings, and so is a
  // sale of trees that it has.
  claim if position_of(old state, found.key(), tx.now) is some(position)
      and dated >= position.measured_at
      and anniversaries(position.measured_at, dated) == position.growth_year
      and may_take_last(position.standing, removal.trees, removal.kind()) {
    position_of(state, found.key(), tx.now) == some(position.less_felled(removal.trees))
  }

  // It changes no other record, so a change that saves a sound sale passes the rule for all of
  // them.
  claim if removal.cut is :not_yet
      and is_sound_sale(old state, state, found.key(), tx.now, removal.trees) {
    sales_are_sound(old state, state, tx.now)
  }

  key: RecordKey = (found.owner, found.id, dated, tx.new_id())
  state.removals.insert(key, Private(found.owner, removal))
  proof ledger.removal_this_year_is_counted(old state, state, key, tx.now)
  reply(key, removal)
}

fn list(caller: SignedIn<Text>, request: Request, id: Str, wanted: Wanted) -> Page<RemovalReply> {
  database.read(request, state => {
    viewer = access.viewer_for(caller)
    rows = state.removals.all().under(viewer.find(state, id).key()).reversed()
    page =
      rows.page(wanted.from, wanted.limit, (key, stored) => reply(key, try viewer.read(stored)))
    Page { items: page.items, next: page.next }
  })
}

// Withdraws a mistaken record, or a sale that fell through, which puts its trees back.
fn delete(caller: SignedIn<Text>, request: Request, id: Str, felling_id: Str) -> Response {
  database.write(request, caller, (state, tx) => {
    found = access.writer_for(tx).find_own(state, id)
    key = records.key_of(state.removals, found, felling_id)
    state.removals.remove(key)
    http.empty(204)
  })
}

// The route for recording trees that are already down, whether they were cut, stolen or burnt.
import json { Json }
import server/http { Created, Reply, Request, Response, SignedIn }
import server/verbs { Verbs }
import ./access
import ./records { When }
import ./removals
import ./sizes { Trees }
import ./state { database, Note, Removal }

pub fn add_routes(edit router: http.Router<Text>) {
  router.write("POST /woodlots/:id/fellings", create)
}

// A survey finds at most 100 million trees, but an allowance can grow past that. Only nearly all
// the seedlings that an owner can record would take one past this, and it's then sold in two parts.
pub type Tally = Int where 0 <= it <= 10_000_000_000

data FelledTrees {
  sapling: Tally = 0,
  small_pole: Tally = 0,
  large_pole: Tally = 0,
  small_sawlog: Tally = 0,
  large_sawlog: Tally = 0,
}
  where sapling + small_pole + large_pole + small_sawlog + large_sawlog > 0,
    "needs at least one tree"

data FellingForm is Json { trees: FelledTrees, felled_at: When, note: Note = "" }

// The reserve isn't consulted. Refusing the record would leave felled trees in the estimate.
fn create(caller: SignedIn<Text>, request: Request, id: Str, form: FellingForm) -> Response {
  FelledTrees { sapling, small_pole, large_pole, small_sawlog, large_sawlog } = form.trees
  trees = Trees { sapling, small_pole, large_pole, small_sawlog, large_sawlog }
  database.write(request, caller, (state, tx) => {
    viewer = access.writer_for(tx)
    found = viewer.find_own(state, id)
    felled_at = records.felling_time(state, viewer, found.key(), form.felled_at, tx.now)
    felling = Removal { trees, is_sale: false, note: form.note }
    Created(removals.save(edit state, edit tx, found, felled_at, felling)).respond()
  })
}

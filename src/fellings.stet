// The route for recording trees that are already down, whether they were cut, stolen or burnt.
import json { Json }
import server/http { Created, Reply, Request, Response, SignedIn }
import server/verbs { Verbs }
import ./access
import ./records { When }
import ./removals { FelledTrees }
import ./state { database, Note, Removal }

pub fn add_routes(edit router: http.Router<Text>) {
  router.write("POST /woodlots/:id/fellings", create)
}

data FellingForm is Json { trees: FelledTrees, felled_at: When, note: Note = "" }

// The reserve isn't consulted. Refusing the record would leave felled trees in the estimate.
fn create(caller: SignedIn<Text>, request: Request, id: Str, form: FellingForm) -> Response {
  database.write(request, caller, (state, tx) => {
    viewer = access.writer_for(tx)
    found = viewer.find_own(state, id)
    felled_at = records.felling_time(state, viewer, found.key(), form.felled_at, tx.now)
    felling = Removal { trees: form.trees.counts(), is_sale: false, note: form.note }
    Created(removals.save(edit state, edit tx, found, felled_at, felling)).respond()
  })
}

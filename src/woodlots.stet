// The routes for registering woodlots.
import json { Json }
import server/http { Created, Reply, Request, Response, SignedIn }
import server/private_rows { Private }
import server/verbs { Verbs }
import ./access
import ./paging { Page, Wanted }
import ./state { database, Name, Woodlot }

pub fn add_routes(edit router: http.Router<Text>) {
  router.read("GET /woodlots", list)
  router.write("POST /woodlots", create)
}

data WoodlotReply is Json { id: Text, name: Text }

fn list(caller: SignedIn<Text>, request: Request, wanted: Wanted) -> Page<WoodlotReply> {
  database.read(request, state => {
    viewer = access.viewer_for(caller)
    rows = state.woodlots.all().under(caller.id)
    page = rows.page(wanted.from, wanted.limit, ((_, id), stored) => {
      woodlot = try viewer.read(stored)
      WoodlotReply { id, name: woodlot.name }
    })

    Page { items: page.items, next: page.next }
  })
}

data NewWoodlot is Json { name: Name }

fn create(caller: SignedIn<Text>, request: Request, new: NewWoodlot) -> Response {
  database.write(request, caller, (state, tx) => {
    id = tx.new_id()
    state.woodlots.insert((tx.user_id, id), Private(tx.user_id, Woodlot { name: new.name }))
    Created(WoodlotReply { id, name: new.name }).respond()
  })
}

// Who may do what. Handlers look inside rows only through these functions, and don't test the
// caller themselves.
import error
import server/http
import server/private_rows { Private }
import server/saved_state { Tx }
import ./state { State, Woodlot, WoodlotKey }

// Who is asking. The field is private, so that handlers can't read a row themselves.
pub check Viewer { id: Text }

pub fn viewer_for(caller: http.SignedIn<Text>) -> Viewer {
  claim result.id == caller.id

  Viewer { id: caller.id }
}

// Who a change is for, which a handler can't set.
pub fn writer_for(tx: Tx) -> Viewer {
  claim result.id == tx.user_id

  Viewer { id: tx.user_id }
}

// Returns none if the viewer may not see this row.
pub fn Viewer.read<T>(self, stored: Private<T>) -> read T? {
  claim if result is not none { stored.owner == @id }

  stored.read(private_rows.read_as(@id))
}

pub data Found { owner: Text, id: Text, woodlot: Woodlot }

pub fn Found.key(self) -> WoodlotKey { (@owner, @id) }

// Another owner's woodlot gets 404, as if it didn't exist.
pub fn Viewer.find(self, state: State, id: Str) -> Found {
  ((owner, _), stored) = error.found(state.woodlots.find(it => it.id, id))
  Found { owner, id, woodlot: @read(stored) else fail error.not_found() }
}

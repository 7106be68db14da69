// Who may do what. Handlers look inside rows only through these functions, and don't test the
// caller themselves.
import server/http
import server/private_rows { Private }

// Who is asking. The field is private, so that handlers can't read a row themselves.
pub check Viewer { id: Text }

pub fn viewer_for(caller: http.SignedIn<Text>) -> Viewer {
  claim result.id == caller.id

  Viewer { id: caller.id }
}

// Returns none if the viewer may not see this row.
pub fn Viewer.read<T>(self, stored: Private<T>) -> read T? {
  claim if result is not none { stored.owner == @id }

  stored.read(private_rows.read_as(@id))
}

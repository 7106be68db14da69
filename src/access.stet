// Who may do what. Handlers look inside rows only through these functions, and don't test the
// caller themselves.
import error
import server/http
import server/private_rows { Private }
import server/saved_state { Tx }
import server/verbs { HasRole }
import ./ledger { opened }
import ./state { State, Woodlot, WoodlotKey, admin_role, officer_role }

pub type Officer = HasRole<Text, officer_role>
pub type Admin = HasRole<Text, admin_role>

// Who is asking. The fields are private, so that handlers can't read a row themselves.
pub check Viewer { id: Text, role: Int }

pub fn viewer_for(caller: http.SignedIn<Text>) -> Viewer {
  claim result.id == caller.id and result.role == caller.role

  Viewer { id: caller.id, role: caller.role }
}

// Who a change is for, which a handler can't set.
pub fn writer_for(tx: Tx) -> Viewer {
  claim result.id == tx.user_id and result.role == tx.role

  Viewer { id: tx.user_id, role: tx.role }
}

// Returns none if the viewer may not see this row. Officers serve the whole association.
pub fn Viewer.read<T>(self, stored: Private<T>) -> read T? {
  claim (result is not none) == (stored.owner == @id or @role >= officer_role)
  claim if result is some(row) { identical(row, opened(stored)) }

  stored.read(private_rows.read_as(if @role >= officer_role { stored.owner } else { @id }))
}

// An admin outranks owners, officers and the admins who were added earlier.
pub fn Viewer.outranks(self, role: Int) -> Bool { @role > role }

pub data Found { owner: Text, id: Text, woodlot: Woodlot }

pub fn Found.key(self) -> WoodlotKey { (@owner, @id) }

// Whether this is the woodlot as it's stored, with its owner's present reserve.
pub spec fn Found.is_in(self, state: State) -> Bool {
  state.woodlots.row((@owner, @id)) is some(stored) and opened(stored) == @woodlot
}

// Another owner's woodlot gets 404, as if it didn't exist.
pub fn Viewer.find(self, state: State, id: Str) -> Found {
  claim if succeeds { result.id == id and result.is_in(state) }

  ((owner, _), stored) = error.found(state.woodlots.find(it => it.id, id))
  Found { owner, id, woodlot: @read(stored) else fail error.not_found() }
}

// For what only the owner decides. An officer gets 403.
pub fn Viewer.find_own(self, state: State, id: Str) -> Found {
  claim if succeeds {
    result.owner == @id and result.id == id and result.is_in(state)
  }

  found = @find(state, id)
  if found.owner != @id {
    fail error.forbidden("only the woodlot's owner may do that", code: "not_owner")
  }

  found
}

// For what only an officer enters. The route tests the role too, but a proof sees only the change.
pub fn Viewer.find_to_survey(self, state: State, id: Str) -> Found {
  if @role < officer_role { fail error.forbidden() }
  @find(state, id)
}

// To anyone but an officer, another owner's woodlot is refused in just the same way as an id that
// was never used. Nothing calls this.
pub fn stranger_learns_nothing(viewer: Viewer, state: State, id: Str) -> ProofOnly<Bool>
    fails nothing {
  claim result

  if viewer.role >= officer_role { return proof_only(true) }
  if state.woodlots.find(it => it.id, id) is some((_, stored)) and stored.owner == viewer.id {
    return proof_only(true)
  }

  missing = some(error.not_found())
  to_read = refusal(() => viewer.find(state, id))
  to_change = refusal(() => viewer.find_own(state, id))
  proof_only(identical(to_read, missing) and identical(to_change, missing))
}

fn refusal(find: fn() -> Found fails error.Error) -> error.Error? {
  _ = find() catch failure { return failure }
  none
}

// Adds the association's admins, and has the routes by which they appoint and dismiss field
// officers.
import error
import server/http { Request, Response }
import server/members
import server/verbs { Verbs }
import ./access { Admin }
import ./state { admin_role, database, officer_role, owner_role }

pub fn add_routes(edit router: http.Router<Text>) {
  router.write("PUT /officers/:name", appoint)
  router.write("DELETE /officers/:name", dismiss)
}

// Adds the admin whom the settings name, unless that name was used before. Their role is above
// every other member's, so admins rank in the order that they were added.
pub fn add_admin() {
  highest = database.members().list().items.map(member => member.role).max() else owner_role
  role = max(highest + 1, admin_role)
  members.add_admin_from_env("ADMIN_NAME", "ADMIN_PASSWORD", database, role)
}

fn appoint(admin: Admin, request: Request, name: Str) -> Response {
  set_role(admin, request, name, officer_role)
}

fn dismiss(admin: Admin, request: Request, name: Str) -> Response {
  set_role(admin, request, name, owner_role)
}

fn set_role(admin: Admin, request: Request, name: Str, role: Int) -> Response {
  database.write(request, admin.caller, (_, tx) => {
    // No email address is ever confirmed here, so `by_name` would miss a member named by one.
    member = error.found(tx.members.any_by_name(name))
    if not access.writer_for(tx).outranks(member.role) {
      fail error.forbidden("only a later admin may change an admin's role", code: "is_admin")
    }

    members.set_role(edit tx, member.id, role, members.allowed_by_app(), database)
    if role < member.role { tx.withhold_stored_responses(member.id) }
    http.empty(204)
  })
}

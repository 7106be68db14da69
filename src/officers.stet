// The routes by which the association's admin appoints and dismisses field officers.
import error
import server/http { Request, Response }
import server/members
import server/verbs { Verbs }
import ./access { Admin }
import ./state { admin_role, database, officer_role, owner_role }

pub fn add_routes(edit router: http.Router<Text>) {
  router.write("PUT /officers/:name", appoint)
  router.write("DELETE /officers/:name", dismiss)
}

fn appoint(admin: Admin, request: Request, name: Str) -> Response {
  set_role(admin, request, name, officer_role)
}

fn dismiss(admin: Admin, request: Request, name: Str) -> Response {
  set_role(admin, request, name, owner_role)
}

fn set_role(admin: Admin, request: Request, name: Str, role: Int) -> Response {
  database.write(request, admin.caller, (_, tx) => {
    // No email address is ever confirmed here, so `by_name` would miss a member named by one.
    member = error.found(tx.members.any_by_name(name))
    if member.role >= admin_role {
      fail error.forbidden("an admin's role can't be changed", code: "is_admin")
    }

    members.set_role(edit tx, member.id, role, members.allowed_by_app(), database)
    if role < member.role { tx.withhold_stored_responses(member.id) }
    http.empty(204)
  })
}

import tasks
import server/scenarios { TestClient, anonymous }
import ./scenes {
  log_in, new_officer, new_woodlot, restart_with_admin, sign_up, survey_form, with_server,
  woodlot_form,
}

test "only the admin appoints officers" with scenarios {
  with_server(() => {
    (ann, juma, admin) = (sign_up("ann"), new_officer("juma"), log_in("admin"))
    expect ann.put("/officers/ann", "").status() == 403
    expect juma.put("/officers/ann", "").status() == 403
    expect admin.put("/officers/nobody", "").status() == 404
    expect admin.delete("/officers/admin").status() == 403
  })
}

test "an officer sees a woodlot until dismissed, and never changes it" with scenarios {
  with_server(() => {
    (ann, juma) = (sign_up("ann"), new_officer("juma"))
    lot = new_woodlot(ann)
    expect juma.get("/owners/ann/woodlots").json_at("items.0") == juma.get(lot).body
    expect juma.put(lot, woodlot_form("Hill", [0; 5])).status() == 403
    expect juma.delete(lot).status() == 403

    expect log_in("admin").delete("/officers/juma").status() == 204
    expect juma.get(lot).status() == 404
    expect juma.get("/owners/ann/woodlots").status() == 403
  })
}

test "a survey that races its officer's dismissal is either saved or refused" with scenarios {
  with_server(() => {
    (ann, juma, admin) = (sign_up("ann"), new_officer("juma"), log_in("admin"))
    path = "{new_woodlot(ann)}/surveys"
    statuses = simulate(only: [], () => tasks.map_index(3, i => {
      reply = if i == 0 { admin.delete("/officers/juma") } else { juma.post(path, survey_form(10)) }
      reply.status()
    }))

    expect statuses[0] == 204 and statuses[1..].all(status => status is 201 | 403)
    expect ann.get(path).int_at("items.size") == statuses.count(status => status == 201)
  })
}

test "a member whose name is an email address can be found and appointed" with scenarios {
  with_server(() => {
    (ann, admin) = (sign_up("ann@example.com"), log_in("admin"))
    _ = (new_woodlot(ann), sign_up("juma@example.com"))
    expect admin.get("/owners/ann@example.com/woodlots").status() == 200
    expect admin.put("/officers/juma@example.com", "").status() == 204

    juma = log_in("juma@example.com")
    expect juma.get("/owners/ann@example.com/woodlots").int_at("items.size") == 1
    expect admin.delete("/officers/juma@example.com").status() == 204
    expect juma.get("/owners/ann@example.com/woodlots").status() == 403
  })
}

test "a later admin dismisses an earlier one, whichever name the server restarts with"
    with scenarios {
  with_server(() => {
    (asha, admin) = (sign_up("asha"), log_in("admin"))
    lot = new_woodlot(asha)
    own_lot = new_woodlot(admin)
    expect admin.post("{lot}/surveys", survey_form(10)).status() == 201
    restart_with_admin("baraka")
    restart_with_admin("admin")

    baraka = log_in("baraka")
    for refused in [admin.delete("/officers/baraka"), baraka.delete("/officers/baraka")] {
      expect refused.status() == 403 and refused.text_at("error") == "is_admin"
    }

    expect baraka.delete("/officers/admin").status() == 204
    for _ in 0..2 {
      expect admin.get(lot).status() == 404 and admin.get(own_lot).status() == 200
      expect admin.put("/officers/asha", "").status() == 403
      expect asha.get("{lot}/surveys").text_at("items.0.officer") == "admin"
      restart_with_admin("admin")
    }

    restart_with_admin("chausiku")
    expect log_in("chausiku").put("/officers/baraka", "").status() == 204
    expect baraka.post("{lot}/surveys", survey_form(10)).status() == 201
    expect baraka.put("/officers/asha", "").status() == 403
  })
}

test "an ADMIN_NAME that an owner has changes neither her password nor her role" with scenarios {
  with_server(() => {
    _ = (sign_up("asha"), sign_up("juma"))
    scenarios.start(["ADMIN_NAME=asha", "ADMIN_PASSWORD=another password"])
    expect anonymous().post("/login", "name=asha&password=another+password", :form).status() == 401
    expect anonymous().post("/login", "name=asha&password=asha+password", :form).int_at("role") == 0
    expect log_in("asha").put("/officers/juma", "").status() == 403
  })
}

const people: List<Text> = ["admin", "baraka", "chausiku", "daudi", "juma"]

type Person = Int where 0 <= it <= 4
type NewAdmin = Int where 0 <= it <= 3

type Event =
  | restart(NewAdmin)
  | dismiss(by: Person, Person)
  | appoint(by: Person, Person)
  | leave(Person)

// An admin's number is their place in the order that names were first used.
type Standing = owner | officer | admin(Int)

// The association as README.md describes it. Each member keeps their first session throughout.
data Association {
  used_names: List<Text> = [],
  standings: Map<Text, Standing> = Map(),
  sessions: Map<Text, TestClient> = Map(),
}

fn Association.restart(edit self, name: Str) {
  restart_with_admin(name)
  if @used_names.has(name) { return }
  @standings[name] = :admin(@used_names.size)
  @sessions[name] = log_in(name)
  @used_names.push(name)
}

fn Association.change(edit self, by: Str, name: Str, wanted: Standing) {
  session = @sessions.get(by) else return
  reply = session.call(if wanted is :owner { "DELETE" } else { "PUT" }, "/officers/{name}", "")
  match (@standings.get(by), @standings.get(name)) {
    (none, _) => expect reply.status() == 401
    (some(:owner | :officer), _) => expect reply.status() == 403
    (_, none) => expect reply.status() == 404
    (some(:admin(own)), some(:admin(other))) if other >= own =>
      expect reply.status() == 403 and reply.text_at("error") == "is_admin"
    else => {
      expect reply.status() == 204
      @standings[name] = wanted
    }
  }
}

fn Association.leave(edit self, name: Str) {
  if @standings.swap_remove(name) is none { return }
  session = @sessions.get(name) else panic("every member has a session")
  expect session.call("DELETE", "/me", "\{\"password\":\"{name} password\"}").status() == 204
}

// Those who may use a route find that there's no such member, and the others are refused.
fn Association.expect_powers(self) {
  for name, standing in @standings {
    session = @sessions.get(name) else panic("every member has a session")
    (appointing, listing) =
      (session.put("/officers/nobody", ""), session.get("/owners/nobody/woodlots"))
    expect appointing.status() == (if standing is :admin(_) { 404 } else { 403 })
    expect listing.status() == (if standing is :owner { 403 } else { 404 })
  }
}

test "through any restarts and departures, an admin has power over just the earlier ones" (
  events: [Event; 12],
) with scenarios {
  set_time_limit(5m)
  with_server(() => {
    var association = Association {}
    association.standings["juma"] = :owner
    association.sessions["juma"] = sign_up("juma")
    for event in [Event.restart(0), :restart(1)] + events[..] {
      match event {
        :restart(name) => association.restart(people[name])
        :dismiss(by, name) => association.change(people[by], people[name], :owner)
        :appoint(by, name) => association.change(people[by], people[name], :officer)
        :leave(name) => association.leave(people[name])
      }

      association.expect_powers()
    }

    // Drawn events seldom have one admin act on another, so in the end everyone tries on everyone.
    for by in people {
      for name in people { association.change(by, name, :owner) }
      association.expect_powers()
    }
  })
}

test "of three admins who dismiss each other at once, the latest keeps her powers" with scenarios {
  with_server(() => {
    for name in people[1..3] { restart_with_admin(name) }
    admins = people[..3].map(name => log_in(name))
    statuses = simulate(only: [], () => tasks.map_index(3, i => {
      admins[i].delete("/officers/{people[(i + 2) % 3]}").status()
    }))

    // Baraka dismisses the first admin only if Chausiku hasn't dismissed him yet.
    expect statuses[0] == 403 and statuses[1] is 204 | 403 and statuses[2] == 204
    expect admins.map(admin => admin.put("/officers/nobody", "").status())
      == [if statuses[1] == 204 { 403 } else { 404 }, 403, 404]
  })
}

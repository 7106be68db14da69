// Tests that try every route: who may send each request, and whether any can break a rule.
import json
import server/access_test { Customer }
import server/request_search
import server/scenarios { anonymous, as_user }
import server/two_worlds
import ./scenes {
  log_in, new_officer, new_woodlot, plant, send_cut, sign_up, survey_form, trees_form, trunks_form,
  with_server, woodlot_form,
}

// The three tests start from this, and find each route by themselves.
fn set_up_customer(name: Str) -> Customer {
  (owner, spare, officer) = (sign_up(name), log_in(name), new_officer("{name}_officer"))
  lot = new_woodlot(owner, keeping: [0, 60, 0, 0, 0], name: name)
  trunks: List<(Size, Str)> = [(1, "16"), (1, "21"), (1, "31"), (9, "12.5")]
  survey = trunks_form(trunks, "2027-02-01T08:00:00Z", new_saplings: 5)
  expect officer.post("{lot}/surveys", survey).status() == 201

  trees = `"trees":{"sapling":0,"small_pole":1,"large_pole":1,"small_sawlog":1,"large_sawlog":1}`
  offer = "\{{trees},\"note\":\"{name}\"}"
  felling = offer.replace(`"note"`, `"felled_at":"2027-02-02T08:00:00Z","note"`)
  expect owner.post("{lot}/fellings", felling).status() == 201
  planting = "\{\"seedlings\":5,\"planted_at\":\"2027-02-03T08:00:00Z\",\"note\":\"{name}\"}"
  expect owner.post("{lot}/plantings", planting).status() == 201
  expect owner.post("{lot}/test-offer", offer).status() == 200
  sales = [0, 1].map(_ => owner.post("{lot}/sales", offer))
  expect sales.all(sale => sale.status() == 201)
  expect send_cut(owner, lot, sales[0].text_at("id")).status() == 200

  // This member has the owner's password, so that a copy of her request can work.
  joined = anonymous().post("/join", "name={name}_gone&password={name}+password", :form)
  leave = json.object().put("password", "{name} password").finish()
  expect as_user("{name}_gone").with_login(joined).call("DELETE", "/me", leave).status() == 204
  Customer {
    people: [owner],
    staff: [log_in("admin"), officer],
    staff_only: [
      "/officers/*",
      "/owners/*",
      "POST /woodlots/:id/surveys",
      "DELETE /woodlots/:id/surveys/:survey_id",
    ],
    leavers: [(spare, spare.new_request("POST", "/logout", ""))],
  }
}

// This fails if one customer can see or change another's data (`stet doc ACCESS-TEST`).
test "each route keeps customers apart" with scenarios {
  set_time_limit(5m)
  access_test.run(with_server, set_up_customer)
}

// This sends thousands of generated requests, and fails if one breaks a rule in state.stet, causes
// a panic or gets a 500 (`stet doc ACCESS-TEST.searching`).
test "no sequence of requests breaks a rule" (seed: request_search.Seed) with scenarios {
  set_time_limit(5m)
  request_search.run(with_server, seed, set_up_customer)
}

// This runs in two worlds, and in only one does Ann register a woodlot, have it surveyed and cut
// its trees. Then Bo and a guest try every route, and the test fails if they're sent anything
// different (`stet doc HIDDEN-DATA.testing`).
test "nobody else can tell that Ann has a woodlot" with scenarios {
  set_time_limit(5m)
  two_worlds.run(with_server, worlds => {
    (ann, bo) = (set_up_customer("ann").people[0], set_up_customer("bo").people[0])
    officer = log_in("ann_officer")
    _ = worlds.secretly(owner: ann, outsiders: [bo, anonymous()], () => {
      registered = ann.post("/woodlots", woodlot_form("Hill", [0, 60, 0, 0, 0]))
      lot = "/woodlots/{registered.text_at("id")}"
      expect officer.post("{lot}/surveys", survey_form(10)).status() == 201
      expect ann.post("{lot}/fellings", trees_form([0, 3, 0, 0, 0], "now")).status() == 201
      expect plant(ann, lot, 5).status() == 201
      sale = ann.post("{lot}/sales", trees_form([0, 4, 0, 0, 0]))
      expect sale.status() == 201 and send_cut(ann, lot, sale.text_at("id")).status() == 200
      registered
    })
  })
}

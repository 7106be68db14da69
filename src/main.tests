// These tests run the real server on a simulated network, disk and clock.
import json
import server/access_test { Customer }
import server/request_search
import server/scenarios {
  Call, Reply, TestClient, anonymous, as_user, day, kill, power_loss, start, wait,
}
import server/two_worlds
import ./scenes {
  days_ago, log_in, new_officer, new_woodlot, plant, send_cut, sign_up, survey_form, trees_form,
  trunks_form, with_server, woodlot_form,
}

test "a woodlot is saved once for each idempotency key, and survives a crash" with scenarios {
  with_server(() => {
    ann = sign_up("ann")
    for _ in 0..2 {
      keyed = ann.with_header("idempotency-key", "k")
      expect keyed.post("/woodlots", woodlot_form("Hill", [0; 5])).status() == 201
    }

    kill()
    start([])
    expect ann.get("/woodlots").int_at("items.size") == 1
  })
}

test "a planting that's sent again days later is saved once" with scenarios {
  with_server(() => {
    ann = sign_up("ann")
    lot = new_woodlot(ann, keeping: [100, 0, 0, 0, 0], years: 5)
    survey = trunks_form([(10, "12")], days_ago(60))
    expect new_officer("juma").post("{lot}/surveys", survey).status() == 201
    planted_at = days_ago(10)
    id = plant(ann.with_header("idempotency-key", "p"), lot, 50, planted_at).text_at("id")

    wait(25h)
    expect plant(ann.with_header("idempotency-key", "p"), lot, 50, planted_at).text_at("id") == id

    wait(day * 29 - 25h)
    start([])
    again = log_in("ann")
    expect plant(again.with_header("idempotency-key", "p"), lot, 50, planted_at).text_at("id") == id
    expect again.get("{lot}/plantings").int_at("items.size") == 1
    expect again.get("{lot}/allowance").int_at("seedlings") == 50

    sale = again.post("{lot}/sales", trees_form([0, 100, 0, 0, 0]))
    expect sale.status() == 409 and sale.text_at("verdict.reason.code") == "below_reserve"
    expect sale.int_at("verdict.seedlings_needed") == 50
  })
}

test "a key keeps its first reply for 30 days, even once its record is deleted" with scenarios {
  with_server(() => {
    ann = sign_up("ann")
    lot = new_woodlot(ann)
    (keyed, planted_at) = (ann.with_header("idempotency-key", "p"), days_ago(10))
    id = plant(keyed, lot, 50, planted_at).text_at("id")

    wait(day * 29)
    other = plant(keyed, lot, 60, planted_at)
    expect other.status() == 409 and other.text_at("error") == "key_reused"
    expect ann.delete("{lot}/plantings/{id}").status() == 204
    repeated = plant(keyed, lot, 50, planted_at)
    expect repeated.status() == 201 and repeated.text_at("id") == id
    expect ann.get("{lot}/plantings").int_at("items.size") == 0

    wait(day * 2)
    again = log_in("ann")
    late = plant(again.with_header("idempotency-key", "p"), lot, 50, planted_at)
    expect late.status() == 201 and late.text_at("id") != id
    expect again.get("{lot}/plantings").int_at("items.size") == 1
  })
}

// Sends a request with a key of its own, and keeps it in `sent` along with its reply.
fn send_keyed(
  edit sent: List<(Call, Reply)>,
  client: TestClient,
  route: Str,
  body: Str = "",
) -> Reply {
  (method, path) = route.cut(' ')
  keyed = client.with_header("idempotency-key", "k{sent.size}")
  call = keyed.new_request(method, path else panic("a route has a path"), body)
  reply = call.send()
  expect reply.status() is 200 | 201 | 204
  sent.push((call, reply))
  reply
}

type Hours = Int where 0 <= it < 30 * 24

// If one of these ran again, it would get a new id or a 404, or undo a later change.
test "any write that's repeated within 30 days gets its first reply, and changes nothing" (
  to_spare: Hours,
  loses_power: Bool,
) with scenarios {
  with_server(() => {
    (ann, juma, admin) = (sign_up("ann"), new_officer("juma"), log_in("admin"))
    var sent = List<(Call, Reply)>()
    form = woodlot_form("Hill", [0; 5])
    lots = [0, 1].map(_ => send_keyed(edit sent, ann, "POST /woodlots", form).text_at("id"))
    lot = "/woodlots/{lots[0]}"
    _ = send_keyed(edit sent, ann, "DELETE /woodlots/{lots[1]}")
    _ = send_keyed(edit sent, ann, "PUT {lot}", woodlot_form("Valley", [0; 5]))
    expect ann.put(lot, form).status() == 200

    survey = send_keyed(edit sent, juma, "POST {lot}/surveys", survey_form(10)).text_at("id")
    sale = send_keyed(edit sent, ann, "POST {lot}/sales", trees_form([0, 5, 0, 0, 0])).text_at("id")
    _ = send_keyed(edit sent, ann, "POST {lot}/sales/{sale}/cut", `{"felled_at":"now"}`)
    felling = send_keyed(edit sent, ann, "POST {lot}/fellings", trees_form([0, 5, 0, 0, 0], "now"))
      .text_at("id")
    planting = send_keyed(
      edit sent,
      ann,
      "POST {lot}/plantings",
      `{"seedlings":5,"planted_at":"now"}`,
    ).text_at("id")
    for record in ["fellings/{sale}", "fellings/{felling}", "plantings/{planting}"] {
      _ = send_keyed(edit sent, ann, "DELETE {lot}/{record}")
    }

    _ = send_keyed(edit sent, juma, "DELETE {lot}/surveys/{survey}")
    bo = sign_up("bo")
    _ = send_keyed(edit sent, admin, "PUT /officers/bo")
    _ = send_keyed(edit sent, admin, "DELETE /officers/bo")

    wait(day * 30 - 1m - 1h * to_spare)
    if loses_power {
      power_loss()
      start([])
    }

    for (call, first) in sent {
      again = call.send()
      expect again.status() == first.status() and again.body == first.body
      expect bo.get(lot).status() == 404
    }

    expect ann.get("/woodlots").int_at("items.size") == 1 and ann.get(lot).text_at("name") == "Hill"
    for records in ["surveys", "fellings", "plantings"] {
      expect ann.get("{lot}/{records}").int_at("items.size") == 0
    }
  })
}

// The next three tests start from this, and find each route by themselves.
fn set_up_customer(name: Str) -> Customer {
  (owner, spare, officer) = (sign_up(name), log_in(name), new_officer("{name}_officer"))
  lot = new_woodlot(owner, keeping: [0, 60, 0, 0, 0], name: name)
  trunks: List<(Size, Str)> = [(1, "16"), (1, "21"), (1, "31"), (9, "12.5")]
  survey = trunks_form(trunks, "2027-02-01T08:00:00Z", new_saplings: 5)
  expect officer.post("{lot}/surveys", survey).status() == 201

  trees = `"trees":{"sapling":0,"small_pole":1,"large_pole":1,"small_sawlog":1,"large_sawlog":1}`
  offer = "\{{trees},\"note\":\"{name}\"}"
  felling = offer.replace(`"note"`, `"felled_at":"2027-02-02T08:00:00Z","note"`)
  expect owner.post("{lot}/fellings", felling).status() == 201
  planting = "\{\"seedlings\":5,\"planted_at\":\"2027-02-03T08:00:00Z\",\"note\":\"{name}\"}"
  expect owner.post("{lot}/plantings", planting).status() == 201
  expect owner.post("{lot}/test-offer", offer).status() == 200
  sales = [0, 1].map(_ => owner.post("{lot}/sales", offer))
  expect sales.all(sale => sale.status() == 201)
  expect send_cut(owner, lot, sales[0].text_at("id")).status() == 200

  // This member has the owner's password, so that a copy of her request can work.
  joined = anonymous().post("/join", "name={name}_gone&password={name}+password", :form)
  leave = json.object().put("password", "{name} password").finish()
  expect as_user("{name}_gone").with_login(joined).call("DELETE", "/me", leave).status() == 204
  Customer {
    people: [owner],
    staff: [log_in("admin"), officer],
    staff_only: [
      "/officers/*",
      "/owners/*",
      "POST /woodlots/:id/surveys",
      "DELETE /woodlots/:id/surveys/:survey_id",
    ],
    leavers: [(spare, spare.new_request("POST", "/logout", ""))],
  }
}

// This fails if one customer can see or change another's data (`stet doc ACCESS-TEST`).
test "each route keeps customers apart" with scenarios {
  set_time_limit(5m)
  access_test.run(with_server, set_up_customer)
}

// This sends thousands of generated requests, and fails if one breaks a rule in state.stet, causes
// a panic or gets a 500 (`stet doc ACCESS-TEST.searching`).
test "no sequence of requests breaks a rule" (seed: request_search.Seed) with scenarios {
  set_time_limit(5m)
  request_search.run(with_server, seed, set_up_customer)
}

// This runs in two worlds, and in only one does Ann register a woodlot, have it surveyed and cut
// its trees. Then Bo and a guest try every route, and the test fails if they're sent anything
// different (`stet doc HIDDEN-DATA.testing`).
test "nobody else can tell that Ann has a woodlot" with scenarios {
  set_time_limit(5m)
  two_worlds.run(with_server, worlds => {
    (ann, bo) = (set_up_customer("ann").people[0], set_up_customer("bo").people[0])
    officer = log_in("ann_officer")
    _ = worlds.secretly(owner: ann, outsiders: [bo, anonymous()], () => {
      registered = ann.post("/woodlots", woodlot_form("Hill", [0, 60, 0, 0, 0]))
      lot = "/woodlots/{registered.text_at("id")}"
      expect officer.post("{lot}/surveys", survey_form(10)).status() == 201
      expect ann.post("{lot}/fellings", trees_form([0, 3, 0, 0, 0], "now")).status() == 201
      expect plant(ann, lot, 5).status() == 201
      sale = ann.post("{lot}/sales", trees_form([0, 4, 0, 0, 0]))
      expect sale.status() == 201 and send_cut(ann, lot, sale.text_at("id")).status() == 200
      registered
    })
  })
}

// Time is simulated, so a day passes at once. That suits any expiry, deadline or reminder.
test "an old session needs the password to delete the account" with scenarios {
  with_server(() => {
    ann = sign_up("ann")
    wait(day)
    expect ann.delete("/me").status() == 403
    expect ann.call("DELETE", "/me", `{"password":"ann password"}`).status() == 204
  })
}

// What happens when a write is sent again with its idempotency key.
import server/scenarios { Call, Reply, TestClient, day, kill, power_loss, start, wait }
import ./scenes {
  days_ago, log_in, new_officer, new_woodlot, plant, sign_up, survey_form, trees_form, trunks_form,
  with_server, woodlot_form,
}

test "a woodlot is saved once for each idempotency key, and survives a crash" with scenarios {
  with_server(() => {
    ann = sign_up("ann")
    for _ in 0..2 {
      keyed = ann.with_header("idempotency-key", "k")
      expect keyed.post("/woodlots", woodlot_form("Hill", [0; 5])).status() == 201
    }

    kill()
    start([])
    expect ann.get("/woodlots").int_at("items.size") == 1
  })
}

test "a planting is saved once for each idempotency key" with scenarios {
  with_server(() => {
    ann = sign_up("ann")
    lot = new_woodlot(ann)
    replies = [0, 1].map(_ => plant(ann.with_header("idempotency-key", "k"), lot, 5))
    expect replies[1].status() == 201 and replies[1].body == replies[0].body
    expect ann.get("{lot}/plantings").int_at("items.size") == 1
  })
}

test "a planting that's sent again days later is saved once" with scenarios {
  with_server(() => {
    ann = sign_up("ann")
    lot = new_woodlot(ann, keeping: [100, 0, 0, 0, 0], years: 5)
    survey = trunks_form([(10, "12")], days_ago(60))
    expect new_officer("juma").post("{lot}/surveys", survey).status() == 201
    planted_at = days_ago(10)
    id = plant(ann.with_header("idempotency-key", "p"), lot, 50, planted_at).text_at("id")

    wait(25h)
    expect plant(ann.with_header("idempotency-key", "p"), lot, 50, planted_at).text_at("id") == id

    wait(day * 29 - 25h)
    start([])
    again = log_in("ann")
    expect plant(again.with_header("idempotency-key", "p"), lot, 50, planted_at).text_at("id") == id
    expect again.get("{lot}/plantings").int_at("items.size") == 1
    expect again.get("{lot}/allowance").int_at("seedlings") == 50

    sale = again.post("{lot}/sales", trees_form([0, 100, 0, 0, 0]))
    expect sale.status() == 409 and sale.text_at("verdict.reason.code") == "below_reserve"
    expect sale.int_at("verdict.seedlings_needed") == 50
  })
}

test "a key keeps its first reply for 30 days, even once its record is deleted" with scenarios {
  with_server(() => {
    ann = sign_up("ann")
    lot = new_woodlot(ann)
    (keyed, planted_at) = (ann.with_header("idempotency-key", "p"), days_ago(10))
    id = plant(keyed, lot, 50, planted_at).text_at("id")

    wait(day * 29)
    other = plant(keyed, lot, 60, planted_at)
    expect other.status() == 409 and other.text_at("error") == "key_reused"
    expect ann.delete("{lot}/plantings/{id}").status() == 204
    repeated = plant(keyed, lot, 50, planted_at)
    expect repeated.status() == 201 and repeated.text_at("id") == id
    expect ann.get("{lot}/plantings").int_at("items.size") == 0

    wait(day * 2)
    again = log_in("ann")
    late = plant(again.with_header("idempotency-key", "p"), lot, 50, planted_at)
    expect late.status() == 201 and late.text_at("id") != id
    expect again.get("{lot}/plantings").int_at("items.size") == 1
  })
}

// Sends a request with a key of its own, and keeps it in `sent` along with its reply.
fn send_keyed(
  edit sent: List<(Call, Reply)>,
  client: TestClient,
  route: Str,
  body: Str = "",
) -> Reply {
  (method, path) = route.cut(' ')
  keyed = client.with_header("idempotency-key", "k{sent.size}")
  call = keyed.new_request(method, path else panic("a route has a path"), body)
  reply = call.send()
  expect reply.status() is 200 | 201 | 204
  sent.push((call, reply))
  reply
}

type Hours = Int where 0 <= it < 30 * 24

// If one of these ran again, it would get a new id or a 404, or undo a later change.
test "any write that's repeated within 30 days gets its first reply, and changes nothing" (
  to_spare: Hours,
  loses_power: Bool,
) with scenarios {
  with_server(() => {
    (ann, juma, admin) = (sign_up("ann"), new_officer("juma"), log_in("admin"))
    var sent = List<(Call, Reply)>()
    form = woodlot_form("Hill", [0; 5])
    lots = [0, 1].map(_ => send_keyed(edit sent, ann, "POST /woodlots", form).text_at("id"))
    lot = "/woodlots/{lots[0]}"
    _ = send_keyed(edit sent, ann, "DELETE /woodlots/{lots[1]}")
    _ = send_keyed(edit sent, ann, "PUT {lot}", woodlot_form("Valley", [0; 5]))
    expect ann.put(lot, form).status() == 200

    survey = send_keyed(edit sent, juma, "POST {lot}/surveys", survey_form(10)).text_at("id")
    sale = send_keyed(edit sent, ann, "POST {lot}/sales", trees_form([0, 5, 0, 0, 0])).text_at("id")
    _ = send_keyed(edit sent, ann, "POST {lot}/sales/{sale}/cut", `{"felled_at":"now"}`)
    felling = send_keyed(edit sent, ann, "POST {lot}/fellings", trees_form([0, 5, 0, 0, 0], "now"))
      .text_at("id")
    planting = send_keyed(
      edit sent,
      ann,
      "POST {lot}/plantings",
      `{"seedlings":5,"planted_at":"now"}`,
    ).text_at("id")
    for record in ["fellings/{sale}", "fellings/{felling}", "plantings/{planting}"] {
      _ = send_keyed(edit sent, ann, "DELETE {lot}/{record}")
    }

    _ = send_keyed(edit sent, juma, "DELETE {lot}/surveys/{survey}")
    bo = sign_up("bo")
    _ = send_keyed(edit sent, admin, "PUT /officers/bo")
    _ = send_keyed(edit sent, admin, "DELETE /officers/bo")

    wait(day * 30 - 1m - 1h * to_spare)
    if loses_power {
      power_loss()
      start([])
    }

    for (call, first) in sent {
      again = call.send()
      expect again.status() == first.status() and again.body == first.body
      expect bo.get(lot).status() == 404
    }

    expect ann.get("/woodlots").int_at("items.size") == 1 and ann.get(lot).text_at("name") == "Hill"
    for records in ["surveys", "fellings", "plantings"] {
      expect ann.get("{lot}/{records}").int_at("items.size") == 0
    }
  })
}

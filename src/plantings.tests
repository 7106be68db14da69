import server/scenarios
import ./scenes { days_ago, new_officer, new_woodlot, plant, sign_up, with_server }

test "an owner records plantings, lists them latest first and withdraws one" with scenarios {
  with_server(() => {
    (ann, juma) = (sign_up("ann"), new_officer("juma"))
    lot = new_woodlot(ann)
    form = `{"seedlings":200,"planted_at":"2027-02-01T11:00:00+03:00","note":"Pines"}`
    saved = ann.post("{lot}/plantings", form)
    expect saved.status() == 201 and saved.int_at("seedlings") == 200
    expect saved.text_at("planted_at") == "2027-02-01T08:00:00.000Z"
      and saved.text_at("note") == "Pines"
    expect plant(ann, lot, 1, days_ago(900)).status() == 201
    expect plant(ann, lot, 1_000_000, days_ago(500)).status() == 201

    first = juma.get("{lot}/plantings?limit=2")
    expect first.json_at("items.0") == saved.body and first.int_at("items.1.seedlings") == 1_000_000
    last = juma.get("{lot}/plantings?from={first.text_at("next")}")
    expect last.int_at("items.0.seedlings") == 1 and last.json_at("next") == "null"
    expect ann.get("{lot}/allowance").text_at("error") == "no_survey"

    path = "{lot}/plantings/{saved.text_at("id")}"
    expect ann.delete(path).status() == 204
    expect ann.delete(path).status() == 404
    expect ann.get("{lot}/plantings").int_at("items.size") == 2
  })
}

test "an impossible planting is refused" with scenarios {
  with_server(() => {
    ann = sign_up("ann")
    lot = new_woodlot(ann)
    for count in [0, -1, 1_000_001] { expect plant(ann, lot, count).status() == 400 }
    for form in [
      `{"seedlings":2.5,"planted_at":"now"}`,
      `{"seedlings":1}`,
      `{"seedlings":1,"planted_at":null}`,
    ] {
      expect ann.post("{lot}/plantings", form).status() == 400
    }

    long_note = "\{\"seedlings\":1,\"planted_at\":\"now\",\"note\":\"{"a".repeat(501)}\"}"
    expect ann.post("{lot}/plantings", long_note).status() == 400
    for days in [-1, 10_000] {
      refused = plant(ann, lot, 1, days_ago(days))
      expect refused.status() == 400 and refused.text_at("error") == "bad_time"
    }

    expect ann.get("{lot}/plantings").int_at("items.size") == 0
  })
}

test "an officer only reads plantings, and another owner can't find them" with scenarios {
  with_server(() => {
    (ann, bo, juma) = (sign_up("ann"), sign_up("bo"), new_officer("juma"))
    lot = new_woodlot(ann)
    id = plant(ann, lot, 5).text_at("id")
    for refused in [plant(juma, lot, 5), juma.delete("{lot}/plantings/{id}")] {
      expect refused.status() == 403 and refused.text_at("error") == "not_owner"
    }

    expect plant(bo, lot, 5).status() == 404
    expect bo.get("{lot}/plantings").status() == 404
    expect bo.delete("{lot}/plantings/{id}").status() == 404
    expect ann.delete("{new_woodlot(ann)}/plantings/{id}").status() == 404
    expect juma.get("{lot}/plantings").int_at("items.size") == 1
  })
}

test "a planting is saved once for each idempotency key" with scenarios {
  with_server(() => {
    ann = sign_up("ann")
    lot = new_woodlot(ann)
    replies = [0, 1].map(_ => plant(ann.with_header("idempotency-key", "k"), lot, 5))
    expect replies[1].status() == 201 and replies[1].body == replies[0].body
    expect ann.get("{lot}/plantings").int_at("items.size") == 1
  })
}

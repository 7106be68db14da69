import tasks
import server/scenarios { TestClient, kill, start }
import ./scenes {
  ClassRate, counted, days_ago, new_officer, new_woodlot, plant, Rates, sign_up, trees_form,
  trunks_form, with_server,
}

test "an owner records plantings, lists them latest first and withdraws one" with scenarios {
  with_server(() => {
    (ann, juma) = (sign_up("ann"), new_officer("juma"))
    lot = new_woodlot(ann)
    form = `{"seedlings":200,"planted_at":"2027-02-01T11:00:00+03:00","note":"Pines"}`
    saved = ann.post("{lot}/plantings", form)
    expect saved.status() == 201 and saved.int_at("seedlings") == 200
    expect saved.text_at("planted_at") == "2027-02-01T08:00:00.000Z"
      and saved.text_at("note") == "Pines"
    expect plant(ann, lot, 1, days_ago(900)).status() == 201
    expect plant(ann, lot, 1_000_000, days_ago(500)).status() == 201

    first = juma.get("{lot}/plantings?limit=2")
    expect first.json_at("items.0") == saved.body and first.int_at("items.1.seedlings") == 1_000_000
    last = juma.get("{lot}/plantings?from={first.text_at("next")}")
    expect last.int_at("items.0.seedlings") == 1 and last.json_at("next") == "null"
    expect ann.get("{lot}/allowance").text_at("error") == "no_survey"

    path = "{lot}/plantings/{saved.text_at("id")}"
    expect ann.delete(path).status() == 204
    expect ann.delete(path).status() == 404
    expect ann.get("{lot}/plantings").int_at("items.size") == 2
  })
}

test "an impossible planting is refused" with scenarios {
  with_server(() => {
    ann = sign_up("ann")
    lot = new_woodlot(ann)
    for count in [0, -1, 1_000_001] { expect plant(ann, lot, count).status() == 400 }
    for form in [
      `{"seedlings":2.5,"planted_at":"now"}`,
      `{"seedlings":1}`,
      `{"seedlings":1,"planted_at":null}`,
    ] {
      expect ann.post("{lot}/plantings", form).status() == 400
    }

    long_note = "\{\"seedlings\":1,\"planted_at\":\"now\",\"note\":\"{"a".repeat(501)}\"}"
    expect ann.post("{lot}/plantings", long_note).status() == 400
    for days in [-1, 10_000] {
      refused = plant(ann, lot, 1, days_ago(days))
      expect refused.status() == 400 and refused.text_at("error") == "bad_time"
    }

    expect ann.get("{lot}/plantings").int_at("items.size") == 0
  })
}

test "an officer only reads plantings, and another owner can't find them" with scenarios {
  with_server(() => {
    (ann, bo, juma) = (sign_up("ann"), sign_up("bo"), new_officer("juma"))
    lot = new_woodlot(ann)
    id = plant(ann, lot, 5).text_at("id")
    for refused in [plant(juma, lot, 5), juma.delete("{lot}/plantings/{id}")] {
      expect refused.status() == 403 and refused.text_at("error") == "not_owner"
    }

    expect plant(bo, lot, 5).status() == 404
    expect bo.get("{lot}/plantings").status() == 404
    expect bo.delete("{lot}/plantings/{id}").status() == 404
    expect ann.delete("{new_woodlot(ann)}/plantings/{id}").status() == 404
    expect juma.get("{lot}/plantings").int_at("items.size") == 1
  })
}

// Nine in ten saplings survive each year.
fn young_rates(growth_cm: F64 = 2.0) -> Rates {
  Rates { sapling: ClassRate { growth_cm, survival: 0.9 } }
}

// 450 large sawlogs, and no young trees.
fn one_age(measured_at: Str = "now", growth_cm: F64 = 2.0) -> Text {
  trunks_form([(45, "35")], measured_at, young_rates(growth_cm))
}

fn seedlings_of(owner: TestClient, lot: Str) -> Int {
  owner.get("{lot}/allowance").int_at("seedlings")
}

// One field of the projection, for this year and the next six.
fn projected(owner: TestClient, lot: Str, field: Str) -> List<Int> {
  reply = owner.get("{lot}/projection?years=6")
  List.filled_by(7, year => reply.int_at("years.{year}.{field}"))
}

test "seedlings grow into saplings and then poles, at the survey's rates" with scenarios {
  with_server(() => {
    (ann, juma) = (sign_up("ann"), new_officer("juma"))
    lots = [2.0, 3.0, 0.0].map(growth_cm => {
      lot = new_woodlot(ann)
      expect juma.post("{lot}/surveys", one_age(growth_cm: growth_cm)).status() == 201
      expect plant(ann, lot, 1_000).status() == 201
      lot
    })

    expect projected(ann, lots[0], "seedlings") == [1000, 900, 810, 729, 656, 0, 0]
    expect projected(ann, lots[0], "standing.sapling") == [0, 0, 0, 0, 0, 590, 425]
    expect projected(ann, lots[0], "standing.small_pole") == [0, 0, 0, 0, 0, 0, 106]
    offer = ann.post("{lots[0]}/test-offer", trees_form([0, 100, 0, 0, 0]))
    expect offer.text_at("reason.code") == "too_few_trees"
    expect offer.text_at("possible_from") == "2033-03-01"
    expect offer.json_at("seedlings_needed") == "null"

    expect projected(ann, lots[1], "standing.sapling")[..6] == [0, 0, 0, 0, 656, 413]
    expect projected(ann, lots[1], "standing.small_pole")[..6] == [0, 0, 0, 0, 0, 177]
    expect projected(ann, lots[2], "seedlings")[6] == 531
    expect projected(ann, lots[2], "standing.sapling")[6] == 0
  })
}

test "a planting that a survey counted isn't added to it" with scenarios {
  with_server(() => {
    (ann, juma) = (sign_up("ann"), new_officer("juma"))
    lot = new_woodlot(ann)
    _ = juma.post("{lot}/surveys", one_age(days_ago(800)))
    _ = plant(ann, lot, 200)
    _ = plant(ann, lot, 300, days_ago(900))
    _ = plant(ann, lot, 1_000, days_ago(500))
    listed = ann.get("{lot}/plantings")
    expect [0, 1, 2].map(i => listed.int_at("items.{i}.seedlings")) == [200, 1_000, 300]
    expect seedlings_of(ann, lot) == 1_010

    survey =
      juma.post("{lot}/surveys", trunks_form([(45, "35"), (30, "0.1")], rates: young_rates()))
    expect seedlings_of(ann, lot) == 0 and counted(ann, lot, "standing") == [300, 0, 0, 0, 450]
    expect juma.delete("{lot}/surveys/{survey.text_at("id")}").status() == 204
    expect seedlings_of(ann, lot) == 1_010
  })
}

test "seedlings count toward the sapling reserve, and no felling takes them" with scenarios {
  with_server(() => {
    (ann, juma) = (sign_up("ann"), new_officer("juma"))
    lot = new_woodlot(ann, keeping: [120, 0, 0, 0, 0], years: 5)
    _ = juma.post("{lot}/surveys", trunks_form([(5, "5"), (10, "35")]))
    _ = plant(ann, lot, 100)
    expect counted(ann, lot, "allowance") == [0, 0, 0, 0, 100]

    expect ann.post("{lot}/fellings", trees_form([80, 0, 0, 0, 0], "now")).status() == 201
    expect counted(ann, lot, "standing") == [0, 0, 0, 0, 100] and seedlings_of(ann, lot) == 100
    reply = ann.get("{lot}/allowance")
    expect reply.text_at("shortfall.class") == "sapling" and reply.int_at("shortfall.trees") == 100
    expect reply.int_at("seedlings_needed") == 20
  })
}

const hundred_sawlogs = `{"trees":{"large_sawlog":100}}`

test "planting the seedlings needed gets a sale accepted, and it stays if they die" with scenarios {
  with_server(() => {
    ann = sign_up("ann")
    lot = new_woodlot(ann, keeping: [50, 0, 0, 0, 0], years: 10)
    expect new_officer("juma").post("{lot}/surveys", one_age()).status() == 201
    expect counted(ann, lot, "allowance") == [0; 5]
    expect ann.get("{lot}/allowance").int_at("seedlings_needed") == 438
    refused = ann.post("{lot}/sales", hundred_sawlogs)
    expect refused.status() == 409 and refused.json_at("verdict.possible_from") == "null"
    expect refused.int_at("verdict.seedlings_needed") == 438

    id = plant(ann, lot, 437).text_at("id")
    nearly = ann.post("{lot}/sales", hundred_sawlogs)
    expect nearly.status() == 409 and nearly.int_at("verdict.seedlings_needed") == 1
    expect nearly.json_at("verdict.reason")
      == `{"code":"below_reserve","class":"sapling","year_from":"2037-03-01","trees":49}`

    _ = plant(ann, lot, 1)
    for _ in 0..2 {
      reply = ann.get("{lot}/allowance")
      expect reply.int_at("seedlings") == 438 and reply.int_at("seedlings_needed") == 0
      expect reply.json_at("shortfall") == "null"
      expect counted(ann, lot, "standing") == [0, 0, 0, 0, 450]
      expect counted(ann, lot, "allowance") == [0, 0, 0, 0, 450]
      kill()
      start([])
    }

    expect ann.post("{lot}/test-offer", hundred_sawlogs).int_at("seedlings_needed") == 0
    sale = ann.post("{lot}/sales", hundred_sawlogs)
    expect sale.status() == 201

    expect ann.delete("{lot}/plantings/{id}").status() == 204
    expect ann.get("{lot}/fellings").json_at("items") == "[{sale.body}]"
    expect counted(ann, lot, "standing") == [0, 0, 0, 0, 350]
    expect counted(ann, lot, "allowance") == [0; 5]
    short = ann.get("{lot}/allowance")
    expect short.int_at("seedlings") == 1 and short.int_at("seedlings_needed") == 437
    expect short.json_at("shortfall")
      == `{"code":"below_reserve","class":"sapling","year_from":"2027-03-01","trees":1}`
  })
}

test "planting mends a shortage of poles, unless it comes before any seedling is one"
    with scenarios {
  with_server(() => {
    rates = Rates { ..young_rates(), small_pole: ClassRate { survival: 0.9 } }
    survey = trunks_form([(10, "12")], rates: rates)
    ann = sign_up("ann")
    lot = new_woodlot(ann, keeping: [0, 40, 0, 0, 0], years: 10)
    expect new_officer("juma").post("{lot}/surveys", survey).status() == 201
    expect ann.get("{lot}/allowance").int_at("seedlings_needed") == 22
    expect ann.post("{lot}/test-offer", trees_form([0, 30, 0, 0, 0])).int_at("seedlings_needed")
      == 67
    too_soon = ann.post("{lot}/test-offer", trees_form([0, 40, 0, 0, 0]))
    expect too_soon.json_at("seedlings_needed") == "null"
    expect too_soon.text_at("reason.year_from") == "2031-03-01"
  })
}

test "of two buyers and a planting at once, no more is sold than the planting spares"
    with scenarios {
  with_server(() => {
    rates = Rates { ..young_rates(), small_pole: ClassRate { survival: 0.9 } }
    survey = trunks_form([(10, "12")], rates: rates)
    ann = sign_up("ann")
    lot = new_woodlot(ann, keeping: [0, 40, 0, 0, 0], years: 10)
    expect new_officer("juma").post("{lot}/surveys", survey).status() == 201
    offer = trees_form([0, 30, 0, 0, 0])
    statuses = simulate(only: [], () => tasks.map_index(3, i => {
      if i == 0 { plant(ann, lot, 67).status() } else { ann.post("{lot}/sales", offer).status() }
    }))

    // Both buyers may have come before the planting, and then a third gets the trees.
    expect statuses[0] == 201
    expect [statuses[1], statuses[2], ann.post("{lot}/sales", offer).status()].sorted()
      == [201, 409, 409]
    expect ann.get("{lot}/allowance").json_at("shortfall") == "null"
  })
}

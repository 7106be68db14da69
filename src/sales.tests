import tasks
import time
import server/scenarios { TestClient, day, kill, move_clock, start }
import ./scenes {
  ClassRate, counted, days_ago, log_in, new_officer, new_woodlot, Rates, send_cut, sign_up,
  survey_form, trees_form, trunks_form, with_server, woodlot_form,
}

test "testing an offer saves nothing, and a sale uses up the allowance" with scenarios {
  with_server(() => {
    ann = sign_up("ann")
    lot = new_woodlot(ann, keeping: [0, 60, 0, 0, 0])
    expect new_officer("juma").post("{lot}/surveys", survey_form(10)).status() == 201
    expect ann.post("{lot}/test-offer", trees_form([0, 40, 0, 0, 0])).json_at("is_allowed")
      == "true"
    expect ann.post("{lot}/sales", trees_form([0, 30, 0, 0, 0])).status() == 201

    refused = ann.post("{lot}/sales", trees_form([0, 11, 0, 0, 0]))
    expect refused.status() == 409
    expect refused.json_at("verdict")
      == ann.post("{lot}/test-offer", trees_form([0, 11, 0, 0, 0])).body
    expect refused.json_at("verdict.reason")
      == `{"code":"below_reserve","class":"small_pole","year_from":"2027-03-01","trees":59}`
    expect refused.json_at("verdict.possible_in_year") == "null"
    expect ann.post("{lot}/sales", `{"trees":{"sapling":1,"small_pole":1}}`).status() == 400
    expect log_in("juma").post("{lot}/sales", trees_form([0, 1, 0, 0, 0])).status() == 403
    expect ann.get("{lot}/allowance").int_at("poles") == 10
  })
}

test "a refusal says whether the reserve would be missed even without the sale" with scenarios {
  with_server(() => {
    // A tenth of the large sawlogs die each year, so 20 become 18, 16.2 and then 14.58.
    rates = Rates { large_sawlog: ClassRate { survival: 0.9 } }
    form = trunks_form([(2, "31"), (10, "12.5")], rates: rates)
    ann = sign_up("ann")
    lot = new_woodlot(ann, keeping: [0, 60, 0, 0, 0])
    expect new_officer("juma").post("{lot}/surveys", form).status() == 201
    too_many = `{"code":"below_reserve","class":"small_pole","year_from":"2027-03-01","trees":59}`
    dying = `{"code":"below_reserve","class":"large_sawlog","year_from":"2030-03-01","trees":14}`

    only_the_sale = ann.post("{lot}/test-offer", trees_form([0, 41, 0, 0, 0]))
    expect only_the_sale.json_at("reason") == too_many
    expect only_the_sale.json_at("shortfall_without_sale") == "null"

    _ = ann.put(lot, woodlot_form("Hill", [0, 60, 0, 0, 15]))
    both = ann.post("{lot}/sales", trees_form([0, 41, 0, 0, 0]))
    expect both.json_at("verdict.reason") == too_many
    expect both.json_at("verdict.shortfall_without_sale") == dying

    short_anyway = ann.post("{lot}/test-offer", trees_form([0, 1, 0, 0, 0]))
    expect short_anyway.json_at("reason") == dying
    expect short_anyway.json_at("shortfall_without_sale") == dying
    expect ann.get("{lot}/allowance").json_at("shortfall") == dying
  })
}

test "a refused sale is accepted on the promised day, and not the day before" with scenarios {
  with_server(() => {
    // Half of the saplings become poles each year, which makes 100, 100, 110 and then 125 poles.
    form = survey_form(10, rates: Rates { sapling: ClassRate { growth_cm: 5.0 } }, new_saplings: 20)
    ann = sign_up("ann")
    lot = new_woodlot(ann, keeping: [0, 60, 0, 0, 0])
    expect new_officer("juma").post("{lot}/surveys", form).status() == 201
    refused = ann.post("{lot}/test-offer", trees_form([0, 65, 0, 0, 0]))
    expect refused.int_at("possible_in_year") == 2030
    expect refused.text_at("possible_from") == "2030-03-01"

    move_clock(day * (366 + 365 + 364))
    expect log_in("ann").post("{lot}/sales", trees_form([0, 65, 0, 0, 0])).status() == 409
    move_clock(day)
    expect log_in("ann").post("{lot}/sales", trees_form([0, 65, 0, 0, 0])).status() == 201
  })
}

test "of three buyers at once, only one gets the spare trees" with scenarios {
  with_server(() => {
    ann = sign_up("ann")
    lot = new_woodlot(ann, keeping: [0, 60, 0, 0, 0])
    expect new_officer("juma").post("{lot}/surveys", survey_form(10)).status() == 201
    statuses = simulate(only: [], () => {
      tasks.map_index(3, _ => ann.post("{lot}/sales", trees_form([0, 25, 0, 0, 0])).status())
    })

    expect statuses.sorted() == [201, 409, 409]
  })
}

fn sell_ten(owner: TestClient, lot: Str, number: Int) -> scenarios.Reply {
  owner.with_header("idempotency-key", "sale-{number}")
    .post("{lot}/sales", trees_form([0, 10, 0, 0, 0]))
}

test "whatever fails, a confirmed sale is kept and a retry doesn't sell twice" with scenarios {
  set_time_limit(5m)
  with_server(() => {
    ann = sign_up("ann")
    lot = new_woodlot(ann, keeping: [0, 60, 0, 0, 0])
    expect new_officer("juma").post("{lot}/surveys", survey_form(10)).status() == 201
    replies = simulate(() => tasks.map_index(3, i => sell_ten(ann, lot, i)))
    saved = ann.get("{lot}/fellings")
    for reply in replies {
      if reply.end is :status(201) { expect saved.contains(reply.text_at("id")) }
    }

    for i in 0..3 { expect sell_ten(ann, lot, i).status() == 201 }
    expect ann.get("{lot}/allowance").int_at("poles") == 10
  })
}

test "an allowance can be offered and sold just as it was sent" with scenarios {
  with_server(() => {
    ann = sign_up("ann")
    lot = new_woodlot(ann, keeping: [0, 60, 0, 0, 0])
    expect new_officer("juma").post("{lot}/surveys", survey_form(10)).status() == 201
    offer = "\{\"trees\":{ann.get("{lot}/allowance").json_at("allowance")}}"
    expect ann.post("{lot}/test-offer", offer).status() == 200
    expect ann.post("{lot}/sales", offer).int_at("trees.small_pole") == 40
  })
}

const sixty_sawlogs = `{"trees":{"large_sawlog":60}}`

// Ann keeps 40 of her 100 large sawlogs, and sells the rest. Returns the woodlot and the sale.
fn sell_sixty(ann: TestClient, juma: TestClient) -> (Text, scenarios.Reply) {
  lot = new_woodlot(ann, keeping: [0, 0, 0, 0, 40], years: 5)
  expect juma.post("{lot}/surveys", trunks_form([(10, "35")])).status() == 201
  sale = ann.post("{lot}/sales", sixty_sawlogs)
  expect sale.status() == 201 and sale.json_at("felled_at") == "null"
  (lot, sale)
}

test "sold trees aren't sold again because a survey found them standing" with scenarios {
  with_server(() => {
    (ann, juma) = (sign_up("ann"), new_officer("juma"))
    (lot, _) = sell_sixty(ann, juma)
    survey = juma.post("{lot}/surveys", trunks_form([(10, "35")]))
    expect survey.int_at("estimated.large_sawlog") == 100
    for _ in 0..2 {
      expect ann.post("{lot}/sales", sixty_sawlogs).status() == 409
      expect counted(ann, lot, "standing") == [0, 0, 0, 0, 40]
      expect counted(ann, lot, "sold_standing") == [0, 0, 0, 0, 60]
      expect counted(ann, lot, "allowance") == [0; 5]
      one_more = ann.post("{lot}/sales", trees_form([0, 0, 0, 0, 1]))
      expect one_more.status() == 409 and one_more.text_at("verdict.reason.code") == "below_reserve"
      kill()
      start([])
    }
  })
}

test "a sale that's cut stays subtracted until a survey has missed its trees" with scenarios {
  with_server(() => {
    (ann, juma) = (sign_up("ann"), new_officer("juma"))
    (lot, sale) = sell_sixty(ann, juma)
    _ = juma.post("{lot}/surveys", trunks_form([(10, "35")]))
    cut = send_cut(ann, lot, sale.text_at("id"))
    expect cut.status() == 200 and cut.text_at("sold_at") == sale.text_at("sold_at")
    expect ann.get("{lot}/fellings").json_at("items") == "[{cut.body}]"
    expect counted(ann, lot, "standing") == [0, 0, 0, 0, 40]
    expect counted(ann, lot, "sold_standing") == [0; 5]

    _ = juma.post("{lot}/surveys", trunks_form([(4, "35")]))
    expect counted(ann, lot, "standing") == [0, 0, 0, 0, 40]
  })
}

test "an owner who forgot to mark a sale cut can date it before the survey" with scenarios {
  with_server(() => {
    (ann, juma) = (sign_up("ann"), new_officer("juma"))
    (lot, sale) = sell_sixty(ann, juma)
    (id, sold_at) = (sale.text_at("id"), sale.text_at("sold_at"))
    _ = juma.post("{lot}/surveys", trunks_form([(4, "35")]))

    too_early = (time.parse(sold_at) else panic("that isn't a time")) - 1s
    for wrong in [too_early, Clock.now() + 1m] {
      refused = send_cut(ann, lot, id, "{wrong}")
      expect refused.status() == 400 and refused.text_at("error") == "bad_time"
    }

    for undated in ["\{}", `{"felled_at":null}`] {
      refused = ann.post("{lot}/sales/{id}/cut", undated)
      expect refused.status() == 400 and refused.text_at("message").contains("felled_at")
    }

    by_officer = send_cut(juma, lot, id)
    expect by_officer.status() == 403 and by_officer.text_at("error") == "not_owner"
    expect send_cut(sign_up("bo"), lot, id).status() == 404
    expect send_cut(ann, new_woodlot(ann), id).status() == 404
    expect counted(ann, lot, "standing") == [0; 5]
    expect counted(ann, lot, "sold_standing") == [0, 0, 0, 0, 60]

    expect send_cut(ann, lot, id, sold_at).status() == 200
    expect counted(ann, lot, "standing") == [0, 0, 0, 0, 40]

    // A correction that's refused leaves the time as it was.
    expect send_cut(ann, lot, id, "{too_early}").status() == 400
    expect ann.get("{lot}/fellings").text_at("items.0.felled_at") == sold_at
  })
}

test "a cut, a survey and a second buyer at once don't free the sold trees" with scenarios {
  with_server(() => {
    (ann, juma) = (sign_up("ann"), new_officer("juma"))
    (lot, sale) = sell_sixty(ann, juma)
    move_clock(1m)
    survey = trunks_form([(10, "35")], "{Clock.now()}")
    move_clock(1m)
    statuses = simulate(only: [], () => tasks.map_index(3, i => match i {
      0 => send_cut(ann, lot, sale.text_at("id")).status()
      1 => juma.post("{lot}/surveys", survey).status()
      else => ann.post("{lot}/sales", sixty_sawlogs).status()
    }))

    expect statuses == [200, 201, 409]
    expect counted(ann, lot, "standing") == [0, 0, 0, 0, 40]
  })
}

test "sold trees that have grown come off a larger class, until the sale is deleted"
    with scenarios {
  with_server(() => {
    (ann, juma) = (sign_up("ann"), new_officer("juma"))
    lot = new_woodlot(ann)
    _ = juma.post("{lot}/surveys", trunks_form([(5, "16"), (10, "29.5")]))
    id = ann.post("{lot}/sales", trees_form([0, 0, 0, 60, 0])).text_at("id")
    _ = juma.post("{lot}/surveys", trunks_form([(5, "16"), (2, "29.9"), (8, "30")]))
    expect counted(ann, lot, "standing") == [0, 0, 50, 0, 40]

    expect ann.delete("{lot}/fellings/{id}").status() == 204
    expect counted(ann, lot, "standing") == [0, 0, 50, 20, 80]
    expect counted(ann, lot, "sold_standing") == [0; 5]
  })
}

test "a sale's excess comes off the larger trees of a survey that's entered late" with scenarios {
  with_server(() => {
    (ann, juma) = (sign_up("ann"), new_officer("juma"))
    lot = new_woodlot(ann)
    _ = juma.post("{lot}/surveys", trunks_form([(10, "29.5")], days_ago(300)))
    id = ann.post("{lot}/sales", trees_form([0, 0, 0, 60, 0])).text_at("id")
    _ = juma.post("{lot}/surveys", trunks_form([(10, "30")], days_ago(7)))
    expect counted(ann, lot, "standing") == [0, 0, 0, 0, 40]

    expect send_cut(ann, lot, id).status() == 200
    expect counted(ann, lot, "standing") == [0, 0, 0, 0, 40]

    // So does a felling's.
    expect ann.post("{lot}/fellings", trees_form([0, 0, 0, 10, 0], "now")).status() == 201
    expect counted(ann, lot, "standing") == [0, 0, 0, 0, 30]
  })
}

test "a sale's excess comes off the nearest class, if a new survey finds its trees smaller"
    with scenarios {
  with_server(() => {
    (ann, juma) = (sign_up("ann"), new_officer("juma"))
    lot = new_woodlot(ann)
    _ = juma.post("{lot}/surveys", trunks_form([(10, "30")], days_ago(300)))
    expect ann.post("{lot}/sales", sixty_sawlogs).status() == 201
    _ = juma.post("{lot}/surveys", trunks_form([(5, "16"), (10, "29.5")]))
    expect counted(ann, lot, "standing") == [0, 0, 50, 40, 0]
  })
}

test "README.md's example gets its answers, and the same survey again changes nothing"
    with scenarios {
  with_server(() => {
    (asha, juma) = (sign_up("asha"), new_officer("juma"))
    lot = new_woodlot(asha, keeping: [200, 100, 80, 60, 10], years: 5)
    survey = """
      \{"measured_at": "now", "area_ha": 2, "new_saplings_per_ha": 60, "plots": [
        \{"area_m2": 200, "diameters_cm": [3, 4.5, 6, 7, 8, 9, 11, 12.5, 14, 16, 18, 22, 31]},
        \{"area_m2": 200, "diameters_cm": [2, 5, 5.5, 7, 8, 9.5, 10, 12, 13, 17, 19, 24, 27]}],
      "rates": \{
        "sapling": \{"growth_cm": 2, "survival": 0.9},
        "small_pole": \{"growth_cm": 1.8, "survival": 0.95},
        "large_pole": \{"growth_cm": 1.5, "survival": 0.97},
        "small_sawlog": \{"growth_cm": 1.2, "survival": 0.98},
        "large_sawlog": \{"growth_cm": 0.8, "survival": 0.98}}}
      """

    _ = juma.post("{lot}/surveys", survey)
    expect counted(asha, lot, "standing") == [600, 300, 200, 150, 50]
    expect counted(asha, lot, "allowance") == [0, 200, 120, 90, 40]
    verdict = asha.post("{lot}/test-offer", trees_form([0, 0, 0, 0, 100]))
    expect verdict.text_at("reason.code") == "too_few_trees"
      and verdict.int_at("reason.trees") == 50
    expect verdict.text_at("possible_from") == "2030-03-01"

    expect asha.post("{lot}/sales", trees_form([0, 0, 0, 0, 30])).status() == 201
    for _ in 0..2 {
      expect counted(asha, lot, "standing") == [600, 300, 200, 150, 20]
      expect counted(asha, lot, "allowance") == [0, 200, 120, 90, 10]
      expect juma.post("{lot}/surveys", survey).status() == 201
    }
  })
}

test "only the number of sold trees is sure, once they have grown into another class"
    with scenarios {
  with_server(() => {
    (ann, juma) = (sign_up("ann"), new_officer("juma"))
    lot = new_woodlot(ann)
    _ = juma.post("{lot}/surveys", trunks_form([(10, "19"), (10, "29")], days_ago(300)))
    expect ann.post("{lot}/sales", trees_form([0, 0, 0, 100, 0])).status() == 201
    _ = juma.post("{lot}/surveys", trunks_form([(10, "20"), (10, "30")]))
    expect counted(ann, lot, "standing") == [0, 0, 0, 0, 100]
    expect counted(ann, lot, "sold_standing") == [0, 0, 0, 100, 0]
  })
}

fn expect_bad_request(reply: scenarios.Reply, message: Str) {
  expect reply.status() == 400 and reply.text_at("message") == message
}

test "an offer and a felling list their trees alike, but only a felling may have saplings"
    with scenarios {
  with_server(() => {
    ann = sign_up("ann")
    lot = new_woodlot(ann)
    expect new_officer("juma").post("{lot}/surveys", trunks_form([(10, "12")])).status() == 201
    for (route, rest) in [("sales", ""), ("test-offer", ""), ("fellings", `,"felled_at":"now"`)] {
      for (trees, message) in [
        ("\{}", "trees: needs at least one tree"),
        (`{"small_pole":0}`, "trees: needs at least one tree"),
        (`{"small_pole":10000000001}`, "trees.small_pole: must be 0 to 10000000000"),
      ] {
        expect_bad_request(ann.post("{lot}/{route}", "\{\"trees\":{trees}{rest}}"), message)
      }
    }

    expect ann.post("{lot}/fellings", trees_form([1, 0, 0, 0, 0], "now")).status() == 201
    for count in [-1, 10_000_000_001] {
      refused = ann.post("{lot}/fellings", trees_form([count, 0, 0, 0, 0], "now"))
      expect_bad_request(refused, "trees.sapling: must be 0 to 10000000000")
    }

    for route in ["sales", "test-offer"] {
      for count in [1, -1, 10_000_000_001] {
        refused = ann.post("{lot}/{route}", trees_form([count, 0, 0, 0, 0]))
        expect_bad_request(refused, "trees.sapling: saplings aren't for sale")
      }
    }
  })
}

import server/scenarios { TestClient }
import ./scenes {
  ClassRate, counted, days_ago, new_officer, new_woodlot, Rates, send_cut, sign_up, trees_form,
  trunks_form, with_server,
}

test "an owner records fellings, lists them newest first and withdraws one" with scenarios {
  with_server(() => {
    (ann, juma) = (sign_up("ann"), new_officer("juma"))
    path = "{new_woodlot(ann)}/fellings"
    id = ann.post(path, trees_form([0, 5, 0, 0, 0], "now")).text_at("id")
    expect ann.post(path, trees_form([0, 7, 0, 0, 0], "2026-01-01T08:00:00+03:00")).status() == 201

    first = juma.get("{path}?limit=1")
    expect first.text_at("items.0.id") == id and first.json_at("items.0.sold_at") == "null"
    expect juma.get("{path}?from={first.text_at("next")}").int_at("items.0.trees.small_pole") == 7

    expect juma.post(path, trees_form([0, 5, 0, 0, 0], "now")).status() == 403
    expect juma.delete("{path}/{id}").status() == 403
    expect ann.delete("{path}/{id}").status() == 204
    expect ann.delete("{path}/{id}").status() == 404
  })
}

test "an impossible felling is refused" with scenarios {
  with_server(() => {
    ann = sign_up("ann")
    path = "{new_woodlot(ann)}/fellings"
    for count in [0, -1, Int.max_value()] {
      expect ann.post(path, trees_form([0, count, 0, 0, 0], "now")).status() == 400
    }

    expect ann.post(path, `{"trees":{"small_pole":1.5},"felled_at":"now"}`).status() == 400
    expect ann.post(path, trees_form([0, 1, 0, 0, 0], "2027-03-02T08:00:00Z")).status() == 400
    for word in ["", "Now", "today"] {
      expect ann.post(path, trees_form([0, 1, 0, 0, 0], word))
        .text_at("message")
        .contains("felled_at")
    }
  })
}

test "the year 2000 begins at midnight in Tanzania" with scenarios {
  with_server(() => {
    ann = sign_up("ann")
    path = "{new_woodlot(ann)}/fellings"
    expect ann.post(path, trees_form([0, 1, 0, 0, 0], "2000-01-01T00:00:00+03:00")).status() == 201
    expect ann.post(path, trees_form([0, 1, 0, 0, 0], "1999-12-31T23:59:59+03:00")).status() == 400
    expect ann.post(path, trees_form([0, 1, 0, 0, 0], "0000-01-01T00:00:00+23:00")).status() == 400
  })
}

test "trees that had outgrown their class when they were felled can't be sold" with scenarios {
  with_server(() => {
    ann = sign_up("ann")
    lot = new_woodlot(ann)
    survey = trunks_form([(5, "16"), (6, "29.5"), (1, "35")], "2026-05-05T09:00:00Z")
    expect new_officer("juma").post("{lot}/surveys", survey).status() == 201
    expect counted(ann, lot, "standing") == [0, 0, 50, 60, 10]

    // An offer can't draw on the class below, as a felling does.
    offer = trees_form([0, 0, 0, 0, 11])
    expect ann.post("{lot}/test-offer", offer).text_at("reason.code") == "too_few_trees"
    expect ann.post("{lot}/sales", offer).text_at("verdict.reason.code") == "too_few_trees"

    felling = ann.post("{lot}/fellings", trees_form([0, 0, 0, 0, 80], "now"))
    expect felling.status() == 201 and counted(ann, lot, "standing") == [0, 0, 40, 0, 0]
    expect send_cut(ann, lot, felling.text_at("id")).status() == 404
  })
}

test "felled poles that had grown on paper can't be sold as larger ones" with scenarios {
  with_server(() => {
    ann = sign_up("ann")
    lot = new_woodlot(ann)
    survey =
      trunks_form([(10, "12")], days_ago(400), Rates { small_pole: ClassRate { growth_cm: 2.5 } })
    expect new_officer("juma").post("{lot}/surveys", survey).status() == 201
    expect counted(ann, lot, "standing") == [0, 50, 50, 0, 0]

    felling = ann.post("{lot}/fellings", trees_form([0, 100, 0, 0, 0], "now"))
    expect felling.status() == 201 and counted(ann, lot, "standing") == [0; 5]
    sale = ann.post("{lot}/sales", trees_form([0, 0, 50, 0, 0]))
    expect sale.status() == 409 and sale.text_at("verdict.reason.code") == "too_few_trees"

    expect ann.delete("{lot}/fellings/{felling.text_at("id")}").status() == 204
    expect counted(ann, lot, "standing") == [0, 50, 50, 0, 0]
  })
}

// What's left of 20 saplings, 30 small poles, 40 large poles and 50 large sawlogs.
fn left_after(owner: TestClient, officer: TestClient, fellings: [[Int; 5]]) -> [Int; 5] {
  lot = new_woodlot(owner)
  survey = trunks_form([(2, "5"), (3, "12"), (4, "16"), (5, "35")])
  expect officer.post("{lot}/surveys", survey).status() == 201
  expect counted(owner, lot, "standing") == [20, 30, 40, 0, 50]
  for trees in fellings {
    expect owner.post("{lot}/fellings", trees_form(trees, "now")).status() == 201
  }

  counted(owner, lot, "standing")
}

test "felled saplings come off first, and only their excess takes no larger tree" with scenarios {
  with_server(() => {
    (ann, juma) = (sign_up("ann"), new_officer("juma"))
    (saplings, poles) = ([80, 0, 0, 0, 0], [0, 40, 0, 0, 0])
    expect left_after(ann, juma, [[0, 100, 0, 0, 0]]) == [0, 0, 0, 0, 40]
    expect left_after(ann, juma, [saplings]) == [0, 30, 40, 0, 50]
    expect left_after(ann, juma, [saplings, poles]) == [0, 0, 30, 0, 50]
    expect left_after(ann, juma, [poles, saplings]) == [0, 0, 30, 0, 50]
    expect left_after(ann, juma, [[80, 40, 0, 0, 0]]) == [0, 0, 30, 0, 50]
  })
}

import server/scenarios
import ./examples { trees }
import ./scenes {
  all_growing, counted, days_ago, new_officer, new_woodlot, sign_up, survey_form, trees_form,
  trunks_form, with_server,
}

test "a new survey replaces the estimate, and no felling is subtracted twice" with scenarios {
  with_server(() => {
    (ann, juma) = (sign_up("ann"), new_officer("juma"))
    (lot, other) = (new_woodlot(ann, keeping: [0, 60, 0, 0, 0]), new_woodlot(ann))
    expect ann.get("{lot}/allowance").text_at("error") == "no_survey"

    _ = juma.post("{lot}/surveys", survey_form(10, "2026-06-01T10:00:00+03:00"))
    _ = ann.post("{lot}/fellings", trees_form([0, 10, 0, 0, 0], "2027-02-01T08:00:00+03:00"))
    _ = ann.post("{lot}/fellings", trees_form([0, 3, 0, 0, 0], "2027-02-01T16:00:00+03:00"))
    _ = ann.post("{other}/fellings", trees_form([0, 1, 0, 0, 0], "now"))
    expect ann.get("{lot}/allowance").int_at("poles") == 100 - 13 - 60

    // This survey was made between the two fellings, and is entered a month late.
    id = juma.post("{lot}/surveys", survey_form(8, "2027-02-01T12:00:00+03:00")).text_at("id")
    expect ann.get("{lot}/allowance").int_at("poles") == 80 - 3 - 60

    // It has already counted the loss of trees whose felling is recorded later still.
    _ = ann.post("{lot}/fellings", trees_form([0, 5, 0, 0, 0], "2027-01-01T08:00:00+03:00"))
    expect ann.get("{lot}/allowance").int_at("poles") == 80 - 3 - 60

    _ = juma.delete("{lot}/surveys/{id}")
    expect ann.get("{lot}/allowance").int_at("poles") == 100 - 18 - 60
  })
}

test "a felling past the reserve is recorded, and the allowance says why it is nothing"
    with scenarios {
  with_server(() => {
    ann = sign_up("ann")
    lot = new_woodlot(ann, keeping: [0, 60, 0, 0, 0])
    _ = new_officer("juma").post("{lot}/surveys", survey_form(10))
    expect ann.post("{lot}/fellings", trees_form([0, 70, 0, 0, 0], "now")).status() == 201
    reply = ann.get("{lot}/allowance")
    expect reply.int_at("poles") == 0 and reply.int_at("shortfall.trees") == 30
  })
}

test "poles grow into sawlogs, from the day of the survey" with scenarios {
  with_server(() => {
    ann = sign_up("ann")
    lot = new_woodlot(ann)
    form = survey_form(10, "2024-06-01T10:00:00Z", all_growing(2.5))
    _ = new_officer("juma").post("{lot}/surveys", form)

    now = ann.get("{lot}/allowance")
    expect now.json_at("standing") == json.encode(trees([0, 25, 50, 25, 0]))
    expect now.json_at("if_cut_alone") == now.json_at("standing")
    expect now.int_at("poles") == 75 and now.int_at("sawlogs") == 25
    expect now.text_at("year_from") == "2026-06-01"
      and now.text_at("next_year_from") == "2027-06-01"

    ahead = ann.get("{lot}/projection")
    expect ahead.int_at("years.size") == 11 and ahead.text_at("years.1.year_from") == "2027-06-01"
    expect ahead.json_at("years.1.allowance") == json.encode(trees([0, 12, 37, 43, 6]))
    expect ann.get("{lot}/projection?years=2").int_at("years.size") == 3
  })
}

test "where classes compete, more of one can be cut alone than its allowance" with scenarios {
  with_server(() => {
    (ann, juma) = (sign_up("ann"), new_officer("juma"))

    // Next year's large poles are half of each class of poles, and there are 100 of each now.
    lot = new_woodlot(ann, keeping: [0, 0, 60, 0, 0], years: 1)
    form = trunks_form([(1, "4"), (10, "16"), (10, "12.5")], rates: all_growing(2.5))
    _ = juma.post("{lot}/surveys", form)

    reply = ann.get("{lot}/allowance")
    expect reply.json_at("standing") == json.encode(trees([10, 100, 100, 0, 0]))
    expect reply.json_at("allowance") == json.encode(trees([0, 40, 40, 0, 0]))
    expect reply.json_at("if_cut_alone") == json.encode(trees([0, 80, 40, 0, 0]))
    expect reply.json_at("shortfall") == "null"
    expect ann.post("{lot}/sales", trees_form([0, 81, 0, 0, 0])).status() == 409
    expect ann.post("{lot}/sales", trees_form([0, 80, 0, 0, 0])).status() == 201
  })
}

test "the whole allowance can be sold, even if it has outgrown the largest survey" with scenarios {
  with_server(() => {
    ann = sign_up("ann")
    lot = new_woodlot(ann, keeping: [0, 60, 0, 0, 0])
    form = trunks_form(
      [(10, "12.5")],
      "2000-01-01T00:00:00Z",
      all_growing(5.0),
      new_saplings: 10_000,
      area_ha: 1_000,
    )
    expect new_officer("juma").post("{lot}/surveys", form).status() == 201

    reply = ann.get("{lot}/allowance")
    expect reply.int_at("allowance.large_sawlog") > 100_000_000
    all_of_it = reply.json_at("allowance")
    expect ann.post("{lot}/sales", "\{\"trees\":{all_of_it}}").status() == 201
    expect ann.get("{lot}/allowance").json_at("allowance") == json.encode(trees([0; 5]))
  })
}

test "trees of one age spread over the classes on paper, whatever their diameters" with scenarios {
  with_server(() => {
    ann = sign_up("ann")
    lot = new_woodlot(ann)
    form = trunks_form([(100, "10")], days_ago(1_100), all_growing(2.0))
    expect new_officer("juma").post("{lot}/surveys", form).status() == 201
    expect counted(ann, lot, "standing") == [0, 216, 432, 320, 32]
    expect ann.post("{lot}/sales", trees_form([0, 0, 0, 320, 32])).status() == 201
  })
}

test "trees on the edge of the next class still move up a share at a time" with scenarios {
  with_server(() => {
    ann = sign_up("ann")
    lot = new_woodlot(ann)
    form = trunks_form([(10, "29.9")], rates: all_growing(2.0))
    expect new_officer("juma").post("{lot}/surveys", form).status() == 201
    verdict = ann.post("{lot}/test-offer", trees_form([0, 0, 0, 0, 90]))
    expect verdict.int_at("possible_in_year") == 2027 + 11
  })
}

test "a projection looks 1 to 50 years ahead" with scenarios {
  with_server(() => {
    ann = sign_up("ann")
    lot = new_woodlot(ann)
    expect new_officer("juma").post("{lot}/surveys", survey_form(10)).status() == 201
    expect ann.get("{lot}/projection?years=50").int_at("years.size") == 51
    for years in [0, 51] {
      expect ann.get("{lot}/projection?years={years}").status() == 400
    }
  })
}

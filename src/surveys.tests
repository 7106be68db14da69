import server/scenarios
import ./examples { trees }
import ./scenes {
  ClassRate, counted, new_officer, new_woodlot, Rates, sign_up, survey_form, trees_form,
  trunks_form, with_server,
}

test "an officer enters a survey, which the owner can read but not change" with scenarios {
  with_server(() => {
    (ann, juma) = (sign_up("ann"), new_officer("juma"))
    path = "{new_woodlot(ann)}/surveys"
    expect ann.post(path, survey_form(10)).status() == 403
    id = juma.post(path, survey_form(10)).text_at("id")

    saved = ann.get("{path}/{id}")
    expect saved.json_at("estimated") == json.encode(trees([0, 100, 0, 0, 0]))
    expect saved.text_at("officer") == "juma" and saved.int_at("plots.0.diameters_cm.size") == 10
    expect ann.delete("{path}/{id}").status() == 403
    expect juma.delete("{path}/{id}").status() == 204
    expect ann.get(path).int_at("items.size") == 0
  })
}

test "the newest survey is the last measured, and of those the last entered" with scenarios {
  with_server(() => {
    (ann, juma) = (sign_up("ann"), new_officer("juma"))
    path = "{new_woodlot(ann)}/surveys"
    for poles in 1..=8 {
      _ = juma.post(path, survey_form(poles, "2027-02-01T10:00:00+03:00"))
    }

    _ = juma.post(path, survey_form(9, "2026-02-01T10:00:00+03:00"))
    expect ann.get(path).int_at("items.0.estimated.small_pole") == 80
  })
}

test "an impossible survey is refused" with scenarios {
  with_server(() => {
    (ann, juma) = (sign_up("ann"), new_officer("juma"))
    path = "{new_woodlot(ann)}/surveys"
    form = survey_form(11, "2027-02-01T10:00:00Z")
    for (right, wrong) in [
      ("2027", "2028"),
      ("2027", "1027"),
      (`"area_m2":1000`, `"area_m2":10001`),
      (`"area_m2":1000`, `"area_m2":1`),
      (`"area_ha":1`, `"area_ha":0`),
      ("12.5", "0"),
    ] {
      expect juma.post(path, form.replace(right, wrong)).status() == 400
    }

    for rate in [ClassRate { survival: 1.001 }, ClassRate { growth_cm: 5.01 }] {
      expect juma.post(path, survey_form(11, rates: Rates { small_pole: rate })).status() == 400
    }

    expect juma.post(path, form).status() == 201
  })
}

test "a survey or a felling that doesn't say when it happened is refused" with scenarios {
  with_server(() => {
    (ann, juma) = (sign_up("ann"), new_officer("juma"))
    lot = new_woodlot(ann)
    felling = trees_form([0, 0, 0, 0, 30], "2027-02-27T09:00:00Z")
    survey = trunks_form([(10, "35")], "2027-02-24T09:00:00Z")

    undated_survey =
      juma.post("{lot}/surveys", survey.replace(`"measured_at":"2027-02-24T09:00:00Z",`, ""))
    expect undated_survey.status() == 400 and undated_survey.contains("measured_at")
    undated_felling = ann.post("{lot}/fellings", trees_form([0, 0, 0, 0, 30]))
    expect undated_felling.status() == 400 and undated_felling.contains("felled_at")
    expect ann.get("{lot}/surveys").int_at("items.size") == 0
    expect ann.get("{lot}/fellings").int_at("items.size") == 0

    // The survey is entered after the felling, but was made before it.
    expect ann.post("{lot}/fellings", felling).status() == 201
    expect juma.post("{lot}/surveys", survey).status() == 201
    expect counted(ann, lot, "allowance") == [0, 0, 0, 0, 70]
  })
}

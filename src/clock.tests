// What happens when the server's clock has been wrong. A scene begins at noon in Tanzania.
import server/scenarios { day, move_clock }
import ./scenes {
  new_officer, new_woodlot, poles_form, sign_up, survey_form, with_server, woodlot_form,
}

test "trees aren't sold again if the clock is set back into the last growth year" with scenarios {
  with_server(() => {
    ann = sign_up("ann")
    lot = new_woodlot(ann)
    _ = ann.put(lot, woodlot_form("Hill", [0; 5]))

    // All 100 small poles become large ones at midnight.
    form = survey_form(10, "2026-03-02T10:00:00+03:00").replace(`"growth_cm":0.00`, `"growth_cm":5`)
    _ = new_officer("juma").post("{lot}/surveys", form)
    move_clock(12h + 10m)
    expect ann.post("{lot}/sales", `{"trees":{"large_pole":100}}`).status() == 201

    move_clock(-1h)
    expect ann.post("{lot}/sales", poles_form(100)).status() == 409
    expect ann.get("{lot}/allowance").text_at("error") == "clock_behind"

    move_clock(1h)
    expect ann.get("{lot}/allowance").int_at("poles") == 0
  })
}

test "no sale rests on a survey that a fast clock dated far in the future" with scenarios {
  with_server(() => {
    (ann, juma) = (sign_up("ann"), new_officer("juma"))
    lot = new_woodlot(ann)
    move_clock(day * 20)
    id = juma.post("{lot}/surveys", survey_form(10)).text_at("id")
    move_clock(day * -19)

    // This is the day after the survey was really made.
    expect ann.post("{lot}/fellings", poles_form(40, "2027-03-02T08:00:00Z")).status() == 201
    expect ann.post("{lot}/sales", poles_form(40)).status() == 409
    expect ann.post("{lot}/test-offer", poles_form(40)).text_at("error") == "clock_behind"

    _ = juma.delete("{lot}/surveys/{id}")
    _ = juma.post("{lot}/surveys", survey_form(10, "2027-03-01T09:00:00Z"))
    expect ann.get("{lot}/allowance").int_at("standing.small_pole") == 60
  })
}

// What happens when a survey reaches the owner's limit on its age.
import tasks
import server/scenarios { Reply, TestClient, day, move_clock }
import ./examples { moment }
import ./scenes {
  ClassRate, counted, days_ago, log_in, new_officer, new_woodlot, plant, Rates, send_cut, sign_up,
  survey_form, trees_form, trunks_form, with_limit, with_server, woodlot_form,
}

fn limit_form(limit: Str) -> Text { with_limit(woodlot_form("Hill", [0; 5]), limit) }

// It finds 450 large sawlogs. Returns the survey's id.
fn survey(officer: TestClient, lot: Str, measured_at: Str = "now") -> Text {
  reply = officer.post("{lot}/surveys", trunks_form([(45, "35")], measured_at))
  expect reply.status() == 201
  reply.text_at("id")
}

fn sell(owner: TestClient, lot: Str, sawlogs: Int) -> Reply {
  owner.post("{lot}/sales", trees_form([0, 0, 0, 0, sawlogs]))
}

// A sale, a test offer, the allowance and the projection all get this error.
fn expect_conflict(owner: TestClient, lot: Str, code: Str) {
  for reply in [
    sell(owner, lot, 100),
    owner.post("{lot}/test-offer", trees_form([0, 0, 0, 0, 100])),
    owner.get("{lot}/allowance"),
    owner.get("{lot}/projection"),
  ] {
    expect reply.status() == 409 and reply.text_at("error") == code
  }
}

fn set_clock(text: Str) { move_clock(moment(text) - Clock.now()) }

test "with no limit, a survey never gets too old" with scenarios {
  with_server(() => {
    ann = sign_up("ann")
    lot = new_woodlot(ann)
    expect ann.get(lot).json_at("max_survey_years") == "null"
    _ = survey(new_officer("juma"), lot, days_ago(4_000))
    expect counted(ann, lot, "allowance") == [0, 0, 0, 0, 450]
    expect ann.get("{lot}/allowance").json_at("survey_due") == "null"
    expect sell(ann, lot, 100).status() == 201
  })
}

test "a survey that's too old stops sales, until there's a newer one or a higher limit"
    with scenarios {
  with_server(() => {
    (ann, juma) = (sign_up("ann"), new_officer("juma"))
    lot = new_woodlot(ann, max_survey_years: 2)
    expect_conflict(ann, lot, "no_survey")

    _ = survey(juma, lot, days_ago(800))  // on 2024-12-21
    expect_conflict(ann, lot, "survey_too_old")
    expect ann.get("{lot}/fellings").int_at("items.size") == 0
    refused = juma.get("{lot}/allowance")
    expect refused.status() == 409 and refused.text_at("error") == "survey_too_old"
    expect refused.text_at("message")
      == "the newest survey became too old on 2026-12-21, so ask a field officer for a new survey"
    expect sign_up("bo").get("{lot}/allowance").status() == 404

    newer = survey(juma, lot)
    sale = sell(ann, lot, 100)
    expect sale.status() == 201 and counted(ann, lot, "standing") == [0, 0, 0, 0, 350]
    expect ann.get("{lot}/allowance").text_at("survey_due") == "2029-03-01"

    // Records are kept as ever while the survey is too old.
    expect juma.delete("{lot}/surveys/{newer}").status() == 204
    expect_conflict(ann, lot, "survey_too_old")
    expect ann.get("{lot}/fellings").text_at("items.0.id") == sale.text_at("id")
    expect send_cut(ann, lot, sale.text_at("id")).status() == 200
    expect ann.post("{lot}/fellings", trees_form([0, 0, 0, 0, 10], "now")).status() == 201
    expect plant(ann, lot, 50).status() == 201

    expect ann.put(lot, limit_form("3")).status() == 200
    expect counted(ann, lot, "standing") == [0, 0, 0, 0, 340]
    expect ann.get("{lot}/allowance").int_at("seedlings") == 50
    expect ann.get("{lot}/allowance").text_at("survey_due") == "2027-12-21"
  })
}

test "a leap day's survey is too old from local midnight on its anniversary" with scenarios {
  with_server(() => {
    set_clock("2027-02-27T23:00:00+03:00")
    ann = sign_up("ann")
    lot = new_woodlot(ann, max_survey_years: 3)
    _ = survey(new_officer("juma"), lot, "2024-02-29T10:00:00+03:00")

    set_clock("2027-02-27T23:59:59+03:00")
    expect ann.get("{lot}/allowance").text_at("survey_due") == "2027-02-28"
    expect sell(ann, lot, 1).status() == 201

    set_clock("2027-02-28T00:00:00+03:00")
    refused = sell(ann, lot, 1)
    expect refused.status() == 409 and refused.text_at("error") == "survey_too_old"
    expect refused.text_at("message").contains("2027-02-28")

    expect ann.put(lot, limit_form("4")).status() == 200
    expect sell(ann, lot, 1).status() == 201
    expect ann.get("{lot}/allowance").text_at("survey_due") == "2028-02-29"
  })
}

test "lowering the limit stops sales at once, and removing it starts them again" with scenarios {
  with_server(() => {
    ann = sign_up("ann")
    lot = new_woodlot(ann, max_survey_years: 50)
    _ = survey(new_officer("juma"), lot, "2020-01-04T22:00:00Z")  // It's the 5th in Tanzania.
    expect ann.get("{lot}/allowance").text_at("survey_due") == "2070-01-05"

    _ = ann.put(lot, limit_form("1"))
    expect sell(ann, lot, 1).text_at("message").contains("2021-01-05")
    _ = ann.put(lot, limit_form("null"))
    expect sell(ann, lot, 1).status() == 201
  })
}

test "a clock that's behind is reported before a survey that's too old" with scenarios {
  with_server(() => {
    ann = sign_up("ann")
    lot = new_woodlot(ann, max_survey_years: 1)
    _ = survey(new_officer("juma"), lot, "2025-03-02T10:00:00+03:00")
    move_clock(day)
    id = plant(ann, lot, 5).text_at("id")
    move_clock(-day)
    expect_conflict(ann, lot, "clock_behind")
    expect ann.delete("{lot}/plantings/{id}").status() == 204
    expect_conflict(ann, lot, "survey_too_old")
  })
}

test "a refused sale is promised no day on which the survey would be too old" with scenarios {
  with_server(() => {
    // Half of the saplings become poles each year, which makes 100, 100, 110 and then 125 poles.
    form = survey_form(10, rates: Rates { sapling: ClassRate { growth_cm: 5.0 } }, new_saplings: 20)
    ann = sign_up("ann")
    lot = new_woodlot(ann, max_survey_years: 3)
    expect new_officer("juma").post("{lot}/surveys", form).status() == 201
    expect ann.post("{lot}/test-offer", trees_form([0, 110, 0, 0, 0])).text_at("possible_from")
      == "2029-03-01"

    refused = ann.post("{lot}/sales", trees_form([0, 125, 0, 0, 0]))
    expect refused.text_at("error") == "sale_refused"
    expect refused.json_at("verdict.possible_from") == "null"
    expect refused.json_at("verdict.possible_in_year") == "null"
    expect ann.get("{lot}/projection").int_at("years.3.standing.small_pole") == 125

    _ = ann.put(lot, limit_form("4"))
    expect ann.post("{lot}/test-offer", trees_form([0, 125, 0, 0, 0])).text_at("possible_from")
      == "2030-03-01"
    set_clock("2030-03-01T00:00:00+03:00")
    expect log_in("ann").post("{lot}/sales", trees_form([0, 125, 0, 0, 0])).status() == 201
  })
}

// The promised year and day, and then the forecast ones, as JSON.
fn dates_for(owner: TestClient, lot: Str, trees: [Int; 5]) -> Text {
  verdict = owner.post("{lot}/test-offer", trees_form(trees))
  fields = ["possible_in_year", "possible_from", "forecast_in_year", "forecast_from"]
  fields.map(field => verdict.json_at(field)).join(" ")
}

test "a verdict forecasts the day that the limit keeps it from promising" with scenarios {
  with_server(() => {
    ann = sign_up("ann")
    lot = new_woodlot(ann, max_survey_years: 2)
    rates = Rates { small_sawlog: ClassRate { growth_cm: 2.0 } }
    form = trunks_form([(10, "25")], "2027-01-07T10:00:00+03:00", rates)
    expect new_officer("juma").post("{lot}/surveys", form).status() == 201

    thirty = [0, 0, 0, 0, 30]
    expect dates_for(ann, lot, thirty) == `null null 2029 "2029-01-07"`
    expect sell(ann, lot, 30).json_at("verdict")
      == ann.post("{lot}/test-offer", trees_form(thirty)).body
    expect dates_for(ann, lot, [0, 0, 0, 0, 20]) == `2028 "2028-01-07" 2028 "2028-01-07"`
    expect dates_for(ann, lot, [0, 0, 0, 0, 3_000]) == "null null null null"
    expect dates_for(ann, lot, [0, 0, 0, 10, 0]) == "null null null null"

    for limit in ["3", "null"] {
      expect ann.put(lot, limit_form(limit)).status() == 200
      expect dates_for(ann, lot, thirty) == `2029 "2029-01-07" 2029 "2029-01-07"`
    }
  })
}

test "a sale that races a lower limit and a withdrawal is saved whole or refused" with scenarios {
  with_server(() => {
    (ann, juma) = (sign_up("ann"), new_officer("juma"))
    lot = new_woodlot(ann, max_survey_years: 3)
    _ = survey(juma, lot, days_ago(800))
    newer = survey(juma, lot)
    replies = simulate(only: [], () => tasks.map_index(3, i => match i {
      0 => ann.put(lot, limit_form("2"))
      1 => juma.delete("{lot}/surveys/{newer}")
      else => sell(ann, lot, 100)
    }))

    expect replies[0].status() == 200 and replies[1].status() == 204
    is_sold = replies[2].status() == 201
    expect is_sold or replies[2].text_at("error") == "survey_too_old"
    expect_conflict(ann, lot, "survey_too_old")
    expect ann.get("{lot}/fellings").int_at("items.size") == (if is_sold { 1 } else { 0 })
  })
}

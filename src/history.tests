// Runs drawn histories on the server and on the woodlots of plain.tests, and compares the replies.
import json { Json }
import time
import server/scenarios { Reply, TestClient, day, move_clock, power_loss, start }
import ./plain { Counts, class_names, counts }
import ./scenes {
  days_ago, log_in, new_officer, new_woodlot, plant, sign_up, with_limit, with_server, woodlot_form,
}

type Few = Int where 0 <= it <= 8
type Millimetres = Int where 0 <= it <= 50
type Saleable = Int where 1 <= it <= 4
type Years = Int where 1 <= it <= 3
type Limit = Int where 1 <= it <= 6
type Days = Int where 0 <= it <= 1_500

data DrawnSurvey {
  trunks: [Few; 5],
  growth_mm: [Millimetres; 5],
  deaths_percent: [Few; 5],
  saplings: Few,
  unsampled_m2: u8,
}

data DrawnReserve { trees: [Few; 5], years: Years }

// Records often fall on the same instant as a survey, or on either side of a new growth year.
type When =
  | unsaid
  | now
  | days_ago(Days)
  | at_survey
  | just_before_survey
  | new_year
  | just_before_new_year

type Offer = whole_allowance | one_too_many(Saleable) | any([Few; 4], one_more: Saleable)

type Action =
  | survey(DrawnSurvey, When)
  | fell([Few; 5], When)
  | sell(Offer)
  | sell_when_promised(Offer)
  | sell_after_planting(Offer)
  | mark_cut(Few, When)
  | plant(Few, When)
  | withdraw_survey(Few)
  | withdraw_removal(Few)
  | withdraw_planting(Few)
  | set_reserve([Few; 5], Years?)
  | set_limit(Limit?)
  | wait(Days)
  | turn_to_other_woodlot
  | lose_power

// Ann has two woodlots, so that one's records could get into the other's estimate.
data Woodlot { path: Text, plain: plain.Woodlot }
data Scene { ann: TestClient, juma: TestClient, lot: Woodlot, other: Woodlot }

fn trees_json(trees: Counts) -> Text {
  "\{{[0, 1, 2, 3, 4].map(i => "\"{class_names[i]}\":{trees[i]}").join(",")}}"
}

fn reason_json(reason: plain.Reason?) -> Text {
  plain.Reason { code, class, year_from, trees } = reason else return "null"
  json.object()
    .put("code", code)
    .put("class", class)
    .put("year_from", year_from)
    .put("trees", trees)
    .finish()
}

// What a request gives as its time.
type Sent = null | now | at(Moment)

fn time_json(sent: Sent) -> Text {
  match sent {
    :null => "null"
    :now => `"now"`
    :at(moment) => json.encode(moment)
  }
}

fn Scene.new(reserve: DrawnReserve) -> Scene {
  (ann, trees) = (sign_up("ann"), counts(i => reserve.trees[i]))
  lots = [0, 1].map(_ => Woodlot {
    path: new_woodlot(ann, keeping: trees, years: reserve.years),
    plain: plain.Woodlot { reserve: trees, years: reserve.years },
  })

  Scene { ann, juma: new_officer("juma"), lot: lots[0], other: lots[1] }
}

// Sessions end, so both sign in again.
fn Scene.wait_until(edit self, moment: Moment) {
  move_clock(moment - Clock.now())
  (@ann, @juma) = (log_in("ann"), log_in("juma"))
}

fn Scene.moment(self, when: When) -> Sent {
  match (when, @lot.plain.year_at(Clock.now())) {
    (:unsaid, _) => :null
    (:days_ago(days), _) => :at(Moment.from_ms((Clock.now() - day * days).ms()))
    (:now, _) | (_, none) => :now
    (:at_survey, some(year)) => :at(year.survey.at)
    (:just_before_survey, some(year)) => :at(year.survey.at - 1ms)
    (:new_year, some(year)) => :at(plain.midnight(year.first_day()))
    (:just_before_new_year, some(year)) => :at(plain.midnight(year.first_day()) - 1ms)
  }
}

fn time_in(reply: Reply, field: Str) -> Moment {
  time.parse(reply.text_at(field)) else panic("that isn't a time")
}

fn present_time_in(reply: Reply, field: Str) -> Moment {
  saved = time_in(reply, field)
  expect Clock.now() - 5s < saved <= Clock.now()
  saved
}

// A record has the time that its sender gave. With none it's refused, since the server can't know.
fn saved_time(reply: Reply, field: Str, sent: Sent, status: Int = 201) -> Moment? {
  if sent is :null {
    expect reply.status() == 400 and reply.contains(field)
    return none
  }

  expect reply.status() == status
  :at(moment) = sent else return present_time_in(reply, field)
  expect time_in(reply, field) == moment
  moment
}

fn Scene.survey(edit self, drawn: DrawnSurvey, when: When) {
  // One plot has a trunk of each class, and the other has the drawn ones.
  sizes = [9, 10, 19, 20, 30]
  diameters_cm = [0, 1, 2, 3, 4].flat_map(i => List.filled(drawn.trunks[i], sizes[i]))
  plots: List<plain.Plot> = [
    plain.Plot { square_metres: 70, diameters_cm: [1, 14, 15, 29, 45] },
    plain.Plot { square_metres: 110, diameters_cm },
  ]

  square_metres = 700 + Int(drawn.unsampled_m2)
  saplings_per_ha = (drawn.saplings + 1) * 50
  growth_mm = counts(i => drawn.growth_mm[i])
  survival_percent = counts(i => 100 - drawn.deaths_percent[i])
  rates = [0, 1, 2, 3, 4].map(i => {
    "\"{class_names[i]}\":\{\"growth_cm\":{F64(growth_mm[i]) / 10.0},\"survival\":{F64(survival_percent[i]) / 100.0}}"
  })

  plots_json = plots.map(plot => {
    json.object().put("area_m2", plot.square_metres).put("diameters_cm", plot.diameters_cm).finish()
  })

  sent = @moment(when)
  form = """
    \{"measured_at":{time_json(sent)},"area_ha":0.{square_metres.zero_pad(4)},
    "plots":[{plots_json.join(",")}],"rates":\{{rates.join(",")}},
    "new_saplings_per_ha":{saplings_per_ha}}
    """

  reply = @juma.post("{@lot.path}/surveys", form)
  at = saved_time(reply, "measured_at", sent) else return
  @lot.plain.surveys.push(plain.Survey {
    id: reply.text_at("id"),
    at,
    square_metres,
    plots,
    growth_mm,
    survival_percent,
    saplings_per_ha,
  })
}

fn Scene.fell(edit self, drawn: [Few; 5], when: When) {
  var trees = counts(i => drawn[i])
  if trees.sum() == 0 { trees[1] = 1 }
  sent = @moment(when)
  form = "\{\"trees\":{trees_json(trees)},\"felled_at\":{time_json(sent)}}"
  reply = @ann.post("{@lot.path}/fellings", form)
  at = saved_time(reply, "felled_at", sent) else return
  @lot.plain.removals.push(plain.Removal {
    id: reply.text_at("id"),
    at,
    trees,
    is_sale: false,
    felled_at: at,
  })
}

fn Scene.plant(edit self, seedlings: Int, when: When) {
  sent = @moment(when)
  form = "\{\"seedlings\":{seedlings},\"planted_at\":{time_json(sent)}}"
  reply = @ann.post("{@lot.path}/plantings", form)
  at = saved_time(reply, "planted_at", sent) else return
  @lot.plain.plantings.push(plain.Planting { id: reply.text_at("id"), at, seedlings })
}

fn seedlings_needed(reply: Reply) -> Int? { json.decode<Int?>(reply.json_at("seedlings_needed")) }

fn Scene.trees_in(self, offer: Offer) -> Counts {
  var cut = @lot.plain.year_at(Clock.now())?.allowance() else [0; 5]
  match offer {
    :whole_allowance => if cut.sum() == 0 { cut[4] = 1 }
    :one_too_many(class) => cut[class] += 1
    :any(drawn, class) => {
      cut = [0, drawn[0], drawn[1], drawn[2], drawn[3]]
      cut[class] += 1
    }
  }

  cut
}

fn expect_too_old(reply: Reply, woodlot: plain.Woodlot) {
  expect reply.status() == 409 and reply.text_at("error") == "survey_too_old"
  expect woodlot.survey_due() is some(due) and reply.text_at("message").contains("{due}")
}

// Tests the offer, and then tries to sell. Returns whether the trees were sold.
fn Scene.sell(edit self, cut: Counts) -> Bool {
  form = "\{\"trees\":{trees_json(cut)}}"
  tested = @ann.post("{@lot.path}/test-offer", form)
  sale = @ann.post("{@lot.path}/sales", form)
  year = @lot.plain.year_at(Clock.now()) else {
    expect tested.text_at("error") == "no_survey" and sale.text_at("error") == "no_survey"
    return false
  }

  if @lot.plain.is_too_old(Clock.now()) {
    expect_too_old(tested, @lot.plain)
    expect_too_old(sale, @lot.plain)
    return false
  }

  reason = year.reason_against(cut)
  expect tested.json_at("is_allowed") == "{reason is none}"
  expect tested.json_at("reason") == reason_json(reason)
  expect tested.json_at("shortfall_without_sale") == reason_json(year.reason_against([0; 5]))
  expect year.is_fewest_needed(seedlings_needed(tested), cut)

  unlimited = plain.Woodlot { ..@lot.plain, max_survey_years: none }
  forecast = if reason is none { none } else { unlimited.first_possible_day(cut, Clock.now()) }
  expect tested.json_at("forecast_from") == json.encode(forecast)
  expect tested.json_at("forecast_in_year") == json.encode(forecast.map(date => Int(date.year)))
  if reason is none {
    expect sale.status() == 201
    at = present_time_in(sale, "sold_at")
    @lot.plain.removals.push(plain.Removal {
      id: sale.text_at("id"),
      at,
      trees: cut,
      is_sale: true,
      felled_at: none,
    })

    return true
  }

  possible_from = @lot.plain.first_possible_day(cut, Clock.now())
  expect tested.json_at("possible_from") == json.encode(possible_from)
  expect tested.json_at("possible_in_year")
    == json.encode(possible_from.map(date => Int(date.year)))
  expect sale.status() == 409 and sale.json_at("verdict") == tested.body
  false
}

fn Scene.sell_when_promised(edit self, cut: Counts) {
  if @sell(cut) { return }
  promised = @lot.plain.first_possible_day(cut, Clock.now()) else return
  @wait_until(plain.midnight(promised) - 1m)
  expect not @sell(cut)
  @wait_until(plain.midnight(promised))
  expect @sell(cut)
}

fn Scene.sell_after_planting(edit self, cut: Counts) {
  if @sell(cut) or @lot.plain.surveys.is_empty() or @lot.plain.is_too_old(Clock.now()) { return }
  tested = @ann.post("{@lot.path}/test-offer", "\{\"trees\":{trees_json(cut)}}")
  needed = seedlings_needed(tested) else return
  if needed > 1 { @plant(needed - 1, :now) }
  expect not @sell(cut)
  @plant(1, :now)
  expect @sell(cut)
}

// The record that's picked may be a felling, or a sale that's already cut.
fn Scene.mark_cut(edit self, which: Few, when: When) {
  if @lot.plain.removals.is_empty() { return }
  sent = @moment(when)
  edit record = @lot.plain.removals[which % @lot.plain.removals.size]
  reply = @ann.post("{@lot.path}/sales/{record.id}/cut", "\{\"felled_at\":{time_json(sent)}}")
  if sent is not :null and not record.is_sale {
    expect reply.status() == 404
  } else if sent is :at(moment) and moment < record.at {
    expect reply.status() == 400 and reply.text_at("error") == "bad_time"
  } else {
    record.felled_at = saved_time(reply, "felled_at", sent, status: 200) else return
  }
}

fn Scene.act(edit self, action: Action) {
  match action {
    :survey(drawn, when) => @survey(drawn, when)
    :fell(trees, when) => @fell(trees, when)
    :sell(offer) => _ = @sell(@trees_in(offer))
    :sell_when_promised(offer) => @sell_when_promised(@trees_in(offer))
    :sell_after_planting(offer) => @sell_after_planting(@trees_in(offer))
    :mark_cut(which, when) => @mark_cut(which, when)
    :plant(more, when) => @plant(1 + 3 * more, when)
    :withdraw_survey(which) => if not @lot.plain.surveys.is_empty() {
      survey = @lot.plain.surveys.remove(which % @lot.plain.surveys.size)
      expect @juma.delete("{@lot.path}/surveys/{survey.id}").status() == 204
    }
    :withdraw_removal(which) => if not @lot.plain.removals.is_empty() {
      removal = @lot.plain.removals.remove(which % @lot.plain.removals.size)
      expect @ann.delete("{@lot.path}/fellings/{removal.id}").status() == 204
    }
    :withdraw_planting(which) => if not @lot.plain.plantings.is_empty() {
      planting = @lot.plain.plantings.remove(which % @lot.plain.plantings.size)
      expect @ann.delete("{@lot.path}/plantings/{planting.id}").status() == 204
    }
    :set_reserve(trees, years) => {
      (@lot.plain.reserve, @lot.plain.years) = (counts(i => trees[i]), years else @lot.plain.years)
      expect @ann.put(@lot.path, woodlot_form("Hill", @lot.plain.reserve, years)).status() == 200
    }
    :set_limit(limit) => {
      @lot.plain.max_survey_years = limit
      form = with_limit(woodlot_form("Hill", @lot.plain.reserve), json.encode(limit))
      expect @ann.put(@lot.path, form).status() == 200
    }
    :wait(days) => @wait_until(Clock.now() + day * days)
    :turn_to_other_woodlot => swap(edit @lot, edit @other)
    :lose_power => {
      power_loss()
      start([])
    }
  }
}

fn Scene.compare(self, lot: Woodlot) {
  saved = @ann.get(lot.path)
  expect saved.json_at("reserve.trees") == trees_json(lot.plain.reserve)
  expect saved.int_at("reserve.years") == lot.plain.years
  expect saved.json_at("max_survey_years") == json.encode(lot.plain.max_survey_years)

  listed = @ann.get("{lot.path}/fellings")
  expect listed.int_at("items.size") == lot.plain.removals.size
  for i, record in lot.plain.removals.sorted_by(each => each.at).reversed() {
    sold_at = if record.is_sale { some(record.at) } else { none }
    expect listed.text_at("items.{i}.id") == record.id
    expect listed.json_at("items.{i}.sold_at") == json.encode(sold_at)
    expect listed.json_at("items.{i}.felled_at") == json.encode(record.felled_at)
  }

  plantings = @ann.get("{lot.path}/plantings")
  expect plantings.int_at("items.size") == lot.plain.plantings.size
  for i, planting in lot.plain.plantings.sorted_by(each => each.at).reversed() {
    expect plantings.text_at("items.{i}.id") == planting.id
  }

  reply = @ann.get("{lot.path}/allowance")
  year = lot.plain.year_at(Clock.now()) else {
    expect reply.text_at("error") == "no_survey"
    return
  }

  if lot.plain.is_too_old(Clock.now()) {
    expect_too_old(reply, lot.plain)
    expect_too_old(@juma.get("{lot.path}/projection"), lot.plain)
    return
  }

  allowance = year.allowance()
  alone = counts(i => if i == 0 { 0 } else { year.topped_up([0; 5], i)[i] })
  expect reply.text_at("survey_id") == year.survey.id
  expect reply.json_at("survey_due") == json.encode(lot.plain.survey_due())
  expect reply.text_at("year_from") == "{year.first_day()}"
  expect reply.text_at("next_year_from") == "{year.next().first_day()}"
  expect reply.json_at("standing") == trees_json(year.standing())
  expect reply.int_at("seedlings") == year.whole_seedlings()
  expect reply.json_at("sold_standing") == trees_json(lot.plain.sold_standing())
  expect reply.json_at("allowance") == trees_json(allowance)
  expect reply.int_at("poles") == allowance[1] + allowance[2]
  expect reply.int_at("sawlogs") == allowance[3] + allowance[4]
  expect reply.json_at("if_cut_alone") == trees_json(alone)
  expect reply.json_at("shortfall") == reason_json(year.reason_against([0; 5]))
  expect year.is_fewest_needed(seedlings_needed(reply), [0; 5])

  (projection, later) = (@juma.get("{lot.path}/projection?years=2"), year.next().next())
  expect projection.text_at("years.2.year_from") == "{later.first_day()}"
  expect projection.json_at("years.2.standing") == trees_json(later.standing())
  expect projection.int_at("years.2.seedlings") == later.whole_seedlings()
  expect projection.json_at("years.2.allowance") == trees_json(later.allowance())
}

// Drawn lists are often short, and an array isn't.
test "the server agrees with a plain woodlot through any history" (
  reserve: DrawnReserve,
  first: DrawnSurvey,
  age: Days,
  actions: [Action; 14],
) with scenarios {
  set_time_limit(5m)
  with_server(() => {
    var scene = Scene(reserve)
    for action in [Action.survey(first, :days_ago(age))] + actions[..] {
      scene.act(action)
      scene.compare(scene.lot)
      scene.compare(scene.other)
    }
  })
}

// A short history seldom has a sale, a later survey and a cut in turn, so these always do.
test "the server agrees with a plain woodlot about sales that stand through a survey" (
  surveys: [DrawnSurvey; 2],
  offer: Offer,
  wait: Days,
  felled: [Few; 5],
  times: [When; 4],
) with scenarios {
  set_time_limit(5m)
  with_server(() => {
    var scene = Scene(DrawnReserve { trees: [0; 5], years: 1 })
    for action in [
      Action.survey(surveys[0], :now),
      :sell(offer),
      :sell(:whole_allowance),
      :wait(wait),
      :survey(surveys[1], :now),
      :fell(felled, times[0]),
      :mark_cut(0, times[1]),
      :survey(surveys[0], times[2]),
      :mark_cut(0, times[3]),
      :withdraw_survey(1),
    ] {
      scene.act(action)
      scene.compare(scene.lot)
    }
  })
}

// Nor does it often run short of saplings, or last until several years' seedlings have grown.
test "the server agrees with a plain woodlot about plantings as they grow" (
  surveys: [DrawnSurvey; 2],
  offers: [Offer; 2],
  waits: [Days; 2],
  seedlings: [Few; 2],
  felled: [Few; 5],
  times: [When; 3],
) with scenarios {
  set_time_limit(5m)
  with_server(() => {
    var scene = Scene(DrawnReserve { trees: [8, 0, 0, 0, 0], years: 3 })
    for action in [
      Action.survey(DrawnSurvey { ..surveys[0], saplings: 0 }, :days_ago(waits[0])),
      :fell([8, 8, 8, 0, 0], :now),
      :sell_after_planting(offers[0]),
      :plant(seedlings[0], times[0]),
      :wait(waits[1]),
      :plant(seedlings[1], times[1]),
      :fell(felled, :now),
      :survey(surveys[1], times[2]),
      :withdraw_survey(1),
      :sell_when_promised(offers[1]),
      :withdraw_planting(0),
      :sell_after_planting(:whole_allowance),
    ] {
      scene.act(action)
      scene.compare(scene.lot)
    }
  })
}

// Nor does a survey often grow too old in one, with a sale waiting.
test "the server agrees with a plain woodlot about surveys that grow too old" (
  surveys: [DrawnSurvey; 2],
  limits: [Limit; 2],
  offers: [Offer; 2],
  waits: [Days; 2],
  times: [When; 2],
) with scenarios {
  set_time_limit(5m)
  with_server(() => {
    var scene = Scene(DrawnReserve { trees: [0; 5], years: 1 })
    for action in [
      Action.survey(surveys[0], :days_ago(waits[0])),
      :set_limit(limits[0]),
      :sell_when_promised(offers[0]),
      :wait(waits[1]),
      :sell(:whole_allowance),
      :plant(1, times[0]),
      :survey(surveys[1], times[1]),
      :set_limit(limits[1]),
      :sell_when_promised(offers[1]),
      :withdraw_survey(1),
      :withdraw_planting(0),
      :set_limit(none),
    ] {
      scene.act(action)
      scene.compare(scene.lot)
    }
  })
}

test "a promise is kept on an old leap day's survey, with fellings in three years" with scenarios {
  with_server(() => {
    var scene = Scene(DrawnReserve { trees: [8; 5], years: 3 })
    drawn = DrawnSurvey {
      trunks: [8, 6, 5, 4, 2],
      growth_mm: [20, 18, 15, 12, 8],
      deaths_percent: [8, 5, 3, 2, 2],
      saplings: 4,
      unsampled_m2: 200,
    }

    scene.survey(drawn, :days_ago(1_096))
    for days in [1_097, 900, 500, 0] { scene.fell([1, 2, 1, 2, 3], :days_ago(days)) }
    scene.compare(scene.lot)

    offer = scene.ann.post("{scene.lot.path}/test-offer", `{"trees":{"large_sawlog":9}}`)
    expect offer.text_at("possible_from") == "2028-02-29"
    scene.sell_when_promised([0, 0, 0, 0, 9])
    scene.compare(scene.lot)
  })
}

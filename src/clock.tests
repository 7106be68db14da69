// What happens when the server's clock has been wrong. A scene begins at noon in Tanzania.
import server/scenarios { Reply, TestClient, day, move_clock, power_loss, start }
import ./calendar { growth_year }
import ./examples { moment }
import ./scenes {
  all_growing, counted, log_in, new_officer, new_woodlot, plant, send_cut, sign_up, survey_form,
  trees_form, trunks_form, with_server,
}

// Ann keeps no reserve, and all of her 100 small poles become large ones tonight.
fn poles_that_grow_at_midnight() -> (TestClient, Text) {
  ann = sign_up("ann")
  lot = new_woodlot(ann)
  form = survey_form(10, "2026-03-02T10:00:00+03:00", all_growing(5.0))
  _ = new_officer("juma").post("{lot}/surveys", form)
  (ann, lot)
}

test "a sale is subtracted even if the clock was set back past the survey" with scenarios {
  with_server(() => {
    ann = sign_up("ann")
    lot = new_woodlot(ann, keeping: [0, 60, 0, 0, 0])
    expect new_officer("juma").post("{lot}/surveys", survey_form(10)).status() == 201
    move_clock(-1h)
    expect ann.post("{lot}/sales", trees_form([0, 40, 0, 0, 0])).status() == 201
    expect ann.post("{lot}/sales", trees_form([0, 1, 0, 0, 0])).status() == 409
  })
}

test "a felling is subtracted even if the clock was set back past the survey" with scenarios {
  with_server(() => {
    (ann, juma) = (sign_up("ann"), new_officer("juma"))
    lot = new_woodlot(ann, keeping: [0, 60, 0, 0, 0])
    expect juma.post("{lot}/surveys", survey_form(10)).status() == 201
    move_clock(-1h)
    expect ann.post("{lot}/fellings", trees_form([0, 40, 0, 0, 0], "now")).status() == 201
    expect ann.post("{lot}/sales", trees_form([0, 1, 0, 0, 0])).status() == 409
  })
}

test "a new survey replaces the estimate even if the clock was set back past the last"
    with scenarios {
  with_server(() => {
    (ann, juma) = (sign_up("ann"), new_officer("juma"))
    lot = new_woodlot(ann)
    _ = juma.post("{lot}/surveys", survey_form(10))
    move_clock(-1h)
    _ = juma.post("{lot}/surveys", survey_form(7))
    expect ann.get("{lot}/allowance").int_at("standing.small_pole") == 70
  })
}

test "trees aren't sold again if the clock is set back into the last growth year" with scenarios {
  with_server(() => {
    (ann, lot) = poles_that_grow_at_midnight()
    move_clock(12h + 10m)
    expect ann.post("{lot}/sales", `{"trees":{"large_pole":100}}`).status() == 201

    move_clock(-1h)
    expect ann.post("{lot}/sales", trees_form([0, 100, 0, 0, 0])).status() == 409
    expect ann.get("{lot}/allowance").text_at("error") == "clock_behind"

    move_clock(1h)
    expect ann.get("{lot}/allowance").int_at("poles") == 0
  })
}

test "no sale rests on a survey that a fast clock dated far in the future" with scenarios {
  with_server(() => {
    (ann, juma) = (sign_up("ann"), new_officer("juma"))
    lot = new_woodlot(ann)
    move_clock(day * 20)
    id = juma.post("{lot}/surveys", survey_form(10)).text_at("id")
    move_clock(day * -19)

    // This is the day after the survey was really made.
    expect ann.post("{lot}/fellings", trees_form([0, 40, 0, 0, 0], "2027-03-02T08:00:00Z")).status()
      == 201
    expect ann.post("{lot}/sales", trees_form([0, 40, 0, 0, 0])).status() == 409
    expect ann.post("{lot}/test-offer", trees_form([0, 40, 0, 0, 0])).text_at("error")
      == "clock_behind"

    _ = juma.delete("{lot}/surveys/{id}")
    _ = juma.post("{lot}/surveys", survey_form(10, "2027-03-01T09:00:00Z"))
    expect ann.get("{lot}/allowance").int_at("standing.small_pole") == 60
  })
}

test "a new survey doesn't lose trees to a felling that was entered before it" with scenarios {
  with_server(() => {
    (ann, juma) = (sign_up("ann"), new_officer("juma"))
    lot = new_woodlot(ann)
    _ = ann.post("{lot}/fellings", trees_form([0, 20, 0, 0, 0], "now"))

    // The store's time stands still through a step this small.
    move_clock(-30s)
    expect juma.post("{lot}/surveys", survey_form(8)).status() == 201
    expect ann.get("{lot}/allowance").int_at("standing.small_pole") == 80

    move_clock(10m)
    _ = ann.post("{lot}/fellings", trees_form([0, 10, 0, 0, 0], "now"))
    move_clock(-1h)
    expect juma.post("{lot}/surveys", survey_form(7)).status() == 409

    move_clock(1h + 1s)
    expect juma.post("{lot}/surveys", survey_form(7)).status() == 201
    expect ann.get("{lot}/allowance").int_at("standing.small_pole") == 70
  })
}

test "a new survey isn't given years of growth by a clock that was reset" with scenarios {
  with_server(() => {
    (ann, juma) = (sign_up("ann"), new_officer("juma"))
    (surveyed, new) = (new_woodlot(ann), new_woodlot(ann))
    _ = juma.post("{surveyed}/surveys", survey_form(8, "2024-01-01T00:00:00Z"))
    move_clock(day * -2_000)
    expect log_in("juma").post("{surveyed}/surveys", survey_form(8)).status() == 409

    move_clock(day * -18_000)  // to 1972
    expect log_in("juma").post("{new}/surveys", survey_form(8)).status() == 409
  })
}

test "a felling isn't dated in the growth year before the last one entered" with scenarios {
  with_server(() => {
    (ann, lot) = poles_that_grow_at_midnight()
    move_clock(12h + 10m)
    _ = ann.post("{lot}/fellings", `{"trees":{"large_pole":10},"felled_at":"now"}`)
    move_clock(-1h)
    _ = ann.post("{lot}/fellings", `{"trees":{"large_pole":30},"felled_at":"now"}`)
    move_clock(1h)
    expect ann.get("{lot}/allowance").int_at("standing.large_pole") == 60
  })
}

test "a cut that a fast clock dated ahead stops new surveys, until it's corrected" with scenarios {
  with_server(() => {
    (ann, juma) = (sign_up("ann"), new_officer("juma"))
    lot = new_woodlot(ann)
    _ = juma.post("{lot}/surveys", survey_form(10))
    id = ann.post("{lot}/sales", trees_form([0, 20, 0, 0, 0])).text_at("id")
    move_clock(day * 20)
    expect send_cut(ann, lot, id).status() == 200
    move_clock(day * -19)
    expect juma.post("{lot}/surveys", survey_form(8)).text_at("error") == "clock_behind"

    expect send_cut(ann, lot, id).text_at("felled_at").starts_with("2027-03-02")
    expect juma.post("{lot}/surveys", survey_form(8)).status() == 201
    expect ann.get("{lot}/allowance").int_at("standing.small_pole") == 80
  })
}

test "two cuts that a fast clock dated ahead are corrected only by their real times"
    with scenarios {
  with_server(() => {
    (ann, juma) = (sign_up("ann"), new_officer("juma"))
    lot = new_woodlot(ann)
    _ = juma.post("{lot}/surveys", trunks_form([(10, "12")]))
    sales = [0, 1].map(_ => ann.post("{lot}/sales", trees_form([0, 10, 0, 0, 0])))
    move_clock(day * 20)
    for sale in sales {
      expect send_cut(ann, lot, sale.text_at("id")).status() == 200
    }

    move_clock(day * -19)

    // Sent with "now", each follows the other.
    for sale in sales {
      cut = send_cut(ann, lot, sale.text_at("id"))
      expect cut.status() == 200 and cut.text_at("felled_at").starts_with("2027-03-21")
    }

    refused = juma.post("{lot}/surveys", trunks_form([(8, "12")]))
    expect refused.status() == 409 and refused.text_at("error") == "clock_behind"

    for sale in sales {
      expect send_cut(ann, lot, sale.text_at("id"), sale.text_at("sold_at")).status() == 200
    }

    expect juma.post("{lot}/surveys", trunks_form([(8, "12")])).status() == 201
    expect counted(ann, lot, "standing") == [0, 80, 0, 0, 0]
  })
}

test "a planting and the other records follow each other, when the clock is set back"
    with scenarios {
  with_server(() => {
    (ann, juma) = (sign_up("ann"), new_officer("juma"))
    lot = new_woodlot(ann)
    measured_at = juma.post("{lot}/surveys", survey_form(10)).text_at("measured_at")
    move_clock(-1h)
    expect plant(ann, lot, 5).text_at("planted_at") == measured_at
    expect juma.post("{lot}/surveys", survey_form(10)).text_at("measured_at") > measured_at

    move_clock(2h)
    id = ann.post("{lot}/sales", trees_form([0, 1, 0, 0, 0])).text_at("id")
    move_clock(1h)
    cut_at = send_cut(ann, lot, id).text_at("felled_at")
    move_clock(-1h)
    expect plant(ann, lot, 5).text_at("planted_at") == cut_at

    move_clock(2h)
    planted_at = plant(ann, lot, 5).text_at("planted_at")
    move_clock(-30m)
    expect juma.post("{lot}/surveys", survey_form(10)).text_at("error") == "clock_behind"
    expect plant(ann, lot, 5).text_at("planted_at") == planted_at
    expect ann.post("{lot}/fellings", trees_form([0, 1, 0, 0, 0], "now")).text_at("felled_at")
      == planted_at
  })
}

test "there's no estimate while a planting is dated in a later growth year" with scenarios {
  with_server(() => {
    (ann, lot) = poles_that_grow_at_midnight()
    move_clock(12h + 10m)
    id = plant(ann, lot, 5).text_at("id")
    move_clock(-1h)
    expect ann.get("{lot}/allowance").text_at("error") == "clock_behind"
    expect ann.post("{lot}/sales", trees_form([0, 1, 0, 0, 0])).text_at("error") == "clock_behind"
    expect ann.delete("{lot}/plantings/{id}").status() == 204
    expect ann.get("{lot}/allowance").int_at("seedlings") == 0
  })
}

test "a planting doesn't follow a cut into the next growth year" with scenarios {
  with_server(() => {
    (ann, lot) = poles_that_grow_at_midnight()
    id = ann.post("{lot}/sales", trees_form([0, 20, 0, 0, 0])).text_at("id")
    move_clock(day * 20)
    expect send_cut(ann, lot, id).status() == 200
    move_clock(day * -20)
    expect plant(ann, lot, 5).text_at("planted_at").starts_with("2027-03-01")
    expect ann.post("{lot}/sales", trees_form([0, 1, 0, 0, 0])).status() == 201
  })
}

type Poles = Int where 1 <= it <= 5
type Entry = fell(Poles) | sell(Poles) | cut | plant(Poles) | survey(Poles)

table Jump       | length: Duration {
  back_seconds   | -20s
  back_hours     | -3h
  back_months    | day * -400
  forward_hours  | 4h
  forward_months | day * 500
}

data Round { entry: Entry, jump: Jump, loses_power: Bool }

// Only a clock that's behind where it has been excuses a refusal.
fn is_done(reply: Reply, furthest: Moment) -> Bool {
  if reply.status() is 200 | 201 { return true }
  expect Clock.now() < furthest and reply.text_at("error") == "clock_behind"
  false
}

// No tree grows or dies, and every record is dated "now". The survey gains just the plantings
// since.
test "whatever the clock does, the last survey loses what's sold and what was felled since" (
  rounds: [Round; 20],
) with scenarios {
  set_time_limit(5m)
  with_server(() => {
    var ann = sign_up("ann"), juma = new_officer("juma")
    lot = new_woodlot(ann)
    _ = juma.post("{lot}/surveys", survey_form(20))
    var standing = 200, seedlings = 0, uncut = List<(Text, Poles)>(), furthest = Clock.now()
    for round in rounds {
      match round.entry {
        :fell(poles) => {
          expect ann.post("{lot}/fellings", trees_form([0, poles, 0, 0, 0], "now")).status() == 201
          standing -= poles
        }
        :sell(poles) => {
          sale = ann.post("{lot}/sales", trees_form([0, poles, 0, 0, 0]))
          if is_done(sale, furthest) {
            standing -= poles
            uncut.push((sale.text_at("id"), poles))
          }
        }
        :cut => if uncut.pop() is some((id, _)) { expect send_cut(ann, lot, id).status() == 200 }
        :plant(count) => {
          expect plant(ann, lot, count).status() == 201
          seedlings += count
        }
        :survey(more) => if is_done(juma.post("{lot}/surveys", survey_form(20 + more)), furthest) {
          standing = 200 + 10 * more - uncut.sum(((_, poles)) => poles)
          seedlings = 0
        }
      }

      reply = ann.get("{lot}/allowance")
      if is_done(reply, furthest) {
        expect reply.int_at("standing.small_pole") == standing
        expect reply.int_at("seedlings") == seedlings
      }

      furthest = max(furthest, Clock.now())
      move_clock(round.jump.length)
      if round.loses_power {
        power_loss()
        start([])
      }

      (ann, juma) = (log_in("ann"), log_in("juma"))
    }

    move_clock(furthest - Clock.now())
    expect log_in("ann").get("{lot}/allowance").int_at("standing.small_pole") == standing
  })
}

type Dated = fell | sell | cut(Poles) | plant | survey

// These are too long for the store's time to stand still through.
table Leap       | length: Duration {
  nowhere        | 0s
  back_hours     | -3h
  back_months    | day * -200
  forward_hours  | 4h
  forward_months | day * 300
}

// The times that the server has given a woodlot's records. `cuts` is by the sale's id.
data Times { survey: Moment, dates: List<Moment> = [], cuts: Map<Text, Moment> = Map() }

// What a record dated "now" may not come before.
fn Times.to_follow(self, entry: Dated, now: Moment) -> List<Moment> {
  last_cut = @cuts.values().max() else @survey
  is_ahead = growth_year(@survey, last_cut) > growth_year(@survey, now)
  match entry {
    :sell => [@survey]
    :plant if is_ahead => @dates + [@survey]
    else => @dates + [@survey, last_cut]
  }
}

test "whatever the clock does, a record dated now follows just the records that it should" (
  rounds: [(Dated, Leap); 16],
) with scenarios {
  set_time_limit(5m)
  with_server(() => {
    var ann = sign_up("ann"), juma = new_officer("juma")
    lot = new_woodlot(ann)
    first = juma.post("{lot}/surveys", survey_form(20))
    var times = Times { survey: moment(first.text_at("measured_at")) }, sales = List<Text>()
    for (entry, leap) in [(Dated.sell, Leap.nowhere), (Dated.sell, Leap.nowhere)] + rounds[..] {
      move_clock(leap.length)
      (ann, juma) = (log_in("ann"), log_in("juma"))
      sale = sales.get(if entry is :cut(which) { which % sales.size } else { 0 }) else ""
      if entry is :cut(_) { _ = times.cuts.swap_remove(sale) }

      sent = Clock.now() - 1ms
      (reply, field) = match entry {
        :fell => (ann.post("{lot}/fellings", trees_form([0, 1, 0, 0, 0], "now")), "felled_at")
        :sell => (ann.post("{lot}/sales", trees_form([0, 1, 0, 0, 0])), "sold_at")
        :cut(_) => (send_cut(ann, lot, sale), "felled_at")
        :plant => (plant(ann, lot, 1), "planted_at")
        :survey => (juma.post("{lot}/surveys", survey_form(20)), "measured_at")
      }

      if entry is :sell | :survey and reply.status() == 409 {
        expect reply.text_at("error") == "clock_behind"
        expect times.to_follow(:fell, sent).any(other => other > sent)
        continue
      }

      (saved, last) = (moment(reply.text_at(field)), times.to_follow(entry, sent).max() else sent)
      tie_break = if entry is :survey { 1ms } else { 0s }
      expect max(last, sent) <= saved <= max(last, Clock.now()) + tie_break
      match entry {
        :survey => times.survey = saved
        :cut(_) => times.cuts[sale] = saved
        else => times.dates.push(saved)
      }

      if entry is :sell { sales.push(reply.text_at("id")) }
    }
  })
}

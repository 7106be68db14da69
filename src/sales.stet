// The routes for testing a buyer's offer, for selling, and for marking a sale cut.
import error
import json { Json }
import time { Date }
import server/http { Created, Reply, Request, Response, SignedIn }
import server/private_rows { Private }
import server/saved_state { Tx }
import server/verbs { Verbs }
import ./access { Viewer }
import ./calendar { date_in_tanzania }
import ./current { Current, Reason }
import ./ledger { is_marked_cut, is_sound_sale, opened, position_of, sales_are_sound }
import ./model { exact, part_may_be_sold }
import ./records { When }
import ./removals { OfferedTrees }
import ./sizes { Count, Trees, no_trees }
import ./state { database, Removal, Note, RecordKey, State, WoodlotKey }

pub fn add_routes(edit router: http.Router<Text>) {
  router.read("POST /woodlots/:id/test-offer", test_offer)
  router.write("POST /woodlots/:id/sales", create)
  router.write("POST /woodlots/:id/sales/:sale_id/cut", mark_cut)
}

data Offer is Json { trees: OfferedTrees, note: Note = "" }

data Verdict {
  is_allowed: Bool,
  reason: Reason? = none,
  shortfall_without_sale: Reason? = none,
  possible_in_year: Int? = none,
  possible_from: Date? = none,
  forecast_in_year: Int? = none,
  forecast_from: Date? = none,
  seedlings_needed: Count?,
}

Verdict is Json { writes_null = true }

fn verdict(current: Current, cut: Trees) -> Verdict {
  claim result.is_allowed == current.outlook.allows(cut)
  claim current.explains(result.reason, cut)
  claim current.explains(result.shortfall_without_sale, no_trees)
  claim result.possible_in_year == result.possible_from?.year
  claim result.forecast_in_year == result.forecast_from?.year
  claim current.outlook.is_fewest_needed(result.seedlings_needed, cut)

  spec outlook = current.outlook
  proof part_may_be_sold(
    exact(outlook.stand),
    outlook.seedlings,
    outlook.growth,
    outlook.reserve,
    cut,
    no_trees,
  )
  seedlings_needed = current.outlook.seedlings_needed(cut)
  reason = current.reason_against(cut) else return Verdict { is_allowed: true, seedlings_needed }
  wait = current.outlook.years_until_possible(cut)
  forecast_from = wait.map(years => current.year_start(years))

  // No day is promised on which the sale would be refused for a survey that's too old.
  is_promised = wait is some(years) and not current.is_too_old_in(years)
  possible_from = if is_promised { forecast_from } else { none }
  Verdict {
    is_allowed: false,
    reason,
    shortfall_without_sale: current.reason_against(no_trees),
    possible_in_year: possible_from?.year,
    possible_from,
    forecast_in_year: forecast_from?.year,
    forecast_from,
    seedlings_needed,
  }
}

// While the woodlot's rows stay as they are, a refused sale is allowed on the promised day, and at
// no time before. If no day is promised, it isn't allowed in the next 50 growth years.
// A survey that has become too old allows nothing.
pub proof fn promise_is_kept(
  state: State,
  lot: WoodlotKey,
  current: Current,
  cut: Trees,
  now: Moment,
  later: Moment,
) {
  require position_of(state, lot, now) == some(current.position())
  require now <= later

  claim if verdict(current, cut) returns told and not told.is_allowed {
    position_of(state, lot, later) is some(then) and match told.possible_from {
      some(day) =>
        date_in_tanzania(later) > day or then.allows(cut) == (date_in_tanzania(later) == day)
      none => then.growth_year > current.growth_year + 50 or not then.allows(cut)
    }
  } by {
    ledger.only_growth_follows(state, lot, now, later)
    calendar.years_go_forward(current.measured_at, now, later)
  }
}

// Whatever the owner's limit, the forecast is what she'd be promised if she had none.
pub proof fn limit_never_changes_the_forecast(current: Current, cut: Trees) {
  claim if verdict(current, cut) returns told
      and verdict(Current { ..current, max_survey_years: none }, cut) returns unlimited {
    told.forecast_from == unlimited.possible_from
      and told.forecast_in_year == unlimited.possible_in_year
  }
}

// Once the seedlings that a verdict asks for are planted, the sale is allowed, and with fewer it
// isn't. If it gives no number, then no planting would do.
pub proof fn planting_is_enough(current: Current, cut: Trees, count: Int) {
  require 0 <= count <= 1_000_000

  claim if verdict(current, cut) returns told {
    current.position().with_planted(count).allows(cut)
      == (told.seedlings_needed is some(needed) and count >= needed)
  }
}

fn test_offer(caller: SignedIn<Text>, request: Request, id: Str, offer: Offer) -> Verdict {
  verdict(Current.read(caller, request, id), offer.trees.counts())
}

fn create(caller: SignedIn<Text>, request: Request, id: Str, offer: Offer) -> Response {
  sale = Removal { trees: offer.trees.counts(), is_sale: true, note: offer.note, cut: :not_yet }
  database.write(request, caller, (state, tx) => sell(edit state, edit tx, id, sale))
}

data Refused is Json { error: Text, message: Text, verdict: Verdict }

// The check and the record are in one change, so two sales can't both take the same spare trees.
fn sell(edit state: State, edit tx: Tx, id: Str, sale: Removal) -> Response {
  proved require sale.cut is :not_yet

  // An owner's sale is accepted exactly when this woodlot's stored rows allow it. It then has just
  // those trees fewer, so the next buyer can't be sold them.
  claim if succeeds {
    lot = (tx.user_id, id)
    position_of(old state, lot, tx.now) is some(position)
      and result.status == (if position.allows(sale.trees) { 201 } else { 409 })
      and if result.status == 201 { is_sound_sale(old state, state, lot, tx.now, sale.trees) }
  }

  // It fails only for want of a recent enough survey or a sound clock, and a refusal changes
  // nothing.
  claim if (old state).woodlots.row((tx.user_id, id))?.owner == tx.user_id {
    succeeds
      == (position_of(old state, (tx.user_id, id), tx.now) is some(position)
        and not position.is_too_old())
  }

  claim if fails or result.status != 201 { identical(state, old state) }
  claim sales_are_sound(old state, state, tx.now)

  viewer = access.writer_for(tx)
  found = viewer.find_own(state, id)
  current = Current.load(state, viewer, found, tx.now)
  if current.outlook.refusal(sale.trees) is not none {
    refused = Refused {
      error: "sale_refused",
      message: "the woodlot can't spare these trees",
      verdict: verdict(current, sale.trees),
    }

    return http.json(409, json.encode(refused))
  }

  sold_at = records.sale_time(current.measured_at, tx.now)
  saved = removals.save(edit state, edit tx, found, sold_at, sale)
  prove is_sound_sale(old state, state, found.key(), tx.now, sale.trees)
  Created(saved).respond()
}

data CutForm is Json { felled_at: When }

fn mark_cut(
  caller: SignedIn<Text>,
  request: Request,
  id: Str,
  sale_id: Str,
  form: CutForm,
) -> Response {
  database.write(request, caller, (state, tx) => {
    viewer = access.writer_for(tx)
    found = viewer.find_own(state, id)
    key = records.key_of(state.removals, found, sale_id)
    sale = save_cut(edit state, viewer, key, form.felled_at, tx.now)
    http.json_of(200, removals.reply(key, sale))
  })
}

// Fails with 404 unless the record is a sale. If it's already cut, this corrects the time.
fn save_cut(
  edit state: State,
  viewer: Viewer,
  key: RecordKey,
  given: When,
  now: Moment,
) -> Removal {
  claim if succeeds {
    (old state).removals.row(key) is some(was)
      and state.removals.row(key) is some(stored)
      and opened(stored) == result
      and is_marked_cut(opened(was), result, key.2)
  }

  stored = error.found(state.removals.get(key))
  var sale = copy viewer.read(stored) else fail error.not_found()
  if not sale.is_sale { fail error.not_found() }

  felled_at = records.cut_time(state, viewer, key, given, now)
  if felled_at < key.2 {
    fail error.bad_request("the time can't be before the sale", code: "bad_time")
  }

  sale.cut = :at(felled_at)
  state.removals.put(key, Private(key.0, sale))
  sale
}

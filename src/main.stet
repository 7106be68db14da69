// A service that turns sample tree counts into a yearly cutting allowance.
//
// What must never happen, and what stops it. NOTES.md has these rules in an owner's words.
// - A sale leaves a class below its reserve, or an allowance is too large. harvest.stet's claims
//   rule those out, against model.stet.
// - A sale is judged by the wrong survey, fellings or reserve, or two take the same spare trees.
//   `State.rules` has every route prove that neither happens, against ledger.stet.
// - A sale is accepted on a survey that has reached its owner's limit. `State.rules` has every
//   route prove that it isn't, as `ledger.no_sale_on_an_old_survey` spells out.
// - The day given for a refused sale is wrong. `sales.promise_is_kept` rules that out.
// - An owner's limit hides when her trees will be ready. `sales.limit_never_changes_the_forecast`
//   rules that out.
// - A survey's trees aren't what its plots give. `State.rules` has every route prove that they are.
// - A felling or a sale is subtracted twice. The estimate is never stored, and estimate.stet has
//   the claims.
// - Felled trees can still be sold. `estimate.removal_takes_its_full_number` rules that out.
// - A new survey frees sold trees. `State.rules` has every route prove that a new sale stands, and
//   `estimate.survey_frees_no_sold_trees` covers the estimate.
// - Part of a sale is dropped while trees are left. `estimate.sales_take_their_full_number` rules
//   that out.
// - A record that's entered late is dated now by default. Every form needs a `records.When`.
// - A clock that was set back brings trees back. `Current.load` and `records.survey_time` refuse
//   what's out of order, and `ledger.sale_keeps_the_reserve` holds whatever the records' dates are.
// - The projection invents trees. `Growth.next_year` claims that it doesn't.
// - A seedling is counted twice, or becomes a pole too soon. `estimate.no_tree_is_invented` and
//   `estimate.planting_waits_to_grow` rule those out.
// - An owner plants what she was told to, and is still refused. `plantings.save` and
//   `sales.planting_is_enough` rule that out.
// - A write that's repeated within 30 days is saved twice. `database.write` keeps its key that
//   long.
// - Someone reads another owner's woodlot. access.stet's claims refuse that, whichever route tries.
// - Someone changes what isn't theirs to change. `State.rules` refuses that, and it's proved that
//   no route tries.
// - An account is deleted without its password. The claims below rule that out, whichever route
//   tries.
// - An admin takes away a later admin's powers. `officers.set_role` refuses that, and
//   officers.tests draws histories of admins.
// - An owner's rows are kept after they leave. `State.remove_member` won't compile until it lists
//   every table.

import cores
import settings
import system
import server/auth
import server/config
import server/http
import server/members
import server/private_rows
import server/saved_state
import ./access
import ./accounts
import ./allowances
import ./fellings
import ./officers
import ./plantings
import ./removals
import ./sales
import ./surveys
import ./woodlots
import ./state { database }

// A saved row is only opened by `Viewer.read`, whose claim says for whom. This trusts sign-in, and
// doesn't hide keys or counts.
claim never uses private_rows.read_as except [access.Viewer.read]

// An account is removed only by the library call that checks its password, and no route gives that
// call a time in which to waive it.
claim before members.remove_account(_, _, _, _) inside members.delete_account { true }
claim before members.delete_account(password_grace: grace) { grace == 0s }

fn add_routes(edit router: http.Router<Text>) {
  accounts.add_routes(edit router)
  officers.add_routes(edit router)
  woodlots.add_routes(edit router)
  surveys.add_routes(edit router)
  fellings.add_routes(edit router)
  removals.add_routes(edit router)
  plantings.add_routes(edit router)
  allowances.add_routes(edit router)
  sales.add_routes(edit router)
  router.health("/healthz", () => true)
}

fn sign_in(request: http.SignInRequest) -> auth.SignIn<Text> {
  members.identify_caller(request, database.members())
}

// HOSTS lists the names that the server answers to, and DATA is the folder for its data.
pub fn main() {
  system.private_file_modes()  // so that this machine's other users can't read what it saves
  host = settings.host("HOST") else "127.0.0.1"
  port = settings.port("PORT") else 8080

  http_config = http.Config {
    max_body: 65_536,
    logged_params: ["id"],  // The log shows each write's :id, so it mustn't be a secret.
  }

  // Phones lose their signal for days before they send a write again.
  store_options = saved_state.Options { idempotency_key_ttl: 24h * 30 }

  // Check the settings first, since opening the data may upgrade it, and that can't be undone.
  http_config.validate(host)
  with saved_state.Store = database.open(store_options) {
    officers.add_admin()

    // Up to four cores serve requests. They share what's provided above, and each has its own
    // copy of anything that's created inside this call (`stet doc SERVICE.cores`).
    cores.each(config.core_count(port), _ => {
      http.serve(
        host,
        port,
        http_config,
        sign_in,
        http.coded_errors,
        add_routes,
        store: database.upkeep(),
      )
    })
  }
}

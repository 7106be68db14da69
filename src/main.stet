// A service that turns sample tree counts into a yearly cutting allowance.
//
// What enforces each of the rules in NOTES.md, by its number there:
//  1. The reserve: `Outlook.refusal`'s claims, and `State.rules`, which every route has to prove.
//  2. The allowance: `Outlook.allowance`'s claims.
//  3. Subtracting once and in full: estimate/removal_proofs.stet, and the dates in records.stet.
//  4. Sold trees stay sold: `State.rules` and `estimate.survey_frees_no_sold_trees`.
//  5. A refusal is true: `sales.promise_is_kept` and `sales.planting_is_enough`.
//  6. No tree is invented: estimate/planting_proofs.stet, and `ledger.surveys_are_scaled`.
//  7. Old surveys: `ledger.no_sale_on_an_old_survey` and `sales.limit_never_changes_the_forecast`.
//  8. Who may do what: access.stet's claims and `State.rules`.
//  9. Deleting an account: the claims below.
// 10. Admins' ranks: `officers.set_role`.
// 11. Repeated writes: `database.write`, with the time that `main` gives its keys.

import cores
import settings
import system
import server/auth
import server/config
import server/http
import server/members
import server/private_rows
import server/saved_state
import ./access
import ./accounts
import ./allowances
import ./fellings
import ./officers
import ./plantings
import ./removals
import ./sales
import ./surveys
import ./woodlots
import ./state { database }

// A saved row is only opened by `Viewer.read`, whose claim says for whom. This trusts sign-in, and
// doesn't hide keys or counts.
claim never uses private_rows.read_as except [access.Viewer.read]

// An account is removed only by the library call that checks its password, and no route gives that
// call a time in which to waive it.
claim before members.remove_account(_, _, _, _) inside members.delete_account { true }
claim before members.delete_account(password_grace: grace) { grace == 0s }

fn add_routes(edit router: http.Router<Text>) {
  accounts.add_routes(edit router)
  officers.add_routes(edit router)
  woodlots.add_routes(edit router)
  surveys.add_routes(edit router)
  fellings.add_routes(edit router)
  removals.add_routes(edit router)
  plantings.add_routes(edit router)
  allowances.add_routes(edit router)
  sales.add_routes(edit router)
  router.health("/healthz", () => true)
}

fn sign_in(request: http.SignInRequest) -> auth.SignIn<Text> {
  members.identify_caller(request, database.members())
}

// HOSTS lists the names that the server answers to, and DATA is the folder for its data.
pub fn main() {
  system.private_file_modes()  // so that this machine's other users can't read what it saves
  host = settings.host("HOST") else "127.0.0.1"
  port = settings.port("PORT") else 8080

  http_config = http.Config {
    max_body: 65_536,
    logged_params: ["id"],  // The log shows each write's :id, so it mustn't be a secret.
  }

  // Phones lose their signal for days before they send a write again.
  store_options = saved_state.Options { idempotency_key_ttl: 24h * 30 }

  // Check the settings first, since opening the data may upgrade it, and that can't be undone.
  http_config.validate(host)
  with saved_state.Store = database.open(store_options) {
    officers.add_admin()

    // Up to four cores serve requests. They share what's provided above, and each has its own
    // copy of anything that's created inside this call (`stet doc SERVICE.cores`).
    cores.each(config.core_count(port), _ => {
      http.serve(
        host,
        port,
        http_config,
        sign_in,
        http.coded_errors,
        add_routes,
        store: database.upkeep(),
      )
    })
  }
}

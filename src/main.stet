// A brake supplier's service for carmakers' delivery schedules, on Postgres. Any number of copies
// can share the database. database.stet has the tables, and access.stet says who may do what.
//
// What must never happen, and what stops it:
// - Parts in transit are requested again. netting.net's claims rule that out, as long as the
//   current schedule has received no more than was dispatched. The database refuses any write that
//   would change that.
// - A carmaker restarts its count, and that's taken for a return. load_schedule claims that the
//   total received only falls by what the planner says.
// - A schedule lowers an authorization. Authorized.after's claims rule that out, and the database
//   refuses it too.
// - A withdrawn schedule still counts, or takes away what another authorized.
//   access.standing_schedules leaves it out, and the database only lets the current one be
//   withdrawn (see withdrawals.stet).
// - An increase that wasn't accepted counts as late. Only what a plan has as agreed can be late,
//   and frozen.stet's claims keep an increase out of that, unless it's reported as received (see
//   NOTES.md). If that receipt is taken back, taking_back.stet works out what's agreed without
//   it, and its claims keep a repeated schedule from changing that.
// - The carmaker pays for a part that it didn't authorize, or pays twice. The claims of
//   authorization.stet and liability.stet cover the first, and compensation.update_claims only
//   charges what hasn't been claimed yet. The database refuses any write after which the claims
//   don't add up to what's owed.
// - A delivery note counts twice. Its type has no unseen characters, record_dispatch looks for it
//   in any case under the agreement's lock, and the database refuses it too.
// - A release counts twice. load_schedule looks for it under the agreement's lock, and a unique key
//   on the schedules that stand refuses it too.
// - An old schedule replaces a newer one that stands. load_schedule compares them under the
//   agreement's lock, and the database refuses it too.
// - The shipping list leaves agreed parts behind, or asks for parts that have left or aren't
//   agreed. The claims of truckloads.stet rule that out, and each page is read from one snapshot.
// - Shipping terms or closed days change what's due, flagged, late, authorized or owed. They have
//   tables of their own, and nothing that works out those figures is given them.
// - A price changes with no record, or takes another term with it. The database refuses both, and
//   keeps every record as it is.
// - A change of prices changes what's due, flagged, late or authorized, or the shipping list. Only
//   compensation.stet works anything out from the prices, and set_prices writes none of the rows
//   that those figures come from.
// - An opening quantity changes while a schedule stands. set_opening_quantity looks for one under
//   the agreement's lock, and the database refuses it too.
// - A token still works as account 1's after ADMIN_TOKEN is changed. access.sign_in takes no stored
//   token for that account.
// - Someone does another role's job. A table can only be written through access.stet, whose
//   functions ask for a caller in the right role.

import cores
import keys
import settings
import system
import tasks
import server/config
import server/db { Db, Tx }
import server/http
import ./acceptances
import ./access { Role }
import ./accounts
import ./agreements
import ./calendar
import ./closed_days
import ./compensation
import ./corrections
import ./database
import ./dispatches
import ./due
import ./opening_quantities
import ./prices
import ./schedule_loading
import ./schedule_views
import ./shipping_list
import ./shipping_terms
import ./withdrawals

// What a write has read is only still true at its commit if it held the agreement's lock by then.
// So these handlers take the lock before they read it or its records. A new one has to join them.
claim before access.lock_agreement(_, _) inside schedule_loading.load_schedule,
    withdrawals.withdraw_schedule,
    acceptances.accept_increase,
    dispatches.record_dispatch,
    corrections.correct_dispatch,
    shipping_terms.set_terms,
    prices.set_prices,
    opening_quantities.set_opening_quantity {
  access.agreements never called
    and access.price_changes never called
    and access.standing_schedules never called
    and access.all_standing_schedules never called
    and access.schedules_with_withdrawn never called
    and access.all_steps never called
    and access.dispatches never called
    and access.all_dispatches never called
    and access.corrections never called
    and access.acceptances never called
    and access.claims never called
    and access.shipping_terms never called
}

fn add_routes(edit router: http.Router<Text>) {
  accounts.add_routes(edit router)
  agreements.add_routes(edit router)
  prices.add_routes(edit router)
  opening_quantities.add_routes(edit router)
  dispatches.add_routes(edit router)
  corrections.add_routes(edit router)
  schedule_loading.add_routes(edit router)
  schedule_views.add_routes(edit router)
  withdrawals.add_routes(edit router)
  acceptances.add_routes(edit router)
  due.add_routes(edit router)
  compensation.add_routes(edit router)
  shipping_terms.add_routes(edit router)
  closed_days.add_routes(edit router)
  shipping_list.add_routes(edit router)
  router.health("/healthz", reaches_database)
}

// A database that has gone silent can't be reached either, so this doesn't wait long for it.
fn reaches_database() -> Bool {
  _ = tasks.limit_waits(2s, () => db.one<Int>("select 1")) catch _ { return false }
  true
}

// HOSTS lists the names that the server answers to, and DATABASE_URL names the database.
fn main() {
  system.private_file_modes()  // so that this machine's other users can't read what it saves
  host = settings.host("HOST") else "127.0.0.1"
  port = settings.port("PORT") else 8080
  admin_token = Keys.get("ADMIN_TOKEN") else fail config.invalid("ADMIN_TOKEN", "it isn't set")
  if not keys.has_min_size(admin_token, 16) {
    fail config.invalid("ADMIN_TOKEN", "it's under 16 bytes, so it could be guessed")
  }

  time_zone = calendar.zone_from_settings()
  http_config = http.Config { max_body: 65_536, staff_role: Int(Role.admin) }

  // Check the settings first, since a migration can't be undone.
  http_config.validate(host)

  // An agreement's writes take turns by its lock (access.Locked), so they needn't be serializable.
  var opened = db.open_from_settings(db.all_read_committed())

  // If the database is down, this serves 503s until it's back and has been migrated.
  migrations = opened.migrate_or_defer<database.Migrations>()

  // Up to four cores serve requests. They share what's created above, and the database's
  // connections. Each has its own copy of anything that's created inside this call
  // (`stet doc SERVICE.cores`).
  cores.each(config.core_count(port), _ => {
    with Db = opened, settings.Given = settings.give(time_zone) {
      migrations.run_alongside(
        () => http.serve(
          host,
          port,
          http_config,
          request => access.sign_in(request, admin_token),
          http.json_errors,
          add_routes,
        )
      )
    }
  })
}

// The rules that the database keeps. No route breaks these, so the tests send what a route that
// forgot a check would.
import sql
import server/db
import server/scenarios
import server/test_db
import ../examples { date }
import ./supplier { authorized, with_supplier }

with scenarios

// Sends a statement to the scene's database. Returns the rule that refused it, or none if it's
// saved.
fn rule_against(statement: sql.Statement) -> Text? {
  with db.Pool = db.new_pool(), db.Db = test_db.of_scene() {
    db.transaction(tx => tx.execute(statement)) catch e {
      return copy "{e}".trim_prefix("it broke the rule ")
    }
  }

  none
}

// Repeats the row of release 2, with other figures and no lines.
fn another_schedule(day: Int, received: Int, production: Int, material: Int) -> sql.Statement {
  """
    insert into schedule (
      agreement_id, release, issued_on, received, production_authorized, material_authorized,
      highest_forecast, loaded_by)
    select
      agreement_id, 'copy', {date(day)}, {received}, {production}, {material}, highest_forecast,
      loaded_by
    from schedule where release = '2'
    """
}

test "the database refuses to lower an authorization" {
  with_supplier(supplier => {
    expect authorized(supplier.load("1", 0, 0, [(27, 100), (55, 200)])) == (100, 300)
    expect authorized(supplier.load("2", 0, 0, [])) == (100, 300)
    expect rule_against("update schedule set production_authorized = 99")
      == "only_a_withdrawal_changes_a_schedule"
    expect rule_against(another_schedule(0, 0, 99, 300)) == "standing_authorizations_never_fall"
    expect rule_against(another_schedule(0, 0, 100, 299)) == "standing_authorizations_never_fall"
    expect rule_against(another_schedule(0, 0, 100, 300)) is none
    expect rule_against("delete from schedule where release = 'copy'") == "schedule_is_kept"
  })
}

test "the database refuses an old schedule, or a change of terms" {
  with_supplier(supplier => {
    expect supplier.load("2", -1, 0, []).status() == 201
    changes: List<sql.Statement> = [
      "update agreement set carmaker = 'Borealis'",
      "update agreement set reference = 'SA-2'",
      "update agreement set part = 'PAD-20'",
      "update agreement set frozen_days = 7",
      "update agreement set production_days = 7",
      "update agreement set material_days = 70",
      "update agreement set currency = 'USD'",
    ]

    for change in changes { expect rule_against(change) == "agreed_terms_are_final" }

    expect rule_against(another_schedule(-2, 0, 0, 0)) == "standing_schedules_are_in_order"
    expect rule_against(another_schedule(-1, 0, 0, 0)) is none
  })
}

test "the database refuses a new opening quantity just while a schedule stands" {
  with_supplier(supplier => {
    change: sql.Statement = "update agreement set opening_quantity = 1 where id = 1"
    id = supplier.load("1", 0, 0, []).int_at("id")
    expect supplier.with_agreement("SA-2").load("1", 0, 0, []).status() == 201
    expect rule_against(change) == "a_schedule_fixes_the_opening_quantity"
    expect supplier.withdraw(id).status() == 201
    expect rule_against(change) is none
  })
}

test "the database refuses to have more received than was dispatched by then" {
  with_supplier(opening_quantity: 30, supplier => {
    expect supplier.ship("N1", -3, 100).status() == 201
    expect supplier.load("1", -2, 130, []).status() == 201
    expect supplier.load("2", -1, 110, [(3, 20)], taken_back: 20).status() == 201

    // Another agreement's dispatches and schedules make no difference.
    other = supplier.with_agreement("SA-2")
    expect other.ship("other", -3, 500).status() == 201
    expect other.load("other", 0, 0, []).status() == 201

    rule = "standing_receipts_were_dispatched"
    expect rule_against("update dispatch set quantity = 79 where delivery_note = 'N1'") == rule
    expect rule_against("update dispatch set shipped_on = {date(0)}") == rule
    expect rule_against("delete from dispatch where delivery_note = 'N1'") == rule
    expect rule_against(another_schedule(0, 131, 130, 130)) == rule

    // Only the current schedule counts, and its own day is included.
    expect rule_against("update dispatch set shipped_on = {date(-1)}, quantity = 80") is none
  })
}

fn another_dispatch(note: Str) -> sql.Statement {
  """
    insert into dispatch (agreement_id, delivery_note, shipped_on, quantity, recorded_by)
    select agreement_id, {note}, shipped_on, quantity, recorded_by from dispatch
    """
}

test "the database refuses a delivery note that it has in another case" {
  with_supplier(supplier => {
    expect supplier.ship("Dn-7", 0, 5).status() == 201
    expect rule_against(another_dispatch("dN-7")) == "note_counts_once"
    expect rule_against(another_dispatch("dN-8")) is none
  })
}

// Repeats the first claim's row, with another charge.
fn another_claim(finished: Int, material_only: Int, euros: Int) -> sql.Statement {
  """
    insert into claim (
      agreement_id, cause, schedule_id, production_authorized, material_authorized,
      highest_forecast, wanted, shipped, finished, material_only, amount)
    select
      agreement_id, cause, schedule_id, production_authorized, material_authorized,
      highest_forecast, wanted, shipped, {finished}, {material_only}, {euros}::bigint
    from claim order by id limit 1
    """
}

test "the database refuses claims that don't add up to what's owed" {
  with_supplier(supplier => {
    supplier.load_full_demand("1")
    expect supplier.load("2", 0, 0, [(20, 100)]).status() == 201
    expect supplier.ship("N1", 0, 90).status() == 201

    // The same cut is claimed again, or just one of a claim's figures is wrong.
    rule = "claims_add_up_to_what_is_owed"
    expect rule_against(another_claim(300, 400, 5350)) == rule
    expect rule_against(another_claim(2, -2, 17)) == rule
    expect rule_against(another_claim(0, -1, -4)) == rule
    expect rule_against(another_claim(0, 0, 1)) == rule
    expect rule_against(another_claim(0, 0, 0)) is none

    // What's owed changes, with no claim or credit for it.
    expect rule_against(another_schedule(0, 0, 400, 800)) == rule
    expect rule_against("update dispatch set quantity = 101") == rule
    expect rule_against("update dispatch set quantity = 100") is none
    expect supplier.correct(supplier.get("dispatches").int_at("items.0.id"), 0, 101).status() == 200
    expect rule_against("update dispatch set quantity = 100") == rule
  })
}

test "the database refuses to change or delete a claim" {
  with_supplier(supplier => {
    supplier.load_full_demand("1")
    expect supplier.load("2", 0, 0, [(20, 400), (50, 100)]).status() == 201
    expect supplier.load("3", 0, 0, [(20, 100)]).status() == 201
    expect rule_against("update claim set amount = 0") == "claim_is_final"
    expect rule_against("delete from claim") == "claim_is_kept"
  })
}

// Sets the first agreement's prices, and records a change. Each pair is in euros, for the part and
// for its material.
fn repricing(
  prices: (Int, Int),
  from: (Int, Int),
  to: (Int, Int),
  agreement_id: Int = 1,
) -> sql.Statement {
  """
    with recorded as (
      insert into price_change (
        agreement_id, old_part_price, old_material_cost, part_price, material_cost, reason,
        changed_by)
      values (
        {agreement_id}, {from.0}::bigint, {from.1}::bigint, {to.0}::bigint, {to.1}::bigint, 'steel',
        2)
    )
    update agreement set part_price = {prices.0}::bigint, material_cost = {prices.1}::bigint
    where id = 1
    """
}

test "the database refuses a change of prices that isn't on record, and keeps the record" {
  with_supplier(supplier => {
    _ = supplier.with_agreement("SA-2")
    rule = "price_changes_are_recorded"
    expect rule_against("update agreement set part_price = 13") == rule
    expect rule_against("update agreement set material_cost = 5") == rule

    // An earlier record of the same change doesn't count.
    for part_price in ["13", "14", "13"] {
      expect supplier.set_prices(part_price, "4").status() == 200
    }

    expect rule_against("update agreement set part_price = 14 where id = 1") == rule

    // Just one of the record's figures is wrong, or it's another agreement's.
    expect rule_against(repricing((15, 5), from: (12, 4), to: (15, 5))) == rule
    expect rule_against(repricing((15, 5), from: (13, 3), to: (15, 5))) == rule
    expect rule_against(repricing((15, 5), from: (13, 4), to: (16, 5))) == rule
    expect rule_against(repricing((15, 5), from: (13, 4), to: (15, 6))) == rule
    expect rule_against(repricing((15, 5), from: (13, 4), to: (15, 5), agreement_id: 2)) == rule
    expect rule_against(repricing((15, 5), from: (13, 4), to: (15, 5))) is none

    expect rule_against("update price_change set reason = 'none'") == "price_change_is_final"
    expect rule_against("delete from price_change") == "price_change_is_kept"
  })
}

test "the database refuses a change of prices after which the claims don't add up" {
  with_supplier(supplier => {
    expect supplier.set_prices("13", "4").status() == 200
    supplier.load_full_demand("1")
    expect supplier.load("2", 0, 0, [(20, 100)]).status() == 201
    expect rule_against(repricing((13, 5), from: (13, 4), to: (13, 5)))
      == "claims_add_up_to_what_is_owed"
  })
}

// Marks a release as withdrawn, and may change its heading as well.
fn withdrawing(release: Str, more_forecast: Int = 0) -> sql.Statement {
  """
    update schedule
    set withdrawn_reason = 'mistyped', withdrawn_by = 1, withdrawn_at = now(),
      highest_forecast = highest_forecast + {more_forecast}
    where release = {release}
    """
}

test "the database lets only the current schedule be withdrawn, and keeps that final" {
  with_supplier(supplier => {
    _ = supplier.load_increase()
    expect rule_against(withdrawing("1")) == "only_the_current_schedule_is_withdrawn"

    rule = "only_a_withdrawal_changes_a_schedule"
    expect rule_against(withdrawing("2", more_forecast: 1)) == rule
    expect rule_against(withdrawing("2")) is none
    expect supplier.get("due").text_at("release") == "1"
    expect supplier.get("schedules").text_at("items.0.withdrawn.reason") == "mistyped"

    expect rule_against(withdrawing("2")) == rule
    restoring: sql.Statement = """
      update schedule set withdrawn_reason = null, withdrawn_by = null, withdrawn_at = null
      where release = '2'
      """
    expect rule_against(restoring) == rule

    // Release 1 still holds the next schedule to its date and its authorizations, and 2 doesn't.
    expect supplier.ship("N1", 0, 100).status() == 201
    expect rule_against(another_schedule(-8, 0, 100, 100)) == "standing_schedules_are_in_order"
    expect rule_against(another_schedule(-7, 0, 99, 100)) == "standing_authorizations_never_fall"
    expect rule_against(another_schedule(-7, 0, 100, 100)) is none
  })
}

test "the database refuses a withdrawal that leaves more received than was dispatched" {
  with_supplier(supplier => {
    id = supplier.ship("N1", 0, 100).int_at("id")
    expect supplier.load("1", 0, 100, []).status() == 201
    expect supplier.load("2", 0, 90, [], taken_back: 10).status() == 201
    expect supplier.correct(id, 0, 99).status() == 200
    expect rule_against(withdrawing("2")) == "standing_receipts_were_dispatched"
  })
}

test "the database refuses a withdrawal after which the claims don't add up" {
  with_supplier(supplier => {
    supplier.load_full_demand("1")
    expect supplier.load("2", 0, 0, [(20, 100)]).status() == 201

    rule = "claims_add_up_to_what_is_owed"
    expect rule_against(withdrawing("2")) == rule
    withdrawing_all: sql.Statement =
      "update schedule set withdrawn_reason = 'all', withdrawn_by = 1, withdrawn_at = now()"
    expect rule_against(withdrawing_all) == rule
  })
}

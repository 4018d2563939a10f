// Rows that an earlier build saved.
import sql
import server/scenarios { move_clock }
import ../examples { on }
import ./supplier { column, is_refusal, shipping_json, with_saved_rows }

with scenarios

test "saved dispatches count and can be corrected, whatever their delivery notes are" {
  rows: Sql = """
    insert into dispatch (agreement_id, delivery_note, shipped_on, quantity, recorded_by)
    values
      (1, 'N1', '2027-02-26', 10, 1), (1, 'n1', '2027-02-26', 20, 1),
      (1, 'DÉ 7', '2027-02-26', 40, 1)
    """

  with_saved_rows(rows, supplier => {
    expect supplier.load("1", 0, 0, [(5, 100)]).status() == 201
    expect supplier.get("due").int_at("shipped") == 70
    expect supplier.get("dispatches").text_at("items.0.delivery_note") == "DÉ 7"
    for at, note in ["N1", "n1", "DÉ 7"] {
      expect supplier.correct(at + 1, 0, at).text_at("delivery_note") == note
    }

    expect supplier.get("due").int_at("shipped") == 3
    expect is_refusal(supplier.ship("n1", 0, 5), 409, "note_exists")
    expect supplier.ship("N2", 0, 5).status() == 201
  })
}

test "a saved schedule can be withdrawn" {
  // It's one statement, since the claims only add up with all of these rows.
  rows: Sql = """
    with headings as (
      insert into schedule (
        agreement_id, release, issued_on, received, production_authorized, material_authorized,
        highest_forecast, loaded_by)
      values
        (1, '1', '2027-02-15', 0, 1000, 1000, 1000, 1),
        (1, '2', '2027-02-22', 0, 1000, 1000, 1000, 1)
    ), steps as (
      insert into schedule_step (agreement_id, schedule_id, due_on, wanted, agreed)
      values (1, 1, '2027-02-27', 1000, 1000), (1, 2, '2027-02-27', 100, 100)
    )
    insert into claim (
      agreement_id, cause, schedule_id, production_authorized, material_authorized,
      highest_forecast, wanted, shipped, finished, material_only, amount)
    values (1, 'schedule', 2, 1000, 1000, 1000, 100, 0, 900, 0, 11250)
    """

  with_saved_rows(rows, supplier => {
    expect not supplier.get("schedules").body.contains("withdrawn")
    expect supplier.withdraw(2).status() == 201
    expect supplier.claims() == ["schedule 11250.00", "withdrawal -11250.00"]
    expect supplier.get("due").int_at("late") == 1000
    expect column(supplier.load("2", -7, 0, [(-2, 1000)]), "increase") == [0]
  })
}

test "a saved agreement has the standard shipping terms until they're set" {
  with_saved_rows("select 1", supplier => {
    expect supplier.get("shipping-terms").body == shipping_json(0, 1)
    expect supplier.set_shipping(2, 48).body == shipping_json(2, 48)
  })
}

test "a saved agreement's opening quantity can be put right" {
  with_saved_rows("select 1", supplier => {
    expect supplier.set_opening(5_000).status() == 200
    expect supplier.load("1", 0, 4_000, []).status() == 201
    expect supplier.get("due").int_at("in_transit") == 1_000
  })
}

test "a saved agreement has no change of prices listed, and can be given new ones" {
  rows: Sql = """
    with heading as (
      insert into schedule (
        agreement_id, release, issued_on, received, production_authorized, material_authorized,
        highest_forecast, loaded_by)
      values (1, '1', '2026-12-28', 0, 400, 800, 800, 1)
    )
    insert into schedule_step (agreement_id, schedule_id, due_on, wanted, agreed)
    values
      (1, 1, '2027-01-08', 100, 100), (1, 1, '2027-01-22', 400, 400), (1, 1, '2027-02-12', 800, 800)
    """

  with_saved_rows(rows, supplier => {
    move_clock(24h * on("2027-01-07"))
    saved = supplier.planner.get(supplier.path)
    expect saved.json_at("part_price") == "12.50" and saved.json_at("material_cost") == "4.00"
    expect supplier.price_changes() == []
    supplier.cut_at_new_prices()
  })
}

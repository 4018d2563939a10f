// Tests that find the routes by themselves, and so cover any that are added later.
import sql
import server/access_test { Customer }
import server/request_search
import server/scenarios { anonymous }
import server/test_db
import server/two_worlds
import ../main { with_server }
import ./supplier { AgreementForm, admin, hire_staff }

with scenarios

test "nobody but the admin can tell an account's name" {
  set_time_limit(5m)
  two_worlds.run(with_server, worlds => {
    supplier = hire_staff().add_agreement()
    schedule_id = supplier.load_increase()
    expect supplier.ship("N1", 0, 5).status() == 201
    unscheduled = supplier.with_agreement("SA-2")
    _ = worlds.secretly_either(
      owner: admin(),
      outsiders: [supplier.planner, supplier.shipping, anonymous()],
      () => admin().post("/accounts", `{"name": "Ada", "role": "planner"}`),
      () => admin().post("/accounts", `{"name": "Zoe Quist", "role": "planner"}`),
    )

    // An acceptance's inputs have to agree, so the search can't make one up.
    expect supplier.accept(schedule_id, 3, 1).status() == 201
    supplier.expect_only(:planner, other => other.accept(schedule_id, 3, 1))

    // Nor does it find an agreement whose opening quantity can be set.
    expect unscheduled.set_opening(5).status() == 200
    unscheduled.expect_only(:planner, other => other.set_opening(5))
  })
}

// Sends every kind of write and turns some pages, so that the access test has a request to copy.
fn set_up_team(name: Str) -> Customer {
  supplier =
    hire_staff("{name} plans", "{name} ships").add_agreement(AgreementForm { carmaker: name })
  expect supplier.set_opening(1).status() == 200
  schedule_id = supplier.load_increase()
  for round in 1..=2 {
    expect supplier.accept(schedule_id, 3, round).status() == 201
    expect supplier.set_prices("1{round}.00", "4.25").status() == 200
  }

  dispatch_id = supplier.ship(name, 0, 5).int_at("id")
  for round in 1..=2 {
    expect supplier.correct(dispatch_id, 0, round).status() == 200
    expect supplier.load("cut {round}", 0, 0, [(3, 130 - round)]).status() == 201
  }

  for list in ["acceptances", "corrections", "claims", "price-changes"] {
    next = supplier.get("{list}?limit=1").text_at("next")
    expect supplier.get("{list}?after={next}").int_at("items.size") == 1
  }

  expect supplier.load("received", 0, 2, [(3, 126)]).status() == 201
  expect supplier.load("returned", 0, 0, [(3, 128)], taken_back: 2).status() == 201
  expect supplier.withdraw(supplier.load("typo", 0, 0, [(3, 13)]).int_at("id")).status() == 201
  expect supplier.set_shipping(3, 48, ["mon", "thu"]).status() == 200
  expect supplier.close([3]).status() == 200

  (planner, shipping) = (supplier.planner, supplier.shipping)
  Customer {
    people: [planner, shipping],
    staff: [admin()],
    staff_only: ["/accounts/*"],
    never_changes: [
      ([planner, shipping], "select id, name, role, token_hash::text from account"),
      ([planner, admin()], "select * from dispatch"),
      ([planner, admin()], "select * from correction"),
      ([shipping, admin()], "select * from agreement"),
      ([shipping, admin()], "select * from price_change"),
      ([shipping, admin()], "select * from schedule"),
      ([shipping, admin()], "select * from schedule_step"),
      ([shipping, admin()], "select * from acceptance"),
      ([shipping, admin()], "select * from shipping_terms"),
      ([shipping, admin()], "select * from closed_days"),
      ([admin()], "select * from claim"),
    ],
  }
}

// Everyone works for the same supplier, so only roles and strangers are kept apart.
test "each route keeps to its role" {
  set_time_limit(5m)
  access_test.run(with_server, set_up_team, [:shared("/*")], read_rows: test_db.rows)
}

// A replay follows an id by its value. If every table counted from 1, it would seldom find the
// schedule that an acceptance has to name.
fn with_distinct_ids(scene: fn()) {
  offsets: Sql = """
    select
      setval('agreement_id_seq', 3000), setval('dispatch_id_seq', 5000),
      setval('schedule_id_seq', 7000)
    """

  with_server(inserts: [offsets], scene)
}

// A handler that leaves out a check runs into one of the database's rules, and that's a 500.
test "no request breaks a rule or gets a 500" (seed: request_search.Seed) {
  set_time_limit(5m)
  request_search.run(with_distinct_ids, seed, set_up_team, requests: 200)
}

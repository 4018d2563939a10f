// These tests run the real server beside an empty database, on a simulated network and clock. Each
// begins on Monday 2027-03-01, just after 09:00 UTC.
import sql
import server/access_test { Customer }
import server/db { Schema }
import server/request_search
import server/scenarios { anonymous, becomes_true, kill, set_peer, start, wait }
import server/test_db
import server/two_worlds
import ./examples { Few }
import ./scenes/supplier {
  AgreementForm, add_account, admin, hire, hire_staff, is_refusal, new_token, usual_agreement,
  with_saved_rows, with_token,
}

with scenarios

pub const admin_token: Str = "the admin's token for tests"

pub fn with_server(settings: [Str] = [], scene: fn()) {
  run(database.Migrations.steps, settings, [], scene)
}

// Adds rows to the first 20 migrations' tables. The server runs the rest when it starts.
pub fn with_upgraded_server(inserts: [Sql], scene: fn()) {
  run(database.Migrations.steps[..20], [], inserts, scene)
}

fn run(migrations: [db.Step], settings: [Str], inserts: [Sql], scene: fn()) {
  all_settings: List<Str> = ["ADMIN_TOKEN={admin_token}"] + settings
  test_db.run(main, migrations, settings: all_settings, inserts: inserts, scene)
}

// ## Readiness

// The check's last answer is reused for 250 ms.
fn readiness() -> Int {
  wait(1s)
  anonymous().get("/healthz").status()
}

test "the service is ready just while it can reach the database" {
  with_server(() => {
    expect readiness() == 200
    set_peer("sql", each(:down, :drop, :stall))
    expect readiness() == 503 and readiness() == 503
    set_peer("sql", :ok)
    expect readiness() == 200
  })
}

test "a service that starts without its database is ready once that's back" {
  with_server(() => {
    kill()
    set_peer("sql", :down)
    start([])
    expect readiness() == 503
    set_peer("sql", :ok)
    expect becomes_true(10s, () => readiness() == 200)
    expect admin().get("/accounts").status() == 200
  })
}

// ## Accounts

test "only the admin hands out tokens, and a new token ends the last one" {
  with_server(() => {
    planner = hire("pia", :planner)
    expect planner.post("/accounts/2/token", "").status() == 403
    expect admin().post("/accounts/2/token", "").status() == 201
    expect planner.post("/agreements", usual_agreement()).status() == 401
  })
}

test "account 1 can't be given a token, though another admin can" {
  with_server(() => {
    second = hire("ada", :admin)
    expect second.get("/accounts").int_at("items.size") == 2
    for caller in [admin(), second] {
      expect is_refusal(caller.post("/accounts/1/token", ""), 409, "token_is_a_setting")
    }

    expect hire("pia", :planner).post("/accounts/1/token", "").status() == 403
    expect admin().get("/accounts").status() == 200
  })
}

// An earlier build gave account 1 the token "made-earlier", and a second admin "adas-token".
const saved_tokens: Sql = """
  with first as (update account set token_hash = sha256('made-earlier') where id = 1)
  insert into account (name, role, token_hash) values ('ada', 'admin', sha256('adas-token'))
  """

test "a token that was saved for account 1 no longer works" {
  with_saved_rows(saved_tokens, _ => {
    expect with_token("ada", "adas-token").get("/accounts").status() == 200
    expect with_token("eve", "made-earlier").get("/accounts").status() == 401
    expect admin().get("/accounts").status() == 200
  })
}

// What someone does who has the admin's token. A token is asked for with any that they hold.
type Misuse = add_account(Role) | take_token(account: Few, using: Few)

test "README.md's steps shut out whoever had the admin's token, whatever they did with it" (
  misuses: [Misuse; 6],
) {
  set_time_limit(5m)
  with_saved_rows(saved_tokens, _ => {
    var held: List<Text> = [admin_token, "made-earlier", "adas-token"]
    for misuse in misuses {
      match misuse {
        :add_account(role) => held.push(new_token(admin(), add_account("eve", role)))
        :take_token(account, using) => {
          eve = with_token("eve", held[using % held.size])
          reply = eve.post("/accounts/{account + 1}/token", "")
          if reply.status() == 201 { held.push(reply.text_at("token")) }
        }
      }
    }

    changed = "the token that replaces the admin's"
    start(["ADMIN_TOKEN={changed}"])
    owner = with_token("owner", changed)
    accounts = owner.get("/accounts")
    for at in 1..accounts.int_at("items.size") {
      _ = new_token(owner, accounts.int_at("items.{at}.id"))
    }

    for token in held {
      expect with_token("eve", token).get("/agreements").status() == 401
    }
  })
}

test "only the admin lists the accounts" {
  with_server(() => {
    expect hire("pia", :planner).get("/accounts").status() == 403
    expect admin().get("/accounts").text_at("items.1.name") == "pia"
  })
}

test "nobody but the admin can tell an account's name" {
  set_time_limit(5m)
  two_worlds.run(with_server, worlds => {
    supplier = hire_staff().add_agreement()
    schedule_id = supplier.load_increase()
    expect supplier.ship("N1", 0, 5).status() == 201
    unscheduled = supplier.with_agreement("SA-2")
    _ = worlds.secretly_either(
      owner: admin(),
      outsiders: [supplier.planner, supplier.shipping, anonymous()],
      () => admin().post("/accounts", `{"name": "Ada", "role": "planner"}`),
      () => admin().post("/accounts", `{"name": "Zoe Quist", "role": "planner"}`),
    )

    // An acceptance's inputs have to agree, so the search can't make one up.
    expect supplier.accept(schedule_id, 3, 1).status() == 201
    supplier.expect_only(:planner, other => other.accept(schedule_id, 3, 1))

    // Nor does it find an agreement whose opening quantity can be set.
    expect unscheduled.set_opening(5).status() == 200
    unscheduled.expect_only(:planner, other => other.set_opening(5))
  })
}

// Sends every kind of write and turns some pages, so that the access test has a request to copy.
fn set_up_team(name: Str) -> Customer {
  supplier =
    hire_staff("{name} plans", "{name} ships").add_agreement(AgreementForm { carmaker: name })
  expect supplier.set_opening(1).status() == 200
  schedule_id = supplier.load_increase()
  for round in 1..=2 {
    expect supplier.accept(schedule_id, 3, round).status() == 201
    expect supplier.set_prices("1{round}.00", "4.25").status() == 200
  }

  dispatch_id = supplier.ship(name, 0, 5).int_at("id")
  for round in 1..=2 {
    expect supplier.correct(dispatch_id, 0, round).status() == 200
    expect supplier.load("cut {round}", 0, 0, [(3, 130 - round)]).status() == 201
  }

  for list in ["acceptances", "corrections", "claims", "price-changes"] {
    next = supplier.get("{list}?limit=1").text_at("next")
    expect supplier.get("{list}?after={next}").int_at("items.size") == 1
  }

  expect supplier.load("received", 0, 2, [(3, 126)]).status() == 201
  expect supplier.load("returned", 0, 0, [(3, 128)], taken_back: 2).status() == 201
  expect supplier.withdraw(supplier.load("typo", 0, 0, [(3, 13)]).int_at("id")).status() == 201
  expect supplier.set_shipping(3, 48, ["mon", "thu"]).status() == 200
  expect supplier.close([3]).status() == 200

  (planner, shipping) = (supplier.planner, supplier.shipping)
  Customer {
    people: [planner, shipping],
    staff: [admin()],
    staff_only: ["/accounts/*"],
    never_changes: [
      ([planner, shipping], "select id, name, role, token_hash::text from account"),
      ([planner, admin()], "select * from dispatch"),
      ([planner, admin()], "select * from correction"),
      ([shipping, admin()], "select * from agreement"),
      ([shipping, admin()], "select * from price_change"),
      ([shipping, admin()], "select * from schedule"),
      ([shipping, admin()], "select * from schedule_step"),
      ([shipping, admin()], "select * from acceptance"),
      ([shipping, admin()], "select * from shipping_terms"),
      ([shipping, admin()], "select * from closed_days"),
      ([admin()], "select * from claim"),
    ],
  }
}

// This finds each route by itself, including any that are added later. Everyone works for the same
// supplier, so only roles and strangers are kept apart.
test "each route keeps to its role" {
  set_time_limit(5m)
  access_test.run(with_server, set_up_team, [:shared("/*")], read_rows: test_db.rows)
}

// A handler that leaves out a check runs into one of the database's rules, and that's a 500.
test "no request breaks a rule or gets a 500" (seed: request_search.Seed) {
  set_time_limit(5m)
  request_search.run(with_server, seed, set_up_team, requests: 200)
}

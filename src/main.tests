// These tests run the real server beside an empty database, on a simulated network and clock. Each
// begins on Monday 2027-03-01, just after 09:00 UTC.
import json
import keys { FakeKeys }
import server/db { Schema }
import server/scenarios { Reply, TestClient, anonymous, as_user }
import server/test_db

with scenarios

const admin_token: Str = "the admin's token for tests"

// The test database accepts any client, so its password is empty.
with Keys, KeyChecks =
  FakeKeys.with_keys([("DATABASE_URL", "".bytes), ("ADMIN_TOKEN", admin_token.bytes)])

fn with_server(scene: fn()) { test_db.run(main, database.Migrations.steps, scene) }

fn with_token(name: Str, token: Str) -> TestClient {
  as_user(name).with_header("authorization", "Bearer {token}")
}

fn admin() -> TestClient { with_token("admin", admin_token) }

fn hire(name: Str, role: Role) -> TestClient {
  body = json.object().text("name", name).text("role", role.name).finish()
  id = admin().post("/accounts", body).int_at("id")
  with_token(name, admin().post("/accounts/{id}/token", "").text_at("token"))
}

fn is_refusal(reply: Reply, status: Int, code: Str) -> Bool {
  reply.status() == status and reply.text_at("code") == code
}

// ## Agreements

const terms: Str = """
  \{"carmaker": "Aurora", "reference": "SA-1", "part": "DISC-300",
   "frozen_days": 14, "production_days": 28, "material_days": 56,
   "currency": "EUR", "part_price": 12.50, "material_cost": 4.00}
  """

test "only a planner adds an agreement, and only once" {
  with_server(() => {
    planner = hire("pia", :planner)
    expect anonymous().post("/agreements", terms).status() == 401
    expect hire("sam", :shipping).post("/agreements", terms).status() == 403
    expect admin().post("/agreements", terms).status() == 403

    added = planner.post("/agreements", terms)
    expect added.status() == 201 and added.json_at("part_price") == "12.50"
    expect is_refusal(planner.post("/agreements", terms), 409, "agreement_exists")
  })
}

test "terms that make no sense are refused" {
  with_server(() => {
    planner = hire("pia", :planner)
    for (good, bad) in [
      ("56", "27"),
      ("14", "-1"),
      ("4.00", "12.51"),
      ("12.50", "12.505"),
      ("EUR", "eur"),
      ("SA-1", "SA-1 "),
    ] {
      expect planner.post("/agreements", terms.replace(good, bad)).status() == 400
    }
  })
}

// ## Accounts

test "only the admin hands out tokens, and a new token ends the last one" {
  with_server(() => {
    planner = hire("pia", :planner)
    expect planner.post("/accounts/2/token", "").status() == 403
    expect admin().post("/accounts/2/token", "").status() == 201
    expect planner.post("/agreements", terms).status() == 401
  })
}

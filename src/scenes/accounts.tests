// Accounts and their tokens.
import sql
import server/scenarios { start }
import ../access { Role }
import ../examples { Few }
import ../main { admin_token, with_server }
import ./supplier {
  add_account, admin, hire, is_refusal, new_token, usual_agreement, with_saved_rows, with_token,
}

with scenarios

test "only the admin hands out tokens, and a new token ends the last one" {
  with_server(() => {
    planner = hire("pia", :planner)
    expect planner.post("/accounts/2/token", "").status() == 403
    expect admin().post("/accounts/2/token", "").status() == 201
    expect planner.post("/agreements", usual_agreement()).status() == 401
  })
}

test "account 1 can't be given a token, though another admin can" {
  with_server(() => {
    second = hire("ada", :admin)
    expect second.get("/accounts").int_at("items.size") == 2
    for caller in [admin(), second] {
      expect is_refusal(caller.post("/accounts/1/token", ""), 409, "token_is_a_setting")
    }

    expect hire("pia", :planner).post("/accounts/1/token", "").status() == 403
    expect admin().get("/accounts").status() == 200
  })
}

// An earlier build gave account 1 the token "made-earlier", and a second admin "adas-token".
const saved_tokens: Sql = """
  with first as (update account set token_hash = sha256('made-earlier') where id = 1)
  insert into account (name, role, token_hash) values ('ada', 'admin', sha256('adas-token'))
  """

test "a token that was saved for account 1 no longer works" {
  with_saved_rows(saved_tokens, _ => {
    expect with_token("ada", "adas-token").get("/accounts").status() == 200
    expect with_token("eve", "made-earlier").get("/accounts").status() == 401
    expect admin().get("/accounts").status() == 200
  })
}

// What someone does who has the admin's token. A token is asked for with any that they hold.
type Misuse = add_account(Role) | take_token(account: Few, using: Few)

test "README.md's steps shut out whoever had the admin's token, whatever they did with it" (
  misuses: [Misuse; 6],
) {
  set_time_limit(5m)
  with_saved_rows(saved_tokens, _ => {
    var held: List<Text> = [admin_token, "made-earlier", "adas-token"]
    for misuse in misuses {
      match misuse {
        :add_account(role) => held.push(new_token(admin(), add_account("eve", role)))
        :take_token(account, using) => {
          eve = with_token("eve", held[using % held.size])
          reply = eve.post("/accounts/{account + 1}/token", "")
          if reply.status() == 201 { held.push(reply.text_at("token")) }
        }
      }
    }

    changed = "the token that replaces the admin's"
    start(["ADMIN_TOKEN={changed}"])
    owner = with_token("owner", changed)
    accounts = owner.get("/accounts")
    for at in 1..accounts.int_at("items.size") {
      _ = new_token(owner, accounts.int_at("items.{at}.id"))
    }

    for token in held {
      expect with_token("eve", token).get("/agreements").status() == 401
    }
  })
}

test "only the admin lists the accounts" {
  with_server(() => {
    expect hire("pia", :planner).get("/accounts").status() == 403
    expect admin().get("/accounts").text_at("items.1.name") == "pia"
  })
}

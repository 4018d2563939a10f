// The readiness check.
import server/scenarios { anonymous, becomes_true, kill, set_peer, start, wait }
import ../main { with_server }
import ./supplier { admin }

with scenarios

// The check's last answer is reused for 250 ms.
fn readiness() -> Int {
  wait(1s)
  anonymous().get("/healthz").status()
}

test "the service is ready just while it can reach the database" {
  with_server(() => {
    expect readiness() == 200
    set_peer("sql", each(:down, :drop, :stall))
    expect readiness() == 503 and readiness() == 503
    set_peer("sql", :ok)
    expect readiness() == 200
  })
}

test "a service that starts without its database is ready once that's back" {
  with_server(() => {
    kill()
    set_peer("sql", :down)
    start([])
    expect readiness() == 503
    set_peer("sql", :ok)
    expect becomes_true(10s, () => readiness() == 200)
    expect admin().get("/accounts").status() == 200
  })
}

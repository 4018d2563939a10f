// Schedules that lower the total received.
import tasks
import server/scenarios { Reply }
import ../examples { Few, on }
import ./supplier { column, is_refusal, usual_lines, with_supplier }

with scenarios

// ## Saying how much is taken back

fn is_mismatch(reply: Reply) -> Bool { is_refusal(reply, 409, "taken_back_mismatch") }

test "a restarted count is refused, and changes nothing" {
  with_supplier(today: on("2027-01-07"), opening_quantity: 10_000, supplier => {
    supplier.load_release_1(received: 10_000)
    restarted = supplier.load("2", on("2027-01-04"), 0, usual_lines())
    expect is_mismatch(restarted)
    expect restarted.text_at("error").contains(" 10000 ")
      and restarted.text_at("error").contains(" 0")
    expect is_mismatch(supplier.load("2", on("2027-01-04"), 0, usual_lines(), taken_back: 9_999))
    due = supplier.get("due")
    expect due.text_at("release") == "1" and due.int_at("due") == 800 and supplier.claims() == []

    expect is_mismatch(supplier.load("2", on("2027-01-04"), 10_000, usual_lines(), taken_back: 1))
    expect supplier.load("2", on("2027-01-04"), 10_000, usual_lines()).status() == 201
    expect supplier.get("due").int_at("due") == 800
  })
}

test "a lower total received loads once the planner says by how much, and other refusals come first" {
  with_supplier(today: on("2027-01-07"), opening_quantity: 10_000, supplier => {
    supplier.load_release_1(received: 10_000)
    lines = [(on("2027-01-08"), 150), (on("2027-01-22"), 300), (on("2027-02-12"), 400)]
    expect supplier.load("2", on("2027-01-04"), 9_950, lines, taken_back: -50).status() == 400
    expect supplier.load("2", on("2027-01-08"), 9_950, lines).status() == 400
    expect is_refusal(supplier.load("2", on("2026-12-21"), 9_950, lines), 409, "schedule_outdated")
    expect is_refusal(supplier.load("1", on("2027-01-04"), 9_950, lines), 409, "release_exists")
    too_many = supplier.load("2", on("2027-01-04"), 10_001, lines, taken_back: 50)
    expect is_refusal(too_many, 409, "received_exceeds_shipped")

    id = supplier.load("2", on("2027-01-04"), 9_950, lines, taken_back: 50).int_at("id")
    due = supplier.get("due")
    expect due.int_at("in_transit") == 50 and due.int_at("due") == 800
    expect column(due, "increase") == [0, 0, 0] and supplier.claims() == []

    expect supplier.withdraw(id).status() == 201
    expect is_mismatch(supplier.load("2", on("2027-01-04"), 9_950, lines))
    expect supplier.load("2", on("2027-01-04"), 9_950, lines, taken_back: 50).status() == 201
  })
}

test "a refused load leaves its idempotency key free for the one that says what's taken back" {
  with_supplier(today: on("2027-01-07"), opening_quantity: 10_000, supplier => {
    supplier.load_release_1(received: 10_000)
    keyed = supplier.with_key("k")
    lines = [(on("2027-01-08"), 150), (on("2027-01-22"), 300), (on("2027-02-12"), 400)]
    expect is_mismatch(keyed.load("2", on("2027-01-04"), 9_950, lines))

    loaded = keyed.load("2", on("2027-01-04"), 9_950, lines, taken_back: 50)
    again = keyed.load("2", on("2027-01-04"), 9_950, lines, taken_back: 50)
    expect loaded.status() == 201 and again.status() == 201 and again.body == loaded.body
    expect supplier.get("schedules").int_at("items.size") == 2
    due = supplier.get("due")
    expect due.int_at("in_transit") == 50 and due.int_at("due") == 800
  })
}

test "nothing is taken back if no schedule stands" {
  with_supplier(today: on("2027-01-07"), opening_quantity: 100, supplier => {
    expect is_mismatch(supplier.load("1", on("2027-01-04"), 60, [], taken_back: 40))
    expect supplier.withdraw(supplier.load("1", on("2027-01-04"), 100, []).int_at("id")).status()
      == 201
    expect is_mismatch(supplier.load("1", on("2027-01-04"), 60, [], taken_back: 40))
    expect supplier.load("1", on("2027-01-04"), 60, [], taken_back: 0).status() == 201
  })
}

test "of two schedules that take back the same receipts at the same time, only one does" {
  with_supplier(today: on("2027-01-07"), opening_quantity: 100, supplier => {
    supplier.load_release_1(received: 100)
    replies = tasks.map_index(
      2,
      i => supplier.load("2.{i}", on("2027-01-04"), 60 - i, [], taken_back: 40 + i),
    )
    expect replies.count(reply => reply.status() == 201) == 1 and replies.count(is_mismatch) == 1
  })
}

type Stated = nothing | the_fall | any_figure(Few)
type Filing = load(received: Few, Stated) | withdraw

test "the total received falls by just what the planner says, or else nothing changes" (
  filings: [Filing; 8],
) {
  set_time_limit(5m)
  with_supplier(today: on("2027-01-07"), opening_quantity: 9, supplier => {
    var standing = List<(Int, Int)>()  // each an id and a total received
    for i, filing in filings {
      :load(received, stated) = filing else {
        if standing.pop() is some((id, _)) { expect supplier.withdraw(id).status() == 201 }
        continue
      }

      fall = max((standing.last()?.1 else received) - received, 0)
      taken_back: Int? = match stated {
        :nothing => none
        :the_fall => fall
        :any_figure(figure) => figure
      }

      pages = ["due", "schedules", "claims"]
      before = supplier.bodies(pages)
      reply = supplier.load("{i}", on("2027-01-04"), received, usual_lines(), taken_back)
      if (taken_back else 0) == fall {
        expect reply.status() == 201
        standing.push((reply.int_at("id"), received))
      } else {
        expect is_mismatch(reply) and supplier.bodies(pages) == before
      }
    }
  })
}

// ## What's agreed afterward

test "an increase that was reported as received is flagged again if the receipt is taken back" {
  with_supplier(supplier => {
    expect supplier.load("1", -47, 0, [(-37, 100), (-10, 100)]).status() == 201
    expect supplier.load("2", -40, 0, [(-37, 150), (-10, 100)]).status() == 201
    id = supplier.ship("N1", -37, 150).int_at("id")
    expect supplier.load("3", -33, 150, [(-10, 100)]).status() == 201

    // Of the 60 that are wanted again, only 10 had been agreed.
    expect supplier.load("4", -26, 90, [(-25, 60), (-10, 100)], taken_back: 60).status() == 201
    expect supplier.correct(id, -37, 90).status() == 200
    due = supplier.get("due")
    expect column(due, "late") == [10, 100] and column(due, "increase") == [50, 0]
  })
}

test "what was accepted after a receipt stays accepted when the receipt is taken back" {
  with_supplier(supplier => {
    _ = supplier.load_increase()
    id = supplier.ship("N1", 0, 150).int_at("id")
    expect supplier.accept(supplier.load("3", 0, 150, [(5, 40)]).int_at("id"), 5, 30).status()
      == 201

    // It's taken back in two steps.
    expect column(supplier.load("4", 0, 130, [(3, 20), (5, 40)], taken_back: 20), "increase")
      == [20, 10]
    expect column(supplier.load("5", 0, 100, [(3, 50), (5, 40)], taken_back: 30), "increase")
      == [50, 10]
    expect supplier.correct(id, 0, 100).status() == 200
    expect column(supplier.get("due"), "binding") == [0, 30]
  })
}

test "parts that came early, or before the first schedule, are binding when they were before" {
  with_supplier(supplier => {
    id = supplier.ship("N1", -7, 140).int_at("id")
    expect supplier.load("1", -7, 40, [(10, 100)]).status() == 201
    expect supplier.load("2", -1, 140, []).status() == 201
    expect supplier.load("3", 0, 30, [(3, 110)], taken_back: 110).status() == 201
    expect supplier.correct(id, -7, 30).status() == 200
    due = supplier.get("due")
    expect column(due, "binding") == [10, 100] and column(due, "increase") == [100, 0]
  })
}

test "an increase is flagged once over-shipped parts are taken back, however many repeats came first" {
  with_supplier(today: on("2027-01-07"), supplier => {
    expect supplier.load("1", on("2026-11-13"), 0, [(on("2026-11-20"), 100)]).status() == 201
    id = supplier.ship("N1", on("2026-11-18"), 400).int_at("id")
    for week in 0..each(1, 2, 3, 4) {
      reply =
        supplier.load("{2 + week}", on("2026-11-20") + 7 * week, 400, [(on("2027-01-05"), 100)])
      expect reply.status() == 201
    }

    expect supplier.load("6", on("2027-01-01"), 100, [(on("2027-01-05"), 400)], taken_back: 300)
        .status()
      == 201
    expect supplier.correct(id, on("2026-11-18"), 100).status() == 200
    expect supplier.due_lines() == [("2027-01-05", 400, 300, 100, 100)]
    expect supplier.get("due").int_at("due") == 400 and supplier.get("due").int_at("late") == 100
    expect supplier.listed() is some((100, 300, _))
  })
}

test "parts that came early and are taken back after a repeat are binding from their old date" {
  with_supplier(today: on("2027-01-07"), supplier => {
    more: List<(Int, Int)> = if each(false, true) { [(on("2027-03-01"), 50)] } else { [] }
    expect supplier.load("1", on("2026-11-27"), 0, [(on("2027-02-01"), 100)]).status() == 201
    id = supplier.ship("N1", on("2026-11-30"), 100).int_at("id")
    expect supplier.load("2", on("2026-12-04"), 100, [(on("2027-01-05"), 100)]).status() == 201
    expect supplier.load("3", on("2026-12-11"), 100, [(on("2027-01-05"), 100)] + more).status()
      == 201
    returned =
      supplier.load("4", on("2027-01-01"), 0, [(on("2027-01-05"), 200)] + more, taken_back: 100)
    expect returned.status() == 201
    expect supplier.correct(id, on("2026-11-30"), 0).status() == 200

    lines = supplier.due_lines()
    expect lines.first_items(2)
      == [("2027-01-05", 200, 100, 100, 100), ("2027-02-01", 0, 0, 100, 0)]
    expect lines[2..] == more.map(_ => (Text("2027-03-01"), 50, 0, 50, 0))
    expect supplier.listed() is some((100, 100, _))
  })
}

test "parts that came early for two dates are each binding from their own once they're taken back" {
  with_supplier(today: on("2027-01-07"), supplier => {
    lines = [(on("2027-01-20"), 100), (on("2027-02-10"), 100)]
    expect supplier.load("1", on("2026-12-01"), 0, lines).status() == 201
    id = supplier.ship("N1", on("2026-12-05"), 200).int_at("id")
    expect supplier.load("2", on("2026-12-10"), 200, []).status() == 201
    returned = supplier.load("3", on("2027-01-04"), 50, [(on("2027-01-06"), 150)], taken_back: 150)
    expect returned.status() == 201
    expect supplier.correct(id, on("2026-12-05"), 50).status() == 200

    expect supplier.due_lines()
      == [("2027-01-06", 150, 150, 0, 0), ("2027-01-20", 0, 0, 50, 0), ("2027-02-10", 0, 0, 100, 0)]
    expect supplier.claims() == []
  })
}

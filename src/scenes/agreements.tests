// Adding and reading agreements.
import server/scenarios { anonymous }
import ../main { with_server }
import ./supplier { admin, hire, is_refusal, usual_agreement, with_supplier }

with scenarios

test "only a planner adds an agreement, and only once" {
  with_server(() => {
    planner = hire("pia", :planner)
    expect anonymous().post("/agreements", usual_agreement()).status() == 401
    expect hire("sam", :shipping).post("/agreements", usual_agreement()).status() == 403
    expect admin().post("/agreements", usual_agreement()).status() == 403

    added = planner.post("/agreements", usual_agreement())
    expect added.status() == 201 and added.json_at("part_price") == "12.50"
    expect is_refusal(planner.post("/agreements", usual_agreement()), 409, "agreement_exists")
  })
}

test "terms that make no sense are refused" {
  with_server(() => {
    planner = hire("pia", :planner)
    for (good, bad) in [
      ("56", "27"),
      ("14", "-1"),
      ("4.00", "12.51"),
      ("12.50", "12.505"),
      ("EUR", "eur"),
      ("SA-1", "SA-1 "),
    ] {
      expect planner.post("/agreements", usual_agreement().replace(good, bad)).status() == 400
    }
  })
}

test "anyone who's signed in reads the agreements" {
  with_supplier(supplier => {
    expect supplier.shipping.get("/agreements").text_at("items.0.part") == "DISC-300"
    expect supplier.shipping.get(supplier.path).int_at("frozen_days") == 14
    expect supplier.shipping.get("/agreements/99").status() == 404
    expect anonymous().get(supplier.path).status() == 401
  })
}

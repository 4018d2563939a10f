// Nets a plan against cumulative shipments, to find what's really due.
import json { Json }
import time { Date }
import ./plan { Plan }
import ./units { Quantity }

// The carmaker asks for `quantity` on this date. `in_transit` of those have left, and `due`
// haven't.
pub data Need is Json { due_on: Date, quantity: Quantity, in_transit: Quantity, due: Quantity }

// Parts in transit fill the earliest dates first.
pub fn net(plan: Plan, shipped: Quantity) -> List<Need> {
  require plan.received <= shipped

  claim result.size == plan.steps.size
  claim every i, need in result {
    need.due_on == plan.steps[i].due_on
      and need.quantity == plan.steps[i].wanted - plan.wanted_before(i)
      and need.in_transit + need.due == need.quantity
  }

  // Shipping all that's due by a date brings the total to just what's wanted by then. So no part is
  // requested a second time, and none is left out.
  claim every i, step in plan.steps {
    shipped + result[..i + 1].sum(need => need.due) == max(step.wanted, shipped)
  }

  var needs = List<Need>()
  for at, step in plan.steps {
    before = plan.wanted_before(at)
    quantity = step.wanted - before
    due = unshipped(step.wanted, shipped) - unshipped(before, shipped)
    needs.push(Need { due_on: step.due_on, quantity, in_transit: quantity - due, due })
  }

  needs
}

// How much of a cumulative quantity has still to leave.
pub fn unshipped(cumulative: Quantity, shipped: Quantity) -> Quantity {
  max(cumulative - shipped, 0)
}

// Nets a plan against cumulative shipments, to find what's really due.
import json { Json }
import time { Date }
import ./plan { Plan }
import ./units { Quantity }

// What one date of a plan means for the supplier.
pub data Need is Json {
  due_on: Date,
  quantity: Quantity,  // what the carmaker asks for, which is in_transit + due
  in_transit: Quantity,
  due: Quantity,
  increase: Quantity,  // the part of quantity that's flagged, and hasn't been accepted
  binding: Quantity,   // what the supplier is bound to for this date, and hasn't shipped
  late: Quantity,      // binding, once the date has passed
}

// Parts in transit fill the earliest dates first. When it comes to being late, they fill what
// was agreed before any increase, so an increase can't make agreed parts late either.
pub fn net(plan: Plan, shipped: Quantity, today: Date) -> List<Need> {
  require plan.received <= shipped

  claim result.size == plan.steps.size
  claim every i, need in result {
    need.due_on == plan.steps[i].due_on
      and need.quantity == plan.steps[i].wanted - plan.wanted_before(i)
      and need.in_transit + need.due == need.quantity
      and need.increase == plan.increase_at(i)
  }

  // Shipping all that's due by a date brings the total to just what's wanted by then. So no part is
  // requested a second time, and none is left out.
  claim every i, step in plan.steps {
    shipped + result[..i + 1].sum(need => need.due) == max(step.wanted, shipped)
  }

  // Shipping all that's binding by a date brings the total to just what's agreed by then. So an
  // increase that wasn't accepted is never binding, though it's due.
  claim every i, step in plan.steps {
    shipped + result[..i + 1].sum(need => need.binding) == max(step.agreed, shipped)
  }

  // A line is late for all that's binding once its date has passed, and for nothing until then.
  claim every need in result {
    need.late == if need.due_on.day_number() < today.day_number() { need.binding } else { 0 }
  }

  // In all, that's just what was agreed by yesterday and hasn't left.
  claim result.sum(need => need.late) == max(plan.agreed_by(today.day_number() - 1) - shipped, 0)

  // All that's wanted and isn't agreed has been flagged, on its date or an earlier one.
  claim every i, step in plan.steps {
    result[..i + 1].sum(need => need.increase) >= step.wanted - step.agreed
  }

  var needs = List<Need>()
  for at, step in plan.steps {
    before = plan.wanted_before(at)
    quantity = step.wanted - before
    due = unshipped(step.wanted, shipped) - unshipped(before, shipped)
    binding = unshipped(step.agreed, shipped) - unshipped(plan.agreed_before(at), shipped)
    needs.push(Need {
      due_on: step.due_on,
      quantity,
      in_transit: quantity - due,
      due,
      increase: plan.increase_at(at),
      binding,
      late: if step.day() < today.day_number() { binding } else { 0 },
    })
  }

  needs
}

// How much of a cumulative quantity has still to leave.
pub fn unshipped(cumulative: Quantity, shipped: Quantity) -> Quantity {
  max(cumulative - shipped, 0)
}

// The highest cumulative quantities that a carmaker's schedules have ever authorized.
must only panic explicitly

import json { Json }
import sql { Row }
import time { Date }
import ./plan { Plan }
import ./units { Days, Quantity }

// The supplier was told to make `production` parts and to buy raw material for `material`. The rest
// of `forecast` was only announced. Each includes the one before it.
pub data Authorized is Json { production: Quantity, material: Quantity, forecast: Quantity }
  where production <= material <= forecast

pub Authorized is Row {
  production as "production_authorized"
  material as "material_authorized"
  forecast as "highest_forecast"
}

pub const nothing = Authorized { production: 0, material: 0, forecast: 0 }

// A schedule authorizes what it wants within so many days, of which its day of issue is the first.
pub fn Authorized.after(
  self,
  plan: Plan,
  issued_on: Date,
  production_days: Days,
  material_days: Days,
) -> Authorized {
  require production_days <= material_days

  // A later schedule never lowers what's authorized.
  claim result.production >= @production and result.material >= @material

  // The carmaker pays up to these figures, so only a line that asks for parts can raise one.
  claim result.production == @production or is_asked_for(result.production, plan)
  claim result.material == @material or is_asked_for(result.material, plan)

  // Each is the least that also covers all that's asked for in its window.
  claim is_raised(result.production, @production, plan, issued_on.day_number() + production_days)
  claim is_raised(result.material, @material, plan, issued_on.day_number() + material_days)
  claim result.forecast
    == if plan.total() > plan.received { max(@forecast, plan.total()) } else { @forecast }

  eve = issued_on.day_number() - 1
  Authorized {
    production: raised(@production, plan.wanted_by(eve + production_days), plan.received),
    material: raised(@material, plan.wanted_by(eve + material_days), plan.received),
    forecast: raised(@forecast, plan.total(), plan.received),
  }
}

// A receipt alone isn't an order, since the supplier may have shipped more than it was asked for.
fn raised(mark: Quantity, wanted: Quantity, received: Quantity) -> Quantity {
  if wanted > received { max(mark, wanted) } else { mark }
}

spec fn is_asked_for(mark: Int, plan: Plan) -> Bool {
  any step in plan.steps { plan.received < mark <= step.wanted }
}

spec fn is_raised(mark: Int, before: Int, plan: Plan, window_end: Int) -> Bool {
  mark >= before
    and (every step in plan.steps {
      if step.day() < window_end and step.wanted > plan.received { mark >= step.wanted }
    })
    and (mark == before
      or any step in plan.steps { step.day() < window_end and mark == step.wanted })
}

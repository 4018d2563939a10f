// The days on which an agreement's parts can leave.
import json { Json }
import sql { Row }

pub type Weekday = mon | tue | wed | thu | fri | sat | sun
pub Weekday is Json
pub Weekday is Row

pub type TransitDays = Int where 0 <= it <= 90
pub type PackSize = Int where 1 <= it <= 1_000_000

pub type PickupDays = List<Weekday>
  where not it.is_empty() and Set.of(it).size == it.size,
    "must have one or more days, with none repeated"

pub data ShippingTerms is Json, Row {
  transit_days: TransitDays,
  pack_size: PackSize,
  pickup_days: PickupDays,
}

// An agreement has these until a planner sets others.
pub fn ShippingTerms.standard() -> ShippingTerms {
  ShippingTerms { transit_days: 0, pack_size: 1, pickup_days: copy Weekday.all }
}

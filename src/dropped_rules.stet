// Rules that are no longer in force. A migration in database.stet adds each one, and a later one
// drops it. They've run, so they can't be edited or removed.
import server/db_rules

// Replaced by standing_authorizations_never_fall.
pub const authorizations_never_fall = db_rules.on_insert(
  "authorizations_never_fall",
  "schedule",
  """
    not exists (
      select 1 from schedule earlier
      where earlier.agreement_id = new.agreement_id and earlier.id < new.id
        and (earlier.production_authorized > new.production_authorized
          or earlier.material_authorized > new.material_authorized))
    """,
)

// Replaced by only_a_withdrawal_changes_a_schedule.
pub const schedule_is_final = db_rules.on_update("schedule_is_final", "schedule", "false")

// Replaced by standing_receipts_were_dispatched.
pub const receipts_were_dispatched = db_rules.always(
  "receipts_were_dispatched",
  "agreement",
  """
    not exists (
      select 1 from schedule latest
      where latest.agreement_id = agreement.id
        and latest.id = (select max(id) from schedule where agreement_id = agreement.id)
        and latest.received > agreement.opening_quantity + (
          select coalesce(sum(quantity), 0) from dispatch
          where agreement_id = agreement.id and shipped_on <= latest.issued_on))
    """,
)

// Replaced by claims_add_up_to_what_is_owed.
pub const claims_add_up = db_rules.always(
  "claims_add_up",
  "agreement",
  """
    not exists (
      select 1
      from schedule latest,
        lateral (
          select greatest(
            latest.received,
            (select max(wanted) from schedule_step
              where agreement_id = agreement.id and schedule_id = latest.id),
            (select agreement.opening_quantity + coalesce(sum(quantity), 0) from dispatch
              where agreement_id = agreement.id)) as quantity) sold,
        (select
          coalesce(sum(finished), 0) as finished,
          coalesce(sum(material_only), 0) as material_only,
          coalesce(sum(amount), 0) as amount
        from claim where agreement_id = agreement.id) claimed
      where latest.agreement_id = agreement.id
        and latest.id = (select max(id) from schedule where agreement_id = agreement.id)
        and not (
          claimed.finished = greatest(latest.production_authorized - sold.quantity, 0)
          and claimed.finished + claimed.material_only
            = greatest(latest.material_authorized - sold.quantity, 0)
          and claimed.amount = claimed.finished * agreement.part_price
            + claimed.material_only * agreement.material_cost))
    """,
)

// Replaced by standing_schedules_are_in_order.
pub const schedules_are_in_order = db_rules.on_insert(
  "schedules_are_in_order",
  "schedule",
  """
    not exists (
      select 1 from schedule earlier
      where earlier.agreement_id = new.agreement_id and earlier.id < new.id
        and earlier.issued_on > new.issued_on)
    """,
)

// Replaced by only_an_agreements_prices_change, below, and price_changes_are_recorded.
pub const agreement_is_final = db_rules.on_update("agreement_is_final", "agreement", "false")

// Replaced by agreed_terms_are_final and a_schedule_fixes_the_opening_quantity.
pub const only_an_agreements_prices_change = db_rules.on_update(
  "only_an_agreements_prices_change",
  "agreement",
  """
    (new.id, new.carmaker, new.reference, new.part, new.opening_quantity, new.frozen_days,
      new.production_days, new.material_days, new.currency)
    = (old.id, old.carmaker, old.reference, old.part, old.opening_quantity, old.frozen_days,
      old.production_days, old.material_days, old.currency)
    """,
)

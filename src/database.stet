// The tables. `stet test` checks every statement in the program against them.
//
// Every rule that's written out here is in force. When you drop one, move its text to
// dropped_rules.stet, and leave its name in its place in the list.
import server/db
import server/db_rules
import server/idempotency_sql
import ./dropped_rules

pub type Migrations {}

// At startup the server runs any of these that it hasn't run before. To change a table, add a step
// at the end, and never edit one that has run. For a rule that spans rows, such as a total, add a
// step from server/db_rules (`stet doc SQL-RULES.checked`).
pub Migrations is db.Schema {
  steps = [
    // Another app has another id, so neither starts on the other's database. Only change it if you
    // copy this project to begin a new app.
    db.app_id("36aea69e3888fb76"),
    idempotency_sql.create_table,
    db.step(
      "create_account",
      """
        create table account (
          id bigserial primary key,
          name text not null,
          role text not null,
          token_hash bytea unique);
        insert into account (name, role) values ('admin', 'admin')
        """,
    ),
    db.step(
      "create_agreement",
      """
        create table agreement (
          id bigserial primary key,
          carmaker text not null,
          reference text not null,
          part text not null,
          opening_quantity bigint not null check (opening_quantity >= 0),
          frozen_days integer not null check (frozen_days >= 0),
          production_days integer not null check (production_days >= 0),
          material_days integer not null check (material_days >= production_days),
          currency text not null,
          part_price numeric(10, 2) not null,
          material_cost numeric(10, 2) not null check (material_cost between 0 and part_price),
          unique (carmaker, reference, part))
        """,
    ),
    db.step(
      "create_dispatch",
      """
        create table dispatch (
          id bigserial primary key,
          agreement_id bigint not null references agreement,
          delivery_note text not null,
          shipped_on date not null,
          quantity bigint not null check (quantity >= 0),
          recorded_by bigint not null references account,
          recorded_at timestamptz not null default now(),
          unique (agreement_id, delivery_note));
        create index dispatch_by_agreement on dispatch (agreement_id, id)
        """,
    ),
    // add_withdrawals replaces the unique key on a release with one for the schedules that stand.
    db.step(
      "create_schedule",
      """
        create table schedule (
          id bigserial primary key,
          agreement_id bigint not null references agreement,
          release text not null,
          issued_on date not null,
          received bigint not null check (received >= 0),
          loaded_by bigint not null references account,
          loaded_at timestamptz not null default now(),
          unique (agreement_id, id),
          unique (agreement_id, release));
        create table schedule_step (
          agreement_id bigint not null,
          schedule_id bigint not null,
          due_on date not null,
          wanted bigint not null check (wanted >= 0),
          primary key (schedule_id, due_on),
          foreign key (agreement_id, schedule_id) references schedule (agreement_id, id))
        """,
    ),
    db.step(
      "create_correction",
      """
        create table correction (
          id bigserial primary key,
          agreement_id bigint not null references agreement,
          dispatch_id bigint not null references dispatch,
          old_shipped_on date not null,
          old_quantity bigint not null,
          reason text not null,
          corrected_by bigint not null references account,
          corrected_at timestamptz not null default now());
        create index correction_by_agreement on correction (agreement_id, id)
        """,
    ),
    db.step(
      "add_agreed_quantities",
      """
        alter table schedule_step add agreed bigint check (agreed between 0 and wanted);
        update schedule_step set agreed = wanted;
        alter table schedule_step alter agreed set not null
        """,
    ),
    db.step(
      "create_acceptance",
      """
        create table acceptance (
          id bigserial primary key,
          agreement_id bigint not null,
          schedule_id bigint not null,
          due_on date not null,
          quantity bigint not null check (quantity > 0),
          accepted_by bigint not null references account,
          accepted_at timestamptz not null default now(),
          foreign key (agreement_id, schedule_id) references schedule (agreement_id, id));
        create index acceptance_by_agreement on acceptance (agreement_id, id)
        """,
    ),
    db.step(
      "add_authorizations",
      """
        alter table schedule
          add production_authorized bigint not null,
          add material_authorized bigint not null,
          add highest_forecast bigint not null,
          add check (material_authorized between production_authorized and highest_forecast)
        """,
    ),
    dropped_rules.authorizations_never_fall,
    dropped_rules.schedule_is_final,
    db_rules.on_delete("schedule_is_kept", "schedule", "false"),
    db.step(
      "create_claim",
      """
        create table claim (
          id bigserial primary key,
          agreement_id bigint not null,
          cause text not null,
          schedule_id bigint not null,
          production_authorized bigint not null,
          material_authorized bigint not null,
          highest_forecast bigint not null,
          wanted bigint not null,
          shipped bigint not null,
          finished bigint not null,
          material_only bigint not null,
          amount numeric(18, 2) not null,
          raised_at timestamptz not null default now(),
          foreign key (agreement_id, schedule_id) references schedule (agreement_id, id));
        create index claim_by_agreement on claim (agreement_id, id)
        """,
    ),
    db_rules.on_update("claim_is_final", "claim", "false"),
    db_rules.on_delete("claim_is_kept", "claim", "false"),
    dropped_rules.receipts_were_dispatched,
    dropped_rules.claims_add_up,
    dropped_rules.schedules_are_in_order,
    dropped_rules.agreement_is_final,
    // "C" only folds the letters from A to Z, whatever the database's locale is. The note comes
    // first, or Postgres would also use this for an agreement's totals, which is slower.
    db.step(
      "index_dispatch_by_note",
      """
        create index concurrently if not exists dispatch_by_note
          on dispatch (lower(delivery_note collate "C"), agreement_id)
        """,
    ),
    // This can't be a unique index, since notes that were saved before it may break it.
    db_rules.on_insert(
      "note_counts_once",
      "dispatch",
      """
        not exists (
          select 1 from dispatch other
          where other.agreement_id = new.agreement_id and other.id <> new.id
            and lower(other.delivery_note collate "C") = lower(new.delivery_note collate "C"))
        """,
    ),
    // An older build would take a withdrawn schedule for the current one, so it must not start.
    db.step(
      "add_withdrawals",
      """
        alter table schedule
          add withdrawn_reason text,
          add withdrawn_by bigint references account,
          add withdrawn_at timestamptz,
          add constraint withdrawal_is_whole
            check (num_nulls(withdrawn_reason, withdrawn_by, withdrawn_at) in (0, 3)),
          drop constraint schedule_agreement_id_release_key;
        create unique index standing_release on schedule (agreement_id, release)
          where withdrawn_at is null
        """,
    ).block_rollback(),
    db_rules.on_update(
      "only_a_withdrawal_changes_a_schedule",
      "schedule",
      """
        old.withdrawn_at is null and new.withdrawn_at is not null
          and (new.id, new.agreement_id, new.release, new.issued_on, new.received, new.loaded_by,
            new.loaded_at, new.production_authorized, new.material_authorized, new.highest_forecast)
          = (old.id, old.agreement_id, old.release, old.issued_on, old.received, old.loaded_by,
            old.loaded_at, old.production_authorized, old.material_authorized, old.highest_forecast)
        """,
    ),
    db_rules.on_update(
      "only_the_current_schedule_is_withdrawn",
      "schedule",
      """
        new.withdrawn_at is null or not exists (
          select 1 from schedule later
          where later.agreement_id = new.agreement_id and later.id > new.id
            and later.withdrawn_at is null)
        """,
    ),
    // These four only count the schedules that stand.
    db_rules.on_insert(
      "standing_authorizations_never_fall",
      "schedule",
      """
        not exists (
          select 1 from schedule earlier
          where earlier.agreement_id = new.agreement_id and earlier.id < new.id
            and earlier.withdrawn_at is null
            and (earlier.production_authorized > new.production_authorized
              or earlier.material_authorized > new.material_authorized))
        """,
    ),
    db_rules.on_insert(
      "standing_schedules_are_in_order",
      "schedule",
      """
        not exists (
          select 1 from schedule earlier
          where earlier.agreement_id = new.agreement_id and earlier.id < new.id
            and earlier.withdrawn_at is null and earlier.issued_on > new.issued_on)
        """,
    ),
    // dispatches.refuse_excess_receipts tells the caller why. This covers a write that leaves it
    // out.
    db_rules.always(
      "standing_receipts_were_dispatched",
      "agreement",
      """
        not exists (
          select 1 from schedule latest
          where latest.agreement_id = agreement.id
            and latest.id = (
              select max(id) from schedule
              where agreement_id = agreement.id and withdrawn_at is null)
            and latest.received > agreement.opening_quantity + (
              select coalesce(sum(quantity), 0) from dispatch
              where agreement_id = agreement.id and shipped_on <= latest.issued_on))
        """,
    ),
    // This covers a write that leaves out compensation.update_claims. It works out what's owed for
    // itself, so a change to liability.stet's rule needs a new one here too. `greatest` skips a
    // null, so nothing is owed if no schedule stands.
    db_rules.always(
      "claims_add_up_to_what_is_owed",
      "agreement",
      """
        not exists (
          select 1
          from
            (select
              coalesce(sum(finished), 0) as finished,
              coalesce(sum(material_only), 0) as material_only,
              coalesce(sum(amount), 0) as amount
            from claim where agreement_id = agreement.id) claimed
            left join schedule latest on latest.agreement_id = agreement.id
              and latest.id = (
                select max(id) from schedule
                where agreement_id = agreement.id and withdrawn_at is null),
            lateral (
              select greatest(
                latest.received,
                (select max(wanted) from schedule_step
                  where agreement_id = agreement.id and schedule_id = latest.id),
                (select agreement.opening_quantity + coalesce(sum(quantity), 0) from dispatch
                  where agreement_id = agreement.id)) as quantity) sold
          where not (
            claimed.finished = greatest(latest.production_authorized - sold.quantity, 0)
            and claimed.finished + claimed.material_only
              = greatest(latest.material_authorized - sold.quantity, 0)
            and claimed.amount = claimed.finished * agreement.part_price
              + claimed.material_only * agreement.material_cost))
        """,
    ),
    db_rules.drop("authorizations_never_fall"),
    db_rules.drop("schedules_are_in_order"),
    db_rules.drop("receipts_were_dispatched"),
    db_rules.drop("claims_add_up"),
    db_rules.drop("schedule_is_final"),
    // An agreement has no row here until a planner sets its shipping terms.
    db.step(
      "create_shipping_terms",
      """
        create table shipping_terms (
          agreement_id bigint primary key references agreement,
          transit_days integer not null check (transit_days between 0 and 90),
          pack_size integer not null check (pack_size between 1 and 1000000),
          pickup_days text[] not null check (
            cardinality(pickup_days) between 1 and 7
              and pickup_days <@ array['mon', 'tue', 'wed', 'thu', 'fri', 'sat', 'sun']))
        """,
    ),
    // They're all in one row, so lists that are saved at the same time can't get mixed.
    db.step(
      "create_closed_days",
      """
        create table closed_days (
          id integer primary key check (id = 1),
          dates date[] not null check (cardinality(dates) <= 500));
        insert into closed_days (id, dates) values (1, array[]::date[])
        """,
    ),
    db.step(
      "create_price_change",
      """
        create table price_change (
          id bigserial primary key,
          agreement_id bigint not null references agreement,
          old_part_price numeric(10, 2) not null,
          old_material_cost numeric(10, 2) not null,
          part_price numeric(10, 2) not null,
          material_cost numeric(10, 2) not null,
          reason text not null,
          changed_by bigint not null references account,
          changed_at timestamptz not null default now());
        create index price_change_by_agreement on price_change (agreement_id, id)
        """,
    ),
    dropped_rules.only_an_agreements_prices_change,
    db_rules.on_update(
      "price_changes_are_recorded",
      "agreement",
      """
        (new.part_price, new.material_cost) = (old.part_price, old.material_cost) or exists (
          select 1 from price_change latest
          where latest.agreement_id = new.id
            and latest.id = (select max(id) from price_change where agreement_id = new.id)
            and (latest.old_part_price, latest.old_material_cost, latest.part_price,
              latest.material_cost)
            = (old.part_price, old.material_cost, new.part_price, new.material_cost))
        """,
    ),
    db_rules.on_update("price_change_is_final", "price_change", "false"),
    db_rules.on_delete("price_change_is_kept", "price_change", "false"),
    db_rules.drop("agreement_is_final"),
    db_rules.on_update(
      "agreed_terms_are_final",
      "agreement",
      """
        (new.id, new.carmaker, new.reference, new.part, new.frozen_days, new.production_days,
          new.material_days, new.currency)
        = (old.id, old.carmaker, old.reference, old.part, old.frozen_days, old.production_days,
          old.material_days, old.currency)
        """,
    ),
    db_rules.on_update(
      "a_schedule_fixes_the_opening_quantity",
      "agreement",
      """
        new.opening_quantity = old.opening_quantity or not exists (
          select 1 from schedule where agreement_id = new.id and withdrawn_at is null)
        """,
    ),
    db_rules.drop("only_an_agreements_prices_change"),
  ]
}

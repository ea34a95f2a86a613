// The tables, and the rules that the database itself keeps.
import server/db
import server/db_rules
import server/idempotency_sql

pub type Migrations {}

// At startup the server runs any of these that it hasn't run before. To change a table, add a step
// at the end, and never edit one that has run.
pub Migrations is db.Schema {
  steps = [
    // Another app has another id, so neither starts on the other's database. Only change it if you
    // copy this project to begin a new app.
    db.app_id("efdefa20c3d3623b"),
    idempotency_sql.create_table,
    db.step(
      "create_account",
      """
        create table account (
          id bigserial primary key,
          name text not null,
          role text not null,
          token_hash bytea unique);
        insert into account (name, role) values ('admin', 'admin')
        """,
    ),
    db.step(
      "create_credit",
      """
        create table credit (
          id bigserial primary key,
          number text not null,
          issuing_bank text not null,
          currency text not null,
          terms jsonb not null,
          constraint credit_entered_once unique (number, issuing_bank))
        """,
    ),
    db.step(
      "create_amendment",
      """
        create table amendment (
          id bigserial primary key,
          credit_id bigint not null references credit,
          number integer not null,
          changes jsonb not null,
          status text not null default 'pending'
            check (status in ('pending', 'accepted', 'rejected')),
          notice text,
          answered_at timestamptz,
          recorded_by bigint references account,
          constraint amendment_entered_once unique (credit_id, number),
          constraint answer_has_notice check ((status = 'pending') = (notice is null)))
        """,
    ),
    db_rules.on_update(
      "amendment_is_answered_once_and_whole",
      "amendment",
      "old.status = 'pending' and new.changes = old.changes",
    ),
    db_rules.on_delete("answered_amendment_is_kept", "amendment", "old.status = 'pending'"),
    db.step(
      "create_shipment",
      """
        create table shipment (
          id bigserial primary key,
          credit_id bigint not null references credit,
          reference text not null,
          documents jsonb not null,
          document_bytes integer not null
            generated always as (octet_length(documents::text)) stored,
          canceled_at timestamptz);
        create unique index shipment_entered_once on shipment (credit_id, reference)
          where canceled_at is null
        """,
    ),
    db.step(
      "create_presentation",
      """
        create table presentation (
          id bigserial primary key,
          shipment_id bigint not null references shipment,
          presented_on date not null,
          documents jsonb not null,
          discrepancies jsonb not null,
          recorded_by bigint not null references account,
          recorded_at timestamptz not null default now(),
          returned_at timestamptz);
        create index presentation_by_shipment on presentation (shipment_id);
        create unique index presented_once on presentation (shipment_id) where returned_at is null
        """,
    ),
    db_rules.on_update(
      "presented_shipment_is_frozen",
      "shipment",
      "not exists (select 1 from presentation where shipment_id = new.id and returned_at is null)",
    ),
    db_rules.on_update(
      "presentation_is_only_returned",
      "presentation",
      """
        old.returned_at is null and new.returned_at is not null
          and new.shipment_id = old.shipment_id and new.presented_on = old.presented_on
          and new.documents = old.documents and new.discrepancies = old.discrepancies
        """,
    ),
    db_rules.on_delete("presentation_is_kept", "presentation", "false"),
    db.step(
      "create_waiver",
      """
        create table waiver (
          id bigserial primary key,
          shipment_id bigint not null references shipment,
          discrepancy_id text not null,
          discrepancy jsonb not null,
          notice text not null,
          recorded_by bigint not null references account,
          recorded_at timestamptz not null default now(),
          constraint waived_once unique (shipment_id, discrepancy_id))
        """,
    ),
    db_rules.on_update("waiver_is_never_reworded", "waiver", "false"),
    db_rules.on_update(
      "credit_in_use_is_only_amended",
      "credit",
      """
        not exists (select 1 from amendment where credit_id = new.id and status = 'accepted')
          and not exists (
            select 1 from shipment join presentation on presentation.shipment_id = shipment.id
            where shipment.credit_id = new.id and presentation.returned_at is null)
        """,
    ),

    // Amendments apply in the order of their numbers, so another number would change their effect.
    db_rules.on_update(
      "amendment_keeps_its_place",
      "amendment",
      "new.credit_id = old.credit_id and new.number = old.number",
    ),
    db_rules.on_update(
      "presentation_keeps_who_and_when",
      "presentation",
      "new.recorded_by = old.recorded_by and new.recorded_at = old.recorded_at",
    ),

    // No route can end that account's token, so one that was stored would outlast ADMIN_TOKEN.
    db.step(
      "first_admin_has_no_stored_token",
      """
        update account set token_hash = null where id = 1;
        alter table account add constraint first_admin_has_no_stored_token
          check (id <> 1 or token_hash is null)
        """,
    ),
    db_rules.on_insert(
      "presentations_never_go_back",
      "presentation",
      """
        not exists (
          select 1 from presentation other
          where other.shipment_id = new.shipment_id and other.presented_on > new.presented_on)
        """,
    ),

    // A set can move, but its record stays with the credit that it went under. The table's rules
    // refuse such an update, so they're off for this one transaction, which has the table locked.
    // An older build would list a moved set's record under its new credit.
    db.step(
      "add_presentation_credit",
      """
        alter table presentation add column credit_id bigint references credit;
        alter table presentation disable trigger user;
        update presentation set credit_id = shipment.credit_id
          from shipment where shipment.id = presentation.shipment_id;
        alter table presentation enable trigger user;
        alter table presentation alter column credit_id set not null;
        create index presentation_by_credit on presentation (credit_id, id)
        """,
    ).block_rollback(),
    db_rules.on_insert(
      "set_is_presented_under_its_credit",
      "presentation",
      "new.credit_id = (select credit_id from shipment where id = new.shipment_id)",
    ),
    db_rules.on_update(
      "presentation_keeps_its_credit",
      "presentation",
      "new.credit_id = old.credit_id",
    ),

    // Likewise for a waiver, which an older build would apply under another buyer's credit.
    db.step(
      "add_waiver_credit",
      """
        alter table waiver add column credit_id bigint references credit;
        alter table waiver disable trigger user;
        update waiver set credit_id = shipment.credit_id
          from shipment where shipment.id = waiver.shipment_id;
        alter table waiver enable trigger user;
        alter table waiver alter column credit_id set not null;
        alter table waiver drop constraint waived_once;
        alter table waiver add constraint waived_once unique (shipment_id, credit_id, discrepancy_id)
        """,
    ).block_rollback(),
    db_rules.on_update(
      "move_changes_only_the_credit",
      "shipment",
      """
        new.credit_id = old.credit_id
          or (new.id = old.id and new.reference = old.reference and new.documents = old.documents
            and old.canceled_at is null and new.canceled_at is null)
        """,
    ),
  ]
}

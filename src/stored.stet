// Reads a credit from its rows, and saves what a check has found.
import error
import json { AsText, Json }
import sql { Row }
import time { Date }
import server/db { Tx }
import server/http
import server/row
import ./access { Clerk }
import ./amendments { Amendment, Changes }
import ./checks
import ./credits { Credit }
import ./discrepancies { Discrepancies, Discrepancy, Written }
import ./documents { Documents }
import ./shipments { Shipment }
import ./terms { Terms }
import ./values { Code, Currency }
import ./waivers { Waiver }

// What a write returns: the ids from which its reply is made. A repeated request then gets a fresh
// reply, and never a verdict that has gone stale.
pub type Saved<K> = http.Noted<db.NoNote, K>

pub fn saved<K: Owned>(take ids: K) -> Saved<K> { http.Noted { note: (), reply: ids } }

data CreditRow is Row {
  id: Int,
  number: Code,
  issuing_bank: Code,
  currency: Currency,
  terms: AsText<Terms>,
}

pub data AmendmentRow is Json, Row {
  id: Int,
  credit_id: Int,
  number: Int,
  changes: AsText<Changes>,
  status: amendments.Status,
  notice: Text?,
  answered_at: Moment?,
  recorded_by: Int?,
}

pub data ShipmentRow is Row {
  id: Int,
  credit_id: Int,
  reference: Code,
  documents: AsText<Documents>,
  presented_on: Date?,
}

pub data WaiverRow is Json, Row {
  id: Int,
  credit_id: Int,
  shipment_id: Int,
  discrepancy_id: Text,
  discrepancy: AsText<Written>,
  notice: Text,
  recorded_by: Int,
  recorded_at: Moment,
}

pub fn check_credit_exists(clerk: Clerk, edit tx: Tx, id: Int) {
  _ = error.found(tx.one<Int>("select id from {access.credits(clerk)} where id = {id}"))
}

// Fails with 404 if there's no such credit.
pub fn credit(clerk: Clerk, edit tx: Tx, id: Int) -> Credit {
  found = error.found(tx.find<CreditRow>(access.credits(clerk), id))
  Credit {
    id,
    number: found.number,
    issuing_bank: found.issuing_bank,
    currency: found.currency,
    original_terms: found.terms.value,
    amendments: amendments_of(clerk, edit tx, id),
    shipments: shipments_of(clerk, edit tx, id),
  }
}

// Returns a shipment along with its credit, since it's checked against the credit's others.
pub fn shipment(clerk: Clerk, edit tx: Tx, id: Int) -> (Credit, Shipment)? {
  claim if succeeds and result is some((whole, found)) { found.id == id and was_read(whole, found) }

  credit_id = try tx.one<Int>("select credit_id from {access.shipments(clerk)} where id = {id}")
  whole = credit(clerk, edit tx, credit_id)
  found = copy whole.shipments.first_where(each => each.id == id)
    else panic("it was read in the same transaction")
  (whole, found)
}

// The credit is just as it was read from the database, and the shipment is one of its own.
pub spec fn was_read(whole: Credit, set: Shipment) -> Bool {
  (any credit returned read_now { identical(read_now, whole) })
    and any each in whole.shipments { identical(each, set) }
}

fn amendments_of(clerk: Clerk, edit tx: Tx, credit_id: Int) -> List<Amendment> {
  rows = tx.all<AmendmentRow>(
    "select * from {access.amendments(clerk)} where credit_id = {credit_id} order by number"
  )
  rows.map(each => {
    Amendment { id: each.id, number: each.number, changes: each.changes.value, status: each.status }
  })
}

fn shipments_of(clerk: Clerk, edit tx: Tx, credit_id: Int) -> List<Shipment> {
  rows = tx.all<ShipmentRow>(
    "select * from {shipment_rows(clerk)} where credit_id = {credit_id} order by id"
  )
  returned = Set.of(tx.all<Int>("""
    select distinct shipment_id from {access.presentations_under(clerk, credit_id)}
    where returned_at is not null
    """))
  rows.map(each => Shipment {
    id: each.id,
    reference: each.reference,
    documents: each.documents.value,
    presented_on: each.presented_on,
    has_come_back: returned.has(each.id),
  })
}

fn shipment_rows(clerk: Clerk) -> sql.Rows<ShipmentRow> {
  """
    select shipment.id, shipment.credit_id, reference, shipment.documents, presented_on
    from {access.shipments(clerk)}
      left join {access.live_presentations(clerk)} on shipment_id = shipment.id
    """
}

pub fn shipment_row(clerk: Clerk, edit tx: Tx, id: Int) -> ShipmentRow? {
  tx.find<ShipmentRow>(shipment_rows(clerk), id)
}

// Fails with 404 if there's no such shipment, or 409 if it's with the bank.
pub fn open_shipment_row(clerk: Clerk, edit tx: Tx, id: Int) -> ShipmentRow {
  found = error.found(shipment_row(clerk, edit tx, id))
  if found.presented_on is not none { fail already_presented() }
  found
}

pub fn already_presented() -> error.Error {
  error.conflict("That set is with the bank.", code: "already_presented")
}

// A presented set keeps what was found when it went. An open one is checked afresh, for `day`.
pub fn discrepancies_of(
  clerk: Clerk,
  edit tx: Tx,
  credit: Credit,
  shipment: Shipment,
  day: Date,
) -> List<Discrepancy> {
  claim if succeeds { are_discrepancies_of(credit, shipment, day, result) }

  if shipment.is_presented() { return recorded_discrepancies(clerk, edit tx, shipment.id) }
  checks.discrepancies_of(credit, shipment, day)
}

pub spec fn are_discrepancies_of(
  credit: Credit,
  shipment: Shipment,
  day: Date,
  found: [Discrepancy],
) -> Bool {
  if shipment.presented_on is none {
    (found.size > 0 or checks.may_be_called_clean(credit, shipment, day))
      and any checks.discrepancies_of(whole, set, on) returned listed {
        identical(whole, credit) and identical(set, shipment) and on == day and listed == found
      }
  } else {
    any recorded_discrepancies(_, _, id) returned recorded {
      id == shipment.id and recorded == found
    }
  }
}

fn recorded_discrepancies(clerk: Clerk, edit tx: Tx, shipment_id: Int) -> List<Discrepancy> {
  recorded = row.required(tx.one<AsText<Discrepancies>>("""
    select discrepancies from {access.live_presentations(clerk)} where shipment_id = {shipment_id}
    """))
  var found = List<Discrepancy>()
  for each in take recorded.value.items { found.push(read_back(each)) }
  found
}

fn read_back(take written: Written) -> Discrepancy {
  written.discrepancy() else panic("only a Discrepancy's own fields are saved")
}

pub fn was_presented_after(clerk: Clerk, edit tx: Tx, shipment_id: Int, day: Date) -> Bool {
  row.required(tx.one<Bool>("""
    select exists (
      select 1 from {access.presentations_of(clerk, shipment_id)} where presented_on > {day})
    """))
}

// A claim in main.stet says what may be saved here.
pub fn add_presentation(
  clerk: Clerk,
  edit tx: Tx,
  credit_id: Int,
  shipment: Shipment,
  day: Date,
  found: [Discrepancy],
) {
  items = found.map(each => (copy each).written())
  tx.execute("""
    insert into {access.presentations(clerk)}
      (credit_id, shipment_id, presented_on, documents, discrepancies, recorded_by)
    values ({credit_id}, {shipment.id}, {day}, {AsText(shipment.documents)},
      {AsText(Discrepancies { items })}, {access.account_id(clerk)})
    """)
}

// Returns false if the set isn't with the bank.
pub fn return_presentation(clerk: Clerk, edit tx: Tx, shipment_id: Int) -> Bool {
  changed = tx.execute_and_count("""
    update {access.live_presentations(clerk)} set returned_at = now()
    where shipment_id = {shipment_id}
    """)
  changed > 0
}

// Returns the waiver's id, or none if it's already entered.
pub fn add_waiver(
  clerk: Clerk,
  edit tx: Tx,
  credit_id: Int,
  shipment_id: Int,
  waived: Discrepancy,
  notice: Str,
) -> Int? {
  tx.execute_one<Int>("""
    insert into {access.waivers(clerk)}
      (credit_id, shipment_id, discrepancy_id, discrepancy, notice, recorded_by)
    values ({credit_id}, {shipment_id}, {waived.id()}, {AsText((copy waived).written())}, {notice},
      {access.account_id(clerk)})
    on conflict (shipment_id, credit_id, discrepancy_id) do nothing returning id
    """)
}

// Returns the shipment's waivers under that credit that name any of `found`.
pub fn waivers_of(
  clerk: Clerk,
  edit tx: Tx,
  credit_id: Int,
  shipment_id: Int,
  found: [Discrepancy],
) -> List<Waiver> {
  if found.is_empty() { return [] }
  ids = found.map(each => each.id())
  rows = tx.all<WaiverRow>("""
    select * from {access.waivers(clerk)}
    where shipment_id = {shipment_id} and credit_id = {credit_id} and discrepancy_id = any({ids})
    """)
  rows.map(each => Waiver {
    id: each.id,
    credit_id: each.credit_id,
    shipment_id: each.shipment_id,
    facts: read_back(each.discrepancy.value).facts(),
  })
}

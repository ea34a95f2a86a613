// The routes for entering shipments and their documents, and for moving them between credits.
import error
import json { AsText, Json }
import time { Date }
import server/db { Page, Tx }
import server/http { Created, WithSlashes }
import server/owned
import server/row
import server/verbs { Verbs }
import ./access { Clerk }
import ./calendar
import ./documents {
  Certificate, Documents, InsuranceDocument, Invoice, PackingList, TransportDocument,
}
import ./shipment_views { ShipmentView, Summary, show }
import ./stored { Saved, saved }
import ./values { Code }

pub fn add_routes(edit router: http.Router<Text>) {
  router.change_then("POST /credits/:credit_id/shipments", add_shipment, show_added)
  router.query("GET /credits/:credit_id/shipments", list_shipments)
  router.query("GET /shipments/:id", show_shipment)
  router.change("DELETE /shipments/:id", cancel)
  router.change_then("POST /shipments/:id/move", move, show)
  router.change_then("PUT /shipments/:id/invoice", put_invoice, show)
  router.change_then("PUT /shipments/:id/packing-list", put_packing_list, show)
  router.change_then("PUT /shipments/:id/transport-document", put_transport_document, show)
  router.change_then("PUT /shipments/:id/insurance", put_insurance, show)
  router.change("DELETE /shipments/:id/insurance", delete_insurance)
  router.change_then("PUT /shipments/:id/certificates/:code*", put_certificate, show)
  router.change("DELETE /shipments/:id/certificates/:code*", delete_certificate)
}

// A check reads all of a credit's shipments, so these limit its work.
const max_shipments = 500
const max_certificates = 20
const max_document_bytes = 8_000_000

data NewShipment is Json { reference: Code }

fn add_shipment(clerk: Clerk, edit tx: Tx, credit_id: Int, new: NewShipment) -> Saved<Int> {
  stored.check_credit_exists(clerk, edit tx, credit_id)
  check_room_for_another(clerk, edit tx, credit_id)
  id = tx.execute_one<Int>("""
    insert into {access.shipments(clerk)} (credit_id, reference, documents)
    values ({credit_id}, {new.reference}, {AsText(Documents {})})
    on conflict (credit_id, reference) where canceled_at is null do nothing returning id
    """)
    else fail already_entered()
  saved(id)
}

data Destination is Json { credit_id: Int }

// The set keeps its id, which says when it was first entered. Its presentations and waivers stay
// with the credit that they were recorded under.
fn move(clerk: Clerk, edit tx: Tx, id: Int, to: Destination) -> Saved<Int> {
  stored.check_credit_exists(clerk, edit tx, to.credit_id)
  shipment = stored.open_shipment_row(clerk, edit tx, id)
  if shipment.credit_id == to.credit_id { return saved(id) }

  rows = access.shipments(clerk)
  holder = tx.one<Int>(
    "select id from {rows} where credit_id = {to.credit_id} and reference = {shipment.reference}"
  )
  if holder is not none { fail already_entered() }

  check_room_for_another(clerk, edit tx, to.credit_id)
  tx.must_change("update {rows} set credit_id = {to.credit_id} where id = {id}")
  check_document_bytes(clerk, edit tx, to.credit_id)
  saved(id)
}

fn already_entered() -> error.Error {
  error.conflict("That shipment is already entered.", code: "already_entered")
}

fn check_room_for_another(clerk: Clerk, edit tx: Tx, credit_id: Int) {
  rows = access.shipments(clerk)
  count = row.required(tx.one<Int>("select count(*) from {rows} where credit_id = {credit_id}"))
  if count >= max_shipments {
    fail error.conflict("A credit can have at most 500 shipments.", code: "credit_full")
  }
}

// This follows the write, which its failure rolls back.
fn check_document_bytes(clerk: Clerk, edit tx: Tx, credit_id: Int) {
  rows = access.shipments(clerk)
  bytes = row.required(tx.one<Int>("""
    select coalesce(sum(document_bytes), 0) from {rows} where credit_id = {credit_id}
    """))
  if bytes > max_document_bytes {
    fail error.conflict("A credit's documents can take at most 8 MB.", code: "credit_full")
  }
}

fn cancel(clerk: Clerk, edit tx: Tx, id: Int) {
  _ = stored.open_shipment_row(clerk, edit tx, id)
  tx.must_change("update {access.shipments(clerk)} set canceled_at = now() where id = {id}")
}

fn put_invoice(clerk: Clerk, edit tx: Tx, id: Int, invoice: Invoice) -> Saved<Int> {
  enter_document(clerk, edit tx, id, set => set.invoice = invoice)
}

fn put_packing_list(clerk: Clerk, edit tx: Tx, id: Int, list: PackingList) -> Saved<Int> {
  enter_document(clerk, edit tx, id, set => set.packing_list = list)
}

fn put_transport_document(
  clerk: Clerk,
  edit tx: Tx,
  id: Int,
  document: TransportDocument,
) -> Saved<Int> {
  enter_document(clerk, edit tx, id, set => set.transport_document = document)
}

fn put_insurance(clerk: Clerk, edit tx: Tx, id: Int, document: InsuranceDocument) -> Saved<Int> {
  enter_document(clerk, edit tx, id, set => set.insurance = document)
}

fn delete_insurance(clerk: Clerk, edit tx: Tx, id: Int) {
  _ = change_documents(clerk, edit tx, id, set => { _ = error.found(set.insurance.take()) })
}

fn put_certificate(
  clerk: Clerk,
  edit tx: Tx,
  id: Int,
  code: WithSlashes,
  certificate: Certificate,
) -> Saved<Int> {
  key = error.found(Code.of(code.text))
  enter_document(clerk, edit tx, id, set => {
    set.certificates[key] = certificate
    if set.certificates.size > max_certificates {
      fail error.conflict("A set can have at most 20 certificates.", code: "shipment_full")
    }
  })
}

fn delete_certificate(clerk: Clerk, edit tx: Tx, id: Int, code: WithSlashes) {
  key = error.found(Code.of(code.text))
  _ = change_documents(clerk, edit tx, id, set => {
    _ = error.found(set.certificates.swap_remove(key))
  })
}

fn enter_document<E>(
  clerk: Clerk,
  edit tx: Tx,
  id: Int,
  enter: fn(edit Documents) fails E,
) -> Saved<Int> {
  credit_id = change_documents(clerk, edit tx, id, enter)
  check_document_bytes(clerk, edit tx, credit_id)
  saved(id)
}

// Returns the id of the set's credit. Its size isn't checked, so a full credit can lose a document.
fn change_documents<E>(
  clerk: Clerk,
  edit tx: Tx,
  id: Int,
  change: fn(edit Documents) fails E,
) -> Int {
  shipment = stored.open_shipment_row(clerk, edit tx, id)
  var set = shipment.documents.value
  change(edit set)
  tx.must_change("update {access.shipments(clerk)} set documents = {AsText(set)} where id = {id}")
  shipment.credit_id
}

// `on` asks what a bank would find if an open set reached it on another day than today.
data Supposing is http.Query { on: Date? = none }

fn show_shipment(clerk: Clerk, edit tx: Tx, id: Int, supposing: Supposing) -> ShipmentView {
  claim if succeeds {
    match supposing.on {
      some(day) => result.is_true_of(id, day)
      none => any calendar.today returned today { result.is_true_of(id, today) }
    }
  }

  error.found(shipment_views.show_on(clerk, edit tx, id, supposing.on else calendar.today()))
}

fn show_added(clerk: Clerk, edit tx: Tx, id: Int) -> Created<ShipmentView>? {
  claim if succeeds and result is some(reply) {
    any show(_, _, shown) returned some(view) { shown == id and identical(reply, Created(view)) }
  }

  Created(try show(clerk, edit tx, id))
}

fn list_shipments(
  clerk: Clerk,
  edit tx: Tx,
  credit_id: Int,
  paging: owned.Wanted<20>,
) -> Page<Summary> {
  claim if succeeds {
    every item in result.items { item.is_true_under(credit_id) }
  }

  shipment_views.summaries(clerk, edit tx, credit_id, paging.page())
}

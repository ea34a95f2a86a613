// What a clerk is shown of a shipment.
import format { Flat }
import json { Json }
import sql { Row }
import time { Date }
import server/db { Page, Tx }
import ./access { Clerk }
import ./calendar
import ./credits { Credit }
import ./discrepancies { Discrepancy }
import ./documents { Documents }
import ./shipments { Shipment }
import ./stored
import ./values { Code }
import ./waivers { Verdict }

pub data Finding is Json { id: Text, discrepancy: Flat<Discrepancy>, waiver_id: Int? }

pub data ShipmentView is Json {
  id: Int,
  credit_id: Int,
  reference: Code,
  presented_on: Date?,
  verdict: Verdict,
  discrepancies: List<Finding>,
  documents: Documents,
}

pub fn show(clerk: Clerk, edit tx: Tx, id: Int) -> ShipmentView? {
  show_on(clerk, edit tx, id, calendar.today())
}

pub fn show_on(clerk: Clerk, edit tx: Tx, id: Int, day: Date) -> ShipmentView? {
  (credit, shipment) = try stored.shipment(clerk, edit tx, id)
  found = stored.discrepancies_of(clerk, edit tx, credit, shipment, day)
  given = stored.waivers_of(clerk, edit tx, id, found)
  ShipmentView {
    id,
    credit_id: credit.id,
    reference: shipment.reference,
    presented_on: shipment.presented_on,
    verdict: waivers.verdict(id, found, given),
    discrepancies: found.map(each => Finding {
      id: each.id(),
      discrepancy: Flat(each),
      waiver_id: waivers.covering(given, id, each)?.id,
    }),
    documents: shipment.documents,
  }
}

pub data Summary is Json {
  id: Int,
  reference: Code,
  presented_on: Date?,
  verdict: Verdict,
  discrepancy_count: Int,
}

data Key is Row { id: Int }

pub fn summaries(
  clerk: Clerk,
  edit tx: Tx,
  credit_id: Int,
  wanted: db.PageRequest,
) -> Page<Summary> {
  credit = stored.credit(clerk, edit tx, credit_id)
  keys = tx.page<Key>(access.shipments(clerk).where("credit_id = {credit_id}"), "id", wanted)
  var items = List<Summary>()
  for shipment in credit.shipments {
    if keys.items.has(Key { id: shipment.id }) {
      items.push(summary(clerk, edit tx, credit, shipment))
    }
  }

  Page { items, next: keys.next }
}

fn summary(clerk: Clerk, edit tx: Tx, credit: Credit, shipment: Shipment) -> Summary {
  found = stored.discrepancies_of(clerk, edit tx, credit, shipment, calendar.today())
  given = stored.waivers_of(clerk, edit tx, shipment.id, found)
  Summary {
    id: shipment.id,
    reference: shipment.reference,
    presented_on: shipment.presented_on,
    verdict: waivers.verdict(shipment.id, found, given),
    discrepancy_count: found.size,
  }
}

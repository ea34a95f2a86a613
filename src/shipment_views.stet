// What a clerk is shown of a shipment.
import format { Flat }
import json { Json }
import time { Date }
import server/db { Tx }
import ./access { Clerk }
import ./calendar
import ./discrepancies { Discrepancy }
import ./documents { Documents }
import ./stored
import ./values { Code }
import ./waivers { Verdict }

pub data Finding is Json { id: Text, discrepancy: Flat<Discrepancy>, waiver_id: Int? }

pub data ShipmentView is Json {
  id: Int,
  credit_id: Int,
  reference: Code,
  presented_on: Date?,
  verdict: Verdict,
  discrepancies: List<Finding>,
  documents: Documents,
}

pub fn show(clerk: Clerk, edit tx: Tx, id: Int) -> ShipmentView? {
  show_on(clerk, edit tx, id, calendar.today())
}

pub fn show_on(clerk: Clerk, edit tx: Tx, id: Int, day: Date) -> ShipmentView? {
  (credit, shipment) = try stored.shipment(clerk, edit tx, id)
  found = stored.discrepancies_of(clerk, edit tx, credit, shipment, day)
  given = stored.waivers_of(clerk, edit tx, id, found)
  ShipmentView {
    id,
    credit_id: credit.id,
    reference: shipment.reference,
    presented_on: shipment.presented_on,
    verdict: waivers.verdict(id, found, given),
    discrepancies: found.map(each => Finding {
      id: each.id(),
      discrepancy: Flat(each),
      waiver_id: waivers.covering(given, id, each)?.id,
    }),
    documents: shipment.documents,
  }
}

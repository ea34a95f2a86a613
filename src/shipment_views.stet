// What a clerk is shown of a shipment. The fields are private, so a route can only show a verdict
// that it got from here.
import format { Flat }
import json { Json }
import sql { Row }
import time { Date }
import server/db { Page, Tx }
import ./access { Clerk }
import ./calendar
import ./credits { Credit }
import ./discrepancies { Discrepancy, Written }
import ./documents { Documents }
import ./shipments { Shipment }
import ./stored
import ./values { Code }
import ./waivers { Verdict }

data Finding { id: Text, discrepancy: Flat<Written>, waiver_id: Int? }

pub type ShipmentView {
  id: Int,
  credit_id: Int,
  reference: Code,
  presented_on: Date?,
  verdict: Verdict,
  discrepancies: List<Finding>,
  documents: Documents,
}

pub ShipmentView is Json

pub fn show(clerk: Clerk, edit tx: Tx, id: Int) -> ShipmentView? {
  claim if succeeds and result is some(view) {
    any calendar.today returned today { view.is_true_of(id, today) }
  }

  show_on(clerk, edit tx, id, calendar.today())
}

pub fn show_on(clerk: Clerk, edit tx: Tx, id: Int, day: Date) -> ShipmentView? {
  claim if succeeds and result is some(view) { view.is_true_of(id, day) }

  // A discrepancy is only shown beside a waiver that names it, this shipment and its credit.
  claim if succeeds and result is some(view) {
    any stored.waivers_of returned given {
      every each in view.discrepancies {
        each.waiver_id is none or any waiver in given {
          each.waiver_id == waiver.id
            and waiver.credit_id == view.credit_id
            and waiver.shipment_id == id
            and each.discrepancy.value.discrepancy() is some(shown)
            and waiver.facts == shown.facts()
        }
      }
    }
  }

  (credit, shipment) = try stored.shipment(clerk, edit tx, id)
  found = stored.discrepancies_of(clerk, edit tx, credit, shipment, day)
  given = stored.waivers_of(clerk, edit tx, credit.id, id, found)
  findings = found.map(each => Finding {
    id: each.id(),
    discrepancy: Flat((copy each).written()),
    waiver_id: waivers.covering(given, credit.id, id, each)?.id,
  })

  ShipmentView {
    id,
    credit_id: credit.id,
    reference: shipment.reference,
    presented_on: shipment.presented_on,
    verdict: waivers.verdict(credit.id, id, found, given),
    discrepancies: findings,
    documents: shipment.documents,
  }
}

pub type Summary {
  id: Int,
  reference: Code,
  presented_on: Date?,
  verdict: Verdict,
  discrepancy_count: Int,
}

pub Summary is Json

data Key is Row { id: Int }

pub fn summaries(
  clerk: Clerk,
  edit tx: Tx,
  credit_id: Int,
  wanted: db.PageRequest,
) -> Page<Summary> {
  claim if succeeds {
    every item in result.items { item.is_true_under(credit_id) }
  }

  credit = stored.credit(clerk, edit tx, credit_id)
  keys = tx.page<Key>(access.shipments(clerk).where("credit_id = {credit_id}"), "id", wanted)
  var items = List<Summary>()
  for shipment in credit.shipments {
    if keys.items.has(Key { id: shipment.id }) {
      items.push(summary(clerk, edit tx, credit, shipment))
    }
  }

  Page { items, next: keys.next }
}

fn summary(clerk: Clerk, edit tx: Tx, credit: Credit, shipment: Shipment) -> Summary {
  claim if succeeds { result.is_true_of(credit, shipment) }

  found = stored.discrepancies_of(clerk, edit tx, credit, shipment, calendar.today())
  given = stored.waivers_of(clerk, edit tx, credit.id, shipment.id, found)
  Summary {
    id: shipment.id,
    reference: shipment.reference,
    presented_on: shipment.presented_on,
    verdict: waivers.verdict(credit.id, shipment.id, found, given),
    discrepancy_count: found.size,
  }
}

// ## What a view has to say, for claims

pub spec fn ShipmentView.is_true_of(self, id: Int, day: Date) -> Bool {
  any stored.shipment returned some((credit, shipment)) {
    stored.was_read(credit, shipment)
      and @id == id
      and shipment.id == id
      and @credit_id == credit.id
      and @presented_on == shipment.presented_on
      and identical(@documents, shipment.documents)
      and any stored.discrepancies_of returned found {
        shows_just(@discrepancies, found)
          and stored.are_discrepancies_of(credit, shipment, day, found)
          and is_verdict_on(credit.id, id, found, @verdict)
      }
  }
}

spec fn shows_just(findings: [Finding], found: [Discrepancy]) -> Bool {
  findings.size == found.size
    and every at in 0..found.size { findings[at].discrepancy.value.discrepancy() == found[at] }
}

pub spec fn Summary.is_true_under(self, credit_id: Int) -> Bool {
  any stored.credit(_, _, id) returned credit {
    id == credit_id and any shipment in credit.shipments { @is_true_of(credit, shipment) }
  }
}

spec fn Summary.is_true_of(self, credit: Credit, shipment: Shipment) -> Bool {
  @id == shipment.id and any calendar.today returned today {
    any stored.discrepancies_of returned found {
      stored.are_discrepancies_of(credit, shipment, today, found)
        and @discrepancy_count == found.size
        and is_verdict_on(credit.id, shipment.id, found, @verdict)
    }
  }
}

spec fn is_verdict_on(
  credit_id: Int,
  shipment_id: Int,
  found: [Discrepancy],
  verdict: Verdict,
) -> Bool {
  (verdict == :clean) == (found.size == 0) and any stored.waivers_of returned given {
    (verdict != :discrepant)
      == every each in found { waivers.is_waived(given, credit_id, shipment_id, each) }
  }
}

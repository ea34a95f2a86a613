// Checks a shipment's set of documents.
import time { Date }
import ./against_credit
import ./between_documents
import ./credits { Credit }
import ./dates
import ./discrepancies { Discrepancy }
import ./documents { Documents }
import ./limits
import ./schedule
import ./shipments { Shipment }
import ./terms { Terms }
import ./values { same_words }

// Returns every discrepancy that a bank would find if the set reached it on `day`.
pub fn discrepancies_of(credit: Credit, shipment: Shipment, day: Date) -> List<Discrepancy> {
  claim if result.is_empty() {
    limits.is_within_tolerances(credit.terms(), credit.shipments, shipment)
  }

  asked = credit.terms()
  against_credit.discrepancies(credit, asked, shipment.documents)
    + between_documents.discrepancies(shipment.documents)
    + dates.discrepancies(asked, shipment.documents, day)
    + limits.discrepancies(asked, credit.shipments, shipment)
    + schedule.discrepancies(asked, credit.shipments, shipment)
}

// A presented set counts against the credit for good, and nothing here converts its figures. An
// invoice in pounds counts for no kilos, which could hide what the set has used.
pub fn can_be_counted(currency: Str, asked: Terms, set: Documents) -> Bool {
  invoice = set.invoice else return false
  invoice.currency == currency and invoice.lines.all(line => {
    goods = asked.goods_of(line.goods) else return true
    same_words(goods.unit, line.unit)
  })
}

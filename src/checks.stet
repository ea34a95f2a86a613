// Checks a shipment's set of documents, and gives the verdict.
import json { Json }
import time { Date }
import ./against_credit
import ./between_documents
import ./credits { Credit }
import ./dates
import ./discrepancies { Discrepancy }
import ./shipments { Shipment }

// Returns every discrepancy that a bank would find if the set reached it on `day`.
pub fn discrepancies_of(credit: Credit, shipment: Shipment, day: Date) -> List<Discrepancy> {
  asked = credit.terms()
  against_credit.discrepancies(credit, asked, shipment.documents)
    + between_documents.discrepancies(shipment.documents)
    + dates.discrepancies(asked, shipment.documents, day)
}

pub type Verdict = clean | discrepant
pub Verdict is Json

pub fn verdict(found: [Discrepancy]) -> Verdict {
  if found.is_empty() { :clean } else { :discrepant }
}

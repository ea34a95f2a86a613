// Checks a shipment's set of documents.
import ./against_credit
import ./between_documents
import ./credits { Credit }
import ./discrepancies { Discrepancy }
import ./shipments { Shipment }

pub fn discrepancies_of(credit: Credit, shipment: Shipment) -> List<Discrepancy> {
  against_credit.discrepancies(credit, credit.terms(), shipment.documents)
    + between_documents.discrepancies(shipment.documents)
}

// Checks that a set's invoice and transport document aren't in a set that's counted ahead of it.
import ./documents { Documents }
import ./limits { counted_before }
import ./shipments { Shipment }
import ./values { same_words }

// ## What it is for a set's documents to be its own, for claims

pub spec fn has_own_numbers(all: [Shipment], shipment: Shipment) -> Bool {
  every other in counted_before(all, shipment) {
    not share_a_number(shipment.documents, other.documents)
  }
}

spec fn share_a_number(a: Documents, b: Documents) -> Bool {
  (a.invoice is some(ours) and b.invoice is some(theirs) and same_words(ours.number, theirs.number))
    or (a.transport_document is some(our_bill)
      and b.transport_document is some(their_bill)
      and same_words(our_bill.number, their_bill.number))
}

// The harm is to draw twice for one cargo. So a set that passes shares no number with another that
// passes, or that's with the bank, whichever was entered first.
pub proof fn no_document_passes_twice(all: [Shipment], a: Shipment, b: Shipment) {
  require all.has(a), all.has(b), a.id != b.id
  require has_own_numbers(all, a), b.presented_on is not none or has_own_numbers(all, b)
  claim not share_a_number(a.documents, b.documents)
}

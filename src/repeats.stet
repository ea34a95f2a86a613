// Checks that a set's invoice, transport document and any required insurance aren't in a set that's
// counted ahead of it.
import ./discrepancies { Discrepancy, Paper }
import ./documents { Documents }
import ./limits { counted_before }
import ./shipments { Shipment }
import ./terms { Terms }
import ./values { same_words }

pub fn discrepancies(asked: Terms, all: [Shipment], shipment: Shipment) -> List<Discrepancy> {
  claim result.is_empty() == has_own_numbers(asked, all, shipment)

  found = if_repeated(all, shipment, :invoice) + if_repeated(all, shipment, :transport_document)
  if asked.insurance is none { return found }
  found + if_repeated(all, shipment, :insurance)
}

// It names the earliest entered of the sets that have the document.
fn if_repeated(all: [Shipment], shipment: Shipment, document: Paper) -> List<Discrepancy> {
  number = number_of(shipment.documents, document) else return []
  holders = all.filter(other => {
    other.is_ahead_of(shipment)
      and number_of(other.documents, document) is some(theirs)
      and same_words(number, theirs)
  })

  first = holders.min_by(other => other.id) else return []
  expected = "a number that isn't in shipment {first.reference}"
  [Discrepancy { kind: :repeated_document, document, field: "number", expected, found: number }]
}

fn number_of(set: Documents, document: Paper) -> Text? {
  match document {
    :invoice => set.invoice?.number
    :packing_list | :certificate => none
    :transport_document => set.transport_document?.number
    :insurance => set.insurance?.number
  }
}

// ## What it is for a set's documents to be its own, for claims

pub spec fn has_own_numbers(asked: Terms, all: [Shipment], shipment: Shipment) -> Bool {
  every other in counted_before(all, shipment) {
    not share_a_number(asked, shipment.documents, other.documents)
  }
}

spec fn share_a_number(asked: Terms, a: Documents, b: Documents) -> Bool {
  (a.invoice is some(ours) and b.invoice is some(theirs) and same_words(ours.number, theirs.number))
    or (a.transport_document is some(our_bill)
      and b.transport_document is some(their_bill)
      and same_words(our_bill.number, their_bill.number))
    or (asked.insurance is not none
      and a.insurance is some(our_cover)
      and b.insurance is some(their_cover)
      and same_words(our_cover.number, their_cover.number))
}

// The harm is to draw twice for one cargo. So a set that passes shares no number with another that
// passes, or that's with the bank, whichever was entered first.
pub proof fn no_document_passes_twice(asked: Terms, all: [Shipment], a: Shipment, b: Shipment) {
  require all.has(a), all.has(b), a.id != b.id
  require has_own_numbers(asked, all, a),
    b.presented_on is not none or has_own_numbers(asked, all, b)
  claim not share_a_number(asked, a.documents, b.documents)
}

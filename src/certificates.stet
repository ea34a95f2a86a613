// Checks the certificates that the credit requires of a set.
import time { Date }
import ./against_credit {
  are_of_the_goods, check_credit_number, check_lines, check_words, missing, quotes_no_other, says,
}
import ./between_documents { are_alike, compare, compare_quantities, have_same_quantities }
import ./credits { Credit }
import ./dates { if_postdated }
import ./discrepancies { Discrepancy, Listing }
import ./documents { Documents }
import ./terms { RequiredCertificate, Terms }

pub fn discrepancies(credit: Credit, asked: Terms, set: Documents, day: Date) -> List<Discrepancy> {
  claim result.is_empty() == is_certified(credit, asked, set, day)

  var found = List<Discrepancy>()
  for required in asked.certificates else return found {
    found += in_certificate(credit, asked, required, set, day)
  }

  found
}

// Each discrepancy holds the certificate's code, so that a waiver of it covers no other's.
fn in_certificate(
  credit: Credit,
  asked: Terms,
  required: RequiredCertificate,
  set: Documents,
  day: Date,
) -> List<Discrepancy> {
  claim result.is_empty() == has_certificate(credit, asked, required, set, day)

  code = required.code
  certificate = set.certificates.get(code) else return [missing(:certificate, code)]

  var listing = Listing { document: :certificate, certificate: code }
  check_credit_number(edit listing, credit, certificate.credit_number)
  check_words(edit listing, "issuer", required.issuer, certificate.issuer)
  check_words(edit listing, "origin", required.origin, certificate.origin)
  check_lines(edit listing, asked, certificate.lines)
  if set.invoice is some(invoice) {
    compare(edit listing, "invoice_number", certificate.invoice_number, :invoice, invoice.number)
    compare_quantities(edit listing, certificate.lines, :invoice, invoice.goods_lines())
  }

  if required.by_shipment
      and set.shipped_on() is some(shipped_on)
      and certificate.issued_on > shipped_on {
    (expected, found) = ("{shipped_on} or earlier", "{certificate.issued_on}")
    listing.add(:late_certificate, "issued_on", expected, found)
  }

  listing.items + if_postdated(:certificate, certificate.issued_on, day, code)
}

// ## What the credit asks of the certificates, for claims

pub spec fn is_certified(credit: Credit, asked: Terms, set: Documents, day: Date) -> Bool {
  opaque

  if asked.certificates is some(all) {
    every required in all { has_certificate(credit, asked, required, set, day) }
  }
}

spec fn has_certificate(
  credit: Credit,
  asked: Terms,
  required: RequiredCertificate,
  set: Documents,
  day: Date,
) -> Bool {
  set.certificates.get(required.code) is some(certificate)
    and quotes_no_other(credit, certificate.credit_number)
    and certificate.issued_on <= day
    and says(required.issuer, certificate.issuer)
    and says(required.origin, certificate.origin)
    and are_of_the_goods(asked, certificate.lines)
    and (if set.invoice is some(invoice) {
      are_alike(certificate.invoice_number, invoice.number)
        and have_same_quantities(certificate.lines, invoice.goods_lines())
    })
    and (if required.by_shipment and set.transport_document is some(bill) {
      certificate.issued_on <= bill.shipped_on
    })
}

// Checks a shipment's set of documents.
import time { Date }
import ./against_credit
import ./amendments { is_in_force }
import ./between_documents
import ./certificates
import ./credits { Credit }
import ./dates
import ./discrepancies { Discrepancy }
import ./documents { InvoiceLine }
import ./insurance
import ./limits
import ./repeats
import ./schedule
import ./shipments { Shipment }
import ./terms { Terms }
import ./values { plain_words, same_words }
import ./waivers { Waiver }

// Returns every discrepancy that a bank would find if the set reached it on `day`.
pub fn discrepancies_of(credit: Credit, shipment: Shipment, day: Date) -> List<Discrepancy> {
  claim if result.is_empty() { is_clean(credit, credit.terms(), shipment, day) }
  claim if result.is_empty() { may_be_called_clean(credit, shipment, day) }

  // Insurance in another currency is listed with its amount.
  claim if credit.terms().insurance is not none
      and shipment.documents.insurance is some(cover)
      and cover.currency != credit.currency {
    any each in result { insurance.names_the_sum(each, cover) }
  }

  claim if shipment.documents.invoice is some(invoice) {
    against_credit.lists_unknown_goods(credit.terms(), invoice, result)
  }

  claim schedule.lists_wrong_sizes(credit.terms(), shipment.documents, result)

  // Nothing is made up. Where partial shipments aren't allowed, that's only tested.
  claim if credit.terms().allows_partial_shipments
      and is_clean(credit, credit.terms(), shipment, day) {
    result.is_empty()
  }

  asked = credit.terms()
  prove if is_clean(credit, asked, shipment, day) {
    may_be_called_clean(credit, shipment, day)
  } by {
    is_clean_under(credit, asked, shipment, day)
  }

  against_credit.discrepancies(credit, asked, shipment.documents)
    + between_documents.discrepancies(shipment.documents)
    + dates.discrepancies(asked, shipment.documents, day)
    + insurance.discrepancies(credit, asked, shipment.documents, day)
    + certificates.discrepancies(credit, asked, shipment.documents, day)
    + limits.discrepancies(asked, credit.currency, credit.shipments, shipment)
    + schedule.discrepancies(asked, credit.currency, credit.shipments, shipment)
    + repeats.discrepancies(asked, credit.shipments, shipment)
}

// It's clean under the credit's original terms with its accepted amendments, and no others.
pub spec fn may_be_called_clean(credit: Credit, shipment: Shipment, day: Date) -> Bool {
  opaque

  any asked: Terms {
    is_in_force(credit.original_terms, credit.amendments, asked)
      and is_clean(credit, asked, shipment, day)
  }
}

proof fn is_clean_under(credit: Credit, asked: Terms, shipment: Shipment, day: Date) {
  require is_in_force(credit.original_terms, credit.amendments, asked)
  require is_clean(credit, asked, shipment, day)
  claim may_be_called_clean(credit, shipment, day)
}

// All that has to be true of a set that's called clean, under the terms `asked`.
pub spec fn is_clean(credit: Credit, asked: Terms, shipment: Shipment, day: Date) -> Bool {
  against_credit.meets_terms(credit, asked, shipment.documents)
    and between_documents.agree(shipment.documents)
    and dates.is_in_time(asked, shipment.documents, day)
    and insurance.is_insured(credit, asked, shipment.documents, day)
    and certificates.is_certified(credit, asked, shipment.documents, day)
    and repeats.has_own_numbers(asked, credit.shipments, shipment)
    and limits.is_within_tolerances(asked, credit.currency, credit.shipments, shipment)
    and schedule.keeps_to_instalments(asked, credit.shipments, shipment)
    and (asked.allows_partial_shipments
      or schedule.is_whole(asked, credit.currency, credit.shipments, shipment))
}

// The harm is a set that the bank refuses for want of a paper.
pub proof fn a_clean_set_lacks_nothing(
  credit: Credit,
  asked: Terms,
  shipment: Shipment,
  day: Date,
) {
  require is_clean(credit, asked, shipment, day)

  spec set = shipment.documents
  claim set.invoice is not none and set.transport_document is not none
  claim if asked.requires_packing_list { set.packing_list is not none }
  claim if asked.insurance is not none { set.insurance is not none }
  claim if asked.certificates is some(all) {
    every required in all { set.certificates.has(required.code) }
  }
}

// The harm is a cargo that's lost on its first day, and that the insurer won't pay for in full. No
// comparison is skipped here, and nothing is rounded.
pub proof fn a_clean_set_is_covered(credit: Credit, asked: Terms, shipment: Shipment, day: Date) {
  require is_clean(credit, asked, shipment, day)

  spec set = shipment.documents
  claim if asked.insurance is some(required) {
    set.insurance is some(cover)
      and set.invoice is some(invoice)
      and set.transport_document is some(bill)
      and cover.currency == credit.currency
      and invoice.currency == credit.currency
      and cover.amount >= invoice.lines.sum(line => line.amount) + invoice.charges
      and cover.amount.units * 10_000
        >= (invoice.total.units + invoice.discount.units) * required.cover_percent.units
      and (cover.effective_on else cover.issued_on) <= bill.shipped_on
      and every risk in required.risks { cover.risks.any(each => same_words(risk, each)) }
  }
}

// The harm is a buyer who accepted cover of 60,000 euros, and is held to 1,000. So a set only gets
// by with insurance in another currency if this credit's buyer has waived that very sum.
pub proof fn a_waived_currency_covers_one_amount(
  credit: Credit,
  shipment: Shipment,
  day: Date,
  given: [Waiver],
) {
  claim if discrepancies_of(credit, shipment, day) returns found
      and waivers.verdict(credit.id, shipment.id, found, given) returns verdict
      and verdict != :discrepant
      and credit.terms() returns asked
      and asked.insurance is not none
      and shipment.documents.insurance is some(cover)
      and cover.currency != credit.currency {
    any waiver in given {
      waiver.credit_id == credit.id
        and waiver.shipment_id == shipment.id
        and waiver.facts.found == cover.currency
        and waiver.facts.basis == :insured_sum(cover.amount, cover.currency)
    }
  }
}

// The harm is a buyer who accepted free samples, and is billed for a machine. So a set only gets by
// with goods that the credit lacks if this credit's buyer has waived those words at that price.
pub proof fn waived_goods_cover_no_others(
  credit: Credit,
  shipment: Shipment,
  day: Date,
  given: [Waiver],
  line: InvoiceLine,
) {
  claim if discrepancies_of(credit, shipment, day) returns found
      and waivers.verdict(credit.id, shipment.id, found, given) returns verdict
      and verdict != :discrepant
      and credit.terms() returns asked
      and shipment.documents.invoice is some(invoice)
      and invoice.lines.has(line)
      and asked.goods_of(line.goods) is none {
    any waiver in given {
      waiver.credit_id == credit.id
        and waiver.shipment_id == shipment.id
        and against_credit.names_the_line(
          waiver.facts,
          line,
          plain_words(line.description),
          invoice.currency,
        )
    }
  }
}

// The harm is a buyer who accepted a date, and gets 1 tonne of 25. So a set that's the wrong size
// for its instalment only gets by if this credit's buyer has waived that too.
pub proof fn a_waived_date_hides_no_size(
  credit: Credit,
  shipment: Shipment,
  day: Date,
  given: [Waiver],
) {
  spec own = given.filter(each => each.credit_id == credit.id and each.shipment_id == shipment.id)
  claim if discrepancies_of(credit, shipment, day) returns found
      and waivers.verdict(credit.id, shipment.id, found, given) returns verdict
      and verdict != :discrepant
      and credit.terms() returns asked {
    schedule.lists_wrong_sizes(asked, shipment.documents, own.map(each => each.facts))
  }
}

// Checks a set's insurance document, where the credit requires one.
import time { Date }
import ./against_credit { check_credit_number, missing, quotes_no_other }
import ./credits { Credit }
import ./dates { if_postdated }
import ./discrepancies { Basis, Discrepancy, Listing }
import ./documents { Documents, InsuranceDocument, Invoice }
import ./terms { CoverPercent, RequiredInsurance, Terms }
import ./values { Money, Name, Rate, plain_words, same_words }

pub fn discrepancies(credit: Credit, asked: Terms, set: Documents, day: Date) -> List<Discrepancy> {
  claim result.is_empty() == is_insured(credit, asked, set, day)
  claim if asked.insurance is not none
      and set.insurance is some(cover)
      and cover.currency != credit.currency {
    any each in result { names_the_sum(each, cover) }
  }

  required = asked.insurance else return []
  cover = set.insurance else return [missing(:insurance)]

  var listing = Listing { document: :insurance }
  check_credit_number(edit listing, credit, cover.credit_number)
  if cover.kind == :cover_note {
    listing.add(:differs_from_credit, "kind", "policy or certificate", cover.kind.name)
  }

  check_currency(edit listing, credit.currency, cover)
  if set.invoice is some(invoice)
      and invoice.currency == credit.currency
      and cover.currency == credit.currency {
    check_amount(edit listing, required, invoice, cover)
  }

  if set.shipped_on() is some(shipped_on) { check_start(edit listing, shipped_on, cover) }
  check_risks(edit listing, required.risks, cover.risks)
  listing.items + if_postdated(:insurance, cover.issued_on, day)
}

// An amount in another currency isn't compared with the invoice. So the discrepancy holds it, and
// a waiver of the currency covers no other.
fn check_currency(edit listing: Listing, currency: Str, cover: InsuranceDocument) {
  if cover.currency == currency { return }
  basis = Basis.insured_sum(cover.amount, cover.currency)
  listing.add(:differs_from_credit, "currency", currency, cover.currency, basis: basis)
}

fn check_amount(
  edit listing: Listing,
  required: RequiredInsurance,
  invoice: Invoice,
  cover: InsuranceDocument,
) {
  claim listing.items.is_empty()
    == ((old listing).items.is_empty() and is_enough(required, invoice, cover.amount))

  places = values.decimal_places(invoice.currency)
  least = share_of(invoice.total + invoice.discount, required.cover_percent, places)
  if cover.amount < least {
    (expected, found) = ("at least {least}", "{cover.amount}")
    listing.add(:under_insured, "amount", expected, found, basis: :figures_in(cover.currency))
  }
}

fn share_of(value: Money, percent: CoverPercent, places: Int) -> Money {
  proved require value >= 0, 0 <= places <= 3
  claim result.units == rounded_share(value.units, percent, places)

  rate = Rate.units(percent.units * 100)  // So 110.00 percent is 1.100000.
  value.mul_to_places(rate, places, :up) else panic("four times an amount fits")
}

fn check_start(edit listing: Listing, shipped_on: Date, cover: InsuranceDocument) {
  starts_on = cover.effective_on else cover.issued_on
  if starts_on > shipped_on {
    field = if cover.effective_on is none { "issued_on" } else { "effective_on" }
    listing.add(:late_insurance, field, "cover from {shipped_on} or earlier", "{starts_on}")
  }
}

// Each discrepancy names its own risk and no other, so a waiver of it covers just that one.
fn check_risks(edit listing: Listing, required: [Name], listed: [Name]) {
  claim listing.items.is_empty() == ((old listing).items.is_empty() and lists_all(required, listed))

  covered = Set.of(listed.map(risk => plain_words(risk)))
  for risk in required {
    if not covered.has(plain_words(risk)) { listing.add(:uncovered_risk, "risks", risk, "nothing") }
  }
}

// ## What the credit asks of the insurance, for claims

pub spec fn is_insured(credit: Credit, asked: Terms, set: Documents, day: Date) -> Bool {
  opaque

  if asked.insurance is some(required) {
    set.insurance is some(cover)
      and cover.kind is :policy | :certificate
      and quotes_no_other(credit, cover.credit_number)
      and cover.issued_on <= day
      and cover.currency == credit.currency
      and lists_all(required.risks, cover.risks)
      and (if set.invoice is some(invoice) and invoice.currency == credit.currency {
        is_enough(required, invoice, cover.amount)
      })
      and (if set.transport_document is some(bill) { has_started(cover, bill.shipped_on) })
  }
}

// The discrepancy is in this document's currency, and for just its amount.
pub spec fn names_the_sum(found: Discrepancy, cover: InsuranceDocument) -> Bool {
  found.document == some(:insurance)
    and found.found == cover.currency
    and found.basis == :insured_sum(cover.amount, cover.currency)
}

spec fn is_enough(required: RequiredInsurance, invoice: Invoice, amount: Money) -> Bool {
  value = invoice.total.units + invoice.discount.units
  amount.units
    >= rounded_share(value, required.cover_percent, values.decimal_places(invoice.currency))
}

// The value and the result are in thousandths.
spec fn rounded_share(value: Int, percent: CoverPercent, places: Int) -> Int {
  share = value * percent.units
  match places {
    0 => share.ceil_div(10_000_000) * 1_000
    1 => share.ceil_div(1_000_000) * 100
    2 => share.ceil_div(100_000) * 10
    else => share.ceil_div(10_000)
  }
}

spec fn has_started(cover: InsuranceDocument, day: Date) -> Bool {
  match cover.effective_on {
    some(effective_on) => effective_on <= day
    none => cover.issued_on <= day
  }
}

spec fn lists_all(required: [Name], listed: [Name]) -> Bool {
  every risk in required {
    any each in listed { same_words(risk, each) }
  }
}

// Compares each document with the credit's terms.
import ./credits { Credit }
import ./discrepancies { Basis, Discrepancy, Listing, Paper }
import ./documents { Documents, Invoice, InvoiceLine, Line, PackingList, TransportDocument }
import ./terms { Terms }
import ./values { Code, Currency, Name, same_words }

pub fn discrepancies(credit: Credit, asked: Terms, set: Documents) -> List<Discrepancy> {
  claim result.is_empty() == meets_terms(credit, asked, set)
  claim if set.invoice is some(invoice) { lists_unknown_goods(asked, invoice, result) }

  var found = List<Discrepancy>()
  match set.invoice {
    some(invoice) => found += in_invoice(credit, asked, invoice)
    none => found.push(missing(:invoice))
  }

  match set.packing_list {
    some(list) => found += in_packing_list(credit, asked, list)
    none => if asked.requires_packing_list { found.push(missing(:packing_list)) }
  }

  match set.transport_document {
    some(document) => found += in_transport_document(credit, asked, document)
    none => found.push(missing(:transport_document))
  }

  found
}

pub fn missing(document: Paper, take certificate: Code? = none) -> Discrepancy {
  expected = "the document"
  Discrepancy { kind: :missing_document, document, certificate, expected, found: "nothing" }
}

fn in_invoice(credit: Credit, asked: Terms, invoice: Invoice) -> List<Discrepancy> {
  claim result.is_empty() == invoice_meets(credit, asked, invoice)
  claim lists_unknown_goods(asked, invoice, result)

  var listing = Listing { document: :invoice }
  check_credit_number(edit listing, credit, invoice.credit_number)
  check_words(edit listing, "seller", asked.beneficiary, invoice.seller)
  check_words(edit listing, "buyer", asked.applicant, invoice.buyer)
  check_exactly(edit listing, "currency", credit.currency, invoice.currency)
  check_words(edit listing, "incoterm", asked.incoterm, invoice.incoterm)
  check_invoice_lines(edit listing, asked, invoice)
  listing.items
}

fn check_invoice_lines(edit listing: Listing, asked: Terms, invoice: Invoice) {
  claim listing.items.is_empty()
    == ((old listing).items.is_empty() and every line in invoice.lines {
      is_in_unit(asked, line.goods, line.unit) and is_as_described(asked, line)
    })

  claim lists_unknown_goods(asked, invoice, listing.items)

  // It takes two passes, since every line's goods and unit are listed before any line's
  // description or price.
  for index, line in invoice.lines {
    invariant listing.items.is_empty()
      == ((old listing).items.is_empty()
        and every done in invoice.lines[..index] { is_in_unit(asked, done.goods, done.unit) })

    check_goods_and_unit(edit listing, asked, index, line.goods_line(), () => {
      :billed_line(line.description, line.unit_price, line.amount, invoice.currency)
    })
  }

  spec was_empty = listing.items.is_empty()
  for index, line in invoice.lines {
    invariant listing.items.is_empty()
      == (was_empty and every done in invoice.lines[..index] { is_as_described(asked, done) })

    check_description_and_price(edit listing, asked, invoice.currency, index, line)
  }
}

fn check_description_and_price(
  edit listing: Listing,
  asked: Terms,
  currency: Str,
  index: Int,
  line: InvoiceLine,
) {
  claim listing.items.is_empty()
    == ((old listing).items.is_empty() and is_as_described(asked, line))

  goods = asked.goods_of(line.goods) else return  // The first pass has listed this line.
  if not same_words(goods.description, line.description) {
    (field, basis) = ("lines.{index}.description", Basis.line(line.quantity, line.unit))
    listing.add(:differs_from_credit, field, goods.description, line.description, line.goods, basis)
  }

  if goods.unit_price is some(price) and price != line.unit_price {
    field = "lines.{index}.unit_price"
    basis = Basis.line(line.quantity, "{currency} per {line.unit}")
    listing.add(:differs_from_credit, field, "{price}", "{line.unit_price}", line.goods, basis)
  }
}

fn in_packing_list(credit: Credit, asked: Terms, list: PackingList) -> List<Discrepancy> {
  claim result.is_empty() == packing_list_meets(credit, asked, list)

  var listing = Listing { document: :packing_list }
  check_credit_number(edit listing, credit, list.credit_number)
  check_lines(edit listing, asked, list.lines)
  listing.items
}

fn in_transport_document(
  credit: Credit,
  asked: Terms,
  bill: TransportDocument,
) -> List<Discrepancy> {
  claim result.is_empty() == transport_document_meets(credit, asked, bill)

  var listing = Listing { document: :transport_document }
  check_credit_number(edit listing, credit, bill.credit_number)
  check_exactly(edit listing, "kind", asked.transport_kind.name, bill.kind.name)
  check_words(edit listing, "consignee", asked.consignee, bill.consignee)
  check_words(edit listing, "notify_party", asked.notify_party, bill.notify_party)
  check_exactly(edit listing, "freight", asked.freight?.name, bill.freight?.name)
  check_place(edit listing, "port_of_loading", asked.ports_of_loading, bill.port_of_loading)
  check_place(edit listing, "port_of_discharge", asked.ports_of_discharge, bill.port_of_discharge)
  check_lines(edit listing, asked, bill.lines)
  if bill.is_transhipped and not asked.allows_transhipment {
    listing.add(:transhipped, "is_transhipped", "no transhipment", "{bill.number} is transhipped")
  }

  if bill.is_claused {
    listing.add(:claused, "is_claused", "no clause", "{bill.number} is claused")
  }

  listing.items
}

// A document needn't quote the credit's number, but mustn't quote another.
pub fn check_credit_number(edit listing: Listing, credit: Credit, quoted: Str?) {
  if quoted is not none {
    check_words(edit listing, "credit_number", credit.number, quoted)
  }
}

// If the credit asks for something, the document has to say it.
pub fn check_words(edit listing: Listing, field: Str, asked: Str?, said: Str?) {
  expected = asked else return
  if said is some(found) and same_words(expected, found) { return }
  listing.add(:differs_from_credit, field, expected, said else "nothing")
}

// This is for what's chosen from a list, and so has only one spelling.
pub fn check_exactly(edit listing: Listing, field: Str, asked: Str?, said: Str?) {
  if asked is some(expected) and said != asked {
    listing.add(:differs_from_credit, field, expected, said else "nothing")
  }
}

fn check_place(edit listing: Listing, field: Str, allowed: [Name], said: Str) {
  if allowed.is_empty() or allowed.any(place => same_words(place, said)) { return }
  listing.add(:differs_from_credit, field, allowed.join(" or "), said)
}

pub fn check_lines(edit listing: Listing, asked: Terms, lines: [Line]) {
  claim listing.items.is_empty()
    == ((old listing).items.is_empty() and are_of_the_goods(asked, lines))

  for index, line in lines {
    check_goods_and_unit(edit listing, asked, index, line, () => :words_alone)
  }
}

// Any document's line is checked by this. `if_unknown` gives whatever else the document says of the
// line, for when the credit lacks its goods.
fn check_goods_and_unit(
  edit listing: Listing,
  asked: Terms,
  index: Int,
  line: Line,
  if_unknown: fn() -> Basis,
) {
  match asked.goods_of(line.goods) {
    some(goods) => if not same_words(goods.unit, line.unit) {
      (field, basis) = ("lines.{index}.unit", Basis.line(line.quantity, line.unit))
      listing.add(:differs_from_credit, field, goods.unit, line.unit, line.goods, basis)
    }
    none => {
      (field, found) = ("lines.{index}.goods", "{line.quantity} {line.unit} of {line.goods}")
      listing.add(:unknown_goods, field, "goods in the credit", found, line.goods, if_unknown())
    }
  }
}

// ## What the credit asks of each document, for claims

pub spec fn meets_terms(credit: Credit, asked: Terms, set: Documents) -> Bool {
  is_packed = match set.packing_list {
    some(list) => packing_list_meets(credit, asked, list)
    none => not asked.requires_packing_list
  }

  is_packed
    and set.invoice is some(invoice)
    and invoice_meets(credit, asked, invoice)
    and set.transport_document is some(bill)
    and transport_document_meets(credit, asked, bill)
}

spec fn invoice_meets(credit: Credit, asked: Terms, invoice: Invoice) -> Bool {
  quotes_no_other(credit, invoice.credit_number)
    and same_words(asked.beneficiary, invoice.seller)
    and same_words(asked.applicant, invoice.buyer)
    and invoice.currency == credit.currency
    and says(asked.incoterm, invoice.incoterm)
    and every line in invoice.lines {
      is_in_unit(asked, line.goods, line.unit) and is_as_described(asked, line)
    }
}

spec fn is_as_described(asked: Terms, line: InvoiceLine) -> Bool {
  opaque

  if asked.goods_of(line.goods) is some(goods) {
    same_words(goods.description, line.description)
      and (goods.unit_price is none or goods.unit_price == line.unit_price)
  }
}

// Each line for goods that the credit lacks is listed with its own words and price.
pub spec fn lists_unknown_goods(asked: Terms, invoice: Invoice, found: [Discrepancy]) -> Bool {
  every line in invoice.lines {
    if asked.goods_of(line.goods) is none {
      any each in found {
        names_the_line(each, line, line.description, invoice.currency)
      }
    }
  }
}

pub spec fn names_the_line(
  found: Discrepancy,
  line: InvoiceLine,
  description: Text,
  currency: Currency,
) -> Bool {
  found.kind == :unknown_goods
    and found.goods == some(line.goods)
    and found.basis == :billed_line(description, line.unit_price, line.amount, currency)
}

spec fn packing_list_meets(credit: Credit, asked: Terms, list: PackingList) -> Bool {
  quotes_no_other(credit, list.credit_number) and are_of_the_goods(asked, list.lines)
}

spec fn transport_document_meets(credit: Credit, asked: Terms, bill: TransportDocument) -> Bool {
  quotes_no_other(credit, bill.credit_number)
    and bill.kind == asked.transport_kind
    and says(asked.consignee, bill.consignee)
    and says(asked.notify_party, bill.notify_party)
    and (asked.freight is none or bill.freight == asked.freight)
    and is_allowed(asked.ports_of_loading, bill.port_of_loading)
    and is_allowed(asked.ports_of_discharge, bill.port_of_discharge)
    and are_of_the_goods(asked, bill.lines)
    and (asked.allows_transhipment or not bill.is_transhipped)
    and not bill.is_claused
}

pub spec fn are_of_the_goods(asked: Terms, lines: [Line]) -> Bool {
  every line in lines { is_in_unit(asked, line.goods, line.unit) }
}

// The credit has these goods, and in this unit.
spec fn is_in_unit(asked: Terms, code: Code, unit: Name) -> Bool {
  opaque

  asked.goods_of(code) is some(goods) and same_words(goods.unit, unit)
}

pub spec fn quotes_no_other(credit: Credit, quoted: Name?) -> Bool {
  if quoted is some(number) { same_words(credit.number, number) }
}

pub spec fn says(asked: Name?, said: Name?) -> Bool {
  if asked is some(wanted) { said is some(words) and same_words(wanted, words) }
}

spec fn is_allowed(places: [Name], said: Name) -> Bool {
  places.size == 0 or any place in places { same_words(place, said) }
}

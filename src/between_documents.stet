// Compares a set's documents with one another, and an invoice with its own figures.
import ./discrepancies { Discrepancy, Listing, Paper }
import ./documents { Documents, Invoice, InvoiceLine, Line, PackingList, TransportDocument, totals }
import ./values { Money, Units, same_words }

pub fn discrepancies(set: Documents) -> List<Discrepancy> {
  var found = List<Discrepancy>()
  if set.invoice is some(invoice) {
    found += in_arithmetic(invoice)
    if set.packing_list is some(list) { found += list_against_invoice(list, invoice) }
    if set.transport_document is some(bill) { found += bill_against_invoice(bill, invoice) }
  }

  if set.packing_list is some(list) and set.transport_document is some(bill) {
    found += bill_against_list(bill, list)
  }

  found
}

fn in_arithmetic(invoice: Invoice) -> List<Discrepancy> {
  var listing = Listing { document: :invoice }
  for index, line in invoice.lines {
    if not multiplies_out(line, values.decimal_places(invoice.currency)) {
      (field, expected) = ("lines.{index}.amount", "{line.quantity} x {line.unit_price}")
      listing.add(:wrong_arithmetic, field, expected, "{line.amount}", line.goods)
    }
  }

  total = invoice.lines.sum(line => line.amount) + invoice.charges - invoice.discount
  if total != invoice.total {
    listing.add(:wrong_arithmetic, "total", "{total}", "{invoice.total}")
  }

  listing.items
}

// The exporter may round a line either way, to the currency's smallest coin.
fn multiplies_out(line: InvoiceLine, places: Int) -> Bool {
  quantity = Money.units(line.quantity.units)

  // A product that overflows is more than any amount.
  least = quantity.mul_to_places(line.unit_price, places, :down) else return false
  most = quantity.mul_to_places(line.unit_price, places, :up) else return false
  least <= line.amount <= most
}

fn list_against_invoice(list: PackingList, invoice: Invoice) -> List<Discrepancy> {
  var listing = Listing { document: :packing_list }
  compare(edit listing, "invoice_number", list.invoice_number, :invoice, invoice.number)
  compare_quantities(edit listing, list.lines, :invoice, invoice.goods_lines())
  listing.items
}

fn bill_against_invoice(bill: TransportDocument, invoice: Invoice) -> List<Discrepancy> {
  var listing = Listing { document: :transport_document }
  compare_quantities(edit listing, bill.lines, :invoice, invoice.goods_lines())
  listing.items
}

fn bill_against_list(bill: TransportDocument, list: PackingList) -> List<Discrepancy> {
  var listing = Listing { document: :transport_document }
  (packages, packed) = (bill.packages.map(n => "{n}"), list.packages.map(n => "{n}"))
  (weight, weighed) = (bill.gross_weight_kg.map(n => "{n}"), list.gross_weight_kg.map(n => "{n}"))
  compare(edit listing, "packages", packages, :packing_list, packed)
  compare(edit listing, "gross_weight_kg", weight, :packing_list, weighed)
  compare(edit listing, "marks", bill.marks, :packing_list, list.marks)
  compare_quantities(edit listing, bill.lines, :packing_list, list.lines)
  listing.items
}

// Documents only conflict on what both of them say.
fn compare(edit listing: Listing, field: Str, said: Str?, other: Paper, other_said: Str?) {
  if said is some(found) and other_said is some(expected) and not same_words(expected, found) {
    listing.add(:documents_conflict, field, "{expected} (on the {other.name})", found)
  }
}

// A document that lists any goods has to list them all, though it may split them into other lines.
fn compare_quantities(edit listing: Listing, lines: [Line], other: Paper, other_lines: [Line]) {
  if lines.is_empty() { return }
  (ours, theirs) = (totals(lines), totals(other_lines))
  by_goods = Set.of(theirs.keys() + ours.keys()).keys().group_by(measure => measure.goods)
  for code, measures in by_goods {
    [measure] = measures else continue  // Goods that are given in several units can't be compared.
    (found, expected) = (ours.get(measure) else Units(0), theirs.get(measure) else Units(0))
    if found != expected {
      listing.add(:documents_conflict, "lines", "{expected} (on the {other.name})", "{found}", code)
    }
  }
}

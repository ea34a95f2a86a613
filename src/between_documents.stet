// Compares a set's documents with one another, and an invoice with its own figures.
import ./discrepancies { Basis, Discrepancy, Listing, Paper }
import ./documents { Documents, Invoice, InvoiceLine, Line, PackingList, TransportDocument, totals }
import ./values { Code, Measure, Money, Prose, Units, same_words }

pub fn discrepancies(set: Documents) -> List<Discrepancy> {
  claim result.is_empty() == agree(set)

  var found = List<Discrepancy>()
  if set.invoice is some(invoice) {
    found += in_arithmetic(invoice)
    if set.packing_list is some(list) { found += list_against_invoice(list, invoice) }
    if set.transport_document is some(bill) { found += bill_against_invoice(bill, invoice) }
  }

  if set.packing_list is some(list) and set.transport_document is some(bill) {
    found += bill_against_list(bill, list)
  }

  found
}

fn in_arithmetic(invoice: Invoice) -> List<Discrepancy> {
  claim result.is_empty() == adds_up(invoice)

  var listing = Listing { document: :invoice }
  for index, line in invoice.lines {
    if not multiplies_out(line, values.decimal_places(invoice.currency)) {
      (field, expected) = ("lines.{index}.amount", "{line.quantity} x {line.unit_price}")
      basis = Basis.figures_in(invoice.currency)
      listing.add(:wrong_arithmetic, field, expected, "{line.amount}", line.goods, basis)
    }
  }

  total = invoice.lines.sum(line => line.amount) + invoice.charges - invoice.discount
  if total != invoice.total {
    basis = Basis.figures_in(invoice.currency)
    listing.add(:wrong_arithmetic, "total", "{total}", "{invoice.total}", basis: basis)
  }

  listing.items
}

// The exporter may round a line either way, to the currency's smallest coin.
fn multiplies_out(line: InvoiceLine, places: Int) -> Bool {
  proved require 0 <= places <= 3
  claim result == is_rounded_product(line, places)

  quantity = Money.units(line.quantity.units)

  // A product that overflows is more than any amount.
  least = quantity.mul_to_places(line.unit_price, places, :down) else return false
  most = quantity.mul_to_places(line.unit_price, places, :up) else return false
  least <= line.amount <= most
}

fn list_against_invoice(list: PackingList, invoice: Invoice) -> List<Discrepancy> {
  var listing = Listing { document: :packing_list }
  compare(edit listing, "invoice_number", list.invoice_number, :invoice, invoice.number)
  compare_quantities(edit listing, list.lines, :invoice, invoice.goods_lines())
  listing.items
}

fn bill_against_invoice(bill: TransportDocument, invoice: Invoice) -> List<Discrepancy> {
  var listing = Listing { document: :transport_document }
  compare_quantities(edit listing, bill.lines, :invoice, invoice.goods_lines())
  listing.items
}

fn bill_against_list(bill: TransportDocument, list: PackingList) -> List<Discrepancy> {
  var listing = Listing { document: :transport_document }
  if bill.packages is some(found) and list.packages is some(packed) and found != packed {
    add_conflict(edit listing, "packages", "{found}", :packing_list, "{packed}")
  }

  if bill.gross_weight_kg is some(found)
      and list.gross_weight_kg is some(weight)
      and found != weight {
    add_conflict(edit listing, "gross_weight_kg", "{found}", :packing_list, "{weight}")
  }

  compare(edit listing, "marks", bill.marks, :packing_list, list.marks)
  compare_quantities(edit listing, bill.lines, :packing_list, list.lines)
  listing.items
}

// Documents only conflict on what both of them say.
pub fn compare(edit listing: Listing, field: Str, said: Str?, other: Paper, other_said: Str?) {
  if said is some(found) and other_said is some(expected) and not same_words(expected, found) {
    add_conflict(edit listing, field, found, other, expected)
  }
}

fn add_conflict(
  edit listing: Listing,
  field: Str,
  found: Str,
  other: Paper,
  expected: Str,
  measure: Measure? = none,
) {
  claim not listing.items.is_empty()

  on_other = "{expected} (on the {other.name})"
  basis: Basis = if measure is some(of) { :figures_in(of.unit) } else { :words_alone }
  listing.add(:documents_conflict, field, on_other, found, measure?.goods, basis)
}

// A document that lists any goods has to list them all, though it may split them into other lines.
pub fn compare_quantities(edit listing: Listing, lines: [Line], other: Paper, other_lines: [Line]) {
  claim listing.items.is_empty()
    == ((old listing).items.is_empty() and have_same_quantities(lines, other_lines))

  if lines.is_empty() { return }
  (ours, theirs) = (totals(lines), totals(other_lines))
  measures = Set.of(theirs.keys() + ours.keys()).keys()
  comparable = in_one_unit(measures)

  // These steps go from measures back to lines: a comparable measure is that of a line whose goods
  // are all in one unit, and its total is then the total of those goods.
  spec both = lines + other_lines
  prove every measure: Measure {
    measures.has(measure) == (ours.has(measure) or theirs.has(measure))
  }

  prove every line in both {
    Measure(line.goods, line.unit) returns _ and measures.has(Measure(line.goods, line.unit))
  }

  prove every measure in measures {
    any line in both { Measure(line.goods, line.unit) == measure }
  }

  prove every line in both {
    comparable.has(Measure(line.goods, line.unit)) == is_in_one_unit(both, line)
  } by {
    one_measure_is_one_unit(both, measures, line)
  }

  prove every line in both {
    if is_in_one_unit(both, line) {
      (ours.get(Measure(line.goods, line.unit)) else 0) == sum_of_lines(lines, line.goods)
        and (theirs.get(Measure(line.goods, line.unit)) else 0)
          == sum_of_lines(other_lines, line.goods)
    }
  } by {
    one_unit_is_the_total(lines, line)
    one_unit_is_the_total(other_lines, line)
  }

  for at, measure in comparable {
    invariant listing.items.is_empty()
      == ((old listing).items.is_empty()
        and every done in comparable[..at] { (ours.get(done) else 0) == (theirs.get(done) else 0) })

    (found, expected) = (ours.get(measure) else Units(0), theirs.get(measure) else Units(0))
    if found != expected {
      add_conflict(edit listing, "lines", "{found}", other, "{expected}", measure)
    }
  }
}

// Goods that are given in several units can't be compared, so this leaves them out.
fn in_one_unit(measures: [Measure]) -> List<Measure> {
  proved require measures.all_distinct(measure => measure)
  claim every measure in result { measures.has(measure) }
  claim every measure in measures {
    result.has(measure)
      == every other in measures { other.goods != measure.goods or other == measure }
  }

  by_goods = measures.group_by(measure => measure.goods)
  prove every measure in measures {
    (by_goods[measure.goods].size == 1)
      == every other in measures { other.goods != measure.goods or other == measure }
  } by {
    spec group = by_goods[measure.goods]
    prove if group.size > 1 {
      group[0] != group[1] and measures.has(group[0]) and measures.has(group[1])
    }
  }

  measures.filter(measure => by_goods[measure.goods].size == 1)
}

// ## What it is for documents to agree, for claims

pub spec fn agree(set: Documents) -> Bool {
  (if set.invoice is some(invoice) { adds_up(invoice) })
    and (if set.invoice is some(invoice) and set.packing_list is some(list) {
      are_alike(list.invoice_number, invoice.number)
        and have_same_quantities(list.lines, invoice.goods_lines())
    })
    and (if set.invoice is some(invoice) and set.transport_document is some(bill) {
      have_same_quantities(bill.lines, invoice.goods_lines())
    })
    and (if set.packing_list is some(list) and set.transport_document is some(bill) {
      (bill.packages is none or list.packages is none or bill.packages == list.packages)
        and (bill.gross_weight_kg is none
          or list.gross_weight_kg is none
          or bill.gross_weight_kg == list.gross_weight_kg)
        and are_alike(bill.marks, list.marks)
        and have_same_quantities(bill.lines, list.lines)
    })
}

spec fn adds_up(invoice: Invoice) -> Bool {
  invoice.total + invoice.discount == invoice.lines.sum(line => line.amount) + invoice.charges
    and every line in invoice.lines {
      is_rounded_product(line, values.decimal_places(invoice.currency))
    }
}

// The product and the coin are in billionths.
spec fn is_rounded_product(line: InvoiceLine, places: Int) -> Bool {
  product = line.quantity.units * line.unit_price.units
  coin = match places {
    0 => 1_000_000_000
    1 => 100_000_000
    2 => 10_000_000
    else => 1_000_000
  }

  product.floor_div(coin) * coin <= line.amount.units * 1_000_000 <= product.ceil_div(coin) * coin
}

pub spec fn are_alike(said: Str?, other_said: Str?) -> Bool {
  if said is some(words) and other_said is some(other_words) { same_words(other_words, words) }
}

// For each of the goods that the two documents give in just one unit, they give the same total.
pub spec fn have_same_quantities(lines: [Line], other_lines: [Line]) -> Bool {
  both = lines + other_lines
  lines.size == 0 or every line in both {
    if is_in_one_unit(both, line) {
      sum_of_lines(lines, line.goods) == sum_of_lines(other_lines, line.goods)
    }
  }
}

spec fn is_in_one_unit(lines: [Line], line: Line) -> Bool {
  every other in lines {
    other.goods != line.goods or same_words(other.unit, line.unit)
  }
}

// How much the lines give of the goods, whatever their units are.
spec fn sum_of_lines(lines: [Line], code: Code) -> Units {
  lines.sum(line => if line.goods == code { line.quantity } else { 0 })
}

proof fn one_unit_is_the_total(lines: [Line], line: Line) {
  require Measure(line.goods, line.unit) returns _
  require every each in lines { Measure(each.goods, each.unit) returns _ }
  claim if is_in_one_unit(lines, line) {
    sum_of_lines(lines, line.goods)
      == lines.sum(each => if Measure(each.goods, each.unit) == Measure(line.goods, line.unit) {
        each.quantity
      } else {
        0
      })
  }
}

proof fn one_measure_is_one_unit(lines: [Line], measures: [Measure], line: Line) {
  require Measure(line.goods, line.unit) returns _
  require every each in lines {
    Measure(each.goods, each.unit) returns _ and measures.has(Measure(each.goods, each.unit))
  }

  require every measure in measures {
    any each in lines { Measure(each.goods, each.unit) == measure }
  }

  claim is_in_one_unit(lines, line) == every other in measures {
    other.goods != line.goods or other == Measure(line.goods, line.unit)
  }
}

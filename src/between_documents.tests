import ./samples {
  DrawnLine, DrawnLines, mistyped, outline, tea_bill, tea_documents, tea_invoice, tea_packing_list,
}
import ./values { Amount, Code, Currency, Quantity, UnitPrice }

fn line(take goods: Code, quantity: Quantity) -> Line { Line { goods, quantity, unit: "KG" } }

test "each conflict and wrong figure is found" {
  (from, to, wanted) = each(
    (`"INV-1"`, `"INV-2"`, "documents_conflict packing_list invoice_number"),
    (`"packages":20`, `"packages":21`, "documents_conflict transport_document packages"),
    ("450.000", "450.001", "documents_conflict transport_document gross_weight_kg"),
    ("HANSA 1-20", "HANSA 1-21", "documents_conflict transport_document marks"),
    ("10.000000", "10.0001", "wrong_arithmetic invoice lines.0.amount TEA"),
    (`"total":4000.000`, `"total":3999.99`, "wrong_arithmetic invoice total"),
    (`"charges":0.000`, `"charges":1`, "wrong_arithmetic invoice total"),
  )
  expect outline(discrepancies(mistyped(from, to))) == [wanted]
}

test "documents that agree, or are silent, don't conflict" {
  list = PackingList {
    ..tea_packing_list(),
    lines: [line("TEA", 150), line("TEA", 250)],
    marks: none,
  }

  invoice = Invoice { ..tea_invoice(), charges: 300, discount: 100, total: 4_200 }
  expect discrepancies(Documents { ..tea_documents(), invoice, packing_list: list }).is_empty()
}

test "quantities are compared between each pair of documents, for goods on either" {
  list = PackingList { ..tea_packing_list(), lines: [line("PEPPER", 400)] }
  bill = TransportDocument { ..tea_bill(), lines: [line("TEA", 399), line("PEPPER", 400)] }
  found =
    discrepancies(Documents { ..tea_documents(), packing_list: list, transport_document: bill })
  expect found.map(each => "{each.goods else "?"} {each.found}, not {each.expected}") == [
    "TEA 0.000, not 400.000 (on the invoice)",
    "PEPPER 400.000, not 0.000 (on the invoice)",
    "TEA 399.000, not 400.000 (on the invoice)",
    "PEPPER 400.000, not 0.000 (on the invoice)",
    "TEA 399.000, not 0.000 (on the packing_list)",
  ]
}

// Returns the conflicts that two documents should have, without looking at how a unit is spelled.
fn conflicts(paper: Str, ours: [DrawnLine], other: Str, theirs: [DrawnLine]) -> List<Text> {
  if ours.is_empty() or theirs.is_empty() { return [] }
  [(true, "TEA"), (false, "PEPPER")].filter_map(((is_tea, code)) => {
    (a, b) =
      (ours.filter(each => each.is_tea == is_tea), theirs.filter(each => each.is_tea == is_tea))
    (found, expected) = (a.sum(each => Int(each.quantity)), b.sum(each => Int(each.quantity)))
    both = a + b
    if found == expected or both.any(each => each.spelling.unit != both[0].spelling.unit) {
      return none
    }

    "{paper} {code} {found}.000, not {expected}.000 (on the {other})"
  })
}

test "quantities are compared just when both documents' lines for the goods are in one unit" (
  invoiced: DrawnLines,
  packed: DrawnLines,
  carried: DrawnLines,
) {
  lines = [invoiced, packed, carried].map(drawn => drawn.map(each => each.line()))
  found = discrepancies(samples.with_lines(lines[0], lines[1], lines[2]))
    .filter(each => each.kind == :documents_conflict)
    .map(
      each => "{each.document?.name else "?"} {each.goods else "?"} {each.found}, not {each.expected}"
    )
  wanted = conflicts("packing_list", packed, "invoice", invoiced)
    + conflicts("transport_document", carried, "invoice", invoiced)
    + conflicts("transport_document", carried, "packing_list", packed)
  expect found.sorted() == wanted.sorted()
}

fn is_right(take currency: Currency, quantity: Quantity, price: UnitPrice, amount: Amount) -> Bool {
  only = InvoiceLine { ..tea_invoice().lines[0], quantity, unit_price: price, amount }
  in_arithmetic(Invoice { ..tea_invoice(), currency, lines: [only], total: amount }).is_empty()
}

test "a line may be rounded to the currency's smallest coin, and no further" {
  expect is_right("USD", 3, 3.3335, 10) and is_right("USD", 3, 3.3335, 10.01)
  expect not is_right("USD", 3, 3.3335, 9.99) and not is_right("USD", 3, 3.3335, 10.02)
  expect is_right("JPY", 3, 3.3335, 11) and not is_right("KWD", 3, 3.3335, 10.002)
  expect not is_right("USD", 9_999_999_999, 999_999_999_999, 1)
}

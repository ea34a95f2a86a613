import ./balances
import ./deadlines
import ./documents { Certificate, InsuranceDocument, Line }
import ./limits
import ./samples { DrawnLine, DrawnLines, Few, Spelling, on, tea_terms }
import ./schedule
import ./terms { Terms }
import ./values { Amount }

data DrawnCredit { tea: Spelling, pepper: Spelling, has_instalments: Bool, allows_partial: Bool }

data DrawnSet {
  invoiced: DrawnLines,
  packed: DrawnLines,
  carried: DrawnLines,
  is_in_march: Bool,
  is_presented: Bool,
}

type DrawnSets = List<DrawnSet> where it.size <= 4

// It asks for four units of each of the goods, and two in each window if it has instalments.
fn DrawnCredit.terms(self) -> Terms {
  var asked = Terms { ..samples.instalment_terms(), allows_partial_shipments: @allows_partial }
  asked.goods = [
    Goods { ..tea_terms().goods[0], unit: @tea.written, quantity: 4 },
    Goods { ..tea_terms().goods[1], unit: @pepper.written, quantity: 4 },
  ]

  for edit window in asked.windows {
    window.instalment = if @has_instalments {
      Map.of_pairs([("TEA", 2), ("PEPPER", 2)])
    } else {
      Map()
    }
  }

  asked
}

// Returns the line in the credit's own spelling, and with a quantity of 0 if it's in another unit.
fn DrawnCredit.counted(self, drawn: DrawnLine) -> Line {
  spelling = if drawn.is_tea { @tea } else { @pepper }
  quantity = if drawn.spelling.unit == spelling.unit { drawn.quantity } else { 0 }
  DrawnLine { ..drawn, quantity, spelling }.line()
}

fn shipments_of(sets: [DrawnSet], line: fn(DrawnLine) -> Line) -> List<Shipment> {
  List.filled_by(sets.size, id => {
    set = sets[id]
    shipped = if set.is_in_march { "03-01" } else { "02-25" }
    documents = samples.with_lines(
      set.invoiced.map(line),
      set.packed.map(line),
      set.carried.map(line),
      shipped,
    )
    presented_on = if set.is_presented { some(on(shipped)) } else { none }
    Shipment { id, reference: "S{id}", documents, presented_on }
  })
}

// The invoices of the sets at these positions are in yen.
fn in_yen(take all: List<Shipment>, positions: [Few], total: Amount) -> List<Shipment> {
  for edit each in all {
    if positions.any(at => at == each.id) and edit each.documents.invoice is some(invoice) {
      invoice.currency = "JPY"
      invoice.total = total
    }
  }

  all
}

test "how much an invoice in another currency is for changes no limit, balance or deadline" (
  credit: DrawnCredit,
  sets: DrawnSets,
  positions: List<Few>,
) {
  asked = credit.terms()
  all = shipments_of(sets, drawn => drawn.line())
  (small, large) = (in_yen(all, positions, 1), in_yen(all, positions, 1_000_000))
  for at in 0..sets.size {
    expect limits.discrepancies(asked, "USD", small, small[at])
      == limits.discrepancies(asked, "USD", large, large[at])
    expect schedule.discrepancies(asked, "USD", small, small[at])
      == schedule.discrepancies(asked, "USD", large, large[at])
  }

  today = on("02-26")
  expect balances.balance(asked, "USD", small, today)
    == balances.balance(asked, "USD", large, today)
  expect deadlines.deadlines(asked, "USD", small, today)
    == deadlines.deadlines(asked, "USD", large, today)
}

test "a line in another unit adds nothing to any total, instalment, balance or deadline" (
  credit: DrawnCredit,
  sets: DrawnSets,
) {
  asked = credit.terms()
  typed = shipments_of(sets, drawn => drawn.line())
  counted = shipments_of(sets, drawn => credit.counted(drawn))
  for at in 0..sets.size {
    expect limits.discrepancies(asked, "USD", typed, typed[at])
      == limits.discrepancies(asked, "USD", counted, counted[at])
    expect schedule.discrepancies(asked, "USD", typed, typed[at])
      == schedule.discrepancies(asked, "USD", counted, counted[at])
  }

  for today in [on("02-26"), on("03-02")] {
    expect balances.balance(asked, "USD", typed, today)
      == balances.balance(asked, "USD", counted, today)
    expect deadlines.deadlines(asked, "USD", typed, today)
      == deadlines.deadlines(asked, "USD", counted, today)
  }
}

test "insurance and certificates change no limit, balance or deadline, required or not" (
  credit: DrawnCredit,
  sets: DrawnSets,
  cover: InsuranceDocument,
  certified: DrawnLines,
  is_required: Bool,
) {
  (asked, cif) = (credit.terms(), samples.cif_terms())
  asking = if is_required {
    Terms { ..asked, insurance: cif.insurance, certificates: cif.certificates }
  } else {
    asked
  }

  bare = shipments_of(sets, drawn => drawn.line())
  var full = copy bare
  for edit each in full {
    each.documents.insurance = InsuranceDocument { ..copy cover, currency: "USD" }
    each.documents.certificates["ORIGIN"] = Certificate {
      ..samples.origin(),
      lines: certified.map(drawn => drawn.line()),
    }
  }

  for at in 0..sets.size {
    expect limits.discrepancies(asking, "USD", full, full[at])
      == limits.discrepancies(asked, "USD", bare, bare[at])
    expect schedule.discrepancies(asking, "USD", full, full[at])
      == schedule.discrepancies(asked, "USD", bare, bare[at])
  }

  for today in [on("02-26"), on("03-02")] {
    expect balances.balance(asking, "USD", full, today)
      == balances.balance(asked, "USD", bare, today)
    expect deadlines.deadlines(asking, "USD", full, today)
      == deadlines.deadlines(asked, "USD", bare, today)
  }
}

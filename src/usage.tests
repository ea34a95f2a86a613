import ./balances
import ./deadlines
import ./documents { Line }
import ./limits
import ./samples { DrawnLine, DrawnLines, Spelling, on, tea_terms }
import ./schedule
import ./terms { Terms }

data DrawnCredit { tea: Spelling, pepper: Spelling, has_instalments: Bool, allows_partial: Bool }

data DrawnSet {
  invoiced: DrawnLines,
  packed: DrawnLines,
  carried: DrawnLines,
  is_in_march: Bool,
  is_presented: Bool,
}

type DrawnSets = List<DrawnSet> where it.size <= 4

// It asks for four units of each of the goods, and two in each window if it has instalments.
fn DrawnCredit.terms(self) -> Terms {
  var asked = Terms { ..samples.instalment_terms(), allows_partial_shipments: @allows_partial }
  asked.goods = [
    Goods { ..tea_terms().goods[0], unit: @tea.written, quantity: 4 },
    Goods { ..tea_terms().goods[1], unit: @pepper.written, quantity: 4 },
  ]

  for edit window in asked.windows {
    window.instalment = if @has_instalments {
      Map.of_pairs([("TEA", 2), ("PEPPER", 2)])
    } else {
      Map()
    }
  }

  asked
}

// Returns the line in the credit's own spelling, and with a quantity of 0 if it's in another unit.
fn DrawnCredit.counted(self, drawn: DrawnLine) -> Line {
  spelling = if drawn.is_tea { @tea } else { @pepper }
  quantity = if drawn.spelling.unit == spelling.unit { drawn.quantity } else { 0 }
  DrawnLine { ..drawn, quantity, spelling }.line()
}

fn shipments_of(sets: [DrawnSet], line: fn(DrawnLine) -> Line) -> List<Shipment> {
  List.filled_by(sets.size, id => {
    set = sets[id]
    shipped = if set.is_in_march { "03-01" } else { "02-25" }
    documents = samples.with_lines(
      set.invoiced.map(line),
      set.packed.map(line),
      set.carried.map(line),
      shipped,
    )
    presented_on = if set.is_presented { some(on(shipped)) } else { none }
    Shipment { id, reference: "S{id}", documents, presented_on }
  })
}

test "a line in another unit adds nothing to any total, instalment, balance or deadline" (
  credit: DrawnCredit,
  sets: DrawnSets,
) {
  asked = credit.terms()
  typed = shipments_of(sets, drawn => drawn.line())
  counted = shipments_of(sets, drawn => credit.counted(drawn))
  for at in 0..sets.size {
    expect limits.discrepancies(asked, typed, typed[at])
      == limits.discrepancies(asked, counted, counted[at])
    expect schedule.discrepancies(asked, typed, typed[at])
      == schedule.discrepancies(asked, counted, counted[at])
  }

  for today in [on("02-26"), on("03-02")] {
    expect balances.balance(asked, typed, today) == balances.balance(asked, counted, today)
    expect deadlines.deadlines(asked, typed, today) == deadlines.deadlines(asked, counted, today)
  }
}

// How much of a credit some shipments use up.
import ./documents { Documents, Line, counts_for, listed, totals }
import ./shipments { Shipment }
import ./terms { Goods, Window }
import ./values { Code, Money, Units }

pub data Usage { value: Money = 0, quantities: Map<Code, Units> = Map() }

pub fn Usage.quantity(self, code: Code) -> Units { @quantities.get(code) else 0 }

pub fn Usage.is_empty(self) -> Bool {
  @value == 0 and @quantities.all((_, quantity) => quantity == 0)
}

// If a set's documents disagree, the largest quantity counts.
pub fn of_set(set: Documents) -> Usage {
  claim result.value == value_in(set)
  claim every goods: Goods { result.quantity(goods.code) == quantity_in(set, goods) }

  var used = Usage {}
  if set.invoice is some(invoice) {
    used = Usage { value: invoice.total, quantities: totals(invoice.goods_lines()) }
  }

  if set.packing_list is some(list) { used.raise_to(list.lines) }
  if set.transport_document is some(bill) { used.raise_to(bill.lines) }
  used
}

fn Usage.raise_to(edit self, lines: [Line]) {
  claim @value == old @value
  claim every goods: Goods {
    if (old self).quantity(goods.code) >= 0 {
      @quantity(goods.code) == max((old self).quantity(goods.code), listed(lines, goods))
    }
  }

  for code, quantity in totals(lines) { @quantities[code] = max(@quantity(code), quantity) }
}

pub fn of_all(shipments: [Shipment]) -> Usage {
  claim result.value == shipments.sum(each => value_in(each.documents))
  claim every goods: Goods {
    result.quantity(goods.code) == shipments.sum(each => quantity_in(each.documents, goods))
  }

  var used = Usage {}
  for shipment in shipments { used.add(of_set(shipment.documents)) }
  used
}

pub fn in_window(shipments: [Shipment], window: Window) -> Usage {
  of_all(shipments.filter(each => each.documents.shipped_on() is some(day) and window.has(day)))
}

fn Usage.add(edit self, more: Usage) {
  claim @value == old @value + more.value
  claim every code: Code {
    @quantity(code) == (old self).quantity(code) + more.quantity(code)
  }

  @value += more.value
  for code, quantity in more.quantities { @quantities[code] = @quantity(code) + quantity }
}

// ## The same figures, straight from the documents, for claims

pub spec fn value_in(set: Documents) -> Money { set.invoice?.total else 0 }

pub spec fn quantity_in(set: Documents, goods: Goods) -> Units {
  invoiced = match set.invoice {
    some(invoice) => invoice.lines.sum(line => {
      if counts_for(goods, line.goods, line.unit) { line.quantity } else { 0 }
    })
    none => 0
  }

  packed = if set.packing_list is some(list) { listed(list.lines, goods) } else { 0 }
  carried = if set.transport_document is some(bill) { listed(bill.lines, goods) } else { 0 }
  max(invoiced, max(packed, carried))
}

// How much of a credit some shipments use up.
import ./documents { Documents, counts_for, listed, totals }
import ./shipments { Shipment }
import ./terms { Goods, Terms, Window, is_in }
import ./values { Measure, Money, Units }

pub data Usage { value: Money = 0, quantities: Map<Measure, Units> = Map() }

pub fn Usage.quantity(self, measure: Measure) -> Units { @quantities.get(measure) else 0 }

// The credit's goods in another unit count for nothing, but goods that it doesn't name are still
// a shipment.
pub fn Usage.is_empty(self, asked: Terms) -> Bool {
  claim if result and asked.is_unambiguous() {
    @value == 0 and every goods in asked.goods {
      if goods.measure() returns measure { @quantity(measure) == 0 }
    }
  }

  @value == 0 and @quantities.all((measure, quantity) => {
    quantity == 0 or (asked.goods_of(measure.goods) is some(goods) and goods.measure() != measure)
  })
}

// If a set's documents disagree, the largest quantity in each unit counts.
pub fn of_set(set: Documents) -> Usage {
  claim result.value == value_in(set)
  claim every goods: Goods { result.quantity(goods.measure()) == quantity_in(set, goods) }

  var used = Usage {}
  if set.invoice is some(invoice) {
    used = Usage { value: invoice.total, quantities: totals(invoice.goods_lines()) }
  }

  if set.packing_list is some(list) { used.raise_to(totals(list.lines)) }
  if set.transport_document is some(bill) { used.raise_to(totals(bill.lines)) }
  used
}

fn Usage.raise_to(edit self, sums: Map<Measure, Units>) {
  claim @value == old @value
  claim every measure: Measure {
    if (old self).quantity(measure) >= 0 {
      @quantity(measure) == max((old self).quantity(measure), sums.get(measure) else 0)
    }
  }

  for measure, quantity in sums { @quantities[measure] = max(@quantity(measure), quantity) }
}

pub fn of_all(shipments: [Shipment]) -> Usage {
  claim result.value == shipments.sum(each => value_in(each.documents))
  claim every goods: Goods {
    result.quantity(goods.measure()) == shipments.sum(each => quantity_in(each.documents, goods))
  }

  var used = Usage {}
  for shipment in shipments { used.add(of_set(shipment.documents)) }
  used
}

pub fn in_window(shipments: [Shipment], window: Window) -> Usage {
  claim result.value == shipped_in(window, shipments).sum(each => value_in(each.documents))
  claim every goods: Goods {
    result.quantity(goods.measure()) == total_of(shipped_in(window, shipments), goods)
  }

  of_all(shipments.filter(each => each.documents.shipped_on() is some(day) and window.has(day)))
}

fn Usage.add(edit self, more: Usage) {
  claim @value == old @value + more.value
  claim every measure: Measure {
    @quantity(measure) == (old self).quantity(measure) + more.quantity(measure)
  }

  @value += more.value
  for measure, quantity in more.quantities { @quantities[measure] = @quantity(measure) + quantity }
}

// ## The same figures, straight from the documents, for claims

pub spec fn value_in(set: Documents) -> Money { set.invoice?.total else 0 }

pub spec fn quantity_in(set: Documents, goods: Goods) -> Units {
  opaque

  claim result >= 0

  invoiced = match set.invoice {
    some(invoice) => invoice.lines.sum(line => {
      if counts_for(goods, line.goods, line.unit) { line.quantity } else { 0 }
    })
    none => 0
  }

  packed = if set.packing_list is some(list) { listed(list.lines, goods) } else { 0 }
  carried = if set.transport_document is some(bill) { listed(bill.lines, goods) } else { 0 }
  max(invoiced, max(packed, carried))
}

pub spec fn total_of(shipments: [Shipment], goods: Goods) -> Units {
  shipments.sum(each => quantity_in(each.documents, goods))
}

pub spec fn shipped_in(window: Window, shipments: [Shipment]) -> [Shipment] {
  shipments.filter(
    each => each.documents.transport_document is some(bill) and is_in(window, bill.shipped_on)
  )
}

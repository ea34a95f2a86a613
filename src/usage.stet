// How much of a credit some shipments use up.
import ./documents { Documents, counts_for, listed, totals }
import ./shipments { Shipment }
import ./terms { Goods, Terms, Window, is_in }
import ./values { Currency, Measure, Money, Units }

// No figure can be read without naming its currency or its unit.
pub data Usage { amounts: Map<Currency, Money> = Map(), quantities: Map<Measure, Units> = Map() }

pub fn Usage.value(self, currency: Currency) -> Money { @amounts.get(currency) else 0 }

pub fn Usage.quantity(self, measure: Measure) -> Units { @quantities.get(measure) else 0 }

// The credit's goods in another unit count for nothing, but goods that it doesn't name are still
// a shipment.
pub fn Usage.is_empty(self, asked: Terms) -> Bool {
  claim if result {
    every currency: Currency { @value(currency) == 0 }
  }

  claim if result and asked.is_unambiguous() {
    every goods in asked.goods {
      if goods.measure() returns measure { @quantity(measure) == 0 }
    }
  }

  @amounts.all((_, amount) => amount == 0) and @quantities.all((measure, quantity) => {
    quantity == 0 or (asked.goods_of(measure.goods) is some(goods) and goods.measure() != measure)
  })
}

// If a set's documents disagree, the largest quantity in each unit counts.
pub fn of_set(set: Documents) -> Usage {
  claim every currency: Currency { result.value(currency) == value_in(set, currency) }
  claim every goods: Goods { result.quantity(goods.measure()) == quantity_in(set, goods) }

  var used = Usage {}
  if set.invoice is some(invoice) {
    used.amounts[invoice.currency] = invoice.total
    used.quantities = totals(invoice.goods_lines())
  }

  if set.packing_list is some(list) { used.raise_to(totals(list.lines)) }
  if set.transport_document is some(bill) { used.raise_to(totals(bill.lines)) }
  used
}

pub proof fn insurance_and_certificates_use_nothing(set: Documents, other: Documents) {
  require identical(other, Documents {
    ..set,
    insurance: other.insurance,
    certificates: other.certificates,
  })

  claim identical(of_set(set), of_set(other))
}

fn Usage.raise_to(edit self, sums: Map<Measure, Units>) {
  claim identical(@amounts, old @amounts)
  claim every measure: Measure {
    if (old self).quantity(measure) >= 0 {
      @quantity(measure) == max((old self).quantity(measure), sums.get(measure) else 0)
    }
  }

  for measure, quantity in sums { @quantities[measure] = max(@quantity(measure), quantity) }
}

pub fn of_all(shipments: [Shipment]) -> Usage {
  claim every currency: Currency { result.value(currency) == total_value(shipments, currency) }

  claim every goods: Goods {
    result.quantity(goods.measure()) == total_quantity(shipments, goods)
  }

  var used = Usage {}
  for shipment in shipments { used.add(of_set(shipment.documents)) }
  used
}

pub fn in_window(shipments: [Shipment], window: Window) -> Usage {
  claim every currency: Currency {
    result.value(currency) == total_value(shipped_in(window, shipments), currency)
  }

  claim every goods: Goods {
    result.quantity(goods.measure()) == total_quantity(shipped_in(window, shipments), goods)
  }

  of_all(shipments.filter(each => each.documents.shipped_on() is some(day) and window.has(day)))
}

fn Usage.add(edit self, more: Usage) {
  claim every currency: Currency {
    @value(currency) == (old self).value(currency) + more.value(currency)
  }

  claim every measure: Measure {
    @quantity(measure) == (old self).quantity(measure) + more.quantity(measure)
  }

  for currency, amount in more.amounts { @amounts[currency] = @value(currency) + amount }
  for measure, quantity in more.quantities { @quantities[measure] = @quantity(measure) + quantity }
}

// ## The same figures, straight from the documents, for claims

pub spec fn value_in(set: Documents, currency: Currency) -> Money {
  if set.invoice is some(invoice) and invoice.currency == currency { invoice.total } else { 0 }
}

pub spec fn quantity_in(set: Documents, goods: Goods) -> Units {
  opaque

  claim result >= 0

  invoiced = match set.invoice {
    some(invoice) => invoice.lines.sum(line => {
      if counts_for(goods, line.goods, line.unit) { line.quantity } else { 0 }
    })
    none => 0
  }

  packed = if set.packing_list is some(list) { listed(list.lines, goods) } else { 0 }
  carried = if set.transport_document is some(bill) { listed(bill.lines, goods) } else { 0 }
  max(invoiced, max(packed, carried))
}

pub spec fn total_value(shipments: [Shipment], currency: Currency) -> Money {
  shipments.sum(each => value_in(each.documents, currency))
}

pub spec fn total_quantity(shipments: [Shipment], goods: Goods) -> Units {
  shipments.sum(each => quantity_in(each.documents, goods))
}

pub spec fn shipped_in(window: Window, shipments: [Shipment]) -> [Shipment] {
  shipments.filter(
    each => each.documents.transport_document is some(bill) and is_in(window, bill.shipped_on)
  )
}

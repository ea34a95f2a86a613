// Checks how the goods are split into shipments: by instalments, and where the credit allows no
// partial shipments.
import time { Date }
import ./discrepancies { Discrepancy, Kind }
import ./documents { Documents }
import ./limits { counted_before }
import ./shipments { Shipment }
import ./terms { Goods, Terms, Window, is_in, is_nearest }
import ./usage { Usage, quantity_in, shipped_in, total_quantity, total_value, value_in }
import ./values { Currency, Quantity }

pub fn discrepancies(
  asked: Terms,
  currency: Currency,
  all: [Shipment],
  shipment: Shipment,
) -> List<Discrepancy> {
  proved require asked.is_unambiguous()
  claim if result.is_empty() { keeps_to_instalments(asked, all, shipment) }
  claim if result.is_empty() and not asked.allows_partial_shipments {
    is_whole(asked, currency, all, shipment)
  }

  claim if asked.allows_partial_shipments and keeps_to_instalments(asked, all, shipment) {
    result.is_empty()
  }

  claim lists_wrong_sizes(asked, shipment.documents, result)

  ahead = all.filter(other => other.is_ahead_of(shipment))
  own = usage.of_set(shipment.documents)
  if not asked.has_instalments() {
    if asked.allows_partial_shipments { return [] }
    return if_partial(asked, usage.of_all(ahead), own, goods => goods.quantity)
      + if_under_value(asked, currency, own)
  }

  // Without a date, the set has a discrepancy already, and belongs to no instalment.
  shipped_on = shipment.documents.shipped_on() else return []
  var found = missed_instalments(asked, all, shipped_on)

  // A set that's outside every window is measured by itself, since it's no part of an instalment.
  window = asked.window_nearest(shipped_on)
  earlier = if window.has(shipped_on) { usage.in_window(ahead, window) } else { Usage {} }
  prove every goods in asked.goods {
    if goods.measure() returns measure { earlier.quantity(measure) >= 0 }
  }

  found += if_over_instalment(asked, window, earlier, own)
  prove every goods in asked.goods {
    goods.tolerance.is_within(quantity_in(shipment.documents, goods).units, due_in(window, goods))
      or lists(found, :over_instalment, goods)
  }

  if not asked.allows_partial_shipments {
    found += if_partial(asked, earlier, own, goods => window.due(goods.code))
  }

  found
}

// One shipment has to carry all that's due, whether that's the whole credit or one instalment.
fn if_partial(
  asked: Terms,
  earlier: Usage,
  own: Usage,
  due: fn(Goods) -> Quantity,
) -> List<Discrepancy> {
  proved require asked.is_unambiguous()
  claim every goods in asked.goods { goods.measure() returns _ }
  claim if result.is_empty() {
    every currency: Currency { earlier.value(currency) == 0 }
  }

  claim if result.is_empty() {
    every goods in asked.goods {
      earlier.quantity(goods.measure()) == 0
        and goods.tolerance.is_enough(own.quantity(goods.measure()).units, due(goods).units)
    }
  }

  claim every goods in asked.goods {
    goods.tolerance.is_enough(own.quantity(goods.measure()).units, due(goods).units)
      or lists(result, :short_shipment, goods)
  }

  var found = List<Discrepancy>()
  if not earlier.is_empty(asked) {
    found.push(Discrepancy { kind: :partial_shipment, expected: "one shipment", found: "another" })
  }

  for goods in asked.goods {
    (least, quantity) = (goods.tolerance.least(due(goods)), own.quantity(goods.measure()))
    if quantity < least {
      found.push(Discrepancy {
        kind: :short_shipment,
        goods: goods.code,
        expected: "at least {least}",
        found: "{quantity}",
        basis: :figures_in(goods.unit),
      })
    }
  }

  found
}

fn if_under_value(asked: Terms, currency: Currency, own: Usage) -> List<Discrepancy> {
  (least, value) = (asked.amount_tolerance.least(asked.amount), own.value(currency))
  if value >= least { return [] }
  [
    Discrepancy {
      kind: :under_value,
      expected: "at least {least}",
      found: "{value}",
      basis: :figures_in(currency),
    },
  ]
}

fn if_over_instalment(
  asked: Terms,
  window: Window,
  earlier: Usage,
  own: Usage,
) -> List<Discrepancy> {
  claim every goods in asked.goods { goods.measure() returns _ }
  claim result.is_empty() == every goods in asked.goods {
    own.quantity(goods.measure()) == 0
      or goods.tolerance.is_within(
        earlier.quantity(goods.measure()).units + own.quantity(goods.measure()).units,
        window.due(goods.code).units,
      )
  }

  claim every goods in asked.goods {
    earlier.quantity(goods.measure()) < 0
      or goods.tolerance.is_within(own.quantity(goods.measure()).units, due_in(window, goods))
      or lists(result, :over_instalment, goods)
  }

  asked.goods.filter_map(goods => {
    most = goods.tolerance.most(window.due(goods.code))
    measure = goods.measure()
    quantity = earlier.quantity(measure) + own.quantity(measure)
    if own.quantity(measure) == 0 or quantity <= most { return none }
    Discrepancy {
      kind: :over_instalment,
      goods: goods.code,
      expected: "at most {most} in the window that closes on {window.closes_on}",
      found: "{quantity}",
      basis: :figures_in(goods.unit),
    }
  })
}

// Returns what was short in the windows that closed before `day`. By UCP 600 article 32, that ends
// the credit for every later instalment.
pub fn missed_instalments(asked: Terms, all: [Shipment], day: Date) -> List<Discrepancy> {
  claim result.is_empty() == has_missed_none(asked, all, day)

  var found = List<Discrepancy>()
  for window in asked.windows {
    if window.closes_on < day { found += if_short(asked, all, window) }
  }

  found
}

fn if_short(asked: Terms, all: [Shipment], window: Window) -> List<Discrepancy> {
  claim result.is_empty() == is_met(asked, all, window)

  shipped = usage.in_window(all, window)
  asked.goods.filter_map(goods => {
    least = goods.tolerance.least(window.due(goods.code))
    quantity = shipped.quantity(goods.measure())
    if quantity >= least { return none }
    Discrepancy {
      kind: :missed_instalment,
      goods: goods.code,
      expected: "at least {least} in the window that closed on {window.closes_on}",
      found: "{quantity}",
      basis: :figures_in(goods.unit),
    }
  })
}

// ## What the credit asks of the schedule, for claims

// The set doesn't take its instalment past the tolerance, and no earlier instalment was short.
pub spec fn keeps_to_instalments(asked: Terms, all: [Shipment], shipment: Shipment) -> Bool {
  if is_by_instalments(asked) and shipment.documents.transport_document is some(bill) {
    has_missed_none(asked, all, bill.shipped_on) and every at, window in asked.windows {
      if is_in(window, bill.shipped_on) {
        fits_instalment(
          asked,
          window,
          shipped_in(window, counted_before(all, shipment)),
          shipment.documents,
        )
      } else if is_nearest(asked.windows, at, bill.shipped_on) {
        fits_instalment(asked, window, [], shipment.documents)
      }
    }
  }
}

pub spec fn is_by_instalments(asked: Terms) -> Bool {
  any window in asked.windows { window.instalment.size > 0 }
}

spec fn fits_instalment(asked: Terms, window: Window, earlier: [Shipment], set: Documents) -> Bool {
  every goods in asked.goods {
    own = quantity_in(set, goods)
    own == 0
      or goods.tolerance.is_within(
        (total_quantity(earlier, goods) + own).units,
        due_in(window, goods),
      )
  }
}

// Whichever day the set was shipped, it's listed if by itself it's too large for its instalment, or
// too small for one that has to go whole.
pub spec fn lists_wrong_sizes(asked: Terms, set: Documents, found: [Discrepancy]) -> Bool {
  if is_by_instalments(asked) and set.transport_document is some(bill) {
    every at, window in asked.windows {
      if is_nearest(asked.windows, at, bill.shipped_on) {
        every goods in asked.goods {
          (own, due) = (quantity_in(set, goods).units, due_in(window, goods))
          (goods.tolerance.is_within(own, due) or lists(found, :over_instalment, goods))
            and (asked.allows_partial_shipments
              or goods.tolerance.is_enough(own, due)
              or lists(found, :short_shipment, goods))
        }
      }
    }
  }
}

spec fn lists(found: [Discrepancy], kind: Kind, goods: Goods) -> Bool {
  any each in found { each.kind == kind and each.goods == some(goods.code) }
}

pub spec fn has_missed_none(asked: Terms, all: [Shipment], day: Date) -> Bool {
  every window in asked.windows { window.closes_on >= day or is_met(asked, all, window) }
}

spec fn is_met(asked: Terms, all: [Shipment], window: Window) -> Bool {
  every goods in asked.goods {
    goods.tolerance.is_enough(
      total_quantity(shipped_in(window, all), goods).units,
      due_in(window, goods),
    )
  }
}

// In thousandths.
pub spec fn due_in(window: Window, goods: Goods) -> Int {
  window.instalment.get(goods.code)?.units else 0
}

// The set carries the whole credit or its whole instalment, and none before it carried any of that.
pub spec fn is_whole(
  asked: Terms,
  currency: Currency,
  all: [Shipment],
  shipment: Shipment,
) -> Bool {
  (set, earlier) = (shipment.documents, counted_before(all, shipment))
  if not is_by_instalments(asked) {
    return carry_nothing(asked, currency, earlier)
      and asked.amount_tolerance.is_enough(value_in(set, currency).units, asked.amount.units)
      and every goods in asked.goods {
        goods.tolerance.is_enough(quantity_in(set, goods).units, goods.quantity.units)
      }
  }

  every window in asked.windows {
    if set.transport_document is some(bill) and is_in(window, bill.shipped_on) {
      carry_nothing(asked, currency, shipped_in(window, earlier)) and every goods in asked.goods {
        goods.tolerance.is_enough(quantity_in(set, goods).units, due_in(window, goods))
      }
    }
  }
}

spec fn carry_nothing(asked: Terms, currency: Currency, shipments: [Shipment]) -> Bool {
  total_value(shipments, currency) == 0
    and every goods in asked.goods { total_quantity(shipments, goods) == 0 }
}

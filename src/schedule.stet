// Checks how the goods are split into shipments: by instalments, and where the credit allows no
// partial shipments.
import time { Date }
import ./discrepancies { Discrepancy }
import ./shipments { Shipment }
import ./terms { Goods, Terms, Window }
import ./usage { Usage }
import ./values { Quantity }

pub fn discrepancies(asked: Terms, all: [Shipment], shipment: Shipment) -> List<Discrepancy> {
  ahead = all.filter(other => other.is_ahead_of(shipment))
  own = usage.of_set(shipment.documents)
  if not asked.has_instalments() {
    if asked.allows_partial_shipments { return [] }
    return if_partial(asked, usage.of_all(ahead), own, goods => goods.quantity)
      + if_under_value(asked, own)
  }

  // Without a date or a window, the set has a discrepancy already, and belongs to no instalment.
  shipped_on = shipment.documents.shipped_on() else return []
  var found = missed_instalments(asked, all, shipped_on)
  window = asked.window_of(shipped_on) else return found

  earlier = usage.in_window(ahead, window)
  found += if_over_instalment(asked, window, earlier, own)
  if not asked.allows_partial_shipments {
    found += if_partial(asked, earlier, own, goods => window.due(goods.code))
  }

  found
}

// One shipment has to carry all that's due, whether that's the whole credit or one instalment.
fn if_partial(
  asked: Terms,
  earlier: Usage,
  own: Usage,
  due: fn(Goods) -> Quantity,
) -> List<Discrepancy> {
  var found = List<Discrepancy>()
  if not earlier.is_empty(asked) {
    found.push(Discrepancy { kind: :partial_shipment, expected: "one shipment", found: "another" })
  }

  for goods in asked.goods {
    (least, quantity) = (goods.tolerance.least(due(goods)), own.quantity(goods.measure()))
    if quantity < least {
      found.push(Discrepancy {
        kind: :short_shipment,
        goods: goods.code,
        expected: "at least {least}",
        found: "{quantity}",
      })
    }
  }

  found
}

fn if_under_value(asked: Terms, own: Usage) -> List<Discrepancy> {
  least = asked.amount_tolerance.least(asked.amount)
  if own.value >= least { return [] }
  [Discrepancy { kind: :under_value, expected: "at least {least}", found: "{own.value}" }]
}

fn if_over_instalment(
  asked: Terms,
  window: Window,
  earlier: Usage,
  own: Usage,
) -> List<Discrepancy> {
  asked.goods.filter_map(goods => {
    most = goods.tolerance.most(window.due(goods.code))
    measure = goods.measure()
    quantity = earlier.quantity(measure) + own.quantity(measure)
    if own.quantity(measure) == 0 or quantity <= most { return none }
    Discrepancy {
      kind: :over_instalment,
      goods: goods.code,
      expected: "at most {most} in the window that closes on {window.closes_on}",
      found: "{quantity}",
    }
  })
}

// Returns what was short in the windows that closed before `day`. By UCP 600 article 32, that ends
// the credit for every later instalment.
pub fn missed_instalments(asked: Terms, all: [Shipment], day: Date) -> List<Discrepancy> {
  asked.windows.filter(window => window.closes_on < day).flat_map(window => {
    shipped = usage.in_window(all, window)
    asked.goods.filter_map(goods => {
      least = goods.tolerance.least(window.due(goods.code))
      quantity = shipped.quantity(goods.measure())
      if quantity >= least { return none }
      Discrepancy {
        kind: :missed_instalment,
        goods: goods.code,
        expected: "at least {least} in the window that closed on {window.closes_on}",
        found: "{quantity}",
      }
    })
  })
}

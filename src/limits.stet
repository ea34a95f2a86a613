// Checks a set against what the credit has left, once the sets ahead of it are counted.
import ./discrepancies { Discrepancy }
import ./shipments { Shipment }
import ./terms { Terms }
import ./usage { quantity_in, value_in }

pub fn discrepancies(asked: Terms, all: [Shipment], shipment: Shipment) -> List<Discrepancy> {
  claim result.is_empty() == is_within_tolerances(asked, all, shipment)

  ahead = usage.of_all(all.filter(other => other.is_ahead_of(shipment)))
  own = usage.of_set(shipment.documents)
  var found = List<Discrepancy>()

  value = ahead.value + own.value
  if value > asked.most_value() {
    expected = "at most {asked.most_value()} in all"
    found.push(Discrepancy { kind: :over_value, expected, found: "{value} in all" })
  }

  for goods in asked.goods {
    (measure, most) = (goods.measure(), goods.most())
    quantity = ahead.quantity(measure) + own.quantity(measure)
    if own.quantity(measure) > 0 and quantity > most {
      found.push(Discrepancy {
        kind: :over_quantity,
        goods: goods.code,
        expected: "at most {most} in all",
        found: "{quantity} in all",
      })
    }
  }

  found
}

// The rule, in exact arithmetic on the documents' own figures.
pub spec fn is_within_tolerances(asked: Terms, all: [Shipment], shipment: Shipment) -> Bool {
  earlier = counted_before(all, shipment)
  value = earlier.sum(other => value_in(other.documents)) + value_in(shipment.documents)
  asked.amount_tolerance.is_within(value.units, asked.amount.units) and every goods in asked.goods {
    own = quantity_in(shipment.documents, goods)
    quantity = earlier.sum(other => quantity_in(other.documents, goods)) + own
    own == 0 or goods.tolerance.is_within(quantity.units, goods.quantity.units)
  }
}

pub spec fn counted_before(all: [Shipment], shipment: Shipment) -> [Shipment] {
  all.filter(other => {
    other.id != shipment.id and (other.presented_on is not none or other.id < shipment.id)
  })
}

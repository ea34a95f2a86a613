// Checks a set against what the credit has left, once the sets ahead of it are counted.
import ./discrepancies { Discrepancy }
import ./shipments { Shipment }
import ./terms { Goods, Terms }
import ./usage { quantity_in, total_quantity, total_value, value_in }
import ./values { Currency }

pub fn discrepancies(
  asked: Terms,
  currency: Currency,
  all: [Shipment],
  shipment: Shipment,
) -> List<Discrepancy> {
  claim result.is_empty() == is_within_tolerances(asked, currency, all, shipment)

  ahead = usage.of_all(all.filter(other => other.is_ahead_of(shipment)))
  prove identical(all.filter(other => other.is_ahead_of(shipment)), counted_before(all, shipment))
  own = usage.of_set(shipment.documents)
  var found = List<Discrepancy>()

  value = ahead.value(currency) + own.value(currency)
  if value > asked.most_value() {
    expected = "at most {asked.most_value()} in all"
    found.push(Discrepancy {
      kind: :over_value,
      expected,
      found: "{value} in all",
      basis: :figures_in(currency),
    })
  }

  for goods in asked.goods {
    (measure, most) = (goods.measure(), goods.most())
    quantity = ahead.quantity(measure) + own.quantity(measure)
    if own.quantity(measure) > 0 and quantity > most {
      found.push(Discrepancy {
        kind: :over_quantity,
        goods: goods.code,
        expected: "at most {most} in all",
        found: "{quantity} in all",
        basis: :figures_in(goods.unit),
      })
    }
  }

  found
}

// The rule, in exact arithmetic on the documents' own figures.
pub spec fn is_within_tolerances(
  asked: Terms,
  currency: Currency,
  all: [Shipment],
  shipment: Shipment,
) -> Bool {
  earlier = counted_before(all, shipment)
  value = total_value(earlier, currency) + value_in(shipment.documents, currency)
  asked.amount_tolerance.is_within(value.units, asked.amount.units) and every goods in asked.goods {
    own = quantity_in(shipment.documents, goods)
    quantity = total_quantity(earlier, goods) + own
    own == 0 or goods.tolerance.is_within(quantity.units, goods.quantity.units)
  }
}

pub spec fn counted_before(all: [Shipment], shipment: Shipment) -> [Shipment] {
  all.filter(other => {
    other.id != shipment.id and (other.presented_on is not none or turn(other) < turn(shipment))
  })
}

// Open sets are counted from the lowest turn to the highest.
spec fn turn(set: Shipment) -> (Int, Int) {
  (if set.has_come_back { 0 } else { 1 }, set.id)
}

// ## The harm
// Each set is checked by itself, but the bank may be sent all of those that passed. So if any open
// set passes, then all that pass, and all that are with the bank already, fit in the credit
// together.

pub proof fn passing_sets_fit_the_value(
  asked: Terms,
  currency: Currency,
  all: [Shipment],
  one: Shipment,
) {
  require all.all_distinct(each => each.id), all.has(one), passes(asked, currency, all, one)
  claim asked.amount_tolerance.is_within(
    total_value(bound_for_bank(asked, currency, all), currency).units,
    asked.amount.units,
  )

  decreases all.count(each => turn(each) > turn(one))

  if all.first_where(each => turn(each) > turn(one) and passes(asked, currency, all, each))
      is some(later) {
    passing_sets_fit_the_value(asked, currency, all, later)
  } else {
    adds_up_to_no_more(asked, currency, all, one, each => value_in(each.documents, currency).units)
  }
}

pub proof fn passing_sets_fit_the_quantity(
  asked: Terms,
  currency: Currency,
  all: [Shipment],
  one: Shipment,
  goods: Goods,
) {
  require all.all_distinct(each => each.id), all.has(one), passes(asked, currency, all, one)
  require asked.goods.has(goods), quantity_in(one.documents, goods) > 0
  claim goods.tolerance.is_within(
    total_quantity(bound_for_bank(asked, currency, all), goods).units,
    goods.quantity.units,
  )

  decreases all.count(each => turn(each) > turn(one))

  if all.first_where(
    each => turn(each) > turn(one)
      and passes(asked, currency, all, each)
      and quantity_in(each.documents, goods) > 0
  ) is some(later) {
    passing_sets_fit_the_quantity(asked, currency, all, later, goods)
  } else {
    adds_up_to_no_more(asked, currency, all, one, each => quantity_in(each.documents, goods).units)
  }
}

// Another harm is a set that the bank returns for a typo, and that finds its room taken. So a set
// that has never gone is counted after the same documents before a return as after it.
pub proof fn a_return_frees_nothing(all: [Shipment], returned_id: Int, unsent: Shipment) {
  require unsent.presented_on is none, not unsent.has_come_back

  spec after = all.map(each => if each.id == returned_id and each.presented_on is not none {
    Shipment { ..each, presented_on: none, has_come_back: true }
  } else {
    each
  })

  claim identical(
    counted_before(after, unsent).map(each => each.documents),
    counted_before(all, unsent).map(each => each.documents),
  )
}

spec fn passes(asked: Terms, currency: Currency, all: [Shipment], shipment: Shipment) -> Bool {
  shipment.presented_on is none and is_within_tolerances(asked, currency, all, shipment)
}

spec fn bound_for_bank(asked: Terms, currency: Currency, all: [Shipment]) -> [Shipment] {
  all.filter(each => each.presented_on is not none or passes(asked, currency, all, each))
}

// The check of the last set that passes has counted all the others.
proof fn adds_up_to_no_more(
  asked: Terms,
  currency: Currency,
  all: [Shipment],
  last: Shipment,
  size: fn(Shipment) -> Int,
) {
  require all.all_distinct(each => each.id), all.has(last)
  require every each in all { size(each) >= 0 }
  require every each in all {
    turn(each) <= turn(last) or not passes(asked, currency, all, each) or size(each) == 0
  }

  claim bound_for_bank(asked, currency, all).sum(size)
    <= counted_before(all, last).sum(size) + size(last)

  // The sets before it leave out only itself, since no other has its id.
  prove all.count(each => each.id == last.id) == 1
}

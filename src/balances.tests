import ./checks
import ./samples { instalment_terms, on, open_set, presented_set, tea_credit, tea_terms }
import ./values { Quantity }

test "open and presented sets both use up the credit" {
  left = balance(tea_terms(), "USD", [presented_set(1, 400), open_set(2, 250)], on("03-01"))
  expect left.value == ValueLeft { most: 13_200, presented: 4_000, open: 2_500, remaining: 6_700 }
  expect left.goods[0] == GoodsLeft {
    code: "TEA",
    unit: "KG",
    most: 1_100,
    presented: 400,
    open: 250,
    remaining: 450,
    can_ship: 450,
  }

  expect left.stopped_by is none and left.goods[1].can_ship == 100
}

test "no more can be shipped than the remaining value pays for" {
  left = balance(Terms { ..tea_terms(), amount: 5_000 }, "USD", [open_set(1, 400)], on("03-01"))
  expect left.goods[0].remaining == 700 and left.goods[0].can_ship == 150
}

test "what the value pays for is rounded down, and goods that cost nothing aren't limited by it" {
  (price, kilos) = each((values.UnitPrice(3), Units(333.333)), (values.UnitPrice(0), Units(1_100)))
  var asked = Terms { ..tea_terms(), amount: 1_000, amount_tolerance: terms.Tolerance {} }
  asked.goods[0].unit_price = price
  expect balance(asked, "USD", [], on("03-01")).goods[0].can_ship == kilos
}

test "without partial shipments, an instalment that has a set has no more room" {
  asked = Terms { ..instalment_terms(), allows_partial_shipments: false }
  left = balance(asked, "USD", [open_set(1, 380)], on("02-28"))
  expect left.windows.map(window => window.can_ship["TEA"]) == [0, 660]
}

test "each instalment has its own room, and what a closed one left is lost" {
  february = balance(instalment_terms(), "USD", [open_set(1, 380)], on("02-28"))
  expect february.windows.map(window => window.can_ship["TEA"]) == [60, 660]
  expect february.goods[0].can_ship == 720
  march = balance(instalment_terms(), "USD", [open_set(1, 380)], on("03-01"))
  expect march.windows.size == 1
    and march.goods[0].remaining == 720
    and march.goods[0].can_ship == 660
}

test "nothing can be shipped once something has stopped the credit" {
  (asked, kilos, today, wanted) = each(
    (tea_terms(), Quantity(1), "05-01", Stop.credit_expired),
    (tea_terms(), Quantity(1), "04-16", Stop.windows_closed),
    (instalment_terms(), Quantity(379), "03-01", Stop.instalment_missed),
    (
      Terms { ..tea_terms(), allows_partial_shipments: false },
      Quantity(1),
      "03-01",
      Stop.no_partial_shipments,
    ),
    (tea_terms(), Quantity(1_400), "03-01", Stop.value_used_up),
  )
  left = balance(asked, "USD", [presented_set(1, kilos)], on(today))
  expect left.stopped_by == wanted and left.goods.all(goods => goods.can_ship == 0)
}

type Kilos = Int where 0 <= it <= 600
type Hundreds = Int where 1 <= it <= 120

test "what's offered can be shipped cleanly, and a kilo more can't" (
  february: Kilos,
  march: Kilos,
  amount: Hundreds,
  is_by_instalments: Bool,
) {
  base = if is_by_instalments { instalment_terms() } else { tea_terms() }
  asked = Terms { ..base, amount: values.Amount(amount * 100) }
  earlier = [presented_set(1, Quantity(february)), open_set(2, Quantity(march), "03-01")]
  offered = balance(asked, "USD", earlier, on("03-05")).goods[0].can_ship
  for extra in [0, 1] {
    next = open_set(3, offered + Units(extra), "03-05")
    found = checks.discrepancies_of(tea_credit(earlier + [next], asked), next, on("03-05"))
    if offered > 0 or extra > 0 { expect found.is_empty() == (extra == 0) }
  }
}

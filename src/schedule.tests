import ./documents { Documents, Line }
import ./samples { instalment_terms, open_set, outline, presented_set, tea_terms }
import ./values { Code }

// Checks the last of them.
fn found_in(asked: Terms, all: [Shipment]) -> List<Text> {
  outline(discrepancies(asked, "USD", all, all[all.size - 1]))
}

test "without partial shipments, one set carries everything, within the tolerances" {
  asked = Terms {
    ..tea_terms(),
    amount: 10_600,
    goods: [tea_terms().goods[0]],
    allows_partial_shipments: false,
  }

  empty = Shipment { ..open_set(1, 0), documents: Documents {} }
  expect found_in(asked, [empty, open_set(2, 954)]).is_empty()
  expect found_in(asked, [open_set(1, 950)]) == ["under_value"]
  expect found_in(asked, [open_set(1, 949.999)]) == ["short_shipment TEA", "under_value"]
  expect found_in(asked, [open_set(1, 1), open_set(2, 1_000)]) == ["partial_shipment"]
}

test "goods that are left out altogether are short too" {
  asked = Terms { ..tea_terms(), allows_partial_shipments: false }
  expect found_in(asked, [open_set(1, 1_100)]) == ["short_shipment PEPPER"]
  expect found_in(tea_terms(), [open_set(1, 1)]).is_empty()
}

// It has no invoice yet, and so no value.
fn packed_in_pounds(take goods: Code) -> Shipment {
  line = Line { goods, quantity: 1, unit: "LB" }
  Shipment { ..open_set(1, 0), documents: samples.with_lines([], [line], []) }
}

test "goods in another unit aren't an earlier shipment, but goods that the credit lacks are" {
  asked = Terms { ..tea_terms(), goods: [tea_terms().goods[0]], allows_partial_shipments: false }
  expect found_in(asked, [packed_in_pounds("TEA"), open_set(2, 1_100)]).is_empty()
  expect found_in(asked, [packed_in_pounds("RICE"), open_set(2, 1_100)]) == ["partial_shipment"]
}

test "an instalment's sets add up to no more than its quantity and tolerance" {
  first = presented_set(1, 300, "02-01")
  expect found_in(instalment_terms(), [first, open_set(2, 140, "02-28")]).is_empty()
  expect found_in(instalment_terms(), [first, open_set(2, 140.001, "02-28")])
    == ["over_instalment TEA"]
}

test "a missed instalment is a discrepancy in later ones, in whatever order they were entered" {
  march = open_set(2, 600, "03-01")
  expect found_in(instalment_terms(), [open_set(3, 380, "02-28"), march]).is_empty()
  expect found_in(instalment_terms(), [open_set(1, 379.999), march]) == ["missed_instalment TEA"]
  expect found_in(instalment_terms(), [open_set(1, 400, "01-31"), march])
    == ["missed_instalment TEA"]
}

test "a set that's shipped after every window fills no instalment, but has missed the short ones" {
  expect found_in(instalment_terms(), [open_set(1, 400), open_set(2, 700, "04-01")])
    == ["missed_instalment TEA", "over_instalment TEA"]
}

test "without partial shipments, each instalment goes in one set" {
  asked = Terms { ..instalment_terms(), allows_partial_shipments: false }
  expect found_in(asked, [presented_set(1, 400), open_set(2, 570, "03-01")]).is_empty()
  expect found_in(asked, [presented_set(1, 400), open_set(2, 10)])
    == ["partial_shipment", "short_shipment TEA"]
}

// The gaps are of three days and of four, so that one of them has a tie.
fn three_instalments(allows_partial_shipments: Bool) -> Terms {
  spans = [("02-04", "02-06"), ("02-10", "02-10"), ("02-15", "02-17")]
  windows = List.filled_by(3, at => {
    instalment = Map.of_pairs([(Code("TEA"), Quantity(100 + at * 100))])
    Window { ..samples.window(spans[at].0, spans[at].1), instalment }
  })

  Terms { ..instalment_terms(), windows, allows_partial_shipments }
}

test "whichever day a set is shipped, it's listed if it's the wrong size for its instalment" {
  // The instalment for each day from 1 to 20 February, in hundreds of kilos.
  hundreds = [1, 1, 1, 1, 1, 1, 1, 1, 2, 2, 2, 2, 3, 3, 3, 3, 3, 3, 3, 3]
  (at, allows_partial) = (each(0..20), each(false, true))
  (least, most) = (hundreds[at] * 95, hundreds[at] * 110)
  for kilos in [0, 1, least - 1, least, most, most + 1, 1_000] {
    set = open_set(1, Quantity(kilos), "02-{(at + 1).zero_pad(2)}")
    found = found_in(three_instalments(allows_partial), [set])
    expect found.has("over_instalment TEA") == (kilos > most)
    expect found.has("short_shipment TEA") == (kilos < least and not allows_partial)
  }
}

test "a set outside the windows is measured by itself, and holds no room in an instalment" {
  asked = Terms { ..instalment_terms(), allows_partial_shipments: each(false, true) }
  (first, second) = each(("01-31", "02-01"), ("02-01", "01-31"), ("01-31", "01-31"))
  expect found_in(asked, [presented_set(1, 400, first), open_set(2, 400, second)]).is_empty()
}

import ./amendments { Changes, GoodsChange }
import ./checks
import ./samples { instalment_terms, on, open_set, tea_credit }
import ./terms { Tolerance }
import ./values { Percent, Quantity }

type Hundreds = Int where 0 <= it <= 6
type Quarters = Int where 0 <= it <= 4

// Whether an exporter who ships as little as each instalment allows gets every set through.
fn can_be_met(asked: Terms, february: Quantity, march: Quantity) -> Bool {
  sets = [open_set(1, february, "02-25"), open_set(2, march, "03-01")]
  credit = tea_credit(sets, asked)
  sets.all(set => checks.discrepancies_of(credit, set, on("03-01")).is_empty())
}

test "an amendment can be accepted just when its instalments can all be shipped cleanly" (
  quantity: Hundreds,
  february: Hundreds,
  march: Hundreds,
  plus: Quarters,
  minus: Quarters,
) {
  var asked = instalment_terms()
  tolerance = Tolerance { plus: Percent(plus * 25), minus: Percent(minus * 25) }
  asked.goods[0].quantity = Quantity(quantity * 100)
  asked.goods[0].tolerance = tolerance
  asked.windows[0].instalment["TEA"] = Quantity(february * 100)
  asked.windows[1].instalment["TEA"] = Quantity(march * 100)

  tea = GoodsChange { code: "TEA", quantity: asked.goods[0].quantity, tolerance }
  changes = Changes { goods: [tea], windows: asked.windows }
  var credit = tea_credit([], instalment_terms())
  credit.amendments = [Amendment { id: 1, number: 1, changes, status: :pending }]

  is_accepted = (credit.terms_on_accepting(1) == asked) catch _ { false }
  share = 100 - minus * 25
  expect is_accepted == can_be_met(asked, Quantity(february * share), Quantity(march * share))
}

test "documents are still checked against impossible instalments that were saved earlier" {
  var asked = instalment_terms()
  asked.goods[0].quantity = 500
  expect flaws.in_amended_terms(asked) == :excess_instalments
  set = open_set(1, 400)
  expect checks.discrepancies_of(tea_credit([set], asked), set, on("03-01")).is_empty()
}

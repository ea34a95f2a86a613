import ./documents { Documents, Line, PackingList }
import ./samples {
  on, open_set, outline, presented_set, tea_documents, tea_packing_list, tea_terms,
}
import ./terms { Tolerance }
import ./values { Quantity }

fn found_in(all: [Shipment], index: Int, asked: Terms = tea_terms()) -> List<Text> {
  outline(discrepancies(asked, "USD", all, all[index]))
}

test "a set may reach a tolerance exactly, but not pass it" {
  expect found_in([presented_set(1, 700), open_set(2, 400)], 1).is_empty()
  expect found_in([presented_set(1, 700), open_set(2, 400.001)], 1) == ["over_quantity TEA"]

  small = Terms { ..tea_terms(), amount: 5_000 }
  expect found_in([presented_set(1, 150), open_set(2, 400)], 1, small).is_empty()
  expect found_in([presented_set(1, 150), open_set(2, 400.001)], 1, small) == ["over_value"]
}

test "a limit is never rounded in the exporter's favor" {
  expect Tolerance { plus: 10 }.most(Quantity.units(19)) == 0.020
  expect Tolerance { minus: 10 }.least(Quantity.units(19)) == 0.018
}

test "an open set comes after every presented set, and after the open sets entered before it" {
  both_open = [open_set(1, 700), open_set(2, 700)]
  expect found_in(both_open, 0).is_empty() and not found_in(both_open, 1).is_empty()
  expect not found_in([open_set(1, 700), presented_set(2, 700)], 0).is_empty()
}

test "the largest quantity on any document counts" {
  set = Documents { ..tea_documents(1), packing_list: tea_packing_list(1_101) }
  expect found_in([Shipment { ..open_set(1, 1), documents: set }], 0) == ["over_quantity TEA"]
}

test "too much of one thing doesn't hold up a set that has none of it" {
  pepper = PackingList {
    ..tea_packing_list(),
    lines: [Line { goods: "PEPPER", quantity: 101, unit: "KG" }],
  }

  first = Shipment { ..open_set(1, 1), documents: Documents { packing_list: pepper } }
  expect found_in([first], 0) == ["over_quantity PEPPER"]
  expect found_in([first, open_set(2, 400)], 1).is_empty()
}

type Kilos = Int where 0 <= it <= 700
type Slot = Int where 0 <= it < 4
type Step = enter(Slot, Kilos) | present(Slot) | reopen(Slot)

test "in whatever order the clerks work, the sets that pass never add up to too much" (
  steps: List<Step>,
) {
  var all = List.filled_by(4, id => open_set(id, 0)), kilos = [0; 4]
  for step in steps {
    match step {
      :enter(at, amount) => if not all[at].is_presented() {
        all[at].documents = open_set(at, Quantity(amount)).documents
        kilos[at] = amount
      }
      :present(at) => if found_in(all, at).is_empty() { all[at].presented_on = on("03-01") }
      :reopen(at) => if all[at].presented_on.take() is not none { all[at].has_come_back = true }
    }

    passed = all.filter(each => each.is_presented() or found_in(all, each.id).is_empty())
    expect passed.sum(each => kilos[each.id]) <= 1_100
  }
}

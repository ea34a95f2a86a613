import ./samples { numbered, on, open_set, tea_documents, tea_terms }
import ./values { Name }

fn with_numbers(id: Int, invoice_number: Name, bill_number: Name) -> Shipment {
  Shipment { ..open_set(id, 1), documents: numbered(tea_documents(), invoice_number, bill_number) }
}

fn presented(take set: Shipment) -> Shipment { Shipment { ..set, presented_on: on("03-01") } }

test "each repeated document names the earliest entered of the sets that are counted ahead" {
  all = [
    presented(with_numbers(6, "INV 7", "BL")),
    presented(with_numbers(5, "INV 8", "bl")),
    with_numbers(4, "INV 7", "BL"),
    with_numbers(3, "Inv 7", "BL"),
    with_numbers(2, " inv  7", "BL 2"),
    with_numbers(1, "BL", "INV 7"),
  ]

  expect discrepancies(tea_terms(), all, all[3]).map(each => "{each.found}: {each.expected}")
    == ["Inv 7: a number that isn't in shipment S2", "BL: a number that isn't in shipment S5"]
}

test "two sets don't repeat a document that neither has" {
  all = [1, 2].map(id => Shipment { ..open_set(id, 1), documents: Documents {} })
  expect discrepancies(samples.cif_terms(), all, all[1]).is_empty()
}

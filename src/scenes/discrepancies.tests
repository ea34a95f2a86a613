// A discrepancy's id, and its place in the list. Saved waivers are found by these ids, so if one of
// them changes, mend the code and not the test.
import /src/documents { Line }
import /src/main { with_server }
import /src/samples {
  insured_in_euros, insured_terms, pepper, pepper_by_lines, pepper_documents, pepper_terms,
  unpacked_terms, with_box,
}
import ./steps { add_clerk, add_credit, add_shipment, read_findings }

with main

test "a line's price and a policy's currency have the ids that they've always had" {
  (asked, set, id) = each(
    (pepper_terms(), pepper_documents(15, 4_100), "dce8497693d966c1"),
    (insured_terms(), insured_in_euros(60_000), "3957d2bb735bdabf"),
  )
  with_server(() => {
    ann = add_clerk("ann")
    shipment = add_shipment(ann, add_credit(ann, asked), "S1", set)
    expect read_findings(ann, shipment).map(each => each.id) == [id]
  })
}

test "goods that the credit lacks have their words and price on an invoice, and not on a list" {
  var set = with_box("Free samples", 0)
  packed = [pepper(15, "MT"), Line { goods: "X", quantity: 1, unit: "BOX" }]
  set.packing_list = pepper_by_lines(pepper(15, "MT"), packed).packing_list
  with_server(() => {
    ann = add_clerk("ann")
    shown = ann.get(add_shipment(ann, add_credit(ann, pepper_terms()), "S1", set))
    expect shown.int_at("discrepancies.size") == 2
    expect shown.json_at("discrepancies.0")
      == `{"id":"896894ec8e7cf211","kind":"unknown_goods","document":"invoice",`
        + `"field":"lines.1.goods","goods":"X","expected":"goods in the credit",`
        + `"found":"1.000 BOX of X","amount":0.000,"description":"Free samples",`
        + `"unit_price":0.000000,"currency":"USD"}`
    expect shown.json_at("discrepancies.1")
      == `{"id":"48540b37fc799267","kind":"unknown_goods","document":"packing_list",`
        + `"field":"lines.1.goods","goods":"X","expected":"goods in the credit",`
        + `"found":"1.000 BOX of X"}`
  })
}

test "every line's goods are listed before any line's words, price or amount" {
  var set = with_box("Free samples", 0)
  if edit set.invoice is some(invoice) {
    invoice.buyer = "Other"
    invoice.lines[0].description = "White pepper"
    invoice.lines[0].unit_price = 4_100
  }

  with_server(() => {
    ann = add_clerk("ann")
    shipment = add_shipment(ann, add_credit(ann, unpacked_terms()), "S1", set)
    expect read_findings(ann, shipment).map(each => each.field())
      == ["buyer", "lines.1.goods", "lines.0.description", "lines.0.unit_price", "lines.0.amount"]
  })
}

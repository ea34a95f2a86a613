// Documents in another unit or currency than the credit's.
import /src/main { with_server }
import /src/samples { packed_in_kilos, pepper, pepper_by_lines, pepper_documents, pepper_terms }
import /src/terms { Terms, Window }
import ./steps {
  add_clerk, add_credit, add_shipment, findings, force_presentation, pepper_left, put_documents,
  refusal,
}

with main

test "a packing list in kilos is one discrepancy, and leaves the rest of the tonnes to ship" {
  with_server(() => {
    ann = add_clerk("ann")
    credit = add_credit(ann, pepper_terms())
    first = add_shipment(ann, credit, "S1", packed_in_kilos())
    expect findings(ann, first) == ["differs_from_credit on packing_list: KG, not MT"]
    expect ann.get(first).text_at("discrepancies.0.field") == "lines.0.unit"
    expect force_presentation(ann, first).status() == 200
    expect pepper_left(ann, credit)
      == "15.000 presented, 0.000 open, 37.500 remaining, 37.500 can_ship"
    expect ann.get("{credit}/deadlines").json_at("next") == `{"kind":"ship","on":"2027-04-30"}`

    second = add_shipment(ann, credit, "S2", pepper_documents(37.5))
    expect ann.get(second).text_at("verdict") == "clean"
    put_documents(ann, second, pepper_documents(37.501))
    expect findings(ann, second) == [
      "over_value: 210004.000 in all, not at most 210000.000 in all",
      "over_quantity: 52.501 in all, not at most 52.500 in all",
    ]
  })
}

test "two documents in kilos are compared with each other, but not with an invoice in tonnes" {
  with_server(() => {
    ann = add_clerk("ann")
    credit = add_credit(ann, pepper_terms())
    set = pepper_by_lines(pepper(15, "MT"), [pepper(15_000, "KG")], [pepper(14_000, "KG")])
    expect findings(ann, add_shipment(ann, credit, "S1", set)) == [
      "differs_from_credit on packing_list: KG, not MT",
      "differs_from_credit on transport_document: KG, not MT",
      "documents_conflict on transport_document: 14000.000, not 15000.000 (on the packing_list)",
    ]

    expect pepper_left(ann, credit)
      == "0.000 presented, 15.000 open, 37.500 remaining, 37.500 can_ship"
  })
}

test "of a packing list in tonnes and bags, the tonnes count, and nothing is compared" {
  with_server(() => {
    ann = add_clerk("ann")
    credit = add_credit(ann, pepper_terms())
    set = pepper_by_lines(pepper(15, "MT"), [pepper(16, "MT"), pepper(600, "BAGS")])
    shipment = add_shipment(ann, credit, "S1", set)
    expect findings(ann, shipment) == ["differs_from_credit on packing_list: BAGS, not MT"]
    expect ann.get(shipment).text_at("discrepancies.0.field") == "lines.1.unit"
    expect pepper_left(ann, credit)
      == "0.000 presented, 16.000 open, 36.500 remaining, 36.500 can_ship"
  })
}

test "a set that's all in kilos uses up value but no tonnes, and can't be presented" {
  with_server(() => {
    ann = add_clerk("ann")
    credit = add_credit(ann, pepper_terms())
    set = pepper_by_lines(pepper(15_000, "KG"), [pepper(15_000, "KG")], unit_price: 4)
    shipment = add_shipment(ann, credit, "S1", set)
    expect findings(ann, shipment) == [
      "differs_from_credit on invoice: KG, not MT",
      "differs_from_credit on invoice: 4.000000, not 4000.000000",
      "differs_from_credit on packing_list: KG, not MT",
    ]

    expect refusal(force_presentation(ann, shipment)) == "409 uncountable"
    expect ann.get("{credit}/balance").json_at("value.open") == "60000.000"
    expect pepper_left(ann, credit)
      == "0.000 presented, 0.000 open, 52.500 remaining, 37.500 can_ship"
  })
}

test "an invoice in rupiah uses up its goods, but none of a credit's dollars" {
  with_server(() => {
    ann = add_clerk("ann")
    credit = add_credit(ann, pepper_terms())
    var set = pepper_documents(15, 64_000_000)
    if edit set.invoice is some(invoice) { invoice.currency = "IDR" }
    shipment = add_shipment(ann, credit, "S1", set)
    expect ann.get("{credit}/balance").json_at("value.open") == "0.000"
    expect pepper_left(ann, credit)
      == "0.000 presented, 15.000 open, 37.500 remaining, 37.500 can_ship"
    expect ann.get("{credit}/deadlines").json_at("upcoming.1")
      == `{"kind":"ship","on":"2027-04-30"}`
    expect findings(ann, shipment) == [
      "differs_from_credit on invoice: IDR, not USD",
      "differs_from_credit on invoice: 64000000.000000, not 4000.000000",
    ]

    second = add_shipment(ann, credit, "S2", pepper_documents(37.5))
    expect ann.post("{second}/present", `{}`).text_at("verdict") == "clean"

    // Once it's in dollars it counts, on top of what has gone to the bank meanwhile.
    put_documents(ann, shipment, pepper_documents(15, 4_001))
    expect findings(ann, shipment) == [
      "differs_from_credit on invoice: 4001.000000, not 4000.000000",
      "over_value: 210015.000 in all, not at most 210000.000 in all",
    ]
  })
}

test "a unit in another case is the same unit" {
  with_server(() => {
    ann = add_clerk("ann")
    set = pepper_by_lines(pepper(15, "MT"), [pepper(60, "mt")])
    expect findings(ann, add_shipment(ann, add_credit(ann, pepper_terms()), "S1", set)) == [
      "documents_conflict on packing_list: 60.000, not 15.000 (on the invoice)",
      "over_quantity: 60.000 in all, not at most 52.500 in all",
    ]
  })
}

test "a unit with a no-break space is the same unit" {
  with_server(() => {
    ann = add_clerk("ann")
    var asked = pepper_terms()
    asked.goods[0].unit = "METRIC TONS"
    credit = add_credit(ann, asked)
    set = pepper_by_lines(pepper(15, "METRIC TONS"), [pepper(60, "METRIC\u{a0}TONS")])
    expect findings(ann, add_shipment(ann, credit, "S1", set)) == [
      "documents_conflict on packing_list: 60.000, not 15.000 (on the invoice)",
      "over_quantity: 60.000 in all, not at most 52.500 in all",
    ]
  })
}

test "kilos neither overfill an instalment in tonnes, nor make up what it's short of" {
  with_server(() => {
    ann = add_clerk("ann")
    windows = [
      Window { ..samples.window("02-01", "02-24"), instalment: Map.of_pairs([("PEP", 15)]) },
      Window { ..samples.window("02-25", "04-15"), instalment: Map.of_pairs([("PEP", 35)]) },
    ]

    credit = add_credit(ann, Terms { ..pepper_terms(), windows })
    set = pepper_by_lines(pepper(10, "MT"), [pepper(10_000, "KG")], shipped: "02-20")
    expect findings(ann, add_shipment(ann, credit, "S1", set))
      == ["differs_from_credit on packing_list: KG, not MT"]
    expect findings(ann, add_shipment(ann, credit, "S2", pepper_documents(20, shipped: "02-28")))
      == ["missed_instalment: 10.000, not at least 14.250 in the window that closed on 2027-02-24"]
  })
}

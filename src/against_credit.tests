import ./samples { outline, tea_bill, tea_credit, tea_documents, tea_terms }

// Returns what's found once the first `from` in the documents' JSON has become `to`.
fn found_with(from: Str, to: Str) -> List<Text> {
  outline(discrepancies(tea_credit(), tea_terms(), samples.mistyped(from, to)))
}

test "documents that meet the terms have no discrepancy, whatever their case and spacing" {
  expect found_with("Merlion Exports Pte Ltd", ` MERLION  EXPORTS\nPTE LTD`).is_empty()
  expect found_with(`discharge":"Hamburg`, `discharge":"Bremerhaven`).is_empty()
  expect found_with(`"credit_number":"LC-1",`, "").is_empty()
}

test "each difference from the credit is found" {
  (from, to, place) = each(
    ("Pte Ltd", "Pte. Ltd.", "invoice seller"),
    ("Hansa Tee", "Hansa Tea", "invoice buyer"),
    ("LC-1", "LC-2", "invoice credit_number"),
    ("USD", "SGD", "invoice currency"),
    (`"incoterm":"CFR Hamburg",`, "", "invoice incoterm"),
    ("grade OP", "grade OP, imitation", "invoice lines.0.description TEA"),
    ("KG", "LB", "invoice lines.0.unit TEA"),
    ("10.000000", "9.999999", "invoice lines.0.unit_price TEA"),
    (`"KG"}`, `"LB"}`, "packing_list lines.0.unit TEA"),
    (`"invoice_number"`, `"credit_number"`, "packing_list credit_number"),
    (`"BL-1"`, `"BL-1","credit_number":"LC-2"`, "transport_document credit_number"),
    ("bill_of_lading", "sea_waybill", "transport_document kind"),
    ("Elbe Bank", "shipper", "transport_document consignee"),
    (`"notify_party":"Hansa Tee GmbH",`, "", "transport_document notify_party"),
    ("prepaid", "collect", "transport_document freight"),
    ("Singapore", "Port Klang", "transport_document port_of_loading"),
    (`discharge":"Hamburg`, `discharge":"Antwerp`, "transport_document port_of_discharge"),
  )
  expect found_with(from, to) == ["differs_from_credit {place}"]
}

test "every discrepancy is listed, and not just the first" {
  rice = Line { goods: "RICE", quantity: 1, unit: "KG" }
  bill = TransportDocument { ..tea_bill(), is_transhipped: true, is_claused: true, lines: [rice] }
  set = Documents { transport_document: bill }
  expect outline(discrepancies(tea_credit(), tea_terms(), set)) == [
    "missing_document invoice",
    "missing_document packing_list",
    "unknown_goods transport_document lines.0.goods RICE",
    "transhipped transport_document is_transhipped",
    "claused transport_document is_claused",
  ]
}

test "what the credit doesn't ask for isn't needed" {
  asked = Terms {
    ..tea_terms(),
    requires_packing_list: false,
    allows_transhipment: true,
    ports_of_loading: [],
    freight: none,
  }

  bill = TransportDocument {
    ..tea_bill(),
    is_transhipped: true,
    port_of_loading: "X",
    freight: none,
  }

  set = Documents { ..tea_documents(), packing_list: none, transport_document: bill }
  expect discrepancies(tea_credit(), asked, set).is_empty()
}

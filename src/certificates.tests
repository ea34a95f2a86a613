import ./documents { Certificate, Line }
import ./samples { cif_documents, cif_terms, inspection, on, origin, outline, tea_credit }
import ./values { Code }

fn found_in(set: Documents) -> List<Text> {
  outline(discrepancies(tea_credit(), cif_terms(), set, on("03-01")))
}

fn found_with(code: Code, take certificate: Certificate) -> List<Text> {
  var set = cif_documents()
  set.certificates[code] = certificate
  found_in(set)
}

test "an issuer or an origin has to match only where the credit gives one" {
  expect found_with("ORIGIN", Certificate { ..origin(), origin: " VIETNAM", issuer: "X" })
    .is_empty()
  expect found_with("INSPECTION", Certificate { ..inspection(), origin: "Laos" }).is_empty()
  expect found_with("INSPECTION", Certificate { ..inspection(), issuer: "Other" })
    == ["differs_from_credit certificate INSPECTION issuer"]

  other = if each(true, false) { some("Indonesia") } else { none }
  expect found_with("ORIGIN", Certificate { ..origin(), origin: other })
    == ["differs_from_credit certificate ORIGIN origin"]
}

test "only one that's due by shipment can be late, but any can be postdated" {
  expect found_with("INSPECTION", Certificate { ..inspection(), issued_on: on("02-25") })
    == ["late_certificate certificate INSPECTION issued_on"]
  expect found_with("ORIGIN", Certificate { ..origin(), issued_on: on("02-25") }).is_empty()
  expect found_with("ORIGIN", Certificate { ..origin(), issued_on: on("03-02") })
    == ["postdated certificate ORIGIN"]
}

fn found_for(take lines: List<Line>) -> List<Text> {
  found_with("ORIGIN", Certificate { ..origin(), lines })
}

test "its lines and invoice number are checked as a packing list's are" {
  tonnes = Line { goods: "PEP", quantity: 15, unit: "MT" }
  expect found_for([Line { ..tonnes, quantity: 5 }, Line { ..tonnes, quantity: 10 }]).is_empty()
  expect found_for([Line { ..tonnes, quantity: 16 }])
    == ["documents_conflict certificate ORIGIN lines PEP"]
  expect found_for([Line { ..tonnes, quantity: 15_000, unit: "KG" }])
    == ["differs_from_credit certificate ORIGIN lines.0.unit PEP"]
  expect found_for([tonnes, Line { ..tonnes, goods: "RICE" }]) == [
    "unknown_goods certificate ORIGIN lines.1.goods RICE",
    "documents_conflict certificate ORIGIN lines RICE",
  ]

  expect found_with("ORIGIN", Certificate { ..origin(), invoice_number: "inv-1" }).is_empty()
  expect found_with("ORIGIN", Certificate { ..origin(), invoice_number: "INV-2" })
    == ["documents_conflict certificate ORIGIN invoice_number"]
}

test "a comparison with an absent certificate, invoice or transport document is skipped" {
  certificate = Certificate {
    ..inspection(),
    issued_on: on("02-25"),
    invoice_number: "INV-2",
    lines: [Line { goods: "PEP", quantity: 16, unit: "MT" }],
  }

  expect found_in(Documents { certificates: Map.of_pairs([("INSPECTION", certificate)]) })
    == ["missing_document certificate ORIGIN"]
}

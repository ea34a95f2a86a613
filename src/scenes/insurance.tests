// Entering and checking a set's insurance.
import json
import /src/documents { Documents, InsuranceDocument }
import /src/main { with_server }
import /src/samples {
  cif_documents, cif_terms, insured_in_euros, insured_terms, on, origin, pepper_documents,
  pepper_terms, policy,
}
import /src/values { Amount }
import ./steps {
  add_amendment, add_clerk, add_credit, add_shipment, are_waived, findings, force_presentation,
  notice, put_certificate, put_documents, put_insurance, refusal, waive, waive_first,
}

with main

test "insurance that the credit doesn't require is kept unchecked, until it's deleted" {
  with_server(() => {
    ann = add_clerk("ann")
    shipment = add_shipment(ann, add_credit(ann, pepper_terms()), "S1", pepper_documents())
    without = ann.get(shipment).body
    note = InsuranceDocument {
      ..policy(1),
      kind: :cover_note,
      issued_on: on("03-02"),
      credit_number: "LC-9",
    }

    shown = put_insurance(ann, shipment, note)
    expect shown.json_at("documents.insurance") == json.encode(note)
    expect shown.text_at("verdict") == "clean"

    expect ann.delete("{shipment}/insurance").status() == 204
    expect ann.get(shipment).body == without
    expect ann.delete("{shipment}/insurance").status() == 404
    expect ann.delete("/shipments/99/insurance").status() == 404
  })
}

test "insurance and certificates can't change with the bank, and stay on record as they went" {
  with_server(() => {
    ann = add_clerk("ann")
    credit = add_credit(ann, cif_terms())
    shipment = add_shipment(ann, credit, "S1", cif_documents())
    expect ann.post("{shipment}/present", `{}`).text_at("verdict") == "clean"
    expect refusal(put_insurance(ann, shipment, policy(70_000))) == "409 already_presented"
    expect refusal(ann.delete("{shipment}/insurance")) == "409 already_presented"
    expect refusal(put_certificate(ann, shipment, "ORIGIN", origin())) == "409 already_presented"
    expect refusal(ann.delete("{shipment}/certificates/ORIGIN")) == "409 already_presented"

    expect ann.post("{shipment}/reopen", "").status() == 200
    expect put_insurance(ann, shipment, policy(70_000)).status() == 200
    expect ann.delete("{shipment}/certificates/ORIGIN").status() == 204
    expect ann.get("{credit}/presentations").json_at("items.0.documents")
      == json.encode(cif_documents())
  })
}

test "too little insurance shows both figures, and its waiver ends when the invoice grows" {
  with_server(() => {
    ann = add_clerk("ann")
    shipment = add_shipment(ann, add_credit(ann, cif_terms()), "S1", cif_documents())
    expect ann.get(shipment).text_at("verdict") == "clean"
    _ = put_insurance(ann, shipment, policy(65_000))
    expect findings(ann, shipment)
      == ["under_insured on insurance: 65000.000, not at least 66000.000"]
    _ = waive_first(ann, shipment)
    expect ann.get(shipment).text_at("verdict") == "waived"

    put_documents(ann, shipment, pepper_documents(16))
    expect ann.get(shipment).text_at("verdict") == "discrepant"
    expect findings(ann, shipment)
      == ["under_insured on insurance: 65000.000, not at least 70400.000"]
  })
}

test "a policy in euros is one discrepancy, and can be presented despite it" {
  with_server(() => {
    ann = add_clerk("ann")
    shipment = add_shipment(ann, add_credit(ann, cif_terms()), "S1", cif_documents())
    _ = put_insurance(ann, shipment, InsuranceDocument { ..policy(1_000), currency: "EUR" })
    expect findings(ann, shipment) == ["differs_from_credit on insurance: EUR, not USD"]
    expect refusal(ann.post("{shipment}/present", `{}`)) == "409 discrepant"
    expect force_presentation(ann, shipment).text_at("presented_on") == "2027-03-01"
  })
}

test "waiving a policy for 60,000 euros doesn't cover 1,000, and outlasts another correction" {
  with_server(() => {
    ann = add_clerk("ann")
    var set = insured_in_euros(60_000)
    shipment = add_shipment(ann, add_credit(ann, insured_terms()), "S1", set)
    expect ann.get(shipment).json_at("discrepancies.0.amount") == "60000.000"
    _ = waive_first(ann, shipment)
    expect ann.get(shipment).text_at("verdict") == "waived"

    if edit set.insurance is some(cover) { cover.issued_on = on("02-20") }
    put_documents(ann, shipment, set)
    expect ann.get(shipment).text_at("verdict") == "waived"

    others: List<Amount> = [1_000, 59_999.999, 60_000.001]
    for amount in others {
      put_documents(ann, shipment, insured_in_euros(amount))
      expect ann.get(shipment).text_at("verdict") == "discrepant"
      expect findings(ann, shipment) == ["differs_from_credit on insurance: EUR, not USD"]
      expect ann.get(shipment).json_at("discrepancies.0.amount") == "{amount}"
      expect are_waived(ann, shipment) == [false]
      expect refusal(ann.post("{shipment}/present", `{}`)) == "409 discrepant"
    }
  })
}

test "a waiver of one risk covers no other, and lasts whatever else is listed" {
  with_server(() => {
    ann = add_clerk("ann")
    shipment = add_shipment(ann, add_credit(ann, cif_terms()), "S1", cif_documents())
    cargo_only = InsuranceDocument { ..policy(), risks: ["institute cargo  clauses (a)"] }
    shown = put_insurance(ann, shipment, InsuranceDocument { ..cargo_only, kind: :cover_note })
    expect findings(ann, shipment) == [
      "differs_from_credit on insurance: cover_note, not policy or certificate",
      "uncovered_risk on insurance: nothing, not Institute War Clauses",
    ]

    _ = waive(ann, shipment, shown.text_at("discrepancies.1.id"))
    with_theft = InsuranceDocument { ..cargo_only, risks: cargo_only.risks + ["Theft"] }
    war_only = InsuranceDocument { ..policy(), risks: ["Institute War Clauses"] }
    expect put_insurance(ann, shipment, with_theft).text_at("verdict") == "waived"
    expect put_insurance(ann, shipment, war_only).text_at("verdict") == "discrepant"
  })
}

test "insurance counts once an amendment that asks for it is accepted, and not for a set that's gone" {
  with_server(() => {
    ann = add_clerk("ann")
    credit = add_credit(ann, pepper_terms())
    uninsured = pepper_documents()
    a = add_shipment(ann, credit, "A", uninsured)
    expect ann.post("{a}/present", `{}`).text_at("verdict") == "clean"
    b = add_shipment(ann, credit, "B", Documents { ..uninsured, insurance: policy() })
    expect ann.get(b).text_at("verdict") == "clean"

    amendment = add_amendment(ann, credit, 1, `{"insurance":{"cover_percent":120}}`)
    expect ann.get(b).text_at("verdict") == "clean"
    _ = ann.post("{amendment}/accept", notice)
    expect findings(ann, b) == ["under_insured on insurance: 66000.000, not at least 72000.000"]
    expect ann.get(a).text_at("verdict") == "clean"
    _ = ann.post("{a}/reopen", "")
    expect findings(ann, a) == ["missing_document on insurance: nothing, not the document"]

    _ = ann.post("{add_amendment(ann, credit, 2, `{"insurance":null}`)}/accept", notice)
    expect [a, b].map(path => ann.get(path).text_at("verdict")) == ["clean", "clean"]
  })
}

test "a policy's number is repeated only while the credit requires insurance" {
  with_server(() => {
    ann = add_clerk("ann")
    credit = add_credit(ann, cif_terms())
    sets = ["A", "B"].map(reference => add_shipment(ann, credit, reference, cif_documents()))
    expect sets.map(path => ann.get(path).text_at("verdict")) == ["clean", "clean"]

    _ = put_insurance(ann, sets[1], InsuranceDocument { ..policy(), number: "mc-1" })
    expect ann.get(sets[0]).text_at("verdict") == "clean"
    expect findings(ann, sets[1])
      == ["repeated_document on insurance: mc-1, not a number that isn't in shipment A"]

    _ = ann.post("{add_amendment(ann, credit, 1, `{"insurance":null}`)}/accept", notice)
    expect ann.get(sets[1]).text_at("verdict") == "clean"
  })
}

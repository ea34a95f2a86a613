// Entering and checking a set's certificates.
import json
import tasks
import /src/documents { Certificate, Documents, Line }
import /src/main { with_server }
import /src/samples { cif_documents, cif_terms, on, origin, pepper_documents }
import /src/values { Code }
import ./steps {
  add_clerk, add_credit, add_shipment, admin, are_waived, findings, force_presentation,
  put_certificate, put_documents, read_findings, refusal, waive,
}

with main

test "a certificate is kept until it's deleted, under any code that a path can hold" {
  with_server(() => {
    ann = add_clerk("ann")
    shipment = add_shipment(ann, add_credit(ann), "S1", Documents {})
    for code in ["ORIGIN", "EUR.1", "C/O", "/", "A//B", "A..B", "..."] {
      in_path = code.replace("/", "%2F")
      expect put_certificate(ann, shipment, in_path, origin()).json_at("documents.certificates")
        == json.object().put(code, origin()).finish()
      expect ann.delete("{shipment}/certificates/{in_path}").status() == 204
      expect ann.delete("{shipment}/certificates/{in_path}").status() == 404
    }

    for in_path in ["A%2F..%2FB", "..%2FA", "%2E", "%2E%2E"] {
      expect refusal(put_certificate(ann, shipment, in_path, origin())) == "400 odd_path"
    }

    expect put_certificate(ann, shipment, "origin", origin()).status() == 404
    expect ann.get(shipment).json_at("documents") == `{}`
  })
}

test "a set holds 20 certificates, even if clerks add the last at once, and they can be replaced" {
  with_server(() => {
    clerks = [add_clerk("ann"), add_clerk("bo")]
    certificates = Map.of(List.filled_by(19, n => n), n => (Code("C{n}"), origin()))
    shipment = add_shipment(admin(), add_credit(admin()), "S1", Documents { certificates })
    statuses =
      tasks.map_index(2, i => put_certificate(clerks[i], shipment, "LAST{i}", origin()).status())
    expect statuses.sorted() == [200, 409]
    expect refusal(put_certificate(admin(), shipment, "MORE", origin())) == "409 shipment_full"

    shown = put_certificate(admin(), shipment, "C0", samples.inspection())
    expect shown.text_at("documents.certificates.C0.issuer") == "Straits Survey"
    expect json.decode<Documents>(shown.json_at("documents")).certificates.size == 20
  })
}

test "each required document is missing by itself, and is waived by itself" {
  with_server(() => {
    ann = add_clerk("ann")
    credit = add_credit(ann, cif_terms())
    shipment = add_shipment(ann, credit, "S1", pepper_documents())
    missing = read_findings(ann, shipment)
    expect samples.outline(missing.filter_map(each => each.discrepancy.value.discrepancy())) == [
      "missing_document insurance",
      "missing_document certificate ORIGIN",
      "missing_document certificate INSPECTION",
    ]

    _ = waive(ann, shipment, missing[1].id)
    expect are_waived(ann, shipment) == [false, true, false]
    put_documents(ann, shipment, cif_documents())
    expect ann.get(shipment).text_at("verdict") == "clean"

    expect ann.delete("{shipment}/certificates/INSPECTION").status() == 204
    expect ann.get(shipment).text_at("verdict") == "discrepant"
    expect ann.get(shipment).text_at("discrepancies.0.certificate") == "INSPECTION"
    expect are_waived(ann, shipment) == [false]
    expect ann.delete("{shipment}/certificates/INSPECTION").status() == 404
    expect force_presentation(ann, shipment).status() == 200
  })
}

test "a certificate's lines use up nothing, and one that isn't required is only kept" {
  with_server(() => {
    ann = add_clerk("ann")
    credit = add_credit(ann, cif_terms())
    shipment = add_shipment(ann, credit, "S1", cif_documents())
    lot = Line { goods: "PEP", quantity: 99, unit: "MT" }
    fumigation = Certificate { issued_on: on("03-02"), issuer: "Pest Control", lines: [lot] }
    shown = put_certificate(ann, shipment, "FUMIGATION", fumigation)
    expect shown.json_at("documents.certificates.FUMIGATION") == json.encode(fumigation)
    expect shown.text_at("verdict") == "clean"

    for_more = Certificate { ..origin(), lines: [Line { ..lot, quantity: 16 }] }
    _ = put_certificate(ann, shipment, "ORIGIN", for_more)
    expect findings(ann, shipment)
      == ["documents_conflict on certificate: 16.000, not 15.000 (on the invoice)"]
    expect ann.get("{credit}/balance").json_at("goods.0.remaining") == "37.500"
  })
}

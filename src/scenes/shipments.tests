// Entering and listing shipments and their documents.
import json
import tasks
import /src/documents { Documents }
import /src/main { with_server }
import /src/samples { tea_documents, tea_invoice }
import ./steps {
  add_clerk, add_credit, add_shipment, admin, document_bodies, refusal, skip, start_shipment,
  waive_first,
}

with main

test "documents that several clerks enter at once are all kept" {
  with_server(() => {
    clerks = [add_clerk("ann"), add_clerk("bo"), add_clerk("cy")]
    shipment = add_shipment(admin(), add_credit(admin()), "S1", Documents {})
    bodies = document_bodies(tea_documents())
    _ = tasks.map_index(3, i => clerks[i].put("{shipment}/{bodies[i].0}", bodies[i].1).status())
    expect admin().get(shipment).json_at("documents") == json.encode(tea_documents())
  })
}

test "a shipment's reference is its own until it's canceled" {
  with_server(() => {
    ann = add_clerk("ann")
    credit = add_credit(ann)
    shipment = add_shipment(ann, credit, "S1", tea_documents())
    expect refusal(start_shipment(ann, credit, "S1")) == "409 already_entered"
    expect start_shipment(ann, "/credits/99", "S1").status() == 404

    expect ann.delete(shipment).status() == 204
    expect ann.get(shipment).status() == 404
    expect ann.put("{shipment}/invoice", json.encode(tea_invoice())).status() == 404
    expect start_shipment(ann, credit, "S1").status() == 201
  })
}

test "a clean set becomes late at midnight in Singapore" {
  with_server(() => {
    ann = add_clerk("ann")
    shipment = add_shipment(ann, add_credit(ann), "S1", tea_documents(shipped: "02-08"))
    skip(6h + 50m)
    expect ann.get(shipment).text_at("verdict") == "clean"
    skip(20m)
    expect ann.get(shipment).text_at("verdict") == "discrepant"
    expect ann.get(shipment).text_at("discrepancies.0.kind") == "late_presentation"
  })
}

test "a credit's shipments are listed with their verdicts, a page at a time" {
  with_server(() => {
    ann = add_clerk("ann")
    credit = add_credit(ann)
    _ = add_shipment(ann, add_credit(ann, number: "LC-2"), "OTHER", tea_documents(700))
    sets = [1, 2, 3].map(n => add_shipment(ann, credit, "S{n}", tea_documents(600)))
    _ = waive_first(ann, sets[1])

    first = ann.get("{credit}/shipments?limit=2")
    rest = ann.get("{credit}/shipments?after={first.text_at("next")}")
    expect [0, 1].map(at => first.text_at("items.{at}.verdict")) == ["clean", "waived"]
    expect rest.json_at("items")
      == `[{"id":4,"reference":"S3","verdict":"discrepant","discrepancy_count":2}]`
  })
}

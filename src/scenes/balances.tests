// A credit's balance and its deadlines.
import /src/documents { Documents }
import /src/main { with_server }
import /src/samples { on, pepper_terms, tea_documents }
import /src/terms { Terms, Window }
import ./steps { add_amendment, add_clerk, add_credit, add_shipment, kinds, notice }

with main

test "the balance follows shipments, cancellations and accepted amendments" {
  with_server(() => {
    ann = add_clerk("ann")
    credit = add_credit(ann)
    _ = ann.post("{add_shipment(ann, credit, "S1", tea_documents(400))}/present", `{}`)
    second = add_shipment(ann, credit, "S2", tea_documents(250))
    amendment = add_amendment(ann, credit, 1, `{"goods":[{"code":"TEA","quantity":500}]}`)
    expect ann.get("{credit}/balance").json_at("goods.0.can_ship") == "450.000"
    _ = ann.post("{amendment}/accept", notice)
    expect ann.get("{credit}/balance").json_at("goods.0.can_ship") == "0.000"
    _ = ann.delete(second)
    expect ann.get("{credit}/balance").json_at("goods.0.can_ship") == "150.000"
  })
}

test "the next deadline moves on when a set is presented or an extension is accepted" {
  with_server(() => {
    ann = add_clerk("ann")
    credit = add_credit(ann)
    shipment = add_shipment(ann, credit, "S1", tea_documents())
    extension = add_amendment(ann, credit, 1, `{"windows":[{"closes_on":"2027-04-25"}]}`)
    expect ann.get("{credit}/deadlines").json_at("next")
      == `{"kind":"present","on":"2027-03-18","shipment_id":1}`
    _ = ann.post("{shipment}/present", `{}`)
    expect ann.get("{credit}/deadlines").json_at("next") == `{"kind":"ship","on":"2027-04-15"}`
    _ = ann.post("{extension}/accept", notice)
    expect ann.get("{credit}/deadlines").text_at("next.on") == "2027-04-25"
  })
}

test "a set with no transport document is due when goods that left on the last day would be" {
  (closed, listed, due) = each(
    ("02-09", "next", "03-02"),
    ("02-07", "overdue.0", "02-28"),
    ("04-30", "upcoming.1", "05-15"),
  )
  with_server(() => {
    ann = add_clerk("ann")
    asked = Terms { ..pepper_terms(), windows: [Window { closes_on: on(closed) }] }
    credit = add_credit(ann, asked)
    shipment = add_shipment(ann, credit, "S1", Documents {})
    shown = ann.get("{credit}/deadlines")
    expect shown.int_at("overdue.size") == if listed == "overdue.0" { 1 } else { 0 }
    expect shown.json_at(listed) == "\{\"kind\":\"present\",\"on\":\"{on(due)}\",\"shipment_id\":1}"
    expect kinds(ann, shipment) == ["missing_document", "missing_document", "missing_document"]
  })
}

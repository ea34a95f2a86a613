// A set's place among the others once the bank has returned it.
import tasks
import server/scenarios { TestClient }
import /src/documents { Documents }
import /src/main { with_server }
import /src/samples { in_halves, pepper_documents, pepper_terms }
import /src/terms { Terms }
import /src/values { Quantity }
import ./steps {
  add_clerk, add_credit, add_on_first_bill, add_shipment, add_two_credits, force_presentation,
  kinds, move, put_documents, put_exactly, send_and_return,
}

with main

test "a set that comes back stays ahead of one that has never gone under this credit" {
  was_moved_in = each(false, true)
  with_server(() => {
    ann = add_clerk("ann")
    (x, y) = add_two_credits(ann)
    a = add_shipment(ann, if was_moved_in { y } else { x }, "A", Documents {})
    if was_moved_in {
      put_documents(ann, a, pepper_documents(30))
      send_and_return(ann, a)
    }

    b = add_shipment(ann, x, "B", pepper_documents(30))
    send_and_return(ann, b)
    expect move(ann, a, x).status() == 200
    put_documents(ann, a, pepper_documents(30))
    expect ann.get(b).text_at("verdict") == "clean"
    expect kinds(ann, a) == ["over_value", "over_quantity"]

    expect ann.delete(b).status() == 204
    expect ann.get(a).text_at("verdict") == "clean"
  })
}

test "a set that comes back keeps its instalment, and its place as the one shipment" {
  whole = Terms { ..pepper_terms(), allows_partial_shipments: false }
  (asked, tonnes, listed) = each(
    (in_halves(true), 25, "over_instalment"),
    (in_halves(false), 25, "partial_shipment"),
    (whole, 50, "partial_shipment"),
  )
  with_server(() => {
    ann = add_clerk("ann")
    credit = add_credit(ann, asked)
    a = add_shipment(ann, credit, "A", Documents {})
    b = add_shipment(ann, credit, "B", pepper_documents(Quantity(tonnes)))
    send_and_return(ann, b)
    put_documents(ann, a, pepper_documents(Quantity(tonnes)))
    expect ann.get(b).text_at("verdict") == "clean"
    expect kinds(ann, a).has(listed)
  })
}

test "a set that comes back as another is presented doesn't let that one in" {
  with_server(() => {
    (ann, bo) = (add_clerk("ann"), add_clerk("bo"))
    credit = add_credit(ann, pepper_terms())
    a = add_shipment(ann, credit, "A", Documents {})
    b = add_shipment(ann, credit, "B", pepper_documents(30))
    expect ann.post("{b}/present", `{}`).status() == 200
    put_documents(ann, a, pepper_documents(30))
    statuses = simulate(only: [], () => tasks.map_index(2, i => {
      if i == 0 { return ann.post("{a}/present", `{}`).status() }
      bo.post("{b}/reopen", "").status()
    }))

    expect statuses == [409, 200]
    expect ann.get(b).text_at("verdict") == "clean"
  })
}

test "a set that comes back keeps its papers, until one that was entered earlier has gone too" {
  with_server(() => {
    ann = add_clerk("ann")
    credit = add_credit(ann, pepper_terms())
    a = add_shipment(ann, credit, "A", Documents {})
    b = add_on_first_bill(ann, credit, "B", "INV-1")
    send_and_return(ann, b)
    put_exactly(ann, a, pepper_documents())
    repeated: List<Text> = ["repeated_document", "repeated_document"]
    expect ann.get(b).text_at("verdict") == "clean"
    expect kinds(ann, a) == repeated

    expect force_presentation(ann, a).status() == 200
    expect kinds(ann, b) == repeated
    expect ann.post("{a}/reopen", "").text_at("verdict") == "clean"
    expect kinds(ann, b) == repeated
  })
}

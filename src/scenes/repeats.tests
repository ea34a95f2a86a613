// Sets that have the same papers.
import tasks
import /src/main { with_server }
import /src/samples { pepper_terms }
import ./steps {
  add_clerk, add_credit, add_on_first_bill, admin, findings, force_presentation, refusal,
}

with main

test "of two sets with the same papers, the one that's counted later isn't clean" {
  with_server(() => {
    ann = add_clerk("ann")
    credit = add_credit(ann, pepper_terms())
    a = add_on_first_bill(ann, credit, "A", "INV-1")
    b = add_on_first_bill(ann, credit, "B", "inv-1")
    expect [a, b].map(path => ann.get(path).text_at("verdict")) == ["clean", "discrepant"]
    expect findings(ann, b) == [
      "repeated_document on invoice: inv-1, not a number that isn't in shipment A",
      "repeated_document on transport_document: BL-1, not a number that isn't in shipment A",
    ]

    expect ann.get("{credit}/balance").json_at("goods.0.remaining") == "22.500"
    expect refusal(ann.post("{b}/present", `{}`)) == "409 discrepant"
    expect force_presentation(ann, b).text_at("verdict") == "discrepant"
    expect findings(ann, a) == [
      "repeated_document on invoice: INV-1, not a number that isn't in shipment B",
      "repeated_document on transport_document: BL-1, not a number that isn't in shipment B",
    ]

    other = add_on_first_bill(ann, add_credit(ann, pepper_terms(), "LC-2"), "A", "INV-1")
    expect ann.get(other).text_at("verdict") == "clean"
  })
}

test "a canceled set's papers can be used again" {
  with_server(() => {
    ann = add_clerk("ann")
    credit = add_credit(ann, pepper_terms())
    a = add_on_first_bill(ann, credit, "A", "INV-1")
    b = add_on_first_bill(ann, credit, "B", "inv-1")
    expect ann.delete(a).status() == 204
    expect ann.get(b).text_at("verdict") == "clean"
  })
}

test "when clerks enter and present the same papers at once, only one set goes" {
  with_server(() => {
    clerks = [add_clerk("ann"), add_clerk("bo"), add_clerk("cy")]
    credit = add_credit(admin(), pepper_terms())
    statuses = tasks.map_index(3, i => {
      shipment = add_on_first_bill(clerks[i], credit, "S{i}", "INV-1")
      clerks[i].post("{shipment}/present", `{}`).status()
    })

    expect statuses.sorted() == [200, 409, 409]
  })
}

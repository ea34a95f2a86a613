// Moving a set to another credit.
import json
import tasks
import server/scenarios { TestClient }
import /src/documents { Documents }
import /src/main { with_server }
import /src/samples {
  insured_terms, origin, pepper_documents, pepper_terms, policy, tea_terms, with_claused_bill,
}
import /src/terms { RequiredCertificate, Terms }
import /src/values { Code }
import ./steps {
  add_clerk, add_credit, add_shipment, add_two_credits, admin, are_waived, credit_body, findings,
  force_presentation, kinds, move, present_on, put_insurance, refusal, run_sql, start_shipment,
  waive,
}

with main

fn remaining(clerk: TestClient, credit: Str) -> Text {
  left = clerk.get("{credit}/balance")
  "{left.json_at("goods.0.remaining")} in goods, {left.json_at("value.remaining")} in value"
}

// Returns all that's shown of the credits' sets, to compare with what's shown later.
fn views(clerk: TestClient, credits: [Text]) -> List<Text> {
  credits.flat_map(credit => {
    ["shipments", "balance", "deadlines", "presentations"].map(
      view => clerk.get("{credit}/{view}").body
    )
  })
}

test "a moved set keeps its id, reference and documents, and counts only under its new credit" {
  with_server(() => {
    ann = add_clerk("ann")
    (x, y) = add_two_credits(ann)
    unused = views(ann, [x])
    shipment = add_shipment(ann, x, "S1", pepper_documents())
    before = ann.get(shipment)

    moved = move(ann, shipment, y)
    expect moved.status() == 200
    expect moved.body == before.body.replace(`"credit_id":1`, `"credit_id":2`)
    expect moved.int_at("credit_id") == 2 and moved.text_at("verdict") == "clean"

    expect views(ann, [x]) == unused
    expect remaining(ann, x) == "52.500 in goods, 210000.000 in value"
    expect remaining(ann, y) == "37.500 in goods, 150000.000 in value"
    expect ann.get("{y}/shipments").json_at("items")
      == `[{"id":1,"reference":"S1","verdict":"clean","discrepancy_count":0}]`
    expect ann.get("{y}/deadlines").json_at("next")
      == `{"kind":"present","on":"2027-03-17","shipment_id":1}`

    expect ann.post("{shipment}/present", `{}`).status() == 200
    expect ann.get("{y}/presentations").int_at("items.0.shipment_id") == 1
    expect views(ann, [x]) == unused
  })
}

test "a moved set is checked against its new credit's number, insurance and certificates" {
  with_server(() => {
    ann = add_clerk("ann")
    asked = Terms { ..insured_terms(), certificates: [RequiredCertificate { code: "ORIGIN" }] }

    (x, y) = add_two_credits(ann, asked)
    certificates = Map.of_pairs([(Code("ORIGIN"), origin())])
    var set = Documents { ..pepper_documents(), insurance: policy(), certificates }
    if edit set.invoice is some(invoice) { invoice.credit_number = "Y" }

    first = add_shipment(ann, x, "S1", set)
    expect kinds(ann, first) == ["differs_from_credit"]
    expect move(ann, first, y).text_at("verdict") == "clean"
    expect ann.get(first).json_at("documents") == json.encode(set)

    second = add_shipment(ann, x, "S2", pepper_documents())
    expect ann.get(second).text_at("verdict") == "clean"
    expect move(ann, second, y).status() == 200
    expect kinds(ann, second) == ["missing_document", "missing_document"]
  })
}

test "a set can move to a credit with another buyer, currency and goods" {
  with_server(() => {
    ann = add_clerk("ann")
    shipment = add_shipment(ann, add_credit(ann, pepper_terms(), "X"), "S1", pepper_documents())
    other = credit_body(Terms { ..tea_terms(), applicant: "Baltic Spice" }).replace("USD", "EUR")
    expect ann.post("/credits", other).status() == 201

    expect move(ann, shipment, "/credits/2").status() == 200
    expect findings(ann, shipment) == [
      "differs_from_credit on invoice: Hansa Tee GmbH, not Baltic Spice",
      "differs_from_credit on invoice: USD, not EUR",
      "unknown_goods on invoice: 15.000 MT of PEP, not goods in the credit",
      "unknown_goods on packing_list: 15.000 MT of PEP, not goods in the credit",
    ]

    expect remaining(ann, "/credits/2") == "1100.000 in goods, 13200.000 in value"
    expect refusal(force_presentation(ann, shipment)) == "409 uncountable"
  })
}

test "a moved set is counted by when it was first entered, and after those with the bank" {
  with_server(() => {
    ann = add_clerk("ann")
    (x, y) = add_two_credits(ann)
    a = add_shipment(ann, x, "A", pepper_documents(30))
    b = add_shipment(ann, y, "B", pepper_documents(30))
    expect [a, b].map(path => ann.get(path).text_at("verdict")) == ["clean", "clean"]

    expect move(ann, a, y).text_at("verdict") == "clean"
    expect kinds(ann, b) == ["over_value", "over_quantity"]
    expect move(ann, a, x).text_at("verdict") == "clean"
    expect ann.get(b).text_at("verdict") == "clean"

    expect ann.post("{b}/present", `{}`).status() == 200
    expect move(ann, a, y).status() == 200
    expect ann.get(b).text_at("verdict") == "clean"
    expect kinds(ann, a) == ["over_value", "over_quantity"]
  })
}

test "a set can't move to a credit that has its reference, unless that's its own" {
  with_server(() => {
    ann = add_clerk("ann")
    (x, y) = add_two_credits(ann)
    ours = add_shipment(ann, x, "S1", pepper_documents())
    theirs = add_shipment(ann, y, "S1", pepper_documents())
    (shown, before) = (ann.get(ours).body, views(ann, [x, y]))

    expect refusal(move(ann, ours, y)) == "409 already_entered"
    expect views(ann, [x, y]) == before
    expect move(ann, ours, x).status() == 200
    expect move(ann, ours, x).body == shown
    expect views(ann, [x, y]) == before

    expect ann.delete(theirs).status() == 204
    expect move(ann, ours, y).int_at("credit_id") == 2
    expect start_shipment(ann, x, "S1").status() == 201
  })
}

test "only an open set moves, and only to a credit that exists" {
  with_server(() => {
    ann = add_clerk("ann")
    (x, y) = add_two_credits(ann)
    presented = add_shipment(ann, x, "S1", pepper_documents())
    canceled = add_shipment(ann, x, "S2", pepper_documents())
    open = add_shipment(ann, x, "S3", pepper_documents())
    expect ann.post("{presented}/present", `{}`).status() == 200
    expect ann.delete(canceled).status() == 204
    before = views(ann, [x, y])

    for credit in [x, y] {
      expect refusal(move(ann, presented, credit)) == "409 already_presented"
      expect move(ann, canceled, credit).status() == 404
      expect move(ann, "/shipments/99", credit).status() == 404
    }

    expect move(ann, open, "/credits/99").status() == 404
    expect move(ann, presented, "/credits/99").status() == 404
    expect ann.post("{open}/move", `{}`).status() == 400
    expect views(ann, [x, y]) == before
  })
}

test "a set that comes back and moves leaves its record behind, and still can't go back in time" {
  with_server(() => {
    ann = add_clerk("ann")
    (x, y) = add_two_credits(ann)
    shipment = add_shipment(ann, x, "S1", pepper_documents())
    expect present_on(ann, shipment, "02-27").status() == 200
    expect ann.post("{shipment}/reopen", "").status() == 200
    record = ann.get("{x}/presentations").body

    expect move(ann, shipment, y).status() == 200
    expect remaining(ann, x) == "52.500 in goods, 210000.000 in value"
    expect ann.get("{y}/presentations").int_at("items.size") == 0
    expect refusal(present_on(ann, shipment, "02-26")) == "409 before_last_presentation"

    expect present_on(ann, shipment, "02-28").text_at("verdict") == "clean"
    expect ann.get("{x}/presentations").body == record
    expect ann.get("{y}/presentations").int_at("items.size") == 1
    expect ann.get("{y}/presentations").text_at("items.0.presented_on") == "2027-02-28"
  })
}

test "a waiver counts only under the credit that it was given under, and can be given under each" {
  with_server(() => {
    ann = add_clerk("ann")
    (x, y) = add_two_credits(ann)
    shipment = add_shipment(ann, x, "S1", with_claused_bill())
    claused = ann.get(shipment).text_at("discrepancies.0.id")
    under_x = waive(ann, shipment, claused).int_at("id")
    expect move(ann, shipment, x).text_at("verdict") == "waived"

    expect move(ann, shipment, y).text_at("verdict") == "discrepant"
    expect are_waived(ann, shipment) == [false]
    expect ann.get("{y}/shipments").text_at("items.0.verdict") == "discrepant"
    expect refusal(ann.post("{shipment}/present", `{}`)) == "409 discrepant"

    under_y = waive(ann, shipment, claused).int_at("id")
    expect ann.get(shipment).int_at("discrepancies.0.waiver_id") == under_y
    expect move(ann, shipment, x).int_at("discrepancies.0.waiver_id") == under_x
    listed = ann.get("{shipment}/waivers")
    expect [0, 1].map(at => listed.int_at("items.{at}.credit_id")) == [1, 2]
  })
}

// Gives the second credit this many sets with no documents.
fn add_empty_sets(count: Int) {
  _ = run_sql("""
    insert into shipment (credit_id, reference, documents)
    select 2, 'E' || n, '\{}' from generate_series(1, {count}::int) n
    """)
}

test "a set can be a credit's 500th, but not its 501st" {
  with_server(() => {
    ann = add_clerk("ann")
    (x, y) = add_two_credits(ann)
    sets = ["S1", "S2"].map(reference => add_shipment(ann, x, reference, pepper_documents()))
    add_empty_sets(499)
    expect move(ann, sets[0], y).status() == 200
    expect refusal(move(ann, sets[1], y)) == "409 credit_full"
    expect ann.get(sets[1]).int_at("credit_id") == 1
    expect move(ann, sets[0], y).status() == 200
  })
}

// Pads the third set until all that there are take this many bytes. `{"pad": ""}` takes 11.
fn pad_to(bytes: Int) {
  _ = run_sql("""
    update shipment set documents = jsonb_build_object('pad', repeat('x',
      ({bytes} - 11 - (select sum(document_bytes) from shipment where id <> 3))::int))
    where id = 3
    """)
}

test "a set can take a credit to 8 MB, but not a byte past it" {
  with_server(() => {
    ann = add_clerk("ann")
    (x, y) = add_two_credits(ann)
    shipment = add_shipment(ann, x, "S1", pepper_documents())
    add_empty_sets(2)

    pad_to(8_000_001)
    expect refusal(move(ann, shipment, y)) == "409 credit_full"
    expect ann.get(shipment).int_at("credit_id") == 1
    pad_to(8_000_000)
    expect move(ann, shipment, y).int_at("credit_id") == 2
  })
}

test "a set that's moved as it's presented goes under just the credit that it ends up under" {
  with_server(() => {
    (ann, bo) = (add_clerk("ann"), add_clerk("bo"))
    (x, y) = add_two_credits(ann)
    shipment = add_shipment(ann, x, "S1", pepper_documents())
    statuses = simulate(only: [], () => tasks.map_index(2, i => {
      if i == 0 { return ann.post("{shipment}/present", `{}`).status() }
      move(bo, shipment, y).status()
    }))

    expect statuses == [200, 200] or statuses == [200, 409]
    (under, other) = if statuses[1] == 200 { (y, x) } else { (x, y) }
    expect ann.get("{under}/balance").json_at("goods.0.presented") == "15.000"
    expect ann.get("{under}/presentations").int_at("items.size") == 1
    expect remaining(ann, other) == "52.500 in goods, 210000.000 in value"
    expect ann.get("{other}/presentations").int_at("items.size") == 0
  })
}

test "a document that's entered as its set moves is kept" {
  with_server(() => {
    (ann, bo) = (add_clerk("ann"), add_clerk("bo"))
    (x, y) = add_two_credits(ann)
    shipment = add_shipment(ann, x, "S1", pepper_documents())
    statuses = simulate(only: [], () => tasks.map_index(2, i => {
      if i == 0 { return put_insurance(ann, shipment, policy()).status() }
      move(bo, shipment, y).status()
    }))

    expect statuses == [200, 200]
    expect ann.get(shipment).int_at("credit_id") == 2
    expect ann.get(shipment).json_at("documents")
      == json.encode(Documents { ..pepper_documents(), insurance: policy() })
  })
}

test "when clerks move and start sets at once, only one gets a reference or a credit's last place" {
  is_last_place = each(false, true)
  with_server(() => {
    clerks = [add_clerk("ann"), add_clerk("bo"), add_clerk("cy")]
    (x, y) = add_two_credits(admin())
    sources = [x, add_credit(admin(), number: "Z")]
    references = [1, 2, 3].map(n => if is_last_place { "S{n}" } else { "S1" })
    sets = [0, 1].map(i => add_shipment(admin(), sources[i], references[i], Documents {}))
    if is_last_place { add_empty_sets(499) }

    replies = simulate(only: [], () => tasks.map_index(3, i => {
      if i == 2 { start_shipment(clerks[i], y, references[i]) } else { move(clerks[i], sets[i], y) }
    }))

    refused = if is_last_place { "409 credit_full" } else { "409 already_entered" }
    expect replies.filter(reply => reply.status() > 201).map(refusal) == [refused, refused]
    for i, shipment in sets {
      expect "/credits/{admin().get(shipment).int_at("credit_id")}"
        == if replies[i].status() == 200 { y } else { sources[i] }
    }
  })
}

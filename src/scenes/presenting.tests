// Presenting a set to the bank, and each refusal to.
import json
import tasks
import /src/documents { Documents, InvoiceLine }
import /src/main { with_server }
import /src/samples { pepper_documents, pepper_terms, tea_documents, tea_invoice }
import ./steps {
  add_amendment, add_clerk, add_credit, add_shipment, admin, findings_on_lines, force_presentation,
  notice, present_on, put_documents, put_exactly, refusal, skip, waive,
}

with main

test "a presented set can't be changed, and keeps its verdict through time and amendments" {
  with_server(() => {
    ann = add_clerk("ann")
    credit = add_credit(ann)
    shipment = add_shipment(ann, credit, "S1", tea_documents())
    presented = ann.post("{shipment}/present", `{}`)
    expect presented.text_at("presented_on") == "2027-03-01"
    expect presented.text_at("verdict") == "clean"

    invoice = json.encode(tea_invoice(1))
    expect refusal(ann.put("{shipment}/invoice", invoice)) == "409 already_presented"
    expect refusal(ann.delete(shipment)) == "409 already_presented"
    expect refusal(ann.post("{shipment}/present", `{}`)) == "409 already_presented"
    _ = ann.post("{add_amendment(ann, credit, 1, `{"freight":"collect"}`)}/accept", notice)
    skip(24h * 90)
    expect ann.get(shipment).body == presented.body
  })
}

test "a discrepant set only goes knowingly, and stays on record when it comes back" {
  with_server(() => {
    ann = add_clerk("ann")
    credit = add_credit(ann)
    shipment = add_shipment(ann, credit, "S1", samples.mistyped("Pte Ltd", "Ltd"))
    expect refusal(ann.post("{shipment}/present", `{"despite":["other"]}`)) == "409 discrepant"
    expect refusal(ann.post("{shipment}/reopen", "")) == "409 not_presented"
    expect force_presentation(ann, shipment).text_at("verdict") == "discrepant"

    expect ann.post("{shipment}/reopen", "").status() == 200
    expect ann.put("{shipment}/invoice", json.encode(tea_invoice())).text_at("verdict") == "clean"
    expect ann.delete(shipment).status() == 204
    history = ann.get("{credit}/presentations")
    expect history.text_at("items.0.documents.invoice.seller") == "Merlion Exports Ltd"
    expect history.text_at("items.0.discrepancies.items.0.field") == "seller"
  })
}

test "a set is judged for the day that it reached the bank, which can't be in the future" {
  with_server(() => {
    ann = add_clerk("ann")
    shipment = add_shipment(ann, add_credit(ann), "S1", tea_documents(shipped: "02-05"))
    expect ann.get(shipment).text_at("verdict") == "discrepant"
    expect ann.get("{shipment}?on=2027-02-26").text_at("verdict") == "clean"
    path = "{shipment}/present"
    expect refusal(ann.post(path, `{"presented_on":"2027-03-02"}`)) == "400 future_date"
    expect ann.post(path, `{"presented_on":"2027-02-26"}`).text_at("verdict") == "clean"
  })
}

test "a late set that comes back can't be recorded again as on time" {
  with_server(() => {
    ann = add_clerk("ann")
    credit = add_credit(ann, pepper_terms())
    late = add_shipment(ann, credit, "S1", pepper_documents(shipped: "01-30"))
    expect force_presentation(ann, late).text_at("discrepancies.0.kind") == "late_presentation"
    expect ann.post("{late}/reopen", "").status() == 200

    expect refusal(present_on(ann, late, "02-09")) == "409 before_last_presentation"
    expect ann.get("{credit}/presentations").int_at("items.size") == 1
    expect force_presentation(ann, late).text_at("verdict") == "discrepant"

    other = add_shipment(ann, credit, "S2", pepper_documents(shipped: "01-30"))
    expect present_on(ann, other, "02-09").text_at("verdict") == "clean"
  })
}

test "a canceled set's presentations hold back no new set, even with the same papers" {
  with_server(() => {
    ann = add_clerk("ann")
    credit = add_credit(ann, pepper_terms())
    set = pepper_documents(shipped: "01-30")
    late = add_shipment(ann, credit, "S1", set)
    expect force_presentation(ann, late).text_at("verdict") == "discrepant"
    expect ann.post("{late}/reopen", "").status() == 200
    expect ann.delete(late).status() == 204

    again = add_shipment(ann, credit, "S1", Documents {})
    put_exactly(ann, again, set)
    expect present_on(ann, again, "02-09").text_at("verdict") == "clean"
    expect ann.get("{credit}/presentations").int_at("items.size") == 2
  })
}

test "a set is taken on just those days that aren't before any of its own presentations" {
  with_server(() => {
    ann = add_clerk("ann")
    credit = add_credit(ann, pepper_terms())

    // Each set tries one of the 27 ways to pick three days in turn, out of three.
    for way in 0..27 {
      shipment = add_shipment(ann, credit, "S{way}", pepper_documents(1, shipped: "02-01"))
      var taken = List<Int>()
      for day in [10 + way / 9, 10 + way / 3 % 3, 10 + way % 3] {
        goes_back = taken.any(earlier => earlier > day)
        expect present_on(ann, shipment, "02-{day}").status() == if goes_back { 409 } else { 200 }
        expect ann.post("{shipment}/reopen", "").status() == if goes_back { 409 } else { 200 }
        if not goes_back { taken.push(day) }
      }
    }
  })
}

test "a set is refused for being with the bank, its day, its invoice and then its discrepancies" {
  with_server(() => {
    ann = add_clerk("ann")
    var set = pepper_documents()
    shipment = add_shipment(ann, add_credit(ann, pepper_terms()), "S1", set)
    expect present_on(ann, shipment, "02-28").status() == 200
    expect refusal(present_on(ann, shipment, "03-02")) == "409 already_presented"

    expect ann.post("{shipment}/reopen", "").status() == 200
    if edit set.invoice is some(invoice) {
      invoice.currency = "EUR"
      invoice.buyer = "Other"
    }

    put_documents(ann, shipment, set)
    expect refusal(present_on(ann, shipment, "03-02")) == "400 future_date"
    expect refusal(present_on(ann, shipment, "02-27")) == "409 before_last_presentation"
    expect refusal(present_on(ann, shipment, "03-01")) == "409 uncountable"

    if edit set.invoice is some(invoice) { invoice.currency = "USD" }
    put_documents(ann, shipment, set)
    expect refusal(present_on(ann, shipment, "03-01")) == "409 discrepant"
  })
}

test "no presented set is in a currency or a unit that can't be counted" {
  with_server(() => {
    ann = add_clerk("ann")
    credit = add_credit(ann)
    sets = [Documents {}, samples.mistyped("USD", "SGD"), samples.mistyped("KG", "LB")]
    for index, set in sets {
      shipment = add_shipment(ann, credit, "S{index}", set)
      expect refusal(force_presentation(ann, shipment)) == "409 uncountable"
    }

    only_rice =
      samples.mistyped(`"TEA","description":"Black tea, grade OP"`, `"RICE","description":"Rice"`)
    with_rice = add_shipment(ann, credit, "RICE", only_rice)
    expect force_presentation(ann, with_rice).status() == 200
    rice = `{"new_goods":[{"code":"RICE","description":"Rice","unit":"G","quantity":9}]}`
    amendment = add_amendment(ann, credit, 1, rice)
    expect refusal(ann.post("{amendment}/accept", notice)) == "409 uncountable"
  })
}

// Its invoice and packing list give 45 tonnes of the credit's pepper, but as PPE.
fn miscoded(description: Str) -> Documents {
  text = json.encode(pepper_documents(45)).replace("PEP", "PPE")
  json.decode<Documents>(text.replace("Black pepper FAQ 550 g/l", description))
}

test "the credit's goods can't be presented under a mistyped code, knowingly or with waivers" {
  with_server(() => {
    ann = add_clerk("ann")
    credit = add_credit(ann, pepper_terms())
    shipment = add_shipment(ann, credit, "S1", miscoded("BLACK PEPPER  FAQ 550 g/l"))
    expect refusal(force_presentation(ann, shipment)) == "409 uncountable"

    for found in findings_on_lines(ann, shipment) { _ = waive(ann, shipment, found.id) }
    expect ann.get(shipment).text_at("verdict") == "waived"
    expect refusal(ann.post("{shipment}/present", `{}`)) == "409 uncountable"

    put_documents(ann, shipment, pepper_documents(45))
    expect ann.post("{shipment}/present", `{}`).text_at("verdict") == "clean"
    expect ann.get("{credit}/balance").json_at("goods.0.remaining") == "7.500"
  })
}

test "a mistyped code is told by the terms in force, and holds up no amendment" {
  with_server(() => {
    ann = add_clerk("ann")
    credit = add_credit(ann, pepper_terms())
    sets = ["S1", "S2"].map(reference => add_shipment(ann, credit, reference, miscoded("Pepper")))
    reworded = add_amendment(ann, credit, 1, `{"goods":[{"code":"PEP","description":"Pepper"}]}`)
    presented = force_presentation(ann, sets[0])
    expect presented.status() == 200

    expect ann.post("{reworded}/accept", notice).status() == 200
    expect ann.get(sets[0]).body == presented.body
    expect refusal(force_presentation(ann, sets[1])) == "409 uncountable"
  })
}

test "samples that the credit doesn't name can still be presented" {
  with_server(() => {
    ann = add_clerk("ann")
    var set = pepper_documents()
    if edit set.invoice is some(invoice) {
      invoice.lines.push(InvoiceLine {
        goods: "SAMPLE",
        description: "White pepper samples",
        quantity: 2,
        unit: "KG",
        unit_price: 0,
        amount: 0,
      })
    }

    shipment = add_shipment(ann, add_credit(ann, pepper_terms()), "S1", set)
    expect force_presentation(ann, shipment).text_at("verdict") == "discrepant"
    expect ann.get(shipment).text_at("presented_on") == "2027-03-01"
  })
}

test "when clerks enter and present sets at once, only as many are clean as the credit covers" {
  with_server(() => {
    clerks = [add_clerk("ann"), add_clerk("bo"), add_clerk("cy")]
    credit = add_credit(admin())
    sets = [1, 2, 3].map(n => add_shipment(admin(), credit, "S{n}", Documents {}))
    _ = tasks.map_index(3, i => {
      put_documents(clerks[i], sets[i], tea_documents(700))
      clerks[i].post("{sets[i]}/present", `{}`).status()
    })

    verdicts = sets.map(path => admin().get(path).text_at("verdict"))
    expect verdicts.count(verdict => verdict == "clean") == 1
    expect admin().get("{credit}/presentations").int_at("items.size") == 1
  })
}

test "a retry doesn't present a set twice, even if a reply is lost" {
  with_server(() => {
    ann = add_clerk("ann")
    credit = add_credit(ann)
    path = "{add_shipment(ann, credit, "S1", tea_documents())}/present"
    retrying = ann.with_header("idempotency-key", "k")
    _ = simulate(only: [:lost_reply], () => retrying.post(path, `{}`))
    expect retrying.post(path, `{}`).text_at("verdict") == "clean"
    expect ann.get("{credit}/presentations").int_at("items.size") == 1
  })
}

test "a set that's changed as it's presented goes as it was checked, or not at all" {
  with_server(() => {
    (ann, bo) = (add_clerk("ann"), add_clerk("bo"))
    shipment = add_shipment(ann, add_credit(ann), "S1", tea_documents())
    statuses = simulate(only: [], () => tasks.map_index(2, i => {
      if i == 0 { return ann.post("{shipment}/present", `{}`).status() }
      bo.put("{shipment}/invoice", json.encode(tea_invoice(2_000))).status()
    }))

    expect statuses.sorted() == [200, 409]
    expect ann.get(shipment).text_at("verdict")
      == if statuses[0] == 200 { "clean" } else { "discrepant" }
  })
}

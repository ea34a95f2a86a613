// What a buyer's waiver covers, and what ends it.
import /src/documents { Documents, Line }
import /src/main { with_server }
import /src/samples {
  DrawnLine, Spelling, on, pepper, pepper_by_lines, pepper_documents, pepper_terms, tea_documents,
  unpacked_terms, with_box, with_claused_bill,
}
import ./steps {
  add_amendment, add_clerk, add_credit, add_shipment, are_waived, findings, findings_on_lines,
  force_presentation, kinds, notice, put_documents, refusal, waive, waive_first,
}

with main

test "a waiver doesn't cover the same discrepancy on another shipment" {
  with_server(() => {
    ann = add_clerk("ann")
    credit = add_credit(ann)
    sets =
      ["S1", "S2"].map(name => add_shipment(ann, credit, name, samples.mistyped("Pte Ltd", "Ltd")))
    expect refusal(waive(ann, sets[0], "anything")) == "409 no_such_discrepancy"
    waiver_id = waive_first(ann, sets[0]).int_at("id")
    expect refusal(waive_first(ann, sets[0])) == "409 already_entered"

    expect ann.get(sets[0]).int_at("discrepancies.0.waiver_id") == waiver_id
    expect sets.map(path => ann.get(path).text_at("verdict")) == ["waived", "discrepant"]
    expect refusal(ann.post("{sets[1]}/present", `{}`)) == "409 discrepant"
    expect ann.delete("/waivers/{waiver_id}").status() == 204
    expect ann.get(sets[0]).text_at("verdict") == "discrepant"
  })
}

test "waiving an excess doesn't make a set clean, cover a larger one, or raise the limit" {
  with_server(() => {
    ann = add_clerk("ann")
    credit = add_credit(ann)
    shipment = add_shipment(ann, credit, "S1", tea_documents(1_110))
    _ = waive_first(ann, shipment)
    expect ann.get(shipment).text_at("verdict") == "waived"

    put_documents(ann, shipment, tea_documents(1_120))
    expect ann.get(shipment).text_at("verdict") == "discrepant"
    expect ann.get("{shipment}/waivers").text_at("items.0.discrepancy.found") == "1110.000 in all"
    _ = waive_first(ann, shipment)
    expect ann.post("{shipment}/present", `{}`).text_at("verdict") == "waived"

    next = add_shipment(ann, credit, "S2", tea_documents(1))
    expect ann.get(next).text_at("discrepancies.0.kind") == "over_quantity"
  })
}

test "waiving a conflict of one kilo doesn't cover a conflict of one tonne" {
  with_server(() => {
    ann = add_clerk("ann")
    in_kilos = pepper_by_lines(pepper(15, "KG"), [pepper(14, "KG")])
    shipment = add_shipment(ann, add_credit(ann, pepper_terms()), "S1", in_kilos)
    expect ann.get(shipment).text_at("discrepancies.2.kind") == "documents_conflict"
    expect waive(ann, shipment, ann.get(shipment).text_at("discrepancies.2.id")).status() == 201

    put_documents(ann, shipment, pepper_by_lines(pepper(15, "MT"), [pepper(14, "MT")]))
    expect ann.get(shipment).text_at("verdict") == "discrepant"
    expect refusal(ann.post("{shipment}/present", `{}`)) == "409 discrepant"
  })
}

test "waiving the price of one tonne doesn't cover forty, and outlasts another correction" {
  with_server(() => {
    ann = add_clerk("ann")
    var set = pepper_documents(1, 4_100)
    shipment = add_shipment(ann, add_credit(ann, pepper_terms()), "S1", set)
    _ = waive_first(ann, shipment)
    expect ann.get(shipment).text_at("verdict") == "waived"

    if edit set.invoice is some(invoice) { invoice.issued_on = on("02-26") }
    put_documents(ann, shipment, set)
    expect ann.get(shipment).text_at("verdict") == "waived"

    put_documents(ann, shipment, pepper_documents(40, 4_100))
    expect ann.get(shipment).text_at("verdict") == "discrepant"
    expect findings(ann, shipment)
      == ["differs_from_credit on invoice: 4100.000000, not 4000.000000"]
    expect not ann.get(shipment).contains("waiver_id")
  })
}

test "waiving a packing list's unit doesn't cover ten times as many kilos" {
  with_server(() => {
    ann = add_clerk("ann")
    var set = pepper_documents()
    if edit set.packing_list is some(list) {
      list.lines = [Line { goods: "PEP", quantity: 15_000, unit: "KG" }]
    }

    shipment = add_shipment(ann, add_credit(ann, pepper_terms()), "S1", set)
    _ = waive_first(ann, shipment)
    expect ann.get(shipment).text_at("verdict") == "waived"

    if edit set.packing_list is some(list) { list.lines[0].quantity = 150_000 }
    put_documents(ann, shipment, set)
    expect ann.get(shipment).text_at("verdict") == "discrepant"
  })
}

// Each document has this one line. The credit has no tea, and the invoice's description, price and
// amount are wrong, so between them the cases have every discrepancy that a line can.
fn with_only(drawn: DrawnLine) -> Documents {
  samples.with_lines([drawn.line()], [drawn.line()], [drawn.line()])
}

test "a waiver on a line covers no other quantity, and lasts while the quantity and unit do" {
  waived = DrawnLine { is_tea: each(false, true), quantity: 2, spelling: each(Spelling.all) }
  with_server(() => {
    ann = add_clerk("ann")
    var asked = pepper_terms()
    asked.goods[0].code = "PEPPER"  // A drawn line has that code, or else is for tea.
    shipment = add_shipment(ann, add_credit(ann, asked), "S1", with_only(waived))
    for found in findings_on_lines(ann, shipment) {
      expect waive(ann, shipment, found.id).status() == 201
    }

    for quantity in 1..=3 {
      for spelling in Spelling.all {
        var set = with_only(DrawnLine { ..waived, quantity, spelling })
        if edit set.invoice is some(invoice) {
          invoice.buyer = "Other"
          invoice.lines[0].description = invoice.lines[0].description.upper_ascii()
        }

        put_documents(ann, shipment, set)
        is_same = quantity == waived.quantity and spelling.unit == waived.spelling.unit
        for found in findings_on_lines(ann, shipment) {
          is_covered = found.waiver_id is not none
          expect quantity == waived.quantity or not is_covered
          if found.field() is "lines.0.unit" | "lines.0.description" | "lines.0.unit_price" {
            expect is_covered == is_same
          }
        }
      }
    }
  })
}

test "a waiver of a line's wrong amount survives a change of only its unit" {
  with_server(() => {
    ann = add_clerk("ann")
    set = samples.with_lines([pepper(15, "MT")], [], [])
    shipment = add_shipment(ann, add_credit(ann, pepper_terms()), "S1", set)
    for found in findings_on_lines(ann, shipment) { _ = waive(ann, shipment, found.id) }

    put_documents(ann, shipment, samples.with_lines([pepper(15, "KG")], [], []))
    covered = findings_on_lines(ann, shipment).filter(each => each.waiver_id is not none)
    expect covered.map(each => each.field()) == ["lines.0.amount"]
  })
}

test "waiving a box of free samples doesn't cover a machine, or samples at a price" {
  with_server(() => {
    ann = add_clerk("ann")
    shipment =
      add_shipment(ann, add_credit(ann, unpacked_terms()), "S1", with_box("Free samples", 0))
    expect kinds(ann, shipment) == ["unknown_goods"]
    _ = waive_first(ann, shipment)
    put_documents(ann, shipment, with_box("FREE  samples", 0))
    expect ann.get(shipment).text_at("verdict") == "waived"

    for set in [
      with_box("Grinding machine", 100_000),
      with_box("Grinding machine", 0),
      with_box("Free samples", 100_000),
    ] {
      put_documents(ann, shipment, set)
      expect ann.get(shipment).text_at("verdict") == "discrepant"
      expect refusal(ann.post("{shipment}/present", `{}`)) == "409 discrepant"
    }
  })
}

test "goods that the credit lacks are shown with all that the invoice says of them" {
  with_server(() => {
    ann = add_clerk("ann")
    set = with_box("Grinding machine", 100_000)
    shown = ann.get(add_shipment(ann, add_credit(ann, unpacked_terms()), "S1", set))
    fields = ["found", "description", "unit_price", "amount", "currency"]
    expect fields.map(name => shown.json_at("discrepancies.0.{name}"))
      == [`"1.000 BOX of X"`, `"Grinding machine"`, "100000.000000", "100000.000", `"USD"`]
  })
}

test "the buyer may waive after the set has gone, one discrepancy at a time" {
  with_server(() => {
    ann = add_clerk("ann")
    shipment = add_shipment(ann, add_credit(ann), "S1", tea_documents(1_110, "02-05"))
    shown = force_presentation(ann, shipment)
    _ = waive(ann, shipment, shown.text_at("discrepancies.0.id"))
    expect ann.get(shipment).text_at("verdict") == "discrepant"
    _ = waive(ann, shipment, shown.text_at("discrepancies.1.id"))
    expect ann.get(shipment).text_at("verdict") == "waived"
  })
}

test "a waiver can be deleted while its set is with the bank, which leaves the record alone" {
  with_server(() => {
    ann = add_clerk("ann")
    credit = add_credit(ann, pepper_terms())
    shipment = add_shipment(ann, credit, "S1", with_claused_bill())
    waiver = "/waivers/{waive_first(ann, shipment).int_at("id")}"
    expect ann.post("{shipment}/present", `{}`).text_at("verdict") == "waived"
    record = ann.get("{credit}/presentations").body

    expect ann.delete(waiver).status() == 204
    expect ann.get(shipment).text_at("verdict") == "discrepant"
    expect ann.get("{shipment}/waivers").int_at("items.size") == 0
    expect ann.get("{credit}/presentations").body == record
    expect ann.delete(waiver).status() == 404
  })
}

test "a waiver still counts once an amendment has changed the buyer" {
  with_server(() => {
    ann = add_clerk("ann")
    credit = add_credit(ann, pepper_terms())
    var set = with_claused_bill()
    shipment = add_shipment(ann, credit, "S1", set)
    _ = waive_first(ann, shipment)

    _ = ann.post("{add_amendment(ann, credit, 1, `{"applicant":"Baltic Spice"}`)}/accept", notice)
    expect kinds(ann, shipment) == ["differs_from_credit", "claused"]
    expect are_waived(ann, shipment) == [false, true]

    if edit set.invoice is some(invoice) { invoice.buyer = "Baltic Spice" }
    put_documents(ann, shipment, set)
    expect ann.get(shipment).text_at("verdict") == "waived"
  })
}

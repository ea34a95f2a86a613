// Credits that ask for their goods in instalments.
import json
import /src/amendments { Changes, GoodsChange }
import /src/documents { Documents }
import /src/main { with_server }
import /src/samples { by_instalments, in_halves, pepper_documents, tea_documents, tea_terms }
import /src/values { Quantity }
import ./steps {
  add_amendment, add_clerk, add_credit, add_shipment, are_waived, credit_body, findings, kinds,
  notice, put_documents, refusal, waive_first,
}

with main

test "an instalment waits on the one before it" {
  with_server(() => {
    ann = add_clerk("ann")
    credit = add_credit(ann, samples.instalment_terms())
    march = add_shipment(ann, credit, "S2", tea_documents(600, "03-01"))
    expect ann.get(march).text_at("discrepancies.0.kind") == "missed_instalment"
    _ = add_shipment(ann, credit, "S1", tea_documents(400, "02-20"))
    expect ann.get(march).text_at("verdict") == "clean"
  })
}

test "terms can't ask for more in instalments than they allow in all" {
  with_server(() => {
    ann = add_clerk("ann")
    var asked = samples.instalment_terms()
    asked.goods.push(tea_terms().goods[1])
    asked.windows[0].instalment["PEPPER"] = 100
    credit = add_credit(ann, asked)

    dropped = Changes { goods: [GoodsChange { code: "PEPPER", quantity: 0 }] }
    in_part = add_amendment(ann, credit, 1, json.encode(dropped))
    expect ann.post("{in_part}/accept", notice).status() == 409

    asked.windows[1].instalment["PEPPER"] = 0.001
    expect refusal(ann.post("/credits", credit_body(asked, "LC-2"))) == "400 bad_terms"
    expect refusal(ann.put(credit, credit_body(asked))) == "400 bad_terms"

    with_windows = Changes { ..dropped, windows: samples.instalment_terms().windows }
    in_full = add_amendment(ann, credit, 2, json.encode(with_windows))
    expect ann.post("{in_full}/accept", notice).status() == 200
  })
}

fn a_day_early(tonnes: Quantity) -> Documents { pepper_documents(tonnes, shipped: "02-18") }

test "waiving a day early doesn't cover a part of an instalment, or twice as much" {
  with_server(() => {
    ann = add_clerk("ann")
    shipment = add_shipment(ann, add_credit(ann, in_halves(false)), "S1", a_day_early(25))
    expect kinds(ann, shipment) == ["shipped_outside_windows"]
    _ = waive_first(ann, shipment)
    expect ann.get(shipment).text_at("verdict") == "waived"

    put_documents(ann, shipment, a_day_early(1))
    expect are_waived(ann, shipment) == [true, false]
    expect findings(ann, shipment)[1] == "short_shipment: 1.000, not at least 23.750"
    expect refusal(ann.post("{shipment}/present", `{}`)) == "409 discrepant"

    put_documents(ann, shipment, a_day_early(50))
    expect are_waived(ann, shipment) == [true, false]
    expect findings(ann, shipment)[1]
      == "over_instalment: 50.000, not at most 26.250 in the window that closes on 2027-03-06"
    expect refusal(ann.post("{shipment}/present", `{}`)) == "409 discrepant"
  })
}

test "with partial shipments, a set that's a day early can be too large, but not too small" {
  with_server(() => {
    ann = add_clerk("ann")
    shipment = add_shipment(ann, add_credit(ann, in_halves(true)), "S1", a_day_early(1))
    expect kinds(ann, shipment) == ["shipped_outside_windows"]
    put_documents(ann, shipment, a_day_early(50))
    expect kinds(ann, shipment) == ["shipped_outside_windows", "over_instalment"]
  })
}

test "a set between two windows is held to the nearer or the earlier, and makes up neither" {
  with_server(() => {
    ann = add_clerk("ann")
    (first, second) = (samples.window("01-20", "02-09"), samples.window("02-19", "03-21"))
    credit = add_credit(ann, by_instalments([(first, 20), (second, 30)]))
    shipment = add_shipment(ann, credit, "S1", pepper_documents(30, shipped: "02-14"))
    expect kinds(ann, shipment)
      == ["shipped_outside_windows", "missed_instalment", "over_instalment"]
    expect ann.get("{credit}/balance").text_at("stopped_by") == "instalment_missed"

    put_documents(ann, shipment, pepper_documents(30, shipped: "02-15"))
    expect kinds(ann, shipment) == ["shipped_outside_windows", "missed_instalment"]
    expect ann.get("{credit}/balance").text_at("stopped_by") == "instalment_missed"
  })
}

// Entering, finding and correcting a credit.
import json
import server/scenarios { kill, start }
import /src/main { with_server }
import /src/samples { by_instalments, on, pepper_documents, pepper_terms, tea_documents, tea_terms }
import /src/terms { RequiredCertificate, Terms }
import ./steps {
  add_amendment, add_clerk, add_credit, add_shipment, credit_body, findings, notice, refusal,
  send_and_return,
}

with main

test "a credit is entered once, and only with terms that make sense" {
  with_server(() => {
    ann = add_clerk("ann")
    without_goods = credit_body(Terms { ..tea_terms(), goods: [] })
    expect refusal(ann.post("/credits", without_goods)) == "400 bad_terms"
    for (good, bad) in [("12000.000", "-1"), ("10.00", "101"), ("USD", "usd"), ("TEA", "tea")] {
      expect ann.post("/credits", credit_body().replace(good, bad)).status() == 400
    }

    expect ann.post("/credits", credit_body()).status() == 201
    expect refusal(ann.post("/credits", credit_body())) == "409 already_entered"
  })
}

test "every clerk can find and read a credit, even after a restart" {
  with_server(() => {
    (ann, bo) = (add_clerk("ann"), add_clerk("bo"))
    credit = add_credit(ann)
    _ = add_credit(ann, number: "LC-2")
    kill()
    start([])

    expect bo.get(credit).json_at("original_terms") == json.encode(tea_terms())
    expect bo.get("/credits").text_at("items.0.number") == "LC-2"
    expect bo.get("/credits?number=LC-1").int_at("items.size") == 1
    expect bo.get("/credits/99").status() == 404
  })
}

test "a mistyped credit can be corrected, until a set is presented or an amendment accepted" {
  with_server(() => {
    ann = add_clerk("ann")
    (presented, amended) = (add_credit(ann), add_credit(ann, number: "LC-2"))
    corrected = credit_body(Terms { ..tea_terms(), amount: 21_000 })
    expect ann.put(presented, corrected).json_at("terms.amount") == "21000.000"
    expect refusal(ann.put(amended, corrected)) == "409 already_entered"

    _ = ann.post("{add_shipment(ann, presented, "S1", tea_documents())}/present", `{}`)
    _ = ann.post("{add_amendment(ann, amended, 1, `{}`)}/accept", notice)
    for credit in [presented, amended] {
      expect refusal(ann.put(credit, credit_body(number: "LC-3"))) == "409 credit_in_use"
    }
  })
}

test "a correction is refused for its window, its instalments and then its certificates" {
  dotted = Terms { ..pepper_terms(), certificates: [RequiredCertificate { code: ".." }] }
  excess = Terms { ..dotted, windows: by_instalments([(pepper_terms().windows[0], 60)]).windows }
  early = Terms { ..excess, expires_on: on("04-29") }
  with_server(() => {
    ann = add_clerk("ann")
    credit = add_credit(ann, pepper_terms())
    replies = [early, excess, dotted].map(asked => ann.put(credit, credit_body(asked)))
    expect replies.all(reply => refusal(reply) == "400 bad_terms")
    expect replies.map(reply => reply.text_at("error")) == [
      "A shipment window can't close after the credit expires.",
      "The instalments ask for more of some goods than the credit allows in all.",
      "A certificate's code can't be . or .., or have one between slashes.",
    ]
  })
}

test "a credit can be corrected once its set has come back, which leaves the record alone" {
  with_server(() => {
    ann = add_clerk("ann")
    credit = add_credit(ann, pepper_terms())
    shipment = add_shipment(ann, credit, "S1", pepper_documents())
    send_and_return(ann, shipment)
    record = ann.get("{credit}/presentations").body

    expect ann.put(credit, credit_body(Terms { ..pepper_terms(), amount: 50_000 })).status() == 200
    expect findings(ann, shipment) == ["over_value: 60000.000 in all, not at most 52500.000 in all"]
    expect ann.get("{credit}/presentations").body == record
  })
}

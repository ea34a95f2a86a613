// The terms by which a credit or an amendment requires insurance or certificates.
import json
import /src/documents { Documents }
import /src/main { with_server }
import /src/samples { origin, pepper_documents, pepper_terms }
import ./steps {
  add_amendment, add_clerk, add_credit, add_shipment, credit_body, notice, post_amendment,
  put_certificate, refusal,
}

with main

// Returns the usual credit's JSON, with these members added to its terms.
fn credit_with(members: Str) -> Text {
  credit_body(pepper_terms()).replace(`"applicant"`, "{members},\"applicant\"")
}

fn with_risks(count: Int) -> Text {
  "\"insurance\":\{\"risks\":{json.encode(List.filled_by(count, n => "Risk {n}"))}}"
}

fn requiring(codes: [Text]) -> Text {
  "\"certificates\":[{codes.map(code => json.object().put("code", code).finish()).join(",")}]"
}

fn with_certificates(count: Int) -> Text { requiring(List.filled_by(count, n => "C{n}")) }

test "neither a credit nor an amendment takes a term that's out of range or repeats itself" {
  with_server(() => {
    ann = add_clerk("ann")
    credit = add_credit(ann, number: "LC-0")
    bad_terms: List<Text> = [
      `"insurance":{"cover_percent":99.99}`,
      `"insurance":{"cover_percent":200.01}`,
      `"insurance":{"cover_percent":110.001}`,
      `"insurance":{"risks":["War","WAR"]}`,
      `"insurance":{"risks":["War risks","Strikes"," war  risks"]}`,
      with_risks(21),
      `"certificates":[{"code":"ORIGIN"},{"code":"X"},{"code":"ORIGIN","origin":"Vietnam"}]`,
      `"certificates":[{"code":"origin"}]`,
      with_certificates(21),
    ]

    for term in bad_terms {
      expect ann.post("/credits", credit_with(term)).status() == 400
      expect post_amendment(ann, credit, 1, "\{{term}}").status() == 400
    }

    expect ann.get("{credit}/amendments").int_at("items.size") == 0
    good_terms: List<Text> = [
      `"insurance":{"cover_percent":100}`,
      `"insurance":{"cover_percent":200}`,
      with_risks(20),
      with_certificates(20),
    ]

    for at, term in good_terms {
      expect ann.post("/credits", credit_with(term).replace("LC-1", "LC-{at + 1}")).status() == 201
      expect post_amendment(ann, credit, at + 1, "\{{term}}").status() == 201
    }
  })
}

test "no credit, correction or amendment can require a certificate whose code has a part of dots" {
  with_server(() => {
    ann = add_clerk("ann")
    credit = add_credit(ann, pepper_terms(), "LC-0")
    before = ann.get(credit).body
    for code in [".", "..", "./A", "A/../B"] {
      term = requiring(["ORIGIN", code])
      expect ann.post("/credits", credit_with(term)).status() == 400
      expect refusal(ann.put(credit, credit_with(term))) == "400 bad_terms"
      expect refusal(post_amendment(ann, credit, 1, "\{{term}}")) == "400 bad_terms"
    }

    expect ann.get("/credits").int_at("items.size") == 1
    expect ann.get(credit).body == before
    expect ann.get("{credit}/amendments").int_at("items.size") == 0

    codes: List<Text> = ["A/B", "A.B", "..."]
    id = ann.post("/credits", credit_with(requiring(codes))).int_at("id")
    shipment = add_shipment(ann, "/credits/{id}", "S1", pepper_documents())
    for code in codes {
      _ = put_certificate(ann, shipment, code.replace("/", "%2F"), origin())
    }

    expect ann.get(shipment).text_at("verdict") == "clean"
  })
}

test "a certificate can be required just when it can be entered" {
  var codes = List<Text>(), longest: List<Text> = [""]
  for _ in 0..4 {
    longest = longest.flat_map(code => ["A", ".", "/"].map(next => code + next))
    codes += longest
  }

  with_server(() => {
    ann = add_clerk("ann")
    credit = add_credit(ann, pepper_terms(), "LC-1")
    shipment = add_shipment(ann, credit, "S1", Documents {})
    for at, code in codes + ["0", "-", "_", "A/./A", "A/.../A", "A/.A/A"] {
      (in_path, term) = (code.replace("/", "%2F"), requiring([code]))
      can_be_entered = put_certificate(ann, shipment, in_path, origin()).status() == 200
      _ = ann.delete("{shipment}/certificates/{in_path}")

      replies = [
        ann.post("/credits", credit_with(term).replace("LC-1", "NEW-{at}")),
        ann.put(credit, credit_with(term)),
        post_amendment(ann, credit, 1, "\{{term}}"),
      ]

      expect replies.map(reply => reply.status())
        == if can_be_entered { [201, 200, 201] } else { [400, 400, 400] }
      if can_be_entered { _ = ann.delete("/amendments/{replies[2].int_at("id")}") }
    }
  })
}

test "an amendment replaces the insurance term whole, and null removes it" {
  with_server(() => {
    ann = add_clerk("ann")
    _ = ann.post("/credits", credit_with(`"insurance":{"cover_percent":120,"risks":["War"]}`))
    _ = ann.post("{add_amendment(ann, "/credits/1", 1, `{"insurance":{}}`)}/accept", notice)
    expect ann.get("/credits/1").json_at("terms.insurance") == `{"cover_percent":110.00,"risks":[]}`
    _ = ann.post("{add_amendment(ann, "/credits/1", 2, `{"insurance":null}`)}/accept", notice)
    expect ann.get("/credits/1").json_at("terms") == json.encode(pepper_terms())
  })
}

test "an amendment replaces the list of certificates whole, or leaves it alone" {
  with_server(() => {
    ann = add_clerk("ann")
    _ = ann.post(
      "/credits",
      credit_with(`"certificates":[{"code":"A","issuer":"SGS"},{"code":"B"}]`),
    )
    for at, case in [
      (`{"certificates":[{"code":"A"}]}`, `[{"code":"A","by_shipment":false}]`),
      (`{"insurance":{}}`, `[{"code":"A","by_shipment":false}]`),
      (`{"certificates":[]}`, `[]`),
    ] {
      (changes, in_force) = case
      _ = ann.post("{add_amendment(ann, "/credits/1", at + 1, changes)}/accept", notice)
      expect ann.get("/credits/1").json_at("terms.certificates") == in_force
    }
  })
}

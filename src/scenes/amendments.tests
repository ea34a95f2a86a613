// Entering amendments, and recording the exporter's answers.
import json
import tasks
import /src/main { with_server }
import /src/samples { pepper_terms, tea_terms }
import /src/terms { Terms }
import ./steps {
  add_amendment, add_clerk, add_credit, add_shipment, admin, notice, post_amendment, refusal,
}

with main

test "an amendment changes nothing until all of it is accepted" {
  with_server(() => {
    ann = add_clerk("ann")
    credit = add_credit(ann)
    amendment = add_amendment(ann, credit, 1, `{"amount_change":500,"consignee":null}`)
    part = `{"notice":"Mr Tan's email","changes":{"amount_change":500}}`
    expect ann.post("{amendment}/accept", part).status() == 400
    expect ann.get(credit).json_at("terms") == json.encode(tea_terms())

    expect ann.post("{amendment}/accept", notice).int_at("recorded_by") == 2
    wanted = Terms { ..tea_terms(), amount: 12_500, consignee: none }
    expect ann.get(credit).json_at("terms") == json.encode(wanted)
    expect ann.get("{credit}/amendments").text_at("items.0.status") == "accepted"
    expect refusal(ann.post("{amendment}/reject", notice)) == "409 already_answered"
    expect refusal(ann.delete(amendment)) == "409 already_answered"
  })
}

test "an amendment that's rejected, deleted or doesn't fit the credit can't be accepted" {
  with_server(() => {
    ann = add_clerk("ann")
    credit = add_credit(ann)
    rejected = add_amendment(ann, credit, 1, `{"amount_change":1}`)
    deleted = add_amendment(ann, credit, 2, `{"amount_change":2}`)
    expect ann.post("{rejected}/reject", notice).text_at("status") == "rejected"
    expect ann.delete(deleted).status() == 204
    unfit = add_amendment(ann, credit, 2, `{"amount_change":3,"goods":[{"code":"RICE"}]}`)

    expect refusal(ann.post("{rejected}/accept", notice)) == "409 already_answered"
    expect ann.post("{deleted}/accept", notice).status() == 404
    expect refusal(ann.post("{unfit}/accept", notice)) == "409 bad_terms"
    expect ann.get(credit).json_at("terms") == json.encode(tea_terms())
  })
}

test "an amendment can't give some goods two quantities, but can give a quantity and a price" {
  with_server(() => {
    ann = add_clerk("ann")
    credit = add_credit(ann, pepper_terms())
    for twice in [
      `{"goods":[{"code":"PEP","quantity":60},{"code":"PEP","quantity":90}]}`,
      `{"goods":[{"code":"PEP","quantity":60},{"code":"PEP","quantity":60}]}`,
    ] {
      expect refusal(post_amendment(ann, credit, 1, twice)) == "400 repeated_field"
      expect ann.get("{credit}/amendments").int_at("items.size") == 0
    }

    both = `{"goods":[{"code":"PEP","quantity":60},{"code":"PEP","unit_price":3900}]}`
    expect ann.post("{add_amendment(ann, credit, 1, both)}/accept", notice).status() == 200
    expect ann.get(credit).json_at("terms.goods.0.quantity") == "60.000"
    expect ann.get(credit).json_at("terms.goods.0.unit_price") == "3900.000000"
  })
}

// Each field that an amendment can give for some goods, with its default too where it has one.
table Given     | field: Str    | value: Str {
  description   | "description" | `"Rice"`
  quantity      | "quantity"    | "9"
  tolerance     | "tolerance"   | `{"plus":5}`
  no_tolerance  | "tolerance"   | `{}`
  unit_price    | "unit_price"  | "2"
  no_unit_price | "unit_price"  | "null"
}

fn Given.member(self) -> Text { "\"{@field}\":{@value}" }

fn Given.entry(self, code: Str) -> Text { "\{\"code\":\"{code}\",{@member()}}" }

test "an amendment is refused just when it gives a field of the same goods twice, in any way" {
  first = each(Given.all)
  with_server(() => {
    ann = add_clerk("ann")
    credit = add_credit(ann)

    // New goods always give a description and a quantity.
    needed = [Given.description, Given.quantity]
    in_full = if needed.has(first) { copy needed[..] } else { needed[..] + [first] }
    rice = "\{\"code\":\"RICE\",\"unit\":\"KG\",{in_full.map(each => each.member()).join(",")}}"

    var cases: List<(Text, Bool)> = [("\"new_goods\":[{rice},{rice}]", true)]
    for second in Given.all {
      is_same = first.field == second.field
      apart = [first.entry("TEA"), second.entry("PEPPER"), second.entry("TEA")]
      cases += [
        ("\"goods\":[{apart.join(",")}]", is_same),
        ("\"goods\":[\{\"code\":\"TEA\",{first.member()},{second.member()}}]", is_same),
        ("\"new_goods\":[{rice}],\"goods\":[{second.entry("TEA")}]", false),
        (
          "\"new_goods\":[{rice}],\"goods\":[{second.entry("RICE")}]",
          in_full.any(each => each.field == second.field),
        ),
      ]
    }

    for at, case in cases {
      (changes, is_twice) = case
      expect post_amendment(ann, credit, at + 1, "\{{changes}}").status()
        == if is_twice { 400 } else { 201 }
    }
  })
}

test "an amendment is refused for a repeated field, its certificates and then its credit" {
  twice = `"goods":[{"code":"PEP","quantity":60},{"code":"PEP","quantity":90}]`
  dotted = `"certificates":[{"code":".."}]`
  with_server(() => {
    (ann, credit) = (add_clerk("ann"), "/credits/99")
    expect refusal(post_amendment(ann, credit, 1, "\{{twice},{dotted}}")) == "400 repeated_field"
    expect refusal(post_amendment(ann, credit, 1, "\{{dotted}}")) == "400 bad_terms"
    expect post_amendment(ann, credit, 1, `{}`).status() == 404
  })
}

test "of two amendments that contradict each other, only one is accepted, even at once" {
  with_server(() => {
    clerks = [add_clerk("ann"), add_clerk("bo")]
    credit = add_credit(clerks[0])
    cuts = [1, 2].map(number => add_amendment(admin(), credit, number, `{"amount_change":-7000}`))
    statuses = tasks.map_index(2, i => clerks[i].post("{cuts[i]}/accept", notice).status())
    expect statuses.sorted() == [200, 409]
    expect admin().get(credit).json_at("terms.amount") == "5000.000"
  })
}

test "documents are checked against an amendment only once it's accepted" {
  with_server(() => {
    ann = add_clerk("ann")
    credit = add_credit(ann)
    shipment = add_shipment(ann, credit, "S1", samples.mistyped("Singapore", "Port Klang"))
    amendment = add_amendment(ann, credit, 1, `{"ports_of_loading":["Port Klang"]}`)
    expect ann.get(shipment).text_at("discrepancies.0.expected") == "Singapore"
    expect ann.get(shipment).text_at("discrepancies.0.found") == "Port Klang"
    _ = ann.post("{amendment}/accept", notice)
    expect ann.get(shipment).int_at("discrepancies.size") == 0
  })
}

// Rows that an earlier version saved, and that this one would refuse or write another way.
import json { AsText }
import sql
import server/test_db
import /src/amendments { Changes, GoodsChange }
import /src/discrepancies { Discrepancies, Discrepancy, Written }
import /src/documents { Documents }
import /src/main { with_older_database, with_server }
import /src/samples {
  insured_in_euros, insured_terms, packed_in_kilos, pepper_documents, pepper_terms, tea_documents,
  tea_terms, unpacked_terms, with_box,
}
import /src/terms { RequiredCertificate, Terms }
import ./steps {
  add_amendment, add_clerk, add_credit, add_shipment, admin, findings, kinds, notice, pepper_left,
  present_on, refusal, run_sql, waive_first,
}

with main

// How many migrations there were before a set could move, when waivers and presentations named no
// credit.
const before_moves = 19

fn insert_credit(asked: Terms) -> Sql {
  """
    insert into credit (number, issuing_bank, currency, terms)
    values ('LC-1', 'ELBEDEHH', 'USD', {AsText(asked)})
    """
}

fn insert_shipment(set: Documents) -> Sql {
  "insert into shipment (credit_id, reference, documents) values (1, 'S1', {AsText(set)})"
}

// Each of two credits has one set, which is for too much tea. The first set is under the second
// credit, and the second is under the first.
fn two_old_sets() -> List<Sql> {
  [
    """
      insert into credit (number, issuing_bank, currency, terms)
      select 'LC-1', bank, 'USD', {AsText(tea_terms())} from unnest(array['A', 'B']) bank
      """,
    """
      insert into shipment (credit_id, reference, documents)
      select credit_id, 'S1', {AsText(tea_documents(1_110))} from unnest(array[2, 1]) credit_id
      """,
  ]
}

test "a token that an earlier version stored for the first admin is ended" {
  inserts: List<Sql> = ["update account set token_hash = sha256('old') where id = 1"]
  with_older_database(17, inserts, () => {
    expect test_db.rows("select id from account where token_hash is not null").is_empty()
  })
}

test "an amendment that was saved with a field twice can be accepted, and the later one counts" {
  with_server(() => {
    ann = add_clerk("ann")
    credit = add_credit(ann, pepper_terms())
    goods: List<GoodsChange> = [
      GoodsChange { code: "PEP", quantity: 60 },
      GoodsChange { code: "PEP", quantity: 90 },
    ]
    _ = run_sql("""
      insert into amendment (credit_id, number, changes)
      values (1, 1, {AsText(Changes { goods })})
      """)

    expect ann.post("/amendments/1/accept", notice).status() == 200
    expect ann.get(credit).json_at("terms.goods.0.quantity") == "90.000"
  })
}

test "a set that an earlier version let go back in time is held to its latest day" {
  inserts: List<Sql> = [
    insert_credit(pepper_terms()),
    insert_shipment(pepper_documents(shipped: "02-01")),
    """
      insert into presentation
        (shipment_id, presented_on, documents, discrepancies, recorded_by, returned_at)
      select id, day, documents, '\{"items":[]}', 1, now()
      from shipment, unnest(array['2027-02-20', '2027-02-10']::date[]) day
      """,
  ]

  with_older_database(18, inserts, () => {
    expect refusal(present_on(admin(), "/shipments/1", "02-19")) == "409 before_last_presentation"
    expect present_on(admin(), "/shipments/1", "02-20").status() == 200
  })
}

test "presentations that an earlier version recorded stay under their sets' credits" {
  presentations: List<Sql> = [
    """
      insert into presentation
        (shipment_id, presented_on, documents, discrepancies, recorded_by, returned_at)
      select id, '2027-02-26', documents, '\{"items":[]}', 1, case when id = 2 then now() end
      from shipment
      """,
    "update shipment set canceled_at = now() where id = 2",
  ]

  with_older_database(before_moves, two_old_sets() + presentations, () => {
    for (credit, shipment_id) in [(1, 2), (2, 1)] {
      listed = admin().get("/credits/{credit}/presentations")
      expect listed.int_at("items.size") == 1
      expect listed.int_at("items.0.shipment_id") == shipment_id
    }

    expect admin().post("/shipments/1/reopen", "").status() == 200
  })
}

test "a credit that was saved with the certificate A/../B still works, and an amendment can drop it" {
  certificates: List<RequiredCertificate> = [RequiredCertificate { code: "A/../B" }]
  with_server(() => {
    ann = add_clerk("ann")
    _ = run_sql(insert_credit(Terms { ..pepper_terms(), certificates }))
    _ = run_sql("""
      insert into amendment (credit_id, number, changes)
      values (1, 1, {AsText(Changes { certificates })})
      """)

    shipment = add_shipment(ann, "/credits/1", "S1", pepper_documents())
    for amendment in ["/amendments/1", add_amendment(ann, "/credits/1", 2, `{"amount_change":1}`)] {
      expect ann.post("{amendment}/accept", notice).status() == 200
      expect kinds(ann, shipment) == ["missing_document"]
    }

    _ = ann.post("{add_amendment(ann, "/credits/1", 3, `{"certificates":[]}`)}/accept", notice)
    expect ann.get(shipment).text_at("verdict") == "clean"
  })
}

test "a presented set is counted from its documents, whatever was recorded against it" {
  with_server(() => {
    ann = add_clerk("ann")
    credit = add_credit(ann, pepper_terms())
    shipment = add_shipment(ann, credit, "S1", packed_in_kilos())
    excess = Written { kind: :over_quantity, expected: "at most 52.500", found: "15000.000 in all" }

    _ = run_sql("""
      insert into presentation
        (credit_id, shipment_id, presented_on, documents, discrepancies, recorded_by)
      select 1, id, '2027-02-26', documents, {AsText(Discrepancies { items: [excess] })}, 1
      from shipment
      """)

    expect findings(ann, shipment) == ["over_quantity: 15000.000 in all, not at most 52.500"]
    expect pepper_left(ann, credit)
      == "15.000 presented, 0.000 open, 37.500 remaining, 37.500 can_ship"
  })
}

// The first set is with the bank, and has one discrepancy, which is waived. An earlier version
// wrote that discrepancy's JSON, and gave it this id.
fn with_old_waiver(asked: Terms, set: Documents, id: Str, discrepancy: Str, scene: fn()) {
  inserts: List<Sql> = [
    insert_credit(asked),
    insert_shipment(set),
    """
      insert into waiver (shipment_id, discrepancy_id, discrepancy, notice, recorded_by)
      values (1, {id}, {discrepancy}::text::jsonb, 'fax', 1)
      """,
    """
      insert into presentation (shipment_id, presented_on, documents, discrepancies, recorded_by)
      select 1, '2027-02-26', documents,
        jsonb_build_object('items', jsonb_build_array(discrepancy)), 1
      from shipment, waiver
      """,
  ]

  with_older_database(before_moves, inserts, scene)
}

fn expect_waived_until_reopened() {
  expect admin().get("/shipments/1").text_at("verdict") == "waived"
  expect admin().post("/shipments/1/reopen", "").text_at("verdict") == "discrepant"
  expect waive_first(admin(), "/shipments/1").status() == 201
  expect admin().get("/shipments/1").text_at("verdict") == "waived"
}

test "a waiver still covers what was recorded before discrepancies had units" {
  excess = `{"kind":"over_quantity","expected":"1","found":"2"}`
  with_old_waiver(tea_terms(), tea_documents(1_110), "924bf1b8438905e2", excess, () => {
    expect admin().get("/shipments/1").text_at("verdict") == "waived"
  })
}

test "a waiver from before a line's quantity was recorded only covers a set that's with the bank" {
  price = `{"kind":"differs_from_credit","document":"invoice","field":"lines.0.unit_price",`
    + `"goods":"PEP","expected":"4000.000000","found":"4100.000000","unit":"USD per MT"}`
  set = pepper_documents(1, 4_100)
  with_old_waiver(pepper_terms(), set, "62677cc9a892a999", price, expect_waived_until_reopened)
}

test "a waiver from before a policy's amount was recorded only covers a set that's with the bank" {
  currency = `{"kind":"differs_from_credit","document":"insurance","field":"currency",`
    + `"expected":"USD","found":"EUR"}`
  set = insured_in_euros(60_000)
  with_old_waiver(insured_terms(), set, "4a244f5a75cf77a5", currency, expect_waived_until_reopened)
}

test "a waiver from before unknown goods were described only covers a set that's with the bank" {
  unknown = `{"kind":"unknown_goods","document":"invoice","field":"lines.1.goods","goods":"X",`
    + `"expected":"goods in the credit","found":"1.000 BOX of X"}`
  set = with_box("Free samples", 0)
  with_old_waiver(unpacked_terms(), set, "b76496d352c40152", unknown, expect_waived_until_reopened)
}

test "a waiver that an earlier version saved still counts, under its set's credit" {
  excess = Discrepancy {
    kind: :over_quantity,
    goods: "TEA",
    expected: "at most 1100.000 in all",
    found: "1110.000 in all",
    basis: :figures_in("KG"),
  }

  waivers: List<Sql> = [
    """
      insert into waiver (shipment_id, discrepancy_id, discrepancy, notice, recorded_by)
      select id, {excess.id()}, {AsText(excess.written())}, 'fax', 1 from shipment
      """,
  ]

  with_older_database(before_moves, two_old_sets() + waivers, () => {
    for (credit_id, shipment) in [(1, "/shipments/2"), (2, "/shipments/1")] {
      expect admin().get(shipment).text_at("verdict") == "waived"
      expect admin().get("{shipment}/waivers").int_at("items.0.credit_id") == credit_id
      expect refusal(waive_first(admin(), shipment)) == "409 already_entered"
    }
  })
}

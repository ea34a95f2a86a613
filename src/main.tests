// Runs the real server beside an empty database, on a simulated network and clock, for the tests
// in scenes/. The clock starts on 2027-03-01, at 17:00 in Singapore.
import error
import json
import sql
import tasks
import server/access_test { Customer }
import server/db { Schema }
import server/scenarios { TestClient }
import server/test_db
import ./documents { Documents }
import ./samples {
  insured_terms, numbered, origin, pepper_documents, pepper_terms, policy, tea_documents,
  tea_invoice, tea_terms,
}
import ./terms { RequiredCertificate, Terms }
import ./values { Code, Quantity }
import ./scenes/steps {
  add_amendment, add_clerk, add_credit, add_shipment, add_two_credits, admin, are_waived,
  credit_body, document_bodies, findings, force_presentation, kinds, move, notice, present_on,
  put_exactly, put_insurance, refusal, run_sql, start_shipment, waive, waive_first,
}

with main

pub fn with_server(scene: fn()) { test_db.run(main, database.Migrations.steps, scene) }

// The server starts on a database that has had only its first migrations, and then the `inserts`.
pub fn with_older_database(migration_count: Int, inserts: [Sql], scene: fn()) {
  test_db.run(main, database.Migrations.steps[..migration_count], inserts: inserts, scene)
}

// ## Moving a set

fn remaining(clerk: TestClient, credit: Str) -> Text {
  left = clerk.get("{credit}/balance")
  "{left.json_at("goods.0.remaining")} in goods, {left.json_at("value.remaining")} in value"
}

// Returns all that's shown of the credits' sets, to compare with what's shown later.
fn views(clerk: TestClient, credits: [Text]) -> List<Text> {
  credits.flat_map(credit => {
    ["shipments", "balance", "deadlines", "presentations"].map(
      view => clerk.get("{credit}/{view}").body
    )
  })
}

test "a moved set keeps its id, reference and documents, and counts only under its new credit" {
  with_server(() => {
    ann = add_clerk("ann")
    (x, y) = add_two_credits(ann)
    unused = views(ann, [x])
    shipment = add_shipment(ann, x, "S1", pepper_documents())
    before = ann.get(shipment)

    moved = move(ann, shipment, y)
    expect moved.status() == 200
    expect moved.body == before.body.replace(`"credit_id":1`, `"credit_id":2`)
    expect moved.int_at("credit_id") == 2 and moved.text_at("verdict") == "clean"

    expect views(ann, [x]) == unused
    expect remaining(ann, x) == "52.500 in goods, 210000.000 in value"
    expect remaining(ann, y) == "37.500 in goods, 150000.000 in value"
    expect ann.get("{y}/shipments").json_at("items")
      == `[{"id":1,"reference":"S1","verdict":"clean","discrepancy_count":0}]`
    expect ann.get("{y}/deadlines").json_at("next")
      == `{"kind":"present","on":"2027-03-17","shipment_id":1}`

    expect ann.post("{shipment}/present", `{}`).status() == 200
    expect ann.get("{y}/presentations").int_at("items.0.shipment_id") == 1
    expect views(ann, [x]) == unused
  })
}

test "a moved set is checked against its new credit's number, insurance and certificates" {
  with_server(() => {
    ann = add_clerk("ann")
    asked = Terms { ..insured_terms(), certificates: [RequiredCertificate { code: "ORIGIN" }] }

    (x, y) = add_two_credits(ann, asked)
    certificates = Map.of_pairs([(Code("ORIGIN"), origin())])
    var set = Documents { ..pepper_documents(), insurance: policy(), certificates }
    if edit set.invoice is some(invoice) { invoice.credit_number = "Y" }

    first = add_shipment(ann, x, "S1", set)
    expect kinds(ann, first) == ["differs_from_credit"]
    expect move(ann, first, y).text_at("verdict") == "clean"
    expect ann.get(first).json_at("documents") == json.encode(set)

    second = add_shipment(ann, x, "S2", pepper_documents())
    expect ann.get(second).text_at("verdict") == "clean"
    expect move(ann, second, y).status() == 200
    expect kinds(ann, second) == ["missing_document", "missing_document"]
  })
}

test "a set can move to a credit with another buyer, currency and goods" {
  with_server(() => {
    ann = add_clerk("ann")
    shipment = add_shipment(ann, add_credit(ann, pepper_terms(), "X"), "S1", pepper_documents())
    other = credit_body(Terms { ..tea_terms(), applicant: "Baltic Spice" }).replace("USD", "EUR")
    expect ann.post("/credits", other).status() == 201

    expect move(ann, shipment, "/credits/2").status() == 200
    expect findings(ann, shipment) == [
      "differs_from_credit on invoice: Hansa Tee GmbH, not Baltic Spice",
      "differs_from_credit on invoice: USD, not EUR",
      "unknown_goods on invoice: 15.000 MT of PEP, not goods in the credit",
      "unknown_goods on packing_list: 15.000 MT of PEP, not goods in the credit",
    ]

    expect remaining(ann, "/credits/2") == "1100.000 in goods, 13200.000 in value"
    expect refusal(force_presentation(ann, shipment)) == "409 uncountable"
  })
}

test "a moved set is counted by when it was first entered, and after those with the bank" {
  with_server(() => {
    ann = add_clerk("ann")
    (x, y) = add_two_credits(ann)
    a = add_shipment(ann, x, "A", pepper_documents(30))
    b = add_shipment(ann, y, "B", pepper_documents(30))
    expect [a, b].map(path => ann.get(path).text_at("verdict")) == ["clean", "clean"]

    expect move(ann, a, y).text_at("verdict") == "clean"
    expect kinds(ann, b) == ["over_value", "over_quantity"]
    expect move(ann, a, x).text_at("verdict") == "clean"
    expect ann.get(b).text_at("verdict") == "clean"

    expect ann.post("{b}/present", `{}`).status() == 200
    expect move(ann, a, y).status() == 200
    expect ann.get(b).text_at("verdict") == "clean"
    expect kinds(ann, a) == ["over_value", "over_quantity"]
  })
}

test "a set can't move to a credit that has its reference, unless that's its own" {
  with_server(() => {
    ann = add_clerk("ann")
    (x, y) = add_two_credits(ann)
    ours = add_shipment(ann, x, "S1", pepper_documents())
    theirs = add_shipment(ann, y, "S1", pepper_documents())
    (shown, before) = (ann.get(ours).body, views(ann, [x, y]))

    expect refusal(move(ann, ours, y)) == "409 already_entered"
    expect views(ann, [x, y]) == before
    expect move(ann, ours, x).status() == 200
    expect move(ann, ours, x).body == shown
    expect views(ann, [x, y]) == before

    expect ann.delete(theirs).status() == 204
    expect move(ann, ours, y).int_at("credit_id") == 2
    expect start_shipment(ann, x, "S1").status() == 201
  })
}

test "only an open set moves, and only to a credit that exists" {
  with_server(() => {
    ann = add_clerk("ann")
    (x, y) = add_two_credits(ann)
    presented = add_shipment(ann, x, "S1", pepper_documents())
    canceled = add_shipment(ann, x, "S2", pepper_documents())
    open = add_shipment(ann, x, "S3", pepper_documents())
    expect ann.post("{presented}/present", `{}`).status() == 200
    expect ann.delete(canceled).status() == 204
    before = views(ann, [x, y])

    for credit in [x, y] {
      expect refusal(move(ann, presented, credit)) == "409 already_presented"
      expect move(ann, canceled, credit).status() == 404
      expect move(ann, "/shipments/99", credit).status() == 404
    }

    expect move(ann, open, "/credits/99").status() == 404
    expect move(ann, presented, "/credits/99").status() == 404
    expect ann.post("{open}/move", `{}`).status() == 400
    expect views(ann, [x, y]) == before
  })
}

test "a set that comes back and moves leaves its record behind, and still can't go back in time" {
  with_server(() => {
    ann = add_clerk("ann")
    (x, y) = add_two_credits(ann)
    shipment = add_shipment(ann, x, "S1", pepper_documents())
    expect present_on(ann, shipment, "02-27").status() == 200
    expect ann.post("{shipment}/reopen", "").status() == 200
    record = ann.get("{x}/presentations").body

    expect move(ann, shipment, y).status() == 200
    expect remaining(ann, x) == "52.500 in goods, 210000.000 in value"
    expect ann.get("{y}/presentations").int_at("items.size") == 0
    expect refusal(present_on(ann, shipment, "02-26")) == "409 before_last_presentation"

    expect present_on(ann, shipment, "02-28").text_at("verdict") == "clean"
    expect ann.get("{x}/presentations").body == record
    expect ann.get("{y}/presentations").int_at("items.size") == 1
    expect ann.get("{y}/presentations").text_at("items.0.presented_on") == "2027-02-28"
  })
}

test "a waiver counts only under the credit that it was given under, and can be given under each" {
  with_server(() => {
    ann = add_clerk("ann")
    (x, y) = add_two_credits(ann)
    var set = pepper_documents()
    if edit set.transport_document is some(bill) { bill.is_claused = true }
    shipment = add_shipment(ann, x, "S1", set)
    claused = ann.get(shipment).text_at("discrepancies.0.id")
    under_x = waive(ann, shipment, claused).int_at("id")
    expect move(ann, shipment, x).text_at("verdict") == "waived"

    expect move(ann, shipment, y).text_at("verdict") == "discrepant"
    expect are_waived(ann, shipment) == [false]
    expect ann.get("{y}/shipments").text_at("items.0.verdict") == "discrepant"
    expect refusal(ann.post("{shipment}/present", `{}`)) == "409 discrepant"

    under_y = waive(ann, shipment, claused).int_at("id")
    expect ann.get(shipment).int_at("discrepancies.0.waiver_id") == under_y
    expect move(ann, shipment, x).int_at("discrepancies.0.waiver_id") == under_x
    listed = ann.get("{shipment}/waivers")
    expect [0, 1].map(at => listed.int_at("items.{at}.credit_id")) == [1, 2]
  })
}

// Gives the second credit this many sets with no documents.
fn add_empty_sets(count: Int) {
  _ = run_sql("""
    insert into shipment (credit_id, reference, documents)
    select 2, 'E' || n, '\{}' from generate_series(1, {count}::int) n
    """)
}

test "a set can be a credit's 500th, but not its 501st" {
  with_server(() => {
    ann = add_clerk("ann")
    (x, y) = add_two_credits(ann)
    sets = ["S1", "S2"].map(reference => add_shipment(ann, x, reference, pepper_documents()))
    add_empty_sets(499)
    expect move(ann, sets[0], y).status() == 200
    expect refusal(move(ann, sets[1], y)) == "409 credit_full"
    expect ann.get(sets[1]).int_at("credit_id") == 1
    expect move(ann, sets[0], y).status() == 200
  })
}

// Pads the third set until all that there are take this many bytes. `{"pad": ""}` takes 11.
fn pad_to(bytes: Int) {
  _ = run_sql("""
    update shipment set documents = jsonb_build_object('pad', repeat('x',
      ({bytes} - 11 - (select sum(document_bytes) from shipment where id <> 3))::int))
    where id = 3
    """)
}

test "a set can take a credit to 8 MB, but not a byte past it" {
  with_server(() => {
    ann = add_clerk("ann")
    (x, y) = add_two_credits(ann)
    shipment = add_shipment(ann, x, "S1", pepper_documents())
    add_empty_sets(2)

    pad_to(8_000_001)
    expect refusal(move(ann, shipment, y)) == "409 credit_full"
    expect ann.get(shipment).int_at("credit_id") == 1
    pad_to(8_000_000)
    expect move(ann, shipment, y).int_at("credit_id") == 2
  })
}

test "a set that's moved as it's presented goes under just the credit that it ends up under" {
  with_server(() => {
    (ann, bo) = (add_clerk("ann"), add_clerk("bo"))
    (x, y) = add_two_credits(ann)
    shipment = add_shipment(ann, x, "S1", pepper_documents())
    statuses = simulate(only: [], () => tasks.map_index(2, i => {
      if i == 0 { return ann.post("{shipment}/present", `{}`).status() }
      move(bo, shipment, y).status()
    }))

    expect statuses == [200, 200] or statuses == [200, 409]
    (under, other) = if statuses[1] == 200 { (y, x) } else { (x, y) }
    expect ann.get("{under}/balance").json_at("goods.0.presented") == "15.000"
    expect ann.get("{under}/presentations").int_at("items.size") == 1
    expect remaining(ann, other) == "52.500 in goods, 210000.000 in value"
    expect ann.get("{other}/presentations").int_at("items.size") == 0
  })
}

test "a document that's entered as its set moves is kept" {
  with_server(() => {
    (ann, bo) = (add_clerk("ann"), add_clerk("bo"))
    (x, y) = add_two_credits(ann)
    shipment = add_shipment(ann, x, "S1", pepper_documents())
    statuses = simulate(only: [], () => tasks.map_index(2, i => {
      if i == 0 { return put_insurance(ann, shipment, policy()).status() }
      move(bo, shipment, y).status()
    }))

    expect statuses == [200, 200]
    expect ann.get(shipment).int_at("credit_id") == 2
    expect ann.get(shipment).json_at("documents")
      == json.encode(Documents { ..pepper_documents(), insurance: policy() })
  })
}

test "when clerks move and start sets at once, only one gets a reference or a credit's last place" {
  is_last_place = each(false, true)
  with_server(() => {
    clerks = [add_clerk("ann"), add_clerk("bo"), add_clerk("cy")]
    (x, y) = add_two_credits(admin())
    sources = [x, add_credit(admin(), number: "Z")]
    references = [1, 2, 3].map(n => if is_last_place { "S{n}" } else { "S1" })
    sets = [0, 1].map(i => add_shipment(admin(), sources[i], references[i], Documents {}))
    if is_last_place { add_empty_sets(499) }

    replies = simulate(only: [], () => tasks.map_index(3, i => {
      if i == 2 { start_shipment(clerks[i], y, references[i]) } else { move(clerks[i], sets[i], y) }
    }))

    refused = if is_last_place { "409 credit_full" } else { "409 already_entered" }
    expect replies.filter(reply => reply.status() > 201).map(refusal) == [refused, refused]
    for i, shipment in sets {
      expect "/credits/{admin().get(shipment).int_at("credit_id")}"
        == if replies[i].status() == 200 { y } else { sources[i] }
    }
  })
}

// ## Every route

// Leaves something in each state, for a test to work from.
fn set_up_clerks(name: Str) -> Customer {
  clerk = add_clerk(name)
  credit = add_credit(clerk, number: name.upper_ascii())
  _ = clerk.post("{add_amendment(clerk, credit, 1, `{"amount_change":1}`)}/accept", notice)
  _ = clerk.post("{add_amendment(clerk, credit, 2, `{"amount_change":2}`)}/reject", notice)
  _ = add_amendment(clerk, credit, 3, `{"amount_change":-12000}`)
  sets = ["S1", "S2"].map(reference => add_shipment(clerk, credit, reference, tea_documents(700)))
  _ = waive_first(clerk, sets[0])
  _ = clerk.post("{sets[0]}/present", `{}`)
  _ = waive_first(clerk, sets[1])
  Customer { people: [clerk], staff: [admin()], staff_only: ["/accounts/*"] }
}

// The clerks share every credit, so this is about strangers, forged tokens and the admins' routes.
test "each route refuses those who may not call it" {
  set_time_limit(5m)
  access_test.run(with_server, set_up_clerks, [:shared("/*")])
}

// No route sends these, so they stand for one that's added later, or for another program.
test "the database itself refuses to rewrite what has been settled" {
  with_server(() => {
    _ = set_up_clerks("ann")
    _ = add_credit(admin(), number: "LC-2")
    statements: List<Sql> = [
      "update amendment set status = 'accepted' where status = 'rejected'",
      "update amendment set changes = '\{}' where status = 'pending'",
      "update amendment set number = 9, status = 'accepted', notice = '' where status = 'pending'",
      "delete from amendment where status = 'accepted'",
      "update credit set currency = 'SGD'",
      "update shipment set documents = '\{}' where reference = 'S1'",
      "update shipment set canceled_at = now() where reference = 'S1'",
      "update shipment set credit_id = 2 where reference = 'S1'",
      "update shipment set credit_id = 2, documents = '\{\"certificates\":\{}}' where id = 2",
      "update shipment set credit_id = 2, reference = 'S3' where id = 2",
      "update shipment set credit_id = 2, canceled_at = now() where id = 2",
      "update presentation set discrepancies = '\{}', returned_at = now()",
      "update presentation set recorded_by = 1, returned_at = now()",
      "update presentation set recorded_at = now() - interval '1 day', returned_at = now()",
      "update presentation set credit_id = 2, returned_at = now()",
      "delete from presentation",
      """
        insert into presentation
          (credit_id, shipment_id, presented_on, documents, discrepancies, recorded_by, returned_at)
        select 1, shipment_id, presented_on - 1, documents, discrepancies, 1, now() from presentation
        """,
      """
        insert into presentation
          (credit_id, shipment_id, presented_on, documents, discrepancies, recorded_by, returned_at)
        select 2, shipment_id, presented_on, documents, discrepancies, 1, now() from presentation
        """,
      "update waiver set discrepancy = '\{}'",
      "update waiver set credit_id = 2",
    ]

    expect run_sql("update shipment set documents = '\{}' where id = 2") == 1

    // That code is for a broken rule, so a statement can't pass by being misspelled.
    for statement in statements {
      expect run_sql(statement) fails error.Error { code: "23R01", .. }
    }
  })
}

// ## Against a plain model
// A proof can't see which rows a statement reads or changes, so this follows two credits through
// whatever the clerks might do. A plain model says what they should be shown. It knows of three
// discrepancies: a typo, an excess of tea, and a repeated document.

type Slot = Int where 0 <= it < 4
type Load = Int where 1 <= it <= 4    // In units of 200 kg.
type Serial = Int where 1 <= it <= 3  // The first sets start with these, so they're often taken.

type Action =
  | enter(Slot, Load, Bool)
  | renumber(Slot, Serial, Serial)
  | present(Slot)
  | force(Slot)
  | reopen(Slot)
  | cancel(Slot)
  | waive(Slot)
  | move(Slot, Bool)
  | amend(Bool, Load, Answer)

type Answer = accept | reject | none_yet
type Actions = List<Action> where it.size <= 12

data ModelSet {
  id: Int,
  credit: Int,
  kilos: Int,
  has_typo: Bool,
  serials: [Int; 2],  // In the invoice's number, and in the bill of lading's.
  recorded: List<Text>? = none,
  waived: List<(Int, Text)> = [],  // Each has the credit that it was given under.
}

fn ModelSet.has_waiver(self, fault: Str) -> Bool { @waived.has((@credit, fault)) }

fn ModelSet.path(self) -> Text { "/shipments/{@id}" }

// `sets` is in the order in which they were entered.
data Model {
  limits: List<Int> = [1_100, 1_100],
  sets: List<ModelSet> = [],
  presentations: List<List<Int>> = [[], []],  // The ids of the sets that went under each credit.
  actions: Int = 0,
}

// Sets are counted from the lowest turn to the highest.
fn Model.turn(self, at: Int) -> (Int, Int) {
  set = @sets[at]
  if set.recorded is not none { return (0, at) }
  if @presentations[set.credit].has(set.id) { (1, at) } else { (2, at) }
}

fn Model.faults(self, at: Int) -> List<Text> {
  set = @sets[at]
  if set.recorded is some(faults) { return copy faults }

  var total = 0
  for index, other in @sets {
    if other.credit == set.credit and @turn(index) <= @turn(at) { total += other.kilos }
  }

  var faults = List<Text>()
  if set.has_typo { faults.push("typo") }
  if total > @limits[set.credit] { faults.push("{total} kg of {@limits[set.credit]}") }
  for paper in 0..2 {
    for index, other in @sets {
      is_ahead = other.credit == set.credit and @turn(index) < @turn(at)
      if is_ahead and other.serials[paper] == set.serials[paper] {
        faults.push("paper {paper} has {set.serials[paper]}, as in set {other.id}")
        break
      }
    }
  }

  faults
}

fn Model.verdict(self, at: Int) -> Text {
  faults = @faults(at)
  if faults.is_empty() { return "clean" }
  if faults.all(fault => @sets[at].has_waiver(fault)) { "waived" } else { "discrepant" }
}

fn ModelSet.documents(self) -> Documents {
  var invoice = tea_invoice(Quantity(@kilos))
  invoice.credit_number = if @has_typo { "LC-9" } else { none }
  set = Documents { ..tea_documents(Quantity(@kilos)), invoice }

  // An invoice may have the number of a bill of lading, and sets differ in case and spacing.
  prefix = ["NO ", "no ", " No  "][@id % 3]
  numbered(set, "{prefix}{@serials[0]}", "{prefix}{@serials[1]}")
}

fn Model.add_set(edit self, clerk: TestClient, credit: Int) {
  @actions += 1
  id = start_shipment(clerk, "/credits/{credit + 1}", "S{@actions}").int_at("id")
  set = ModelSet { id, credit, kilos: 600, has_typo: false, serials: [id, id] }
  put_exactly(clerk, set.path(), set.documents())
  @sets.push(set)
}

fn Model.enter(edit self, clerk: TestClient, at: Int, take changed: ModelSet) {
  is_open = changed.recorded is none
  for (name, body) in document_bodies(changed.documents()) {
    expect clerk.put("{changed.path()}/{name}", body).status() == if is_open { 200 } else { 409 }
  }

  if is_open { @sets[at] = changed }
}

fn Model.act(edit self, clerk: TestClient, action: Action) {
  @actions += 1
  match action {
    :enter(at, load, has_typo) => {
      @enter(clerk, at, ModelSet { ..copy @sets[at], kilos: load * 200, has_typo })
    }
    :renumber(at, invoice, bill) => {
      @enter(clerk, at, ModelSet { ..copy @sets[at], serials: [invoice, bill] })
    }
    :present(at) | :force(at) => {
      (path, is_forced) = (@sets[at].path(), action is :force(_))
      goes = @sets[at].recorded is none and (is_forced or @verdict(at) != "discrepant")
      reply = if is_forced {
        force_presentation(clerk, path)
      } else {
        clerk.post("{path}/present", `{}`)
      }

      expect reply.status() == if goes { 200 } else { 409 }
      if goes {
        @sets[at].recorded = @faults(at)
        @presentations[@sets[at].credit].push(@sets[at].id)
      }
    }
    :reopen(at) => {
      // Whatever the order is, a return changes nothing for a set that has never gone.
      unsent = @sets.filter(set => not @presentations[set.credit].has(set.id))
      before = unsent.map(set => clerk.get(set.path()).body)
      expect clerk.post("{@sets[at].path()}/reopen", "").status()
        == if @sets[at].recorded is none { 409 } else { 200 }
      expect unsent.map(set => clerk.get(set.path()).body) == before
      @sets[at].recorded = none
    }
    :cancel(at) => {
      is_open = @sets[at].recorded is none
      expect clerk.delete(@sets[at].path()).status() == if is_open { 204 } else { 409 }
      if is_open {
        canceled = @sets.remove(at)
        @add_set(clerk, canceled.credit)
      }
    }
    :waive(at) => {
      faults = @faults(at)
      fault = faults.first() else return
      expect waive_first(clerk, @sets[at].path()).status()
        == if @sets[at].has_waiver(fault) { 409 } else { 201 }
      @sets[at].waived.push((@sets[at].credit, fault))
    }
    :move(at, is_second) => {
      (credit, is_open) = (if is_second { 1 } else { 0 }, @sets[at].recorded is none)
      expect move(clerk, @sets[at].path(), "/credits/{credit + 1}").status()
        == if is_open { 200 } else { 409 }
      if is_open { @sets[at].credit = credit }
    }
    :amend(is_second, load, answer) => {
      credit = if is_second { 1 } else { 0 }
      changes = "\{\"goods\":[\{\"code\":\"TEA\",\"quantity\":{load * 500}}]}"
      path = add_amendment(clerk, "/credits/{credit + 1}", @actions, changes)
      if answer != :none_yet {
        expect clerk.post("{path}/{answer.name}", notice).status() == 200
      }

      if answer == :accept { @limits[credit] = load * 550 }
    }
  }
}

fn Model.compare(self, clerk: TestClient) {
  for credit, limit in @limits {
    listed = clerk.get("/credits/{credit + 1}/shipments")
    shown = List.filled_by(listed.int_at("items.size"), n => {
      (
        listed.int_at("items.{n}.id"),
        listed.text_at("items.{n}.verdict"),
        listed.int_at("items.{n}.discrepancy_count"),
      )
    })

    own = List.filled_by(@sets.size, at => at).filter(at => @sets[at].credit == credit)
    expect shown == own.map(at => (@sets[at].id, @verdict(at), @faults(at).size))

    left = clerk.get("/credits/{credit + 1}/balance")
    presented = own.filter(at => @sets[at].recorded is not none).sum(at => @sets[at].kilos)
    expect left.json_at("goods.0.presented") == "{presented}.000"
    expect left.json_at("goods.0.can_ship")
      == "{max(limit - own.sum(at => @sets[at].kilos), 0)}.000"

    record = clerk.get("/credits/{credit + 1}/presentations")
    expect List.filled_by(record.int_at("items.size"), n => record.int_at("items.{n}.shipment_id"))
      == @presentations[credit]
  }
}

fn follow(actions: [Action]) {
  with_server(() => {
    ann = add_clerk("ann")
    for number in ["LC-1", "LC-2"] {
      _ = add_credit(ann, Terms { ..tea_terms(), amount: 100_000 }, number)
    }

    var model = Model {}
    for credit in [1, 0, 0, 0] { model.add_set(ann, credit) }
    for action in actions {
      model.act(ann, action)
      model.compare(ann)
    }
  })
}

test "verdicts and balances agree with a plain model, whatever the clerks do" (actions: Actions) {
  set_time_limit(5m)
  follow(actions)
}

// Generated runs seldom get this far with one set.
test "a set that comes back and goes again is judged on its latest presentation alone" {
  follow([
    :force(2),
    :waive(2),
    :amend(false, 4, :none_yet),
    :amend(false, 4, :reject),
    :reopen(2),
    :enter(2, 1, true),
    :force(2),
    :amend(true, 1, :accept),
    :waive(2),
    :reopen(2),
    :enter(2, 1, false),
    :present(2),
    :cancel(1),
    :amend(false, 1, :accept),
    :cancel(2),
  ])
}

test "reopening or canceling one set leaves those before and after it with the bank" {
  follow([:force(0), :force(1), :force(2), :force(3), :reopen(2), :cancel(2), :reopen(0)])
}

test "a set that has come back has its place under each credit that it went under, and no other" {
  follow([
    :force(3),
    :reopen(3),
    :force(2),
    :reopen(2),
    :move(3, true),
    :force(3),
    :reopen(3),
    :move(2, true),
    :move(3, false),
    :force(1),
    :reopen(1),
    :move(2, false),
  ])
}

test "a waiver of a repeated document covers just that document, and the set that it names" {
  follow([
    :enter(3, 1, false),
    :amend(false, 4, :accept),
    :renumber(2, 2, 1),
    :renumber(3, 2, 1),
    :waive(3),
    :present(3),
    :renumber(3, 2, 3),
    :present(3),
    :cancel(1),
    :reopen(2),
  ])
}

test "a set that goes back and forth is counted, waived and recorded under one credit at a time" {
  follow([
    :waive(2),
    :present(2),
    :move(2, true),
    :reopen(2),
    :move(2, true),
    :present(2),
    :renumber(1, 1, 2),
    :force(2),
    :reopen(2),
    :move(2, false),
    :move(0, false),
    :move(1, true),
    :present(2),
  ])
}

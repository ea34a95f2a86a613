// What the scenes in this folder share: the steps that clerks take, and ways to read the replies.
// A credit, an amendment or a shipment is passed by its path, such as "/credits/1".
import format { Flat }
import json
import sql
import server/db
import server/scenarios { Reply, TestClient, as_user, kill, start, wait }
import server/test_db
import /src/discrepancies { Written }
import /src/documents { Certificate, Documents, InsuranceDocument }
import /src/main { admin_token }
import /src/samples { numbered, on, pepper_documents, pepper_terms, tea_terms }
import /src/terms { Terms }
import /src/values { Name }

// ## Signing in

pub fn with_token(name: Str, token: Str) -> TestClient {
  as_user(name).with_header("authorization", "Bearer {token}")
}

pub fn admin() -> TestClient { with_token("admin", admin_token) }

pub fn add_account(name: Str) -> Int {
  body = json.object().text("name", name).text("role", "clerk").finish()
  admin().post("/accounts", body).int_at("id")
}

pub fn add_clerk(name: Str) -> TestClient {
  with_token(name, admin().post("/accounts/{add_account(name)}/token", "").text_at("token"))
}

// ## Credits and amendments

pub fn credit_body(asked: Terms = tea_terms(), number: Str = "LC-1") -> Text {
  json.object()
    .put("number", number)
    .put("issuing_bank", "ELBEDEHH")
    .put("currency", "USD")
    .put("terms", asked)
    .finish()
}

// Returns the new credit's path.
pub fn add_credit(clerk: TestClient, asked: Terms = tea_terms(), number: Str = "LC-1") -> Text {
  "/credits/{clerk.post("/credits", credit_body(asked, number)).int_at("id")}"
}

// Returns the paths of two credits for pepper, numbered X and Y.
pub fn add_two_credits(clerk: TestClient, second: Terms = pepper_terms()) -> (Text, Text) {
  (add_credit(clerk, pepper_terms(), "X"), add_credit(clerk, second, "Y"))
}

pub const notice: Str = `{"notice":"Mr Tan's email"}`

pub fn post_amendment(clerk: TestClient, credit: Str, number: Int, changes: Str) -> Reply {
  clerk.post("{credit}/amendments", "\{\"number\":{number},\"changes\":{changes}}")
}

// Returns the new amendment's path.
pub fn add_amendment(clerk: TestClient, credit: Str, number: Int, changes: Str) -> Text {
  "/amendments/{post_amendment(clerk, credit, number, changes).int_at("id")}"
}

// ## Shipments and their documents

pub fn start_shipment(clerk: TestClient, credit: Str, reference: Str) -> Reply {
  clerk.post("{credit}/shipments", json.object().put("reference", reference).finish())
}

// Returns the new shipment's path.
pub fn add_shipment(clerk: TestClient, credit: Str, reference: Str, set: Documents) -> Text {
  path = "/shipments/{start_shipment(clerk, credit, reference).int_at("id")}"
  put_documents(clerk, path, set)
  path
}

// Enters 15 tonnes with the bill of lading BL-1, and returns the new shipment's path.
pub fn add_on_first_bill(
  clerk: TestClient,
  credit: Str,
  reference: Str,
  invoice_number: Name,
) -> Text {
  shipment = add_shipment(clerk, credit, reference, Documents {})
  put_exactly(clerk, shipment, numbered(pepper_documents(), invoice_number, "BL-1"))
  shipment
}

// Gives the documents numbers of their own, such as INV-1 and BL-1 for the first shipment.
pub fn put_documents(clerk: TestClient, shipment: Str, set: Documents) {
  id = shipment.trim_prefix("/shipments/")
  var own = numbered(set, "INV-{id}", "BL-{id}")
  if edit own.insurance is some(cover) { cover.number = "MC-{id}" }
  put_exactly(clerk, shipment, own)
}

pub fn put_exactly(clerk: TestClient, shipment: Str, set: Documents) {
  for (name, body) in document_bodies(set) {
    expect clerk.put("{shipment}/{name}", body).status() == 200
  }
}

pub fn document_bodies(set: Documents) -> List<(Text, Text)> {
  var bodies = List<(Text, Text)>()
  if set.invoice is some(invoice) { bodies.push(("invoice", json.encode(invoice))) }
  if set.packing_list is some(list) { bodies.push(("packing-list", json.encode(list))) }
  if set.transport_document is some(bill) { bodies.push(("transport-document", json.encode(bill))) }
  if set.insurance is some(cover) { bodies.push(("insurance", json.encode(cover))) }
  for code, certificate in set.certificates {
    bodies.push(("certificates/{code}", json.encode(certificate)))
  }

  bodies
}

pub fn put_insurance(clerk: TestClient, shipment: Str, cover: InsuranceDocument) -> Reply {
  clerk.put("{shipment}/insurance", json.encode(cover))
}

pub fn put_certificate(
  clerk: TestClient,
  shipment: Str,
  code: Str,
  certificate: Certificate,
) -> Reply {
  clerk.put("{shipment}/certificates/{code}", json.encode(certificate))
}

pub fn move(clerk: TestClient, shipment: Str, credit: Str) -> Reply {
  clerk.post("{shipment}/move", "\{\"credit_id\":{credit.trim_prefix("/credits/")}}")
}

// ## Presenting and waiving

// Presents the set despite whatever is wrong with it.
pub fn force_presentation(clerk: TestClient, shipment: Str) -> Reply {
  ids = read_findings(clerk, shipment).map(each => each.id)
  clerk.post("{shipment}/present", json.object().put("despite", ids).finish())
}

pub fn present_on(clerk: TestClient, shipment: Str, day: Str) -> Reply {
  clerk.post("{shipment}/present", json.object().put("presented_on", on(day)).finish())
}

pub fn send_and_return(clerk: TestClient, shipment: Str) {
  expect clerk.post("{shipment}/present", `{}`).text_at("verdict") == "clean"
  expect clerk.post("{shipment}/reopen", "").status() == 200
}

pub fn waive(clerk: TestClient, shipment: Str, discrepancy_id: Str) -> Reply {
  body = json.object().put("discrepancy_id", discrepancy_id).put("notice", "Hansa's fax").finish()
  clerk.post("{shipment}/waivers", body)
}

pub fn waive_first(clerk: TestClient, shipment: Str) -> Reply {
  waive(clerk, shipment, clerk.get(shipment).text_at("discrepancies.0.id"))
}

// ## Reading replies

// Returns a reply's status and its error's code, as in "409 already_entered".
pub fn refusal(reply: Reply) -> Text { "{reply.status()} {reply.text_at("code")}" }

pub data Finding is json.Json { id: Text, discrepancy: Flat<Written>, waiver_id: Int? }

pub fn Finding.field(self) -> Text { @discrepancy.value.field else "" }

pub fn read_findings(clerk: TestClient, shipment: Str) -> List<Finding> {
  json.decode<List<Finding>>(clerk.get(shipment).json_at("discrepancies"))
}

pub fn kinds(clerk: TestClient, shipment: Str) -> List<Text> {
  read_findings(clerk, shipment).map(each => "{each.discrepancy.value.kind.name}")
}

// Returns a line for each, such as "differs_from_credit on invoice: KG, not MT".
pub fn findings(clerk: TestClient, shipment: Str) -> List<Text> {
  read_findings(clerk, shipment).map(each => {
    Written { kind, document, found, expected, .. } = each.discrepancy.value
    place = if document is some(paper) { " on {paper.name}" } else { "" }
    "{kind.name}{place}: {found}, not {expected}"
  })
}

pub fn findings_on_lines(clerk: TestClient, shipment: Str) -> List<Finding> {
  read_findings(clerk, shipment).filter(each => each.field().starts_with("lines."))
}

pub fn are_waived(clerk: TestClient, shipment: Str) -> List<Bool> {
  read_findings(clerk, shipment).map(each => each.waiver_id is not none)
}

pub fn pepper_left(clerk: TestClient, credit: Str) -> Text {
  left = clerk.get("{credit}/balance")
  ["presented", "open", "remaining", "can_ship"]
    .map(name => "{left.json_at("goods.0.{name}")} {name}")
    .join(", ")
}

// ## Going behind the server

// Time passes quickest while the server is off.
pub fn skip(time: Duration) {
  kill()
  wait(time)
  start([])
}

// Returns how many rows it changed.
pub fn run_sql(statement: Sql) -> Int {
  with db.Pool = db.new_pool(), db.Db = test_db.of_scene() { db.execute(db.unchecked(statement)) }
}

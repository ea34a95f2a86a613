// The routes for entering amendments, and recording the exporter's answer to each.
import error
import json { AsText, Json }
import server/db { Page, Tx }
import server/http { Created }
import server/owned
import server/verbs { Verbs }
import ./access { Clerk }
import ./amendments { Changes, Status }
import ./credits { Credit }
import ./flaws { Flaw }
import ./refusals
import ./stored { AmendmentRow, Saved, saved }
import ./values { Name }

pub fn add_routes(edit router: http.Router<Text>) {
  router.change_then("POST /credits/:credit_id/amendments", add_amendment, show_added)
  router.query("GET /credits/:credit_id/amendments", list_amendments)
  router.change("DELETE /amendments/:id", delete_amendment)
  router.change_then("POST /amendments/:id/accept", accept, show)
  router.change_then("POST /amendments/:id/reject", reject, show)
}

// The bank's number for it. This also limits how many a credit can have.
type Number = Int where 1 <= it <= 99

data NewAmendment is Json { number: Number, changes: Changes }

fn add_amendment(
  clerk: Clerk,
  edit tx: Tx,
  credit_id: Int,
  written: http.Later<json.Doc>,
  body: http.Later<NewAmendment>,
) -> Saved<Int> {
  new = body.read()
  if gives_a_field_twice(written.read().at("changes")) {
    fail error.bad_request("It gives a field of the same goods twice.", code: "repeated_field")
  }

  if flaws.in_entered_changes(new.changes) is some(flaw) {
    fail error.bad_request("{flaw.message}", code: "bad_terms")
  }

  stored.check_credit_exists(clerk, edit tx, credit_id)
  id = tx.execute_one<Int>("""
    insert into {access.amendments(clerk)} (credit_id, number, changes)
    values ({credit_id}, {new.number}, {AsText(new.changes)})
    on conflict (credit_id, number) do nothing returning id
    """)
    else fail error.conflict("That amendment is already entered.", code: "already_entered")
  saved(id)
}

// This reads the JSON of valid Changes, since new goods don't remember whether a field that has
// its default was given. It's no rule of that type, as some that are saved do give one twice.
fn gives_a_field_twice(changes: json.Node) -> Bool {
  var given = Set<(Text, Text)>()
  for list in ["new_goods", "goods"] {
    for entry in changes.at(list).as_list() else continue {
      code = entry.at("code").text()
      for field in entry.entries() {
        if field.name != "code" and not given.add((code, field.name)) { return true }
      }
    }
  }

  false
}

fn show(clerk: Clerk, edit tx: Tx, id: Int) -> AmendmentRow? {
  tx.find<AmendmentRow>(access.amendments(clerk), id)
}

fn show_added(clerk: Clerk, edit tx: Tx, id: Int) -> Created<AmendmentRow>? {
  Created(try show(clerk, edit tx, id))
}

fn list_amendments(
  clerk: Clerk,
  edit tx: Tx,
  credit_id: Int,
  paging: owned.Wanted<100>,
) -> Page<AmendmentRow> {
  stored.check_credit_exists(clerk, edit tx, credit_id)
  rows = access.amendments(clerk).where("credit_id = {credit_id}")
  tx.page<AmendmentRow>(rows, "number", paging.page())
}

fn pending_amendment(clerk: Clerk, edit tx: Tx, id: Int) -> AmendmentRow {
  amendment = error.found(show(clerk, edit tx, id))
  if amendment.status != :pending {
    fail error.conflict("The exporter has already answered it.", code: "already_answered")
  }

  amendment
}

// A mistyped amendment is deleted and entered again. It then has another id, so nobody can accept
// words that they haven't seen.
fn delete_amendment(clerk: Clerk, edit tx: Tx, id: Int) {
  tx.delete(access.amendments(clerk), pending_amendment(clerk, edit tx, id))
}

// The notice says where the exporter gave their answer, such as "Mr Tan's email of 1 March". Any
// other field is refused, so an attempt to accept only a part accepts nothing.
data Answer is Json { notice: Name }

fn accept(clerk: Clerk, edit tx: Tx, id: Int, answer: Answer) -> Saved<Int> {
  // Nothing is accepted that would leave the credit without terms.
  claim before record_answer(_, _, answered, _, _) {
    answered == id and Credit.terms_on_accepting(amendment_id: id) returned _
  }

  amendment = pending_amendment(clerk, edit tx, id)
  credit = stored.credit(clerk, edit tx, amendment.credit_id)
  amended = credit.terms_on_accepting(id) catch Flaw(flaw) {
    fail error.conflict("{flaw.message}", code: "bad_terms")
  }

  if credit.shipments.any(each => {
    each.is_presented() and not refusals.can_be_counted(credit.currency, amended, each.documents)
  }) {
    fail error.conflict("Its new goods were presented in another unit.", code: "uncountable")
  }

  record_answer(clerk, edit tx, id, :accepted, answer)
}

fn reject(clerk: Clerk, edit tx: Tx, id: Int, answer: Answer) -> Saved<Int> {
  _ = pending_amendment(clerk, edit tx, id)
  record_answer(clerk, edit tx, id, :rejected, answer)
}

fn record_answer(clerk: Clerk, edit tx: Tx, id: Int, status: Status, answer: Answer) -> Saved<Int> {
  tx.must_change("""
    update {access.amendments(clerk)}
    set status = {status}, notice = {answer.notice}, answered_at = now(),
      recorded_by = {access.account_id(clerk)}
    where id = {id}
    """)
  saved(id)
}

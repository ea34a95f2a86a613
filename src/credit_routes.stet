// The routes for entering and reading credits.
import error
import json { AsText, Json }
import sql { Row }
import time { Date }
import server/db { Page, Tx }
import server/http { Created }
import server/owned
import server/verbs { Verbs }
import ./access { Clerk }
import ./amendments { is_in_force }
import ./balances { Balance }
import ./calendar
import ./deadlines { Deadlines }
import ./flaws
import ./shipments { Shipment }
import ./stored { Saved, saved }
import ./terms { Terms }
import ./values { Code, Currency }

pub fn add_routes(edit router: http.Router<Text>) {
  router.change_then("POST /credits", add_credit, show_added)
  router.change_then("PUT /credits/:credit_id", correct_credit, show_corrected)
  router.read("GET /credits", list_credits)
  router.query("GET /credits/:credit_id", show_credit)
  router.query("GET /credits/:credit_id/balance", show_balance)
  router.query("GET /credits/:credit_id/deadlines", show_deadlines)
}

// The bank goes by its BIC, or another code that the clerks agree on.
data NewCredit is Json { number: Code, issuing_bank: Code, currency: Currency, terms: Terms }

fn add_credit(clerk: Clerk, edit tx: Tx, new: NewCredit) -> Saved<Int> {
  check_terms(new.terms)
  id = tx.execute_one<Int>("""
    insert into {access.credits(clerk)} (number, issuing_bank, currency, terms)
    values ({new.number}, {new.issuing_bank}, {new.currency}, {AsText(new.terms)})
    on conflict (number, issuing_bank) do nothing returning id
    """)
    else fail already_entered()
  saved(id)
}

// This is for a clerk's typing mistakes.
fn correct_credit(clerk: Clerk, edit tx: Tx, credit_id: Int, new: NewCredit) -> Saved<Int> {
  check_terms(new.terms)
  if stored.credit(clerk, edit tx, credit_id).is_in_use() {
    fail error.conflict("Only an amendment can change it now.", code: "credit_in_use")
  }

  rows = access.credits(clerk)
  holder = tx.one<Int>(
    "select id from {rows} where number = {new.number} and issuing_bank = {new.issuing_bank}"
  )
  if holder is some(id) and id != credit_id { fail already_entered() }

  tx.must_change("""
    update {rows}
    set number = {new.number}, issuing_bank = {new.issuing_bank}, currency = {new.currency},
      terms = {AsText(new.terms)}
    where id = {credit_id}
    """)
  saved(credit_id)
}

fn check_terms(entered: Terms) {
  if flaws.in_entered_terms(entered) is some(flaw) {
    fail error.bad_request("{flaw.message}", code: "bad_terms")
  }
}

fn already_entered() -> error.Error {
  error.conflict("That bank's credit is already entered.", code: "already_entered")
}

fn show_corrected(clerk: Clerk, edit tx: Tx, credit_id: Int) -> CreditView? {
  show_credit(clerk, edit tx, credit_id)
}

fn show_added(clerk: Clerk, edit tx: Tx, credit_id: Int) -> Created<CreditView>? {
  Created(show_credit(clerk, edit tx, credit_id))
}

data CreditView is Json {
  id: Int,
  number: Code,
  issuing_bank: Code,
  currency: Currency,
  terms: Terms,  // With the accepted amendments.
  original_terms: Terms,
}

fn show_credit(clerk: Clerk, edit tx: Tx, credit_id: Int) -> CreditView {
  claim if succeeds {
    any stored.credit(_, _, id) returned credit {
      id == credit_id
        and identical(result.original_terms, credit.original_terms)
        and is_in_force(credit.original_terms, credit.amendments, result.terms)
    }
  }

  credit = stored.credit(clerk, edit tx, credit_id)
  CreditView {
    id: credit.id,
    number: credit.number,
    issuing_bank: credit.issuing_bank,
    currency: credit.currency,
    terms: credit.terms(),
    original_terms: credit.original_terms,
  }
}

fn show_balance(clerk: Clerk, edit tx: Tx, credit_id: Int) -> Balance {
  claim if succeeds {
    any balances.balance(asked, currency, all, day) returned left {
      identical(result, left) and is_current(credit_id, asked, currency, all, day)
    }
  }

  credit = stored.credit(clerk, edit tx, credit_id)
  balances.balance(credit.terms(), credit.currency, credit.shipments, calendar.today())
}

fn show_deadlines(clerk: Clerk, edit tx: Tx, credit_id: Int) -> Deadlines {
  claim if succeeds {
    any deadlines.deadlines(asked, currency, all, day) returned due {
      identical(result, due) and is_current(credit_id, asked, currency, all, day)
    }
  }

  credit = stored.credit(clerk, edit tx, credit_id)
  deadlines.deadlines(credit.terms(), credit.currency, credit.shipments, calendar.today())
}

// They're this credit's terms in force, its currency, all of its shipments, and today's date.
spec fn is_current(
  credit_id: Int,
  asked: Terms,
  currency: Currency,
  all: [Shipment],
  day: Date,
) -> Bool {
  (any calendar.today returned today { day == today })
    and any stored.credit(_, _, id) returned credit {
      id == credit_id
        and is_in_force(credit.original_terms, credit.amendments, asked)
        and currency == credit.currency
        and identical(all, credit.shipments)
    }
}

data Filter is http.Query { number: Code? = none }
data Listed is Json, Row { id: Int, number: Code, issuing_bank: Code, currency: Currency }

fn list_credits(clerk: Clerk, filter: Filter, paging: owned.Wanted<100>) -> Page<Listed> {
  var rows = access.credits(clerk).read_only()
  if filter.number is some(number) { rows = rows.where("number = {number}") }
  db.page<Listed>(rows, "id desc", paging.page())
}

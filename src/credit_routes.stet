// The routes for entering and reading credits.
import error
import json { AsText, Json }
import sql { Row }
import server/db { Tx }
import server/http { Created }
import server/verbs { Verbs }
import ./access { Clerk }
import ./terms { Terms }
import ./values { Code, Currency }

pub fn add_routes(edit router: http.Router<Text>) { router.change("POST /credits", add_credit) }

// The bank goes by its BIC, or another code that the clerks agree on.
data NewCredit is Json { number: Code, issuing_bank: Code, currency: Currency, terms: Terms }
data Added is Json, Row { id: Int }

fn add_credit(clerk: Clerk, edit tx: Tx, new: NewCredit) -> Created<Added> {
  if new.terms.flaw() is some(flaw) { fail error.bad_request("{flaw.message}", code: "bad_terms") }
  Created(
    tx.execute_one<Added>("""
      insert into {access.credits(clerk)} (number, issuing_bank, currency, terms)
      values ({new.number}, {new.issuing_bank}, {new.currency}, {AsText(new.terms)})
      on conflict (number, issuing_bank) do nothing returning id
      """)
      else fail error.conflict("That bank's credit is already entered.", code: "already_entered")
  )
}

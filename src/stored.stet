// Reads a credit from its rows.
import error
import json { AsText }
import sql { Row }
import server/db { Tx }
import server/http
import ./access { Clerk }
import ./credits { Credit }
import ./terms { Terms }
import ./values { Code, Currency }

// What a write returns: the ids from which its reply is made. A repeated request then gets a fresh
// reply, and never a verdict that has gone stale.
pub type Saved<K> = http.Noted<db.NoNote, K>

pub fn saved<K: Owned>(take ids: K) -> Saved<K> { http.Noted { note: (), reply: ids } }

data CreditRow is Row {
  id: Int,
  number: Code,
  issuing_bank: Code,
  currency: Currency,
  terms: AsText<Terms>,
}

// Fails with 404 if there's no such credit.
pub fn credit(clerk: Clerk, edit tx: Tx, id: Int) -> Credit {
  found = error.found(tx.find<CreditRow>(access.credits(clerk), id))
  Credit {
    id,
    number: found.number,
    issuing_bank: found.issuing_bank,
    currency: found.currency,
    original_terms: found.terms.value,
  }
}

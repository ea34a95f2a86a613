// The routes for recording that a set has gone to the bank, or has come back from it.
import error
import json { AsText, Json }
import sql { Row }
import time { Date }
import server/db { Page, Tx }
import server/http
import server/owned
import server/verbs { Verbs }
import ./access { Clerk }
import ./calendar
import ./checks
import ./discrepancies { Discrepancies }
import ./documents { Documents }
import ./refusals
import ./shipment_views { show }
import ./stored { Saved, saved }
import ./waivers

pub fn add_routes(edit router: http.Router<Text>) {
  router.change_then("POST /shipments/:id/present", present, show)
  router.change_then("POST /shipments/:id/reopen", reopen, show)
  router.query("GET /credits/:credit_id/presentations", list_presentations)
}

// A discrepant set only goes if the clerk names the id of each discrepancy that isn't waived.
data Presenting is Json { presented_on: Date? = none, despite: Set<Text> = Set() }

fn present(clerk: Clerk, edit tx: Tx, id: Int, sent: Presenting) -> Saved<Int> {
  // It's the set that was asked for, and the clerk has named each discrepancy that isn't waived.
  claim before stored.add_presentation(_, _, credit_id, set, _, listed) {
    set.id == id and any stored.waivers_of returned given {
      every each in listed {
        sent.despite.has(each.id()) or waivers.is_waived(given, credit_id, id, each)
      }
    }
  }

  claim if succeeds { stored.add_presentation returned _ }

  (credit, shipment) = error.found(stored.shipment(clerk, edit tx, id))
  today = calendar.today()
  day = sent.presented_on else today
  refusals.check_open(shipment)
  refusals.check_day(clerk, edit tx, id, day, today)
  refusals.check_countable(credit, shipment.documents)

  found = checks.discrepancies_of(credit, shipment, day)
  refusals.check_discrepancies(clerk, edit tx, credit.id, id, found, sent.despite)
  stored.add_presentation(clerk, edit tx, credit.id, shipment, day, found)
  saved(id)
}

// The bank has returned the set, so it can be corrected and presented again, or canceled.
fn reopen(clerk: Clerk, edit tx: Tx, id: Int) -> Saved<Int> {
  _ = error.found(stored.shipment_row(clerk, edit tx, id))
  if not stored.return_presentation(clerk, edit tx, id) {
    fail error.conflict("It isn't with the bank.", code: "not_presented")
  }

  saved(id)
}

data Presentation is Json, Row {
  id: Int,
  shipment_id: Int,
  presented_on: Date,
  recorded_by: Int,
  recorded_at: Moment,
  returned_at: Moment?,
  discrepancies: AsText<Discrepancies>,
  documents: AsText<Documents>,
}

fn list_presentations(
  clerk: Clerk,
  edit tx: Tx,
  credit_id: Int,
  paging: owned.Wanted<10>,
) -> Page<Presentation> {
  stored.check_credit_exists(clerk, edit tx, credit_id)
  tx.page<Presentation>(access.presentations_under(clerk, credit_id), "id", paging.page())
}

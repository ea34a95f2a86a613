// The routes for recording a buyer's waivers.
import error
import json { AsText, Json }
import server/db { Page, Tx }
import server/http { Created }
import server/owned
import server/verbs { Verbs }
import ./access { Clerk }
import ./calendar
import ./stored { Saved, WaiverRow, saved }
import ./values { Name }

pub fn add_routes(edit router: http.Router<Text>) {
  router.change_then("POST /shipments/:shipment_id/waivers", add_waiver, show_added)
  router.query("GET /shipments/:shipment_id/waivers", list_waivers)
  router.change("DELETE /waivers/:id", delete_waiver)
}

// The notice says where the buyer gave it. That's often after the set has gone to the bank.
data NewWaiver is Json { discrepancy_id: Name, notice: Name }

fn add_waiver(clerk: Clerk, edit tx: Tx, shipment_id: Int, new: NewWaiver) -> Saved<Int> {
  // What's waived is the discrepancy that the request names, on the shipment that it names, under
  // the credit that it was checked against.
  claim before stored.add_waiver(_, _, credit_id, saved_for, waived, _) {
    saved_for == shipment_id
      and waived.id() == new.discrepancy_id
      and any stored.discrepancies_of(_, _, whole, set, _) returned listed {
        whole.id == credit_id and set.id == shipment_id and listed.has(waived)
      }
  }

  (credit, shipment) = error.found(stored.shipment(clerk, edit tx, shipment_id))
  found = stored.discrepancies_of(clerk, edit tx, credit, shipment, calendar.today())
  named = found.first_where(each => each.id() == new.discrepancy_id)
    else fail error.conflict("That set has no such discrepancy.", code: "no_such_discrepancy")

  id = stored.add_waiver(clerk, edit tx, credit.id, shipment_id, named, new.notice)
    else fail error.conflict("That waiver is already entered.", code: "already_entered")
  saved(id)
}

fn show_added(clerk: Clerk, edit tx: Tx, id: Int) -> Created<WaiverRow>? {
  Created(try tx.find<WaiverRow>(access.waivers(clerk), id))
}

// This includes any whose discrepancy has since changed or gone, or that were given under another
// credit.
fn list_waivers(
  clerk: Clerk,
  edit tx: Tx,
  shipment_id: Int,
  paging: owned.Wanted<100>,
) -> Page<WaiverRow> {
  _ = error.found(stored.shipment_row(clerk, edit tx, shipment_id))
  rows = access.waivers(clerk).where("shipment_id = {shipment_id}")
  tx.page<WaiverRow>(rows, "id", paging.page())
}

// For a waiver that was entered by mistake, or that the buyer has taken back.
fn delete_waiver(clerk: Clerk, edit tx: Tx, id: Int) {
  tx.must_change("delete from {access.waivers(clerk)} where id = {id}")
}

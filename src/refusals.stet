// The rules for refusing to present a set, in the order that they're asked. Each `check_` function
// fails with the reply that the clerk gets. The rules for refusing terms are in flaws.stet.
import error
import time { Date }
import server/db { Tx }
import ./access { Clerk }
import ./credits { Credit }
import ./discrepancies { Discrepancy }
import ./documents { Documents, counts_for }
import ./shipments { Shipment }
import ./stored
import ./terms { Terms }
import ./values { plain_words, same_words }
import ./waivers

pub fn check_open(set: Shipment) {
  if set.is_presented() { fail stored.already_presented() }
}

pub fn check_day(clerk: Clerk, edit tx: Tx, shipment_id: Int, day: Date, today: Date) {
  if day > today {
    fail error.bad_request("That day hasn't come yet.", code: "future_date")
  }

  if stored.was_presented_after(clerk, edit tx, shipment_id, day) {
    fail error.conflict(
      "That day is before the set's last presentation.",
      code: "before_last_presentation",
    )
  }
}

// Neither a waiver nor `despite` gets past this.
pub fn check_countable(credit: Credit, set: Documents) {
  asked = credit.terms()
  if not can_be_counted(credit.currency, asked, set) {
    fail error.conflict(
      "It needs an invoice in the credit's currency and units.",
      code: "uncountable",
    )
  }

  if has_mistyped_code(asked, set) {
    fail error.conflict(
      "Its invoice has the credit's goods under a code that the credit lacks.",
      code: "uncountable",
    )
  }
}

// Each discrepancy has to be waived, or have its id in `despite`.
pub fn check_discrepancies(
  clerk: Clerk,
  edit tx: Tx,
  credit_id: Int,
  shipment_id: Int,
  found: [Discrepancy],
  despite: Set<Text>,
) {
  unnamed = found.filter(each => not despite.has(each.id()))
  on_file = stored.waivers_of(clerk, edit tx, credit_id, shipment_id, unnamed)
  if waivers.verdict(credit_id, shipment_id, unnamed, on_file) == :discrepant {
    fail error.conflict(
      "It has unwaived discrepancies that `despite` doesn't name.",
      code: "discrepant",
    )
  }
}

// A presented set counts against the credit for good, and nothing here converts its figures. An
// invoice in pounds counts for no kilos, which could hide what the set has used.
pub fn can_be_counted(currency: Str, asked: Terms, set: Documents) -> Bool {
  claim result
    == (set.invoice is some(invoice)
      and invoice.currency == currency
      and every line in invoice.lines {
        if asked.goods_of(line.goods) is some(goods) { same_words(goods.unit, line.unit) }
      })

  invoice = set.invoice else return false
  invoice.currency == currency and invoice.lines.all(line => {
    goods = asked.goods_of(line.goods) else return true
    same_words(goods.unit, line.unit)
  })
}

// The credit's goods would count for nothing under a code that it lacks. Unlike `can_be_counted`,
// this is only asked of a set as it goes to the bank, and never holds up an amendment.
fn has_mistyped_code(asked: Terms, set: Documents) -> Bool {
  claim result
    == (set.invoice is some(invoice) and any line in invoice.lines {
      asked.goods_of(line.goods) is none
        and any goods in asked.goods { same_words(goods.description, line.description) }
    })

  invoice = set.invoice else return false
  described = Set.of(asked.goods.map(goods => plain_words(goods.description)))
  invoice.lines.any(line => {
    asked.goods_of(line.goods) is none and described.has(plain_words(line.description))
  })
}

// ## What a presented invoice has to meet, for claims

// Each invoice line that describes any of the credit's goods is counted against the credit.
pub spec fn hides_no_goods(asked: Terms, set: Documents) -> Bool {
  if set.invoice is some(invoice) {
    every line in invoice.lines {
      if any goods in asked.goods { same_words(goods.description, line.description) } {
        any goods in asked.goods { counts_for(goods, line.goods, line.unit) }
      }
    }
  }
}

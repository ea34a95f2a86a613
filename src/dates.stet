// Checks a set's dates, for documents that reach the bank on a given day.
import time { Date }
import ./discrepancies { Discrepancy, Kind, Paper }
import ./documents { Documents }
import ./terms { Terms, is_in }
import ./values { Code }

pub fn discrepancies(asked: Terms, set: Documents, day: Date) -> List<Discrepancy> {
  claim result.is_empty() == is_in_time(asked, set, day)

  var found = List<Discrepancy>()
  if set.invoice is some(invoice) { found += if_postdated(:invoice, invoice.issued_on, day) }
  if set.packing_list is some(list) { found += if_postdated(:packing_list, list.issued_on, day) }
  if set.shipped_on() is some(shipped_on) {
    found += if_postdated(:transport_document, shipped_on, day)
    if not asked.has_window_for(shipped_on) { found.push(outside_windows(asked, shipped_on)) }
    if period_end(asked, shipped_on) is some(last_day) and day > last_day {
      found.push(too_late(:late_presentation, last_day))
    }
  }

  if day > asked.expires_on { found.push(too_late(:credit_expired, asked.expires_on)) }
  found
}

// The last day on which the set can reach the bank in time. Until its transport document is
// entered, its goods are taken to leave on the last day that they may.
pub fn present_by(asked: Terms, set: Documents) -> Date {
  claim every day: Date { is_overdue(asked, set, day) == (day > result) }

  shipped_on = set.shipped_on()
    else asked.windows.map(window => window.closes_on).max()
    else panic("terms with no flaw have a window")
  if period_end(asked, shipped_on) is some(last_day) and last_day < asked.expires_on {
    return last_day
  }

  asked.expires_on
}

// Returns none if the period runs past the calendar's last year.
fn period_end(asked: Terms, shipped_on: Date) -> Date? {
  shipped_on.plus_days(asked.presentation_days)
}

// None of these quotes the day of the check, so that a discrepancy is the same one tomorrow.

pub fn if_postdated(
  document: Paper,
  dated: Date,
  day: Date,
  certificate: Code? = none,
) -> List<Discrepancy> {
  if dated <= day { return [] }
  expected = "a date no later than the presentation"
  [Discrepancy { kind: :postdated, document, certificate, expected, found: "{dated}" }]
}

fn outside_windows(asked: Terms, shipped_on: Date) -> Discrepancy {
  spans = asked.windows.map(window => {
    if window.opens_on is some(opens_on) {
      "{opens_on} to {window.closes_on}"
    } else {
      "by {window.closes_on}"
    }
  })

  Discrepancy {
    kind: :shipped_outside_windows,
    document: :transport_document,
    field: "shipped_on",
    expected: spans.join(", or "),
    found: "{shipped_on}",
  }
}

fn too_late(kind: Kind, last_day: Date) -> Discrepancy {
  Discrepancy { kind, expected: "presentation by {last_day}", found: "a later presentation" }
}

// ## What the credit asks of the dates, for claims

pub spec fn is_in_time(asked: Terms, set: Documents, day: Date) -> Bool {
  not is_late(asked, set, day)
    and (if set.invoice is some(invoice) { invoice.issued_on <= day })
    and (if set.packing_list is some(list) { list.issued_on <= day })
    and (if set.transport_document is some(bill) {
      bill.shipped_on <= day and any window in asked.windows { is_in(window, bill.shipped_on) }
    })
}

// It's late, or its transport document will make it late, whichever window the goods left in.
pub spec fn is_overdue(asked: Terms, set: Documents, day: Date) -> Bool {
  is_late(asked, set, day)
    or (set.transport_document is none and every window in asked.windows {
      window.closes_on.plus_days(asked.presentation_days) is some(last_day) and day > last_day
    })
}

spec fn is_late(asked: Terms, set: Documents, day: Date) -> Bool {
  day > asked.expires_on
    or (set.transport_document is some(bill)
      and bill.shipped_on.plus_days(asked.presentation_days) is some(last_day)
      and day > last_day)
}

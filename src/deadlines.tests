import ./documents { Documents, TransportDocument }
import ./samples {
  instalment_terms, on, open_set, presented_set, tea_bill, tea_documents, tea_terms,
}

fn outline(list: [Deadline]) -> List<Text> { list.map(each => "{each.kind.name} {each.on}") }

test "the earliest deadline comes next, up to and including its day" {
  sets = [open_set(1, 100, "02-25"), open_set(2, 100, "02-10"), presented_set(3, 100, "02-09")]
  found = deadlines(tea_terms(), "USD", sets, on("03-03"))
  expect found.next == Deadline { kind: :present, on: on("03-03"), shipment_id: 2 }
  expect outline(found.upcoming)
    == ["present 2027-03-03", "present 2027-03-18", "ship 2027-04-15", "expiry 2027-04-30"]
  expect found.overdue.is_empty()

  later = deadlines(tea_terms(), "USD", sets, on("03-04"))
  expect later.next?.on == on("03-18") and outline(later.overdue) == ["present 2027-03-03"]
}

test "no set is due after the expiry, and nothing comes after that" {
  sets = [open_set(1, 100, "04-15")]
  expect outline(deadlines(tea_terms(), "USD", sets, on("04-16")).upcoming)
    == ["present 2027-04-30", "expiry 2027-04-30"]
  expect deadlines(tea_terms(), "USD", sets, on("05-01")).next is none
}

test "a full window stops mattering, unless goods are still to leave" {
  full = presented_set(1, 440)
  expect deadlines(instalment_terms(), "USD", [full], on("02-26")).next?.on == on("03-31")

  invoiced = Documents { ..tea_documents(660), transport_document: none }
  waiting = Shipment { ..open_set(2, 0), documents: invoiced }
  expect outline(deadlines(instalment_terms(), "USD", [full, waiting], on("03-02")).upcoming)[0]
    == "ship 2027-03-31"
}

test "goods whose transport document is dated after today are still to leave" {
  // It's a carrier's draft, for a sailing inside the window or one that has slipped past it.
  draft = open_set(1, 1_320, each("04-14", "04-18"))
  expect deadlines(tea_terms(), "USD", [draft], on("04-10")).next
    == Deadline { kind: :ship, on: on("04-15") }
  expect deadlines(tea_terms(), "USD", [open_set(1, 1_320, "04-10")], on("04-10")).next?.kind
    == :present
}

// The claims only know of room where partial shipments are allowed.
test "without partial shipments, a window is due until its one set has been entered" {
  whole = Terms { ..tea_terms(), allows_partial_shipments: false }
  expect outline(deadlines(whole, "USD", [], on("03-01")).upcoming)
    == ["ship 2027-04-15", "expiry 2027-04-30"]
  expect outline(deadlines(whole, "USD", [presented_set(1, 950)], on("03-01")).upcoming)
    == ["expiry 2027-04-30"]

  monthly = Terms { ..instalment_terms(), allows_partial_shipments: false }
  expect deadlines(monthly, "USD", [], on("02-26")).next?.on == on("02-28")
  expect deadlines(monthly, "USD", [presented_set(1, 380)], on("02-26")).next?.on == on("03-31")
}

test "deadlines on the same day are all listed, and the overdue ones start with the earliest" {
  asked = Terms { ..tea_terms(), expires_on: on("04-15") }
  sets = [
    open_set(1, 1, "04-10"),
    open_set(2, 1, "04-12"),
    open_set(3, 1, "03-02"),
    open_set(4, 1, "03-01"),
  ]
  found = deadlines(asked, "USD", sets, on("04-15"))
  expect outline(found.upcoming)
    == ["ship", "present", "present", "expiry"].map(kind => "{kind} 2027-04-15")
  expect outline(found.overdue) == ["present 2027-03-22", "present 2027-03-23"]
}

fn due_on(asked: Terms, take set: Documents) -> Date {
  found = deadlines(asked, "USD", [Shipment { ..open_set(1, 0), documents: set }], on("03-01"))
  [due] = (found.upcoming + found.overdue).filter(each => each.kind == :present)
    else panic("an open set has one deadline")
  due.on
}

type Span = Int where 0 <= it <= 30
type Spans = List<Span> where 1 <= it.size <= 3

test "until its transport document comes, a set is due on the latest day that could be in time" (
  lengths: Spans,
  presentation_days: Span,
  days_to_expiry: Span,
) {
  var windows = List<Window>(), day = on("01-20")
  for length in lengths {
    windows.push(Window { opens_on: later(day, 2), closes_on: later(day, 2 + length) })
    day = later(day, 2 + length)
  }

  asked = Terms {
    ..tea_terms(),
    windows,
    presentation_days,
    expires_on: later(day, days_to_expiry),
  }

  in_time = on("01-01").through(on("06-30")).filter(each => asked.has_window_for(each))
  once_entered = in_time.map(shipped_on => {
    due_on(asked, Documents { transport_document: TransportDocument { ..tea_bill(), shipped_on } })
  })

  expect due_on(asked, Documents { ..tea_documents(), transport_document: none })
    == once_entered.max()
}

fn later(day: Date, days: Int) -> Date {
  day.plus_days(days) else panic("it's within the calendar")
}

test "a set is in time on its deadline, and late the day after" (days: terms.Days) {
  asked = Terms { ..tea_terms(), presentation_days: days }
  last_day = dates.present_by(asked, tea_documents())
  day_after = last_day.plus_days(1) else panic("it's within the calendar")
  expect dates.discrepancies(asked, tea_documents(), last_day).is_empty()
  expect not dates.discrepancies(asked, tea_documents(), day_after).is_empty()
}

// A credit's deadlines, and which of them comes next.
import json { Json }
import time { Date }
import ./balances { has_room, is_running }
import ./dates { is_overdue }
import ./shipments { Shipment }
import ./terms { Terms, Window }
import ./values { Currency }

pub type Kind = ship | present | expiry

// `on` is the last day that's in time. Only one for presenting a set has a shipment.
pub data Deadline { kind: Kind, on: Date, shipment_id: Int? = none }

pub data Deadlines is Json {
  next: Deadline?,
  upcoming: List<Deadline>,  // From today on, with the earliest first.
  overdue: List<Deadline>,   // Open sets whose day has passed.
}

pub fn deadlines(asked: Terms, currency: Currency, all: [Shipment], today: Date) -> Deadlines {
  proved require asked.is_unambiguous()

  // None is left out, and none is made up.
  claim today > asked.expires_on
    or result.upcoming.has(Deadline { kind: :expiry, on: asked.expires_on })
  claim every set in all {
    if set.presented_on is none {
      result.upcoming.any(each => is_for(asked, set, each))
        or result.overdue.any(each => is_for(asked, set, each))
    }
  }

  claim every window in asked.windows {
    if is_needed(asked, currency, all, window, today) {
      result.upcoming.has(Deadline { kind: :ship, on: window.closes_on })
    }
  }

  claim every each in result.upcoming { each.on >= today and is_real(asked, all, each) }
  claim every each in result.overdue { each.on < today and is_real(asked, all, each) }

  claim result.next == result.upcoming.first()
  claim every at in 1..result.upcoming.size { result.upcoming[at - 1].on <= result.upcoming[at].on }

  // The harm: a clerk who waits until the next deadline's day has missed nothing by waiting.
  claim match result.next {
    some(next) => misses_nothing(asked, currency, all, today, next.on)
    none => today > asked.expires_on
  }

  for_sets = for_presenting(asked, all)
  expiry = Deadline { kind: :expiry, on: asked.expires_on }
  coming = upcoming(for_shipping(asked, currency, all, today) + for_sets + [expiry], today)
  overdue = for_sets.filter(each => each.on < today).sorted_by(each => each.on)
  prove every each in for_sets {
    if each.on < today { overdue.has(each) } else { coming.has(each) and coming[0].on <= each.on }
  }

  Deadlines { next: coming.first(), upcoming: coming, overdue }
}

fn upcoming(all: [Deadline], today: Date) -> List<Deadline> {
  claim every each in result { each.on >= today and all.has(each) }
  claim every each in all {
    each.on < today or (result.has(each) and result[0].on <= each.on)
  }

  claim every at in 1..result.size { result[at - 1].on <= result[at].on }

  all.filter(each => each.on >= today).sorted_by(each => each.on)
}

fn for_presenting(asked: Terms, all: [Shipment]) -> List<Deadline> {
  claim every each in result { each.kind == :present and is_real(asked, all, each) }
  claim every set in all {
    set.presented_on is not none or any each in result { is_for(asked, set, each) }
  }

  all.filter(each => not each.is_presented()).map(each => {
    Deadline { kind: :present, on: dates.present_by(asked, each.documents), shipment_id: each.id }
  })
}

// A window matters while it has room, or while a set has been entered whose goods haven't left.
fn for_shipping(asked: Terms, currency: Currency, all: [Shipment], today: Date) -> List<Deadline> {
  proved require asked.is_unambiguous()

  claim every each in result { each.kind == :ship and is_real(asked, all, each) }
  claim every window in asked.windows {
    if is_needed(asked, currency, all, window, today) {
      result.has(Deadline { kind: :ship, on: window.closes_on })
    }
  }

  is_waiting = all.any(each => not each.is_presented() and not each.documents.is_shipped_by(today))
  left = balances.balance(asked, currency, all, today)

  // Each window that's needed has its place in the balance, which shows any room that it has.
  spec coming = asked.windows.filter(window => window.closes_on >= today)
  prove every at, window in coming {
    if is_needed(asked, currency, all, window, today) {
      left.windows[at].closes_on == window.closes_on
        and (is_waiting or left.windows[at].can_ship.any((_, quantity) => quantity > 0))
    }
  }

  left.windows
    .filter(window => is_waiting or window.can_ship.any((_, quantity) => quantity > 0))
    .map(window => Deadline { kind: :ship, on: window.closes_on })
}

// ## Which deadlines a credit has, for claims

spec fn is_real(asked: Terms, all: [Shipment], deadline: Deadline) -> Bool {
  match deadline.kind {
    :expiry => deadline.on == asked.expires_on
    :ship => any window in asked.windows { deadline.on == window.closes_on }
    :present => any set in all { set.presented_on is none and is_for(asked, set, deadline) }
  }
}

// It's the last day on which the set could still be in time.
spec fn is_for(asked: Terms, set: Shipment, deadline: Deadline) -> Bool {
  deadline.kind == :present
    and deadline.shipment_id == set.id
    and every day: Date { is_overdue(asked, set.documents, day) == (day > deadline.on) }
}

// The window hasn't closed, and either a set's goods are still to leave or there's room for more.
spec fn is_needed(
  asked: Terms,
  currency: Currency,
  all: [Shipment],
  window: Window,
  today: Date,
) -> Bool {
  is_waiting = any set in all { set.presented_on is none and not has_left(set, today) }

  can_take_more = is_running(asked, currency, all, today)
    and any goods in asked.goods { has_room(asked, currency, all, window, goods, 1) }
  window.closes_on >= today and (is_waiting or can_take_more)
}

spec fn has_left(set: Shipment, today: Date) -> Bool {
  set.documents.transport_document is some(bill) and bill.shipped_on <= today
}

spec fn misses_nothing(
  asked: Terms,
  currency: Currency,
  all: [Shipment],
  today: Date,
  until: Date,
) -> Bool {
  (today > asked.expires_on or until <= asked.expires_on)
    and (every window in asked.windows {
      not is_needed(asked, currency, all, window, today) or until <= window.closes_on
    })
    and every set in all {
      if set.presented_on is none {
        is_overdue(asked, set.documents, today) or not is_overdue(asked, set.documents, until)
      }
    }
}

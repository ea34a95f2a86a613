// A credit's deadlines, and which of them comes next.
import json { Json }
import time { Date }
import ./balances
import ./dates
import ./shipments { Shipment }
import ./terms { Terms }

pub type Kind = ship | present | expiry

// `on` is the last day that's in time. Only one for presenting a set has a shipment.
pub data Deadline { kind: Kind, on: Date, shipment_id: Int? = none }

pub data Deadlines is Json {
  next: Deadline?,
  upcoming: List<Deadline>,  // From today on, with the earliest first.
  overdue: List<Deadline>,   // Open sets that are already late.
}

pub fn deadlines(asked: Terms, all: [Shipment], today: Date) -> Deadlines {
  proved require asked.is_unambiguous()

  for_sets = all.filter(each => not each.is_presented()).map(each => {
    Deadline { kind: :present, on: dates.present_by(asked, each.documents), shipment_id: each.id }
  })

  expiry = Deadline { kind: :expiry, on: asked.expires_on }
  coming = upcoming(for_shipping(asked, all, today) + for_sets + [expiry], today)
  Deadlines {
    next: coming.first(),
    upcoming: coming,
    overdue: for_sets.filter(each => each.on < today).sorted_by(each => each.on),
  }
}

fn upcoming(all: [Deadline], today: Date) -> List<Deadline> {
  claim every each in result { each.on >= today and all.has(each) }
  claim every each in all {
    each.on < today or (result.has(each) and result[0].on <= each.on)
  }

  all.filter(each => each.on >= today).sorted_by(each => each.on)
}

// A window matters while it has room, or while a set has been entered whose goods haven't left.
fn for_shipping(asked: Terms, all: [Shipment], today: Date) -> List<Deadline> {
  proved require asked.is_unambiguous()

  is_waiting = all.any(each => not each.is_presented() and each.documents.shipped_on() is none)
  balances.balance(asked, all, today).windows
    .filter(window => is_waiting or window.can_ship.any((_, quantity) => quantity > 0))
    .map(window => Deadline { kind: :ship, on: window.closes_on })
}

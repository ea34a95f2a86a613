// A partial shipment, and its set of documents.
import time { Date }
import ./documents { Documents }
import ./values { Code }

pub data Shipment {
  id: Int,
  reference: Code,
  documents: Documents,
  presented_on: Date? = none,
  has_come_back: Bool = false,  // The bank has returned it under this credit, at any time.
}

// A set that isn't with the bank is called open.
pub fn Shipment.is_presented(self) -> Bool { @presented_on is not none }

// Whether this set has to be counted when `other` is checked. Of two open sets, one is always
// ahead, so they can't both be given the last of the credit. One that has come back is ahead of
// one that has never gone, and otherwise it's the first entered.
pub fn Shipment.is_ahead_of(self, other: Shipment) -> Bool {
  if @id == other.id { return false }
  if @is_presented() { return true }
  if @has_come_back == other.has_come_back { @id < other.id } else { @has_come_back }
}

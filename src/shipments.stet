// A partial shipment, and its set of documents.
import time { Date }
import ./documents { Documents }
import ./values { Code }

pub data Shipment { id: Int, reference: Code, documents: Documents, presented_on: Date? = none }

// A set that isn't with the bank is called open.
pub fn Shipment.is_presented(self) -> Bool { @presented_on is not none }

// Whether this set has to be counted when `other` is checked. Of two open sets, one is always
// ahead, so they can't both be given the last of the credit.
pub fn Shipment.is_ahead_of(self, other: Shipment) -> Bool {
  @id != other.id and (@is_presented() or @id < other.id)
}

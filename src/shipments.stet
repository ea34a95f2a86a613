// A partial shipment, and its set of documents.
import time { Date }
import ./documents { Documents }
import ./values { Code }

pub data Shipment { id: Int, reference: Code, documents: Documents, presented_on: Date? = none }

// A set that isn't with the bank is called open.
pub fn Shipment.is_presented(self) -> Bool { @presented_on is not none }

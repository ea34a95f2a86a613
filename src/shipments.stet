// A partial shipment, and its set of documents.
import ./documents { Documents }
import ./values { Code }

pub data Shipment { id: Int, reference: Code, documents: Documents }

// A buyer's waivers, and the verdict on a set.
import json { Json }
import ./discrepancies { Discrepancy }

// It holds the discrepancy's facts, so it doesn't cover one that has since changed. It's
// from one credit's buyer, so it doesn't cover a set that has since moved to another.
pub data Waiver { id: Int, credit_id: Int, shipment_id: Int, facts: Discrepancy }

pub fn covering(
  waivers: [Waiver],
  credit_id: Int,
  shipment_id: Int,
  found: Discrepancy,
) -> read Waiver? {
  claim (result is not none) == is_waived(waivers, credit_id, shipment_id, found)
  claim if result is some(waiver) {
    waivers.has(waiver)
      and waiver.credit_id == credit_id
      and waiver.shipment_id == shipment_id
      and waiver.facts == found.facts()
  }

  facts = found.facts()
  waivers.first_where(waiver => {
    waiver.credit_id == credit_id and waiver.shipment_id == shipment_id and waiver.facts == facts
  })
}

// A waiver never makes a set clean. The bank still finds the discrepancy, and needn't honor it.
pub type Verdict = clean | waived | discrepant
pub Verdict is Json

pub fn verdict(
  credit_id: Int,
  shipment_id: Int,
  found: [Discrepancy],
  waivers: [Waiver],
) -> Verdict {
  claim (result == :clean) == found.is_empty()
  claim (result != :discrepant)
    == every each in found { is_waived(waivers, credit_id, shipment_id, each) }

  if found.is_empty() { return :clean }
  are_covered = found.all(each => covering(waivers, credit_id, shipment_id, each) is not none)
  if are_covered { :waived } else { :discrepant }
}

pub spec fn is_waived(
  waivers: [Waiver],
  credit_id: Int,
  shipment_id: Int,
  found: Discrepancy,
) -> Bool {
  any waiver in waivers {
    waiver.credit_id == credit_id
      and waiver.shipment_id == shipment_id
      and waiver.facts == found.facts()
  }
}

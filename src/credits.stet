// A letter of credit, with all that has been entered under it.
import ./amendments { Amendment, is_in_force, terms_in_force }
import ./flaws
import ./shipments { Shipment }
import ./terms { Terms }
import ./values { Code, Currency }

pub data Credit {
  id: Int,
  number: Code,
  issuing_bank: Code,
  currency: Currency,
  original_terms: Terms,
  amendments: List<Amendment> = [],
  shipments: List<Shipment> = [],
}

// The terms that documents are checked against.
pub fn Credit.terms(self) -> Terms {
  claim is_in_force(@original_terms, @amendments, result)
    and flaws.in_any_terms(result) is none
    and result.is_unambiguous()

  terms_in_force(@original_terms, @amendments) catch _ {
    panic("terms are only saved, and amendments accepted, if the result has no flaw")
  }
}

// Once it's in use, only an amendment can change its terms.
pub fn Credit.is_in_use(self) -> Bool {
  @amendments.any(each => each.status == :accepted) or @shipments.any(each => each.is_presented())
}

// Fails with the Flaw that keeps this amendment from being accepted.
pub fn Credit.terms_on_accepting(self, amendment_id: Int) -> Terms {
  supposed = @amendments.map(each => {
    Amendment { ..copy each, status: if each.id == amendment_id { :accepted } else { each.status } }
  })

  amended = terms_in_force(@original_terms, supposed)
  if flaws.in_amended_terms(amended) is some(flaw) { fail flaw }
  amended
}

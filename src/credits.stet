// A letter of credit, with all that has been entered under it.
import ./terms { Terms }
import ./values { Code, Currency }

pub data Credit {
  id: Int,
  number: Code,
  issuing_bank: Code,
  currency: Currency,
  original_terms: Terms,
}

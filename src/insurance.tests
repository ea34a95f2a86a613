import ./samples { cif_documents, cif_terms, on, outline, policy, tea_credit }
import ./values { Amount, Currency }

fn found_in(set: Documents) -> List<Text> {
  outline(discrepancies(tea_credit(), cif_terms(), set, on("03-01")))
}

fn found_with(take insurance: InsuranceDocument) -> List<Text> {
  found_in(Documents { ..cif_documents(), insurance })
}

// Returns what's expected of a policy for `amount`, or none if that's enough.
fn shortfall(
  amount: Amount,
  total: Amount,
  discount: Amount,
  cover_percent: CoverPercent,
  currency: Currency,
) -> Text? {
  invoice = Invoice { ..samples.tea_invoice(), total, discount, currency }
  set = Documents { invoice, insurance: InsuranceDocument { ..policy(amount), currency } }
  asked = Terms { ..cif_terms(), insurance: RequiredInsurance { cover_percent } }
  discrepancies(Credit { ..tea_credit(), currency }, asked, set, on("03-01")).first()?.expected
}

test shortfall {
  66_000, 60_000, 0, 110, "USD"       => none
  65_999.99, 60_000, 0, 110, "USD"    => "at least 66000.000"
  64_900, 59_000, 1_000, 110, "USD"   => "at least 66000.000"
  66_000.01, 60_000.01, 0, 110, "USD" => "at least 66000.020"
  66_000.02, 60_000.01, 0, 110, "USD" => none
  1_101.5, 1_001, 0, 110, "JPY"       => "at least 1102.000"
  1.101, 1.001, 0, 110, "KWD"         => "at least 1.102"
  100, 100, 0, 100.01, "USD"          => "at least 100.010"
  0, 0, 0, 200, "USD"                 => none
}

test "the largest invoice needs more cover than any document can give" {
  most: Amount = 999_999_999_999.999
  expect shortfall(most, most, most, 200, "USD") == "at least 4000000000000.000"
}

test "amounts are only compared in the credit's currency" {
  expect found_with(InsuranceDocument { ..policy(1_000), currency: "EUR" })
    == ["differs_from_credit insurance currency"]

  var set = Documents { ..cif_documents(), insurance: policy(1_000) }
  if edit set.invoice is some(invoice) { invoice.currency = "EUR" }
  expect found_in(set).is_empty()
  set.insurance = InsuranceDocument { ..policy(1_000), currency: "EUR" }
  expect found_in(set) == ["differs_from_credit insurance currency"]
}

test "a policy or a certificate will do, with the required risks in any case and order" {
  risks: List<Name> = ["Theft", " INSTITUTE  war clauses", "institute cargo clauses (a)", "Theft"]
  kind = each(documents.InsuranceKind.policy, documents.InsuranceKind.certificate)
  expect found_with(InsuranceDocument { ..policy(), kind, risks, credit_number: "lc-1" }).is_empty()
}

fn found_when(issued: Str, effective: Str?) -> List<Text> {
  effective_on = effective.map(day => on(day))
  found_with(InsuranceDocument { ..policy(), issued_on: on(issued), effective_on })
}

test "cover starts when it's effective, or else when it's issued, and by the day of shipment" {
  expect found_when("02-24", none).is_empty()
  expect found_when("02-25", none) == ["late_insurance insurance issued_on"]
  expect found_when("02-25", "02-24").is_empty()
  expect found_when("02-23", "02-25") == ["late_insurance insurance effective_on"]
  expect found_when("03-02", "02-24") == ["postdated insurance"]
}

test "a comparison with an absent document is skipped" {
  insurance = InsuranceDocument { ..policy(1), issued_on: on("02-25") }
  expect found_in(Documents { insurance }).is_empty()
  expect found_in(Documents {}) == ["missing_document insurance"]
}

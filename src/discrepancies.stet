// What a check can find wrong with a set of documents.
import codec
import json { Json }
import sha256
import ./values { Amount, Code, Currency, Quantity, UnitPrice, plain_words }

pub type Kind =
  | missing_document
  | differs_from_credit
  | unknown_goods
  | transhipped
  | claused
  | wrong_arithmetic
  | documents_conflict
  | postdated
  | shipped_outside_windows
  | late_presentation
  | credit_expired
  | over_value
  | over_quantity
  | under_value
  | short_shipment
  | partial_shipment
  | over_instalment
  | missed_instalment
  | repeated_document
  | under_insured
  | late_insurance
  | uncovered_risk
  | late_certificate

pub type Paper = invoice | packing_list | transport_document | insurance | certificate

// Two discrepancies are the same only if all of their `facts` are.
pub data Discrepancy {
  kind: Kind,
  document: Paper? = none,  // It's none for one that's about the whole set.
  certificate: Code? = none,
  field: Text? = none,
  goods: Code? = none,
  expected: Text,
  found: Text,
  line_quantity: Quantity? = none,  // For one in a line's unit, description or unit price.
  amount: Amount? = none,           // For one in an insurance document's currency.
  unit: Text? = none,               // The unit or the currency of its figures.

  // One for goods that the credit lacks, on an invoice, has these and the line's `amount`.
  description: Text? = none,
  unit_price: UnitPrice? = none,
  currency: Currency? = none,
}

pub Discrepancy is Json { is_saved = true }

// What a waiver has to match. A line that's typed again in another case or spacing is the same.
pub fn Discrepancy.facts(self) -> Discrepancy {
  if @line_quantity is none and @description is none { return self }
  Discrepancy {
    ..self,
    found: plain_words(@found),
    unit: @unit.map(unit => plain_words(unit)),
    description: @description.map(description => plain_words(description)),
  }
}

// A name for clerks to refer to it by, which changes if any of its facts do.
pub fn Discrepancy.id(self) -> Text { codec.hex(sha256.sha256(json.encode(@facts()))[..8]) }

// A check's result, as it's saved.
pub data Discrepancies { items: List<Discrepancy> }
pub Discrepancies is Json { is_saved = true }

// Collects the discrepancies in one document.
pub data Listing { document: Paper, items: List<Discrepancy> = [] }

pub fn Listing.add(
  edit self,
  kind: Kind,
  field: Str,
  expected: Str,
  found: Str,
  take goods: Code? = none,
  take unit: Text? = none,
  line_quantity: Quantity? = none,
  amount: Amount? = none,
) {
  @items.push(Discrepancy {
    kind,
    document: @document,
    field,
    goods,
    expected,
    found,
    line_quantity,
    amount,
    unit,
  })
}

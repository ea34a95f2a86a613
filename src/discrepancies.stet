// What a check can find wrong with a set of documents.
import codec
import json { Json }
import sha256
import ./values { Amount, Code, Currency, Quantity, UnitPrice, plain_words }

pub type Kind =
  | missing_document
  | differs_from_credit
  | unknown_goods
  | transhipped
  | claused
  | wrong_arithmetic
  | documents_conflict
  | postdated
  | shipped_outside_windows
  | late_presentation
  | credit_expired
  | over_value
  | over_quantity
  | under_value
  | short_shipment
  | partial_shipment
  | over_instalment
  | missed_instalment
  | repeated_document
  | under_insured
  | late_insurance
  | uncovered_risk
  | late_certificate

pub type Paper = invoice | packing_list | transport_document | insurance | certificate

// A waiver depends on all of it: two discrepancies are the same only if all of their `facts` are.
pub data Discrepancy {
  kind: Kind,
  document: Paper? = none,  // It's none for one that's about the whole set.
  certificate: Code? = none,
  field: Text? = none,
  goods: Code? = none,
  expected: Text,
  found: Text,
  basis: Basis = :words_alone,
}

// What the buyer accepts with a discrepancy, that its `expected` and `found` don't say.
pub type Basis =
  | words_alone
  // The unit or the currency that its figures are in.
  | figures_in(unit: Text)
  // The line whose unit, description or unit price is wrong. A price's unit is like "USD per MT".
  | line(quantity: Quantity, unit: Text)
  // The cover on an insurance document that's in another currency than the credit's.
  | insured_sum(amount: Amount, currency: Currency)
  // An invoice's line for goods that the credit lacks, and so has no words or price to hold it to.
  | billed_line(description: Text, unit_price: UnitPrice, amount: Amount, currency: Currency)

// What a waiver has to match. A line that's typed again in another case or spacing is the same.
pub fn Discrepancy.facts(self) -> Discrepancy {
  basis: Basis = match @basis {
    :words_alone | :figures_in(_) | :insured_sum(_, _) => return self
    :line(quantity, unit) => :line(quantity, plain_words(unit))
    :billed_line(description, unit_price, amount, currency) =>
      :billed_line(plain_words(description), unit_price, amount, currency)
  }

  Discrepancy { ..self, found: plain_words(@found), basis }
}

// A name for clerks to refer to it by, which changes if any of its facts do.
//
// Saved waivers are found by this id, so the same discrepancy has to keep it in every later
// version. It's a hash of the JSON. So rewording an `expected` or a `found`, giving a discrepancy
// another basis, or changing `facts` or `Written` silently ends the waivers that are on file.
pub fn Discrepancy.id(self) -> Text {
  codec.hex(sha256.sha256(json.encode(@facts().written()))[..8])
}

// Collects the discrepancies in one document.
pub data Listing { document: Paper, certificate: Code? = none, items: List<Discrepancy> = [] }

pub fn Listing.add(
  edit self,
  kind: Kind,
  field: Str,
  expected: Str,
  found: Str,
  take goods: Code? = none,
  take basis: Basis = :words_alone,
) {
  @items.push(Discrepancy {
    kind,
    document: @document,
    certificate: @certificate,
    field,
    goods,
    expected,
    found,
    basis,
  })
}

// ## A discrepancy's JSON

// It's shown, saved and hashed in this form, so the names and their order have to stay. The basis
// is spread over the fields that follow `found`.
pub data Written {
  kind: Kind,
  document: Paper? = none,
  certificate: Code? = none,
  field: Text? = none,
  goods: Code? = none,
  expected: Text,
  found: Text,
  line_quantity: Quantity? = none,
  amount: Amount? = none,
  unit: Text? = none,
  description: Text? = none,
  unit_price: UnitPrice? = none,
  currency: Currency? = none,
}

pub Written is Json { is_saved = true }

// A check's result, as it's saved.
pub data Discrepancies { items: List<Written> }
pub Discrepancies is Json { is_saved = true }

pub fn Discrepancy.written(take self) -> Written {
  claim result.discrepancy() == old self

  Discrepancy { kind, document, certificate, field, goods, expected, found, basis } = take self
  words = Written { kind, document, certificate, field, goods, expected, found }
  match take basis {
    :words_alone => words
    :figures_in(unit) => Written { ..words, unit }
    :line(line_quantity, unit) => Written { ..words, line_quantity, unit }
    :insured_sum(amount, currency) => Written { ..words, amount, unit: currency }
    :billed_line(description, unit_price, amount, currency) => Written {
      ..words,
      amount,
      description,
      unit_price,
      currency,
    }
  }
}

// The fields alone decide the basis. So one that an older version saved with fewer of them keeps
// its id, and isn't the same as today's. Returns none for a mix of fields that no version has
// written.
pub fn Written.discrepancy(take self) -> Discrepancy? {
  rest = (@line_quantity, @amount, take @unit, take @description, @unit_price, take @currency)
  basis: Basis = match take rest {
    (none, none, none, none, none, none) => :words_alone
    (none, none, some(unit), none, none, none) => :figures_in(unit)
    (some(quantity), none, some(unit), none, none, none) => :line(quantity, unit)
    (none, some(amount), some(unit), none, none, none) =>
      :insured_sum(amount, try Currency.of(unit))
    (none, some(amount), none, some(description), some(unit_price), some(currency)) =>
      :billed_line(description, unit_price, amount, currency)
    else => return none
  }

  Discrepancy {
    kind: @kind,
    document: @document,
    certificate: @certificate,
    field: @field,
    goods: @goods,
    expected: @expected,
    found: @found,
    basis,
  }
}

// What a check can find wrong with a set of documents.
import json { Json }
import ./values { Code }

pub type Kind =
  | missing_document
  | differs_from_credit
  | unknown_goods
  | transhipped
  | claused
  | wrong_arithmetic
  | documents_conflict
  | postdated
  | shipped_outside_windows
  | late_presentation
  | credit_expired

pub type Paper = invoice | packing_list | transport_document

// Two discrepancies are the same only if all of these are.
pub data Discrepancy {
  kind: Kind,
  document: Paper? = none,  // It's none for one that's about the whole set.
  field: Text? = none,
  goods: Code? = none,
  expected: Text,
  found: Text,
}

pub Discrepancy is Json { is_saved = true }

// Collects the discrepancies in one document.
pub data Listing { document: Paper, items: List<Discrepancy> = [] }

pub fn Listing.add(
  edit self,
  kind: Kind,
  field: Str,
  expected: Str,
  found: Str,
  take goods: Code? = none,
) {
  @items.push(Discrepancy { kind, document: @document, field, goods, expected, found })
}

// The rules for refusing terms. There's one function for each occasion on which they're judged, and
// it returns the first flaw. Some rules came after credits were saved that break them, so each is
// only asked when a clerk can still mend it.
import ./amendments { Changes }
import ./terms { Goods, RequiredCertificates, Terms, Window, are_apart, has_repeats }
import ./values { Units }

// A way in which terms, or an amendment to them, can make no sense.
pub table Flaw         | message: Literal {
  no_goods             | "The credit needs at least one line of goods."
  repeated_goods       | "Each line of goods needs a code of its own."
  no_window            | "The credit needs at least one shipment window."
  windows_out_of_order | "Each window has to open after the last one closes, and before it closes."
  window_after_expiry  | "A shipment window can't close after the credit expires."
  missing_instalment   | "If one window has an instalment, they all need one."
  unknown_goods        | "An instalment or a change names goods that aren't in the credit."
  excess_instalments   | "The instalments ask for more of some goods than the credit allows in all."
  too_many_goods       | "A credit can have at most 100 lines of goods."
  amount_out_of_range  | "The credit's amount would be negative, or too large."
  dotted_certificate   | "A certificate's code can't be . or .., or have one between slashes."
}

// For a credit that's being entered or corrected.
pub fn in_entered_terms(asked: Terms) -> Flaw? {
  in_any_terms(asked) else in_instalments(asked) else in_certificates(asked.certificates)
}

// For an amendment that's being entered. The terms that it leads to are judged when it's accepted.
pub fn in_entered_changes(changes: Changes) -> Flaw? { in_certificates(changes.certificates) }

// For the terms that accepting an amendment would lead to. Their certificates aren't judged, so a
// credit that was saved with a bad code can still be amended.
pub fn in_amended_terms(asked: Terms) -> Flaw? { in_any_terms(asked) else in_instalments(asked) }

// For terms that documents are checked against, whenever they were saved.
pub fn in_any_terms(asked: Terms) -> Flaw? {
  claim if result is none { asked.is_unambiguous() }

  Terms { goods, windows, .. } = asked
  if goods.is_empty() { return :no_goods }
  if has_repeats(goods.map(each => each.code)) { return :repeated_goods }
  if windows.is_empty() { return :no_window }
  if not are_in_order(windows) { return :windows_out_of_order }
  if windows.any(window => window.closes_on > asked.expires_on) { return :window_after_expiry }
  if asked.has_instalments() and windows.any(window => window.instalment.is_empty()) {
    return :missing_instalment
  }

  if windows.any(window => window.instalment.any((code, _) => asked.goods_of(code) is none)) {
    return :unknown_goods
  }

  none
}

// Only the first window may be without an opening day.
fn are_in_order(windows: [Window]) -> Bool {
  claim if result { are_apart(windows) }

  for index, window in windows {
    if window.opens_on is some(opens_on) {
      if opens_on > window.closes_on { return false }
      if index > 0 and opens_on <= windows[index - 1].closes_on { return false }
    } else if index > 0 {
      return false
    }
  }

  true
}

// It has to be possible to ship every instalment.
fn in_instalments(asked: Terms) -> Flaw? {
  if asked.goods.any(goods => least_in_instalments(asked, goods) > goods.most()) {
    return :excess_instalments
  }

  none
}

fn least_in_instalments(asked: Terms, goods: Goods) -> Units {
  asked.windows.sum(window => goods.tolerance.least<Units>(window.due(goods.code)))
}

// A certificate is entered with its code in a path, which can't have `.` or `..` as a part.
fn in_certificates(required: RequiredCertificates?) -> Flaw? {
  for each in try required {
    if each.code.split('/').any(part => part is "." | "..") { return :dotted_certificate }
  }

  none
}

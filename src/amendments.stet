// Amendments, and the terms that are in force once the exporter has accepted some.
import json { Json }
import sql { Row }
import time { Date }
import ./terms {
  Days, Flaw, Freight, Goods, GoodsList, Places, Terms, Tolerance, TransportKind, Windows,
}
import ./values { Amount, Code, Money, Name, Prose, Quantity, UnitPrice }

// Goods keep their code and unit for good, so that shipments can always be added up.
pub data GoodsChange {
  code: Code,
  description: Prose? = none,
  quantity: Quantity? = none,
  tolerance: Tolerance? = none,
  unit_price: UnitPrice?? = none,
}

pub GoodsChange is Json { null_is_none = false }

pub type GoodsChanges = List<GoodsChange> where it.size <= 100
pub type AmountChange = Money where -999_999_999_999.999 <= it <= 999_999_999_999.999

// A term that's left out stays as it is, and a null takes an optional one away. The amount is
// raised or lowered, as a bank words it, so that it can't carry in an earlier amendment's change.
pub data Changes {
  applicant: Name? = none,
  beneficiary: Name? = none,
  amount_change: AmountChange = 0,
  amount_tolerance: Tolerance? = none,
  expires_on: Date? = none,
  presentation_days: Days? = none,
  goods: GoodsChanges = [],
  new_goods: GoodsList = [],
  windows: Windows? = none,
  allows_partial_shipments: Bool? = none,
  allows_transhipment: Bool? = none,
  requires_packing_list: Bool? = none,
  incoterm: Name?? = none,
  transport_kind: TransportKind? = none,
  ports_of_loading: Places? = none,
  ports_of_discharge: Places? = none,
  consignee: Name?? = none,
  notify_party: Name?? = none,
  freight: Freight?? = none,
}

pub Changes is Json {
  is_saved = true
  null_is_none = false
  omits_defaults = true
}

// There's no case for accepting a part.
pub type Status = pending | accepted | rejected
pub Status is Json
pub Status is Row

pub data Amendment { id: Int, number: Int, changes: Changes, status: Status }

// Accepted amendments apply in the order of the bank's numbers, whichever was accepted first.
// Fails if they contradict the credit or one another.
pub fn terms_in_force(original: Terms, amendments: [Amendment]) -> Terms {
  claim if succeeds and amendments.all(each => each.status != :accepted) { result == original }

  accepted = amendments.filter(each => each.status == :accepted)
  with_all(original, accepted.sorted_by(each => each.number))
}

// Whatever is pending or rejected, and however much of it, the terms come out the same.
pub proof fn only_accepted_amendments_count(original: Terms, a: [Amendment], b: [Amendment]) {
  require identical(
    a.filter(each => each.status == :accepted),
    b.filter(each => each.status == :accepted),
  )

  claim identical(terms_or_none(original, a), terms_or_none(original, b))
}

fn terms_or_none(original: Terms, amendments: [Amendment]) -> Terms? {
  terms_in_force(original, amendments) catch _ { none }
}

fn with_all(original: Terms, amendments: [Amendment]) -> Terms {
  var current = original
  for amendment in amendments { current = amended(current, amendment.changes) }
  if current.flaw() is some(flaw) { fail flaw }
  current
}

// Makes every one of the changes, or fails.
fn amended(take before: Terms, changes: Changes) -> Terms {
  Terms {
    applicant: changes.applicant else before.applicant,
    beneficiary: changes.beneficiary else before.beneficiary,
    amount: Amount.of(before.amount + changes.amount_change) else fail Flaw.amount_out_of_range,
    amount_tolerance: changes.amount_tolerance else before.amount_tolerance,
    expires_on: changes.expires_on else before.expires_on,
    presentation_days: changes.presentation_days else before.presentation_days,
    goods: amended_goods(before.goods, changes),
    windows: changes.windows else before.windows,
    allows_partial_shipments: changes.allows_partial_shipments else before.allows_partial_shipments,
    allows_transhipment: changes.allows_transhipment else before.allows_transhipment,
    requires_packing_list: changes.requires_packing_list else before.requires_packing_list,
    incoterm: changes.incoterm else before.incoterm,
    transport_kind: changes.transport_kind else before.transport_kind,
    ports_of_loading: changes.ports_of_loading else before.ports_of_loading,
    ports_of_discharge: changes.ports_of_discharge else before.ports_of_discharge,
    consignee: changes.consignee else before.consignee,
    notify_party: changes.notify_party else before.notify_party,
    freight: changes.freight else before.freight,
  }
}

fn amended_goods(before: [Goods], changes: Changes) -> GoodsList {
  var lines = before + changes.new_goods
  for change in changes.goods {
    edit goods = lines.first_where(each => each.code == change.code) else fail Flaw.unknown_goods
    if change.description is some(description) { goods.description = description }
    if change.quantity is some(quantity) { goods.quantity = quantity }
    if change.tolerance is some(tolerance) { goods.tolerance = tolerance }
    if change.unit_price is some(unit_price) { goods.unit_price = unit_price }
  }

  GoodsList.of(lines) else fail Flaw.too_many_goods
}

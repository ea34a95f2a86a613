// Amendments, and the terms that are in force once the exporter has accepted some.
import json { Json }
import sql { Row }
import time { Date }
import ./flaws { Flaw }
import ./terms {
  Days, Freight, Goods, GoodsList, Places, RequiredCertificates, RequiredInsurance, Terms,
  Tolerance, TransportKind, Windows,
}
import ./values { Amount, Code, Money, Name, Prose, Quantity, UnitPrice }

// Goods keep their code and unit for good, so that shipments can always be added up.
pub data GoodsChange {
  code: Code,
  description: Prose? = none,
  quantity: Quantity? = none,
  tolerance: Tolerance? = none,
  unit_price: UnitPrice?? = none,
}

pub GoodsChange is Json { null_is_none = false }

pub type GoodsChanges = List<GoodsChange> where it.size <= 100
pub type AmountChange = Money where -999_999_999_999.999 <= it <= 999_999_999_999.999

// A term that's left out stays as it is, and a null takes an optional one away. The amount is
// raised or lowered, as a bank words it, so that it can't carry in an earlier amendment's change.
pub data Changes {
  applicant: Name? = none,
  beneficiary: Name? = none,
  amount_change: AmountChange = 0,
  amount_tolerance: Tolerance? = none,
  expires_on: Date? = none,
  presentation_days: Days? = none,
  goods: GoodsChanges = [],
  new_goods: GoodsList = [],
  windows: Windows? = none,
  allows_partial_shipments: Bool? = none,
  allows_transhipment: Bool? = none,
  requires_packing_list: Bool? = none,
  incoterm: Name?? = none,
  transport_kind: TransportKind? = none,
  ports_of_loading: Places? = none,
  ports_of_discharge: Places? = none,
  consignee: Name?? = none,
  notify_party: Name?? = none,
  freight: Freight?? = none,
  insurance: RequiredInsurance?? = none,
  certificates: RequiredCertificates? = none,
}

pub Changes is Json {
  is_saved = true
  null_is_none = false
  omits_defaults = true
}

// There's no case for accepting a part.
pub type Status = pending | accepted | rejected
pub Status is Json
pub Status is Row

pub data Amendment { id: Int, number: Int, changes: Changes, status: Status }

// Accepted amendments apply in the order of the bank's numbers, whichever was accepted first.
// Fails if they contradict the credit or one another.
pub fn terms_in_force(original: Terms, amendments: [Amendment]) -> Terms {
  claim if succeeds and amendments.all(each => each.status != :accepted) { result == original }
  claim if succeeds {
    is_in_force(original, amendments, result)
      and flaws.in_any_terms(result) is none
      and result.is_unambiguous()
  }

  accepted = amendments.filter(each => each.status == :accepted)
  with_all(original, accepted.sorted_by(each => each.number))
}

// Whatever is pending or rejected, and however much of it, the terms come out the same.
pub proof fn only_accepted_amendments_count(original: Terms, a: [Amendment], b: [Amendment]) {
  require identical(
    a.filter(each => each.status == :accepted),
    b.filter(each => each.status == :accepted),
  )

  claim identical(terms_or_none(original, a), terms_or_none(original, b))
}

fn terms_or_none(original: Terms, amendments: [Amendment]) -> Terms? {
  terms_in_force(original, amendments) catch _ { none }
}

fn with_all(original: Terms, amendments: [Amendment]) -> Terms {
  claim if succeeds {
    follows_from(original, amendments, result)
      and flaws.in_any_terms(result) is none
      and result.is_unambiguous()
  }

  var current = original
  for at, amendment in amendments {
    // The terms so far are the `before` that `follows_from` asks for next.
    invariant follows_from(original, amendments[..at], current)

    current = amended(current, amendment.changes)
  }

  if flaws.in_any_terms(current) is some(flaw) { fail flaw }
  current
}

// Makes every one of the changes, or fails.
fn amended(take before: Terms, changes: Changes) -> Terms {
  claim succeeds == can_be_made(old before, changes)
  claim if succeeds { has_changes(old before, changes, result) }

  Terms {
    applicant: changes.applicant else before.applicant,
    beneficiary: changes.beneficiary else before.beneficiary,
    amount: Amount.of(before.amount + changes.amount_change) else fail Flaw.amount_out_of_range,
    amount_tolerance: changes.amount_tolerance else before.amount_tolerance,
    expires_on: changes.expires_on else before.expires_on,
    presentation_days: changes.presentation_days else before.presentation_days,
    goods: amended_goods(before.goods, changes),
    windows: changes.windows else before.windows,
    allows_partial_shipments: changes.allows_partial_shipments else before.allows_partial_shipments,
    allows_transhipment: changes.allows_transhipment else before.allows_transhipment,
    requires_packing_list: changes.requires_packing_list else before.requires_packing_list,
    incoterm: changes.incoterm else before.incoterm,
    transport_kind: changes.transport_kind else before.transport_kind,
    ports_of_loading: changes.ports_of_loading else before.ports_of_loading,
    ports_of_discharge: changes.ports_of_discharge else before.ports_of_discharge,
    consignee: changes.consignee else before.consignee,
    notify_party: changes.notify_party else before.notify_party,
    freight: changes.freight else before.freight,
    insurance: changes.insurance else before.insurance,
    certificates: changes.certificates else before.certificates,
  }
}

fn amended_goods(before: [Goods], changes: Changes) -> GoodsList {
  claim succeeds == goods_fit(before + changes.new_goods, changes.goods)
  claim if succeeds {
    has_goods_changes(before + changes.new_goods, changes.goods, result)
  }

  var lines = before + changes.new_goods
  for at, change in changes.goods {
    invariant has_goods_changes(before + changes.new_goods, changes.goods[..at], lines)

    edit goods = lines.first_where(each => each.code == change.code) else fail Flaw.unknown_goods
    if change.description is some(description) { goods.description = description }
    if change.quantity is some(quantity) { goods.quantity = quantity }
    if change.tolerance is some(tolerance) { goods.tolerance = tolerance }
    if change.unit_price is some(unit_price) { goods.unit_price = unit_price }
  }

  GoodsList.of(lines) else fail Flaw.too_many_goods
}

// ## What it is to make an amendment, for claims

// `now` is the original with each accepted amendment made, from the lowest number to the highest.
pub spec fn is_in_force(original: Terms, amendments: [Amendment], now: Terms) -> Bool {
  any accepted: List<Amendment> {
    follows_from(original, accepted, now)
      and is_permutation(accepted, amendments.filter(each => each.status == :accepted))
      and every at in 1..accepted.size { accepted[at - 1].number <= accepted[at].number }
  }
}

spec fn follows_from(original: Terms, amendments: [Amendment], now: Terms) -> Bool {
  last = amendments.last() else return identical(now, original)
  any before: Terms {
    has_changes(before, last.changes, now)
      and follows_from(original, amendments[..amendments.size - 1], before)
  }
}

// Every change has been made, and no other. A new kind of change won't compile until it's here.
spec fn has_changes(before: Terms, changes: Changes, after: Terms) -> Bool {
  Changes {
    applicant,
    beneficiary,
    amount_change,
    amount_tolerance,
    expires_on,
    presentation_days,
    goods,
    new_goods,
    windows,
    allows_partial_shipments,
    allows_transhipment,
    requires_packing_list,
    incoterm,
    transport_kind,
    ports_of_loading,
    ports_of_discharge,
    consignee,
    notify_party,
    freight,
    insurance,
    certificates,
  } = changes

  after.amount - before.amount == amount_change
    and has_goods_changes(before.goods + new_goods, goods, after.goods)
    and became(before.applicant, applicant, after.applicant)
    and became(before.beneficiary, beneficiary, after.beneficiary)
    and became(before.amount_tolerance, amount_tolerance, after.amount_tolerance)
    and became(before.expires_on, expires_on, after.expires_on)
    and became(before.presentation_days, presentation_days, after.presentation_days)
    and became(before.windows, windows, after.windows)
    and became(
      before.allows_partial_shipments, allows_partial_shipments, after.allows_partial_shipments,
    )
    and became(before.allows_transhipment, allows_transhipment, after.allows_transhipment)
    and became(before.requires_packing_list, requires_packing_list, after.requires_packing_list)
    and became(before.incoterm, incoterm, after.incoterm)
    and became(before.transport_kind, transport_kind, after.transport_kind)
    and became(before.ports_of_loading, ports_of_loading, after.ports_of_loading)
    and became(before.ports_of_discharge, ports_of_discharge, after.ports_of_discharge)
    and became(before.consignee, consignee, after.consignee)
    and became(before.notify_party, notify_party, after.notify_party)
    and became(before.freight, freight, after.freight)
    and became(before.insurance, insurance, after.insurance)
    and identical(after.certificates, certificates else before.certificates)
}

spec fn became<T: Exact>(before: T, change: T?, after: T) -> Bool {
  match change {
    some(wanted) => identical(after, wanted)
    none => identical(after, before)
  }
}

// Terms that repeat a code have a flaw, so only the first line with each code matters.
spec fn has_goods_changes(before: [Goods], changes: [GoodsChange], after: [Goods]) -> Bool {
  after.size == before.size and every at in 0..before.size {
    after[at].code == before[at].code
      and after[at].unit == before[at].unit
      and if every earlier in 0..at { before[earlier].code != before[at].code } {
        after[at] == changed(before[at], changes)
      }
  }
}

// If a saved amendment gives a field of the same goods twice, the later one counts.
spec fn changed(goods: Goods, changes: [GoodsChange]) -> Goods {
  claim result.code == goods.code and result.unit == goods.unit

  GoodsChange { code, description, quantity, tolerance, unit_price } =
    changes.last() else return goods
  so_far = changed(goods, changes[..changes.size - 1])
  if code != goods.code { return so_far }
  Goods {
    ..so_far,
    description: description else so_far.description,
    quantity: quantity else so_far.quantity,
    tolerance: tolerance else so_far.tolerance,
    unit_price: unit_price else so_far.unit_price,
  }
}

spec fn can_be_made(before: Terms, changes: Changes) -> Bool {
  0 <= before.amount + changes.amount_change < 1_000_000_000_000
    and goods_fit(before.goods + changes.new_goods, changes.goods)
}

spec fn goods_fit(lines: [Goods], changes: [GoodsChange]) -> Bool {
  lines.size <= 100 and every change in changes { lines.any(goods => goods.code == change.code) }
}

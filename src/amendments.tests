import ./samples { on, tea_terms }

fn amendment(number: Int, status: Status, changes: Str) -> Amendment {
  Amendment { id: number, number, status, changes: json.decode_strict<Changes>(changes) }
}

fn after(amendments: [Amendment]) -> Terms { terms_in_force(tea_terms(), amendments) }

test "an amendment that isn't accepted has no effect" {
  status = each(Status.pending, Status.rejected)
  expect after([amendment(1, status, `{"amount_change":500}`)]) == tea_terms()
  expect after([
    amendment(1, status, `{"amount_change":500}`),
    amendment(2, :accepted, `{"amount_change":-70}`),
  ]).amount == 11_930
}

test "accepting an amendment makes all of its changes" (wanted: Terms) {
  changes = Changes {
    applicant: wanted.applicant,
    beneficiary: wanted.beneficiary,
    amount_change: wanted.amount - tea_terms().amount,
    amount_tolerance: wanted.amount_tolerance,
    expires_on: wanted.expires_on,
    presentation_days: wanted.presentation_days,
    windows: wanted.windows,
    allows_partial_shipments: wanted.allows_partial_shipments,
    allows_transhipment: wanted.allows_transhipment,
    requires_packing_list: wanted.requires_packing_list,
    incoterm: some(wanted.incoterm),
    transport_kind: wanted.transport_kind,
    ports_of_loading: wanted.ports_of_loading,
    ports_of_discharge: wanted.ports_of_discharge,
    consignee: some(wanted.consignee),
    notify_party: some(wanted.notify_party),
    freight: some(wanted.freight),
    insurance: some(wanted.insurance),
    certificates: wanted.certificates,
  }

  expect json.decode<Changes>(json.encode(changes)) == changes
  expect amended(tea_terms(), changes) == Terms { ..copy wanted, goods: tea_terms().goods }
  expect amended(wanted, Changes {}) == wanted
}

test "goods are changed one field at a time, or added" {
  goods = after([
    amendment(1, :accepted, `{"goods":[{"code":"TEA","quantity":5,"unit_price":null}]}`),
    amendment(2, :accepted, `{"goods":[{"code":"PEPPER","description":"Black pepper"}]}`),
    amendment(3, :accepted, `{"goods":[{"code":"PEPPER","tolerance":{"plus":3}}]}`),
    amendment(
      4,
      :accepted,
      `{"new_goods":[{"code":"X","description":"X","unit":"T","quantity":1}]}`,
    ),
  ]).goods
  before = tea_terms().goods
  expect goods == [
    Goods { ..before[0], quantity: 5, unit_price: none },
    Goods { ..before[1], description: "Black pepper", tolerance: Tolerance { plus: 3 } },
    Goods { code: "X", description: "X", unit: "T", quantity: 1 },
  ]
}

test "the later number wins" {
  expect after([
    amendment(2, :accepted, `{"expires_on":"2027-06-30"}`),
    amendment(1, :accepted, `{"expires_on":"2027-05-31"}`),
  ]).expires_on == on("06-30")
}

test "an amendment that can't be applied in full fails" {
  expect after([amendment(1, :accepted, `{"goods":[{"code":"X"}]}`)]) fails :unknown_goods
  expect after([amendment(1, :accepted, `{"amount_change":-12001}`)]) fails :amount_out_of_range
  expect after([amendment(1, :accepted, `{"expires_on":"2027-04-14"}`)]) fails :window_after_expiry
}

test "if an amendment gives a field of the same goods twice, the later one counts" {
  twice = `{"goods":[{"code":"TEA","quantity":5,"unit_price":2},{"code":"TEA","quantity":7}]}`
  expect after([amendment(1, :accepted, twice)]).goods[0]
    == Goods { ..tea_terms().goods[0], quantity: 7, unit_price: 2 }
}

fn adding(codes: [Text]) -> Amendment {
  new_goods = codes.map(code => Goods { ..tea_terms().goods[0], code })
  Amendment { id: 1, number: 1, status: :accepted, changes: Changes { new_goods } }
}

test "new goods can't take a code that's in use, or make more than 100 lines" {
  expect after([adding(["TEA"])]) fails :repeated_goods
  expect after([adding(List.filled_by(98, n => "G{n}"))]).goods.size == 100
  expect after([adding(List.filled_by(99, n => "G{n}"))]) fails :too_many_goods
}

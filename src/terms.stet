// What a letter of credit asks for.
import json { Json }
import time { Date }
import ./values {
  Amount, Code, Hundredths, Measure, Money, Name, Percent, Prose, Quantity, UnitPrice, Units,
  plain_words,
}

// How far above and below a figure the credit lets the exporter go, in percent.
pub data Tolerance { plus: Percent = 0, minus: Percent = 0 }

// Takes money or a quantity. It rounds down, so the limit is never wider than what was entered.
pub fn Tolerance.most<D: Decimal>(self, figure: D) -> D {
  claim result.units * 10_000 <= figure.units * (10_000 + @plus.units) < (result.units + 1) * 10_000

  figure.mul_div(10_000 + @plus.units, 10_000, :floor) else panic("twice a figure fits")
}

// This rounds up, for the same reason.
pub fn Tolerance.least<D: Decimal>(self, figure: D) -> D {
  claim (result.units - 1) * 10_000
    < figure.units * (10_000 - @minus.units)
    <= result.units * 10_000

  figure.mul_div(10_000 - @minus.units, 10_000, :ceiling) else panic("a part of a figure fits")
}

// The same two limits for claims, in exact arithmetic.
pub spec fn Tolerance.is_within(self, used: Int, figure: Int) -> Bool {
  used * 10_000 <= figure * (10_000 + @plus.units)
}

pub spec fn Tolerance.is_enough(self, used: Int, figure: Int) -> Bool {
  used * 10_000 >= figure * (10_000 - @minus.units)
}

pub data Goods {
  code: Code,  // The clerks' own label, which ties a document's lines to these goods.
  description: Prose,
  unit: Name,
  quantity: Quantity,
  tolerance: Tolerance = Tolerance {},
  unit_price: UnitPrice? = none,
}

pub fn Goods.measure(self) -> Measure { Measure(@code, @unit) }

pub fn Goods.most(self) -> Units {
  claim @tolerance.is_within(result.units, @quantity.units)
  claim not @tolerance.is_within(result.units + 1, @quantity.units)

  @tolerance.most(@quantity)
}

// The days on which goods may be shipped, including the first and the last.
pub data Window {
  opens_on: Date? = none,
  closes_on: Date,
  instalment: Map<Code, Quantity> = Map(),  // What has to be shipped in it, if the credit says.
}

pub fn Window.due(self, code: Code) -> Quantity { @instalment.get(code) else 0 }

pub fn Window.has(self, day: Date) -> Bool {
  claim result == is_in(self, day)

  (@opens_on else day) <= day <= @closes_on
}

// How many days too early or too late a shipment on `day` would be.
pub fn Window.days_from(self, day: Date) -> Int {
  claim result >= 0 and (result == 0) == is_in(self, day)

  early = (@opens_on else day).day_number() - day.day_number()
  late = day.day_number() - @closes_on.day_number()
  max(max(early, late), 0)
}

pub spec fn is_in(window: Window, day: Date) -> Bool {
  not (day > window.closes_on or (window.opens_on is some(opens_on) and day < opens_on))
}

pub type TransportKind = bill_of_lading | sea_waybill | air_waybill | multimodal | road_or_rail
pub type Freight = prepaid | collect
pub type Days = Int where 0 <= it <= 3_650

pub type GoodsList = List<Goods> where it.size <= 100
pub type Windows = List<Window> where it.size <= 60
pub type Places = List<Name> where it.size <= 50

pub type CoverPercent = Hundredths where 100 <= it <= 200

pub type Risks = List<Name>
  where it.size <= 20 and not has_repeats(it.map(risk => plain_words(risk))),
    "must have up to 20 risks, each given once"

pub data RequiredInsurance { cover_percent: CoverPercent = 110, risks: Risks = [] }

pub data RequiredCertificate {
  code: Code,  // The clerks' own label, under which a set's certificate is entered.
  issuer: Name? = none,
  origin: Name? = none,
  by_shipment: Bool = false,  // It has to be issued by the day of shipment.
}

pub type RequiredCertificates = List<RequiredCertificate>
  where it.size <= 20 and not has_repeats(it.map(each => each.code)),
    "must have up to 20 certificates, each with a code of its own"

// An optional term that's none, or an empty list of places, asks for nothing.
pub data Terms {
  applicant: Name,    // The buyer.
  beneficiary: Name,  // The exporter.
  amount: Amount,
  amount_tolerance: Tolerance = Tolerance {},
  expires_on: Date,
  presentation_days: Days = 21,  // How long after shipment the documents may reach the bank.
  goods: GoodsList,
  windows: Windows,
  allows_partial_shipments: Bool,
  allows_transhipment: Bool,
  requires_packing_list: Bool = true,
  incoterm: Name? = none,
  transport_kind: TransportKind,
  ports_of_loading: Places = [],
  ports_of_discharge: Places = [],
  consignee: Name? = none,
  notify_party: Name? = none,
  freight: Freight? = none,
  insurance: RequiredInsurance? = none,
  certificates: RequiredCertificates? = none,
}

pub Terms is Json { is_saved = true }

pub fn Terms.most_value(self) -> Money {
  claim @amount_tolerance.is_within(result.units, @amount.units)
  claim not @amount_tolerance.is_within(result.units + 1, @amount.units)

  @amount_tolerance.most(@amount)
}

pub fn Terms.has_instalments(self) -> Bool {
  @windows.any(window => not window.instalment.is_empty())
}

pub fn Terms.goods_of(self, code: Str) -> read Goods? {
  claim (result is none) == every goods in @goods { goods.code != code }
  claim if result is some(goods) { goods.code == code and @goods.has(goods) }

  @goods.first_where(goods => goods.code == code)
}

pub fn Terms.has_window_for(self, day: Date) -> Bool {
  claim result == any window in @windows { is_in(window, day) }

  @windows.any(window => window.has(day))
}

// The window that has this day, or else the one that's fewest days away. At a tie it's the earlier.
pub fn Terms.window_nearest(self, day: Date) -> read Window {
  claim any at, window in @windows { is_nearest(@windows, at, day) and identical(result, window) }
  claim every at, window in @windows {
    if is_nearest(@windows, at, day) { identical(result, window) }
  }

  claim if @is_unambiguous() {
    every window in @windows {
      if is_in(window, day) { identical(result, window) }
    }
  }

  @windows.min_by(window => window.days_from(day)) else panic("terms with no flaw have a window")
}

// No other window is fewer days away, and no earlier one is as few.
pub spec fn is_nearest(windows: [Window], at: Int, day: Date) -> Bool {
  0 <= at < windows.size and every other in 0..windows.size {
    (ours, theirs) = (windows[at].days_from(day), windows[other].days_from(day))
    ours < theirs or (ours == theirs and at <= other)
  }
}

// No code is on two lines of goods, and no day is in two windows.
pub spec fn Terms.is_unambiguous(self) -> Bool {
  @goods.all_distinct(goods => goods.code) and are_apart(@windows)
}

pub spec fn are_apart(windows: [Window]) -> Bool {
  every later in 0..windows.size {
    every earlier in 0..later {
      windows[later].opens_on is some(opens_on) and windows[earlier].closes_on < opens_on
    }
  }
}

pub fn has_repeats(names: [Text]) -> Bool { Set.of(names).size < names.size }

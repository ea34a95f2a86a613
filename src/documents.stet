// A shipment's documents, as a clerk copies them in. They may say anything that a paper could.
import json { Json }
import time { Date }
import ./terms { Freight, Goods, TransportKind }
import ./values {
  Amount, Code, Currency, Measure, Name, Prose, Quantity, UnitPrice, Units, same_words,
}

// Several lines may be for the same goods, as when they're in several containers.
pub data Line { goods: Code, quantity: Quantity, unit: Name }
pub type Lines = List<Line> where it.size <= 200

// Adds up the lines for each of the goods, in each unit.
pub fn totals(lines: [Line]) -> Map<Measure, Units> {
  claim every goods: Goods { (result.get(goods.measure()) else 0) == listed(lines, goods) }
  claim every line in lines { Measure(line.goods, line.unit) returns _ }
  claim every measure: Measure {
    result.has(measure) == any line in lines { Measure(line.goods, line.unit) == measure }
  }

  claim every measure: Measure {
    (result.get(measure) else 0) == lines.sum(line => if Measure(line.goods, line.unit) == measure {
      line.quantity
    } else {
      0
    })
  }

  var sums = Map<Measure, Units>()
  for line in lines {
    sums.get_or_insert(Measure(line.goods, line.unit), 0) += line.quantity
  }

  sums
}

// How much of the goods the lines give in the credit's unit for them.
pub spec fn listed(lines: [Line], goods: Goods) -> Units {
  claim result >= 0

  lines.sum(line => if counts_for(goods, line.goods, line.unit) { line.quantity } else { 0 })
}

pub spec fn counts_for(goods: Goods, code: Code, unit: Name) -> Bool {
  code == goods.code and same_words(unit, goods.unit)
}

pub data InvoiceLine {
  goods: Code,
  description: Prose,
  quantity: Quantity,
  unit: Name,
  unit_price: UnitPrice,
  amount: Amount,
}

pub fn InvoiceLine.goods_line(self) -> Line {
  Line { goods: @goods, quantity: @quantity, unit: @unit }
}

pub type InvoiceLines = List<InvoiceLine> where 1 <= it.size <= 200

pub data Invoice is Json {
  number: Name,
  issued_on: Date,
  seller: Name,
  buyer: Name,
  credit_number: Name? = none,
  currency: Currency,
  incoterm: Name? = none,
  lines: InvoiceLines,
  charges: Amount = 0,  // Such as freight and insurance, if they're shown apart from the lines.
  discount: Amount = 0,
  total: Amount,
}

pub fn Invoice.goods_lines(self) -> List<Line> {
  claim result.size == @lines.size and every at, line in @lines {
    result[at].goods == line.goods
      and result[at].quantity == line.quantity
      and result[at].unit == line.unit
  }

  @lines.map(line => line.goods_line())
}

pub type Packages = Int where it >= 1
pub type PackedLines = List<Line> where 1 <= it.size <= 200

pub data PackingList is Json {
  issued_on: Date,
  invoice_number: Name? = none,
  credit_number: Name? = none,
  lines: PackedLines,
  packages: Packages? = none,
  gross_weight_kg: Quantity? = none,
  marks: Prose? = none,
}

pub data TransportDocument is Json {
  kind: TransportKind,
  number: Name,
  shipped_on: Date,
  credit_number: Name? = none,
  consignee: Name,
  notify_party: Name? = none,
  port_of_loading: Name,
  port_of_discharge: Name,
  is_transhipped: Bool,
  is_claused: Bool,  // It says that the goods or their packing are defective.
  freight: Freight? = none,
  lines: Lines = [],
  packages: Packages? = none,
  gross_weight_kg: Quantity? = none,
  marks: Prose? = none,
}

pub type InsuranceKind = policy | certificate | cover_note
pub type CoveredRisks = List<Name> where it.size <= 50

pub data InsuranceDocument is Json {
  kind: InsuranceKind,
  number: Name,
  issued_on: Date,
  effective_on: Date? = none,
  credit_number: Name? = none,
  currency: Currency,
  amount: Amount,
  risks: CoveredRisks = [],
}

pub data Certificate is Json {
  issued_on: Date,
  issuer: Name,
  origin: Name? = none,
  invoice_number: Name? = none,
  credit_number: Name? = none,
  lines: Lines = [],  // They may describe a whole lot, so they use up none of the credit.
}

pub data Documents {
  invoice: Invoice? = none,
  packing_list: PackingList? = none,
  transport_document: TransportDocument? = none,
  insurance: InsuranceDocument? = none,
  certificates: Map<Code, Certificate> = Map(),
}

pub Documents is Json {
  is_saved = true
  omits_defaults = true
}

pub fn Documents.shipped_on(self) -> Date? { @transport_document?.shipped_on }

// A transport document that's dated later is only a draft.
pub fn Documents.is_shipped_by(self, day: Date) -> Bool {
  @shipped_on() is some(shipped_on) and shipped_on <= day
}

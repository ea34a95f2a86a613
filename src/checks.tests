import json
import ./documents {
  Certificate, Documents, InsuranceDocument, Invoice, InvoiceLine, Line, PackingList,
  TransportDocument,
}
import ./samples {
  on, open_set, outline, presented_set, tea_bill, tea_credit, tea_invoice, tea_packing_list,
}
import ./terms { RequiredCertificate }
import ./values { Amount, Currency, Quantity, UnitPrice }

// Each of these causes one discrepancy, whichever others are made with it.
table Mistake     | listed: Str {
  seller          | "differs_from_credit invoice seller"
  buyer           | "differs_from_credit invoice buyer"
  incoterm        | "differs_from_credit invoice incoterm"
  description     | "differs_from_credit invoice lines.0.description TEA"
  charges         | "wrong_arithmetic invoice total"
  invoice_date    | "postdated invoice"
  credit_number   | "differs_from_credit packing_list credit_number"
  invoice_number  | "documents_conflict packing_list invoice_number"
  packed_quantity | "documents_conflict packing_list lines TEA"
  packing_date    | "postdated packing_list"
  kind            | "differs_from_credit transport_document kind"
  freight         | "differs_from_credit transport_document freight"
  port            | "differs_from_credit transport_document port_of_loading"
  transhipped     | "transhipped transport_document is_transhipped"
  claused         | "claused transport_document is_claused"
  packages        | "documents_conflict transport_document packages"
  weight          | "documents_conflict transport_document gross_weight_kg"
  marks           | "documents_conflict transport_document marks"
  late            | "late_presentation"
  tea_used_up     | "over_quantity TEA"
  value_used_up   | "over_value"
  invoice_used    | "repeated_document invoice number"
  bill_used       | "repeated_document transport_document number"
  cover_note      | "differs_from_credit insurance kind"
  insured_credit  | "differs_from_credit insurance credit_number"
  insured_amount  | "under_insured insurance amount"
  cover_start     | "late_insurance insurance effective_on"
  insurance_date  | "postdated insurance"
  risk            | "uncovered_risk insurance risks"
  policy_used     | "repeated_document insurance number"
  origin          | "differs_from_credit certificate ORIGIN origin"
  origin_credit   | "differs_from_credit certificate ORIGIN credit_number"
  origin_invoice  | "documents_conflict certificate ORIGIN invoice_number"
  origin_quantity | "documents_conflict certificate ORIGIN lines TEA"
  origin_date     | "postdated certificate ORIGIN"
  inspector       | "differs_from_credit certificate INSPECTION issuer"
  inspected_unit  | "differs_from_credit certificate INSPECTION lines.0.unit TEA"
  inspection_date | "late_certificate certificate INSPECTION issued_on"
}

fn found_with(mistakes: [Mistake]) -> List<Text> {
  var invoice = tea_invoice(), list = tea_packing_list(), bill = tea_bill()
  var earlier = Invoice { ..tea_invoice(1), number: "INV-0" }
  var earlier_bill = TransportDocument { ..tea_bill(), number: "BL-0" }
  var insurance = InsuranceDocument { ..samples.policy(4_400), effective_on: on("02-01") }
  var earlier_cover = InsuranceDocument { ..samples.policy(), number: "MC-0" }
  var origin = samples.origin()
  var inspection = Certificate { ..samples.inspection(), issued_on: on("02-01") }
  for mistake in mistakes {
    match mistake {
      :seller => invoice.seller = "Other"
      :buyer => invoice.buyer = "Other"
      :incoterm => invoice.incoterm = none
      :description => invoice.lines[0].description = "Green tea"
      :charges => invoice.charges = 1
      :invoice_date => invoice.issued_on = on("03-02")
      :credit_number => list.credit_number = "LC-2"
      :invoice_number => list.invoice_number = "INV-2"
      :packed_quantity => list.lines[0].quantity = 399
      :packing_date => list.issued_on = on("03-02")
      :kind => bill.kind = :sea_waybill
      :freight => bill.freight = :collect
      :port => bill.port_of_loading = "Port Klang"
      :transhipped => bill.is_transhipped = true
      :claused => bill.is_claused = true
      :packages => bill.packages = 21
      :weight => bill.gross_weight_kg = 451
      :marks => bill.marks = "Other"
      :late => bill.shipped_on = on("02-07")
      :tea_used_up => earlier.lines[0].quantity = 701
      :value_used_up => earlier.total = 9_201
      :invoice_used => earlier.number = "INV-1"
      :bill_used => earlier_bill.number = "BL-1"
      :cover_note => insurance.kind = :cover_note
      :insured_credit => insurance.credit_number = "LC-2"
      :insured_amount => insurance.amount = 4_399.99
      :cover_start => insurance.effective_on = on("02-26")
      :insurance_date => insurance.issued_on = on("03-02")
      :risk => insurance.risks[1] = "Institute Strikes Clauses"
      :policy_used => earlier_cover.number = "MC-1"
      :origin => origin.origin = none
      :origin_credit => origin.credit_number = "LC-2"
      :origin_invoice => origin.invoice_number = "INV-2"
      :origin_quantity => origin.lines = tea_packing_list(2_000).lines
      :origin_date => origin.issued_on = on("03-02")
      :inspector => inspection.issuer = "Other"
      :inspected_unit => inspection.lines = [Line { goods: "TEA", quantity: 882, unit: "LB" }]
      :inspection_date => inspection.issued_on = on("02-26")
    }
  }

  first = Shipment {
    ..presented_set(1, 1),
    documents: Documents {
      invoice: earlier,
      transport_document: earlier_bill,
      insurance: earlier_cover,
    },
  }

  set = Shipment {
    ..open_set(2, 400),
    documents: Documents {
      invoice,
      packing_list: list,
      transport_document: bill,
      insurance,
      certificates: Map.of_pairs([("ORIGIN", origin), ("INSPECTION", inspection)]),
    },
  }

  cif = samples.cif_terms()
  asked = Terms { ..samples.tea_terms(), insurance: cif.insurance, certificates: cif.certificates }
  outline(discrepancies_of(tea_credit([first, set], asked), set, on("03-01")))
}

// The claims only say whether there's any discrepancy, so they'd let one hide another.
test "each mistake is listed once, whatever else is wrong" (mistakes: List<Mistake>) {
  expect found_with(mistakes).sorted()
    == Set.of(mistakes).keys().map(each => copy each.listed).sorted()
}

test "no mistake hides another" {
  expect found_with(Mistake.all).sorted() == Mistake.all.map(each => copy each.listed).sorted()
}

type Figure = Int where 0 <= it <= 3

// In steps of 400 kg, 10 dollars a kilo and 5,000 dollars.
data Figures { invoiced: Figure, packed: Figure, carried: Figure, price: Figure, total: Figure }

fn Figures.documents(self) -> Documents {
  var invoice = tea_invoice(Quantity(@invoiced * 400)), bill = tea_bill("03-01")
  invoice.lines[0].unit_price = UnitPrice(@price * 10)
  invoice.total = Amount(@total * 5_000)
  bill.lines = [Line { goods: "TEA", quantity: Quantity(@carried * 400), unit: "KG" }]
  Documents {
    invoice,
    packing_list: tea_packing_list(Quantity(@packed * 400)),
    transport_document: bill,
  }
}

// Checks the set with this unit and currency on the credit and on every document.
fn found_in(asked: Terms, set: Documents, unit: Str, take currency: Currency) -> List<Discrepancy> {
  relabeled = json.encode(set).replace("KG", unit).replace("USD", currency)
  shipment = Shipment { ..open_set(1, 0), documents: json.decode<Documents>(relabeled) }
  terms_in_unit = json.decode<Terms>(json.encode(asked).replace("KG", unit))
  credit = Credit { ..tea_credit([shipment], terms_in_unit), currency }
  discrepancies_of(credit, shipment, on("03-01"))
}

// A waiver covers an equal discrepancy. Here all of them are about a quantity, money or a price.
test "a discrepancy in its figures is another one in another unit or currency" (
  figures: Figures,
  has_instalments: Bool,
  allows_partial_shipments: Bool,
) {
  base = if has_instalments { samples.instalment_terms() } else { samples.tea_terms() }
  (asked, set) = (Terms { ..base, allows_partial_shipments }, figures.documents())
  in_tonnes = found_in(asked, set, "MT", "USD")
  in_euros = found_in(asked, set, "KG", "EUR")
  for each in found_in(asked, set, "KG", "USD") {
    is_price = each.field == "lines.0.unit_price"
    is_money = each.kind is :over_value | :under_value | :wrong_arithmetic
    expect in_tonnes.has(each) == is_money
    expect in_euros.has(each) == not (is_money or is_price)
  }
}

// The policy and the inspection are late whichever days are picked.
fn late_ids(shipped: Str, issued: Str) -> List<Text> {
  var set = Documents { ..samples.cif_documents(), transport_document: tea_bill(shipped) }
  set.insurance = InsuranceDocument { ..samples.policy(), issued_on: on(issued) }
  set.certificates["INSPECTION"].issued_on = on(issued)
  ids_under(samples.cif_terms(), set)
}

fn ids_under(asked: Terms, take set: Documents) -> List<Text> {
  shipment = Shipment { ..open_set(1, 0), documents: set }
  discrepancies_of(tea_credit([shipment], asked), shipment, on("03-01")).map(each => each.id())
}

test "late insurance or a late certificate is another discrepancy if either date changes" {
  waived = late_ids("02-24", "02-26")
  now = late_ids(each("02-23", "02-24", "02-25"), "02-27")
    + late_ids(each("02-23", "02-25"), "02-26")
  expect waived.size == 2 and now.size == 4
  expect not now.any(id => waived.has(id))
}

test "the same mistakes on two certificates are different discrepancies" {
  wrong = Certificate {
    issued_on: on("03-02"),
    issuer: "Other",
    invoice_number: "INV-2",
    credit_number: "LC-2",
    lines: [samples.pepper(1, "KG"), Line { goods: "RICE", quantity: 1, unit: "MT" }],
  }

  var asked = samples.pepper_terms(), set = samples.pepper_documents()
  required = RequiredCertificate { code: "A", issuer: "SGS", origin: "Laos", by_shipment: true }
  asked.certificates = [required, RequiredCertificate { ..required, code: "B" }]
  set.certificates = Map.of_pairs([("A", wrong), ("B", wrong)])
  expect Set.of(ids_under(asked, set)).size == 2 * 9
}

// Each thing that an invoice says of a line, and whether the line is the same once it's retyped.
table Retyping        | is_same: Bool {
  code                | false
  description         | false
  quantity            | false
  unit                | false
  unit_price          | false
  amount              | false
  currency            | false
  description_case    | true
  description_spacing | true
  unit_case           | true
  another_line        | true
}

// Returns what's found of an invoice's second line, which is for goods that the credit lacks.
fn unknown_after(retypings: [Retyping]) -> Discrepancy {
  var invoice = tea_invoice()
  var line = InvoiceLine {
    goods: "X",
    description: "Free samples",
    quantity: 1,
    unit: "BOX",
    unit_price: 0,
    amount: 0,
  }

  for retyping in retypings {
    match retyping {
      :code => line.goods = "Y"
      :description => line.description = "Grinding machine"
      :quantity => line.quantity = 1.001
      :unit => line.unit = "CRATE"
      :unit_price => line.unit_price = 0.000001
      :amount => line.amount = 0.001
      :currency => invoice.currency = "EUR"
      :description_case => line.description = line.description.upper_ascii()
      :description_spacing => line.description = " {line.description.replace(" ", "\n ")}"
      :unit_case => line.unit = line.unit.lower_ascii()
      :another_line => invoice = Invoice { ..tea_invoice(300), currency: invoice.currency }
    }
  }

  invoice.lines.push(line)
  shipment = Shipment { ..open_set(1, 0), documents: Documents { invoice } }
  found = discrepancies_of(tea_credit([shipment]), shipment, on("03-01"))
  [unknown] = found.filter(each => each.kind == :unknown_goods) else panic("there's one such line")
  unknown
}

test "a waiver of goods that the credit lacks lasts just while their invoice line is the same" {
  (before, change) = (each(Retyping.all), each(Retyping.all))
  (waived, now) = (unknown_after([before]), unknown_after([before, change]))
  given = [Waiver { id: 1, credit_id: 1, shipment_id: 1, facts: waived.facts() }]
  is_same = change.is_same or change == before
  expect (waivers.verdict(1, 1, [now], given) == :waived) == is_same
  expect (now.id() == waived.id()) == is_same
}

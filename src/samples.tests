// Credits and documents that meet them, which the tests start from.
import json
import time { Date }
import ./credits { Credit }
import ./discrepancies { Discrepancy }
import ./documents {
  Certificate, Documents, InsuranceDocument, Invoice, InvoiceLine, Line, PackingList,
  TransportDocument,
}
import ./shipments { Shipment }
import ./terms { Goods, RequiredCertificate, RequiredInsurance, Terms, Tolerance, Window }
import ./values { Amount, Name, Quantity, UnitPrice }

// Takes a month and a day in 2027, such as "03-01".
pub fn on(month_and_day: Str) -> Date {
  Date.parse("2027-{month_and_day}") else panic("that isn't a date")
}

pub fn window(opens: Str, closes: Str) -> Window {
  Window { opens_on: on(opens), closes_on: on(closes) }
}

// It allows up to 1,100 kg of tea, 100 kg of pepper and 13,200 dollars.
pub fn tea_terms() -> Terms {
  Terms {
    applicant: "Hansa Tee GmbH",
    beneficiary: "Merlion Exports Pte Ltd",
    amount: 12_000,
    amount_tolerance: Tolerance { plus: 10, minus: 10 },
    expires_on: on("04-30"),
    goods: [
      Goods {
        code: "TEA",
        description: "Black tea, grade OP",
        unit: "KG",
        quantity: 1_000,
        tolerance: Tolerance { plus: 10, minus: 5 },
        unit_price: 10,
      },
      Goods { code: "PEPPER", description: "White pepper", unit: "KG", quantity: 100 },
    ],
    windows: [window("02-01", "04-15")],
    allows_partial_shipments: true,
    allows_transhipment: false,
    incoterm: "CFR Hamburg",
    transport_kind: :bill_of_lading,
    ports_of_loading: ["Singapore"],
    ports_of_discharge: ["Hamburg", "Bremerhaven"],
    consignee: "To order of Elbe Bank",
    notify_party: "Hansa Tee GmbH",
    freight: :prepaid,
  }
}

// It asks for 400 kg of tea in February, and 600 kg in March.
pub fn instalment_terms() -> Terms {
  Terms {
    ..tea_terms(),
    goods: [tea_terms().goods[0]],
    windows: [
      Window { ..window("02-01", "02-28"), instalment: Map.of_pairs([("TEA", 400)]) },
      Window { ..window("03-01", "03-31"), instalment: Map.of_pairs([("TEA", 600)]) },
    ],
  }
}

pub fn tea_credit(take shipments: List<Shipment> = [], take asked: Terms = tea_terms()) -> Credit {
  Credit {
    id: 1,
    number: "LC-1",
    issuing_bank: "ELBEDEHH",
    currency: "USD",
    original_terms: asked,
    shipments,
  }
}

pub fn tea_invoice(kilos: Quantity = 400) -> Invoice {
  amount = Amount.units(kilos.units * 10)
  Invoice {
    number: "INV-1",
    issued_on: on("02-01"),
    seller: "Merlion Exports Pte Ltd",
    buyer: "Hansa Tee GmbH",
    credit_number: "LC-1",
    currency: "USD",
    incoterm: "CFR Hamburg",
    lines: [
      InvoiceLine {
        goods: "TEA",
        description: "Black tea, grade OP",
        quantity: kilos,
        unit: "KG",
        unit_price: 10,
        amount,
      },
    ],
    total: amount,
  }
}

pub fn tea_packing_list(kilos: Quantity = 400) -> PackingList {
  PackingList {
    issued_on: on("02-01"),
    invoice_number: "INV-1",
    lines: [Line { goods: "TEA", quantity: kilos, unit: "KG" }],
    packages: 20,
    gross_weight_kg: 450,
    marks: "HANSA 1-20",
  }
}

pub fn tea_bill(shipped: Str = "02-25") -> TransportDocument {
  TransportDocument {
    kind: :bill_of_lading,
    number: "BL-1",
    shipped_on: on(shipped),
    consignee: "To order of Elbe Bank",
    notify_party: "Hansa Tee GmbH",
    port_of_loading: "Singapore",
    port_of_discharge: "Hamburg",
    is_transhipped: false,
    is_claused: false,
    freight: :prepaid,
    packages: 20,
    gross_weight_kg: 450,
    marks: "HANSA 1-20",
  }
}

pub fn tea_documents(kilos: Quantity = 400, shipped: Str = "02-25") -> Documents {
  Documents {
    invoice: tea_invoice(kilos),
    packing_list: tea_packing_list(kilos),
    transport_document: tea_bill(shipped),
  }
}

pub fn numbered(take set: Documents, invoice_number: Name, bill_number: Name) -> Documents {
  if edit set.invoice is some(invoice) { invoice.number = invoice_number }
  if edit set.packing_list is some(list) { list.invoice_number = invoice_number }
  if edit set.transport_document is some(bill) { bill.number = bill_number }
  set
}

pub fn open_set(id: Int, kilos: Quantity, shipped: Str = "02-25") -> Shipment {
  set = numbered(tea_documents(kilos, shipped), "INV-{id}", "BL-{id}")
  Shipment { id, reference: "S{id}", documents: set }
}

pub fn presented_set(id: Int, kilos: Quantity, shipped: Str = "02-25") -> Shipment {
  Shipment { ..open_set(id, kilos, shipped), presented_on: on(shipped) }
}

// It allows up to 52.5 tonnes of pepper and 210,000 dollars. On 1 March, when a scene starts, its
// one window closes in 60 days, and it expires in 75.
pub fn pepper_terms() -> Terms {
  Terms {
    ..tea_terms(),
    amount: 200_000,
    amount_tolerance: Tolerance { plus: 5, minus: 5 },
    expires_on: on("05-15"),
    goods: [
      Goods {
        code: "PEP",
        description: "Black pepper FAQ 550 g/l",
        unit: "MT",
        quantity: 50,
        tolerance: Tolerance { plus: 5, minus: 5 },
        unit_price: 4_000,
      },
    ],
    windows: [Window { closes_on: on("04-30") }],
  }
}

// A plain set for that credit, by default for 60,000 dollars and five days before a scene starts.
// Every document is dated on the day of shipment, and none quotes a credit's number.
pub fn pepper_documents(
  tonnes: Quantity = 15,
  unit_price: UnitPrice = 4_000,
  shipped: Str = "02-24",
) -> Documents {
  pepper_by_lines(pepper(tonnes, "MT"), [pepper(tonnes, "MT")], [], unit_price, shipped)
}

pub fn pepper(quantity: Quantity, take unit: Name) -> Line { Line { goods: "PEP", quantity, unit } }

// The same set, for a test that has to choose each document's lines.
pub fn pepper_by_lines(
  invoiced: Line,
  packed: [Line],
  carried: [Line] = [],
  unit_price: UnitPrice = 4_000,
  shipped: Str = "02-24",
) -> Documents {
  amount = Amount.units(invoiced.quantity.units * unit_price.units / 1_000_000)
  line = InvoiceLine {
    goods: invoiced.goods,
    description: "Black pepper FAQ 550 g/l",
    quantity: invoiced.quantity,
    unit: invoiced.unit,
    unit_price,
    amount,
  }

  issued_on = on(shipped)
  Documents {
    invoice: Invoice {
      ..tea_invoice(),
      issued_on,
      credit_number: none,
      lines: [line],
      total: amount,
    },
    packing_list: PackingList { ..tea_packing_list(), issued_on, lines: copy packed },
    transport_document: TransportDocument { ..tea_bill(shipped), lines: copy carried },
  }
}

pub fn packed_in_kilos() -> Documents { pepper_by_lines(pepper(15, "MT"), [pepper(15_000, "KG")]) }

pub fn with_claused_bill() -> Documents {
  var set = pepper_documents()
  if edit set.transport_document is some(bill) { bill.is_claused = true }
  set
}

pub fn unpacked_terms() -> Terms { Terms { ..pepper_terms(), requires_packing_list: false } }

// It has no packing list, and its invoice has a second line, for one box that the credit lacks.
pub fn with_box(description: Name, price: Amount) -> Documents {
  var set = Documents { ..pepper_documents(), packing_list: none }
  if edit set.invoice is some(invoice) {
    invoice.total += price
    invoice.lines.push(InvoiceLine {
      goods: "X",
      description,
      quantity: 1,
      unit: "BOX",
      unit_price: UnitPrice.units(price.units * 1_000),
      amount: price,
    })
  }

  set
}

// Each window has an instalment of pepper.
pub fn by_instalments(
  instalments: [(Window, Quantity)],
  allows_partial_shipments: Bool = false,
) -> Terms {
  windows = instalments.map(((days, tonnes)) => {
    Window { ..copy days, instalment: Map.of_pairs([("PEP", tonnes)]) }
  })

  Terms { ..pepper_terms(), windows, allows_partial_shipments }
}

pub fn in_halves(allows_partial_shipments: Bool) -> Terms {
  (first, second) = (window("02-19", "03-06"), window("03-31", "04-30"))
  by_instalments([(first, 25), (second, 25)], allows_partial_shipments)
}

pub fn insured_terms() -> Terms { Terms { ..pepper_terms(), insurance: RequiredInsurance {} } }

pub fn insured_in_euros(amount: Amount) -> Documents {
  insurance = InsuranceDocument { ..policy(amount), currency: "EUR" }
  Documents { ..pepper_documents(), insurance }
}

// The credit for pepper, with insurance and two certificates.
pub fn cif_terms() -> Terms {
  risks: List<Name> = ["Institute Cargo Clauses (A)", "Institute War Clauses"]
  Terms {
    ..pepper_terms(),
    insurance: RequiredInsurance { risks },
    certificates: [
      RequiredCertificate { code: "ORIGIN", origin: "Vietnam" },
      RequiredCertificate { code: "INSPECTION", issuer: "Straits Survey", by_shipment: true },
    ],
  }
}

pub fn policy(amount: Amount = 66_000) -> InsuranceDocument {
  InsuranceDocument {
    kind: :policy,
    number: "MC-1",
    issued_on: on("02-24"),
    currency: "USD",
    amount,
    risks: ["Institute Cargo Clauses (A)", "Institute War Clauses"],
  }
}

pub fn origin() -> Certificate {
  Certificate { issued_on: on("02-24"), issuer: "Chamber of Commerce", origin: "Vietnam" }
}

pub fn inspection() -> Certificate {
  Certificate { issued_on: on("02-24"), issuer: "Straits Survey" }
}

// The plain set of pepper, with all that `cif_terms` asks for.
pub fn cif_documents() -> Documents {
  Documents {
    ..pepper_documents(),
    insurance: policy(),
    certificates: Map.of_pairs([("ORIGIN", origin()), ("INSPECTION", inspection())]),
  }
}

// Three units, as a clerk might type them.
pub table Spelling | written: Str  | unit: Str {
  tonnes           | "MT"          | "MT"
  small_tonnes     | " mt"         | "MT"
  kilos            | "KG"          | "KG"
  bags             | "JUTE BAGS"   | "JUTE BAGS"
  spaced_bags      | "Jute  bags " | "JUTE BAGS"
}

// A line for tests to generate. There are so few that they often have the same goods and figures.
pub data DrawnLine { is_tea: Bool, quantity: Few, spelling: Spelling }
pub type Few = Int where 0 <= it <= 3
pub type DrawnLines = List<DrawnLine> where it.size <= 4

pub fn DrawnLine.line(self) -> Line {
  goods = if @is_tea { "TEA" } else { "PEPPER" }
  Line { goods, quantity: Quantity(@quantity), unit: @spelling.written }
}

// An invoice or a packing list is left out if it has no lines.
pub fn with_lines(
  invoiced: [Line],
  packed: [Line],
  carried: [Line],
  shipped: Str = "02-25",
) -> Documents {
  bill = TransportDocument { ..tea_bill(shipped), lines: copy carried }
  var set = Documents { transport_document: bill }
  if not packed.is_empty() {
    set.packing_list = PackingList { ..tea_packing_list(), lines: copy packed }
  }

  if not invoiced.is_empty() {
    lines = invoiced.map(each => InvoiceLine {
      ..tea_invoice().lines[0],
      goods: each.goods,
      quantity: each.quantity,
      unit: each.unit,
    })

    set.invoice = Invoice { ..tea_invoice(), lines }
  }

  set
}

// Returns the usual documents, with the first `from` in their JSON changed to `to`.
pub fn mistyped(from: Str, to: Str) -> Documents {
  text = json.encode(tea_documents())
  (before, after) = text.cut_text(from)
  json.decode_strict<Documents>("{before}{to}{after else panic("it isn't in the documents")}")
}

// Returns a short line for each, such as "differs_from_credit invoice seller".
pub fn outline(found: [Discrepancy]) -> List<Text> {
  found.map(each => {
    var line = "{each.kind.name}"
    if each.document is some(document) { line += " {document.name}" }
    if each.certificate is some(code) { line += " {code}" }
    if each.field is some(field) { line += " {field}" }
    if each.goods is some(goods) { line += " {goods}" }
    line
  })
}

// A credit for tea and pepper, which the tests start from.
import time { Date }
import ./terms { Goods, Terms, Tolerance, Window }

// Takes a month and a day in 2027, such as "03-01".
pub fn on(month_and_day: Str) -> Date {
  Date.parse("2027-{month_and_day}") else panic("that isn't a date")
}

pub fn window(opens: Str, closes: Str) -> Window {
  Window { opens_on: on(opens), closes_on: on(closes) }
}

// It allows up to 1,100 kg of tea, 100 kg of pepper and 13,200 dollars.
pub fn tea_terms() -> Terms {
  Terms {
    applicant: "Hansa Tee GmbH",
    beneficiary: "Merlion Exports Pte Ltd",
    amount: 12_000,
    amount_tolerance: Tolerance { plus: 10, minus: 10 },
    expires_on: on("04-30"),
    goods: [
      Goods {
        code: "TEA",
        description: "Black tea, grade OP",
        unit: "KG",
        quantity: 1_000,
        tolerance: Tolerance { plus: 10, minus: 5 },
        unit_price: 10,
      },
      Goods { code: "PEPPER", description: "White pepper", unit: "KG", quantity: 100 },
    ],
    windows: [window("02-01", "04-15")],
    allows_partial_shipments: true,
    allows_transhipment: false,
    incoterm: "CFR Hamburg",
    transport_kind: :bill_of_lading,
    ports_of_loading: ["Singapore"],
    ports_of_discharge: ["Hamburg", "Bremerhaven"],
    consignee: "To order of Elbe Bank",
    notify_party: "Hansa Tee GmbH",
    freight: :prepaid,
  }
}

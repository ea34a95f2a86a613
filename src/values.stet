// The numbers and words that credits and documents are made of. Their ranges are tested as a
// request is read.
import unicode

// Three places hold any currency's smallest coin. With 15 digits, no JSON reader rounds one.
pub type Money = Decimal(3)
pub type Amount = Money where 0 <= it <= 999_999_999_999.999

pub type Units = Decimal(3)
pub type Quantity = Units where 0 <= it <= 9_999_999_999.999

pub type Rate = Decimal(6)
pub type UnitPrice = Rate where 0 <= it <= 999_999_999_999

pub type Hundredths = Decimal(2)
pub type Percent = Hundredths where 0 <= it <= 100

pub type Name = Text where is_written(it, 300), "must have 1 to 300 characters"
pub type Prose = Text where is_written(it, 2_000), "must have 1 to 2000 characters"

// A code has one spelling, so that no goods or credit can hide behind another.
pub type Code = Text where is_code(it), "must have 1 to 40 capitals, digits or any of - _ . /"
pub type Currency = Text where is_currency(it), "must be three capitals, such as USD"

// How many places a currency's smallest coin has, by ISO 4217.
pub fn decimal_places(currency: Str) -> Int {
  match currency {
    "BIF" | "CLP" | "DJF" | "GNF" | "ISK" | "JPY" | "KMF" | "KRW" => 0
    "PYG" | "RWF" | "UGX" | "VND" | "VUV" | "XAF" | "XOF" | "XPF" => 0
    "BHD" | "IQD" | "JOD" | "KWD" | "LYD" | "OMR" | "TND" => 3
    else => 2
  }
}

// Banks read closely, so only case and spacing may differ.
pub fn same_words(a: Str, b: Str) -> Bool { a == b or plain_words(a) == plain_words(b) }

pub fn plain_words(text: Str) -> Text { unicode.words(unicode.name_key(text)).join(" ") }

// Some goods in some unit. Quantities are added up by this, and never by a code alone, so that
// figures in different units can't meet.
pub type Measure { pub readonly goods: Code, pub readonly unit: Text }

pub fn Measure.new(take goods: Code, unit: Str) -> Measure {
  Measure { goods, unit: plain_words(unit) }
}

fn is_written(text: Str, most: Int) -> Bool {
  not unicode.trim(text).is_empty() and text.char_count() <= most
}

fn is_code(text: Str) -> Bool {
  1 <= text.size <= 40 and text.bytes.all(b => b is 'A'..='Z' | '0'..='9' | '-' | '_' | '.' | '/')
}

fn is_currency(text: Str) -> Bool { text.size == 3 and text.bytes.all(b => b is 'A'..='Z') }

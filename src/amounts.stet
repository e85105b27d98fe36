// Concentrations, in whatever unit the lab works in.

// A Decimal's `.units` is Stet's name for its count of billionths, and has nothing to do with mg/dL
// or mmol/L.
pub type Number = Decimal(9)

// The range lets an i128 hold any product of two differences, which is all that
// the geometry needs.
pub type Amount = Number where -1_000_000_000 <= it <= 1_000_000_000

// Returns none for text that isn't exactly an Amount. It never rounds.
pub fn parse(text: Str) -> Amount? { Amount.of(try Number.read(text)) }

// Writes every digit that matters, and no others.
pub fn text(amount: Amount) -> Text { "{amount}".without_trailing_zeros() }

expect parse("5.50").map(amount => text(amount)) == "5.5"
expect parse("100").map(amount => text(amount)) == "100"
expect parse("-0.000000001").map(amount => text(amount)) == "-0.000000001"
expect parse("1000000000") is not none
expect parse(each("1000000000.000000001", "0.0000000001", "", "5,5", "NaN")) is none

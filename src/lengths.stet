// Lengths are whole micrometers, so that the rules about what fits are exact. The potter reads and
// writes millimeters.

pub const millimeter = 1000
pub const longest = 2000 * millimeter

// A length that the potter measured, such as a height or a gap.
pub type Length = Int where 0 <= it <= longest

// A length across something solid, such as a pot's diameter or a stamp's side.
pub type Extent = Int where millimeter <= it <= longest

// A length across a stamp that may be turned, and so reach further than either of its sides.
pub type Breadth = Int where millimeter <= it <= 2 * longest

// Reads millimeters, as in "12.5", to the nearest micrometer.
pub fn parse(text: Str) -> Length? {
  number = try text.to_float()
  Length.of(try (number * F64(millimeter)).round().to_int())
}

// Reads a place on the pot in the same way. It has no limit, since a wall can be longer than its
// pot is tall, and all places that are too large for a Size are equally past the lip.
pub fn parse_place(text: Str) -> Size? {
  number = try text.to_float()
  if not number.is_finite() or number < 0.0 { return none }
  (number * F64(millimeter)).round().to_int_clamped(0, 1 << 56)
}

pub fn in_millimeters(length: Int) -> F64 { F64(length) / F64(millimeter) }

// Writes millimeters to a tenth, which is as fine as a potter can mark.
pub fn rounded(length: Int) -> Text { in_millimeters(length).to_fixed(1) }

// Writes a stretch with its ends rounded outward, so that what's written holds all of it.
pub fn rounded_outward(low: Size, high: Size) -> Text {
  tenth = millimeter / 10
  "{rounded(low - low % tenth)} to {rounded(high.round_up(tenth))}"
}

expect parse("12.5") == 12_500 and parse("0") == 0 and parse("2000") == longest
expect parse(each("", "-1", "2000.001", "12mm", "nan", "inf", "1e300")) is none
expect parse_place("2500.5") == 2_500_500 and parse_place("1e300") == 1 << 56
expect parse_place(each("", "-1", "12mm", "nan", "inf")) is none
expect rounded(12_340) == "12.3"
expect rounded_outward(5499, 17_601) == "5.4 to 17.7" and rounded_outward(0, 100) == "0.0 to 0.1"

test "every length reads back as it was written" (length: Length) {
  expect parse("{in_millimeters(length)}") == length
}

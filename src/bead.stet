// Beads, their sizes and their colors.
must only panic explicitly

pub const max_tenths = 200

// A size in tenths of a millimeter.
pub type Tenths = Int where 1 <= it <= max_tenths

// Charts show a color by its initial, so those have to differ.
pub type Color = red | amber | green | blue | white

// A bead is a box, whose longest side is its length. `delivery` is the number of the one that it
// was poured in.
pub data Bead { length: Tenths, width: Tenths, thickness: Tenths, color: Color, delivery: Int }
  where thickness <= width <= length

// Returns the thickness as a percentage of the length, so a ball has 100.
pub fn Bead.roundness(self) -> Int { @thickness * 100 / @length }

pub fn Bead.is_old(self, current_delivery: Int) -> Bool { @delivery < current_delivery }

pub fn count_color(beads: [Bead], color: Color) -> Int { beads.count(bead => bead.color == color) }

// Returns the color's share as a percentage. It's rounded down, so it never promises too much.
pub fn purity(beads: [Bead], color: Color) -> Int {
  require not beads.is_empty()
  spec wanted = beads.count(bead => bead.color == color)
  claim result * beads.size <= wanted * 100 < (result + 1) * beads.size

  count_color(beads, color) * 100 / beads.size
}

pub fn millimeters(tenths: Int) -> Text { "{tenths / 10}.{tenths % 10}" }

// Reads millimeters with at most one decimal place, such as "4" or "4.5".
pub fn parse_millimeters(text: Str) -> Tenths? {
  (whole, decimals) = text.cut('.')
  decimal = decimals else "0"
  if decimal.size != 1 { return none }
  Tenths.of(try "{whole}{decimal}".parse_digits(10))
}

expect parse_millimeters("4") == 40 and parse_millimeters("4.5") == 45

expect parse_millimeters(each("", ".", "0", "4.", "4.55", "-1", "20.1", "1e1", "9".repeat(30)))
  is none

test "a size reads back as it's shown" {
  tenths = each(1..=max_tenths)
  expect parse_millimeters(millimeters(tenths)) == tenths
}

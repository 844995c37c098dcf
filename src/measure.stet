// What the plant cares about in its feed. Each value is an exact fraction until it's printed.
import ./block { Assay }
import ./totals { Totals }

// `places` is how many decimals it's printed with, though a table's tonnages go by its Precision.
pub table Measure | places: Int | is_percent: Bool {
  wet_t           | 3           | false
  dry_t           | 3           | false
  moisture        | 2           | true
  ni              | 3           | true
  fe              | 2           | true
  sio2            | 2           | true
  mgo             | 2           | true
  al2o3           | 2           | true
  sio2_mgo        | 2           | false
}

pub data Fraction { numerator: i128, denominator: i128 } where denominator > 0

// Returns none if there's nothing to divide by, as for the grade of no ore.
pub fn Measure.of(self, ore: Totals) -> Fraction? {
  match self {
    :wet_t => tonnes(ore.wet_kg)
    :dry_t => dry_tonnes(ore)
    :moisture => fraction(ore.wet_kg * 1_000_000 - ore.dry_mg, ore.wet_kg * 10_000)
    :ni => grade(ore, :ni)
    :fe => grade(ore, :fe)
    :sio2 => grade(ore, :sio2)
    :mgo => grade(ore, :mgo)
    :al2o3 => grade(ore, :al2o3)
    :sio2_mgo => fraction(ore.content_ng(:sio2), ore.content_ng(:mgo))
  }
}

pub fn tonnes(kg: i128) -> Fraction { Fraction { numerator: kg, denominator: 1000 } }

pub fn dry_tonnes(ore: Totals) -> Fraction {
  Fraction { numerator: ore.dry_mg, denominator: 1_000_000_000 }
}

pub fn contained_tonnes(ore: Totals, assay: Assay) -> Fraction {
  Fraction { numerator: ore.content_ng(assay), denominator: 1_000_000_000_000_000 }
}

// A percent of a milligram is 10,000 nanograms.
fn grade(ore: Totals, assay: Assay) -> Fraction? {
  fraction(ore.content_ng(assay), ore.dry_mg * 10_000)
}

fn fraction(numerator: i128, denominator: i128) -> Fraction? {
  if denominator > 0 { Fraction { numerator, denominator } } else { none }
}

// With no places, there's no point either.
pub fn Fraction.to_fixed(self, places: Int, rounding: Round = :half_up) -> Text {
  require @numerator >= 0, 0 <= places <= 4

  var digits = List<u8>()
  @write_fixed(edit digits, places, rounding)
  digits.into_text() else panic("digits are ASCII")
}

// The value times `scale`, as a whole number.
pub inline fn Fraction.scaled(self, scale: Int, rounding: Round) -> i128 {
  // It's the nearest to the exact value, and a half goes up.
  claim if @numerator >= 0 and scale > 0 and rounding == :half_up {
    -@denominator < 2 * (result * @denominator - @numerator * scale) <= @denominator
  }

  (@numerator * scale).div_round(@denominator, rounding) else panic("the denominator is positive")
}

const scales = [1, 10, 100, 1000, 10_000]

// Appends what `to_fixed` returns.
pub inline fn Fraction.write_fixed(
  self,
  edit out: List<u8>,
  places: Int,
  rounding: Round = :half_up,
) {
  require @numerator >= 0, 0 <= places <= 4

  scale = scales[places]
  rounded = @scaled(scale, rounding)
  if rounded < scale {
    out.extend("0000".bytes[..places + 1 - digit_count(Int(rounded))])
  }

  if Int.of(rounded) is some(small) {
    out.extend_number(small, 10)
  } else {
    out.extend("{rounded}")
  }

  if places == 0 { return }

  out.push('.')
  for i in reverse out.size - places..out.size { out.swap(i - 1, i) }
}

fn digit_count(n: Int) -> Int { max(n, 1).ilog10() + 1 }

import ./block { Block }
import ./plain { plain_totals }

fn shown(measure: Measure, ore: Totals) -> Text? { measure.of(ore)?.to_fixed(measure.places) }

test "grades are weighted by dry mass, and moisture by wet mass" {
  // The blocks weigh the same, but one has three times the other's dry mass.
  ore = plain_totals([
    Block { wet_kg: 1000, moisture: 100_000, grades: [10_000, 400_000, 100_000, 20_000, 80_000] },
    Block { wet_kg: 1000, moisture: 700_000, grades: [30_000, 80_000, 420_000, 300_000, 0] },
  ])
  expect Measure.all.map(measure => shown(measure, ore) else "none")
    == ["2.000", "1.200", "40.00", "1.500", "32.00", "18.00", "9.00", "6.00", "2.00"]
  expect contained_tonnes(ore, :ni).to_fixed(3) == "0.018"
}

test "a blend is no richer or leaner than its blocks" (first: Block, others: List<Block>) {
  blocks = others + [first]
  grade = Measure.ni.of(plain_totals(blocks)) else return
  ppm_times_denominator = grade.numerator * 10_000
  expect blocks.any(block => grade.denominator * block.grades[0] <= ppm_times_denominator)
  expect blocks.any(block => grade.denominator * block.grades[0] >= ppm_times_denominator)
}

test "no ore has a tonnage, but no grade" {
  expect Measure.all.filter(measure => measure.of(Totals {}) is not none) == [:wet_t, :dry_t]
}

test "printing rounds to the nearest" {
  expect Fraction { numerator: 2, denominator: 3 }.to_fixed(2) == "0.67"
  expect Fraction { numerator: 1004, denominator: 1000 }.to_fixed(2) == "1.00"
  expect Fraction { numerator: 9995, denominator: 1000 }.to_fixed(2) == "10.00"
}

test "with no places, it prints a whole number" {
  expect [0, 499, 500, 2500, 999_500, 1_010_100, 1_032_900].map(kg => tonnes(kg).to_fixed(0))
    == ["0", "0", "1", "3", "1000", "1010", "1033"]
  expect Fraction { numerator: 24_996, denominator: 10_000 }.to_fixed(0) == "2"
}

fn plain_fixed(value: Fraction, places: Int, rounding: Round) -> Text {
  scale = 10.pow(places)
  rounded = (value.numerator * scale).div_round(value.denominator, rounding) else panic("positive")
  if places == 0 { return "{rounded}" }
  "{rounded / scale}.{Int(rounded % scale).zero_pad(places)}"
}

test "it prints the plain version's digits, at any size" (top: u64, shift: u8, bottom: u32) {
  value = Fraction { numerator: (i128(top) << 40) >> (shift % 110), denominator: i128(bottom) + 1 }
  (places, rounding) = (each(0..=4), each<Round>(:half_up, :floor, :ceiling))
  expect value.to_fixed(places, rounding) == plain_fixed(value, places, rounding)
}

fn plain_find(floors: [Ppm], nickel: Ppm) -> Int { floors.count(floor => floor <= nickel) - 1 }

expect Bands.of([]).floors == [0]
expect Bands.of([20, 0, 10, 20]).floors == [0, 10, 20]

test "a grade is in the last band that starts at or below it" (grades: List<Ppm>, other: Ppm) {
  bands = Bands.of(grades)
  for nickel in [0, other, 1_000_000] + grades + grades.map(grade => max(grade, 1) - 1) {
    expect bands.find(nickel) == plain_find(bands.floors, nickel)
  }
}

test "so it is when bands crowd together, on both sides of a word's end" {
  step = each(1, 2, 31, 32, 33)
  bands = Bands.of(List.filled_by(70, i => u32(i * step)))
  for nickel in 0..72 * step {
    expect bands.find(u32(nickel)) == plain_find(bands.floors, u32(nickel))
  }
}

import ./totals { Totals }

// Returns the stockpile and the waste.
fn rest(ore_kg: i128, stockpile_kg: i128, waste_kg: i128) -> (i128, i128) {
  point = balanced(Point { cutoff: 1, ore: Totals { wet_kg: ore_kg }, stockpile_kg, waste_kg })
  (point.stockpile_kg, point.waste_kg)
}

test "the stockpile is the rounded ore plus stockpile, less the rounded ore" {
  expect rest(998_150, 1_032_900, 1_010_100) == (1_033_000, 1_010_000)
  expect rest(0, 2500, 0) == (3000, 0)
  expect rest(300, 300, 600) == (1000, 0)
  expect rest(0, 0, 0) == (0, 0)
}

test "a row whose nearest tonnes are a tonne short still adds up" {
  expect rest(1400, 1300, 1200) == (2000, 1000)
  expect rest(1400, 1200, 1300) == (2000, 1000)
  expect rest(499, 0, 1) == (0, 1000)
  expect rest(0, 1400, 1400) == (1000, 2000)
}

test "so does one whose nearest tonnes are a tonne over" {
  expect rest(1500, 1600, 1700) == (1000, 2000)
  expect rest(1500, 1700, 1600) == (1000, 2000)
  expect rest(2500, 0, 2500) == (0, 2000)
  expect rest(0, 2500, 2500) == (3000, 2000)
}

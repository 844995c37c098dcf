import ./block { Level, Ppm }
import ./totals { Totals }

fn lot(band: Ppm, period: Size?, level: Level) -> Lot {
  Lot { period, level, band, totals: Totals { wet_kg: 1 } }
}

test "lots queue by highest band, then oldest, then highest level, and leave from the front" {
  queue = [
    lot(15_000, 2, 1),
    lot(12_000, none, -3),
    lot(12_000, 0, 9),
    lot(12_000, 0, Level.units(Int.min_value())),
    lot(12_000, 1, 20),
    lot(0, none, 30),
  ]
  cut = each(0..=6)
  var stockpile = Stockpile.new()
  stockpile.add(queue[..cut].reversed())
  stockpile.add(queue[cut..].reversed())
  expect stockpile.queue == queue[..]
  expect stockpile.reclaim(cut) == queue[..cut] and stockpile.queue == queue[cut..]
}

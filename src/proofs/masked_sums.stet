// What the tiles hold, and why masking one of them is enough.
part of masked_sums

spec fn Column.total(self, lane: Int) -> Int {
  require 0 <= lane < lanes

  @high[lane] * (1 << half_bits) + @low[lane]
}

spec fn Tile.column(self, mass: Int) -> Column {
  if mass == wet_mass { return @wet_kg }
  if first_content <= mass < mass_count { @contents_ng[mass - first_content] } else { @dry_mg }
}

spec fn Tile.holds(self, parcels: [Parcel]) -> Bool {
  parcels.size <= lanes
    and (every lane, parcel in parcels { @nickel[lane] == parcel.nickel })
    and every mass in 0..mass_count {
      every lane in 0..lanes {
        @column(mass).total(lane)
          == if lane < parcels.size { parcels[lane].totals.mass(mass) } else { 0 }
      }
    }
}

spec fn Tile.at_or_above(self, grade: Int, mass: Int) -> Int {
  range_list(0, lanes)
    .sum(lane => if @nickel[lane] >= grade { @column(mass).total(lane) } else { 0 })
}

// The parcels of one tile.
spec fn tile_part(parcels: [Parcel], tile: Int) -> [Parcel] {
  require tile >= 0

  parcels[min(tile * lanes, parcels.size)..min(tile * lanes + lanes, parcels.size)]
}

spec fn after_tile(parcels: [Parcel], tile: Int) -> [Parcel] {
  require tile >= 0

  parcels[min(tile * lanes + lanes, parcels.size)..]
}

proof fn one_tile_is_masked(parcels: [Parcel], grade: Int, first: Int, mass: Int) {
  require 0 <= first < parcels.size,
    every i, parcel in parcels { (parcel.nickel >= grade) == (i >= first) }
  claim at_or_above(parcels, grade, mass)
    == at_or_above(tile_part(parcels, first / lanes), grade, mass)
      + at_or_above(after_tile(parcels, first / lanes), 0, mass)
}

proof fn tile_has_its_parcels(tile: Tile, parcels: [Parcel], grade: Int, mass: Int) {
  require tile.holds(parcels), 0 <= mass < mass_count
  claim tile.at_or_above(grade, mass) == at_or_above(parcels, grade, mass)

  prove every n in 0..lanes + 1 {
    range_list(0, n)
        .sum(lane => if tile.nickel[lane] >= grade { tile.column(mass).total(lane) } else { 0 })
      == at_or_above(parcels[..min(n, parcels.size)], grade, mass)
  }
}

import ./plain { plain_totals }

test "every lane carries into its own byte, and on from there" {
  var pools = Pools.new()
  pools.grow_by(1)
  lane = each(0..spare_lane)
  pools.running[0][lane] = u64.max_value()
  pools.running[0][spare_lane] = u64(each(0, 254, 255)) << (8 * lane)

  block = Block { wet_kg: 2, moisture: 3, grades: [4, 5, 6, 7, 8] }
  expected = widened(pools.running[0]).plus(plain_totals([block]))
  pools.add(0, block)
  var all = Totals {}
  pools.add_to(0, edit all)
  expect all == expected
}

// The tonnage curve of each mining level.
import ./block { Block, Level }
import ./curve { Curve, Grades }
import ./masked_sums { Parcel }
import ./totals { Totals }

pub type Pit { pub readonly grades: Grades, curves: Map<Level, Curve> }

pub fn Pit.of(levels: Map<Level, List<Block>>, grades: Grades) -> Pit {
  var curves = Map<Level, Curve>()
  bands = grades.bands()
  for level, blocks in levels {
    var parcels = bands.floors.map(floor => Parcel { nickel: floor, totals: Totals {} })
    for block in blocks {
      parcels[bands.find(block.nickel())].totals.add(Totals.of(block))
    }

    curves[level] = Curve.of(parcels, grades)
  }

  Pit { grades, curves }
}

// Adds other blocks of the same pit.
pub fn Pit.add(edit self, take other: Pit) {
  require other.grades == @grades

  for (level, curve) in take other.curves.into_list() {
    if edit @curves.get(level) is some(known) { known.add(curve) } else { @curves[level] = curve }
  }
}

// Returns the levels that have blocks, from the highest down.
pub fn Pit.levels(self) -> List<Level> { @curves.keys().sorted().reversed() }

pub fn Pit.level_curve(self, level: Level) -> read Curve {
  @curves.get(level) else panic("the level is one of Pit.levels")
}

// Returns the curve of the chosen levels together.
pub fn Pit.curve_where(self, is_chosen: fn(Level) -> Bool) -> Curve {
  var sum = Curve.of([], @grades)
  for level, curve in @curves {
    if is_chosen(level) { sum.add(curve) }
  }

  sum
}

// Prints the tonnage curves.
import cores
import parallel
import ./curve { Curve }
import ./figures { Makeup, Precision, legend, point_table, short, wet }
import ./pit { Pit }

// About how many rows of curves are in memory at a time.
const rows_per_batch = 1024

// Writes a table for each level, and one for the whole pit.
pub fn write_all<E>(pit: Pit, makeup: Makeup, precision: Precision, write: fn([u8]) fails E) {
  write(legend(pit.thresholds))
  levels_per_batch = max(rows_per_batch / (pit.thresholds.cutoffs.size + 1), cores.count())
  for levels in pit.levels.chunks(levels_per_batch) {
    tables = parallel.map(
      levels,
      level => curve_table("Level {short(level)}", pit.curve_of([level]), makeup, precision),
    )
    for text in tables { write(text) }
  }

  write(curve_table("Whole pit", pit.curve_of(pit.levels), makeup, precision))
}

fn curve_table(title: Str, curve: Curve, makeup: Makeup, precision: Precision) -> Text {
  "\n{title}: {wet(curve.total_kg, precision)} t\n{point_table(curve.points, makeup, precision)}"
}

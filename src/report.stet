// Words and tables for the planner.
import unicode
import ./block { Assay, Number }
import ./curve { Curve, Point }
import ./measure { Measure, contained_tonnes, tonnes }
import ./pit { Pit }

type Column = cutoff | stockpile | waste | measure(Measure) | contained(Assay)

const mass_columns: List<Column> = [:cutoff, :measure(:wet_t), :stockpile, :waste, :measure(:dry_t)]

const grade_columns: List<Column> = [
  :contained(:ni),
  :measure(:moisture),
  :measure(:ni),
  :measure(:fe),
  :measure(:sio2),
  :measure(:mgo),
  :measure(:al2o3),
  :measure(:sio2_mgo),
]

// Returns a table for each level, and one for the whole pit. With `contained`, they have the tonnes
// of each assay in place of its grade.
pub fn curves(pit: Pit, contained: Bool) -> Text {
  columns = mass_columns
    + if contained { Assay.all.map(assay => Column.contained(assay)) } else { grade_columns }

  var text = legend(pit)
  for level in pit.levels() {
    text.add(curve_table("Level {short(level)}", pit.level_curve(level), columns))
  }

  text.add(curve_table("Whole pit", pit.curve_where(_ => true), columns))
  text
}

fn legend(pit: Pit) -> Text {
  "Ore, stockpile and waste are in wet tonnes. Stockpile has at least {short(pit.grades.stockpile)}% Ni.\n"
}

fn curve_table(title: Str, curve: Curve, columns: [Column]) -> Text {
  "\n{title}: {wet(curve.total_kg)} t\n{point_table(curve.points, columns)}"
}

fn point_table(points: [Point], columns: [Column]) -> Text {
  var rows: List<List<Text>> = [columns.map(heading)]
  for point in points { rows.push(columns.map(column => cell(column, point))) }
  unicode.format_table(rows, columns.map(_ => unicode.Align.right))
}

fn heading(column: Column) -> Text {
  match column {
    :cutoff => "cutoff %"
    :stockpile => "stockpile t"
    :waste => "waste t"
    :measure(measure) => measure.heading
    :contained(assay) => "{assay.symbol} t"
  }
}

fn cell(column: Column, point: Point) -> Text {
  match column {
    :cutoff => cutoff_text(point.cutoff)
    :stockpile => wet(point.stockpile_kg)
    :waste => wet(point.waste_kg)
    :measure(measure) => measure.of(point.ore)?.to_fixed(measure.places) else "-"
    :contained(assay) => contained_tonnes(point.ore, assay).to_fixed(3)
  }
}

// Three decimals show every kilogram.
fn wet(kg: i128) -> Text { tonnes(kg).to_fixed(3) }

fn short(number: Number) -> Text { number.text().without_trailing_zeros() }

// Two decimals, unless the cutoff has more.
fn cutoff_text(cutoff: Number) -> Text {
  if cutoff.units % 100 == 0 { cutoff.text().trim_suffix("00") } else { short(cutoff) }
}

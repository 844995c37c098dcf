// How numbers are printed, and the tables of them that curves and plans share.
import ./aligned { Table }
import ./block { Assay, Number }
import ./curve { Thresholds, Point }
import ./measure { Fraction, Measure, contained_tonnes, dry_tonnes, tonnes }
import ./totals { Totals }
import ./whole_tonnes { WholeTonnes }

// What every tonnage in a table is rounded to. Three decimals of a tonne show every kilogram.
pub table Precision | places: Int {
  kilogram          | 3
  tonne             | 0
}

// What a row shows after its masses: the tonnes of nickel and the qualities, or else the tonnes of
// each assay.
pub type Makeup = qualities | contained

const qualities: List<(Measure, Text)> = [
  (:moisture, "H2O %"),
  (:ni, "Ni %"),
  (:fe, "Fe %"),
  (:sio2, "SiO2 %"),
  (:mgo, "MgO %"),
  (:al2o3, "Al2O3 %"),
  (:sio2_mgo, "SiO2/MgO"),
]

pub const cutoff_heading = "cutoff %"

pub fn legend(thresholds: Thresholds) -> Text {
  "Ore, stockpile and waste are in wet tonnes. Stockpile has at least {short(thresholds.stockpile)}% Ni.\n"
}

pub fn point_table(points: [Point], makeup: Makeup, precision: Precision) -> Text {
  var cells = new_table([cutoff_heading, "ore t", "stockpile t", "waste t", "dry ore t"], makeup)
  for point in points {
    cells.add((edit out) => out.extend(cutoff_text(point.cutoff)))
    for kg in wet_masses(point, precision) { add_figure(edit cells, tonnes(kg), precision.places) }
    add_figure(edit cells, dry_tonnes(point.ore), precision.places)
    add_makeup(edit cells, point.ore, makeup, precision)
  }

  cells.text()
}

pub fn feed_table(feed: Totals) -> Text {
  precision = Precision.kilogram
  var cells = new_table(["feed t", "dry feed t"], :qualities)
  add_figure(edit cells, tonnes(feed.wet_kg), precision.places)
  add_figure(edit cells, dry_tonnes(feed), precision.places)
  add_makeup(edit cells, feed, :qualities, precision)
  cells.text()
}

// The ore, the stockpile and the waste, in kilograms. Printing them rounds nothing more.
fn wet_masses(point: Point, precision: Precision) -> [i128; 3] {
  match precision {
    :kilogram => [point.ore.wet_kg, point.stockpile_kg, point.waste_kg]
    :tonne => {
      whole = WholeTonnes.of(point)
      [whole.ore * 1000, whole.stockpile * 1000, whole.waste * 1000]
    }
  }
}

fn new_table(first_headings: [Str], makeup: Makeup) -> Table {
  headings = first_headings.map(heading => copy heading) + makeup_headings(makeup)
  var cells = Table.new(headings.size)
  for heading in headings { cells.add((edit out) => out.extend(heading)) }
  cells
}

fn makeup_headings(makeup: Makeup) -> List<Text> {
  match makeup {
    :qualities => [contained_heading(:ni)] + qualities.map(((_, heading)) => copy heading)
    :contained => Assay.all.map(contained_heading)
  }
}

fn contained_heading(assay: Assay) -> Text { "{assay.symbol} t" }

inline fn add_makeup(edit cells: Table, totals: Totals, makeup: Makeup, precision: Precision) {
  match makeup {
    :qualities => {
      add_figure(edit cells, contained_tonnes(totals, :ni), precision.places)
      for (measure, _) in qualities { add_figure(edit cells, measure.of(totals), measure.places) }
    }
    :contained => for assay in Assay.all {
      add_figure(edit cells, contained_tonnes(totals, assay), precision.places)
    }
  }
}

inline fn add_figure(edit cells: Table, value: Fraction?, places: Int) {
  cells.add((edit out) => {
    if value is some(known) { known.write_fixed(edit out, places) } else { out.push('-') }
  })
}

pub fn wet(kg: i128, precision: Precision = :kilogram) -> Text {
  tonnes(kg).to_fixed(precision.places)
}

pub fn short(number: Number) -> Text { number.text().without_trailing_zeros() }

// Two decimals, unless the cutoff has more.
pub fn cutoff_text(cutoff: Number) -> Text {
  if cutoff.units % 100 == 0 { cutoff.text().trim_suffix("00") } else { short(cutoff) }
}

// The proofs stop at the curves and the plans. These helpers follow them to what's printed.
import ./curve { Point }

pub fn in_tonnes(kg: i128) -> Text { "{kg / 1000}.{Int(kg % 1000).zero_pad(3)}" }

// A row's cutoff and its three wet masses.
pub fn masses_of(point: Point) -> Text {
  masses = [point.ore.wet_kg, point.stockpile_kg, point.waste_kg].map(in_tonnes).join(" ")
  "{point.cutoff.text().trim_suffix("00")} {masses}"
}

pub fn masses_in(row: Str) -> Text { row.words().list()[..4].join(" ") }

// The lines of each section, after the legend.
pub fn sections(output: Str) -> List<List<Text>> {
  output.split_text("\n\n").map(section => section.lines().map(line => copy line)).split_off(1)
}

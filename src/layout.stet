// The columns of the block file.
import ./block { Assay, assay_count }
import ./sheet { is_only }

// Which column holds each value. Any other columns are ignored.
pub data Layout {
  width: Size,
  level: Size,
  wet_kg: Size,
  moisture: Size,
  assays: [Size; assay_count],
}

spec fn Layout.is_for(self, names: [Text]) -> Bool {
  @width == names.size
    and is_only(names, @level, "level")
    and is_only(names, @wet_kg, "wet_kg")
    and is_only(names, @moisture, "moisture")
    and is_only(names, @assays[0], "ni")
    and is_only(names, @assays[1], "fe")
    and is_only(names, @assays[2], "sio2")
    and is_only(names, @assays[3], "mgo")
    and is_only(names, @assays[4], "al2o3")
}

pub fn Layout.of(header: [u8]) -> Layout {
  claim if succeeds { result.is_for(sheet.names(header)) }

  names = sheet.names(header)
  var layout = Layout {
    width: names.size,
    level: sheet.column(names, "level"),
    wet_kg: sheet.column(names, "wet_kg"),
    moisture: sheet.column(names, "moisture"),
    assays: [0; assay_count],
  }

  for assay in Assay.all { layout.assays[Int(assay)] = sheet.column(names, assay.name) }
  layout
}

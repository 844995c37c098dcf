// What the claims mean by a plain line: one whose cells are just what's between its commas.

// The line from `start` up to `end`, which ends in LF or CR LF, has its last cell up to here.
pub spec fn cells_end(text: [u8], start: Int, end: Int) -> Int {
  if 0 <= start <= end - 2 < text.size and text[end - 2] == '\r' { end - 2 } else { end - 1 }
}

// It has no CR, and no quote unless there's one at each end and none between.
pub spec fn is_plain_cell(cell: [u8]) -> Bool {
  every at, byte in cell {
    byte != '\r' and (byte == '"') == (is_quoted(cell) and (at == 0 or at == cell.size - 1))
  }
}

pub spec fn is_quoted(cell: [u8]) -> Bool {
  cell.size >= 2 and cell[0] == '"' and cell[cell.size - 1] == '"'
}

// Cell i is from `starts[i]` up to the byte before the next start.
pub spec fn cell_at(text: [u8], starts: [Int], i: Int) -> [u8] {
  require 0 <= i < starts.size - 1, 0 <= starts[i] < starts[i + 1] <= text.size

  text[starts[i]..starts[i + 1] - 1]
}

// The first `count` cells have no commas in them.
pub spec fn have_no_commas(text: [u8], starts: [Int], count: Int) -> Bool {
  0 <= count < starts.size and every i in 0..count {
    0 <= starts[i] < starts[i + 1] <= text.size
      and every at in starts[i]..starts[i + 1] - 1 { text[at] != ',' }
  }
}

// `starts` divides the line from `start` up to `end` at each of its commas, into plain cells.
pub spec fn are_cuts(text: [u8], starts: [Int], start: Int, end: Int) -> Bool {
  width = starts.size - 1
  width >= 1
    and have_no_commas(text, starts, width)
    and starts[0] == start
    and starts[width] == cells_end(text, start, end) + 1
    and (every i in 1..width {
      starts[i] > 0 and starts[i] <= text.size and text[starts[i] - 1] == ','
    })
    and every i in 0..width { is_plain_cell(cell_at(text, starts, i)) }
}

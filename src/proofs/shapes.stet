// Why every line that fits a shape has its digits where the shape's first line did.
part of shapes

spec fn four_digits(digits: Digits, at: Int) -> Int {
  require 0 <= at <= window - 4

  1000 * digits[at] + 100 * digits[at + 1] + 10 * digits[at + 2] + digits[at + 3]
}

spec fn lane_value(digits: Digits, lane: Int) -> Int {
  require 0 <= lane < row_lanes

  10_000 * four_digits(digits, 8 * lane) + four_digits(digits, 8 * lane + 4)
}

// The line that a shape was learned from, with its cells and its lanes' numerals.
spec data Lesson {
  text: List<u8> = [],
  size: Int = 0,
  starts: List<Int> = [],
  numerals: List<Numeral> = [],
}

spec fn digit_lane(k: Int) -> Int {
  claim 0 <= result < spare_lane

  if 0 <= k < 56 { k / 8 } else { wet_lane }
}

spec fn digit_place(k: Int) -> Int {
  if k < 8 { 7 - k } else if k < 56 { 3 - k % 8 } else { 55 - k }
}

spec fn digit_limit(k: Int) -> Int {
  if k < 56 { 9 } else { 0 }
}

spec fn mark(text: [u8], size: Int, at: Int) -> Int {
  if 0 <= at < min(size, text.size) { min(text[at], '0') } else { 0 }
}

spec fn picked(text: [u8], slot: Slot, shape: Shape, k: Int) -> Int {
  require text.size == max_shape_bytes, 0 <= k < window

  max(text[slot.window_start + shape.picks[k] % window] - '0', 0)
}

spec fn suits_lane(written: Numeral, lane: Int, text: [u8], from: Int, to: Int) -> Bool {
  written.fills(text, from, to)
    and written.has_digits(text)
    and (lane == wet_lane or written.point - written.from <= 2)
}

spec fn is_pick(
  pick: Int,
  text: [u8],
  size: Int,
  start: Int,
  written: Numeral,
  place: Int,
) -> Bool {
  at = if place >= 0 { written.point - 1 - place } else { written.point - place }
  0 <= pick < window
    and if written.from <= at < written.end {
      start + pick == at
    } else {
      0 <= start + pick < min(size, text.size) and text[start + pick] == ','
    }
}

spec fn are_picks(
  picks: [u8; window],
  text: [u8],
  size: Int,
  start: Int,
  numerals: [Numeral],
) -> Bool {
  numerals.size == spare_lane and every k in 0..window {
    is_pick(picks[k], text, size, start, numerals[digit_lane(k)], digit_place(k))
  }
}

spec fn is_taught(slot: Slot, shape: Shape, layout: Layout) -> Bool {
  Lesson { text, size, starts, numerals } = shape.lesson
  text.size == max_shape_bytes
    and is_line(text, 0, size)
    and are_cuts(text, starts, 0, size)
    and starts.size == layout.width + 1
    and layout.level < layout.width
    and (every at in 0..max_shape_bytes { shape.marks[at] == mark(text, size, at) })
    and slot.level_start == starts[layout.level]
    and text[slot.level_start] != 0
    and slot.level_excess == 8 * (word_bytes - (starts[layout.level + 1] - 1 - slot.level_start))
    and are_picks(shape.picks, text, size, slot.window_start, numerals)
    and every lane in 0..spare_lane {
      column = column_of(layout, lane)
      0 <= column < layout.width
        and suits_lane(numerals[lane], lane, text, starts[column], starts[column + 1] - 1)
    }
}

spec fn is_known(slot: Slot, shapes: [Shape], layout: Layout) -> Bool {
  slot.shape == 0 or (slot.shape < shapes.size and is_taught(slot, shapes[slot.shape], layout))
}

// One lane of a line that's like the lesson.
proof fn lane_is_read(
  model: [u8],
  text: [u8],
  size: Int,
  slot: Slot,
  shape: Shape,
  numerals: [Numeral],
  lane: Int,
  from: Int,
  to: Int,
  digits: Digits,
) {
  require text.size == max_shape_bytes,
    model.size == max_shape_bytes,
    are_alike(model, 0, text, size),
    to <= size
  require 0 <= lane < spare_lane,
    are_picks(shape.picks, model, size, slot.window_start, numerals),
    suits_lane(numerals[lane], lane, model, from, to)
  require every k in 0..window {
    digits[k] == picked(text, slot, shape, k) and digits[k] <= digit_limit(k)
  }

  claim number_in(text[from..to]) is some(number)
    and number.units == lane_value(digits, lane) * if lane == wet_lane { 10_000 } else { 1 }
  claim lane_value(digits, lane) < if lane == wet_lane { 100_000_000 } else { 1_000_000 }

  written = numerals[lane]

  prove every place in -4..8 {
    written.digit(text, place)
      == if lane == wet_lane {
        digits[if place < 0 { 55 - place } else { 7 - place }]
      } else if place < 4 {
        digits[8 * lane + 3 - place]
      } else {
        0
      }
  }

  numeral.has_its_value(written, text, from, to)
}

proof fn fitting_line_is_read(
  slot: Slot,
  shape: Shape,
  layout: Layout,
  text: [u8],
  size: Int,
  digits: Digits,
) {
  require text.size == max_shape_bytes, is_line(text, 0, size), is_taught(slot, shape, layout)
  require every at in 0..max_shape_bytes { mark(text, size, at) == shape.marks[at] }
  require every k in 0..window {
    digits[k] == picked(text, slot, shape, k) and digits[k] <= digit_limit(k)
  }

  spec cells = cells_of(text, 0, size)
  claim text[slot.level_start] != 0 and slot.level_excess % 8 == 0 and layout.level < cells.size
  claim layout.level < cells.size
    and cells[layout.level]
      == text[slot.level_start..slot.level_start + word_bytes - slot.level_excess / 8]
  claim every row: Row {
    if joins(row, digits) { has_block(cells, layout, block_in(row)) }
  }

  lesson = shape.lesson
  starts = lesson.starts

  // The lesson's newline is one of its marks, and a line has only one.
  prove size == lesson.size
  plain_line.alike_lines_are_cut_alike(lesson.text, starts, 0, text, size)
  plain_line.cuts_give_the_cells(text, starts, 0, size)
  prove every lane in 0..spare_lane {
    has_units(
      cells,
      column_of(layout, lane),
      lane_value(digits, lane) * if lane == wet_lane { 10_000 } else { 1 },
    ) and lane_value(digits, lane) < if lane == wet_lane { 100_000_000 } else { 1_000_000 }
  } by {
    column = column_of(layout, lane)
    lane_is_read(
      lesson.text,
      text,
      size,
      slot,
      shape,
      lesson.numerals,
      lane,
      starts[column],
      starts[column + 1] - 1,
      digits,
    )
  }
}

proof fn nothing_is_wrong(a: u8, wanted_a: u8, b: u8, wanted_b: u8, excess: u8) {
  claim if (a ^ wanted_a) | (b ^ wanted_b) | excess == 0 {
    a == wanted_a and b == wanted_b and excess == 0
  }
}

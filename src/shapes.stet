// Reads a line by its shape, with one vector shuffle for all of the block's digits.
//
// A line's shape is its punctuation: where it has a byte below '0', and which byte that is. That
// takes in commas, points, quotes, signs, spaces and the line's ending. So lines of one shape have
// the same cells in the same places, and a file usually has only a few hundred shapes. Each is
// learned from a line that the other readers have accepted, and a line of no known shape is left to
// them. Nothing here reports a mistake.
part proofs/shapes

import masks
import ./block { Row, block_in, first_assay_lane, row_lanes, spare_lane, wet_lane }
import ./layout { Layout }
import ./level_words { Excess, LevelWord, is_word_of, no_word, word_bytes }
import ./line_starts { is_line }
import ./numeral { Numeral, number_in }
import ./plain_line { are_alike, are_cuts, cells_of, has_block, has_units }

// The longest line that can have a shape, with its ending. A longer one goes to the other readers.
pub const max_shape_bytes = 128

// The numbers, apart from the level, have to be within one window of the line.
pub const window = 64

// Each lane of a Row as eight decimal digits, with the first at the lowest address. A share has
// four before its point and four after. The weight's decimals, which have to be 0, go in the spare
// lane.
pub type Digits = [u8; window]
const lane_digits = 8
const share_places = 4

fn highest_digits() -> Digits {
  var digits: Digits = [9; window]
  digits[spare_lane * lane_digits..].fill(0)
  digits
}

const digit_limits = highest_digits()

// The lesser of a byte and its cap is the byte itself if it's punctuation, '0' if it isn't, and 0
// if it's past the end of the line.
const all_caps: List<u8> =
  List.filled_by(2 * max_shape_bytes, i => if i < max_shape_bytes { '0' } else { 0 })

inline fn caps_for(size: Size) -> [u8] {
  require size <= max_shape_bytes
  claim result.size == max_shape_bytes and every at, cap in result {
    cap == if at < size { '0' } else { 0 }
  }

  all_caps[max_shape_bytes - size..2 * max_shape_bytes - size]
}

// `marks` has the line's capped bytes. `picks` says where in the window each digit is, and points
// to a comma for a digit that isn't written.
type Shape { marks: [u8; max_shape_bytes], picks: [u8; window], lesson: ProofOnly<Lesson> }

type WindowStart = u16 where it <= max_shape_bytes - window
type WordStart = u16 where it <= max_shape_bytes - word_bytes

// Shape 0 fits no line, and marks a free slot.
type Slot {
  shape: u16 = 0,
  window_start: WindowStart = 0,
  level_start: WordStart = 0,
  level_excess: Excess = 0,
}

// Few slots are used, so that a shape is nearly always in the first one that's tried.
const max_shapes = 1024
const slot_bits = 13
const slot_count = 1 << slot_bits

// `layout` has the columns of the file that the shapes are learned from.
pub type Shapes { shapes: List<Shape>, slots: List<Slot>, pub readonly layout: ProofOnly<Layout> }
  where slots.size == slot_count
  claim @shapes.size > 0 and @shapes[0].marks[0] == 0xff
  claim every slot in @slots { is_known(slot, @shapes, @layout) }

// The cells are plain. `word` is their level as it's written, and `row` is their block.
pub spec fn has_row(cells: [List<u8>], layout: Layout, word: LevelWord, row: Row) -> Bool {
  has_block(cells, layout, block_in(row))
    and layout.level < cells.size
    and is_word_of(word, cells[layout.level])
}

// The same, of the row that `to_row` makes of the digits.
pub spec fn has_digits(cells: [List<u8>], layout: Layout, word: LevelWord, digits: Digits) -> Bool {
  are_decimal(digits) and every row: Row {
    if joins(row, digits) { has_row(cells, layout, word, row) }
  }
}

pub fn Shapes.new(layout: ProofOnly<Layout>) -> Shapes {
  claim result.layout == layout

  var shapes = List<Shape>()
  shapes.reserve(max_shapes)
  shapes.push(Shape {
    marks: [0xff; max_shape_bytes],
    picks: [0; window],
    lesson: proof_only(Lesson {}),
  })

  Shapes { shapes, slots: List.filled(slot_count, Slot {}), layout }
}

pub fn Shapes.is_full(self) -> Bool { @shapes.size == max_shapes }

pub fn Shapes.forget(edit self) {
  @shapes.truncate(1)
  @slots.fill(Slot {})
}

inline fn first_slot(text: [u8], size: Size) -> Size {
  require text.size == max_shape_bytes, size <= max_shape_bytes

  caps = caps_for(size)
  head = masks.bitmask_x64(k => text[k] < caps[k])
  tail = masks.bitmask_x64(k => text[64 + k] < caps[64 + k])
  Int(((head +% tail) *% 0x9e37_79b9_7f4a_7c15) >> (64 - slot_bits))
}

// Reads the line of `size` bytes, with its ending, that `text` starts with. Returns its level as
// it's written, or `no_word` if the line has to be read some other way, such as by `search`.
pub inline fn Shapes.read(self, text: [u8], size: Size, edit digits: Digits) -> LevelWord {
  require text.size == max_shape_bytes, size <= max_shape_bytes
  claim if result != no_word and is_line(text, 0, size) {
    has_digits(cells_of(text, 0, size), @layout, result, digits)
  }

  @read_as(@slots[first_slot(text, size)], text, size, edit digits)
}

// Like `read`, but also finds a shape whose first slot was taken.
pub inline fn Shapes.search(self, text: [u8], size: Size, edit digits: Digits) -> LevelWord {
  require text.size == max_shape_bytes, size <= max_shape_bytes
  claim if result != no_word and is_line(text, 0, size) {
    has_digits(cells_of(text, 0, size), @layout, result, digits)
  }

  var at = first_slot(text, size)
  while @slots[at].shape != 0 {
    word = @read_as(@slots[at], text, size, edit digits)
    if word != no_word { return word }
    at = (at + 1) % slot_count
  }

  no_word
}

inline fn Shapes.read_as(self, slot: Slot, text: [u8], size: Size, edit out: Digits) -> LevelWord {
  require text.size == max_shape_bytes, size <= max_shape_bytes
  proved require is_known(slot, @shapes, @layout)
  claim if result != no_word and is_line(text, 0, size) {
    has_digits(cells_of(text, 0, size), @layout, result, out)
  }

  caps = caps_for(size)
  shape = @shapes[slot.shape]
  var bytes = [u8(0); window], digits: Digits = [0; window], wrong = [u8(0); window]
  for k in 0..window { bytes[k] = text[Int(slot.window_start) + k] }
  for k in 0..window {
    digits[k] = bytes[shape.picks[k] % window].saturating_sub('0')
  }

  for k in 0..window {
    invariant every j in 0..k {
      if wrong[j] == 0 {
        mark(text, size, j) == shape.marks[j]
          and mark(text, size, 64 + j) == shape.marks[64 + j]
          and digits[j] <= digit_limit(j)
      }
    }

    prove digit_limits[k] == digit_limit(k)
    wrong[k] = (min(text[k], caps[k]) ^ shape.marks[k])
      | (min(text[64 + k], caps[64 + k]) ^ shape.marks[64 + k])
      | digits[k].saturating_sub(digit_limits[k])
    proof nothing_is_wrong(
      min(text[k], caps[k]),
      shape.marks[k],
      min(text[64 + k], caps[64 + k]),
      shape.marks[64 + k],
      digits[k].saturating_sub(digit_limits[k]),
    )
    prove min(text[k], caps[k]) == mark(text, size, k)
      and min(text[64 + k], caps[64 + k]) == mark(text, size, 64 + k)
  }

  if masks.bitmask_x64(k => wrong[k] != 0) != 0 { return no_word }
  for k in 0..window { out[k] = digits[k] }
  prove every k in 0..window { wrong[k] == 0 }

  proof if is_line(text, 0, size) { fitting_line_is_read(slot, shape, @layout, text, size, out) }
  level_words.word_at(text, slot.level_start, slot.level_excess)
}

pub spec fn are_decimal(digits: Digits) -> Bool {
  every digit in digits { digit <= 9 }
}

pub spec fn joins(row: Row, digits: Digits) -> Bool {
  every lane in 0..row_lanes { row[lane] == lane_value(digits, lane) }
}

// Joins neighboring digits into pairs, fours and then all eight.
pub inline fn to_row(digits: Digits, edit row: Row) {
  claim if are_decimal(digits) { joins(row, digits) }

  var pairs = [i16(0); window / 2], fours = [u8(0); window]
  for k in 0..window / 2 {
    pairs[k] = i16((digits.load_le16(2 * k) *% (1 + (10 << 8))) >> 8)
  }

  prove every k in 0..window / 2 {
    if are_decimal(digits) { pairs[k] == 10 * digits[2 * k] + digits[2 * k + 1] }
  }

  for k in 0..window / 4 {
    invariant every j in 0..k {
      fours.load_le32(4 * j) == pairs[2 * j] * 100 + pairs[2 * j + 1]
    }

    fours.store_le32(4 * k, u32(i32(pairs[2 * k]) * 100 + i32(pairs[2 * k + 1])))
  }

  for k in 0..row_lanes {
    both = fours.load_le64(8 * k)
    row[k] = (both & 0xffff_ffff) * 10_000 + (both >> 32)
  }
}

// Where a cell is in its line.
pub data Cell { from: Size, to: Size }

pub spec fn Cell.is_column(self, starts: [Int], column: Int) -> Bool {
  0 <= column < starts.size - 1 and @from == starts[column] and @to == starts[column + 1] - 1
}

pub spec fn column_of(layout: Layout, lane: Int) -> Int {
  if lane == wet_lane { return layout.wet_kg }
  if first_assay_lane <= lane < spare_lane {
    layout.assays[lane - first_assay_lane]
  } else {
    layout.moisture
  }
}

type Numerals = [Numeral; spare_lane]

// Learns the shape of a good line, unless it's known, it's too unusual or there's no room.
// `numbers` are the cells of a Row's lanes.
pub simd fn Shapes.learn(
  edit self,
  text: [u8],
  size: Size,
  level: Cell,
  numbers: [Cell; spare_lane],
  starts: ProofOnly<List<Int>>,
) {
  require text.size == max_shape_bytes, size <= max_shape_bytes
  proved require is_line(text, 0, size),
    are_cuts(text, starts, 0, size),
    starts.size == @layout.width + 1
  proved require level.is_column(starts, @layout.level)
    and level.from < text.size
    and text[level.from] != 0
  proved require every lane, cell in numbers { cell.is_column(starts, column_of(@layout, lane)) }

  var digits: Digits = [0; window]
  if @is_full() or @search(text, size, edit digits) != no_word { return }
  level_start = WordStart.of(level.from) else return
  level_excess = level_words.excess_bits(level.to - level.from) else return
  var window_start: WindowStart = max_shape_bytes - window
  for cell in numbers { window_start = u16(min(cell.from, window_start)) }
  if numbers.any(cell => cell.to > window_start + window) { return }

  numerals = numerals_in(text, numbers) else return
  var shape = Shape {
    marks: [0; max_shape_bytes],
    picks: picks_for(text[..size], window_start, numerals) else return,
    lesson: proof_only(Lesson { text, size, starts, numerals }),
  }

  for i, cap in caps_for(size) { shape.marks[i] = min(text[i], cap) }

  var at = first_slot(text, size)
  while @slots[at].shape != 0 { at = (at + 1) % slot_count }
  slot = Slot { shape: u16(@shapes.size), window_start, level_start, level_excess }
  prove is_taught(slot, shape, @layout)
  @slots[at] = slot
  @shapes.push(shape)
}

// Returns none unless every line of this shape whose digits are within their limits is a block. So
// a share may have only two digits before its point.
fn numerals_in(text: [u8], numbers: [Cell; spare_lane]) -> Numerals? {
  claim if result is some(numerals) {
    every lane, cell in numbers { suits_lane(numerals[lane], lane, text, cell.from, cell.to) }
  }

  var numerals = [Numeral { from: 0, point: 0, end: 0 }; spare_lane]
  for lane, cell in numbers {
    numerals[lane] = try Numeral.find(text, cell.from, cell.to)
    if lane != wet_lane and numerals[lane].point - numerals[lane].from > 2 { return none }
  }

  numerals
}

// The lane whose number has the kth of the Digits, and the power of ten that the digit stands for.
fn place_of(k: Size) -> (Size, Int) {
  claim if k < window { result.0 == digit_lane(k) and result.1 == digit_place(k) }

  (lane, at) = (k / lane_digits, k % lane_digits)
  if lane == wet_lane { return (lane, lane_digits - 1 - at) }
  if lane == spare_lane { return (wet_lane, -1 - at) }
  (lane, lane_digits - share_places - 1 - at)
}

fn picks_for(line: [u8], start: Size, numerals: Numerals) -> [u8; window]? {
  proved require every written in numerals {
    start <= written.from and written.end <= start + window
  }

  claim if result is some(picks) { are_picks(picks, line, line.size, start, numerals) }

  comma = try line[start..].first_items(window).find(',')
  var picks = [u8(comma); window]
  for k in 0..window {
    (lane, place) = place_of(k)
    if numerals[lane].position(place) is some(at) { picks[k] = u8(at - start) }
  }

  picks
}

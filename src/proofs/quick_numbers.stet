// Why a word's arithmetic gives the value of the digits in its bytes.
part of quick_cells

spec fn byte_of(word: u64, k: Int) -> Int {
  if 0 <= k < 8 { word.le_bytes()[k] } else { 0 }
}

spec fn value_of(digits: u64) -> Int {
  byte_of(digits, 0) * 10_000_000
    + byte_of(digits, 1) * 1_000_000
    + byte_of(digits, 2) * 100_000
    + byte_of(digits, 3) * 10_000
    + byte_of(digits, 4) * 1000
    + byte_of(digits, 5) * 100
    + byte_of(digits, 6) * 10
    + byte_of(digits, 7)
}

// The cell's bytes are at the top of `digits`, with the bits of '0' flipped.
spec fn is_shifted(digits: u64, word: u64, size: Int) -> Bool {
  every k in 0..8 {
    byte_of(digits, k) == if k < 8 - size { 0 } else { byte_of(word, k - (8 - size)) ^ 48 }
  }
}

spec fn drops_point(digits: u64, shifted: u64, point: Int) -> Bool {
  every k in 0..8 {
    byte_of(digits, k) == byte_of(shifted, if k <= point { k - 1 } else { k })
  }
}

proof fn flipping_gives_digits(word: u64, size: Int, shifted: u64) {
  require 1 <= size <= 8, is_shifted(shifted, word, size)
  claim every at in 0..size {
    flipped = byte_of(shifted, at + 8 - size)
    (if flipped <= 9 { byte_of(word, at) == flipped + '0' })
      and (if flipped == 30 { byte_of(word, at) == '.' })
  }
}

proof fn integer_has_its_value(word: u64, size: Int, digits: u64) {
  require 1 <= size <= 8,
    is_shifted(digits, word, size),
    every k in 0..8 { byte_of(digits, k) <= 9 }
  claim number_in(word.le_bytes()[..size]) is some(read) and read.units == value_of(digits) * 10_000

  text = word.le_bytes()
  written = Numeral { from: 0, point: size, end: size }
  flipping_gives_digits(word, size, digits)
  numeral.has_its_value(written, text, 0, size)
  prove every place in -4..8 { written.digit(text, place) == byte_of(digits, 7 - place) }
}

proof fn fraction_has_its_value(word: u64, size: Int, shifted: u64, point: Int, digits: u64) {
  require 2 <= size <= 8,
    3 <= point < 8,
    is_shifted(shifted, word, size),
    drops_point(digits, shifted, point)
  require byte_of(shifted, point) == 30, every k in 0..8 { k == point or byte_of(shifted, k) <= 9 }
  claim every k in 0..8 { byte_of(digits, k) <= 9 }
  claim number_in(word.le_bytes()[..size]) is some(read)
    and read.units == value_of(digits) * units_per_last_digit[7 - point]

  text = word.le_bytes()
  written = Numeral { from: 0, point: point - (8 - size), end: size }
  flipping_gives_digits(word, size, shifted)
  numeral.has_its_value(written, text, 0, size)
  prove every place in -4..8 { written.digit(text, place) == byte_of(digits, point - place) }
}

proof fn point_is_dropped(shifted: u64, point: Int) {
  require 0 <= point < 8

  spec before = u64((1 << (8 * point)) - 1)
  spec digits = (shifted & (~before <<% 8)) | ((shifted & before) <<% 8)
  claim drops_point(digits, shifted, point)

  prove every k in 0..8 {
    byte_of(digits, k) == byte_of(shifted, if k <= point { k - 1 } else { k })
  } by {
    cases point, k
  }
}

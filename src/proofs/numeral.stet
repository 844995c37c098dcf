// What `Number.read` makes of digits with at most one point.
part of numeral

spec fn are_digits(text: [u8]) -> Bool {
  every byte in text { '0' <= byte <= '9' }
}

proof fn spaces_are_trimmed(cell: [u8], from: Int, end: Int) {
  require 0 <= from < end <= cell.size, not is_space(cell[from]), not is_space(cell[end - 1])
  require every at, byte in cell { from <= at < end or is_space(byte) }
  claim cell.trim() == cell[from..end]
}

proof fn whole_part(numeral: Numeral, text: [u8]) {
  require 0 <= numeral.from <= numeral.point <= numeral.end,
    numeral.point - numeral.from <= 8,
    numeral.has_digits(text)

  spec value = value_of_digits(text[numeral.from..numeral.point], 10)
  claim value == numeral.four_digits(text, 0) + 10_000 * numeral.four_digits(text, 4)
    and value < 100_000_000
}

proof fn with_decimals(numeral: Numeral, text: [u8]) {
  require 0 <= numeral.from <= numeral.point < numeral.end <= numeral.point + 5,
    numeral.has_digits(text)

  spec whole = text[numeral.from..numeral.point]
  spec decimals = text[numeral.point + 1..numeral.end]
  claim value_of_digits(whole + decimals, 10) * pow10(4 - decimals.size)
    == 10_000 * value_of_digits(whole, 10) + numeral.four_digits(text, -4)
  claim value_of_digits(whole + decimals, 10) < 10_000 * (value_of_digits(whole, 10) + 1)

  prove pow10(4) == 10_000
    and pow10(3) == 1000
    and pow10(2) == 100
    and pow10(1) == 10
    and pow10(0) == 1
}

proof fn integer_is_read(text: Str) {
  require 1 <= text.size <= 8, are_digits(text), value_of_digits(text, 10) < 100_000_000
  claim Number.read(text) is some(number) and number.units == value_of_digits(text, 10) * 10_000

  prove pow10(4) == 10_000
  prove text.bytes + [] == text.bytes
  prove text.bytes.find_or_end('.') == text.size
  prove text.bytes.find('.') is none
}

proof fn fraction_is_read(text: Str, point: Int) {
  require 0 <= point <= 8, point < text.size <= point + 5, text.size > 1, text[point] == '.'

  spec digits = text.bytes[..point] + text.bytes[point + 1..]

  require are_digits(text.bytes[..point]),
    are_digits(text.bytes[point + 1..]),
    value_of_digits(digits, 10) < 1 << 40

  claim Number.read(text) is some(number)
    and number.units == value_of_digits(digits, 10) * pow10(4 - (text.size - point - 1))

  prove text.bytes.find('.') == point
  prove text.bytes.find_or_end('.') == point
  prove pow10(4) == 10_000
    and pow10(3) == 1000
    and pow10(2) == 100
    and pow10(1) == 10
    and pow10(0) == 1
  prove every c in text.bytes { c != 'e' and c != 'E' and c != '+' and c != '-' }
  prove are_digits(digits)
  prove if text.size == point + 5 { Number.read(text) is not none }
  prove if text.size == point + 4 { Number.read(text) is not none }
  prove if text.size == point + 3 { Number.read(text) is not none }
  prove if text.size == point + 2 { Number.read(text) is not none }
  prove if text.size == point + 1 { Number.read(text) is not none }
}

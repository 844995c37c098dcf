// The rules that a line has to meet before it's divided into cells: its length, and the form that
// its file was saved in.
import csv

// The most bytes that a line may have, not counting its ending.
pub const line_limit = 1_000_000

const byte_order_mark = "\u{feff}"

// If this many bytes have no LF, their line is too long, even without a byte-order mark and a CR.
pub const enough_bytes = line_limit + byte_order_mark.size + "\r".size + 1

// The readers in `lines` and `batches` stop once this is true of a line, so that a damaged file
// costs little time or memory. They pass on what they have, which `fault_in` then refuses.
pub fn is_enough_to_refuse(bytes_read: Int) -> Bool { bytes_read >= enough_bytes }

// A line that has several of these is refused for the first.
pub type Fault = utf16 | cr_endings | too_long | semicolons

pub fn Fault.message(self) -> Text {
  match self {
    :utf16 => "the file is in UTF-16, but must be saved as UTF-8"
    :cr_endings => "{csv.ErrorKind.bare_cr.message()}"
    :too_long => "the line has more than {line_limit.with_commas()} bytes"
    :semicolons => "the header has semicolons, but its cells must be separated by commas"
  }
}

// This is for the header and the blank lines above it, each with any byte-order mark.
pub fn fault_at_top(marked: [u8], is_first_line: Bool) -> Fault? {
  if is_first_line and marked is [0xff, 0xfe, ..] | [0xfe, 0xff, ..] { return :utf16 }

  line = without_mark(marked)
  if fault_in(line) is some(fault) { return fault }

  // With CR endings, this is more than the header, and it's refused for those as it's divided.
  if line.has(';') and not line.has(',') and not has_stray_cr(line) { :semicolons } else { none }
}

// This is for any line. A stray CR in one that's within the limit is found as it's divided.
pub fn fault_in(line: [u8]) -> Fault? {
  claim (result is none) == (line.size <= line_limit)

  if line.size <= line_limit { return none }

  // A file with CR endings looks like one long line, but its first mistake is the CR. Only the
  // line's start is looked at, since a reader may have stopped anywhere after that.
  if has_stray_cr(line[..line_limit + 1]) { :cr_endings } else { :too_long }
}

pub fn without_mark(line: [u8]) -> [u8] { line.strip_prefix(byte_order_mark) else line }

// A CR inside quotes is a part of its cell.
fn has_stray_cr(line: [u8]) -> Bool {
  var is_quoted = false
  for byte in line {
    if byte == '"' { is_quoted = not is_quoted }
    if byte == '\r' and not is_quoted { return true }
  }

  false
}

// Reads a line at a time, and never holds much more of one than a line may have.
import io
import ./line_rules { enough_bytes, is_enough_to_refuse }

// Returns the next line without its LF or CR LF, or just enough of one that's too long.
pub fn next(edit reader: io.Reader) -> List<u8>? {
  claim if succeeds and result is some(line) { line.size <= enough_bytes }

  // A read that fails is never taken for the end of the file.
  claim if succeeds { io.Reader.fill never failed }

  var size = 0
  while not is_enough_to_refuse(size) and reader.fill(size + 1) > size {
    seen = reader.buffered().first_items(enough_bytes)
    if seen[size..].find('\n') is some(at) {
      ended = seen[..size + at]
      line = copy (ended.strip_suffix("\r") else ended)
      reader.skip(size + at + 1)
      return line
    }

    size = seen.size
  }

  if size == 0 { return none }
  line = copy reader.buffered()[..size]
  reader.skip(size)
  line
}

import system { FakeDisk }
import ./line_rules { line_limit }

with Fs, Disk, FileInfo, FileControl = FakeDisk.new()

fn lines_of(text: Str) -> List<List<u8>> {
  io.save("text", text)
  var reader = io.reader("text"), found = List<List<u8>>()
  while next(edit reader) is some(line) { found.push(line) }
  found
}

type Part = letter | cr | lf | long

test "lines are as if the file were read whole, up to the first byte too many" (parts: List<Part>) {
  text = parts
    .map(part => match part {
      :letter => "x"
      :cr => "\r"
      :lf => "\n"
      :long => "y".repeat(4095)
    })
    .join("")
  (found, whole) = (lines_of(text), text.bytes.lines().map(line => copy line))
  if whole.find_where(line => line.size > line_limit) is some(at) {
    expect found[..at] == whole[..at]
    expect found[at].first_items(line_limit + 1) == whole[at][..line_limit + 1]
  } else {
    expect found == whole
  }
}

test "a line is only cut short where it's already too long" {
  longest = "\u{feff}{"x".repeat(line_limit)}"
  expect lines_of("{longest}\r\nz").map(line => line.size) == [longest.size, 1]
  expect lines_of("{longest}\rxx")[0].size == enough_bytes
}

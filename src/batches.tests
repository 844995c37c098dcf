import system { FakeDisk }

with Fs, Disk, FileInfo, FileControl = FakeDisk.new()

fn pieces(file: read io.File?, take batches: Batches, sizes: Sizes) -> List<Text> {
  var found = List<Text>(), buffer = List<u8>()
  while batches.next() is some(batch) {
    batch.each_piece(file, edit buffer, sizes, piece => found.push(piece.utf8_lossy()))
  }

  found
}

test "pieces are whole lines, and together they're the file" (
  widths: List<u8>,
  span: u8,
  piece: u8,
) {
  text = widths.map(width => "x".repeat(width % 40)).join("\n")
  io.save("blocks", text)
  file = io.open("blocks")
  sizes = Sizes { span: Int(span) + 1, piece: piece % 50 + 1 }
  found = pieces(file, Batches.new(file.reader(), each(true, false), sizes), sizes)
  expect found.join("") == text
  expect found.first_items(max(found.size - 1, 0)).all(each => each.ends_with("\n"))
}

test "a file that has become shorter isn't taken for all of it" {
  io.save("blocks", "1\n2\n")
  var buffer = List<u8>()
  expect Batch.span(2, 6)
    .each_piece(io.open("blocks"), edit buffer, Sizes {}, _ => {}) fails io.Error {
      reason: :busy,
      ..,
    }
}

test "every line is found once, however many there are to a stride" (widths: List<u8>, widest: u8) {
  lines = widths.flat_map(width => List.filled(9, "{"x".repeat(width % (Int(widest) + 1))}\n"))
  text = concat([lines.join(""), [u8(0); stride]])

  var starts: Starts = [0; starts_size], found = List<Text>(), at = 0
  loop {
    count = find(text, at, edit starts)
    if count == 0 { break }
    for i in 0..count { found.push(text[starts[i]..starts[i + 1]].utf8_lossy()) }
    at = starts[count]
  }

  expect found == lines
}

test "a stride of newlines fits after an all but full tile" {
  var starts: Starts = [0; starts_size]
  expect find("x{"\n".repeat(300)}", 0, edit starts) == tile_lines
  expect starts[tile_lines] == tile_lines + 1
}

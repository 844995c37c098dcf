// Why reading a tile at a time, in three ways, reads each line once.
part of block_file

// How near the end of a text a line may end, and still be left unread.
const unread_bytes = max_shape_bytes + line_starts.stride - 1

proof fn rows_are_read(
  first: [Entry],
  earlier: [Entry],
  now: [Entry],
  tile: Tile,
  text: [u8],
  from: Int,
  to: Int,
  layout: Layout,
) {
  require text.size <= Size.max_items(),
    tile.has_added(earlier, now, from, to),
    are_lines(text, tile.starts, to),
    is_line_start(text, tile.starts[0])
  require every i in from..to { tile.has_line(text, i, layout) }
  require tile.starts[from] <= text.size
    and has_read(first, earlier, whole_lines(text[..tile.starts[from]]), layout)
  decreases to
  claim tile.starts[to] <= text.size and is_line_start(text, tile.starts[to])
  claim tile.starts[to] <= text.size
    and has_read(first, now, whole_lines(text[..tile.starts[to]]), layout)
  claim tile.starts[to] <= text.size
    and whole_lines(text[..tile.starts[to]]).size
      == whole_lines(text[..tile.starts[from]]).size + to - from

  if from < to {
    (start, end) = (tile.starts[to - 1], tile.starts[to])
    rows_are_read(first, earlier, now[..now.size - 1], tile, text, from, to - 1, layout)
    one_more_line(text, start, end)
    prove tile.has_line(text, to - 1, layout)
  }
}

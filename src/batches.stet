// Cuts the block file into batches of whole lines, which the cores then read side by side.
import io
import streams
import system

// A `span` of a file costs a core one turn at the source. A `piece` is what it holds at a time,
// which should stay in its cache between being read and being parsed.
pub data Sizes { span: Size = 4 << 20, piece: Size = 128 << 10 } where span > 0, piece > 0

// Copying out of the system's cache takes as long as parsing, so each core reads its own spans of
// a large file. Other input can only be read in order.
pub type Batch = span(from: Size, to: Size) | text(List<u8>)

pub type Batches { reader: io.Reader, span_bytes: Size?, lines: streams.LineReader }

// The batches start wherever `reader` is. They can only be spans if there's a file to read them in.
pub fn Batches.new(take reader: io.Reader, has_file: Bool, sizes: Sizes) -> Batches {
  is_large_file = has_file and reader.size() is some(size) and size > sizes.span
  Batches {
    reader,
    span_bytes: if is_large_file { sizes.span } else { none },
    lines: streams.LineReader.new_batching(system.no_limit, 2 * sizes.piece),
  }
}

pub fn Batches.next(edit self) -> Batch? {
  // Each span starts where the last one ended.
  claim if succeeds and result is some(:span(from, to)) {
    from == (old @reader).position() and from < to and to == @reader.position()
  }

  // A read that fails is never taken for the end of the file.
  claim if succeeds {
    io.Reader.next never failed
      and io.Reader.seek never failed
      and io.Reader.read_until never failed
  }

  span_bytes = @span_bytes else {
    if not @lines.next(() => @reader.next()) { return none }
    return :text(@lines.take_line_with_ending())
  }

  from = @reader.position()
  if @reader.seek(from + span_bytes - 1) { _ = @reader.read_until('\n') }
  to = @reader.position()
  if to > from { :span(from, to) } else { none }
}

// Passes the batch to `f` in pieces of whole lines.
pub fn Batch.each_piece<E>(
  self,
  file: read io.File?,
  edit buffer: List<u8>,
  sizes: Sizes,
  f: fn([u8]) fails E | io.Error,
) {
  match self {
    :text(text) => f(text)
    :span(from, to) => {
      opened = file else panic("only a file has spans")
      var at = from, piece_bytes = sizes.piece
      while at < to {
        size = min(piece_bytes, to - at)
        buffer.grow_to(size, 0)
        if opened.read_at(at, edit buffer[..size]) < size { fail opened.error(:busy) }

        // A line that's cut off is read again with the next piece, which grows until it fits.
        end = if at + size == to { size } else { (buffer[..size].find_last('\n') else -1) + 1 }
        if end == 0 { piece_bytes *= 2 } else { f(buffer[..end]) }
        at += end
      }
    }
  }
}

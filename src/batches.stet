// Cuts the block file into batches of whole lines, which the cores then read side by side.
//
// A line that's too long may be cut short, but only where there's enough of it to be refused.
import io
import streams
import system
import ./line_rules { is_enough_to_refuse }
import ./lines

// A `span` of a file costs a core one turn at the source. A `piece` is what it holds at a time,
// which should stay in its cache between being read and being parsed.
pub data Sizes { span: Size = 4 << 20, piece: Size = 128 << 10 } where span > 0, piece > 0

// Copying out of the system's cache takes as long as parsing, so each core reads its own spans of
// a large file. Other input can only be read in order.
pub type Batch = span(from: Size, to: Size) | text(List<u8>)

pub type Batches { source: Source, span_bytes: Size?, batcher: streams.LineReader }

// `tail_bytes` is how much has been read of the last line. The input ends once that can be refused.
type Source { reader: io.Reader, tail_bytes: Int = 0 }

// The batches start wherever `reader` is. They can only be spans if there's a file to read them in.
pub fn Batches.new(take reader: io.Reader, has_file: Bool, sizes: Sizes) -> Batches {
  is_large_file = has_file and reader.size() is some(size) and size > sizes.span
  Batches {
    source: Source { reader },
    span_bytes: if is_large_file { sizes.span } else { none },
    batcher: streams.LineReader.new_batching(system.no_limit, 2 * sizes.piece),
  }
}

pub fn Batches.next(edit self) -> Batch? {
  // Each span starts where the last one ended.
  claim if succeeds and result is some(:span(from, to)) {
    from == (old @source).reader.position() and from < to and to == @source.reader.position()
  }

  // A read that fails is never taken for the end of the file.
  claim if succeeds {
    io.Reader.next never failed and io.Reader.seek never failed and lines.next never failed
  }

  if @span_bytes is some(span_bytes) { return @source.next_span(span_bytes) }
  if not @batcher.next(() => @source.next_chunk()) { return none }
  :text(@batcher.take_line_with_ending())
}

fn Source.next_span(edit self, span_bytes: Size) -> Batch? {
  if is_enough_to_refuse(@tail_bytes) { return none }
  from = @reader.position()
  if @reader.seek(from + span_bytes - 1) { @tail_bytes = lines.next(edit @reader)?.size else 0 }
  to = @reader.position()
  if to > from { :span(from, to) } else { none }
}

fn Source.next_chunk(edit self) -> List<u8>? {
  if is_enough_to_refuse(@tail_bytes) { return none }
  chunk = try @reader.next()
  @tail_bytes = match chunk.find_last('\n') {
    some(at) => chunk.size - (at + 1)
    none => @tail_bytes + chunk.size
  }

  chunk
}

// Passes the batch to `f` in pieces of whole lines.
pub fn Batch.each_piece<E>(
  self,
  file: read io.File?,
  edit buffer: List<u8>,
  sizes: Sizes,
  f: fn([u8]) fails E | io.Error,
) {
  match self {
    :text(text) => f(text)
    :span(from, to) => {
      opened = file else panic("only a file has spans")
      var at = from, piece_bytes = sizes.piece
      while at < to {
        size = min(piece_bytes, to - at)
        buffer.grow_to(size, 0)
        if opened.read_at(at, edit buffer[..size]) < size { fail opened.error(:busy) }

        // A line that's cut off is read again with the next piece, which grows until the line fits
        // or can be refused.
        end = if at + size == to { size } else { (buffer[..size].find_last('\n') else -1) + 1 }
        if end > 0 {
          f(buffer[..end])
          at += end
        } else if is_enough_to_refuse(size) {
          return f(buffer[..size])
        } else {
          piece_bytes *= 2
        }
      }
    }
  }
}

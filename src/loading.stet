// Reads the input files, and says where a mistake is.
import cores
import io
import streams
import system
import ./block_file { Layout }
import ./curve { Grades }
import ./period_file
import ./pit { Pit }
import ./schedule { Schedule }
import ./sheet { BadLine }
import ./tally { Tally }

// The message names the file.
pub data BadInput { message: Text }

const default_batch_bytes = 4 << 20

// Whole lines of the block file.
data Batch { first_line: Int, text: List<u8> }

type Batches { reader: io.Reader, lines: streams.LineReader }

fn Batches.next(edit self) -> Batch? {
  first_line = @lines.number + 2  // The header is line 1, and was read already.
  if not @lines.next(() => @reader.next()) { return none }
  Batch { first_line, text: @lines.take_line_with_ending() }
}

// The tallies that no core is using. There are only ever as many as there are cores.
pub type Shelf { tallies: List<Tally> = [] }

pub fn Shelf.borrow(edit self) -> Tally? { @tallies.pop() }
pub fn Shelf.put_back(edit self, take tally: Tally) { @tallies.push(tally) }
pub fn Shelf.take_all(edit self) -> List<Tally> { replace(edit @tallies, []) }

locked port Idle = Shelf { borrow, put_back, take_all }

// Each core parses and totals one batch at a time, so the file is never all in memory.
pub fn read_pit(
  name: Str,
  take reader: io.Reader,
  grades: Grades,
  batch_bytes: Size = default_batch_bytes,
) -> Pit {
  header = reader.read_line() else fail BadInput { message: "{name} is empty" }
  layout = Layout.of(header) catch e { fail at_line(name, 1, e.message) }

  bands = grades.bands()
  tallies = with Idle = Shelf {} {
    // Batches end in order, so that the mistake that's reported is the file's first.
    _ = cores.fold_stream(
      Batches { reader, lines: streams.LineReader.new_batching(system.no_limit, batch_bytes) },
      Batches.next,
      :in_order,
      0,
      batch => {
        var tally = Idle.borrow() else Tally.new(bands)
        block_file.read_lines(batch.text, batch.first_line, layout, edit tally)
        Idle.put_back(tally)
        0
      },
      (edit _, take _) => {},
    ) catch BadLine(bad) {
      fail at_line(name, bad.number, bad.message)
    }

    Idle.take_all()
  }

  pit = Pit.of(tallies, grades)
  if pit.levels.is_empty() { fail BadInput { message: "{name} has no blocks" } }
  pit
}

pub fn read_schedule(name: Str, take reader: io.Reader) -> Schedule {
  header = reader.read_line() else fail BadInput { message: "{name} is empty" }
  body = reader.read_all()
  schedule = period_file.read(header, body) catch e { fail at_line(name, e.number, e.message) }
  if schedule.periods.is_empty() { fail BadInput { message: "{name} has no periods" } }
  schedule
}

fn at_line(name: Str, number: Int, message: Str) -> BadInput {
  BadInput { message: "{name}, line {number}: {message}" }
}

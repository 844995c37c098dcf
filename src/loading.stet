// Reads the input files, and says where a mistake is.
import cli
import io
import streams
import system
import ./block_file { Layout }
import ./curve { Grades }
import ./period_file
import ./pit { Pit }
import ./schedule { Schedule }

// The message names the file.
pub data BadInput { message: Text }

const default_batch_bytes = 4 << 20

// Only a batch of blocks is in memory at a time, however large the file is.
pub fn read_pit(
  file: cli.FileOrDash,
  grades: Grades,
  batch_bytes: Size = default_batch_bytes,
) -> Pit {
  name: Text = if file.file() is some(named) { named.text() } else { "standard input" }
  var reader = io.reader_or_stdin(file.path())
  header = reader.read_line() else fail BadInput { message: "{name} is empty" }
  layout = Layout.of(header) catch e { fail at_line(name, 1, e.message) }

  var lines = streams.LineReader.new_batching(system.no_limit, batch_bytes)
  var pit = Pit.of(Map(), grades), lines_read = 1
  while lines.next(() => reader.next()) {
    batch = block_file.read_batch(lines.line_with_ending(), layout) catch e {
      fail at_line(name, lines_read + e.number, e.message)
    }

    pit.add(Pit.of(batch.levels, grades))
    lines_read += batch.line_count
  }

  if pit.levels().is_empty() { fail BadInput { message: "{name} has no blocks" } }
  pit
}

pub fn read_schedule(file: cli.File) -> Schedule {
  name = file.text()
  var reader = io.reader(file.path())
  header = reader.read_line() else fail BadInput { message: "{name} is empty" }
  body = reader.read_all()
  schedule = period_file.read(header, body) catch e { fail at_line(name, e.number, e.message) }
  if schedule.periods.is_empty() { fail BadInput { message: "{name} has no periods" } }
  schedule
}

fn at_line(name: Str, number: Int, message: Str) -> BadInput {
  BadInput { message: "{name}, line {number}: {message}" }
}

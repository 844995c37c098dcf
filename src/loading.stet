// Reads the input files, and says where a mistake is.
import cores
import io
import ./batches { Batch, Batches, Sizes }
import ./block_file { BadLine }
import ./curve { Thresholds }
import ./inputs { Input }
import ./layout { Layout }
import ./line_rules
import ./lines
import ./period_file
import ./pit { Pit }
import ./schedule { Schedule }
import ./tally { Tally }

// The message names the file.
pub data BadInput { message: Text }

// What a core keeps from one batch to the next.
data Workspace { reader: block_file.Reader, buffer: List<u8> = [], line_count: Int = 0 }

// The workspaces that no core is using. There are only ever as many as there are cores.
type Shelf { workspaces: List<Workspace> = [] }

fn Shelf.borrow(edit self) -> Workspace? { @workspaces.pop() }
fn Shelf.put_back(edit self, take workspace: Workspace) { @workspaces.push(workspace) }

// A workspace that had been lost or repeated would silently change the totals.
fn Shelf.take_tallies(edit self, line_count: Int) -> List<Tally> {
  require @workspaces.sum(workspace => workspace.line_count) == line_count

  var tallies = List<Tally>()
  while @workspaces.pop() is some(workspace) { tallies.push((take workspace.reader).into_tally()) }
  tallies
}

locked port Idle = Shelf { borrow, put_back, take_tallies }

// How reading a batch ended. It doesn't know how many lines came before it, so it counts from its
// own start.
type BatchEnd = lines(Int) | refused(BadLine)

// Each core reads, parses and totals one batch at a time, so the file is never all in memory.
pub fn read_pit(take input: Input, thresholds: Thresholds, sizes: Sizes = Sizes {}) -> Pit {
  claim if succeeds { result.thresholds == thresholds }
  claim if succeeds { block_file.Reader.read_lines never failed }
  claim if succeeds {
    lines.next never failed and Batches.next never failed and Workspace.read never failed
  }

  Input { name, file, reader } = take input
  var rest = reader
  header = read_header(name, edit rest)
  layout = Layout.of(header.line) catch e { fail at_line(name, header.number, e.message) }
  bands = thresholds.bands()

  tallies = with Idle = Shelf {} {
    // Batches end in order, so that the mistake that's reported is the file's first.
    (last_line, _) = cores.fold_stream(
      Batches.new(rest, file is not none, sizes),
      Batches.next,
      :in_order,
      header.number,
      batch => {
        var workspace = Idle.borrow()
          else Workspace { reader: block_file.Reader.new(layout, Tally.new(bands)) }
        end = workspace.read(batch, file, sizes)
        Idle.put_back(workspace)
        end
      },
      (edit line_count, take end) => match end {
        :lines(count) => line_count += count
        :refused(bad) => fail at_line(name, line_count + bad.number, bad.message)
      },
    )

    Idle.take_tallies(last_line - header.number)
  }

  pit = Pit.of(tallies, thresholds)
  if pit.levels.is_empty() { fail BadInput { message: "{name} has no blocks" } }
  pit
}

fn Workspace.read(edit self, batch: Batch, file: read io.File?, sizes: Sizes) -> BatchEnd {
  claim if succeeds and result is :lines(_) { block_file.Reader.read_lines never failed }
  claim if succeeds { io.File.read_at never failed }

  var line_count = 0
  batch.each_piece(file, edit @buffer, sizes, piece => {
    line_count += @reader.read_lines(piece, line_count + 1)
  }) catch BadLine(bad) {
    return :refused(bad)
  }

  @line_count += line_count
  :lines(line_count)
}

pub fn read_schedule(take input: Input, may_reclaim: Bool) -> Schedule {
  claim if succeeds {
    period_file.Reader.new never failed
      and period_file.Reader.read_line never failed
      and period_file.Reader.into_schedule returned result
  }

  // Every line below the header is passed on, to the end of the file.
  claim if succeeds { lines.next never failed and last lines.next returned none }
  claim after read_header returned _ {
    after lines.next returned some(line) { period_file.Reader.read_line(line: line) called }
  }

  name = input.name
  header = read_header(name, edit input.reader)
  var periods = period_file.Reader.new(header.line, may_reclaim) catch e {
    fail at_line(name, header.number, e.message)
  }

  var number = header.number
  while lines.next(edit input.reader) is some(line) {
    number += 1
    periods.read_line(line) catch e { fail at_line(name, number, e.message) }
  }

  schedule = periods.into_schedule()
  if schedule.periods.is_empty() { fail BadInput { message: "{name} has no periods" } }
  schedule
}

data Header { line: List<u8>, number: Int }

// The header is the first line that isn't blank.
fn read_header(name: Str, edit reader: io.Reader) -> Header {
  var number = 0
  while lines.next(edit reader) is some(marked) {
    number += 1
    if line_rules.fault_at_top(marked, number == 1) is some(fault) {
      fail at_line(name, number, fault.message())
    }

    line = line_rules.without_mark(marked)
    if not line.trim().is_empty() { return Header { line, number } }
  }

  fail BadInput { message: "{name} is empty" }
}

fn at_line(name: Str, number: Int, message: Str) -> BadInput {
  BadInput { message: "{name}, line {number}: {message}" }
}

// These tests run the real main on a simulated machine.
import sim
import tasks
import server/scenarios { CommandResult, run_command, start_command, write_file }

pub const block_header = "level,wet_kg,moisture,ni,fe,sio2,mgo,al2o3\n"

pub const four_blocks = """
  level,wet_kg,moisture,ni,fe,sio2,mgo,al2o3
  10,100000,40,1.2,45,8,2,9
  5,100000,20,2,12,40,24,1
  10,50001,35,0.7,48,4,1,12
  5,200000,30,1.5,18,36,20,3

  """

// Levels 120 and 115 of examples/blocks.csv.
pub const eight_blocks = """
  level,rock,wet_kg,moisture,ni,fe,sio2,mgo,al2o3
  120,LIM,1010400,38.2,0.82,47.1,5.2,1.1,11.4
  120,LIM,1032750,37.5,1.08,45.3,7.9,1.8,9.6
  120,LIM,998210,39.0,1.27,42.8,11.4,3.2,8.1
  120,LIM,1021330,36.4,1.46,35.6,19.7,6.5,6.3
  115,LIM,1040120,36.1,1.31,38.9,15.2,4.8,7.2
  115,SAP,1102480,33.8,1.58,22.4,36.5,17.9,3.1
  115,SAP,1087960,34.6,1.94,18.7,39.1,21.3,2.2
  115,SAP,1115205,32.9,2.21,16.2,40.4,23.0,1.8

  """

pub const one_period = "period,from_level,to_level\nQ1,5,5\n"

pub const plan_with_every_file = "plan b.csv p.csv --reclaim --opening o.csv --cutoffs 1"

// The machine starts with good blocks, periods and opening stock.
pub fn with_tool(scene: fn()) {
  scenarios.run(
    main,
    autostart: false,
    files: [("b.csv", four_blocks), ("p.csv", one_period), ("o.csv", four_blocks)],
    scene,
  )
}

// Saves these files first. The others stay as they are.
pub fn run_with(command: Str, files: [(Str, [u8])], input: [u8] = []) -> CommandResult {
  for (name, contents) in files { write_file(name, contents) }
  run_command(command, input)
}

pub fn refused(message: Str) -> CommandResult {
  CommandResult { exit_code: 2, stderr: "cutoff: {message}\n" }
}

test "bad periods stop the run before anything is printed" with scenarios {
  with_tool(() => {
    expect run_with("plan b.csv p.csv", [("p.csv", "")]) == refused("p.csv is empty")
    expect run_with("plan b.csv p.csv", [("p.csv", "period,from_level,to_level\n")])
      == refused("p.csv has no periods")
    expect run_with("plan b.csv p.csv", [
      ("p.csv", "period,from_level,to_level\nQ1,10,5\nQ2,5,0\n"),
    ]) == refused("p.csv, line 3: Q2 shares a level with Q1")
  })
}

test "bad blocks stop the run before anything is printed" with scenarios {
  with_tool(() => {
    expect run_command("curves x") == refused("\"x\": no such file or folder")
    expect run_command("curves -") == refused("standard input is empty")
    expect run_command("curves -", input: block_header) == refused("standard input has no blocks")
    expect run_command("curves -", input: "level\n1\n")
      == refused("standard input, line 1: there's no column named wet_kg")
    expect run_command("curves -", input: "{four_blocks}5,1000,3")
      == refused("standard input, line 6: the header has 8 cells, but this line has 3")
  })
}

test "so does a bad option" with scenarios {
  with_tool(() => {
    result = run_command("curves b.csv {each("--cutoffs 2:1:0.1", "--stockpile 101")}")
    expect result.exit_code == 2 and result.stdout == ""
  })
}

test "a reader that goes away ends the tool with 141" with scenarios {
  with_tool(() => {
    process = start_command("curves b.csv")
    process.close_output()
    expect process.wait_for_exit(1m) == 141
  })
}

// Blank lines set the two rows so far apart that they take separate reads.
fn far_apart(heading: Str, first: Str, second: Str) -> Text {
  "{heading}{first}\n{"{" ".repeat(99)}\n".repeat(50)}{second}\n"
}

fn two_blocks(wet_kg: Int) -> Text {
  far_apart(block_header, "1,{wet_kg},0,1,1,1,1,1", "2,{wet_kg},0,1,1,1,1,1")
}

// Saves `text` over a file just before the command's nth file operation. Returns none if it has
// fewer.
fn run_and_save(command: Str, n: Int, name: Str, text: Str) -> CommandResult? {
  (result, saved) = sim.pause_at_file_operation(
    n,
    1m,
    () => run_command(command),
    _ => {
      _ = tasks.sleep(1s)
      write_file(name, text)
    },
  )

  if saved is none { none } else { result }
}

test "blocks that are saved over during a run aren't mixed with the old ones" with scenarios {
  with_tool(() => {
    write_file("b.csv", two_blocks(1000))
    result = run_and_save("curves b.csv", each(1..=12), "b.csv", two_blocks(2000)) else return
    expect not result.stdout.contains("Whole pit: 3.000 t")
    expect result.exit_code == 0 or result == refused("\"b.csv\": it has changed since it was read")
  })
}

fn two_periods(max_wet_t: Int) -> Text {
  far_apart("period,from_level,to_level,max_wet_t\n", "A,1,1,{max_wet_t}", "B,2,2,{max_wet_t}")
}

test "whenever either file is saved over, a plan is of one whole version or is refused"
    with scenarios {
  set_time_limit(120s)

  // The new version is shorter, as long, longer, or the old one with another row.
  (name, text) = each(
    ("b.csv", two_blocks(200)),
    ("b.csv", two_blocks(20_000)),
    ("b.csv", two_blocks(2_000_000)),
    ("b.csv", two_blocks(50_000) + "3,1,0,1,1,1,1,1\n"),
    ("p.csv", two_periods(2)),
    ("p.csv", two_periods(90)),
    ("p.csv", two_periods(9000)),
    ("p.csv", two_periods(10) + "C,3,3,1\n"),
  )
  most_operations = 20
  n = each(1..=most_operations)
  command = "plan b.csv p.csv --cutoffs 1"
  with_tool(() => {
    earlier = run_with(command, [("b.csv", two_blocks(50_000)), ("p.csv", two_periods(10))])
    during = run_and_save(command, n, name, text) else return
    later = run_command(command)
    expect n < most_operations and earlier != later

    if during.exit_code == 2 {
      expect during.stdout == "" and during.stderr.contains(name)
    } else {
      expect during == earlier or during == later
    }
  })
}

test "opening stock that's saved over during a run isn't mixed with the old" with scenarios {
  with_tool(() => {
    write_file("o.csv", two_blocks(1000))
    command = "plan b.csv p.csv --reclaim --opening o.csv"
    result = run_and_save(command, each(1..=20), "o.csv", two_blocks(2000)) else return
    expect result.stdout.contains("Stockpile: 2.000 +")
      or result.stdout.contains("Stockpile: 4.000 +")
      or result == refused("\"o.csv\": it has changed since it was read")
  })
}

// The next tests are about how much of a file a message shows.
test "a message shows only the start of a long cell" with scenarios {
  cell = "0.{"1234567890".repeat(20)}"
  shown = "\"0.12345678901234567890123456789012345678...\""
  with_tool(() => {
    expect run_with("curves b.csv", [
      ("b.csv", "{block_header}10,1000000,30,1.8,18,39,22,{cell}\n"),
    ])
      == refused(
        "b.csv, line 2: al2o3 is {shown}, but must be from 0 to 100, with up to 4 decimals"
      )
  })
}

// Returns a copy of the file for each of its cells, with a # in that cell's place.
fn with_each_cell_marked(text: Str) -> List<Text> {
  rows = text.lines().map(line => line.split(',').map(cell => copy cell))
  var copies = List<Text>()
  for at, row in rows {
    for column in 0..row.size {
      var marked = copy rows
      marked[at][column] = "#"
      copies.push(marked.map(cells => cells.join(",")).join("\n"))
    }
  }

  copies
}

test "whichever cell is long, a message has just its first 40 characters" with scenarios {
  set_time_limit(120s)
  (letter, count) = each(("z", 40), ("z", 41), ("é", 40), ("鉱", 500))
  shown = letter.repeat(40) + if count > 40 { "..." } else { "" }

  // The periods share a level, so that there's a message about their names too.
  (name, text) = each<(Str, Text)>(
    (each("b.csv", "o.csv"), "{block_header}1,1,1,1,1,1,1,1"),
    ("p.csv", "period,from_level,to_level,min_ni,min_dry_t\nA,1,1,1,1\nB,1,1,1,1"),
  )
  with_tool(() => {
    for marked in with_each_cell_marked(text) {
      short = run_with(plan_with_every_file, [(name, marked)])
      expect short.exit_code == 2
      expect run_with(plan_with_every_file, [(name, marked.replace("#", letter.repeat(count)))])
        == CommandResult { ..short, stderr: short.stderr.replace("#", shown) }
    }
  })
}

// The rest are about finding the header.
test "blank lines above the header are ignored, but counted" with scenarios {
  expected = """
    Ore, stockpile and waste are in wet tonnes. Stockpile has at least 1% Ni.

    Q1 (level 10, 2000.000 t): cutoff 1.50% Ni
    cutoff %     ore t  stockpile t  waste t  dry ore t    Ni t  H2O %   Ni %   Fe %  SiO2 %  MgO %  Al2O3 %  SiO2/MgO
        1.50  1000.000     1000.000    0.000    700.000  12.600  30.00  1.800  18.00   39.00  22.00     2.00      1.77

    """
  ground = "\n{block_header}10,1000000,30,1.8,18,39,22,2\n10,1000000,30,1.3,40,10,3,8\n"
  with_tool(() => {
    expect run_with(
      "plan - p.csv --cutoffs 1.2,1.5",
      [("p.csv", "\u{feff}\r\n  \r\nperiod,from_level,to_level,min_ni\r\nQ1,10,10,1.7\r\n")],
      input: ground,
    ) == CommandResult { stdout: expected }
    expect run_with("curves b.csv", [("b.csv", "\n{ground.replace("1.3", "-99")}")])
      == refused("b.csv, line 5: ni is \"-99\", but must be from 0 to 100, with up to 4 decimals")
  })
}

const wants_commas = "the header has semicolons, but its cells must be separated by commas"
const wants_utf8 = "the file is in UTF-16, but must be saved as UTF-8"

test "a file with semicolons is asked for commas" with scenarios {
  with_tool(() => {
    expect run_with("curves b.csv", [
      ("b.csv", "{block_header.replace(",", ";")}10;1000000;30;1,8;18;39;22;2\n"),
    ]) == refused("b.csv, line 1: {wants_commas}")
  })
}

fn in_utf16(text: Str, is_big_endian: Bool) -> List<u8> {
  var units = List<u16>(), bytes = List<u8>()
  units.extend_utf16("\u{feff}{text}")
  for unit in units {
    if is_big_endian { bytes.put_be16(unit) } else { bytes.put_le16(unit) }
  }

  bytes
}

test "a file in UTF-16 is asked for UTF-8" with scenarios {
  with_tool(() => {
    expect run_with(plan_with_every_file, [("b.csv", in_utf16(four_blocks, false))])
      == refused("b.csv, line 1: {wants_utf8}")
  })
}

table Blank | line: Str {
  bare      | "\n"
  windows   | "\r\n"
  spaced    | " \t \r\n"
}

table InputFile | path: Str | text: Str {
  pit           | "b.csv"   | four_blocks
  opening       | "o.csv"   | four_blocks
  periods       | "p.csv"   | one_period
}

test "in any file, blank lines above the header change nothing but line numbers" (
  file: InputFile,
  has_mark: Bool,
  blanks: List<Blank>,
) with scenarios {
  top = (if has_mark { "\u{feff}" } else { "" }) + blanks.map(blank => blank.line).join("")
  with_tool(() => {
    usual = run_with(plan_with_every_file, [(file.path, file.text)])
    expect usual.exit_code == 0
      and run_with(plan_with_every_file, [(file.path, top + file.text)]) == usual
    expect run_with(plan_with_every_file, [(file.path, top)]) == refused("{file.path} is empty")
    expect run_with(plan_with_every_file, [(file.path, "{top} ")])
      == refused("{file.path} is empty")

    for (text, number) in [("x\n", 1), ("{file.text}\nx\n", file.text.count("\n") + 2)] {
      message = run_with(plan_with_every_file, [(file.path, text)]).stderr
      expect message.starts_with("cutoff: {file.path}, line {number}: ")
      expect run_with(plan_with_every_file, [(file.path, top + text)]) == CommandResult {
        exit_code: 2,
        stderr: message.replace("line {number}:", "line {number + blanks.size}:"),
      }
    }
  })
}

test "any file that was saved in the wrong form is told which" with scenarios {
  set_time_limit(120s)
  file = each(InputFile.all)
  (quote, ending) = (each("", "\""), each("\n", "\r\n", "\r"))
  rows = file.text.lines().map(line => line.split(',').map(cell => "{quote}{cell}{quote}"))
  with_commas = rows.map(row => row.join(",") + ending).join("")
  with_semicolons = with_commas.replace(",", ";")
  at_line_1 = "{file.path}, line 1:"
  with_tool(() => {
    expect run_with(plan_with_every_file, [
      (file.path, in_utf16(each(with_commas, with_semicolons), each(true, false))),
    ]) == refused("{at_line_1} {wants_utf8}")

    if ending == "\r" {
      expect run_with(plan_with_every_file, [(file.path, with_commas)])
        == refused("{at_line_1} a CR isn't followed by an LF")
    } else {
      expect run_with(plan_with_every_file, [(file.path, with_semicolons)])
        == refused("{at_line_1} {wants_commas}")
      expect run_with(plan_with_every_file, [(file.path, ending + with_semicolons)])
        == refused("{file.path}, line 2: {wants_commas}")
    }
  })
}

test "a header with commas may have semicolons too, and CR endings are the first thing to mend"
    with scenarios {
  with_tool(() => {
    usual = run_command("curves b.csv")
    expect run_with("curves b.csv", [("b.csv", four_blocks.replace("\n", ",a;b\n"))]) == usual
    expect run_with("curves b.csv", [("b.csv", four_blocks.replace(",", ";").replace("\n", "\r"))])
      == refused("b.csv, line 1: a CR isn't followed by an LF")
  })
}

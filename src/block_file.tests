import random
import sim
import ./bands { Bands }
import ./block { Block }
import ./plain { plain_totals }
import ./sheet { Mistake }
import ./totals { Totals }

const usual_header = "level,wet_kg,moisture,ni,fe,sio2,mgo,al2o3"

const sample = Block {
  wet_kg: 1500,
  moisture: 330_000,
  grades: [18_125, 200_000, 385_000, 210_000, 25_000],
}

fn new_reader(layout: Layout) -> Reader { Reader.new(layout, Tally.new(Bands.of([]))) }

fn read_levels(text: [u8], layout: Layout) -> Map<Level, Totals> {
  var reader = new_reader(layout)
  _ = reader.read_lines(text, 1)
  tally = reader.into_tally()
  Map.of(tally.levels(), level => {
    var all = [Totals {}]
    tally.add_level_to(level, edit all)
    (level, all[0])
  })
}

fn read_usual(text: Str) -> Map<Level, Totals> { read_levels(text, Layout.of(usual_header)) }

// Returns what's said about a line.
fn refusal(line: Str) -> Text {
  _ = read_usual(line) catch e {
    return match e {
      BadLine(bad) => bad.message
      Mistake(mistake) => mistake.message
    }
  }

  "accepted"
}

test "a line is a block, however it's spelled" {
  line = each(
    "-2.5,1500,33,1.8125,20,38.5,21,2.5",
    "-2.5,1500,33,1.8125,20,38.5,21,2.5\r\n",
    "-2.50, 1500.0 ,+33.,1.812500,2e1,\"38.5\",021,2.5\n",
  )
  expect read_usual(line) == Map.of_pairs([(-2.5, plain_totals([sample]))])
}

test "each value is read from its own column, and other columns are ignored" {
  layout = Layout.of("Al2O3,rock,MgO,SiO2, Fe,\"Ni\",moisture,wet_kg,level,rock")
  levels = read_levels("2.5,\"soft, red\",21,38.5,20,1.8125,33,1500,7,\n", layout)
  expect levels == Map.of_pairs([(7, plain_totals([sample]))])
}

test "spaces around a quoted cell are ignored, like those around any other" {
  layout = Layout.of("level, rock, wet_kg, moisture, ni, fe, sio2, mgo, al2o3")
  levels = read_levels("7, \"soft, red\", 1500, 33, 1.8125, 20, 38.5, 21, \"2.5\" \n", layout)
  expect levels == Map.of_pairs([(7, plain_totals([sample]))])
}

test "blank lines are skipped, but counted" {
  expect read_usual("\n  \r\n1,1,1,1,1,1,1,1\n\n").size == 1
  expect read_usual("\n1,1,1,1,1,1,1,1\n\nx\n") fails BadLine { number: 4, .. }
}

test "the ends of each range are accepted" {
  expect refusal("0,0,0,0,0,0,0,0") == "accepted"
  expect refusal("0,4294967295,100,100,100,100,100,100") == "accepted"
}

test "a value that doesn't fit is refused, and never rounded" {
  percent = "but must be from 0 to 100, with up to 4 decimals"
  expect refusal("1,1,1,-99,1,1,1,1") == "ni is \"-99\", {percent}"
  expect refusal("1,1,1,1,,1,1,1") == "fe is \"\", {percent}"
  expect refusal("1,1,1,1,1,1,1,1.00001") == "al2o3 is \"1.00001\", {percent}"
  expect refusal("1,1,100.0001,1,1,1,1,1") == "moisture is \"100.0001\", {percent}"
  expect refusal("A,1,1,1,1,1,1,1") == "level is \"A\", but must be a number with up to 4 decimals"

  weight = each("1.5", "-1", "4294967296")
  expect refusal("1,{weight},1,1,1,1,1,1")
    == "wet_kg is \"{weight}\", but must be a whole number from 0 to 4294967295"
}

test "so is a line with the wrong cells" {
  expect refusal("1,1,1,1,1,1,1") == "the header has 8 cells, but this line has 7"
  expect refusal("1,1,1,1,8,1,1,1,1") == "the header has 8 cells, but this line has 9"
  expect refusal("1,1,1,1,1,1,1,\"1\n\"").contains("quote")
}

// Reads every line with the general reader.
fn plain_levels(text: [u8], layout: Layout) -> Map<Level, Totals> {
  var levels = Map<Level, List<Block>>()
  for i, line in text.lines() {
    found = general_reader.read_line(line, layout) catch e {
      fail BadLine { number: i + 1, message: e.message }
    }

    if found is some(Entry { level, block }) { levels.get_or_insert(level, []).push(block) }
  }

  Map.of_pairs(levels.map((level, blocks) => (level, plain_totals(blocks))))
}

type Reading = read(Map<Level, Totals>) | refused(BadLine)

fn expect_same_reading(text: [u8], layout: Layout) {
  quick = Reading.read(read_levels(text, layout)) catch e { Reading.refused(e) }
  plain = Reading.read(plain_levels(text, layout)) catch e { Reading.refused(e) }
  expect quick == plain
}

fn any_cell() -> Text {
  if Sim.below(40) == 0 {
    return sim.one_of(["", "-1", "1.5", "100.0001", "4294967296", "1.00001", "\""])
  }

  sim.one_of([
    "{Sim.below(101)}",
    "{Sim.below(100)}.",
    "0",
    "100.0000",
    " 7",
    "\"8\"",
    "1e1",
    "000000012",
  ])
}

test "the quick reader agrees with the general one" (line_count: u8) {
  var text = ""
  for _ in 0..line_count % 12 {
    note = sim.one_of(["", "LIM", "\"SAP\"", "\"a,b\"", "\"a\"\"b\"", "x".repeat(Sim.below(150))])
    text.add(
      "{note},{List.filled_by(8, _ => any_cell()).join(",")}{sim.one_of(["\n", "\r\n", "\n\n"])}"
    )
  }

  trace(text)
  expect_same_reading(text, Layout.of("note,{usual_header}"))
}

test "it agrees when any byte of a line is changed" {
  layout = Layout.of("rock,{usual_header},note")
  line = "\"LIM\",-2.5,1500000,33,1.8125,20.01,38.5,21.125,100.0000,a longer note\r\n"
  var text = copy line.repeat(2).bytes
  text[each(0..line.size)] = each<u8>(',', '"', '\r', '\n', '.', ' ', '-', '0', '9', 0, 0xb0, 0xff)
  expect_same_reading(text, layout)
}

// Enough copies of a line that its shape is learned, and is known when the next line is read.
fn lesson(line: Str) -> Text { line.repeat(misses_per_lesson) }

fn expect_same_after_lesson(line: Str, other: [u8], layout: Layout) {
  expect_same_reading(concat([lesson(line), other]), layout)
}

test "a known shape agrees with the general reader when any byte of its line is changed" {
  set_time_limit(120s)
  layout = Layout.of("x,rock,{usual_header},note")
  line = "{each("1", "412345.5000000000000000000001")},\"LIM\",-2.5,45000.0,33,1.8125, 20.01,38.5,21.125,9.,a note\r\n"
  var reader = new_reader(layout)
  _ = reader.read_lines(lesson(line) + line, 1)
  expect reader.misses == misses_per_lesson

  var other = copy line.bytes
  other[each(0..line.size)] =
    each<u8>(',', '"', '\r', '\n', '.', ' ', '/', '0', '9', ':', 'e', 0, 0xff)
  expect_same_after_lesson(line, other, layout)
}

// Returns a number's pattern, with # for each digit. Some are too long for a shape.
fn any_pattern(most_whole_digits: Int, decimal: Str) -> Text {
  padding = sim.one_of(["", "", "", "", "", "", "", " ", "0"])
  whole = "#".repeat(1 + Sim.below(most_whole_digits))
  "{padding}{whole}{if Sim.below(4) == 0 { "" } else { ".{decimal.repeat(Sim.below(5))}" }}"
}

fn any_cell_pattern(column: Str) -> Text {
  match column {
    "level" => sim.one_of(["#", "-#.5", "1#0", "-10#.250", "-10#.2500"])
    "wet_kg" => any_pattern(9, "0")
    "rock" => sim.one_of(["", "LIM", "\"S#\"", "é-#", "x".repeat(Sim.below(40))])
    "x" => any_pattern(20, "#")
    else => any_pattern(2, "#")
  }
}

test "it agrees on lines of a few shapes, with the columns in any order" (seed: u64, count: u8) {
  var rng = random.new(seed)
  var columns: List<Text> = "x,x,rock,{usual_header}".split(',').map(name => copy name)
  rng.shuffle(edit columns)
  patterns = List.filled_by(3, _ => {
    columns.map(any_cell_pattern).join(",") + sim.one_of(["\n", "\r\n", "\n\n"])
  })

  var text = List<u8>()
  for _ in 0..count {
    for byte in patterns[rng.below(3)].bytes {
      text.push(if byte == '#' { '0' + u8(rng.below(10)) } else { byte })
    }
  }

  trace(patterns)
  expect_same_reading(text, Layout.of(columns.join(",")))
}

// Each has a shape of its own.
fn line_number_as_shape(n: Int) -> Text {
  "{n.to_radix(2, 12).replace("0", ".")},{n % 7},{n},1,2,3,4,5,6\n"
}

test "it agrees when there are more shapes than room for them" {
  set_time_limit(120s)
  text = List.filled_by(1100, n => lesson(line_number_as_shape(n)) + line_number_as_shape(n / 2))
  expect_same_reading(text.join(""), Layout.of("note,{usual_header}"))
}

test "old shapes make way, if lines of a new one keep coming" {
  var reader = new_reader(Layout.of("note,{usual_header}"))
  _ = reader.read_lines(List.filled_by(1100, n => lesson(line_number_as_shape(n))).join(""), 1)
  expect reader.shapes.is_full()

  reader.misses = misses_per_fresh_start - 3
  _ = reader.read_lines(line_number_as_shape(2000).repeat(100), 1)
  expect reader.misses == misses_per_fresh_start
}

// The proofs don't say what the CSV library makes of quotes, or of bytes that aren't UTF-8.
test "it agrees on any short note that's first or last, whether or not its shape is known" {
  set_time_limit(120s)
  pieces: List<List<u8>> = [['x'], ['"'], [','], [' '], ['\r'], [0xff], [0xef, 0xbb, 0xbf]]
  var notes: List<List<u8>> = [[]]
  for _ in 0..3 {
    notes = notes.flat_map(note => pieces.map(piece => note + piece)) + [[]]
  }

  is_first = each(true, false)
  layout = Layout.of(if is_first { "note,{usual_header}" } else { "{usual_header},note" })
  numbers = "7,1500,33,1.8125,20,38.5,21,2.5"
  for note in notes + notes.map(inside => concat(["\"", inside, "\""])) {
    line = if is_first {
      concat([note, ",{numbers}\n"])
    } else {
      concat(["{numbers},", note, "\n"])
    }

    expect_same_reading(List.filled(misses_per_lesson + 1, line).flatten(), layout)
  }
}

test "shapes that want the same slot are each learned, and aren't mistaken for each other" {
  lines = ["1,1,1,1.5,1,1,1,1\n", "2,1,1,1,5.1,1,1,1\n", "3,1,1,1,5,1.1,1,1\n"]
  text = lines.map(lesson).join("") + lines.join("").repeat(5)
  var reader = new_reader(Layout.of(usual_header))
  _ = reader.read_lines(text, 1)
  expect reader.misses == lines.size * misses_per_lesson
  expect_same_reading(text, Layout.of(usual_header))
}

test "it agrees wherever the level is, in a line that's about as long as a shape can be" {
  set_time_limit(120s)
  (note, level) = ("x".repeat(each(100..=116)), each("5", "-1234.25", "-1234.125"))
  line = "1,2,3,4,5,6,7,{note},{level}\n"
  layout = Layout.of("wet_kg,moisture,ni,fe,sio2,mgo,al2o3,note,level")
  expect_same_after_lesson(line, line.replace("5\n", "6\n") + line, layout)
}

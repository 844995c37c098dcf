import sim
import ./bands { Bands }
import ./plain { plain_totals }
import ./sheet { Mistake }
import ./totals { Totals }

const usual_header = "level,wet_kg,moisture,ni,fe,sio2,mgo,al2o3"

const sample = Block {
  wet_kg: 1500,
  moisture: 330_000,
  grades: [18_125, 200_000, 385_000, 210_000, 25_000],
}

fn read_levels(text: [u8], layout: Layout) -> Map<Level, Totals> {
  var tally = Tally.new(Bands.of([]))
  _ = read_lines(text, 1, layout, edit tally)
  Map.of(tally.levels(), level => {
    var all = [Totals {}]
    tally.add_level_to(level, edit all)
    (level, all[0])
  })
}

fn read_usual(text: Str) -> Map<Level, Totals> { read_levels(text, Layout.of(usual_header)) }

// Returns what's said about a line.
fn refusal(line: Str) -> Text {
  _ = read_usual(line) catch e {
    return match e {
      BadLine(bad) => bad.message
      Mistake(mistake) => mistake.message
    }
  }

  "accepted"
}

test "a line is a block, however it's spelled" {
  line = each(
    "-2.5,1500,33,1.8125,20,38.5,21,2.5",
    "-2.5,1500,33,1.8125,20,38.5,21,2.5\r\n",
    "-2.50, 1500.0 ,+33.,1.812500,2e1,\"38.5\",021,2.5\n",
  )
  expect read_usual(line) == Map.of_pairs([(-2.5, plain_totals([sample]))])
}

test "columns are found by name, and others are ignored" {
  layout = Layout.of("Al2O3,rock,MgO,SiO2, Fe,\"Ni\",moisture,wet_kg,level,rock")
  levels = read_levels("2.5,\"soft, red\",21,38.5,20,1.8125,33,1500,7,\n", layout)
  expect levels == Map.of_pairs([(7, plain_totals([sample]))])
}

test "each needed column has to be there once" {
  expect Layout.of("level,wet_kg,moisture,ni,fe,sio2,mgo") fails Mistake {
    message: "there's no column named al2o3",
  }

  expect Layout.of("{usual_header},NI") fails Mistake {
    message: "there's more than one column named ni",
  }
}

test "blank lines are skipped, but counted" {
  expect read_usual("\n  \r\n1,1,1,1,1,1,1,1\n\n").size == 1
  expect read_usual("\n1,1,1,1,1,1,1,1\n\nx\n") fails BadLine { number: 4, .. }
}

test "the ends of each range are accepted" {
  expect refusal("0,0,0,0,0,0,0,0") == "accepted"
  expect refusal("0,4294967295,100,100,100,100,100,100") == "accepted"
}

test "a value that doesn't fit is refused, and never rounded" {
  percent = "but must be from 0 to 100, with up to 4 decimals"
  expect refusal("1,1,1,-99,1,1,1,1") == "ni is \"-99\", {percent}"
  expect refusal("1,1,1,1,,1,1,1") == "fe is \"\", {percent}"
  expect refusal("1,1,1,1,1,1,1,1.00001") == "al2o3 is \"1.00001\", {percent}"
  expect refusal("1,1,100.0001,1,1,1,1,1") == "moisture is \"100.0001\", {percent}"
  expect refusal("A,1,1,1,1,1,1,1") == "level is \"A\", but must be a number with up to 4 decimals"

  weight = each("1.5", "-1", "4294967296")
  expect refusal("1,{weight},1,1,1,1,1,1")
    == "wet_kg is \"{weight}\", but must be a whole number from 0 to 4294967295"
}

test "so is a line with the wrong cells" {
  expect refusal("1,1,1,1,1,1,1") == "the header has 8 cells, but this line has 7"
  expect refusal("1,1,1,1,8,1,1,1,1") == "the header has 8 cells, but this line has 9"
  expect refusal("1,1,1,1,1,1,1,\"1\n\"").contains("quote")
}

// Reads every line with the general reader.
fn plain_levels(text: [u8], layout: Layout) -> Map<Level, Totals> {
  var levels = Map<Level, List<Block>>()
  for i, line in text.lines() {
    found = read_line(line, layout) catch e { fail BadLine { number: i + 1, message: e.message } }
    if found is some((level, block)) { levels.get_or_insert(level, []).push(block) }
  }

  Map.of_pairs(levels.map((level, blocks) => (level, plain_totals(blocks))))
}

type Reading = read(Map<Level, Totals>) | refused(BadLine)

// The quick reader declines a batch's last lines, so blank ones are added to make it see them all.
fn expect_same_reading(lines: [u8], layout: Layout) {
  text = concat([lines, "\n".repeat(80)])
  quick = Reading.read(read_levels(text, layout)) catch e { Reading.refused(e) }
  plain = Reading.read(plain_levels(text, layout)) catch e { Reading.refused(e) }
  expect quick == plain
}

fn any_cell() -> Text {
  if Sim.below(40) == 0 {
    return sim.one_of(["", "-1", "1.5", "100.0001", "4294967296", "1.00001", "\""])
  }

  sim.one_of([
    "{Sim.below(101)}",
    "{Sim.below(100)}.",
    "0",
    "100.0000",
    " 7",
    "\"8\"",
    "1e1",
    "000000012",
  ])
}

test "the quick reader agrees with the general one" (line_count: u8) {
  var text = ""
  for _ in 0..line_count % 12 {
    note = sim.one_of(["", "LIM", "\"SAP\"", "\"a,b\"", "\"a\"\"b\"", "x".repeat(Sim.below(150))])
    text.add(
      "{note},{List.filled_by(8, _ => any_cell()).join(",")}{sim.one_of(["\n", "\r\n", "\n\n"])}"
    )
  }

  trace(text)
  expect_same_reading(text, Layout.of("note,{usual_header}"))
}

test "it agrees when any byte of a line is changed" {
  layout = Layout.of("rock,{usual_header},note")
  line = "\"LIM\",-2.5,1500000,33,1.8125,20.01,38.5,21.125,100.0000,a longer note\r\n"
  var text = copy line.repeat(2).bytes
  text[each(0..line.size)] = each<u8>(',', '"', '\r', '\n', '.', ' ', '-', '0', '9', 0, 0xb0, 0xff)
  expect_same_reading(text, layout)
}

// Which mistake is reported, and how much of a file its message shows.
import server/scenarios { CommandResult, run_command }
import ./main { block_header, four_blocks, plan_with_every_file, refused, run_with, with_tool }

test "bad periods stop the run before anything is printed" with scenarios {
  with_tool(() => {
    expect run_with("plan b.csv p.csv", [("p.csv", "")]) == refused("p.csv is empty")
    expect run_with("plan b.csv p.csv", [("p.csv", "period,from_level,to_level\n")])
      == refused("p.csv has no periods")
    expect run_with("plan b.csv p.csv", [
      ("p.csv", "period,from_level,to_level\nQ1,10,5\nQ2,5,0\n"),
    ]) == refused("p.csv, line 3: Q2 shares a level with Q1")
  })
}

test "bad blocks stop the run before anything is printed" with scenarios {
  with_tool(() => {
    expect run_command("curves x") == refused("\"x\": no such file or folder")
    expect run_command("curves -") == refused("standard input is empty")
    expect run_command("curves -", input: block_header) == refused("standard input has no blocks")
    expect run_command("curves -", input: "level\n1\n")
      == refused("standard input, line 1: there's no column named wet_kg")
    expect run_command("curves -", input: "{four_blocks}5,1000,3")
      == refused("standard input, line 6: the header has 8 cells, but this line has 3")
  })
}

test "a period that overlaps is told which earlier one it shares a level with" with scenarios {
  periods = "period,from_level,to_level\nQ1,20,10\nQ2,40,30\nQ3,0,10\n"
  with_tool(() => {
    expect run_with("plan b.csv p.csv", [("p.csv", periods)])
      == refused("p.csv, line 4: Q3 shares a level with Q1")
  })
}

const good_row = "10,1000000,30,1.8,18,39,22,2\n"

test "a mistake in the periods is reported before one in the blocks" with scenarios {
  ground = "{block_header}{good_row}x\n"
  periods = "period,from_level,to_level,min_nickel\nQ1,10,10,1.7\n"
  measures = "wet_t, dry_t, moisture, ni, fe, sio2, mgo, al2o3, sio2_mgo"
  with_tool(() => {
    expect run_with("plan b.csv p.csv", [("b.csv", ground), ("p.csv", periods)]) == refused(
      "p.csv, line 1: the column \"min_nickel\" isn't min_ or max_ followed by one of {measures}"
    )
  })
}

test "only a file's first mistake is reported" with scenarios {
  ground = "{block_header}{good_row}10,1000000,30,1.51234,18,39,22,2\nx\n"
  with_tool(() => {
    expect run_with("curves b.csv", [("b.csv", ground)]) == refused(
      "b.csv, line 3: ni is \"1.51234\", but must be from 0 to 100, with up to 4 decimals"
    )
  })
}

test "a message shows only the start of a long cell" with scenarios {
  cell = "0.{"1234567890".repeat(20)}"
  shown = "\"0.12345678901234567890123456789012345678...\""
  with_tool(() => {
    expect run_with("curves b.csv", [
      ("b.csv", "{block_header}10,1000000,30,1.8,18,39,22,{cell}\n"),
    ])
      == refused(
        "b.csv, line 2: al2o3 is {shown}, but must be from 0 to 100, with up to 4 decimals"
      )
  })
}

// Returns a copy of the file for each of its cells, with a # in that cell's place.
fn with_each_cell_marked(text: Str) -> List<Text> {
  rows = text.lines().map(line => line.split(',').map(cell => copy cell))
  var copies = List<Text>()
  for at, row in rows {
    for column in 0..row.size {
      var marked = copy rows
      marked[at][column] = "#"
      copies.push(marked.map(cells => cells.join(",")).join("\n"))
    }
  }

  copies
}

test "whichever cell is long, a message has just its first 40 characters" with scenarios {
  set_time_limit(120s)
  (letter, count) = each(("z", 40), ("z", 41), ("é", 40), ("鉱", 500))
  shown = letter.repeat(40) + if count > 40 { "..." } else { "" }

  // The periods share a level, so that there's a message about their names too.
  (name, text) = each<(Str, Text)>(
    (each("b.csv", "o.csv"), "{block_header}1,1,1,1,1,1,1,1"),
    ("p.csv", "period,from_level,to_level,min_ni,min_dry_t\nA,1,1,1,1\nB,1,1,1,1"),
  )
  with_tool(() => {
    for marked in with_each_cell_marked(text) {
      short = run_with(plan_with_every_file, [(name, marked)])
      expect short.exit_code == 2
      expect run_with(plan_with_every_file, [(name, marked.replace("#", letter.repeat(count)))])
        == CommandResult { ..short, stderr: short.stderr.replace("#", shown) }
    }
  })
}

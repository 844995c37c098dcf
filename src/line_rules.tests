// Finding the header, and refusing a file that was saved in the wrong form.
import server/scenarios { CommandResult, run_command }
import ./main {
  block_header, four_blocks, one_period, plan_with_every_file, refused, run_with, with_tool,
}

table InputFile | path: Str | text: Str {
  pit           | "b.csv"   | four_blocks
  opening       | "o.csv"   | four_blocks
  periods       | "p.csv"   | one_period
}

table Blank | line: Str {
  bare      | "\n"
  windows   | "\r\n"
  spaced    | " \t \r\n"
}

test "blank lines above the header are ignored, but counted" with scenarios {
  expected = """
    Ore, stockpile and waste are in wet tonnes. Stockpile has at least 1% Ni.

    Q1 (level 10, 2000.000 t): cutoff 1.50% Ni
    cutoff %     ore t  stockpile t  waste t  dry ore t    Ni t  H2O %   Ni %   Fe %  SiO2 %  MgO %  Al2O3 %  SiO2/MgO
        1.50  1000.000     1000.000    0.000    700.000  12.600  30.00  1.800  18.00   39.00  22.00     2.00      1.77

    """
  ground = "\n{block_header}10,1000000,30,1.8,18,39,22,2\n10,1000000,30,1.3,40,10,3,8\n"
  with_tool(() => {
    expect run_with(
      "plan - p.csv --cutoffs 1.2,1.5",
      [("p.csv", "\u{feff}\r\n  \r\nperiod,from_level,to_level,min_ni\r\nQ1,10,10,1.7\r\n")],
      input: ground,
    ) == CommandResult { stdout: expected }
    expect run_with("curves b.csv", [("b.csv", "\n{ground.replace("1.3", "-99")}")])
      == refused("b.csv, line 5: ni is \"-99\", but must be from 0 to 100, with up to 4 decimals")
  })
}

test "in any file, blank lines above the header change nothing but line numbers" (
  file: InputFile,
  has_mark: Bool,
  blanks: List<Blank>,
) with scenarios {
  top = (if has_mark { "\u{feff}" } else { "" }) + blanks.map(blank => blank.line).join("")
  with_tool(() => {
    usual = run_with(plan_with_every_file, [(file.path, file.text)])
    expect usual.exit_code == 0
      and run_with(plan_with_every_file, [(file.path, top + file.text)]) == usual
    expect run_with(plan_with_every_file, [(file.path, top)]) == refused("{file.path} is empty")
    expect run_with(plan_with_every_file, [(file.path, "{top} ")])
      == refused("{file.path} is empty")

    for (text, number) in [("x\n", 1), ("{file.text}\nx\n", file.text.count("\n") + 2)] {
      message = run_with(plan_with_every_file, [(file.path, text)]).stderr
      expect message.starts_with("cutoff: {file.path}, line {number}: ")
      expect run_with(plan_with_every_file, [(file.path, top + text)]) == CommandResult {
        exit_code: 2,
        stderr: message.replace("line {number}:", "line {number + blanks.size}:"),
      }
    }
  })
}

const wants_commas = "the header has semicolons, but its cells must be separated by commas"
const wants_utf8 = "the file is in UTF-16, but must be saved as UTF-8"

test "a file with semicolons is asked for commas" with scenarios {
  with_tool(() => {
    expect run_with("curves b.csv", [
      ("b.csv", "{block_header.replace(",", ";")}10;1000000;30;1,8;18;39;22;2\n"),
    ]) == refused("b.csv, line 1: {wants_commas}")
  })
}

fn in_utf16(text: Str, is_big_endian: Bool) -> List<u8> {
  var units = List<u16>(), bytes = List<u8>()
  units.extend_utf16("\u{feff}{text}")
  for unit in units {
    if is_big_endian { bytes.put_be16(unit) } else { bytes.put_le16(unit) }
  }

  bytes
}

test "a file in UTF-16 is asked for UTF-8" with scenarios {
  with_tool(() => {
    expect run_with(plan_with_every_file, [("b.csv", in_utf16(four_blocks, false))])
      == refused("b.csv, line 1: {wants_utf8}")
  })
}

test "any file that was saved in the wrong form is told which" with scenarios {
  set_time_limit(120s)
  file = each(InputFile.all)
  (quote, ending) = (each("", "\""), each("\n", "\r\n", "\r"))
  rows = file.text.lines().map(line => line.split(',').map(cell => "{quote}{cell}{quote}"))
  with_commas = rows.map(row => row.join(",") + ending).join("")
  with_semicolons = with_commas.replace(",", ";")
  at_line_1 = "{file.path}, line 1:"
  with_tool(() => {
    expect run_with(plan_with_every_file, [
      (file.path, in_utf16(each(with_commas, with_semicolons), each(true, false))),
    ]) == refused("{at_line_1} {wants_utf8}")

    if ending == "\r" {
      expect run_with(plan_with_every_file, [(file.path, with_commas)])
        == refused("{at_line_1} a CR isn't followed by an LF")
    } else {
      expect run_with(plan_with_every_file, [(file.path, with_semicolons)])
        == refused("{at_line_1} {wants_commas}")
      expect run_with(plan_with_every_file, [(file.path, ending + with_semicolons)])
        == refused("{file.path}, line 2: {wants_commas}")
    }
  })
}

test "a header with commas may have semicolons too, and CR endings are the first thing to mend"
    with scenarios {
  with_tool(() => {
    usual = run_command("curves b.csv")
    expect run_with("curves b.csv", [("b.csv", four_blocks.replace("\n", ",a;b\n"))]) == usual
    expect run_with("curves b.csv", [("b.csv", four_blocks.replace(",", ";").replace("\n", "\r"))])
      == refused("b.csv, line 1: a CR isn't followed by an LF")
  })
}

test "a header with several mistakes is refused for the first in a fixed order" with scenarios {
  set_time_limit(120s)
  names = "level;wet_kg;moisture;ni;fe;sio2;mgo;al2o3"
  padding = " ".repeat(1_000_000)
  too_long = "the line has more than 1,000,000 bytes"
  cr_endings = "a CR isn't followed by an LF"
  (text, message) = each<(List<u8>, Text)>(
    (concat([[u8(0xff), 0xfe], names, "\r", padding]), wants_utf8),
    (concat([names, "\r", padding]), cr_endings),
    (concat([names, padding, "\r"]), too_long),
    (concat([names, "\r10;1000000;30;1.8;18;39;22;2\r"]), cr_endings),
    (concat([names, ";\"a \r in quotes\""]), wants_commas),
    (concat([names, ";a stray \""]), wants_commas),
  )
  with_tool(() => {
    expect run_with("curves b.csv", [("b.csv", text)]) == refused("b.csv, line 1: {message}")
  })
}

// Files that are saved over while they're being read.
import sim
import tasks
import server/scenarios { CommandResult, run_command, write_file }
import ./main { block_header, refused, run_with, with_tool }

// Blank lines set the two rows so far apart that they take separate reads.
fn far_apart(heading: Str, first: Str, second: Str) -> Text {
  "{heading}{first}\n{"{" ".repeat(99)}\n".repeat(50)}{second}\n"
}

fn two_blocks(wet_kg: Int) -> Text {
  far_apart(block_header, "1,{wet_kg},0,1,1,1,1,1", "2,{wet_kg},0,1,1,1,1,1")
}

fn two_periods(max_wet_t: Int) -> Text {
  far_apart("period,from_level,to_level,max_wet_t\n", "A,1,1,{max_wet_t}", "B,2,2,{max_wet_t}")
}

// Saves `text` over a file just before the command's nth file operation. Returns none if it has
// fewer.
fn run_and_save(command: Str, n: Int, name: Str, text: Str) -> CommandResult? {
  (result, saved) = sim.pause_at_file_operation(
    n,
    1m,
    () => run_command(command),
    _ => {
      _ = tasks.sleep(1s)
      write_file(name, text)
    },
  )

  if saved is none { none } else { result }
}

test "blocks that are saved over during a run aren't mixed with the old ones" with scenarios {
  with_tool(() => {
    write_file("b.csv", two_blocks(1000))
    result = run_and_save("curves b.csv", each(1..=12), "b.csv", two_blocks(2000)) else return
    expect not result.stdout.contains("Whole pit: 3.000 t")
    expect result.exit_code == 0 or result == refused("\"b.csv\": it has changed since it was read")
  })
}

test "opening stock that's saved over during a run isn't mixed with the old" with scenarios {
  with_tool(() => {
    write_file("o.csv", two_blocks(1000))
    command = "plan b.csv p.csv --reclaim --opening o.csv"
    result = run_and_save(command, each(1..=20), "o.csv", two_blocks(2000)) else return
    expect result.stdout.contains("Stockpile: 2.000 +")
      or result.stdout.contains("Stockpile: 4.000 +")
      or result == refused("\"o.csv\": it has changed since it was read")
  })
}

test "whenever either file is saved over, a plan is of one whole version or is refused"
    with scenarios {
  set_time_limit(120s)

  // The new version is shorter, as long, longer, or the old one with another row.
  (name, text) = each(
    ("b.csv", two_blocks(200)),
    ("b.csv", two_blocks(20_000)),
    ("b.csv", two_blocks(2_000_000)),
    ("b.csv", two_blocks(50_000) + "3,1,0,1,1,1,1,1\n"),
    ("p.csv", two_periods(2)),
    ("p.csv", two_periods(90)),
    ("p.csv", two_periods(9000)),
    ("p.csv", two_periods(10) + "C,3,3,1\n"),
  )
  most_operations = 20
  n = each(1..=most_operations)
  command = "plan b.csv p.csv --cutoffs 1"
  with_tool(() => {
    earlier = run_with(command, [("b.csv", two_blocks(50_000)), ("p.csv", two_periods(10))])
    during = run_and_save(command, n, name, text) else return
    later = run_command(command)
    expect n < most_operations and earlier != later

    if during.exit_code == 2 {
      expect during.stdout == "" and during.stderr.contains(name)
    } else {
      expect during == earlier or during == later
    }
  })
}

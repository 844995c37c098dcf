import io
import system { FakeDisk }
import ./inputs { with_input }
import ./loading { BadInput, read_schedule }

with Fs, Disk, FileInfo, FileControl = FakeDisk.new()

const fixed = "period,from_level,to_level"

// Saves a file, and reads it as the program does.
fn schedule_in(header: Str, body: Str, may_reclaim: Bool = false) -> Schedule {
  io.save("periods", "{header}\n{body}")
  with_input("periods", "periods", (take input) => read_schedule(input, may_reclaim))
}

// Returns what's said about a file, from the line's number on.
fn refusal(header: Str, body: Str, may_reclaim: Bool = false) -> Text {
  _ = schedule_in(header, body, may_reclaim) catch BadInput(bad) {
    return bad.message.trim_prefix("periods, line ")
  }

  "accepted"
}

test "a period has its levels in either order, and a limit for each cell that's filled" {
  schedule =
    schedule_in("max_sio2_mgo,{fixed},Min_Ni", "1.9,Q1,20,10.5,1.75\n\n,\"Q2, wet\",-5,10,\n")
  limits: List<Limit> = [
    Limit { bound: :max, measure: :sio2_mgo, value: 1.9 },
    Limit { bound: :min, measure: :ni, value: 1.75 },
  ]
  expect schedule.periods == [
    Period { name: "Q1", levels: Levels { bottom: 10.5, top: 20 }, limits },
    Period { name: "Q2, wet", levels: Levels { bottom: -5, top: 10 }, limits: [] },
  ]
}

test "every measure can have both limits" {
  (bound, measure) = (each(Bound.all), each(Measure.all))
  expect schedule_in("{fixed},{bound.name}_{measure.name}", "Q1,1,1,7").periods[0].limits
    == [Limit { bound, measure, value: 7 }]
}

test "a limit is never dropped" {
  name = each("min_nickel", "ni_min", "ni", "")
  expect refusal("{fixed},{name}", "").starts_with("1: the column \"{name}\" isn't min_ or max_")
  expect refusal("{fixed},min_ni,min_ni", "") == "1: there's more than one column named min_ni"
  expect refusal("{fixed},min_ni", "Q1,1,2") == "2: the header has 4 cells, but this line has 3"
  expect refusal("{fixed},max_fe", "Q1,1,2,185")
    == "2: max_fe is \"185\", but must be from 0 to 100, with up to 4 decimals"
  expect refusal("{fixed},min_dry_t", "Q1,1,2,-1")
    == "2: min_dry_t is \"-1\", but must be at least 0"
}

test "a period needs a name and levels" {
  expect refusal("period,from_level", "") == "1: there's no column named to_level"
  expect refusal(fixed, ",1,2") == "2: the period has no name"
  expect refusal(fixed, "Q1,1,").starts_with("2: to_level is \"\"")
}

test "with reclaiming, a period may leave out both levels, but not one" {
  expect schedule_in(fixed, "Q1,,\nQ2,-5,5\nQ3, ,\"\"", may_reclaim: true).periods
      .map(each => each.levels)
    == [none, Levels { bottom: -5, top: 5 }, none]
  expect refusal(fixed, "Q1,1,", may_reclaim: true).starts_with("2: to_level is \"\"")
  expect refusal(fixed, "Q1,,1", may_reclaim: true).starts_with("2: from_level is \"\"")
  expect refusal(fixed, ",,", may_reclaim: true) == "2: the period has no name"
}

test "two periods can't share a level" {
  expect refusal(fixed, "Q1,10,20\nQ2,50,60\nQ3,{each("20,30", "10,0", "12,13", "0,30")}")
    == "4: Q3 shares a level with Q1"
  expect refusal(fixed, "Q1,10,20\nQ2,20.0001,30") == "accepted"
}

// Runs the real main on a simulated machine. Each subject's tests are in a file of their own, and
// import these helpers.
import server/scenarios { CommandResult, run_command, start_command, write_file }

pub const block_header = "level,wet_kg,moisture,ni,fe,sio2,mgo,al2o3\n"

pub const four_blocks = """
  level,wet_kg,moisture,ni,fe,sio2,mgo,al2o3
  10,100000,40,1.2,45,8,2,9
  5,100000,20,2,12,40,24,1
  10,50001,35,0.7,48,4,1,12
  5,200000,30,1.5,18,36,20,3

  """

// Levels 120 and 115 of examples/blocks.csv.
pub const eight_blocks = """
  level,rock,wet_kg,moisture,ni,fe,sio2,mgo,al2o3
  120,LIM,1010400,38.2,0.82,47.1,5.2,1.1,11.4
  120,LIM,1032750,37.5,1.08,45.3,7.9,1.8,9.6
  120,LIM,998210,39.0,1.27,42.8,11.4,3.2,8.1
  120,LIM,1021330,36.4,1.46,35.6,19.7,6.5,6.3
  115,LIM,1040120,36.1,1.31,38.9,15.2,4.8,7.2
  115,SAP,1102480,33.8,1.58,22.4,36.5,17.9,3.1
  115,SAP,1087960,34.6,1.94,18.7,39.1,21.3,2.2
  115,SAP,1115205,32.9,2.21,16.2,40.4,23.0,1.8

  """

pub const one_period = "period,from_level,to_level\nQ1,5,5\n"

pub const plan_with_every_file = "plan b.csv p.csv --reclaim --opening o.csv --cutoffs 1"

// The machine starts with good blocks, periods and opening stock.
pub fn with_tool(scene: fn()) {
  scenarios.run(
    main,
    autostart: false,
    files: [("b.csv", four_blocks), ("p.csv", one_period), ("o.csv", four_blocks)],
    scene,
  )
}

// Saves these files first. The others stay as they are.
pub fn run_with(command: Str, files: [(Str, [u8])], input: [u8] = []) -> CommandResult {
  for (name, contents) in files { write_file(name, contents) }
  run_command(command, input)
}

pub fn refused(message: Str) -> CommandResult {
  CommandResult { exit_code: 2, stderr: "cutoff: {message}\n" }
}

test "a bad option stops the run before anything is printed" with scenarios {
  with_tool(() => {
    result = run_command("curves b.csv {each("--cutoffs 2:1:0.1", "--stockpile 101")}")
    expect result.exit_code == 2 and result.stdout == ""
  })
}

test "a reader that goes away ends the tool with 141" with scenarios {
  with_tool(() => {
    process = start_command("curves b.csv")
    process.close_output()
    expect process.wait_for_exit(1m) == 141
  })
}

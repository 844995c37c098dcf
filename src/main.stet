// The command line. README.md describes the commands and their files.
import cli
import io
import system
import ./block { Percent }
import ./candidates { Candidates }
import ./curve { Thresholds }
import ./curve_report
import ./direct
import ./figures { Makeup, Precision }
import ./inputs { with_input }
import ./loading { BadInput }
import ./pit { Pit }
import ./plan_report
import ./plans { Plans }
import ./reclaim

// Totals a nickel pit's ore at many cutoff grades, and finds the one that suits the plant.
data Options {
  cutoffs: Candidates = Candidates.usual(),  // the candidates, in % Ni, as in 0.9,1.2:2:0.05
  stockpile: Percent = 1,                    // the lowest % Ni that's worth stockpiling
  command: Command,
}

type Command =
  | curves(blocks: cli.FileOrDash, CurveOptions)  // print each level's tonnage curve, and the pit's
  // recommend a cutoff for each period
  | plan(blocks: cli.FileOrDash, periods: cli.File, PlanOptions)

data CurveOptions {
  contained: Bool,     // show the tonnes of nickel and each impurity, in place of their grades
  whole_tonnes: Bool,  // round every tonnage to a whole number, keeping each row's total
}

data PlanOptions {
  reclaim: Bool,       // let a period feed the plant from what earlier ones stockpiled
  opening: cli.File?,  // the stock that's already on hand, as a block file
} where reclaim or opening is none, "--opening needs --reclaim"

PlanOptions is cli.Cli { opening as "--opening FILE" }

Options is cli.Cli {
  cutoffs as "--cutoffs GRADES", stockpile as "--stockpile GRADE", command as "COMMAND"
}

const exit_unworkable: u8 = 1
const exit_bad_input: u8 = 2
const exit_lost_output: u8 = 3

// Curves can be long, so they're worded as they're printed. By then all the input has been checked.
type Answer = curves(Pit, Makeup, Precision) | plan(text: Text, all_work: Bool)

fn read_pit(blocks: cli.FileOrDash, thresholds: Thresholds) -> Pit {
  name: Text = if blocks.file() is some(file) { file.text() } else { "standard input" }
  with_input(name, blocks.path(), (take input) => loading.read_pit(input, thresholds))
}

fn read_opening(opening: cli.File?, thresholds: Thresholds) -> Pit? {
  file = try opening
  with_input(file.text(), file.path(), (take input) => loading.read_pit(input, thresholds))
}

fn run(options: Options) -> Answer {
  claim if succeeds {
    loading.read_pit never failed and loading.read_schedule never failed
  }

  claim if succeeds { io.File.fail_if_changed never failed }
  claim if succeeds and result is :plan(_, all_work) {
    if options.command is :plan(_, _, planning) and planning.reclaim {
      any reclaim.plan_periods(_, _, _) returned plans {
        all_work == every plan in plans { plan.verdict is :workable(_, _) }
      }
    } else {
      any direct.plan_periods(_, _) returned plans {
        all_work == every plan in plans { plan.choice is not none }
      }
    }
  }

  thresholds = Thresholds { cutoffs: options.cutoffs.cutoffs, stockpile: options.stockpile }
  match options.command {
    :curves(blocks, curves) => {
      makeup: Makeup = if curves.contained { :contained } else { :qualities }
      precision: Precision = if curves.whole_tonnes { :tonne } else { :kilogram }
      :curves(read_pit(blocks, thresholds), makeup, precision)
    }
    :plan(blocks, periods, planning) => {
      // The small files go first, so that a mistake in one is found at once.
      schedule = with_input(
        periods.text(),
        periods.path(),
        (take input) => loading.read_schedule(input, planning.reclaim),
      )
      opening = read_opening(planning.opening, thresholds)
      pit = read_pit(blocks, thresholds)
      plans = Plans.of(pit, schedule, planning.reclaim, opening)
      :plan(plan_report.text_of(plans, pit, schedule), plans.all_work())
    }
  }
}

fn main() -> u8 {
  // No table is printed until all the input has been accepted.
  claim before io.with_stdout(_) { run returned _ }
  claim never uses Stdout except [io.with_stdout, cli.read, cli.report]

  // An exit code of 0 hides no unworkable period, bad input or lost output.
  claim if result == 0 { run never returned :plan(_, false) }
  claim if result == 0 { run never failed and io.with_stdout never failed }

  options = cli.read<Options>("cutoff") catch e { return cli.report(e) }
  answer = run(options) catch e {
    return match e {
      BadInput(bad) => io.report(exit_bad_input, "cutoff: {system.unquoted_line(bad.message)}")
      else => io.report(exit_bad_input, "cutoff: {e}")
    }
  }

  io.with_stdout(add => match answer {
    :curves(pit, makeup, precision) => curve_report.write_all(pit, makeup, precision, add)
    :plan(text, _) => add(text)
  }) catch e {
    return io.report(exit_lost_output, "cutoff: the output is incomplete: {e}")
  }

  if answer is :plan(_, false) { exit_unworkable } else { 0 }
}

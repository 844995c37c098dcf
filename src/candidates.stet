// The candidate cutoffs, as the planner writes them on the command line.
import ./block { Percent }
import ./sheet { read_percent }

pub type Candidates { pub readonly cutoffs: List<Percent> }
  // They're in rising order, with no repeats.
  claim every i in 1..@cutoffs.size { @cutoffs[i - 1] < @cutoffs[i] }

pub fn Candidates.usual() -> Candidates { Candidates { cutoffs: steps(0.8, 2.4, 0.1) } }

pub Candidates is FromText {
  misfit = "must be grades or FROM:TO:STEP ranges, as in 0.9,1.2:2:0.05"

  fn read(text: Str) -> Candidates? {
    var cutoffs = List<Percent>()
    for part in text.split(',') { cutoffs.append(try read_part(part)) }
    cutoffs.sort_by_int(cutoff => cutoff.units)
    cutoffs.dedup()
    Candidates { cutoffs }
  }
}

pub Candidates is Shown {
  fn text(self) -> Text {
    @cutoffs.map(cutoff => cutoff.text().without_trailing_zeros()).join(",")
  }
}

fn read_part(part: Str) -> List<Percent>? {
  var numbers = List<Percent>()
  for number in part.split(':') { numbers.push(try read_percent(number.trim())) }
  match numbers {
    [_] => numbers
    [from, to, step] if from <= to and step > 0 => steps(from, to, step)
    else => none
  }
}

fn steps(from: Percent, to: Percent, step: Percent) -> List<Percent> {
  require from <= to, step > 0
  claim every i, cutoff in result { cutoff.units == from.units + i * step.units }

  // It ends at `to` if a step lands there, and otherwise just below it.
  claim result.last() is some(last) and last <= to and to.units < last.units + step.units

  List.filled_by((to - from).units / step.units + 1, i => from + step * i)
}

// Divides the range of nickel grades into bands, so that no cutoff falls inside one.
//
// All the blocks of a band go the same way at every cutoff. So they can be added together as
// they're read, whatever the number of cutoffs.
import ./block { Ppm }

const word_grades = 32

// Bit i is set if a band ends at the word's ith grade. `count` is of these bits and all earlier
// ones.
data Word { ends: u32 = 0, count: u32 = 0 }

// `floors` has each band's lowest grade, in rising order from 0.
pub type Bands { pub readonly floors: List<Ppm>, top: Ppm, words: List<Word> }
  claim are_rising(@floors)

pub spec fn are_rising(floors: [Ppm]) -> Bool {
  floors.size > 0 and floors[0] == 0 and every j in 0..floors.size {
    every i in 0..j { floors[i] < floors[j] }
  }
}

// Starts a band at each of `grades`, which may be in any order.
pub fn Bands.of(grades: [Ppm]) -> Bands {
  var floors: List<Ppm> = [0] + grades
  floors.sort_by_int(floor => floor)
  floors.dedup()

  top = floors[floors.size - 1]
  var words = List.filled(top / word_grades + 1, Word {})
  for floor in floors[1..] {
    end = floor - 1
    words[end / word_grades].ends |= u32(1) << (end % word_grades)
  }

  var count: u32 = 0
  for edit word in words {
    count += u32(word.ends.count_ones())
    word.count = count
  }

  Bands { floors, top, words }
}

// Returns the position of a grade's band in `floors`, which is the number of bands that end below
// it. That takes no search and no branch.
pub inline fn Bands.find(self, nickel: u64) -> Int {
  grade = Int(min(nickel, @top))
  word = @words[grade / word_grades]
  Int(word.count) - (word.ends >> (grade % word_grades)).count_ones()
}

// Divides the range of nickel grades into bands, so that no cutoff falls inside one.
//
// All the blocks of a band go the same way at every cutoff. So they can be added together as
// they're read, whatever the number of cutoffs.
part proofs/bands

import ./block { Ppm }

const word_grades = 32

// Bit i is set if a band ends at the word's ith grade. `count` is of these bits and all earlier
// ones.
data Word { ends: u32 = 0, count: u32 = 0 }

// `floors` has each band's lowest grade, in rising order from 0.
pub type Bands { pub readonly floors: List<Ppm>, top: Ppm, words: List<Word> }
  claim are_rising(@floors) and @top == @floors[@floors.size - 1]
  claim @words.size == @top / word_grades + 1 and marks_ends(@words, @floors)
  claim every at, word in @words { word.count == band_of(@floors, (at + 1) * word_grades) }

pub spec fn are_rising(floors: [Ppm]) -> Bool {
  floors.size > 0 and floors[0] == 0 and every j in 0..floors.size {
    every i in 0..j { floors[i] < floors[j] }
  }
}

// The position of the last band that starts at or below a grade.
pub spec fn band_of(floors: [Ppm], nickel: Int) -> Int {
  floors.count(floor => floor <= nickel) - 1
}

// A grade reaches a band's floor just when its own band is that one or a richer one.
pub proof fn band_has_its_grades(floors: [Ppm], nickel: Int) {
  require are_rising(floors), nickel >= 0
  claim 0 <= band_of(floors, nickel) < floors.size
  claim every band, floor in floors { (floor <= nickel) == (band <= band_of(floors, nickel)) }

  if floors.size > 1 { band_has_its_grades(floors[..floors.size - 1], nickel) }
}

// Starts a band at each of `grades`, which may be in any order.
pub fn Bands.of(grades: [Ppm]) -> Bands {
  claim every grade in grades { result.floors.has(grade) }
  claim every floor in result.floors { floor == 0 or grades.has(floor) }

  var floors: List<Ppm> = [0] + grades
  floors.sort_by_int(floor => floor)
  floors.dedup()

  top = floors[floors.size - 1]
  var words = List.filled(top / word_grades + 1, Word {})
  prove are_rising(floors)
  for done, floor in floors[1..] {
    // The words mark where each of the bands so far ends.
    invariant words.size == top / word_grades + 1 and marks_ends(words, floors[..done + 1])

    end = floor - 1
    words[end / word_grades].ends |= u32(1) << (end % word_grades)
  }

  var count: u32 = 0
  spec marked = words
  for at, edit word in words {
    invariant count == band_of(floors, at * word_grades)

    proof bits_count_bands(marked, floors, at, 0)
    count += u32(word.ends.count_ones())
    word.count = count
  }

  Bands { floors, top, words }
}

// Returns the position of a grade's band in `floors`, which is the number of bands that end below
// it. That takes no search and no branch.
pub inline fn Bands.find(self, nickel: u64) -> Int {
  claim result == band_of(@floors, nickel)

  grade = Int(min(nickel, @top))
  proof {
    bits_count_bands(@words, @floors, grade / word_grades, grade % word_grades)
  }

  word = @words[grade / word_grades]
  Int(word.count) - (word.ends >> (grade % word_grades)).count_ones()
}

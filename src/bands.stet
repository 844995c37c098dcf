// Divides the range of nickel grades into bands, so that no cutoff falls inside one.
//
// All the blocks of a band go the same way at every cutoff. So they can be added together as
// they're read, whatever the number of cutoffs.
import ./block { Ppm }

const word_grades = 32

// Bit i is set if a band starts at the word's ith grade. `earlier` counts the earlier words' bits.
data Word { starts: u32 = 0, earlier: u32 = 0 }

// `floors` has each band's lowest grade, in rising order from 0.
pub type Bands { pub readonly floors: List<Ppm>, top: Ppm, words: List<Word> }

// Starts a band at each of `grades`, which may be in any order.
pub fn Bands.of(grades: [Ppm]) -> Bands {
  var floors: List<Ppm> = [0] + grades
  floors.sort_by_int(floor => floor)
  floors.dedup()

  top = floors[floors.size - 1]
  var words = List.filled(top / word_grades + 1, Word {})
  for floor in floors[1..] {
    words[floor / word_grades].starts |= u32(1) << (floor % word_grades)
  }

  for i in 1..words.size {
    words[i].earlier = words[i - 1].earlier + u32(words[i - 1].starts.count_ones())
  }

  Bands { floors, top, words }
}

// Returns the position of a grade's band in `floors`, with no search and no branch.
pub inline fn Bands.find(self, nickel: Ppm) -> Size {
  grade = min(nickel, @top)
  word = @words[grade / word_grades]
  at_or_below = word.starts <<% (word_grades - 1 - grade % word_grades)
  word.earlier + at_or_below.count_ones()
}

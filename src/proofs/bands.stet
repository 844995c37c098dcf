// Why counting bits finds a grade's band.
part of bands

// The words mark where each of these bands ends, apart from the last.
spec fn marks_ends(words: [Word], floors: [Ppm]) -> Bool {
  every at, word in words {
    every bit in 0..word_grades {
      has_bit(word.ends, bit) == any floor in floors { floor == at * word_grades + bit + 1 }
    }
  }
}

proof fn next_grade(floors: [Ppm], grade: Int) {
  require are_rising(floors), grade >= 0
  claim band_of(floors, grade + 1)
    == band_of(floors, grade) + Int(any floor in floors { floor == grade + 1 })
}

// A word's bits, from one of them on, count the bands that end from there to the end of the word.
proof fn bits_count_bands(words: [Word], floors: [Ppm], at: Int, bit: Int) {
  require are_rising(floors),
    marks_ends(words, floors),
    0 <= at < words.size,
    0 <= bit < word_grades
  decreases word_grades - bit
  claim (words[at].ends >> bit).count_ones()
    == band_of(floors, (at + 1) * word_grades) - band_of(floors, at * word_grades + bit)

  next_grade(floors, at * word_grades + bit)
  if bit < 31 { bits_count_bands(words, floors, at, bit + 1) }
}

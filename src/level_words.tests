fn word_of(cell: Str) -> LevelWord {
  word_at("{cell},1234567", 0, excess_bits(cell.size) else panic("it fits"))
}

expect word_of("1") != word_of("01") and word_of("1") != word_of("10")

test "each spelling keeps its id as the table grows, and no other is found" {
  var words = LevelWords.new()
  for i in 0..3000 { words.add(word_of("{i}.5"), i) }
  for i in 0..3000 {
    expect words.find(word_of("{i}.5")) == i
    expect words.find(word_of("-{i}.5")) is none
  }

  expect words.find(no_word) is none
}

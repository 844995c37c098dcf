// Finds a level by how it's written, so that each spelling is parsed only once.
import ./block { Level }
import ./numeral { number_in }
import ./tally { LevelId }

// A cell of up to eight bytes, in the top of a word. No number is written as either of these two.
pub type LevelWord = u64
pub const no_word: LevelWord = u64.max_value()
const free: LevelWord = 0

pub const word_bytes = 8

// How far a word is shifted to drop what follows its cell.
pub type Excess = u16 where it < 64

// Returns none if a cell of that size doesn't make a word.
pub fn excess_bits(size: Int) -> Excess? {
  claim if result is some(excess) {
    1 <= size <= word_bytes and excess == 8 * (word_bytes - size)
  }

  if 1 <= size <= word_bytes { u16(8 * (word_bytes - size)) } else { none }
}

// The word has this cell's bytes, after zeros.
pub spec fn is_word_of(word: LevelWord, cell: [u8]) -> Bool {
  zeros = word_bytes - cell.size
  1 <= cell.size <= word_bytes and cell[0] != 0 and every k in 0..word_bytes {
    word.le_bytes()[k] == if k < zeros { 0 } else { cell[k - zeros] }
  }
}

// The cell that the word stands for is this level.
pub spec fn is_spelling_of(word: LevelWord, level: Level) -> Bool {
  word != no_word and every cell: List<u8> {
    if is_word_of(word, cell) { number_in(cell) == level }
  }
}

pub inline fn word_at(text: [u8], start: Size, excess: Excess) -> LevelWord {
  require start + word_bytes <= text.size
  claim if excess % 8 == 0 and text[start] != 0 {
    is_word_of(result, text[start..start + word_bytes - excess / 8])
  }

  spec loaded = text.load_le64(start)
  prove every k in 0..word_bytes { loaded.le_bytes()[k] == text[start + k] }
  text.load_le64(start) <<% excess
}

type Slot { word: LevelWord = free, id: LevelId = 0 }
type Shift = Int where 0 < it < 64

// A hash table, whose size is 2 to the power of 64 less `shift`. It's never over a quarter full.
pub type LevelWords { slots: List<Slot>, shift: Shift, count: Size = 0 }

pub spec fn LevelWords.has(self, word: LevelWord, id: LevelId) -> Bool {
  word != free and any slot in @slots { slot.word == word and slot.id == id }
}

// Everything in this table was in the earlier one, apart from `word` with `id`.
pub spec fn LevelWords.only_adds(self, earlier: LevelWords, word: LevelWord, id: LevelId) -> Bool {
  every other: LevelWord {
    every other_id: LevelId {
      if @has(other, other_id) {
        earlier.has(other, other_id) or (other == word and other_id == id)
      }
    }
  }
}

pub fn LevelWords.new() -> LevelWords {
  claim every word: LevelWord {
    every id: LevelId { not result.has(word, id) }
  }

  with_shift(64 - 10)
}

fn with_shift(shift: Shift) -> LevelWords {
  LevelWords { slots: List.filled(1 << (64 - shift), Slot {}), shift }
}

inline fn LevelWords.first_slot(self, word: LevelWord) -> Int {
  Int((word *% 0x9e37_79b9_7f4a_7c15) >> @shift)
}

pub inline fn LevelWords.find(self, word: LevelWord) -> LevelId? {
  require word != free
  claim if result is some(id) { @has(word, id) }

  var at = @first_slot(word)
  while @slots[at].word != word {
    if @slots[at].word == free { return none }
    at = (at + 1) & (@slots.size - 1)
  }

  @slots[at].id
}

pub fn LevelWords.add(edit self, word: LevelWord, id: LevelId) {
  require word != free, word != no_word
  claim @only_adds(old self, word, id)

  if @find(word) is not none { return }
  if @count == @slots.size / 4 {
    smaller = replace(edit self, with_shift(@shift - 1))
    for slot in smaller.slots {
      if slot.word != free { @insert(slot) }
    }
  }

  @insert(Slot { word, id })
}

fn LevelWords.insert(edit self, slot: Slot) {
  claim @only_adds(old self, slot.word, slot.id)

  var at = @first_slot(slot.word)
  while @slots[at].word != free { at = (at + 1) & (@slots.size - 1) }
  @slots[at] = slot
  @count += 1
}

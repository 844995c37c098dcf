// What the claims mean by having read some lines of the block file.
part proofs/reading

import ./general_reader { read_line }
import ./ground { Entry }
import ./layout { Layout }
import ./line_rules { line_limit }
import ./line_starts { is_line }
import ./plain_line { spells, without_ending }

// The lines that have an ending, without it.
pub spec fn whole_lines(text: [u8]) -> List<List<u8>> {
  decreases text.size

  end = text.find_or_end('\n') + 1
  if end > text.size { [] } else { [without_ending(text, 0, end)] + whole_lines(text[end..]) }
}

// `now` is `earlier` with an entry for each line that isn't blank, in order, and with nothing else.
pub spec fn has_read(earlier: [Entry], now: [Entry], lines: [List<u8>], layout: Layout) -> Bool {
  decreases lines.size

  line = lines.last() else return now == earlier
  others = lines[..lines.size - 1]
  (is_blank(line, layout) and has_read(earlier, now, others, layout))
    or (now.last() is some(entry)
      and is_read_as(line, layout, entry)
      and has_read(earlier, now[..now.size - 1], others, layout))
}

// The entry is what the general reader returns, or else just what a plain line spells.
spec fn is_read_as(line: [u8], layout: Layout, entry: Entry) -> Bool {
  line.size <= line_limit
    and (spells(line, layout, entry)
      or (read_line(line, layout) returns some(found) and found == entry))
}

spec fn is_blank(line: [u8], layout: Layout) -> Bool {
  line.size <= line_limit and read_line(line, layout) returns none
}

// The general reader refuses the line at `at`, and all before it have been read.
pub spec fn has_stopped(
  earlier: [Entry],
  now: [Entry],
  lines: [List<u8>],
  at: Int,
  layout: Layout,
) -> Bool {
  0 <= at < lines.size
    and has_read(earlier, now, lines[..at], layout)
    and is_refused(lines[at], layout)
}

pub spec fn is_refused(line: [u8], layout: Layout) -> Bool {
  line.size <= Size.max_items() and read_line(line, layout) fails _
}

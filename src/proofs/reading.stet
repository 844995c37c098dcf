// Why reading one part of a text after another reads the lines of both.
part of reading

pub spec fn is_line_start(text: [u8], at: Int) -> Bool {
  at == 0 or (0 < at <= text.size and text[at - 1] == '\n')
}

pub proof fn lines_join(first: [u8], second: [u8]) {
  require is_line_start(first, first.size)
  decreases first.size
  claim whole_lines(first + second) == whole_lines(first) + whole_lines(second)

  if first.size > 0 {
    end = first.find_or_end('\n') + 1
    lines_join(first[end..], second)
  }
}

pub proof fn a_prefix_has_the_first_lines(first: [u8], second: [u8]) {
  decreases first.size
  claim whole_lines(first).is_prefix_of(whole_lines(first + second))

  end = first.find_or_end('\n') + 1
  if end <= first.size { a_prefix_has_the_first_lines(first[end..], second) }
}

pub proof fn one_more_line(text: [u8], start: Int, end: Int) {
  require is_line_start(text, start), is_line(text, start, end)
  claim whole_lines(text[..end]) == whole_lines(text[..start]) + [without_ending(text, start, end)]
  claim whole_lines(text[..end]).is_prefix_of(whole_lines(text))

  line = text[start..end]
  lines_join(text[..start], line)
  a_prefix_has_the_first_lines(text[..end], text[end..])
}

pub proof fn readings_join(
  first: [Entry],
  second: [Entry],
  third: [Entry],
  lines: [List<u8>],
  more: [List<u8>],
  layout: Layout,
) {
  require has_read(first, second, lines, layout)
  decreases more.size

  about has_read(first, second, lines, layout), has_read(second, third, more, layout)
  claim if has_read(second, third, more, layout) { has_read(first, third, lines + more, layout) }

  if more.size > 0 {
    others = more[..more.size - 1]
    readings_join(first, second, third, lines, others, layout)
    if third.size > 0 {
      readings_join(first, second, third[..third.size - 1], lines, others, layout)
    }
  }
}

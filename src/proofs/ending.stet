// A dump's last lines, in the words that the claims use.
part of ending

// Where the last line starts: after the last LF that isn't the dump's final byte.
spec fn line_start(dump: [u8]) -> Int {
  opaque

  claim 0 <= result <= max(dump.size - 1, 0) and (result == 0 or dump[result - 1] == '\n')
  claim every i in result..dump.size - 1 { dump[i] != '\n' }

  if dump.is_empty() { 0 } else { (dump[..dump.size - 1].find_last('\n') else -1) + 1 }
}

spec fn last_line_of(dump: [u8]) -> [u8] {
  dump[line_start(dump)..dump.size - Int(dump.last() == '\n')]
}

spec fn is_in_last_lines(dump: [u8], words: [u8], count: Int) -> Bool {
  decreases count

  start = line_start(dump)
  count > 0 and (dump[start..].contains(words) or is_in_last_lines(dump[..start], words, count - 1))
}

// `held` is the dump's last line, or as much of its end as fits.
spec fn is_end_of_last_line(held: [u8], dump: [u8], max_held: Int) -> Bool {
  0 <= max_held and held == dump[max(line_start(dump), dump.size - max_held)..]
}

// So many lines follow the latest one that has the words, if it's one of the last few.
spec fn is_count_since(lines: Int, dump: [u8], words: [u8]) -> Bool {
  every count in 0..=last_lines { is_in_last_lines(dump, words, count) == (lines < count) }
}

// What `count_lines_since` has left to do, once it has passed some lines.
spec fn count_back(words: [u8], text: [u8], at_first_line: Int, passed: Int) -> Int {
  decreases last_lines - passed
  claim if at_first_line >= 0 and passed <= last_lines { passed <= result <= last_lines }

  start = line_start(text)
  if passed >= last_lines { return last_lines }
  if text[start..].contains(words) { return passed }
  if start == 0 { return min(at_first_line + passed, last_lines) }
  count_back(words, text[..start], at_first_line, passed + 1)
}

// Words that cross from a line into what's added to it start in the part that's held.
proof fn contains_across(line: [u8], from: Int, more: [u8], words: [u8]) {
  require 0 <= from <= line.size, from == 0 or from + words.size <= line.size
  claim (line + more).contains(words)
    == (line.contains(words) or (line[from..] + more).contains(words))

  prove every at in 0..line.size + more.size + 1 {
    if appears_at(line[from..] + more, words, at) { appears_at(line + more, words, from + at) }
  }

  prove every at in 0..line.size + more.size + 1 {
    if appears_at(line + more, words, at) {
      if at < from {
        appears_at(line, words, at)
      } else {
        appears_at(line[from..] + more, words, at - from)
      }
    }
  }
}

proof fn count_back_is_right(
  dump: [u8],
  held: [u8],
  piece: [u8],
  words: [u8],
  max_held: Int,
  before: Int,
  passed: Int,
  count: Int,
) {
  require max_held > words.size, is_end_of_last_line(held, dump, max_held)
  require before >= 0, is_count_since(before, dump, words)
  require 0 <= passed <= count <= last_lines
  decreases count - passed
  claim is_in_last_lines(dump + piece, words, count - passed)
    == (count_back(words, held + piece, before, passed) < count)

  spec start = line_start(held + piece)
  if passed < count {
    if start == 0 {
      spec line = dump[line_start(dump)..]
      contains_across(line, line.size - held.size, piece, words)
    } else {
      spec earlier = piece[..start - held.size]
      count_back_is_right(dump, held, earlier, words, max_held, before, passed + 1, count)
    }
  }
}

proof fn count_goes_on(
  dump: [u8],
  held: [u8],
  piece: [u8],
  words: [u8],
  max_held: Int,
  before: Int,
) {
  require max_held > words.size, is_end_of_last_line(held, dump, max_held)
  require before >= 0, is_count_since(before, dump, words)

  spec lines = count_back(words, held + piece, before, 0)
  claim is_count_since(lines, dump + piece, words)

  prove every count in 0..=last_lines {
    is_in_last_lines(dump + piece, words, count) == (lines < count)
  } by {
    count_back_is_right(dump, held, piece, words, max_held, before, 0, count)
  }
}

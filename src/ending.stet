// Tells whether a dump ends with its tool's sign-off, as the dump goes by a piece at a time.
//
// A line ends at LF, empty lines count, and any bytes after the last LF are one more line.
part proofs/ending

pub type SignOff = List<u8> where not it.is_empty() and not it.has('\n')

// The sign-off has to be in one of this many last lines.
const last_lines = 10
type LineCount = Int where 0 <= it <= last_lines

// A refusal may end up in mail or in a log, so it shows little of the dump.
const max_shown_bytes = 200
type ShownSize = Int where 0 <= it <= max_shown_bytes

pub spec fn is_complete(dump: [u8], sign_off: [u8]) -> Bool {
  opaque

  is_in_last_lines(dump, sign_off, 10)
}

// `last_line` has no LF. If `is_cut`, it's only the end of that line.
pub data Incomplete { last_line: List<u8>, is_cut: Bool }

pub fn Incomplete.message(self) -> Text {
  var message = "the dump is incomplete, and ends with: ", at = 0
  if @is_cut { message.add("...") }
  while at < @last_line.size {
    if @last_line.decode_char(at) is some((char, size)) and is_printable(char) {
      message.push_char(char)
      at += size
    } else {
      message.add("\\x{@last_line[at].hex(2)}")
      at += 1
    }
  }

  message
}

fn is_printable(char: Char) -> Bool { char == '\t' or not char.is_unsafe_to_print() }

pub type Ending {
  pub readonly sign_off: SignOff,
  max_shown: ShownSize,  // One line can be the whole dump, so only its end is held.
  line: List<u8> = [],  // The end of the last line so far, with its LF if it has one.
  lines_since: LineCount = last_lines,  // How many follow the latest one that has the sign-off.
  pub readonly dump: ProofOnly<List<u8>> = proof_only([]),  // All that has been added.
}
  claim is_end_of_last_line(@line, @dump, @max_shown + @sign_off.size + 1)
  claim is_count_since(@lines_since, @dump, @sign_off)

pub fn Ending.new(take sign_off: SignOff, max_shown: ShownSize = max_shown_bytes) -> Ending {
  claim result.dump.is_empty() and result.sign_off == sign_off

  Ending { sign_off, max_shown }
}

pub fn Ending.add(edit self, piece: [u8]) {
  claim @dump == old @dump + piece and @sign_off == old @sign_off
  claim terminates

  // This is enough for a sign-off that the next piece finishes, and to tell that a line was cut.
  max_held = @max_shown + @sign_off.size + 1
  proof count_goes_on(@dump, @line, piece, @sign_off, max_held, @lines_since)

  @line.extend(piece)
  @lines_since = count_lines_since(@sign_off, @line, @lines_since)
  @line.remove_range(0, max(last_line_start(@line), @line.size - max_held))
  @dump = proof_only(@dump + piece)
}

// Fails unless all that was added is a complete dump.
pub fn Ending.check(self) fails Incomplete {
  claim succeeds == is_complete(@dump, @sign_off)

  // A refusal gives away only a little of the dump, which is the end of its last line.
  claim if fails Incomplete(refusal) {
    refusal.last_line.size <= 200
      and refusal.last_line == last_line_of(@dump).last_items(@max_shown)
      and refusal.is_cut == (refusal.last_line.size < last_line_of(@dump).size)
  }

  if @lines_since < last_lines { return }
  line = @line.strip_suffix("\n") else @line
  fail Incomplete { last_line: line.last_items(@max_shown), is_cut: line.size > @max_shown }
}

// `at_first_line` is what the count was when `text`'s first line was the last.
fn count_lines_since(sign_off: [u8], text: [u8], at_first_line: LineCount) -> LineCount {
  claim result == count_back(sign_off, text, at_first_line, 0)

  var end = text.size
  for passed in 0..last_lines {
    invariant count_back(sign_off, text, at_first_line, 0)
      == count_back(sign_off, text[..end], at_first_line, passed)

    start = last_line_start(text[..end])
    if text[start..end].contains(sign_off) { return passed }
    if start == 0 { return min(at_first_line + passed, last_lines) }
    end = start
  }

  last_lines
}

// A final LF ends the last line, and doesn't start another.
fn last_line_start(text: [u8]) -> Size {
  claim result == line_start(text)

  if not text.is_empty() and text[..text.size - 1].find_last('\n') is some(at) { at + 1 } else { 0 }
}

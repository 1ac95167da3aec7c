// Follows a stretch from line to line, and notes its layout. This reads the text as it's written,
// since both a line break and what follows a line may be escaped.
import ../description { Alphabet, Layout, LineRun }
import ../escape { Span, Unescaped }
import ../matcher
import ../stretch { Found }
import ./kinds { base64_digits, base64_url_digits, ends_in_identifier, hex_digits }
import ./runs { after_escape, end_of_code, min_run, start_of_run }

// As they are, escaped as in SQL or JSON, escaped twice as in JSON inside SQL, and as in a URL.
const line_breaks = [
  "\n",
  "\r\n",
  `\n`,
  `\r\n`,
  `\\n`,
  `\\r\\n`,
  "%0A",
  "%0a",
  "%0D%0A",
  "%0d%0a",
  "%0D%0a",
  "%0d%0A",
]

const max_indent = 32
pub const max_line_break = "%0D%0A".size + max_indent

// Some encoders add a whole group of padding. Any more is left as text.
const max_padding = 4

// Follows the digits over as many lines as they take.
pub inline fn stretch_at(text: [u8], start: Size, alphabet: Alphabet, digits: AsciiSet) -> Found {
  proved require start <= text.size <= matcher.max_input
  claim result.start == start and text.skip(start, digits) <= result.end <= text.size
  claim start + result.layout.digits + result.layout.padding <= result.end

  var span = Span.at(start).over(text, digits, text.size)
  var width = span.width, lines = List<LineRun>()
  line_break = line_break_at(text, span.end)
  while width > 0 and not line_break.is_empty() and text[span.end..].starts_with(line_break) {
    invariant every run in lines { run.count <= span.end }
    invariant span.start == start and span.lies_in(text) and text.skip(start, digits) <= span.end
    decreases text.size - span.end

    line_start = span.end + line_break.size
    longer = Span { ..span, end: line_start }.over(text, digits, text.size)
    if longer.width == span.width { break }
    added = Span { ..longer, start: line_start, width: longer.width - span.width }
    if not is_next_line(alphabet, width, line_break, whole_line(text, added, digits)) { break }
    add_line(edit lines, width)
    (span, width) = (longer, added.width)
  }

  padded = if alphabet is :hex { span } else { span.over(text, "=", max_padding) }
  padding = u8(padded.width - span.width)
  var layout = Layout { alphabet, digits: span.width, padding, lines, spellings: padded.spellings }
  if not layout.lines.is_empty() { layout.line_break = line_break }
  Found { start, end: padded.end, layout }
}

// If lines keep their groups whole, it does no harm to start on a later one.
pub inline fn needs_first_line(layout: Layout) -> Bool {
  layout.lines.first() is some(run) and run.is_regular() and run.splits_groups()
}

// A value's first lines may not look wrapped by themselves, as when they're all decimal. Starting
// after them would shift its groups, so this goes back over those that are as wide as the rest.
pub fn with_missed_lines(text: [u8], from: Size, take found: Found) -> Found {
  proved require found.lies_in(from, text.size) and text.size <= matcher.max_input
  proved require needs_first_line(found.layout)
  claim result.lies_in(from, text.size)

  digits = match found.layout.alphabet {
    :hex => hex_digits
    :base64 => base64_digits
    :base64_url => base64_url_digits
    :uuid | :ulid => return found
  }

  var start = found.start
  while text[from..start].strip_suffix(found.layout.line_break) is some(before) {
    decreases start

    run_start = from + start_of_run(before, before.size)
    line_start = end_of_code(text, run_start) else after_escape(text, run_start)
    line = escape.skip(text, line_start, digits, text.size)
    if line.end != from + before.size or line.width != found.layout.lines[0].width { break }
    start = line_start
  }

  if start == found.start { return found }
  longer = stretch_at(text, start, found.layout.alphabet, digits)
  if longer.end == found.end { longer } else { found }
}

// Returns the line break and the spaces after it, or nothing if there's no line break here.
pub fn line_break_at(text: [u8], at: Size) -> [u8] {
  rest = text[at..]
  if rest.first() is not some('\n' | '\r' | '\\' | '%') { return rest[..0] }
  found = line_breaks.first_where(each => rest.starts_with(each)) else return rest[..0]
  rest[..rest.first_items(found.size + max_indent).skip(found.size, " ")]
}

// In a line's `width`, an escape counts as one. `rest` is all of the text after it.
data Line { written: [u8], width: Size, rest: [u8] }

inline fn Line.unescaped(self) -> Unescaped {
  Unescaped(@written, is_plain: @width == @written.size)
}

// A line is judged whole, even if a second spelling ends the part that the stretch has `taken`.
inline fn whole_line(text: [u8], taken: Span, digits: AsciiSet) -> Line {
  var end = taken.end, width = taken.width
  if not taken.spellings.are_plain() or escape.starting(text[end..]) is not none {
    more = escape.skip(text, end, digits, text.size)
    (end, width) = (more.end, width + more.width)
  }

  Line { written: text[taken.start..end], width, rest: text[end..] }
}

// Tells a value's next line from the first field of the next row, by what follows its digits.
inline fn is_next_line(alphabet: Alphabet, last_width: Size, line_break: [u8], line: Line) -> Bool {
  // Two short lines in a row are more likely a list of words.
  if max(last_width, line.width) < min_run { return false }
  if alphabet is not :hex and ends_in_identifier(line.unescaped().characters()) { return false }
  match escape.first_character(line.rest) {
    none | some('\n' | '\r' | '\\' | '=' | '"' | '\'' | '<') => true

    // An escaped line break can't have ended a row, so these end the value's own field.
    some('\t' | ',') => line_break.first() is some('\\' | '%')
    some('&') => line_break.starts_with("%")
    some('%') => line_break.starts_with("%") or not line_break_at(line.rest, 0).is_empty()
    else => false
  }
}

inline fn add_line(edit lines: List<LineRun>, width: Size) {
  if edit lines.last() is some(run) and run.width == width {
    run.count += 1
  } else {
    lines.push(LineRun { width, count: 1 })
  }
}

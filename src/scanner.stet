// Finds the stretches of a text that look like wrapped bytes.
//
// All of this is guesswork. A wrong guess can cost space, but never correctness, since
// `stretch.decode` checks each one.
//
// An escape such as %2F counts as the one character that it stands for. So runs and lines are
// unescaped before they're judged, and the rules that judge them don't know of escapes.
import ./description { Alphabet, Layout, LineRun }
import ./escape { Span, Unescaped }
import ./identifier
import ./matcher

// Every stretch starts in a run of at least this many of the characters below.
const min_run = 16

inline fn is_run_character(c: u8) -> Bool {
  ((c | 0x20) -% 'a' < 26) | (c -% '/' < 11) | (c == '+') | (c == '-') | (c == '_')
}

inline fn is_escape_punctuation(c: u8) -> Bool { c is '\\' | '%' | '&' | '#' | ';' }

pub const run_characters = ascii_set_where(c => is_run_character(c))
const run_or_escape_bytes = ascii_set_where(c => is_run_character(c) or is_escape_punctuation(c))
const hex_digits = ascii_set("0123456789abcdefABCDEF")
const decimal_digits = ascii_set("0123456789")
const base64_digits = ascii_set_where(c => c.is_letter() or c.is_digit() or c is '+' | '/')
const base64_url_digits = ascii_set_where(c => c.is_letter() or c.is_digit() or c is '-' | '_')
const ulid_digits = ascii_set_where(c => identifier.ulid_digits.bytes.has(c.lower_ascii()))

// These divide a run into words, as in a path or in user_5f3a….
const separators = ascii_set("/-_")
const word_characters = ascii_set_where(c => not separators.has(c))

// How Postgres and SQLite begin a blob. MySQL's 0x is different, in being a part of the run.
const hex_marks = [`\x`, "X'", "x'"]

// A run is judged by this much of its start.
pub const head_size = 256

// If nothing is found there, the next head starts this far back. That takes in an identifier which
// the last one cut short, and is a whole number of base64's groups.
const head_overlap = 36

// Shorter runs of decimal digits are taken for numbers.
const min_hex_without_letters = 32

// Base64 hardly ever has this many hex digits in a row.
const object_id_size = 24

// Some encoders add a whole group of padding. Any more is left as text.
const max_padding = 4

// As they are, escaped as in SQL or JSON, escaped twice as in JSON inside SQL, and as in a URL.
const line_breaks = [
  "\n",
  "\r\n",
  `\n`,
  `\r\n`,
  `\\n`,
  `\\r\\n`,
  "%0A",
  "%0a",
  "%0D%0A",
  "%0d%0a",
  "%0D%0a",
  "%0d%0A",
]

const max_indent = 32
const max_line_break = "%0D%0A".size + max_indent

pub data Found { start: Size, end: Size, layout: Layout }

spec fn Found.lies_in(self, from: Int, to: Int) -> Bool { from <= @start < @end <= to }

// Returns the first stretch that starts at `from` or later.
pub simd fn next(text: [u8], from: Size) -> Found? {
  require from <= text.size <= matcher.max_input

  claim never panics
  claim terminates
  claim if result is some(found) { found.lies_in(from, text.size) }

  var at = from
  loop {
    decreases text.size - at

    head = try find_run(text, at)
    unescaped = Unescaped(text[head.start..head.end], is_plain: head.spellings.are_plain())
    if take stretch_in_run(text, head, unescaped.characters()) is some(stretch) {
      return if splits_groups(stretch.layout) {
        with_missed_lines(text, from, stretch)
      } else {
        stretch
      }
    }

    at = end_of_code(text, head.start) else next_head(text, head)
  }
}

// Says whether the run at `start` may be a stretch's later line, or in the break before one. This
// is much quicker than going back to find that stretch.
pub fn may_be_in_lines(text: [u8], start: Size) -> Bool {
  proved require start <= text.size <= matcher.max_input

  for end in max(start - max_line_break, min_run)..=start {
    line_break = line_break_at(text, end)
    if line_break.is_empty() or end + line_break.size < start { continue }
    next_line = escape.skip(text, end + line_break.size, run_characters, head_size)
    return has_only(text[end - min_run..end], run_or_escape_bytes)
      and next(text[..next_line.end], start_of_run(text[..end], end))?.end != end
  }

  false
}

// Returns the stretch that has bytes on both sides of `at`.
pub simd fn stretch_across(text: [u8], at: Size) -> Found? {
  proved require at <= text.size <= matcher.max_input
  claim if result is some(found) { found.start < at < found.end <= text.size }

  var from = at
  while from >= 64 and text[from - 64..from].count(c => can_be_in_stretch(c)) == 64 { from -= 64 }
  while from > 0 and can_be_in_stretch(text[from - 1]) { from -= 1 }
  loop {
    decreases text.size - from

    found = try next(text, from)
    if found.start >= at { return none }
    if found.end > at { return found }
    from = found.end
  }
}

// Padding is left out, since no digit follows it.
inline fn can_be_in_stretch(c: u8) -> Bool {
  is_run_character(c) | is_escape_punctuation(c) | (c == '\n') | (c == '\r') | (c == ' ')
}

inline fn splits_groups(layout: Layout) -> Bool {
  layout.lines.first() is some(run) and run.count > 1 and run.width % 4 != 0
}

// A value's first lines may not look wrapped by themselves, as when they're all decimal. Starting
// after them would shift its groups, so this goes back over those that are as wide as the rest.
fn with_missed_lines(text: [u8], from: Size, take found: Found) -> Found {
  proved require found.lies_in(from, text.size) and text.size <= matcher.max_input
  proved require splits_groups(found.layout)
  claim result.lies_in(from, text.size)

  digits = match found.layout.alphabet {
    :hex => hex_digits
    :base64 => base64_digits
    :base64_url => base64_url_digits
    :uuid | :ulid => return found
  }

  var start = found.start
  while text[from..start].strip_suffix(found.layout.line_break) is some(before) {
    decreases start

    run_start = from + start_of_run(before, before.size)
    line_start = end_of_code(text, run_start) else after_escape(text, run_start)
    line = escape.skip(text, line_start, digits, text.size)
    if line.end != from + before.size or line.width != found.layout.lines[0].width { break }
    start = line_start
  }

  if start == found.start { return found }
  longer = stretch_at(text, start, found.layout.alphabet, digits)
  if longer.end == found.end { longer } else { found }
}

inline fn next_head(text: [u8], head: Span) -> Size {
  if head.width < head_size { head.end } else { place_in(text, head, head_size - head_overlap) }
}

// `characters` are those of the run's head, without their escapes.
fn stretch_in_run(text: [u8], head: Span, characters: [u8]) -> Found? {
  proved require head.lies_in(text) and text.size <= matcher.max_input
  proved require if head.spellings.are_plain() {
    characters == text[head.start..head.end]
  } else {
    characters == escape.characters_of(text[head.start..head.end])
  }

  claim if result is some(found) { found.lies_in(head.start, text.size) }

  uuid = uuid_in_run(characters)
  id = ulid_in_run(characters[..uuid?.start else characters.size]) else uuid
  if hex_in_run(characters[..id?.start else characters.size], text[..head.start]) is some(index) {
    return stretch_at(text, place_in(text, head, index), :hex, hex_digits)
  }

  found = take id else return base64_in_run(text, head, characters)
  start = place_in(text, head, found.start)
  Found { start, end: start + found.end - found.start, layout: found.layout }
}

// Returns where one of a head's characters starts in the text.
inline fn place_in(text: [u8], head: Span, index: Size) -> Size {
  if head.spellings.are_plain() { return head.start + index }
  head.start + escape.place_of(text[head.start..head.end], index)
}

// The letter of an escape such as \n isn't part of the run that follows it.
fn after_escape(text: [u8], start: Size) -> Size {
  is_escape = start > 0 and text[start - 1..] is ['\\', 'n' | 'r' | 't' | 'x', ..]
  start + Int(is_escape)
}

// If a run starts inside a %XX or a \uXXXX, returns where that ends. Base64 can't start until then,
// but a hash may, as in LIKE '%9e107d…'.
pub inline fn end_of_code(text: [u8], start: Size) -> Size? {
  if start == 0 { return none }
  (digits, end) = match text[start - 1..] {
    ['%', ..] => (start, start + 2)
    ['\\', 'u', ..] => (start + 1, start + 5)
    else => return none
  }

  if end <= text.size and has_only(text[digits..end], hex_digits) { end } else { none }
}

// Returns the head of the first run that's long enough. A second spelling ends a run too, and the
// end of a line break such as %0A is no part of one.
inline fn find_run(text: [u8], from: Size) -> Span? {
  proved require from <= text.size
  claim if result is some(head) { from <= head.start and head.width > 0 and head.lies_in(text) }

  var at = from
  loop {
    decreases text.size - at

    clue = try find_clue(text, at)
    start = at + start_of_run(text[at..], clue - at)
    if start > 0 and text[start - 1..] is ['%', '0', 'A' | 'a', ..] {
      at = start + 2
      continue
    }

    head = Span.at(after_escape(text, start)).over(text, run_characters, head_size)
    if head.start - start + head.width >= min_run { return head }
    at = max(head.end, at + 1)
  }
}

// Goes back from `end`, which may be inside an escape. If that's an =, the run starts after it.
pub inline fn start_of_run(text: [u8], end: Size) -> Size {
  proved require end <= text.size
  claim result <= text.size

  var start = end
  loop {
    decreases start

    while start >= 32 and run_characters_at(text, start - 32) == u32.max_value() { start -= 32 }
    while start > 0 and is_run_character(text[start - 1]) { start -= 1 }
    if start == 0 or not is_escape_punctuation(text[start - 1]) { return start }
    placed = escape.around(text, start - 1) else return start
    if not is_run_character(placed.character) { return placed.end }
    start = placed.start
  }
}

// Finds `min_run` run characters in a row, or what may be a part of an escaped + or /. It looks at
// 64 bytes at a time, with a bit for each.
inline fn find_clue(text: [u8], from: Size) -> Size? {
  claim if result is some(clue) { from <= clue < text.size }

  var at = from
  while at + 65 <= text.size {
    var clues = u64(run_characters_at(text, at)) | (u64(run_characters_at(text, at + 32)) << 32)
    for doubling in [1, 2, 4, min_run / 2] { clues &= clues >> doubling }
    clues |= u64(escape_clues_at(text, at)) | (u64(escape_clues_at(text, at + 32)) << 32)
    if clues != 0 { return at + clues.trailing_zeros() }
    at += 64 - min_run + 1
  }

  start = try find_run_of(text, at, run_or_escape_bytes)
  plain_run = find_run_of(text, start, run_characters)
  for clue in start..(plain_run else (text.size - 1)) {
    if is_escape_clue(text[clue], text[clue + 1]) { return clue }
  }

  plain_run
}

inline fn escape_clues_at(text: [u8], at: Size) -> u32 {
  require at + 33 <= text.size

  var found: u32 = 0
  for k in 0..32 {
    found |= if is_escape_clue(text[at + k], text[at + k + 1]) { u32(1) << k } else { 0 }
  }

  found
}

// Every escaped + or / has \/, #4, or 2B or 2F in either case. Setting two bits makes those all f.
inline fn is_escape_clue(a: u8, b: u8) -> Bool {
  ((a == '\\') & (b == '/')) | ((a == '#') & (b == '4')) | ((a == '2') & ((b | 0x24) == 'f'))
}

inline fn run_characters_at(text: [u8], at: Size) -> u32 {
  require at + 32 <= text.size

  claim every k in 0..32 { has_bit32(result, k) == is_run_character(text[at + k]) }

  var found: u32 = 0
  for k in 0..32 {
    found |= if is_run_character(text[at + k]) { u32(1) << k } else { 0 }
  }

  found
}

// Tests each possible run from its far end, so that one miss rules out many starts.
inline fn find_run_of(text: [u8], from: Size, set: AsciiSet) -> Size? {
  var start = from
  while start + min_run <= text.size {
    miss = text[start..start + min_run].find_last_where(c => not set.has(c)) else return start
    start += miss + 1
  }

  none
}

fn uuid_in_run(text: [u8]) -> Found? {
  claim if result is some(found) { found.lies_in(0, text.size) }

  for start in 0..=text.size - identifier.uuid_size {
    end = start + identifier.uuid_size
    if text[start + 8] == '-' and is_uuid(text[start..end]) {
      return Found { start, end, layout: Layout { alphabet: :uuid, digits: identifier.uuid_size } }
    }
  }

  none
}

fn is_uuid(text: [u8]) -> Bool {
  require text.size == identifier.uuid_size

  [8, 13, 18, 23].all(at => text[at] == '-') and text.count(c => hex_digits.has(c)) == 32
}

// A ULID has no dashes to know it by, so it has to be a whole word.
inline fn ulid_in_run(text: [u8]) -> Found? {
  claim if result is some(found) { found.lies_in(0, text.size) }

  last_start = text.size - identifier.ulid_size
  var start = 0
  while start <= last_start {
    end = start + identifier.ulid_size
    if is_word(text, start, end) and looks_like_ulid(text[start..end]) {
      return Found { start, end, layout: Layout { alphabet: :ulid, digits: identifier.ulid_size } }
    }

    start = text[..last_start].skip(start, word_characters) + 1
  }

  none
}

fn looks_like_ulid(word: [u8]) -> Bool {
  require word.size == identifier.ulid_size

  word[0] is '0'..='7'
    and has_only(word, ulid_digits)
    and not has_only(word, hex_digits)
    and word.any(c => c is 'a'..='z') != word.any(c => c is 'A'..='Z')
    and not is_mostly_zeros(word)
}

inline fn has_only(word: [u8], digits: AsciiSet) -> Bool { word.skip(0, digits) == word.size }

// Returns where hex starts. It may be only part of its run, as in 0x5f3a…, user_5f3a… or a path.
fn hex_in_run(head: [u8], before_run: [u8]) -> Size? {
  claim if result is some(start) { start < head.size and hex_digits.has(head[start]) }

  var end = 0
  while find_run_of(head, end, hex_digits) is some(start) {
    end = head.skip(start, hex_digits)
    if looks_like_hex(head, before_run, start, end) { return start }
  }

  none
}

// Judges the hex digits from `start` to `end`.
fn looks_like_hex(head: [u8], before_run: [u8], start: Size, end: Size) -> Bool {
  require start + min_run <= end <= head.size

  digits = head[start..end]
  if digits.size < min_hex_without_letters and has_only(digits, decimal_digits) { return false }

  // A long run of base64 may hold a few hex digits by chance.
  is_whole_word = is_word(head, start, end)
  if head.size == head_size and end < head.size and not is_whole_word { return false }

  // With many As, it takes more to tell it from base64.
  if digits[..min_run].count(c => c == 'A') < 6 { return true }
  has_hex_mark(before_run, head[..start]) or (is_whole_word and not is_mostly_zeros(digits))
}

fn has_hex_mark(before_run: [u8], prefix: [u8]) -> Bool {
  prefix == "0x".bytes or (prefix.is_empty() and hex_marks.any(mark => before_run.ends_with(mark)))
}

fn is_word(run: [u8], start: Size, end: Size) -> Bool {
  (start == 0 or separators.has(run[start - 1])) and (end == run.size or separators.has(run[end]))
}

// Base64 spells zeros as AAAA, which would pass for hex.
fn is_mostly_zeros(digits: [u8]) -> Bool { 2 * digits.count(c => c == 'A') > digits.size }

fn base64_in_run(text: [u8], head: Span, characters: [u8]) -> Found? {
  proved require head.lies_in(text) and text.size <= matcher.max_input
  claim if result is some(found) { found.lies_in(head.start, text.size) }

  if end_of_code(text, head.start) is not none { return none }
  if not (looks_like_base64(characters) or escape.skip(text, head.end, "=", 2).width == 2) {
    return none
  }

  var longest = stretch_at(text, head.start, :base64, base64_digits)
  if longest.layout.padding == 0 {
    url_safe = stretch_at(text, head.start, :base64_url, base64_url_digits)
    if url_safe.end > longest.end { longest = url_safe }
  }

  layout = longest.layout
  if layout.digits + layout.padding >= min_run { longest } else { none }
}

// Any long name is valid base64, but decoding it would hide its words from the matcher. Two in five
// of real base64's digits are capitals, where a name has either few capitals or no small letters.
fn looks_like_base64(head: [u8]) -> Bool {
  if head.starts_with("AAAAAAAA") { return true }
  5 * head.count(c => c is 'A'..='Z') >= head.size and head.any(c => c is 'a'..='z')
}

// Follows the digits over as many lines as they take.
inline fn stretch_at(text: [u8], start: Size, alphabet: Alphabet, digits: AsciiSet) -> Found {
  proved require start <= text.size <= matcher.max_input
  claim result.start == start and text.skip(start, digits) <= result.end <= text.size
  claim start + result.layout.digits + result.layout.padding <= result.end

  var span = Span.at(start).over(text, digits, text.size)
  var width = span.width, lines = List<LineRun>()
  line_break = line_break_at(text, span.end)
  while width > 0 and not line_break.is_empty() and text[span.end..].starts_with(line_break) {
    invariant every run in lines { run.count <= span.end }
    invariant span.start == start and span.lies_in(text) and text.skip(start, digits) <= span.end
    decreases text.size - span.end

    line_start = span.end + line_break.size
    longer = Span { ..span, end: line_start }.over(text, digits, text.size)
    if longer.width == span.width { break }
    added = Span { ..longer, start: line_start, width: longer.width - span.width }
    if not is_next_line(alphabet, width, line_break, whole_line(text, added, digits)) { break }
    add_line(edit lines, width)
    (span, width) = (longer, added.width)
  }

  padded = if alphabet is :hex { span } else { span.over(text, "=", max_padding) }
  padding = u8(padded.width - span.width)
  var layout = Layout { alphabet, digits: span.width, padding, lines, spellings: padded.spellings }
  if not layout.lines.is_empty() { layout.line_break = line_break }
  Found { start, end: padded.end, layout }
}

// Returns the line break and the spaces after it, or nothing if there's no line break here.
fn line_break_at(text: [u8], at: Size) -> [u8] {
  rest = text[at..]
  if rest.first() is not some('\n' | '\r' | '\\' | '%') { return rest[..0] }
  found = line_breaks.first_where(each => rest.starts_with(each)) else return rest[..0]
  rest[..rest.first_items(found.size + max_indent).skip(found.size, " ")]
}

// In a line's `width`, an escape counts as one. `rest` is all of the text after it.
data Line { written: [u8], width: Size, rest: [u8] }

inline fn Line.unescaped(self) -> Unescaped {
  Unescaped(@written, is_plain: @width == @written.size)
}

// A line is judged whole, even if a second spelling ends the part that the stretch has `taken`.
inline fn whole_line(text: [u8], taken: Span, digits: AsciiSet) -> Line {
  var end = taken.end, width = taken.width
  if not taken.spellings.are_plain() or escape.starting(text[end..]) is not none {
    more = escape.skip(text, end, digits, text.size)
    (end, width) = (more.end, width + more.width)
  }

  Line { written: text[taken.start..end], width, rest: text[end..] }
}

// Tells a value's next line from the first field of the next row, by what follows its digits.
inline fn is_next_line(alphabet: Alphabet, last_width: Size, line_break: [u8], line: Line) -> Bool {
  // Two short lines in a row are more likely a list of words.
  if max(last_width, line.width) < min_run { return false }
  if alphabet is not :hex and ends_in_identifier(line.unescaped().characters()) { return false }
  match escape.first_character(line.rest) {
    none | some('\n' | '\r' | '\\' | '=' | '"' | '\'' | '<') => true

    // An escaped line break can't have ended a row, so these end the value's own field.
    some('\t' | ',') => line_break.first() is some('\\' | '%')
    some('&') => line_break.starts_with("%")
    some('%') => line_break.starts_with("%") or not line_break_at(line.rest, 0).is_empty()
    else => false
  }
}

// Hashes and identifiers are valid base64 too, so a column of them could pass for its lines.
inline fn ends_in_identifier(line: [u8]) -> Bool {
  if line.size < min_run { return false }
  tail = line.last_items(object_id_size)
  is_candidate = has_only(tail, hex_digits)
    or uuid_in_run(line.last_items(identifier.uuid_size)) is not none
    or ulid_in_run(line.last_items(identifier.ulid_size + 1)) is not none  // with its separator

  // A flat color in a picture repeats one group of four digits, which may be any at all.
  is_candidate and not is_mostly_zeros(tail) and not tail.starts_with(tail[4..])
}

inline fn add_line(edit lines: List<LineRun>, width: Size) {
  if edit lines.last() is some(run) and run.width == width {
    run.count += 1
  } else {
    lines.push(LineRun { width, count: 1 })
  }
}

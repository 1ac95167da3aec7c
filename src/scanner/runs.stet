// Finds runs, which are the only places where a stretch can start. A run is made of the digits of
// any alphabet, and an escaped + or / counts as one of them.
import ../escape { Span }

// Every stretch starts in a run of at least this many of the characters below.
pub const min_run = 16

// A run is judged by this much of its start.
pub const head_size = 256

// If nothing is found there, the next head starts this far back. That takes in an identifier which
// the last one cut short, and is a whole number of base64's groups.
const head_overlap = 36

pub inline fn is_run_character(c: u8) -> Bool {
  ((c | 0x20) -% 'a' < 26) | (c -% '/' < 11) | (c == '+') | (c == '-') | (c == '_')
}

pub inline fn is_escape_punctuation(c: u8) -> Bool { c is '\\' | '%' | '&' | '#' | ';' }

pub const run_characters = ascii_set_where(c => is_run_character(c))

pub const run_or_escape_bytes =
  ascii_set_where(c => is_run_character(c) or is_escape_punctuation(c))

// Returns the head of the first run that's long enough. A second spelling ends a run too, and the
// end of a line break such as %0A is no part of one.
pub inline fn find_run(text: [u8], from: Size) -> Span? {
  proved require from <= text.size
  claim if result is some(head) { from <= head.start and head.width > 0 and head.lies_in(text) }

  var at = from
  loop {
    decreases text.size - at

    clue = try find_clue(text, at)
    start = at + start_of_run(text[at..], clue - at)
    if start > 0 and text[start - 1..] is ['%', '0', 'A' | 'a', ..] {
      at = start + 2
      continue
    }

    head = Span.at(after_escape(text, start)).over(text, run_characters, head_size)
    if head.start - start + head.width >= min_run { return head }
    at = max(head.end, at + 1)
  }
}

pub inline fn next_head(text: [u8], head: Span) -> Size {
  if head.width < head_size { head.end } else { place_in(text, head, head_size - head_overlap) }
}

// Returns where one of a head's characters starts in the text.
pub inline fn place_in(text: [u8], head: Span, index: Size) -> Size {
  if head.spellings.are_plain() { return head.start + index }
  head.start + escape.place_of(text[head.start..head.end], index)
}

// Goes back from `end`, which may be inside an escape. If that's an =, the run starts after it.
pub inline fn start_of_run(text: [u8], end: Size) -> Size {
  proved require end <= text.size
  claim result <= text.size

  var start = end
  loop {
    decreases start

    while start >= 32 and run_characters_at(text, start - 32) == u32.max_value() { start -= 32 }
    while start > 0 and is_run_character(text[start - 1]) { start -= 1 }
    if start == 0 or not is_escape_punctuation(text[start - 1]) { return start }
    placed = escape.around(text, start - 1) else return start
    if not is_run_character(placed.character) { return placed.end }
    start = placed.start
  }
}

// The letter of an escape such as \n isn't part of the run that follows it.
pub fn after_escape(text: [u8], start: Size) -> Size {
  is_escape = start > 0 and text[start - 1..] is ['\\', 'n' | 'r' | 't' | 'x', ..]
  start + Int(is_escape)
}

// If a run starts inside a %XX or a \uXXXX, returns where that ends. Base64 can't start until then,
// but a hash may, as in LIKE '%9e107d…'.
pub inline fn end_of_code(text: [u8], start: Size) -> Size? {
  if start == 0 { return none }
  (digits, end) = match text[start - 1..] {
    ['%', ..] => (start, start + 2)
    ['\\', 'u', ..] => (start + 1, start + 5)
    else => return none
  }

  code = try text.slice(digits, end)
  if code.all(c => c.to_digit(16) is not none) { end } else { none }
}

// Finds `min_run` run characters in a row, or what may be a part of an escaped + or /. It looks at
// 64 bytes at a time, with a bit for each.
inline fn find_clue(text: [u8], from: Size) -> Size? {
  claim if result is some(clue) { from <= clue < text.size }

  var at = from
  while at + 65 <= text.size {
    var clues = u64(run_characters_at(text, at)) | (u64(run_characters_at(text, at + 32)) << 32)
    for doubling in [1, 2, 4, min_run / 2] { clues &= clues >> doubling }
    clues |= u64(escape_clues_at(text, at)) | (u64(escape_clues_at(text, at + 32)) << 32)
    if clues != 0 { return at + clues.trailing_zeros() }
    at += 64 - min_run + 1
  }

  start = try find_run_of(text, at, run_or_escape_bytes)
  plain_run = find_run_of(text, start, run_characters)
  for clue in start..(plain_run else (text.size - 1)) {
    if is_escape_clue(text[clue], text[clue + 1]) { return clue }
  }

  plain_run
}

inline fn escape_clues_at(text: [u8], at: Size) -> u32 {
  require at + 33 <= text.size

  var found: u32 = 0
  for k in 0..32 {
    found |= if is_escape_clue(text[at + k], text[at + k + 1]) { u32(1) << k } else { 0 }
  }

  found
}

// Every escaped + or / has \/, #4, or 2B or 2F in either case. Setting two bits makes those all f.
inline fn is_escape_clue(a: u8, b: u8) -> Bool {
  ((a == '\\') & (b == '/')) | ((a == '#') & (b == '4')) | ((a == '2') & ((b | 0x24) == 'f'))
}

inline fn run_characters_at(text: [u8], at: Size) -> u32 {
  require at + 32 <= text.size

  claim every k in 0..32 { has_bit32(result, k) == is_run_character(text[at + k]) }

  var found: u32 = 0
  for k in 0..32 {
    found |= if is_run_character(text[at + k]) { u32(1) << k } else { 0 }
  }

  found
}

// Tests each possible run from its far end, so that one miss rules out many starts.
pub inline fn find_run_of(text: [u8], from: Size, set: AsciiSet) -> Size? {
  var start = from
  while start + min_run <= text.size {
    miss = text[start..start + min_run].find_last_where(c => not set.has(c)) else return start
    start += miss + 1
  }

  none
}

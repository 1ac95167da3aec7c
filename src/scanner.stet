// Finds the stretches of a text that look like wrapped bytes, in three steps. `runs` finds the next
// run of digits, `kinds` judges what it is by its head, and `lines` follows it to its end.
//
// All of this is guesswork. A wrong guess can cost space, but never correctness, since
// `stretch.decode` checks each one.
//
// An escape such as %2F counts as the one character that it stands for. `runs` and `lines` read
// escapes where they stand, and `kinds` is given characters that are already unescaped.
import ./escape { Span, Unescaped }
import ./matcher
import ./scanner/kinds
import ./scanner/lines
import ./scanner/runs
import ./stretch { Found }

// Returns the first stretch that starts at `from` or later.
pub simd fn next(text: [u8], from: Size) -> Found? {
  require from <= text.size <= matcher.max_input

  claim never panics
  claim terminates
  claim if result is some(found) { found.lies_in(from, text.size) }

  var at = from
  loop {
    decreases text.size - at

    head = try runs.find_run(text, at)
    unescaped = Unescaped(text[head.start..head.end], is_plain: head.spellings.are_plain())
    if take stretch_in_run(text, head, unescaped.characters()) is some(found) {
      return if lines.splits_groups(found.layout) {
        lines.with_missed_lines(text, from, found)
      } else {
        found
      }
    }

    at = runs.end_of_code(text, head.start) else runs.next_head(text, head)
  }
}

// `characters` are those of the run's head, without their escapes.
fn stretch_in_run(text: [u8], head: Span, characters: [u8]) -> Found? {
  proved require head.lies_in(text) and text.size <= matcher.max_input
  proved require if head.spellings.are_plain() {
    characters == text[head.start..head.end]
  } else {
    characters == escape.characters_of(text[head.start..head.end])
  }

  claim if result is some(found) { found.lies_in(head.start, text.size) }

  uuid = kinds.uuid_in_run(characters)
  id = kinds.ulid_in_run(characters[..uuid?.start else characters.size]) else uuid
  before_id = characters[..id?.start else characters.size]
  if kinds.hex_in_run(before_id, text[..head.start]) is some(index) {
    return lines.stretch_at(text, runs.place_in(text, head, index), :hex, kinds.hex_digits)
  }

  found = take id else return base64_in_run(text, head, characters)
  start = runs.place_in(text, head, found.start)
  Found { start, end: start + found.end - found.start, layout: found.layout }
}

fn base64_in_run(text: [u8], head: Span, characters: [u8]) -> Found? {
  proved require head.lies_in(text) and text.size <= matcher.max_input
  claim if result is some(found) { found.lies_in(head.start, text.size) }

  if runs.end_of_code(text, head.start) is not none { return none }
  if not (kinds.looks_like_base64(characters) or escape.skip(text, head.end, "=", 2).width == 2) {
    return none
  }

  var longest = lines.stretch_at(text, head.start, :base64, kinds.base64_digits)
  if longest.layout.padding == 0 {
    url_safe = lines.stretch_at(text, head.start, :base64_url, kinds.base64_url_digits)
    if url_safe.end > longest.end { longest = url_safe }
  }

  layout = longest.layout
  if layout.digits + layout.padding >= runs.min_run { longest } else { none }
}

// Says whether the run at `start` may be a stretch's later line, or in the break before one. This
// is much quicker than going back to find that stretch.
pub fn may_be_in_lines(text: [u8], start: Size) -> Bool {
  proved require start <= text.size <= matcher.max_input

  for end in max(start - lines.max_line_break, runs.min_run)..=start {
    line_break = lines.line_break_at(text, end)
    if line_break.is_empty() or end + line_break.size < start { continue }
    next_line = escape.skip(text, end + line_break.size, runs.run_characters, runs.head_size)
    return text[end - runs.min_run..end].all(c => runs.run_or_escape_bytes.has(c))
      and next(text[..next_line.end], runs.start_of_run(text[..end], end))?.end != end
  }

  false
}

// Returns the stretch that has bytes on both sides of `at`.
pub simd fn stretch_across(text: [u8], at: Size) -> Found? {
  proved require at <= text.size <= matcher.max_input
  claim if result is some(found) { found.start < at < found.end <= text.size }

  var from = at
  while from >= 64 and text[from - 64..from].count(c => can_be_in_stretch(c)) == 64 { from -= 64 }
  while from > 0 and can_be_in_stretch(text[from - 1]) { from -= 1 }
  loop {
    decreases text.size - from

    found = try next(text, from)
    if found.start >= at { return none }
    if found.end > at { return found }
    from = found.end
  }
}

// Padding is left out, since no digit follows it.
inline fn can_be_in_stretch(c: u8) -> Bool {
  runs.is_run_character(c) | runs.is_escape_punctuation(c) | (c == '\n') | (c == '\r') | (c == ' ')
}

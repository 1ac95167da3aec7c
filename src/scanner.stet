// Finds the stretches of a text that look like wrapped bytes, in three steps. `runs` finds the next
// run of digits, `kinds` judges what it is by its head, and `lines` follows it to its end.
//
// All of this is guesswork. A wrong guess can cost space, but never correctness, since
// `stretch.decode` checks each one.
//
// An escape such as %2F counts as the one character that it stands for. `runs` and `lines` read
// escapes where they stand, and `kinds` is given characters that are already unescaped.
import ./escape { Span, Unescaped }
import ./matcher
import ./scanner/kinds
import ./scanner/lines
import ./scanner/runs
import ./stretch { Found }

// Returns the first stretch that starts at `from` or later.
pub simd fn next(text: [u8], from: Size) -> Found? {
  require from <= text.size <= matcher.max_input

  claim never panics
  claim terminates
  claim if result is some(found) { found.lies_in(from, text.size) }

  var at = from
  loop {
    decreases text.size - at

    head = try runs.find_run(text, at)
    unescaped = Unescaped(text[head.start..head.end], is_plain: head.spellings.are_plain())
    if take stretch_in_run(text, head, unescaped.characters()) is some(found) {
      return if lines.needs_first_line(found.layout) {
        lines.with_missed_lines(text, from, found)
      } else {
        found
      }
    }

    at = runs.end_of_code(text, head.start) else runs.next_head(text, head)
  }
}

// `characters` are those of the run's head, without their escapes.
fn stretch_in_run(text: [u8], head: Span, characters: [u8]) -> Found? {
  proved require head.lies_in(text) and text.size <= matcher.max_input
  proved require if head.spellings.are_plain() {
    characters == text[head.start..head.end]
  } else {
    characters == escape.characters_of(text[head.start..head.end])
  }

  claim if result is some(found) { found.lies_in(head.start, text.size) }

  uuid = kinds.uuid_in_run(characters)
  id = kinds.ulid_in_run(characters[..uuid?.start else characters.size]) else uuid
  before_id = characters[..id?.start else characters.size]
  if kinds.hex_in_run(before_id, text[..head.start]) is some(index) {
    return lines.stretch_at(text, runs.place_in(text, head, index), :hex, kinds.hex_digits)
  }

  found = take id else return base64_in_run(text, head, characters)
  start = runs.place_in(text, head, found.start)
  Found { start, end: start + found.end - found.start, layout: found.layout }
}

fn base64_in_run(text: [u8], head: Span, characters: [u8]) -> Found? {
  proved require head.lies_in(text) and text.size <= matcher.max_input
  claim if result is some(found) { found.lies_in(head.start, text.size) }

  if runs.end_of_code(text, head.start) is not none { return none }
  if not (kinds.looks_like_base64(characters) or escape.skip(text, head.end, "=", 2).width == 2) {
    return none
  }

  var longest = lines.stretch_at(text, head.start, :base64, kinds.base64_digits)
  if longest.layout.padding == 0 {
    url_safe = lines.stretch_at(text, head.start, :base64_url, kinds.base64_url_digits)
    if url_safe.end > longest.end { longest = url_safe }
  }

  layout = longest.layout
  if layout.digits + layout.padding >= runs.min_run { longest } else { none }
}

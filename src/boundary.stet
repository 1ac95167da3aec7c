// Chooses where a block ends. A cut inside a group of digits would shift every byte after it, which
// hides both inner layers and repeats.
import ./escape
import ./matcher
import ./scanner { run_characters }

// It takes this many more bytes to tell whether a block's last byte starts an escape.
pub const lookahead = escape.max_size - 1

// Cutting a multiple of 4^4 digits from a value's start keeps the groups whole in four layers, if
// each starts where the one around it does.
const whole_groups = 256

// Says where to end a block of at most `limit` bytes, given those and the next few.
pub fn cut_point(text: [u8], limit: Size) -> Size {
  require 0 < limit <= text.size <= matcher.max_input

  claim never panics
  claim terminates
  claim limit / 2 < result <= limit

  end = between_characters(text, limit)
  run_start = scanner.start_of_run(text[..end], end)

  // An escape such as \n or %2C goes into the next block whole, or its end would pass for digits.
  is_in_escape =
    text[..run_start].ends_with(`\`) or scanner.end_of_code(text, run_start) is not none
  before_escape = run_start - Int(is_in_escape)
  if before_escape > limit / 2 { return before_escape }

  // The last run is too long to leave for the next block.
  start = scanner.next(text[..end], run_start)?.start else end
  width = escape.skip(text[..end], start, run_characters, end).width
  cut = escape.skip(text[..end], start, run_characters, width - width % whole_groups).end
  if cut > limit / 2 { cut } else { limit }
}

// Moves a place that's inside an escape back to its start.
fn between_characters(text: [u8], at: Size) -> Size {
  proved require at <= text.size
  claim result <= at

  if at == text.size { at } else { escape.around(text, at)?.start else at }
}

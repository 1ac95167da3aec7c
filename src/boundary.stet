// Chooses where a block ends. A cut inside a group of digits would shift every byte after it, which
// hides both inner layers and repeats.
import ./escape
import ./matcher
import ./scanner { run_characters }
import ./stretch

// It takes this many more bytes to tell whether a block's last byte starts an escape.
pub const lookahead = escape.max_size - 1

// Cutting a multiple of 4^4 digits from a value's start keeps the groups whole in four layers, if
// each starts where the one around it does.
const whole_groups = 256

// Each layer's step is a quarter of the one around it, so the fourth layer's is one group.
type Step = Int where 4 <= it <= whole_groups

// Each layer of base64 can use only about a third of the cuts that the one inside it offers.
const max_cuts = 256

// Says where to end a block of at most `limit` bytes, given those and the next few.
pub fn cut_point(text: [u8], limit: Size) -> Size {
  require 0 < limit <= text.size <= matcher.max_input

  claim never panics except ["deep recursion"]
  claim terminates
  claim limit / 2 < result <= limit

  end = between_characters(text, limit)
  run_start = scanner.start_of_run(text[..end], end)

  // An escape such as \n or %2C goes into the next block whole, or its end would pass for digits.
  is_in_escape =
    text[..run_start].ends_with(`\`) or scanner.end_of_code(text, run_start) is not none
  before_escape = run_start - Int(is_in_escape)
  if before_escape > limit / 2 { return before_escape }

  // The last run is too long to leave for the next block.
  cut = cuts_in_run(text[..end], run_start, whole_groups).last() else end
  if cut > limit / 2 { cut } else { limit }
}

// Returns the last places at which the run that ends `text` can be cut, which are a multiple of
// `step` digits into its value unless a layer inside needs others. An inner layer needs none of its
// own if there are no escapes in it or below it, since the step of the layer around it serves.
fn cuts_in_run(text: [u8], run_start: Size, step: Step) -> List<Size> {
  proved require run_start <= text.size <= matcher.max_input
  decreases 2 * step + 1
  claim every cut in result { cut <= text.size }

  found = scanner.next(text, run_start) else return []
  var widths = inner_widths(text, found, step)
  if widths.is_empty() {
    width = escape.skip(text, found.start, run_characters, text.size).width
    if step < whole_groups and width == text.size - found.start { return [] }
    for steps in max(width / step - max_cuts, 0)..=width / step { widths.push(steps * step) }
  }

  var cuts = List<Size>(), at = found.start, passed = 0
  for width in widths {
    at = escape.skip(text, at, run_characters, width - passed).end
    passed = width
    cuts.push(at)
  }

  cuts
}

// Returns the numbers of a value's digits after which the layer inside it can be cut too.
fn inner_widths(text: [u8], found: scanner.Found, step: Step) -> List<Size> {
  proved require found.start <= text.size <= matcher.max_input
  decreases 2 * step

  inner_step = Step.of(step / 4) else return []
  bytes = stretch.decode(text[found.start..], found.layout)?.bytes else return []
  inner = bytes[..between_characters(bytes, max(bytes.size - lookahead, 0))]
  cuts = cuts_in_run(inner, scanner.start_of_run(inner, inner.size), inner_step)
  match found.layout.alphabet {
    :hex => cuts.map(cut => 2 * cut)
    :base64 | :base64_url => cuts.filter(cut => cut % 3 == 0).map(cut => cut / 3 * 4)
    :uuid | :ulid => []
  }
}

// Moves a place that's inside an escape back to its start.
fn between_characters(text: [u8], at: Size) -> Size {
  proved require at <= text.size
  claim result <= at

  if at == text.size { at } else { escape.around(text, at)?.start else at }
}

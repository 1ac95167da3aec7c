// Chooses where a block ends. A cut inside a group of digits would shift every byte after it, which
// hides both inner layers and repeats.
import ./base64
import ./description { Alphabet }
import ./escape
import ./hex
import ./matcher
import ./scanner { run_characters }

// It takes this many more bytes to tell whether a block's last byte starts an escape.
pub const lookahead = escape.max_size - 1

// Cutting a multiple of 4^4 digits from a value's start keeps the groups whole in four layers, if
// each starts where the one around it does.
const whole_groups = 256

// Each layer's step is a quarter of the one around it, so the fourth layer's is one group.
type Step = Int where 4 <= it <= whole_groups

// Each layer of base64 can use only about a third of the cuts that the one inside it offers.
const max_cuts = 256

// Says where to end a block of at most `limit` bytes, given those and the next few.
pub simd fn cut_point(text: [u8], limit: Size) -> Size {
  require 0 < limit <= text.size <= matcher.max_input

  claim never panics except ["deep recursion"]
  claim terminates
  claim limit / 2 < result <= limit

  end = between_characters(text, limit)
  run_start = scanner.start_of_run(text[..end], end)

  // An escape such as \n or %2C goes into the next block whole, or its end would pass for digits.
  is_in_escape =
    text[..run_start].ends_with(`\`) or scanner.end_of_code(text, run_start) is not none
  before_escape = run_start - Int(is_in_escape)
  if before_escape > limit / 2 { return before_escape }

  // The last run is too long to leave for the next block.
  cut = cuts_in_run(text[..end], run_start, whole_groups).last() else end
  if cut > limit / 2 { cut } else { limit }
}

// Returns the last places at which the run that ends `text` can be cut, which are a multiple of
// `step` digits into its value unless a layer inside needs others. An inner layer needs none of its
// own if there are no escapes in it or below it, since the step of the layer around it serves.
fn cuts_in_run(text: [u8], run_start: Size, step: Step) -> List<Size> {
  proved require run_start <= text.size <= matcher.max_input
  decreases 2 * step + 1
  claim result.is_sorted() and every cut in result { cut <= text.size }

  found = scanner.next(text, run_start) else return []
  value = text[found.start..]
  width = found.layout.digits + escape.skip(text, found.end, run_characters, text.size).width
  is_plain = width == value.size
  var widths = if is_plain {
    inner_widths(value, found.layout.alphabet, step)
  } else {
    inner_widths(escape.unescaped(value), found.layout.alphabet, step)
  }

  if widths.is_empty() and (step == whole_groups or not is_plain) {
    widths = last_multiples(step, width)
  }

  if is_plain { return widths.map(each => found.start + each) }

  var cuts = List<Size>(), at = found.start, passed = 0
  for next in widths {
    invariant cuts.is_sorted() and every cut in cuts { cut <= at }

    at += escape.place_of(text[at..], next - passed)
    passed = next
    cuts.push(at)
  }

  cuts
}

fn last_multiples(step: Step, limit: Size) -> List<Size> {
  claim result.is_sorted() and every multiple in result { multiple <= limit }

  first = max(limit / step - max_cuts, 0)
  List.filled_by(limit / step - first + 1, i => (first + i) * step)
}

// Returns the numbers of digits after which the layer inside them can be cut too. They're decoded
// without the usual check, for speed, since a wrong guess here can only cost space.
simd fn inner_widths(digits: [u8], alphabet: Alphabet, step: Step) -> List<Size> {
  proved require digits.size <= matcher.max_input
  decreases 2 * step
  claim result.is_sorted() and every width in result { width <= digits.size }

  inner_step = Step.of(step / 4) else return []
  is_hex = alphabet is :hex
  var bytes = List.filled(if is_hex { digits.size / 2 } else { digits.size * 6 / 8 }, u8(0))
  if is_hex {
    _ = hex.decode(digits, edit bytes)
  } else if base64.decode(digits, alphabet is :base64_url, edit bytes) is none {
    return []
  }

  inner = bytes[..between_characters(bytes, max(bytes.size - lookahead, 0))]
  cuts = cuts_in_run(inner, scanner.start_of_run(inner, inner.size), inner_step)
  if is_hex { return cuts.map(cut => 2 * cut) }
  cuts.filter(cut => cut % 3 == 0).map(cut => cut / 3 * 4)
}

// Moves a place that's inside an escape back to its start.
fn between_characters(text: [u8], at: Size) -> Size {
  proved require at <= text.size
  claim result <= at

  if at == text.size { at } else { escape.around(text, at)?.start else at }
}

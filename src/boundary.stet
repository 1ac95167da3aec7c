// Chooses where a block ends. A cut inside a group of digits would shift every byte after it, which
// hides both inner layers and repeats.
//
// A block has to be more than half full. It ends in the first of these ways that allows that:
//
//   1. If one value in lines fills the block, between that value's groups.
//   2. If the place that 3 to 5 give is inside a value in lines, before that value or between its
//      groups. A run is only one of its lines, which may start in the middle of a group.
//   3. Before the last run, which goes into the next block whole.
//   4. Inside that run, between the groups of all its layers.
//   5. At the limit.
//
// 1 is a shortcut for 2. Blocks are cut on one core, and it saves scanning a whole block there.
import ./base64
import ./description { Alphabet, Layout }
import ./escape { Unescaped }
import ./hex
import ./matcher
import ./scanner
import ./scanner/lines
import ./scanner/runs { run_characters }
import ./stretch { Found }

// It takes this many more bytes to tell whether a block's last byte starts an escape.
const escape_lookahead = escape.max_size - 1

// This many show whether a value goes on, and how the scanner will judge the next block's start.
pub const lookahead = (runs.head_size + 1) * escape.max_size

// Cutting a multiple of 4^4 digits from a value's start keeps the groups whole in four layers, if
// each starts where the one around it does.
const whole_groups = 256

// The number of digits from one cut to the next. Each layer's is a quarter of the one around it, so
// the fourth layer's is one group.
type Step = Int where 4 <= it <= whole_groups

// Each layer of base64 can use only about a third of the cuts that the one inside it offers.
const max_cuts = 256

// Says where to end a block of at most `limit` bytes, given those and the `lookahead` after them.
pub simd fn cut_point(text: [u8], limit: Size) -> Size {
  require 0 < limit <= text.size <= matcher.max_input

  claim never panics except ["deep recursion"]
  claim terminates
  claim limit / 2 < result <= limit

  end = between_characters(text, limit)
  run_start = runs.start_of_run(text[..end], end)
  may_have_lines = may_be_later_line(text, run_start)
  if may_have_lines and cut_block_of_lines(text, limit) is some(cut) { return cut }

  place = cut_before_run(text, run_start, limit)
    else cut_inside_run(text[..end], run_start, limit)
    else limit
  if may_have_lines and cut_lines_around(text, place, limit) is some(cut) { return cut }
  place
}

// Cuts a value in lines that fills the block, having scanned only its start.
fn cut_block_of_lines(text: [u8], limit: Size) -> Size? {
  proved require limit <= text.size <= matcher.max_input
  claim if result is some(cut) { limit / 2 < cut <= limit }

  value = try scanner.next(text.first_items(lookahead), 0)
  line_run = try value.layout.lines.last()
  if not line_run.is_regular() { return none }
  cuts = cuts_in_lines(text, value)
  fills_block = cuts.any(cut => cut > limit)
  if fills_block { last_recognized(text, cuts, value, limit) } else { none }
}

// Cuts the value in lines that `place` is inside, if there is one.
fn cut_lines_around(text: [u8], place: Size, limit: Size) -> Size? {
  proved require place <= limit <= text.size <= matcher.max_input
  claim if result is some(cut) { limit / 2 < cut <= limit }

  // A line that's only seen as far as the middle of an escape wouldn't count as the value's.
  seen = between_characters(text, min(text.size, limit + lookahead - escape_lookahead))
  value = try stretch_across(text[..seen], place)
  if not is_one_value_in_lines(value.layout) { return none }
  last_recognized(text, cuts_in_lines(text[..value.end], value), value, limit)
}

// An escape such as \n or %2C goes into the next block whole, or its end would pass for digits.
inline fn cut_before_run(text: [u8], run_start: Size, limit: Size) -> Size? {
  is_in_escape = text[..run_start].ends_with(`\`) or runs.end_of_code(text, run_start) is not none
  cut = run_start - Int(is_in_escape)
  if cut > limit / 2 { cut } else { none }
}

// Cuts the run that ends `text`, which is too long to leave for the next block.
inline fn cut_inside_run(text: [u8], run_start: Size, limit: Size) -> Size? {
  cut = cuts_in_run(text, run_start, whole_groups).last() else text.size
  if cut > limit / 2 { cut } else { none }
}

// Says whether the run at `start` may be a stretch's later line, or in the break before one. This
// is much quicker than going back to find that stretch.
fn may_be_later_line(text: [u8], start: Size) -> Bool {
  proved require start <= text.size <= matcher.max_input

  for break_start in max(start - lines.max_line_break, runs.min_run)..=start {
    break_end = break_start + lines.line_break_at(text, break_start).size
    if break_start < break_end and start <= break_end {
      return may_cross_break(text, break_start, break_end)
    }
  }

  false
}

// Says whether a stretch may go on over a line break, judging only by the line on each side.
inline fn may_cross_break(text: [u8], break_start: Size, break_end: Size) -> Bool {
  before = text[..break_start]
  if not before.last_items(runs.min_run).all(c => runs.run_or_escape_bytes.has(c)) { return false }

  // A stretch that ends just at the break has turned the next line down, as in a column of UUIDs.
  // Finding no stretch rules nothing out, since a flat line isn't recognized by itself.
  next_line = escape.skip(text, break_end, run_characters, runs.head_size)
  found =
    scanner.next(text[..next_line.end], runs.start_of_run(before, before.size)) else return true
  found.end != break_start
}

// Returns the stretch that has bytes on both sides of `at`.
simd fn stretch_across(text: [u8], at: Size) -> Found? {
  proved require at <= text.size <= matcher.max_input
  claim if result is some(found) { found.start < at < found.end <= text.size }

  var from = at
  while from >= 64 and text[from - 64..from].count(c => can_be_in_stretch(c)) == 64 { from -= 64 }
  while from > 0 and can_be_in_stretch(text[from - 1]) { from -= 1 }
  loop {
    decreases text.size - from

    found = try scanner.next(text, from)
    if found.start >= at { return none }
    if found.end > at { return found }
    from = found.end
  }
}

// Padding is left out, since no digit follows it.
inline fn can_be_in_stretch(c: u8) -> Bool {
  runs.is_run_character(c) | runs.is_escape_punctuation(c) | (c == '\n') | (c == '\r') | (c == ' ')
}

// A column of values is found as one stretch too, but is best cut between them. It's told by its
// uneven lines. If there are too few to tell by, it only matters whether they split groups.
fn is_one_value_in_lines(layout: Layout) -> Bool {
  layout.lines.any(run => run.is_regular() or (layout.lines.size <= 2 and run.splits_groups()))
}

// Returns a value's start, and each place that's a multiple of `whole_groups` digits into it, even
// inside a line. The last is left out, as it may leave too few digits to find an inner layer in.
simd fn cuts_in_lines(text: [u8], value: Found) -> List<Size> {
  proved require value.start <= text.size

  line_break = value.layout.line_break
  width = value.layout.lines.last()?.width else 0
  if width == 0 { return [] }
  var cuts: List<Size> = [value.start], at = value.start, left: Size = whole_groups
  loop {
    decreases text.size - at

    digits = escape.skip(text, at, run_characters, left)
    if digits.width == 0 { break }
    at = digits.end
    left -= digits.width
    while text[at..].starts_with(line_break) {
      decreases left

      // A line that ends where it should has no escapes, and needn't be read.
      at += line_break.size
      if width > min(left, text.size - at) or not text[at + width..].starts_with(line_break) {
        break
      }

      at += width
      left -= width
    }

    if left == 0 {
      cuts.push(at)
      left = whole_groups
    }
  }

  if cuts.size > 1 { _ = cuts.pop() }
  cuts
}

// Returns the last cut at which the scanner will pick the value up again. If it missed a short or
// flat first line, it would start on a later one, perhaps in the middle of a group.
fn last_recognized(text: [u8], cuts: [Size], value: Found, limit: Size) -> Size? {
  proved require limit <= text.size
  claim if result is some(cut) { limit / 2 < cut <= limit }

  for cut in reverse cuts {
    if not (limit / 2 < cut <= limit) { continue }
    rest = scanner.next(text[cut..].first_items(lookahead), 0) else continue
    if rest.start == 0 and (rest.layout.alphabet is :hex) == (value.layout.alphabet is :hex) {
      return cut
    }
  }

  none
}

// Returns the last places at which the run that ends `text` can be cut, which are a multiple of
// `step` digits into its value unless a layer inside needs others. An inner layer needs none of its
// own if there are no escapes in it or below it, since the step of the layer around it serves.
fn cuts_in_run(text: [u8], run_start: Size, step: Step) -> List<Size> {
  proved require run_start <= text.size <= matcher.max_input
  decreases 2 * step + 1
  claim result.is_sorted() and every cut in result { cut <= text.size }

  found = scanner.next(text, run_start) else return []
  value = text[found.start..]
  width = found.layout.digits + escape.skip(text, found.end, run_characters, text.size).width
  is_plain = width == value.size
  var widths = inner_widths(Unescaped(value, is_plain).characters(), found.layout.alphabet, step)
  if widths.is_empty() and (step == whole_groups or not is_plain) {
    widths = last_multiples(step, width)
  }

  if is_plain { return widths.map(each => found.start + each) }

  var cuts = List<Size>(), at = found.start, passed = 0
  for next in widths {
    invariant cuts.is_sorted() and every cut in cuts { cut <= at }

    at += escape.place_of(text[at..], next - passed)
    passed = next
    cuts.push(at)
  }

  cuts
}

fn last_multiples(step: Step, limit: Size) -> List<Size> {
  claim result.is_sorted() and every multiple in result { multiple <= limit }

  first = max(limit / step - max_cuts, 0)
  List.filled_by(limit / step - first + 1, i => (first + i) * step)
}

// Returns the numbers of digits after which the layer inside them can be cut too. They're decoded
// without the usual check, for speed, since a wrong guess here can only cost space.
simd fn inner_widths(digits: [u8], alphabet: Alphabet, step: Step) -> List<Size> {
  proved require digits.size <= matcher.max_input
  decreases 2 * step
  claim result.is_sorted() and every width in result { width <= digits.size }

  inner_step = Step.of(step / 4) else return []
  is_hex = alphabet is :hex
  var bytes = List.filled(if is_hex { digits.size / 2 } else { digits.size * 6 / 8 }, u8(0))
  if is_hex {
    _ = hex.decode(digits, edit bytes)
  } else if base64.decode(digits, alphabet is :base64_url, edit bytes) is none {
    return []
  }

  inner = bytes[..between_characters(bytes, max(bytes.size - escape_lookahead, 0))]
  cuts = cuts_in_run(inner, runs.start_of_run(inner, inner.size), inner_step)
  if is_hex { return cuts.map(cut => 2 * cut) }
  cuts.filter(cut => cut % 3 == 0).map(cut => cut / 3 * 4)
}

// Moves a place that's inside an escape back to its start.
fn between_characters(text: [u8], at: Size) -> Size {
  proved require at <= text.size
  claim at - escape.max_size < result <= at

  if at == text.size { at } else { escape.around(text, at)?.start else at }
}

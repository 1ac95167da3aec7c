// Turns one stretch of text into bytes and a description, and back.
import ./base64
import ./damage { Damage }
import ./description { Alphabet, Case, Description, Layout, breaks_in, digits_in }
import ./escape { Unescaped }
import ./hex
import ./identifier

// Where the scanner takes a stretch to be, before that has been checked.
pub data Found { start: Size, end: Size, layout: Layout }

pub spec fn Found.lies_in(self, from: Int, to: Int) -> Bool { from <= @start < @end <= to }

pub data Decoded { description: Description, bytes: List<u8> }

pub spec fn Decoded.is_valid(self) -> Bool {
  @description.is_valid() and @bytes.size == @description.layout.byte_count()
}

pub spec fn Decoded.spells(self, text: [u8]) -> Bool {
  @is_valid()
    and text.size >= @description.layout.plain_size()
    and spelled(@description, @bytes) == text
}

// Returns none unless the result spells `text` exactly. So the scanner, which proposes the layout,
// may guess as boldly as it likes.
pub fn decode(text: [u8], take layout: Layout) -> Decoded? {
  claim never panics
  claim if result is some(decoded) { decoded.spells(text) }

  unescaped = Unescaped(text, is_plain: layout.spellings.are_plain())
  decoded = try decode_plain(unescaped.characters(), layout)
  if spelled(decoded.description, decoded.bytes) == text { decoded } else { none }
}

inline fn decode_plain(text: [u8], take layout: Layout) -> Decoded? {
  claim if result is some(decoded) { decoded.is_valid() }

  if not layout.check() or layout.plain_size() != text.size { return none }
  if layout.lines.is_empty() { return decode_digits(text[..layout.digits], layout) }
  digits = join_lines(text, layout)
  decode_digits(digits, layout)
}

fn join_lines(text: [u8], layout: Layout) -> List<u8> {
  proved require layout.is_valid() and text.size == layout.plain_size()
  claim result.size == layout.digits

  var digits = List<u8>(), at: Size = 0
  digits.reserve_exact(layout.digits)
  for i, run in layout.lines {
    invariant digits.size == digits_in(layout.lines[..i])
    invariant at == digits.size + breaks_in(layout.lines[..i]) * layout.line_break.size

    for line in 0..run.count {
      invariant digits.size == digits_in(layout.lines[..i]) + line * run.width
      invariant at == digits.size + (breaks_in(layout.lines[..i]) + line) * layout.line_break.size

      digits.extend(text[at..at + run.width])
      at += run.width + layout.line_break.size
    }
  }

  digits.extend(text[at..text.size - layout.padding])
  digits
}

fn decode_digits(digits: [u8], take layout: Layout) -> Decoded? {
  require digits.size == layout.digits

  proved require layout.is_valid()
  claim if result is some(decoded) { decoded.is_valid() }

  var bytes = List.filled(layout.byte_count(), u8(0)), spare_bits = u8(0)
  match layout.alphabet {
    :hex => spare_bits = hex.decode(digits, edit bytes)
    :base64 | :base64_url =>
      spare_bits = try base64.decode(digits, layout.alphabet is :base64_url, edit bytes)
    :uuid => identifier.decode_uuid(digits, edit bytes)
    :ulid => identifier.decode_ulid(digits, edit bytes)
  }

  case: Case = if layout.alphabet is :base64 | :base64_url { :unchanged } else { case_of(digits) }
  Decoded { description: Description { layout, case, spare_bits }, bytes }
}

simd fn case_of(digits: [u8]) -> Case {
  claim if result is :mixed(capitals) { capitals.size == digits.size.ceil_div(8) }

  var has_upper = u8(0), has_lower = u8(0)
  for digit in digits {
    has_upper |= if digit is 'A'..='Z' { 1 } else { 0 }
    has_lower |= if digit is 'a'..='z' { 1 } else { 0 }
  }

  if has_upper == 0 { return :unchanged }
  if has_lower == 0 { return :upper }
  var capitals = List.filled(digits.size.ceil_div(8), u8(0))
  for i, digit in digits { capitals[i / 8] |= u8(Int(digit is 'A'..='Z') << (i % 8)) }
  :mixed(capitals)
}

pub fn spelled(described: Description, bytes: [u8]) -> List<u8> {
  proved require described.is_valid() and bytes.size == described.layout.byte_count()
  claim never panics
  claim terminates
  claim result.size >= described.layout.plain_size()

  var text = List.filled(described.layout.plain_size(), u8('='))
  write_digits(described, bytes, edit text)
  if described.layout.spellings.are_plain() {
    text
  } else {
    described.layout.spellings.escaped(text)
  }
}

// Appends the text that a stretch was decoded from, unless its escapes would take `out` past
// `limit`.
pub fn spell(described: Description, bytes: [u8], limit: Size, edit out: List<u8>) fails Damage {
  require bytes.size == described.layout.byte_count()

  proved require described.is_valid() and out.size + described.layout.plain_size() <= limit
  claim out.size <= limit
  claim succeeds == (old out.size + spelled(described, bytes).size <= limit)
  claim if succeeds { out == old out + spelled(described, bytes) }

  start = out.size
  out.grow_by(described.layout.plain_size(), '=')
  prove out[start..] == List.filled(described.layout.plain_size(), u8('='))
  write_digits(described, bytes, edit out[start..])

  spellings = described.layout.spellings
  if spellings.are_plain() { return }
  if start + spellings.escaped_size(out[start..]) > limit { fail Damage.malformed }
  escaped = spellings.escaped(out[start..])
  out.truncate(start)
  out.extend(escaped)
}

// Overwrites all of `text` but its padding.
fn write_digits(described: Description, bytes: [u8], edit text: [u8]) {
  proved require described.is_valid() and bytes.size == described.layout.byte_count()
  proved require text.size == described.layout.plain_size()

  layout = described.layout
  edit digits = text[..layout.digits]
  encode_digits(layout, bytes, described.spare_bits, edit digits)
  apply_case(described.case, edit digits)
  if not layout.lines.is_empty() { break_lines(layout, edit text[..text.size - layout.padding]) }
}

// The digits start out together at the front of `text`. They're moved to its back, so that each
// line can be brought forward without overwriting a later one.
fn break_lines(layout: Layout, edit text: [u8]) {
  proved require layout.is_valid() and text.size == layout.plain_size() - layout.padding

  var from = text.size - layout.digits, to = 0
  text.copy_items(0, from, layout.digits)
  for i, run in layout.lines {
    invariant from == text.size - layout.digits + digits_in(layout.lines[..i])
    invariant to
      == digits_in(layout.lines[..i]) + breaks_in(layout.lines[..i]) * layout.line_break.size

    proof description.lines_split(layout.lines, i)
    for line in 0..run.count {
      spec done = digits_in(layout.lines[..i]) + line * run.width

      invariant from == text.size - layout.digits + done
      invariant to == done + (breaks_in(layout.lines[..i]) + line) * layout.line_break.size

      text.copy_items(from, to, run.width)
      from += run.width
      to += run.width
      text[to..to + layout.line_break.size].copy_from(layout.line_break)
      to += layout.line_break.size
    }
  }
}

fn encode_digits(layout: Layout, bytes: [u8], spare_bits: u8, edit digits: [u8]) {
  proved require layout.is_valid() and digits.size == layout.digits
  proved require bytes.size == layout.byte_count()

  match layout.alphabet {
    :hex => hex.encode(bytes, spare_bits, edit digits)
    :base64 | :base64_url =>
      base64.encode(bytes, spare_bits, layout.alphabet is :base64_url, edit digits)
    :uuid => identifier.encode_uuid(bytes, edit digits)
    :ulid => identifier.encode_ulid(bytes, edit digits)
  }
}

fn apply_case(case: Case, edit digits: [u8]) {
  proved require if case is :mixed(capitals) { capitals.size == digits.size.ceil_div(8) }

  match case {
    :unchanged => {}
    :upper => for edit digit in digits { digit = digit.upper_ascii() }
    :mixed(capitals) => for i, edit digit in digits {
      if (capitals[i / 8] >> (i % 8)) & 1 == 1 { digit = digit.upper_ascii() }
    }
  }
}

// All that's needed, besides a stretch's bytes, to spell it again exactly. It's stored as:
//
//   1 byte  from the lowest bit: the alphabet plus one (3 bits), the case (2 bits), and a flag for
//           each of the last three parts below. With escapes, the alphabet is plus five.
//   varint  the number of digits, unless it's an identifier
//   bitmap  if the case is mixed, a bit for each digit
//   2 bytes with escapes, the spellings of + and / (4 bits each, from the lowest) and then of =
//   1 byte  the spare bits, if any is set
//   1 byte  the number of = signs after the digits, if there are any
//   lines   if there are several: the line break, with its size before it, then the number of runs
//           of equal lines, and each run's width and count, all as varints
part proofs/description

import cursor { Cursor }
import leb128
import ./damage { Damage }
import ./escape { Spelling, Spellings }
import ./identifier
import ./matcher

// Nothing in a block is longer than the matcher's input.
pub type Count = Int where 0 <= it <= matcher.max_input

// A UUID's dashes count as digits.
pub table Alphabet | label: Str  | fixed_digits: Count? {
  hex              | "hex"       | none
  base64           | "base64"    | none
  base64_url       | "base64url" | none
  uuid             | "UUID"      | identifier.uuid_size
  ulid             | "ULID"      | identifier.ulid_size
}

pub type Case =
  | unchanged  // as the encoder writes it, which is lower case wherever case has no meaning
  | upper
  | mixed(List<u8>)  // a bit for each digit, lowest first, which is set for a capital

// Consecutive lines that have the same number of digits.
pub data LineRun { width: Count, count: Count }

// One line alone doesn't show that a value is wrapped at that width.
pub inline fn LineRun.is_regular(self) -> Bool { @count > 1 }

// Says whether these lines break inside groups of four digits, as base64 has them.
pub inline fn LineRun.splits_groups(self) -> Bool { @width % 4 != 0 }

// What can be seen of a stretch without decoding it.
pub data Layout {
  alphabet: Alphabet,
  digits: Count,
  padding: u8 = 0,
  lines: List<LineRun> = [],  // all but the last line, which has the digits that are left
  line_break: List<u8> = [],  // what stands between two lines, with any indentation
  spellings: Spellings = Spellings {},
}

pub data Description {
  layout: Layout,
  case: Case = :unchanged,
  spare_bits: u8 = 0,  // what the last digits hold beyond a whole byte, at the top of this one
}

// No description begins with this byte, so it can end a series of them.
pub const end_mark: u8 = 0

// This moves base64 and base64url to the two codes that version 1 left unused.
const escaped_offset = 4

const has_spare_bits: u8 = 1 << 5
const has_padding: u8 = 1 << 6
const has_lines: u8 = 1 << 7

pub fn Layout.byte_count(self) -> Count {
  match @alphabet {
    :hex => @digits / 2
    :base64 | :base64_url => @digits * 6 / 8
    :uuid | :ulid => identifier.byte_count
  }
}

// How many digits some lines hold, and how many line breaks follow them.
pub spec fn digits_in(lines: [LineRun]) -> Int { lines.sum(run => run.width * run.count) }
pub spec fn breaks_in(lines: [LineRun]) -> Int { lines.sum(run => run.count) }

spec fn fit_in(lines: [LineRun], digits: Int) -> Bool {
  (every run in lines { run.width > 0 and run.count > 0 }) and digits_in(lines) <= digits
}

// Some text could have this layout.
pub spec fn Layout.is_valid(self) -> Bool {
  (@alphabet.fixed_digits else @digits) == @digits
    and (@spellings.are_plain() or @alphabet is :base64 | :base64_url)
    and fit_in(@lines, @digits)
    and @line_break.size <= if @lines.is_empty() { 0 } else { matcher.max_input }
}

pub spec fn Description.is_valid(self) -> Bool {
  @layout.is_valid()
    and if @case is :mixed(capitals) { capitals.size == @layout.digits.ceil_div(8) } else { true }
}

// Tests a layout that may be anything at all.
pub fn Layout.check(self) -> Bool {
  claim result == @is_valid()

  if (@alphabet.fixed_digits else @digits) != @digits { return false }
  if not (@spellings.are_plain() or @alphabet is :base64 | :base64_url) { return false }
  if @line_break.size > if @lines.is_empty() { 0 } else { matcher.max_input } { return false }
  var digits_left: Count = @digits
  for run in @lines {
    if not (0 < run.width * run.count <= digits_left) { return false }
    digits_left -= run.width * run.count
  }

  true
}

// Each run adds its share, and no part of the lines has more than the whole.
pub proof fn lines_split(lines: [LineRun], i: Int) {
  require 0 <= i < lines.size
  claim digits_in(lines[..i + 1]) == digits_in(lines[..i]) + lines[i].width * lines[i].count
  claim breaks_in(lines[..i + 1]) == breaks_in(lines[..i]) + lines[i].count
  claim 0 <= digits_in(lines[..i]) and digits_in(lines[..i + 1]) <= digits_in(lines)
  claim 0 <= breaks_in(lines[..i]) and breaks_in(lines[..i + 1]) <= breaks_in(lines)
}

proof fn lines_are_few(layout: Layout) {
  require layout.is_valid()
  claim layout.lines.size <= breaks_in(layout.lines) <= layout.digits
}

// The size of the stretch without escapes. What they add depends on its bytes.
pub fn Layout.plain_size(self) -> Size {
  proved require @is_valid()
  claim result == @digits + @padding + breaks_in(@lines) * @line_break.size

  proof lines_are_few(self)
  @digits + @padding + @lines.sum(run => run.count) * @line_break.size
}

pub fn Description.write(self, edit out: List<u8>) {
  proved require @is_valid()
  claim out == old out + @stored()

  case_code: u8 = match @case {
    :unchanged => 0
    :upper => 1
    :mixed(_) => 2
  }

  spellings = @layout.spellings
  offset = if spellings.are_plain() { 0 } else { escaped_offset }
  var first = u8(Int(@layout.alphabet) + 1 + offset) | (case_code << 3)
  if @spare_bits != 0 { first |= has_spare_bits }
  if @layout.padding != 0 { first |= has_padding }
  if not @layout.lines.is_empty() { first |= has_lines }

  prove first == @first_byte()
  out.push(first)
  if @layout.alphabet.fixed_digits is none { leb128.put(edit out, u64(@layout.digits)) }
  if @case is :mixed(capitals) { out.extend(capitals) }
  if not spellings.are_plain() {
    out.push(u8(Int(spellings.plus) + 16 * Int(spellings.slash)))
    out.push(u8(Int(spellings.equals)))
  }

  if @spare_bits != 0 { out.push(@spare_bits) }
  if @layout.padding != 0 { out.push(@layout.padding) }
  if not @layout.lines.is_empty() { @layout.write_lines(edit out) }
}

fn Layout.write_lines(self, edit out: List<u8>) {
  proved require not @lines.is_empty()
  claim out == old out + @stored_lines()

  cursor.put_length_prefixed(edit out, @line_break)
  leb128.put(edit out, u64(@lines.size))
  spec before_runs = out
  for i, run in @lines {
    invariant out == before_runs + @lines[..i].flat_map(stored_run)

    leb128.put(edit out, u64(run.width))
    leb128.put(edit out, u64(run.count))
  }
}

// Returns none at an end mark.
pub fn read(edit input: Cursor) -> Description? fails Damage | cursor.Error {
  claim never panics
  claim if succeeds and result is some(described) { described.is_valid() }
  claim if succeeds { input.rest.size < old input.rest.size }
  claim if (old input.rest).starts_with([end_mark]) {
    succeeds and result is none and old input.rest == [end_mark] + input.rest
  }

  // Reading undoes writing.
  claim every described: Description {
    if described.starts(old input.rest) {
      succeeds and result == described and old input.rest == described.stored() + input.rest
    }
  }

  first = input.u8()
  if first == end_mark { return none }

  code = Int(first & 7) - 1
  has_escapes = code >= Alphabet.all.size
  offset = if has_escapes { escaped_offset } else { 0 }
  alphabet = Alphabet.all.get(code - offset) else fail Damage.malformed
  prove every described: Description {
    if described.starts(old input.rest) {
      first == described.first_byte()
        and alphabet == described.layout.alphabet
        and has_escapes != described.layout.spellings.are_plain()
        and described.is_read_up_to(1, old input.rest, input.rest)
    }
  }

  digits = alphabet.fixed_digits else read_count(edit input)
  prove every described: Description {
    if described.starts(old input.rest) {
      digits == described.layout.digits and described.is_read_up_to(2, old input.rest, input.rest)
    }
  }

  case = read_case(first, digits, edit input)
  prove every described: Description {
    if described.starts(old input.rest) {
      case == described.case and described.is_read_up_to(3, old input.rest, input.rest)
    }
  }

  spellings = if has_escapes { read_spellings(edit input) } else { Spellings {} }
  prove every described: Description {
    if described.starts(old input.rest) {
      spellings == described.layout.spellings
        and described.is_read_up_to(4, old input.rest, input.rest)
    }
  }

  spare_bits = read_if(first & has_spare_bits != 0, edit input)
  padding = read_if(first & has_padding != 0, edit input)
  prove every described: Description {
    if described.starts(old input.rest) {
      spare_bits == described.spare_bits
        and padding == described.layout.padding
        and described.is_read_up_to(6, old input.rest, input.rest)
    }
  }

  var layout = Layout { alphabet, digits, padding, spellings }
  if first & has_lines != 0 { layout.read_lines(edit input) }
  Description { layout, case, spare_bits }
}

inline fn read_case(first: u8, digits: Count, edit input: Cursor) -> Case
    fails Damage | cursor.Error {
  match (first >> 3) & 3 {
    0 => :unchanged
    1 => :upper
    2 => :mixed(input.bytes(digits.ceil_div(8)))
    else => fail Damage.malformed
  }
}

inline fn read_spellings(edit input: Cursor) -> Spellings fails Damage | cursor.Error {
  digits = input.u8()
  plus = Spelling.all.get(digits % 16) else fail Damage.malformed
  slash = Spelling.all.get(digits / 16) else fail Damage.malformed
  equals = Spelling.all.get(input.u8()) else fail Damage.malformed
  Spellings { plus, slash, equals }
}

inline fn read_if(is_stored: Bool, edit input: Cursor) -> u8 fails cursor.Error {
  if is_stored { input.u8() } else { 0 }
}

fn Layout.read_lines(edit self, edit input: Cursor) fails Damage | cursor.Error {
  proved require @is_valid() and @lines.is_empty()
  claim input.rest.size <= old input.rest.size
  claim if succeeds { @is_valid() and @digits == old @digits }
  claim @alphabet == old @alphabet and @padding == old @padding and @spellings == old @spellings
  claim every layout: Layout {
    if layout.lines_start(old input.rest, @digits) {
      succeeds
        and @lines == layout.lines
        and @line_break == layout.line_break
        and old input.rest == layout.stored_lines() + input.rest
    }
  }

  @line_break = input.bytes(read_count(edit input))
  runs = read_count(edit input)
  @lines = read_runs(runs, @digits, edit input)
  if @lines.is_empty() { fail Damage.malformed }
}

fn read_runs(runs: Count, digits: Count, edit input: Cursor) -> List<LineRun>
    fails Damage | cursor.Error {
  claim input.rest.size <= old input.rest.size
  claim if succeeds { fit_in(result, digits) }
  claim every wanted: List<LineRun> {
    if runs_start(wanted, old input.rest, runs, digits) {
      succeeds and result == wanted and old input.rest == wanted.flat_map(stored_run) + input.rest
    }
  }

  var lines = List<LineRun>(), digits_left: Int = digits
  for i in 0..runs {
    invariant 0 <= digits_left == digits - digits_in(lines)
    invariant every run in lines { run.width > 0 and run.count > 0 }
    invariant every wanted: List<LineRun> {
      if runs_start(wanted, old input.rest, runs, digits) {
        lines == wanted[..i] and old input.rest == wanted[..i].flat_map(stored_run) + input.rest
      }
    }

    prove every wanted: List<LineRun> {
      if runs_start(wanted, old input.rest, runs, digits) {
        input.rest.starts_with(stored_run(wanted[i]))
          and 0 < wanted[i].width * wanted[i].count <= digits_left
      }
    } by {
      lines_split(wanted, i)
    }

    run = read_run(edit input)
    if not (0 < run.width * run.count <= digits_left) { fail Damage.malformed }
    digits_left -= run.width * run.count
    lines.push(run)
  }

  lines
}

inline fn read_run(edit input: Cursor) -> LineRun fails Damage | cursor.Error {
  claim every run: LineRun {
    if (old input.rest).starts_with(stored_run(run)) {
      succeeds and result == run and old input.rest == stored_run(run) + input.rest
    }
  }

  width = read_count(edit input)
  LineRun { width, count: read_count(edit input) }
}

pub fn read_count(edit input: Cursor) -> Count fails Damage | cursor.Error {
  claim every count: Count {
    if (old input.rest).starts_with(leb128.encoding(count)) {
      succeeds and result == count and old input.rest == leb128.encoding(count) + input.rest
    }
  }

  Count.of(input.varint_size()) else fail Damage.malformed
}

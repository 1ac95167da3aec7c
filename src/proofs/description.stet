// The bytes that a description is stored as. `write` is proved to add them, and `read` to return
// the description whenever they come next.
part of description

pub spec fn Description.stored(self) -> List<u8> {
  claim result.size > 0

  [u8(@first_byte())]
    + @stored_digits()
    + @stored_capitals()
    + stored_spellings(@layout.spellings)
    + unless_zero(@spare_bits)
    + unless_zero(@layout.padding)
    + @layout.stored_lines()
}

pub proof fn escapes_add_two_bytes_at_most(described: Description) {
  require described.is_valid()

  spec plain = Description {
    ..described,
    layout: Layout { ..described.layout, spellings: Spellings {} },
  }

  claim described.stored().size <= plain.stored().size + 2
}

spec fn Description.first_byte(self) -> Int {
  claim 0 < result < 256

  case_code = match @case {
    :unchanged => 0
    :upper => 1
    :mixed(_) => 2
  }

  Int(@layout.alphabet)
    + 1
    + 4 * Int(not @layout.spellings.are_plain())
    + 8 * case_code
    + 32 * Int(@spare_bits != 0)
    + 64 * Int(@layout.padding != 0)
    + 128 * Int(not @layout.lines.is_empty())
}

spec fn Description.stored_digits(self) -> List<u8> {
  if @layout.alphabet.fixed_digits is none { leb128.encoding(@layout.digits) } else { [] }
}

spec fn Description.stored_capitals(self) -> List<u8> {
  if @case is :mixed(capitals) { capitals } else { [] }
}

spec fn stored_spellings(spellings: Spellings) -> List<u8> {
  if spellings.are_plain() { return [] }
  [u8(Int(spellings.plus) + 16 * Int(spellings.slash)), u8(Int(spellings.equals))]
}

spec fn unless_zero(byte: u8) -> List<u8> {
  if byte == 0 { [] } else { [byte] }
}

spec fn Layout.stored_lines(self) -> List<u8> {
  if @lines.is_empty() { return [] }
  leb128.encoding(@line_break.size)
    + @line_break
    + leb128.encoding(@lines.size)
    + @lines.flat_map(stored_run)
}

spec fn stored_run(run: LineRun) -> List<u8> {
  leb128.encoding(run.width) + leb128.encoding(run.count)
}

// The bytes start with this description. The next two say the same of its lines and their runs.
pub spec fn Description.starts(self, bytes: [u8]) -> Bool {
  @is_valid() and bytes.starts_with(@stored())
}

spec fn Layout.lines_start(self, bytes: [u8], digits: Int) -> Bool {
  @is_valid() and @digits == digits and not @lines.is_empty() and bytes.starts_with(@stored_lines())
}

spec fn runs_start(lines: [LineRun], bytes: [u8], runs: Int, digits: Int) -> Bool {
  lines.size == runs and fit_in(lines, digits) and bytes.starts_with(lines.flat_map(stored_run))
}

// `rest` is what's left of `bytes` once this many of the stored parts have been read.
spec fn Description.is_read_up_to(self, parts: Int, bytes: [u8], rest: [u8]) -> Bool {
  if not @starts(bytes) { return false }
  var left = @layout.stored_lines() + bytes[@stored().size..]
  if parts < 6 { left = unless_zero(@layout.padding) + left }
  if parts < 5 { left = unless_zero(@spare_bits) + left }
  if parts < 4 { left = stored_spellings(@layout.spellings) + left }
  if parts < 3 { left = @stored_capitals() + left }
  if parts < 2 { left = @stored_digits() + left }
  rest == left
}

// Counts what each kind of wrapping wasted, and lays that out as a table.
import unicode
import ./description { Alphabet }

pub data Tally {
  stretches: Int = 0,
  nested: Int = 0,  // how many of them were inside another stretch
  text_bytes: Int = 0,
  decoded_bytes: Int = 0,
  escape_bytes: Int = 0,  // how much shorter their text would be without escapes
}

fn Tally.wasted(self) -> Int { @text_bytes - @decoded_bytes }

inline fn Tally.add(edit self, other: Tally) {
  @stretches += other.stretches
  @nested += other.nested
  @text_bytes += other.text_bytes
  @decoded_bytes += other.decoded_bytes
  @escape_bytes += other.escape_bytes
}

spec fn Tally.is_sum(self, a: Tally, b: Tally) -> Bool {
  @stretches == a.stretches + b.stretches
    and @nested == a.nested + b.nested
    and @text_bytes == a.text_bytes + b.text_bytes
    and @decoded_bytes == a.decoded_bytes + b.decoded_bytes
    and @escape_bytes == a.escape_bytes + b.escape_bytes
}

pub spec fn Tally.escapes_are_waste(self) -> Bool {
  0 <= @escape_bytes <= @text_bytes - @decoded_bytes
}

pub data Report {
  by_alphabet: [Tally; Alphabet.all.size] = [Tally {}; Alphabet.all.size],
  dump_bytes: Int = 0,
  description_bytes: Int = 0,
  unwrapped_bytes: Int = 0,  // all that was given to the matcher
  archive_bytes: Int = 0,
}

pub fn Report.tally(self, alphabet: Alphabet) -> Tally { @by_alphabet[Int(alphabet)] }

pub inline fn Report.count(edit self, alphabet: Alphabet, tally: Tally) {
  claim every kind: Alphabet {
    @tally(kind).is_sum((old self).tally(kind), if kind == alphabet { tally } else { Tally {} })
  }

  claim @exact_waste() == (old self).exact_waste() + tally.text_bytes - tally.decoded_bytes

  @by_alphabet[Int(alphabet)].add(tally)
}

pub fn Report.add(edit self, other: Report) {
  claim every kind: Alphabet {
    @tally(kind).is_sum((old self).tally(kind), other.tally(kind))
  }

  claim @dump_bytes == old @dump_bytes + other.dump_bytes
  claim @archive_bytes == old @archive_bytes + other.archive_bytes
  claim if (old self).adds_up() and other.adds_up() { @adds_up() }

  for alphabet in Alphabet.all { @count(alphabet, other.tally(alphabet)) }
  @dump_bytes += other.dump_bytes
  @description_bytes += other.description_bytes
  @unwrapped_bytes += other.unwrapped_bytes
  @archive_bytes += other.archive_bytes
}

// An inner stretch's text is part of what the outer one decoded to, so nothing is counted twice.
pub fn Report.wasted(self) -> Int {
  claim result == @exact_waste()

  @by_alphabet.sum(tally => tally.wasted())
}

// The same total for claims to use, since it can't overflow.
pub spec fn Report.exact_waste(self) -> Int {
  @by_alphabet.sum(tally => tally.text_bytes - tally.decoded_bytes)
}

// The printed totals make a true sum, and escapes are a part of the waste.
pub spec fn Report.adds_up(self) -> Bool {
  @dump_bytes - @exact_waste() + @description_bytes == @unwrapped_bytes
    and every kind: Alphabet { @tally(kind).escapes_are_waste() }
}

pub fn Report.text(self) -> Text {
  var kinds: List<List<Text>> = [
    ["wrapping", "stretches", "nested", "as text", "as bytes", "wasted", "of dump"],
  ]
  for alphabet in Alphabet.all {
    tally = @tally(alphabet)
    var row: List<Text> = [alphabet.label]
    for number in [tally.stretches, tally.nested, tally.text_bytes, tally.decoded_bytes] {
      row.push(number.with_commas())
    }

    kinds.push(row + @with_share(tally.wasted()))
  }

  var totals: List<List<Text>> = [
    @total_row("dump", @dump_bytes),
    @total_row("- wasted by wrapping", @wasted()),
  ]

  escapes = @by_alphabet.sum(tally => tally.escape_bytes)
  if escapes > 0 { totals.push(@total_row("of which escapes", escapes)) }
  totals += [
    @total_row("+ descriptions", @description_bytes),
    @total_row("= unwrapped", @unwrapped_bytes),
    @total_row("archive", @archive_bytes),
  ]

  alignments: List<unicode.Align> = [:left, :right, :right, :right, :right, :right, :right]
  "{unicode.format_table(kinds, alignments)}\n{unicode.format_table(totals, alignments)}"
}

fn Report.total_row(self, label: Text, bytes: Int) -> List<Text> { [label] + @with_share(bytes) }

fn Report.with_share(self, bytes: Int) -> List<Text> {
  if @dump_bytes == 0 { return [bytes.with_commas(), "-"] }
  [bytes.with_commas(), "{(100.0 * F64(bytes) / F64(@dump_bytes)).to_fixed(1)}%"]
}

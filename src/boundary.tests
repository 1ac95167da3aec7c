import codec
import ./block { BlockSize }
import ./in_memory { pack_into, packed, restored }
import ./samples {
  Escaping, LineBreak, after_steps, base64, base64_url, escaped_breaks, line_breaks,
  mixed_escapings, noise, uuid_for,
}
import ./streams

test "blocks end between values" {
  dump = List.filled_by(50, i => uuid_for(i)).join("\t")
  var archive = List<u8>()
  expect pack_into(dump, 100, edit archive).wasted() == 50 * 20
  expect restored(archive) == dump.bytes
}

test "a value that's longer than a block keeps its inner layer" {
  picture = noise(3000)
  dump = "1\t\\\\x{codec.hex(codec.base64(picture))}\n"
  var archive = List<u8>()
  expect pack_into(dump, each(2100..2104), edit archive).wasted() == 8000 - 3000
  expect archive.contains(picture.last_items(100))
  expect restored(archive) == dump.bytes
}

test "a block doesn't end in the middle of an escaped line break" {
  picture = noise(1200)
  dump = codec.base64_wrapped(picture, 76, `\n`)
  archive = packed(dump, each(1010..1018))
  expect archive.contains(picture.last_items(100))
  expect restored(archive) == dump.bytes
}

// The sizes of an archive's start and of a block's header, as archive.stet describes them.
const start_size = 7
const header_size = 16

// The bytes that a dump's blocks unwrap to, one after another.
fn values_in_blocks(dump: [u8], block_size: BlockSize) -> List<u8> {
  archive = packed(dump, block_size)
  expect restored(archive) == dump
  var values = List<u8>(), frames = archive[start_size..], rest = dump
  while not frames.is_empty() {
    size = Int(frames.load_le32(0))
    separated = streams.split(rest[..size]).streams
    values += separated.long_values + separated.short_values
    rest = rest[size..]
    frames = frames[header_size + Int(frames.load_le32(4))..]
  }

  values
}

// Its base64 starts with a slash, is a third symbols, and ends in ==.
fn bright_picture(size: Size) -> List<u8> {
  var picture = noise(3 * size + 1)
  for i, edit byte in picture {
    if i % 9 < 3 { byte = [u8(0xff), 0xef, 0xfe][i % 9] }
  }

  picture
}

test "an escaped value keeps its groups, wherever in it a block would end" {
  picture = bright_picture(40)
  lines = codec.base64_wrapped(picture, 56, each(escaped_breaks + [""]))
  value = each(mixed_escapings).of(lines)
  dump = concat([" ".repeat(600), each("", "%2C", "%3D", `\u0022`), value])
  for block_size in 600..=dump.size { expect values_in_blocks(dump, block_size) == picture }
}

test "an escaped value that's longer than a block keeps its groups" {
  picture = bright_picture(1000)
  dump = concat(["base64%2C", each(mixed_escapings).of(codec.base64(picture))])
  expect values_in_blocks(dump, each(3000..3020)) == picture
}

test "an escaped inner layer keeps its groups across a block's end" {
  picture = bright_picture(2500)
  escaped = samples.Step.escape(each(mixed_escapings), from: 0)
  outer_layers: List<List<samples.Step>> = [
    [:hex],
    [base64],
    [base64, escaped],
    [base64, :hex],
    [:hex, base64, escaped, :hex],
  ]

  inner_layer = after_steps(picture, [base64, escaped])
  dump = after_steps(inner_layer, each(outer_layers))
  expect values_in_blocks(dump, dump.size * 2 / 3 + each(0, 1, 300, 601)) == picture
}

// The layers around a picture. Their first line is sure to be recognized.
table Nesting   | steps: List<samples.Step> {
  hex           | [:hex]
  base64        | [base64]
  base64_url    | [base64_url]
  hex_in_base64 | [:hex, base64]
  base64_in_hex | [base64, :hex]
  three_deep    | [base64, :hex, base64]
}

// From the shortest line that can start a stretch, to a little more than a run is judged by.
type Width = Int where 16 <= it <= 271

data Lines {
  width: Width,
  first_width: Width? = none,  // The first line may be shorter, as it is after a field's name.
  line_break: Text = "\n",
  escaping: Escaping? = none,
}

fn Lines.of(self, nesting: Nesting, picture: [u8]) -> List<u8> {
  var digits = after_steps(picture, nesting.steps)
  for line in digits.split_off(min(@width, @first_width else @width)).chunks(@width) {
    digits.extend(@line_break)
    digits.extend(line)
  }

  @escaping?.of(digits) else digits
}

// Its base64 starts with MZzo over and over.
fn recognizable(rest: [u8]) -> List<u8> {
  concat([codec.from_base64("MZzo".repeat(64)) else panic("the sample isn't base64"), rest])
}

test "a value in regular lines unwraps as it does in one block, wherever its blocks end" (
  width: Width,
  first_width: Width?,
  line_break: LineBreak,
  escaping: Escaping?,
  nesting: Nesting,
  seed: u8,
  before_the_end: u16,
) {
  lines = Lines { width, first_width, line_break: line_break.text(), escaping }
  value = lines.of(nesting, recognizable(noise(20_000, seed)))
  dump = concat([" ".repeat(20_000 - Int(before_the_end) % 20_000), value])
  expect values_in_blocks(dump, 20_000) == values_in_blocks(dump, dump.size + 1)
}

test "a value keeps its groups if a block would end in its first lines, or between them" {
  picture = recognizable(noise(each(276, 277, 300)))
  lines = Lines { width: 75, first_width: 21, line_break: each(line_breaks) }
  dump = concat([" ".repeat(1000), lines.of(:base64, picture)])
  for block_size in 1000..=dump.size { expect values_in_blocks(dump, block_size) == picture }
}

test "a value keeps its groups if escapes make the rest of a line as long as a whole one" {
  picture = recognizable(noise(20_000, 0))
  escaping = Escaping { plus: 0, slash: 7, equals: 0 }
  lines = Lines { width: 17, escaping }
  expect values_in_blocks(lines.of(:base64, picture), 20_000) == picture
}

test "a value keeps its groups if its next line is only seen as far as the middle of an escape" {
  picture = recognizable(noise(20_000, 36))
  escaping = Escaping { plus: 7, slash: 5, equals: 0 }
  lines = Lines { width: 227, first_width: 31, line_break: `\\r\\n`, escaping }
  expect values_in_blocks(lines.of(:base64, picture), 20_000) == picture

  wide = concat([" ".repeat(100), "q83vEjRWeJCrze8SN\n", "Zz&#43;".repeat(1000)])
  for limit in 130..140 { expect cut_point(wide[..limit + lookahead], limit) == 100 }
}

test "a block doesn't end in a flat area of a value, which wouldn't be recognized by itself" {
  (nesting, flat) = each((Nesting.base64, u8(0xff)), (Nesting.hex, u8(0)))
  picture = recognizable(concat([noise(15_000), List.filled(9000, flat), noise(1000)]))
  dump = Lines { width: each(17..28) }.of(nesting, picture)
  expect values_in_blocks(dump, dump.size * 9 / 10) == picture
}

test "a value keeps its groups if its first lines wouldn't be recognized by themselves" {
  (nesting, flat) = each((Nesting.base64, u8(0xff)), (Nesting.hex, u8(0)))
  picture = concat([List.filled(each(15, 150), flat), recognizable(noise(20_000))])
  lines = Lines {
    width: each(17, 18, 19, 75),
    line_break: each(line_breaks),
    escaping: each(none, mixed_escapings[2]),
  }

  expect values_in_blocks(lines.of(nesting, picture), 20_000) == picture
}

test "a column of values is cut between two of them" {
  dump = [500, 901, 700, 1203, 800].map(size => codec.hex(noise(size))).join("\n")
  expect cut_point(dump, 6000) == 2 * (500 + 901 + 700) + 3
}

test "what only starts like an escape doesn't move a block's end" {
  text = "{" ".repeat(20)}q83vEjRWeJCrze8SNFZ{each("%zz", "&amp;")}"
  expect cut_point(text, 40) == 40
}

import codec
import ./description { Alphabet }
import ./report { Tally }
import ./samples { Escaping, Piece, dump_of, mixed_escapings, noise, uuid_for }
import ./streams

fn fill_from(source: [u8], edit at: Int, edit buffer: List<u8>, size: Size) {
  piece = source[at..].first_items(size - buffer.size)
  buffer.extend(piece)
  at += piece.size
}

fn pack_into(
  dump: [u8],
  block_size: BlockSize,
  edit out: List<u8>,
  sign_off: SignOff? = none,
) -> Report {
  var at = 0
  pack(
    (edit buffer, size) => fill_from(dump, edit at, edit buffer, size),
    bytes => out.extend(bytes),
    block_size,
    sign_off,
  )
}

fn packed(dump: [u8], block_size: BlockSize) -> List<u8> {
  var out = List<u8>()
  _ = pack_into(dump, block_size, edit out)
  out
}

fn restore_into(archive: [u8], edit out: List<u8>) {
  var at = 0
  restore(
    (edit buffer, size) => fill_from(archive, edit at, edit buffer, size),
    bytes => out.extend(bytes),
  )
}

fn restored(archive: [u8]) -> List<u8> {
  var out = List<u8>()
  restore_into(archive, edit out)
  out
}

const rows =
  "1\tann@example.com\tpaid\n2\tbob@example.com\tpaid\n3\tcy@example.com\tlate\n".repeat(3)

test "the format, worked by hand" {
  // This is the published check value of CRC-64/XZ.
  checksum = u64(0x995d_c9bb_df19_39fa).le_bytes()
  expect packed("123456789", 100)
    == concat(["UNWRAP", [2], [9, 0, 0, 0, 9, 0, 0, 0], checksum, "123456789", [0; 8], checksum])
}

test "restoring undoes packing, and only headers are added" (dump: List<u8>, size: u8) {
  block_size = Int(size) + 1
  archive = packed(dump, block_size)
  expect restored(archive) == dump

  // Every block but the last is more than half full.
  expect archive.size <= 23 + dump.size + 16 * dump.size.ceil_div(block_size / 2 + 1)
}

test "a dump may end at the edge of a block or of a batch" {
  dump = rows.bytes[..each(0, 9, 10, 11, 30, 39, 40, 41, 80)]
  expect restored(packed(dump, 10)) == dump
}

test "an archive that's cut short anywhere is refused" {
  archive = packed(rows, 100)
  for size in 0..6 { expect restored(archive[..size]) fails :not_an_archive }
  for size in 6..archive.size { expect restored(archive[..size]) fails :truncated }
}

test "no flipped bit gets a wrong byte written" {
  archive = packed(rows, 100)
  for at in 0..archive.size {
    for bit in 0..8 {
      var damaged = copy archive, out = List<u8>()
      damaged[at] ^= u8(1) << bit
      restore_into(damaged, edit out) catch _ {
        expect rows.bytes.starts_with(out)
        continue
      }

      // A repeat may now point to another copy of the same bytes.
      expect out == rows.bytes
    }
  }
}

test "blocks that are lost, repeated or out of order are noticed" {
  archive = packed("firstother", 5)
  (start, first, second, end) = (archive[..7], archive[7..28], archive[28..49], archive[49..])
  expect restored(concat([start, first, second, end])) == "firstother".bytes
  expect restored(concat([start, second, first, end])) fails :wrong_checksum
  expect restored(concat([start, first, first, second, end])) fails :wrong_checksum
  expect restored(concat([start, first, end])) fails :wrong_checksum
  expect restored(archive + archive) fails :trailing_bytes
}

test "a later version or an oversized block is refused before it's read" {
  expect restored(concat(["UNWRAP", [u8(each(0, 3, 255))]])) fails :unknown_version
  known = u8(each(1, 2))
  expect restored(concat(["UNWRAP", [known], [0xff; 16]])) fails :malformed
  expect restored(concat(["UNWRAP", [known], header(5, 6, 0)])) fails :malformed
}

test "wrapped fields come back from many blocks, and the report adds up" (
  pieces: List<Piece>,
  size: u8,
) {
  dump = dump_of(pieces)
  var archive = List<u8>()
  counts = pack_into(dump, 20 + 8 * Int(size), edit archive)
  expect restored(archive) == dump
  expect counts.dump_bytes == dump.size and counts.archive_bytes == archive.size
  expect dump.size - counts.wasted() + counts.description_bytes == counts.unwrapped_bytes
}

test "a sign-off changes neither the archive nor the report of a complete dump" (
  pieces: List<Piece>,
  size: u8,
) {
  dump = concat([dump_of(pieces), "-- dump complete\n--\n\n"])
  var plain = List<u8>(), checked = List<u8>()
  expect pack_into(dump, Int(size) + 1, edit checked, SignOff("dump complete"))
    == pack_into(dump, Int(size) + 1, edit plain)
  expect checked == plain
}

test "wherever a dump stops before its sign-off, what was written doesn't restore" {
  dump = "{rows}-- dump complete"
  block_size = each(1, 10, 1000)
  for size in 0..dump.size {
    var out = List<u8>()
    expect pack_into(
      dump[..size],
      block_size,
      edit out,
      SignOff("dump complete"),
    ) fails Incomplete { .. }
    expect restored(out) fails :truncated
  }
}

// A value that's sure to be found and worth converting, under up to three more layers of hex.
data Field { kind: Alphabet, size: u8, seed: u8, outer_layers: u8, escaping: Escaping }
data Wrapping { kind: Alphabet, text: Text, byte_count: Int, escape_bytes: Int = 0 }

// Returns each of a field's layers, from the inside out.
fn Field.wrappings(self) -> List<Wrapping> {
  // These first bytes give base64 its capitals, and a digit that its alphabets don't share.
  bytes = concat([[0, 0, 0, 0, 0, 0, 0xff, 0xff, 0xff], noise(30 + @size % 48, @seed)])
  (plain, byte_count) = match @kind {
    :hex => (codec.hex(bytes), bytes.size)
    :base64 => (copy codec.base64_wrapped(bytes, 40, `\n`).trim_suffix(`\n`), bytes.size)
    :base64_url => (codec.base64_url(bytes), bytes.size)
    :uuid => (uuid_for(@seed), 16)
    :ulid => ("01ARZ3NDEKTSV4RR{codec.hex(noise(5, @seed)).upper_ascii()}", 16)
  }

  text = @escaping.of(plain).into_text_lossy()
  escape_bytes = text.size - plain.size
  var layers: List<Wrapping> = [Wrapping { kind: @kind, text, byte_count, escape_bytes }]
  for i in 0..@outer_layers % 4 {
    inner = layers[i].text
    layers.push(Wrapping { kind: :hex, text: codec.hex(inner), byte_count: inner.size })
  }

  layers
}

test "each kind is charged with what was spent on it, over many blocks" (fields: List<Field>) {
  var dump = "", expected = [Tally {}; Alphabet.all.size]
  for field in fields {
    layers = field.wrappings()
    for i, layer in layers {
      edit tally = expected[Int(layer.kind)]
      tally.stretches += 1
      tally.nested += Int(i < layers.size - 1)
      tally.text_bytes += layer.text.size
      tally.decoded_bytes += layer.byte_count
      tally.escape_bytes += layer.escape_bytes
    }

    // The spaces make every block worth packing, and keep its end away from a value's lines.
    dump.add("'{layers[layers.size - 1].text}'".pad_end(2500))
  }

  var archive = List<u8>()
  expect pack_into(dump, 5000, edit archive).by_alphabet == expected
}

test "blocks end between values" {
  dump = List.filled_by(50, i => uuid_for(i)).join("\t")
  var archive = List<u8>()
  expect pack_into(dump, 100, edit archive).wasted() == 50 * 20
  expect restored(archive) == dump.bytes
}

test "a value that's longer than a block keeps its inner layer" {
  picture = noise(3000)
  dump = "1\t\\\\x{codec.hex(codec.base64(picture))}\n"
  var archive = List<u8>()
  expect pack_into(dump, each(2100..2104), edit archive).wasted() == 8000 - 3000
  expect archive.contains(picture.last_items(100))
  expect restored(archive) == dump.bytes
}

test "a block doesn't end in the middle of an escaped line break" {
  picture = noise(1200)
  dump = codec.base64_wrapped(picture, 76, `\n`)
  archive = packed(dump, each(1010..1018))
  expect archive.contains(picture.last_items(100))
  expect restored(archive) == dump.bytes
}

// The bytes that a dump's blocks unwrap to, one after another.
fn values_in_blocks(dump: [u8], block_size: BlockSize) -> List<u8> {
  archive = packed(dump, block_size)
  expect restored(archive) == dump
  var values = List<u8>(), frames = archive[magic.size + 1..], rest = dump
  while not frames.is_empty() {
    size = Int(frames.load_le32(0))
    separated = streams.split(rest[..size]).streams
    values += separated.long_values + separated.short_values
    rest = rest[size..]
    frames = frames[header_size + Int(frames.load_le32(4))..]
  }

  values
}

// Its base64 starts with a slash, is a third symbols, and ends in ==.
fn bright_picture(size: Size) -> List<u8> {
  var picture = noise(3 * size + 1)
  for i, edit byte in picture {
    if i % 9 < 3 { byte = [u8(0xff), 0xef, 0xfe][i % 9] }
  }

  picture
}

test "an escaped value keeps its groups, wherever in it a block would end" {
  picture = bright_picture(40)
  lines = codec.base64_wrapped(picture, 56, each("", "%0A", "%0d%0a", `\\n`))
  value = each(mixed_escapings).of(lines)
  dump = concat([" ".repeat(600), each("", "%2C", "%3D", `\u0022`), value])
  for block_size in 600..=dump.size { expect values_in_blocks(dump, block_size) == picture }
}

test "so does one that's longer than a block" {
  picture = bright_picture(1000)
  dump = concat(["base64%2C", each(mixed_escapings).of(codec.base64(picture))])
  expect values_in_blocks(dump, each(3000..3020)) == picture
}

test "so does one in an inner layer" {
  picture = bright_picture(2500)
  escaping = each(mixed_escapings)
  var dump = escaping.of(codec.base64(picture))
  for layer in each("hex", "base64", "escaped", "base64 hex", "hex escaped hex").words() {
    dump = match layer {
      "hex" => codec.hex(dump).into_bytes()
      "base64" => codec.base64(dump).into_bytes()
      else => escaping.of(codec.base64(dump))
    }
  }

  expect values_in_blocks(dump, dump.size * 2 / 3 + each(0, 1, 300, 601)) == picture
}

// The layers around a picture, from the inside out. Their first line is sure to be recognized.
table Nesting   | layers: Str {
  hex           | "hex"
  base64        | "base64"
  base64_url    | "base64url"
  hex_in_base64 | "hex base64"
  base64_in_hex | "base64 hex"
  three_deep    | "base64 hex base64"
}

const line_breaks = ["\n", "\r\n", "\n ", `\n`, `\\r\\n`, "%0A", "%0d%0a", "\r\n                "]

// The first line may be shorter, as it is after a field's name.
data Lines { extra_width: u8, first_extra_width: u8?, line_break: u8, escaping: Escaping? }

fn Lines.of(self, nesting: Nesting, picture: [u8]) -> List<u8> {
  var digits = copy picture
  for layer in nesting.layers.words() {
    digits = match layer {
      "hex" => codec.hex(digits).into_bytes()
      "base64" => codec.base64(digits).into_bytes()
      else => codec.base64_url(digits).into_bytes()
    }
  }

  width = 16 + Int(@extra_width)
  first_width = min(width, 16 + Int(@first_extra_width else @extra_width))
  for line in digits.split_off(first_width).chunks(width) {
    digits.extend(line_breaks[@line_break % line_breaks.size])
    digits.extend(line)
  }

  @escaping?.of(digits) else digits
}

// Its base64 starts with MZzo over and over.
fn recognizable(rest: [u8]) -> List<u8> {
  concat([codec.from_base64("MZzo".repeat(64)) else panic("the sample isn't base64"), rest])
}

test "a value in regular lines unwraps as it does in one block, wherever its blocks end" (
  lines: Lines,
  nesting: Nesting,
  seed: u8,
  before_the_end: u16,
) {
  value = lines.of(nesting, recognizable(noise(20_000, seed)))
  dump = concat([" ".repeat(20_000 - Int(before_the_end) % 20_000), value])
  expect values_in_blocks(dump, 20_000) == values_in_blocks(dump, dump.size + 1)
}

test "so does one whose first lines, or a break between them, have a block's end" {
  picture = recognizable(noise(each(276, 277, 300)))
  lines = Lines {
    extra_width: 59,
    first_extra_width: 5,
    line_break: u8(each(0..8)),
    escaping: none,
  }

  dump = concat([" ".repeat(1000), lines.of(:base64, picture)])
  for block_size in 1000..=dump.size { expect values_in_blocks(dump, block_size) == picture }
}

test "so does one whose escapes make the rest of a line as long as a whole one" {
  picture = recognizable(noise(20_000, 0))
  escaping = Escaping { plus: 0, slash: 7, equals: 0 }
  lines = Lines { extra_width: 1, first_extra_width: none, line_break: 0, escaping }
  expect values_in_blocks(lines.of(:base64, picture), 20_000) == picture
}

test "so does one whose next line is only seen as far as the middle of an escape" {
  picture = recognizable(noise(20_000, 36))
  escaping = Escaping { plus: 7, slash: 5, equals: 0 }
  lines = Lines { extra_width: 211, first_extra_width: 15, line_break: 4, escaping }
  expect values_in_blocks(lines.of(:base64, picture), 20_000) == picture

  wide = concat([" ".repeat(100), "q83vEjRWeJCrze8SN\n", "Zz&#43;".repeat(1000)])
  for limit in 130..140 {
    expect boundary.cut_point(wide[..limit + boundary.lookahead], limit) == 100
  }
}

test "so does one with a flat area at a block's end, which wouldn't be recognized by itself" {
  (nesting, flat) = each((Nesting.base64, u8(0xff)), (Nesting.hex, u8(0)))
  picture = recognizable(concat([noise(15_000), List.filled(9000, flat), noise(1000)]))
  lines = Lines {
    extra_width: u8(each(1..12)),
    first_extra_width: none,
    line_break: 0,
    escaping: none,
  }

  dump = lines.of(nesting, picture)
  expect values_in_blocks(dump, dump.size * 9 / 10) == picture
}

test "so does one whose first lines wouldn't be recognized by themselves" {
  (nesting, flat) = each((Nesting.base64, u8(0xff)), (Nesting.hex, u8(0)))
  picture = concat([List.filled(each(15, 150), flat), recognizable(noise(20_000))])
  lines = Lines {
    extra_width: u8(each(1, 2, 3, 59)),
    first_extra_width: none,
    line_break: u8(each(0..8)),
    escaping: each(none, mixed_escapings[2]),
  }

  expect values_in_blocks(lines.of(nesting, picture), 20_000) == picture
}

test "a column of values is cut between two of them" {
  dump = [500, 901, 700, 1203, 800].map(size => codec.hex(noise(size))).join("\n")
  expect boundary.cut_point(dump, 6000) == 2 * (500 + 901 + 700) + 3
}

test "what only starts like an escape doesn't move a block's end" {
  text = "{" ".repeat(20)}q83vEjRWeJCrze8SNFZ{each("%zz", "&amp;")}"
  expect boundary.cut_point(text, 40) == 40
}

// Backups outlive releases, so this archive has to stay readable. It has every part of the format.
test "an archive of version 1 still restores" {
  stored = [
    "554e5752415001ed000000a5000000281bd478e35ef61b090a90090930780a090a2727070870000103010102",
    "002325f01404000d00311b9108200060000320000c00e2421001020d0a021c0118012131600000006d63fc36",
    "123e4567e89b12d3a45642661417400001563e3ab5d3d6764c61efb99302bd5bda39a3ee5e6b4b0d3255bfef",
    "95abcdef12345678909bed39362f13f0d00fbf666f6f6261728a00f0099e107d9d372bb6826bd81d3542a419",
    "d69e107d9d372bb6820001000000000000000000281bd478e35ef61b",
  ]

  dump = [
    "123e4567-e89b-12d3-a456-426614174000\t01ARZ3NDEKTSV4RRFFQ69G5FAV\t0xDa39A3eE5e6B4b0d3255bFef956",
    "q83vEjRWeJCb7Tk2LxPw0A-_Zm9vYmFy\t123E4567-E89B-12D3-A456-426614174000",
    "'OWUxMDdkOWQzNzJiYjY4MjZiZDgx\r\nZDM1NDJhNDE5ZDY5ZTEwN2Q5\r\nZDM3MmJiNjgyNh='",
  ]

  archive = codec.from_hex(stored.join("")) else panic("the sample isn't hex")
  expect restored(archive) == dump.join("\n").bytes
}

// This one has to stay readable too. It has every spelling of each symbol.
test "an archive of version 2 still restores" {
  stored = [
    "554e57524150025e0200007b000000fd17b11f9bdd2b0a0c0517090200000d06270001020000af014ef803e6",
    "1a000510020325304101100100e61a13061c002824071c002835081c002846091c0028570a1c0028680b1c00",
    "2879001c00288a031c00289b041c0019a0180117b3180170471b0007010000f8011584abcdef123456789010",
    "003f0fbf662600d101106f0001000000000000000000fd17b11f9bdd2b0a",
  ]

  var dump = List<u8>()
  for i in u8(0)..12 {
    dump += Escaping { plus: i, slash: i, equals: i + 3 }.of("q83vEjRWeJCrze8S%0ANFZ4kA+/Zh==\t")
  }

  dump.extend("q83vEjRWeJCrze8SNFZ4kA-_Zm8%3D")
  archive = codec.from_hex(stored.join("")) else panic("the sample isn't hex")
  expect restored(archive) == dump
}

import codec
import ./description { Alphabet }
import ./in_memory { pack_into, packed, restore_into, restored }
import ./report { Tally }
import ./samples { Escaping, Piece, dump_of, noise, uuid_for }

const rows =
  "1\tann@example.com\tpaid\n2\tbob@example.com\tpaid\n3\tcy@example.com\tlate\n".repeat(3)

test "the format, worked by hand" {
  // This is the published check value of CRC-64/XZ.
  checksum = u64(0x995d_c9bb_df19_39fa).le_bytes()
  expect packed("123456789", 100)
    == concat(["UNWRAP", [2], [9, 0, 0, 0, 9, 0, 0, 0], checksum, "123456789", [0; 8], checksum])
}

test "restoring undoes packing, and only headers are added" (dump: List<u8>, size: u8) {
  block_size = Int(size) + 1
  archive = packed(dump, block_size)
  expect restored(archive) == dump

  // Every block but the last is more than half full.
  expect archive.size <= 23 + dump.size + 16 * dump.size.ceil_div(block_size / 2 + 1)
}

test "a dump may end at the edge of a block or of a batch" {
  dump = rows.bytes[..each(0, 9, 10, 11, 30, 39, 40, 41, 80)]
  expect restored(packed(dump, 10)) == dump
}

test "an archive that's cut short anywhere is refused" {
  archive = packed(rows, 100)
  for size in 0..6 { expect restored(archive[..size]) fails :not_an_archive }
  for size in 6..archive.size { expect restored(archive[..size]) fails :truncated }
}

test "no flipped bit gets a wrong byte written" {
  archive = packed(rows, 100)
  for at in 0..archive.size {
    for bit in 0..8 {
      var damaged = copy archive, out = List<u8>()
      damaged[at] ^= u8(1) << bit
      restore_into(damaged, edit out) catch _ {
        expect rows.bytes.starts_with(out)
        continue
      }

      // A repeat may now point to another copy of the same bytes.
      expect out == rows.bytes
    }
  }
}

test "blocks that are lost, repeated or out of order are noticed" {
  archive = packed("firstother", 5)
  (start, first, second, end) = (archive[..7], archive[7..28], archive[28..49], archive[49..])
  expect restored(concat([start, first, second, end])) == "firstother".bytes
  expect restored(concat([start, second, first, end])) fails :wrong_checksum
  expect restored(concat([start, first, first, second, end])) fails :wrong_checksum
  expect restored(concat([start, first, end])) fails :wrong_checksum
  expect restored(archive + archive) fails :trailing_bytes
}

test "a later version or an oversized block is refused before it's read" {
  expect restored(concat(["UNWRAP", [u8(each(0, 3, 255))]])) fails :unknown_version
  known = u8(each(1, 2))
  expect restored(concat(["UNWRAP", [known], [0xff; 16]])) fails :malformed
  expect restored(concat(["UNWRAP", [known], header(5, 6, 0)])) fails :malformed
}

test "wrapped fields come back from many blocks, and the report adds up" (
  pieces: List<Piece>,
  size: u8,
) {
  dump = dump_of(pieces)
  var archive = List<u8>()
  counts = pack_into(dump, 20 + 8 * Int(size), edit archive)
  expect restored(archive) == dump
  expect counts.dump_bytes == dump.size and counts.archive_bytes == archive.size
  expect dump.size - counts.wasted() + counts.description_bytes == counts.unwrapped_bytes
}

test "a sign-off changes neither the archive nor the report of a complete dump" (
  pieces: List<Piece>,
  size: u8,
) {
  dump = concat([dump_of(pieces), "-- dump complete\n--\n\n"])
  var plain = List<u8>(), checked = List<u8>()
  expect pack_into(dump, Int(size) + 1, edit checked, SignOff("dump complete"))
    == pack_into(dump, Int(size) + 1, edit plain)
  expect checked == plain
}

test "wherever a dump stops before its sign-off, what was written doesn't restore" {
  dump = "{rows}-- dump complete"
  block_size = each(1, 10, 1000)
  for size in 0..dump.size {
    var out = List<u8>()
    expect pack_into(
      dump[..size],
      block_size,
      edit out,
      SignOff("dump complete"),
    ) fails Incomplete { .. }
    expect restored(out) fails :truncated
  }
}

// A value that's sure to be found and worth converting, under up to three more layers of hex.
data Field { kind: Alphabet, size: u8, seed: u8, outer_layers: u8, escaping: Escaping }
data Wrapping { kind: Alphabet, text: Text, byte_count: Int, escape_bytes: Int = 0 }

// Returns each of a field's layers, from the inside out.
fn Field.wrappings(self) -> List<Wrapping> {
  // These first bytes give base64 its capitals, and a digit that its alphabets don't share.
  bytes = concat([[0, 0, 0, 0, 0, 0, 0xff, 0xff, 0xff], noise(30 + @size % 48, @seed)])
  (plain, byte_count) = match @kind {
    :hex => (codec.hex(bytes), bytes.size)
    :base64 => (copy codec.base64_wrapped(bytes, 40, `\n`).trim_suffix(`\n`), bytes.size)
    :base64_url => (codec.base64_url(bytes), bytes.size)
    :uuid => (uuid_for(@seed), 16)
    :ulid => ("01ARZ3NDEKTSV4RR{codec.hex(noise(5, @seed)).upper_ascii()}", 16)
  }

  text = @escaping.of(plain).into_text_lossy()
  escape_bytes = text.size - plain.size
  var layers: List<Wrapping> = [Wrapping { kind: @kind, text, byte_count, escape_bytes }]
  for i in 0..@outer_layers % 4 {
    inner = layers[i].text
    layers.push(Wrapping { kind: :hex, text: codec.hex(inner), byte_count: inner.size })
  }

  layers
}

test "each kind is charged with what was spent on it, over many blocks" (fields: List<Field>) {
  var dump = "", expected = [Tally {}; Alphabet.all.size]
  for field in fields {
    layers = field.wrappings()
    for i, layer in layers {
      edit tally = expected[Int(layer.kind)]
      tally.stretches += 1
      tally.nested += Int(i < layers.size - 1)
      tally.text_bytes += layer.text.size
      tally.decoded_bytes += layer.byte_count
      tally.escape_bytes += layer.escape_bytes
    }

    // The spaces make every block worth packing, and keep its end away from a value's lines.
    dump.add("'{layers[layers.size - 1].text}'".pad_end(2500))
  }

  var archive = List<u8>()
  expect pack_into(dump, 5000, edit archive).by_alphabet == expected
}

// Backups outlive releases, so this archive has to stay readable. It has every part of the format.
test "an archive of version 1 still restores" {
  stored = [
    "554e5752415001ed000000a5000000281bd478e35ef61b090a90090930780a090a2727070870000103010102",
    "002325f01404000d00311b9108200060000320000c00e2421001020d0a021c0118012131600000006d63fc36",
    "123e4567e89b12d3a45642661417400001563e3ab5d3d6764c61efb99302bd5bda39a3ee5e6b4b0d3255bfef",
    "95abcdef12345678909bed39362f13f0d00fbf666f6f6261728a00f0099e107d9d372bb6826bd81d3542a419",
    "d69e107d9d372bb6820001000000000000000000281bd478e35ef61b",
  ]

  dump = [
    "123e4567-e89b-12d3-a456-426614174000\t01ARZ3NDEKTSV4RRFFQ69G5FAV\t0xDa39A3eE5e6B4b0d3255bFef956",
    "q83vEjRWeJCb7Tk2LxPw0A-_Zm9vYmFy\t123E4567-E89B-12D3-A456-426614174000",
    "'OWUxMDdkOWQzNzJiYjY4MjZiZDgx\r\nZDM1NDJhNDE5ZDY5ZTEwN2Q5\r\nZDM3MmJiNjgyNh='",
  ]

  archive = codec.from_hex(stored.join("")) else panic("the sample isn't hex")
  expect restored(archive) == dump.join("\n").bytes
}

// This one has to stay readable too. It has every spelling of each symbol.
test "an archive of version 2 still restores" {
  stored = [
    "554e57524150025e0200007b000000fd17b11f9bdd2b0a0c0517090200000d06270001020000af014ef803e6",
    "1a000510020325304101100100e61a13061c002824071c002835081c002846091c0028570a1c0028680b1c00",
    "2879001c00288a031c00289b041c0019a0180117b3180170471b0007010000f8011584abcdef123456789010",
    "003f0fbf662600d101106f0001000000000000000000fd17b11f9bdd2b0a",
  ]

  var dump = List<u8>()
  for i in u8(0)..12 {
    dump += Escaping { plus: i, slash: i, equals: i + 3 }.of("q83vEjRWeJCrze8S%0ANFZ4kA+/Zh==\t")
  }

  dump.extend("q83vEjRWeJCrze8SNFZ4kA-_Zm8%3D")
  archive = codec.from_hex(stored.join("")) else panic("the sample isn't hex")
  expect restored(archive) == dump
}

import codec
import ./samples { Escaping, Piece, dump_of, noise }

fn streams_of(block: [u8]) -> Streams { split(block).streams }

test "the streams, worked by hand" {
  expect streams_of("id=00112233445566FF;") == Streams {
    text: "id=;".bytes,
    gaps: [3],
    descriptions: [0b01_001, 16, 0, 0],
    short_values: [0x00, 0x11, 0x22, 0x33, 0x44, 0x55, 0x66, 0xff],
  }
}

test "joining undoes splitting" (pieces: List<Piece>) {
  dump = dump_of(pieces)
  expect streams_of(dump).join(dump.size) == dump
}

test "short and long values are kept apart" {
  streams = streams_of("{codec.hex(noise(64))},{codec.hex(noise(65))}")
  expect streams.short_values == noise(64) and streams.long_values == noise(65)
}

test "a stretch that overruns its block is refused" {
  expect streams_of("id=00112233445566FF").join(18) fails Damage.malformed
}

test "escapes that overrun their block are refused" {
  streams = Streams { gaps: [0], descriptions: [6, 4, 0x70, 0, 0, 0], short_values: [0xff; 3] }
  expect streams.join(12) == "%2F%2F%2F%2F".bytes
  expect streams.join(each(4, 11)) fails Damage.malformed
}

test "damaged descriptions never cause a panic" (pieces: List<Piece>, at: u16, byte: u8) {
  dump = dump_of(pieces)
  var streams = streams_of(dump)
  streams.descriptions[Int(at) % streams.descriptions.size] = byte
  joined = streams.join(dump.size) catch _ { return }
  expect joined.size == dump.size
}

test "a stretch is left alone if its description would cost all that it saves" {
  // Seventeen digits save five bytes. The second gap takes one byte more to write than the first.
  digits = "q83vEjRWeJCrze8SA"
  expect streams_of(" ".repeat(127) + digits).short_values.size == 12
  expect streams_of(" ".repeat(128) + digits).short_values.size == 0
}

test "layers are found inside layers" {
  picture = noise(300)
  json = "\{\"owner\": \"{codec.hex(noise(20))}\", \"photo\": \"{codec.base64(picture)}\"}"
  dump = "7\t\\\\x{codec.hex(json)}\n"
  streams = streams_of(dump)
  expect streams.text == "7\t\\\\x\n".bytes
  expect streams.short_values == noise(20)
  expect streams.long_values == concat([`{"owner": "", "photo": "`, picture, `"}`])
  expect streams.join(dump.size) == dump
}

test "an escaped value unwraps to the same bytes as a plain one, at every layer" (
  size: u8,
  seed: u8,
  escaping: Escaping,
) {
  // These first bytes make the value begin with a slash.
  picture = concat([[0xff, 0xd8, 0xff], [0; 30], noise(size, seed)])
  var dump = copy picture
  for _ in 0..each(1..=4) { dump = escaping.of(codec.base64(dump)) }
  streams = streams_of(dump)
  expect streams.text.is_empty() and streams.short_values + streams.long_values == picture
  expect streams.join(dump.size) == dump
}

fn in_hex(bytes: [u8], layers: Int) -> List<u8> {
  if layers <= 0 { bytes } else { in_hex(codec.hex(bytes), layers - 1) }
}

test "unwrapping stops after four layers" {
  layers = each(1..=6)
  dump = in_hex(noise(70), layers)
  streams = streams_of(dump)
  expect streams.long_values == in_hex(noise(70), layers - 4)
  expect streams.join(dump.size) == dump
}

test "an archive can't make restoring go deeper than that" {
  four = Streams {
    gaps: [0, 0, 0, 0],
    descriptions: [1, 32, 1, 16, 1, 8, 1, 4, 0, 0, 0, 0, 0],
    short_values: "07".bytes,
  }

  five = Streams {
    gaps: [0, 0, 0, 0, 0],
    descriptions: [1, 32, 1, 16, 1, 8, 1, 4, 1, 2, 0, 0, 0, 0, 0, 0],
    short_values: [7],
  }

  expect four.join(32) == in_hex([7], 5)
  expect five.join(32) fails Damage.malformed
}

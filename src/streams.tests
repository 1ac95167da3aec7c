import codec
import ./samples { Piece, dump_of, noise }

test "the streams, worked by hand" {
  expect split("id=00112233445566FF;") == Streams {
    text: "id=;".bytes,
    gaps: [3],
    descriptions: [0b01_001, 16, 0],
    short_values: [0x00, 0x11, 0x22, 0x33, 0x44, 0x55, 0x66, 0xff],
  }
}

test "joining undoes splitting" (pieces: List<Piece>) {
  dump = dump_of(pieces)
  expect split(dump).join(dump.size) == dump
}

test "short and long values are kept apart" {
  streams = split("{codec.hex(noise(64))},{codec.hex(noise(65))}")
  expect streams.short_values == noise(64) and streams.long_values == noise(65)
}

test "a stretch that overruns its block is refused" {
  expect split("id=00112233445566FF").join(18) fails Damage.malformed
}

test "damaged descriptions never cause a panic" (pieces: List<Piece>, at: u16, byte: u8) {
  dump = dump_of(pieces)
  var streams = split(dump)
  streams.descriptions[Int(at) % streams.descriptions.size] = byte
  joined = streams.join(dump.size) catch _ { return }
  expect joined.size == dump.size
}

test "a stretch is left alone if its description would cost all that it saves" {
  // Sixteen digits save four bytes. The second gap takes one byte more to write than the first.
  digits = "q83vEjRWeJCrze8S"
  expect split(" ".repeat(127) + digits).short_values.size == 12
  expect split(" ".repeat(128) + digits).short_values.size == 0
}

import codec
import ./samples { Piece, dump_of, noise }

test "restoring undoes packing" (input: List<u8>, copies: u8) {
  dump = input.repeat(copies % 4)
  expect restore(pack(dump).body, dump.size) == dump
}

test "noise is stored as it is" { expect pack(noise(500)).body == noise(500) }

test "a block that's stored as it is has nothing counted as wasted" {
  uuid = "123e4567-e89b-12d3-a456-426614174000"
  expect pack(uuid) == Packed {
    body: uuid.bytes,
    counts: Report { dump_bytes: 36, unwrapped_bytes: 36, archive_bytes: 36 },
  }

  expect pack("{uuid}\t{uuid}").counts.wasted() == 40
}

test "the check after packing refuses a body that's damaged or another block's" {
  dump = "all work and no play ".repeat(9)
  body = pack(dump).body
  expect restores_to(body, dump)
  expect not restores_to(body[1..], dump)
  expect not restores_to(body, dump.replace("play", "rest"))
}

test "wrapped fields come back" (pieces: List<Piece>) {
  dump = dump_of(pieces)
  expect restore(pack(dump).body, dump.size) == dump
}

test "a picture is stored once, however its copies are spelled" {
  picture = noise(5000)
  spellings = [
    codec.hex(picture),
    codec.hex(picture).upper_ascii(),
    codec.base64(picture),
    codec.base64_url(picture),
    codec.base64_wrapped(picture),
  ]
  expect pack(spellings.join("\t")).body.size < picture.size + 100
}

test "a picture in capital hex is halved, even if it starts with several As" {
  picture = concat([[0xaa; 3], noise(5000)])
  expect pack("0x{codec.hex(picture).upper_ascii()}").body.size < picture.size + 50
}

test "a stream that's larger than its block is refused" {
  var body = List<u8>()
  for _ in 0..5 { write_stream(List.filled(300, u8(0)), :skimming, edit body) }
  expect read_streams(body, 1499).size() == 1500
  expect read_streams(body, 1498) fails Damage.malformed
}

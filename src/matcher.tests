import ./samples { noise }

fn plain_count(packed: [u8], edit at: Int, half: u8) -> Int {
  if half < 15 { return half }
  15 + Int(leb128.read(packed, edit at) else panic("a count is cut short"))
}

// Follows the format a byte at a time, in case `compress` and `expand` share a mistake.
fn plain_expand(packed: [u8]) -> List<u8> {
  var out = List<u8>(), at = 0
  loop {
    halves = packed[at]
    at += 1
    count = plain_count(packed, edit at, halves / 16)
    out.extend(packed[at..at + count])
    at += count
    if at == packed.size { return out }

    width = 2 + Int(packed[at] % 2)
    distance = Int(packed[at..at + width].load_le64_padded()) / 2
    at += width
    length = 4 + plain_count(packed, edit at, halves % 16)
    for _ in 0..length { out.push(out[out.size - distance]) }
  }
}

test "the format, worked by hand" {
  expect compress("", :every_byte) == [0]
  expect compress("abc", :every_byte) == [0x30, 'a', 'b', 'c']
  expect compress("abcabcabcabc!", :every_byte) == [0x35, 'a', 'b', 'c', 6, 0, 0x10, '!']
}

type Piece = fresh(u8) | again(distance: u8, length: u8)

test "expanding undoes compressing" (pieces: List<Piece>, search: Search) {
  var input = List<u8>()
  for i, piece in pieces {
    match piece {
      :fresh(size) => input.extend(noise(size, i))
      :again(distance, length) => if distance < input.size {
        for _ in 0..length { input.push(input[input.size - 1 - distance]) }
      }
    }
  }

  packed = compress(input, search)
  expect expand(packed, input.size) == input
  expect plain_expand(packed) == input
}

test "a second copy of a picture is found, on either side of the longest short distance" {
  picture = noise(each(far_distance - 1, far_distance, far_distance + 1))
  packed = compress(picture + picture, each(Search.all))
  expect packed.size < picture.size + 20
  expect expand(packed, 2 * picture.size) == picture + picture
  expect plain_expand(packed) == picture + picture
}

test "steps that reach outside the input or the output are refused" {
  expect expand([0x10, 'a', 2, 0, 0], 5) == "aaaaa".bytes
  expect expand([0x10, 'a', 0, 0, 0], 5) fails :malformed
  expect expand([0x10, 'a', 4, 0, 0], 5) fails :malformed
  expect expand([0x10, 'a', 2, 0, 0], 4) fails :malformed
  expect expand([0x10, 'a', 2, 0], 5) fails :malformed
  expect expand([0x10, 'a', 2, 0, 0, 0], 5) fails :malformed
  expect expand([0xf0, 0xff, 0xff, 0xff, 0xff, 0x7f], 5) fails :malformed
}

test "skimming ends after the noise, even if what follows has no anchors" {
  input = noise(1000) + each([u8(0xff)].repeat(6000), "17\t42\n".bytes.repeat(1000))
  expect compress(input, :skimming).size < 1600
}

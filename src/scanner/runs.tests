test "the vector search agrees with a plain one" (runs: List<(u8, u8)>) {
  var text = List<u8>()
  for (byte, count) in runs { text.grow_by(count % 20, byte) }

  plain = List.filled_by(max(text.size - 15, 0), start => {
    text[start..start + 16].all(c => c.is_letter() or c.is_digit() or "+/-_".bytes.has(c))
  })

  expect find_run(text, 0)?.start == plain.find(true)
}

test "the shortest run is found at any offset, and a shorter one isn't" {
  digits = "9e107d9d372bb682"
  for offset in 0..130 {
    (before, after) = (" ".repeat(offset), " ".repeat(130 - offset))
    expect find_run("{before}{digits}{after}", 0)?.start == offset
    expect find_run("{before}{digits[..15]}{after}", 0) is none
  }
}

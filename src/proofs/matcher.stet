// The matcher's format, in the words that its claims use. `compress` is proved to write bytes that
// stand for its input, and `expand` to return whatever its bytes stand for.
part of matcher

// A number in the packed bytes, and where it ends.
spec data Field { value: Int, end: Int }

spec fn count_at(packed: [u8], at: Int, half: Int) -> Field? {
  claim if result is some(count) { count.value >= 0 and 0 <= at <= count.end <= packed.size }

  if not (0 <= at <= packed.size and half >= 0) { return none }
  if half < 15 { return Field { value: half, end: at } }
  size = leb128.end(packed[at..], 0)
  if size == 0 { return none }
  Field { value: 15 + leb128.first(packed[at..]), end: at + size }
}

spec fn distance_at(packed: [u8], at: Int) -> Field? {
  claim if result is some(distance) { at < distance.end <= packed.size }

  if not (0 <= at and at + 2 <= packed.size) { return none }
  low = packed[at] + 256 * packed[at + 1]
  if low % 2 == 0 { return Field { value: low / 2, end: at + 2 } }
  if at + 2 == packed.size { return none }
  Field { value: low / 2 + 32_768 * packed[at + 2], end: at + 3 }
}

// The bytes from `start` to `end` are the same as those `distance` before them.
spec fn repeats(bytes: [u8], start: Int, end: Int, distance: Int) -> Bool {
  0 < distance <= start <= end <= bytes.size
    and every i in start..end { bytes[i] == bytes[i - distance] }
}

// The steps from `at` on stand for the input from `filled` on.
spec fn stands_for(packed: [u8], at: Int, input: [u8], filled: Int) -> Bool {
  decreases packed.size - at

  if not (0 <= at < packed.size and 0 <= filled) { return false }
  count = count_at(packed, at + 1, packed[at] / 16) else return false
  (literals_end, start) = (count.end + count.value, filled + count.value)
  if literals_end > packed.size or start > input.size { return false }
  if packed[count.end..literals_end] != input[filled..start] { return false }
  if start == input.size { return literals_end == packed.size }

  distance = distance_at(packed, literals_end) else return false
  extra = count_at(packed, distance.end, packed[at] % 16) else return false
  end = start + 4 + extra.value
  repeats(input, start, end, distance.value) and stands_for(packed, extra.end, input, end)
}

// A step starts at `at`, and has these literals, which end at `end`.
spec fn has_literals(packed: [u8], at: Int, literals: [u8], low_half: Int, end: Int) -> Bool {
  0 <= at < end <= packed.size
    and packed[at] % 16 == low_half
    and count_at(packed, at + 1, packed[at] / 16) is some(count)
    and count.value == literals.size
    and count.end + count.value == end
    and packed[count.end..end] == literals
}

// Two words with the same key start with the same six bytes.
proof fn same_key(input: [u8], a: Int, b: Int) {
  require 0 <= a, a + 8 <= input.size, 0 <= b, b + 8 <= input.size
  require key(input.load_le64(a)) == key(input.load_le64(b))
  claim every i in 0..6 { input[a + i] == input[b + i] }
}

// The lowest bit in which two words differ is in the first byte in which they do.
proof fn first_difference(a: u64, b: u64) {
  require a != b

  spec first = (a ^ b).trailing_zeros() / 8
  claim 0 <= first < 8
  claim every i in 0..8 {
    (if i < first { byte_of(a, i) == byte_of(b, i) })
      and (if i == first { byte_of(a, i) != byte_of(b, i) })
  } by bits
}

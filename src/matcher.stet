// The repeat matcher: a greedy LZ77 whose window is its whole input.
//
// Its output is a series of steps. Each gives some literal bytes, and then repeats earlier ones:
//
//   1 byte        the count of literals in the high half, and the repeat's length less 4 in the low
//   varint        the rest of the count, if its half is 15
//   the literals  The last step ends here, and is known by its completing the output
//   2 or 3 bytes  how far back the repeat starts, times two, plus one if it takes three bytes
//   varint        the rest of the length, if its half is 15
part proofs/matcher

import leb128
import ./damage { Damage }

// A distance has 23 bits, and has to reach the start of the input.
pub const max_input = 1 << 23

const min_repeat = 4
const half_full = 15
const far_distance = 1 << 15
const max_hash_bits = 17

// How many bytes may pass without a repeat before a skimming search starts to skim.
const patience = 256
const max_skip = 64

// Short copies move this many bytes at once, and so may write past their end.
const stride = 16

pub type InputSize = Int where 0 <= it <= max_input

pub type Search =
  | every_byte  // finds short repeats in noise, as among identifiers
  | skimming    // hurries through noise, but still finds a second copy of a picture

pub fn compress(input: [u8], search: Search) -> List<u8> {
  require input.size <= max_input

  claim never panics
  claim terminates
  claim expand(result, input.size) == input

  var out = List<u8>()
  hash_bits = u64(input.size).bit_width().clamp(1, max_hash_bits)
  var last_seen = List.filled(1 << hash_bits, u32(0))
  var written: Size = 0, at: Size = 1
  while at + 8 <= input.size {
    invariant every seen in last_seen { seen < at }

    // It only remains for the later steps to stand for the rest of the input.
    invariant every packed: List<u8> {
      if out.is_prefix_of(packed) and stands_for(packed, out.size, input, written) {
        stands_for(packed, 0, input, 0)
      }
    }

    word = input.load_le64(at)
    earlier = Int(replace(edit last_seen[hash(word, hash_bits)], u32(at)))
    if key(input.load_le64(earlier)) != key(word) {
      at += 1
      if search is :skimming and at - written > patience { at = next_anchor(input, at) }
      continue
    }

    proof same_key(input, earlier, at)
    distance = at - earlier
    end = at + shared_length(input, earlier, at)
    prove end >= at + 6
    while at > written and at > distance and input[at - 1] == input[at - 1 - distance] { at -= 1 }

    put_step(input, written, at, end, distance, edit out)
    if end + 6 <= input.size {
      last_seen[hash(input.load_le64(end - 2), hash_bits)] = u32(end - 2)
    }

    written = end
    at = end
  }

  put_literals(input[written..], 0, edit out)
  out
}

// A repeat is looked up by its first six bytes. Shorter keys find more repeats, but worse ones.
fn key(word: u64) -> u64 { word <<% 16 }

fn hash(word: u64, bits: Int) -> Int {
  require 1 <= bits <= max_hash_bits

  Int((key(word) *% 0x9e37_79b1_85eb_ca87) >> (64 - bits))
}

// Skips to the next byte whose low five bits are zero. Since the contents choose these places, two
// copies of a picture are tried at the same ones, as they wouldn't be with a fixed step. Some data
// has no such bytes, so a skip is kept short enough to notice when the noise ends.
fn next_anchor(input: [u8], from: Size) -> Size {
  claim result >= from

  var at = from
  while at + 8 <= input.size and at - from < max_skip {
    low_bits = input.load_le64(at) & 0x1f1f_1f1f_1f1f_1f1f
    zeros = (low_bits -% 0x0101_0101_0101_0101) & 0x8080_8080_8080_8080
    if zeros != 0 { return at + zeros.trailing_zeros() / 8 }
    at += 8
  }

  at
}

fn shared_length(input: [u8], earlier: Size, later: Size) -> Size {
  proved require earlier < later <= input.size
  claim repeats(input, later, later + result, later - earlier)
  claim later + result == input.size or input[earlier + result] != input[later + result]

  var length: Size = 0
  while later + length + 8 <= input.size {
    invariant repeats(input, later, later + length, later - earlier)

    proof {
      loaded_word_has_bytes(input, earlier + length)
      loaded_word_has_bytes(input, later + length)
      (a, b) = (input.load_le64(earlier + length), input.load_le64(later + length))
      if a != b { first_difference(a, b) }
    }

    difference = input.load_le64(earlier + length) ^ input.load_le64(later + length)
    if difference != 0 { return length + difference.trailing_zeros() / 8 }
    length += 8
  }

  length + input[earlier + length..].common_prefix(input[later + length..]).size
}

// Writes the input from `written` to `start` as literals, and from there to `end` as a repeat.
fn put_step(
  input: [u8],
  written: Size,
  start: Size,
  end: Size,
  distance: Size,
  edit out: List<u8>,
) {
  proved require written <= start and start + min_repeat <= end and input.size <= max_input
  proved require repeats(input, start, end, distance)
  claim (old out).is_prefix_of(out)
  claim every packed: List<u8> {
    if out.is_prefix_of(packed) and stands_for(packed, out.size, input, end) {
      stands_for(packed, old out.size, input, written)
    }
  }

  extra = end - start - min_repeat
  put_literals(input[written..start], u8(min(extra, half_full)), edit out)
  put_distance(distance, edit out)
  put_count(extra, edit out)
}

fn put_literals(literals: [u8], low_half: u8, edit out: List<u8>) {
  proved require low_half <= half_full
  claim (old out).is_prefix_of(out)
  claim every packed: List<u8> {
    if out.is_prefix_of(packed) {
      has_literals(packed, old out.size, literals, low_half, out.size)
    }
  }

  out.push((u8(min(literals.size, half_full)) << 4) | low_half)
  put_count(literals.size, edit out)
  out.extend(literals)
}

// Writes whatever didn't fit in half a byte.
inline fn put_count(count: Size, edit out: List<u8>) {
  claim (old out).is_prefix_of(out)
  claim every packed: List<u8> {
    if out.is_prefix_of(packed) {
      count_at(packed, old out.size, min(count, half_full)) == Field { value: count, end: out.size }
    }
  }

  if count >= half_full { leb128.put(edit out, u64(count - half_full)) }
}

inline fn put_distance(distance: Size, edit out: List<u8>) {
  proved require distance < max_input
  claim (old out).is_prefix_of(out)
  claim every packed: List<u8> {
    if out.is_prefix_of(packed) {
      distance_at(packed, old out.size) == Field { value: distance, end: out.size }
    }
  }

  is_far = distance >= far_distance
  out.put_le16(u16.wrap(distance * 2 + Int(is_far)))
  if is_far { out.push(u8(distance / far_distance)) }
}

// Undoes `compress`, given the size of what was compressed.
pub fn expand(packed: [u8], size: InputSize) -> List<u8> fails Damage {
  claim never panics
  claim if succeeds { result.size == size }
  claim every input: List<u8> {
    if input.size == size and stands_for(packed, 0, input, 0) { succeeds and result == input }
  }

  var out = List.filled(size + stride, u8(0))
  var at: Size = 0, filled: Size = 0
  loop {
    invariant every input: List<u8> {
      if input.size == size and stands_for(packed, 0, input, 0) {
        stands_for(packed, at, input, filled) and out[..filled] == input[..filled]
      }
    }

    halves = packed.get(at) else fail :malformed
    at += 1
    count = read_count(packed, edit at, halves >> 4)
    if count > size - filled or count > packed.size - at { fail :malformed }
    if count <= stride and at + stride <= packed.size {
      out[filled..filled + stride].copy_from(packed[at..at + stride])
    } else {
      out[filled..filled + count].copy_from(packed[at..at + count])
    }

    at += count
    filled += count
    if filled == size { break }

    distance = read_distance(packed, edit at)
    length = min_repeat + read_count(packed, edit at, halves & 15)
    if distance == 0 or distance > filled or length > size - filled { fail :malformed }
    repeat(edit out, filled - distance, filled, length)
    filled += length
  }

  if at != packed.size { fail :malformed }
  out.truncate(size)
  out
}

inline fn read_count(packed: [u8], edit at: Size, half: u8) -> Size fails Damage {
  claim if count_at(packed, old at, half) is some(count) and count.value <= max_input {
    succeeds and result == count.value and at == count.end
  }

  if half < half_full { return half }
  var next: Int = at
  rest = leb128.read(packed, edit next) else fail :malformed
  if rest > max_input { fail :malformed }
  at = next
  half_full + Int(rest)
}

inline fn read_distance(packed: [u8], edit at: Size) -> Size fails Damage {
  claim if distance_at(packed, old at) is some(distance) {
    succeeds and result == distance.value and at == distance.end
  }

  low = Int(packed.le16(at) else fail :malformed)
  at += 2
  if low % 2 == 0 { return low / 2 }
  high = Int(packed.get(at) else fail :malformed)
  at += 1
  high * far_distance + low / 2
}

// Copies forward, so that a repeat that overlaps its source goes on repeating.
inline fn repeat(edit out: [u8], from: Size, to: Size, length: Size) {
  require from < to, to + length + stride <= out.size

  claim every input: List<u8> {
    if repeats(input, to, to + length, to - from) and (old out)[..to] == input[..to] {
      out[..to + length] == input[..to + length]
    }
  }

  if to - from >= stride {
    for i in 0..length by stride { out.copy16(from + i, to + i) }
  } else {
    for i in 0..length { out[to + i] = out[from + i] }
  }
}

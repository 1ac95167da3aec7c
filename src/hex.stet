// Hex digits to bytes and back, in loops that become vector code.

// Fills `bytes` from digits of either case, and returns the spare bits of an odd last digit.
// Characters that aren't digits give meaningless values.
pub simd fn decode(digits: [u8], edit bytes: [u8]) -> u8 {
  require bytes.size == digits.size / 2

  for i in 0..bytes.size { bytes[i] = byte_for(digits[2 * i], digits[2 * i + 1]) }

  if digits.size % 2 == 1 { byte_for(digits[digits.size - 1], '0') } else { 0 }
}

pub simd fn encode(bytes: [u8], spare_bits: u8, edit digits: [u8]) {
  require bytes.size == digits.size / 2

  for i, byte in bytes {
    digits[2 * i] = digit_for(byte >> 4)
    digits[2 * i + 1] = digit_for(byte & 15)
  }

  if digits.size % 2 == 1 { digits[digits.size - 1] = digit_for(spare_bits >> 4) }
}

pub fn byte_for(high: u8, low: u8) -> u8 { (value(high) <<% 4) | value(low) }

fn value(digit: u8) -> u8 {
  (digit & 15) + if digit > '9' { 9 } else { 0 }
}

pub fn digit_for(nibble: u8) -> u8 {
  require nibble < 16

  nibble + if nibble < 10 { '0' } else { 'a' - 10 }
}

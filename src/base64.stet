// Base64 digits to bytes and back. The standard library does the whole groups of four digits. A
// last, partial group is filled out with zeros, so that it can keep bits which a tidy encoder would
// have cleared. Padding isn't dealt with here.
import codec

// Fills `bytes` and returns the spare bits, or returns none if a character isn't a digit.
pub fn decode(digits: [u8], is_url_safe: Bool, edit bytes: [u8]) -> u8? {
  require bytes.size == digits.size * 6 / 8

  options = codec.Base64Options { url: is_url_safe, padded: false }
  groups = digits.size / 4
  _ = try codec.from_base64_exact_into(digits[..4 * groups], options, edit bytes)
  if digits.size == 4 * groups { return 0 }

  var last_digits = [u8('A'); 4], last_bytes = [u8(0); 3]
  last_digits[..digits.size % 4].copy_from(digits[4 * groups..])
  _ = try codec.from_base64_exact_into(last_digits, options, edit last_bytes)
  left = bytes.size - 3 * groups
  bytes[3 * groups..].copy_from(last_bytes[..left])
  last_bytes[left]
}

pub fn encode(bytes: [u8], spare_bits: u8, is_url_safe: Bool, edit digits: [u8]) {
  require bytes.size == digits.size * 6 / 8

  options = codec.Base64Options { url: is_url_safe, padded: false }
  groups = digits.size / 4
  digits[..4 * groups].copy_from(codec.base64_with(bytes[..3 * groups], options))
  if digits.size == 4 * groups { return }

  var last_bytes = [u8(0); 3]
  left = bytes.size - 3 * groups
  last_bytes[..left].copy_from(bytes[3 * groups..])
  last_bytes[left] = spare_bits
  digits[4 * groups..].copy_from(codec.base64_with(last_bytes, options).bytes[..digits.size % 4])
}

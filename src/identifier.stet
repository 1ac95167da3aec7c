// UUIDs and ULIDs to their 16 bytes and back. Text that isn't one gives meaningless bytes.
import ./hex

pub const byte_count = 16
pub const uuid_size = 36
pub const ulid_size = 26

// Where each byte's two digits are, in 8-4-4-4-12.
const uuid_places = [0, 2, 4, 6, 9, 11, 14, 16, 19, 21, 24, 26, 28, 30, 32, 34]

pub fn decode_uuid(text: [u8], edit bytes: [u8]) {
  require text.size == uuid_size, bytes.size == byte_count

  for i, at in uuid_places { bytes[i] = hex.byte_for(text[at], text[at + 1]) }
}

pub fn encode_uuid(bytes: [u8], edit text: [u8]) {
  require text.size == uuid_size, bytes.size == byte_count

  text.fill('-')
  for i, at in uuid_places {
    text[at] = hex.digit_for(bytes[i] >> 4)
    text[at + 1] = hex.digit_for(bytes[i] & 15)
  }
}

// A ULID is a 128-bit number in Crockford's base 32.
pub const ulid_digits = "0123456789abcdefghjkmnpqrstvwxyz"
const ulid_values = values_of_digits(ulid_digits)

fn values_of_digits(digits: [u8]) -> [u8; 256] {
  require digits.size <= 256

  var values = [u8(0); 256]
  for value, digit in digits {
    values[digit] = u8(value)
    values[digit.upper_ascii()] = u8(value)
  }

  values
}

pub fn decode_ulid(text: [u8], edit bytes: [u8]) {
  require bytes.size == byte_count

  var high = u64(0), low = u64(0)
  for digit in text {
    high = (high <<% 5) | (low >> 59)
    low = (low <<% 5) | u64(ulid_values[digit])
  }

  bytes.store_be64(0, high)
  bytes.store_be64(8, low)
}

pub fn encode_ulid(bytes: [u8], edit text: [u8]) {
  require bytes.size == byte_count

  var high = bytes.load_be64(0), low = bytes.load_be64(8)
  for at in reverse 0..text.size {
    text[at] = ulid_digits[Int(low & 31)]
    low = (low >> 5) | (high <<% 59)
    high >>= 5
  }
}

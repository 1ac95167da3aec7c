import codec
import cursor
import ./damage { Damage }
import ./description { LineRun }
import ./escape { Spellings }
import ./samples { noise }

// Decodes text that has to be accepted, and checks that its description survives being stored.
fn decoded_as(text: [u8], layout: Layout) -> Decoded {
  decoded = decode(text, layout) else panic("the stretch was refused")
  var stored = List<u8>()
  decoded.description.write(edit stored)
  var input = cursor.new(stored)
  expect description.read(edit input) == decoded.description
  expect input.is_at_end()
  decoded
}

fn from_hex(text: [u8]) -> Decoded {
  decoded_as(text, Layout { alphabet: :hex, digits: text.size })
}

test "hex agrees with the standard library" (size: u8, seed: u8) {
  bytes = noise(size, seed)
  expect from_hex(codec.hex(bytes)).bytes == bytes
  expect from_hex(codec.hex(bytes).upper_ascii()).bytes == bytes
}

test "case and an odd digit are noted" {
  expect from_hex("c0ffee").description.case == :unchanged
  expect from_hex("C0FFEE").description.case == :upper
  expect from_hex("C0ffEe00aB").description.case == :mixed([0b1_0001, 0b10])
  expect from_hex("abc").bytes == [0xab] and from_hex("abc").description.spare_bits == 0xc0
}

test "any hex digits are accepted" (picks: List<u8>) {
  _ = from_hex(picks.map(pick => "0123456789abcdefABCDEF"[pick % 22]))
}

test "text that doesn't fit its layout is refused" {
  expect decode("c0ffeg", Layout { alphabet: :hex, digits: 6 }) is none
  expect decode("c0ffee", Layout { alphabet: :hex, digits: 8 }) is none
}

fn from_base64(text: [u8], alphabet: Alphabet = :base64) -> Decoded {
  digits = text.find_or_end('=')
  decoded_as(text, Layout { alphabet, digits, padding: u8(text.size - digits) })
}

test "base64 agrees with the standard library" (size: u8, seed: u8) {
  bytes = noise(size, seed)
  expect from_base64(codec.base64(bytes)).bytes == bytes
  expect from_base64(codec.base64_url(bytes), :base64_url).bytes == bytes
}

test "odd padding and untidy last digits are noted" {
  expect from_base64(each("Zg==", "Zg=", "Zg", "Zg====", "Zh==", "Zv")).bytes == "f".bytes
  expect from_base64("Zh==").description.spare_bits == 0x10
  expect from_base64("Zm9v/").description.spare_bits == 0xfc
}

test "any base64 digits are accepted" (bytes: List<u8>, size: u8) {
  _ = from_base64(codec.base64(bytes).first_bytes(size))
}

test "base64 in the other alphabet, or with something else for padding, is refused" {
  expect decode("ab-_", Layout { alphabet: :base64, digits: 4 }) is none
  expect decode("Zg=.", Layout { alphabet: :base64, digits: 2, padding: 2 }) is none
}

test "a layout that no text could have is refused" {
  expect decode("c0ffee", Layout { alphabet: each(:uuid, :ulid), digits: 6 }) is none
  lines = [each(LineRun { width: 7, count: 1 }, LineRun { width: 0, count: 1 })]
  expect decode("c0f\nfee", Layout { alphabet: :hex, digits: 6, lines, line_break: [10] }) is none
}

test "a stored description with a line break but no lines is refused" {
  var input = cursor.new([0x81, 6, 1, '\n', 0])
  expect description.read(edit input) fails Damage.malformed
}

test "lines may break inside a byte, but only where the layout says" {
  lines = [LineRun { width: 3, count: 2 }, LineRun { width: 1, count: 1 }]
  layout = Layout { alphabet: :base64, digits: 10, padding: 2, lines, line_break: "\r\n".bytes }
  expect decoded_as("Zm9\r\nvYm\r\nF\r\nycw==", layout).bytes == "foobars".bytes
  expect decode("Zm9\r\nvYm\n\nF\r\nycw==", layout) is none
}

test "identifiers give their 16 bytes, in any case" {
  uuid = each("01563e3a-b5d3-d676-4c61-efb99302bd5b", "01563E3A-B5D3-D676-4c61-efb99302bd5b")
  ulid = each("01ARZ3NDEKTSV4RRFFQ69G5FAV", "01arz3ndektsv4rrffq69g5fav")
  bytes = codec.from_hex(uuid.replace("-", ""))
  expect decoded_as(uuid, Layout { alphabet: :uuid, digits: 36 }).bytes == bytes
  expect decoded_as(ulid, Layout { alphabet: :ulid, digits: 26 }).bytes == bytes
}

test "a ULID of more than 128 bits is refused" {
  expect decode("81ARZ3NDEKTSV4RRFFQ69G5FAV", Layout { alphabet: :ulid, digits: 26 }) is none
}

fn stored_size(decoded: Decoded) -> Size {
  var stored = List<u8>()
  decoded.description.write(edit stored)
  stored.size
}

test "escapes change no byte, and add two to a description however many there are" (
  size: u8,
  seed: u8,
  spellings: Spellings,
) {
  text = codec.base64(each(noise(8 * Int(size), seed), List.filled(size, u8(0xff))))
  plain = from_base64(text)
  escaped = decoded_as(spellings.escaped(text), Layout { ..plain.description.layout, spellings })
  expect escaped.bytes == plain.bytes
  expect stored_size(escaped) == stored_size(plain) + if spellings.are_plain() { 0 } else { 2 }
}

test "a symbol that isn't spelled as the layout says is refused" {
  layout = Layout { alphabet: :base64, digits: 4, spellings: Spellings { slash: :url } }
  expect decoded_as("a%2Fb%2F", layout).bytes == [0x6b, 0xf6, 0xff]
  expect decode("a%2Fb{each("/", "%2f", `\/`, "%2B", "%2")}", layout) is none
}

test "only base64 has spellings, and only the listed ones" {
  layout = Layout { alphabet: :hex, digits: 6, spellings: Spellings { slash: :url } }
  expect decode("c0ffee", layout) is none
  stored: [u8; 4] = each([6, 4, 12, 0], [6, 4, 12 * 16, 0], [7, 4, 0, 12])
  var input = cursor.new(stored)
  expect description.read(edit input) fails Damage.malformed
}

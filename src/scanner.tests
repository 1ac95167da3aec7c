import codec
import ./description { LineRun }
import ./identifier
import ./samples {
  Escaping, equals_signs, escaped_breaks, line_breaks, noise, plain_breaks, pluses, slashes,
  url_breaks, uuid_for,
}

// Shows what is found, as in "id=hex<c0ffee>;".
fn marked(text: [u8]) -> Text {
  var out = List<u8>(), at: Size = 0
  while next(text, at) is some(found) {
    out.extend(concat([
      text[at..found.start],
      found.layout.alphabet.name,
      "<",
      text[found.start..found.end],
      ">",
    ]))
    at = found.end
  }

  out.extend(text[at..])
  out.into_text_lossy()
}

const md5 = "9e107d9d372bb6826bd81d3542a419d6"

test "hex is found as databases write it" {
  expect marked("1\t{md5}\t") == "1\thex<{md5}>\t"
  expect marked("\\\\x{md5}") == "\\\\xhex<{md5}>"
  expect marked("(0x{md5.upper_ascii()},X'{md5}')") == "(0xhex<{md5.upper_ascii()}>,X'hex<{md5}>')"
  expect marked("/users/{md5}/photo_{md5}.png") == "/users/hex<{md5}>/photo_hex<{md5}>.png"
  expect marked("0x{md5.repeat(20)}") == "0xhex<{md5.repeat(20)}>"
}

test "whatever its digits are, what a database marks as hex is found whole" (runs: List<(u8, u8)>) {
  var digits = List<u8>()
  for (pick, count) in runs { digits.grow_by(count, "ABCDEFabcdef0123456789"[pick % 22]) }
  value = digits.into_text_lossy() + md5
  (before, after) = each(("(0x", ")"), ("X'", "'"), ("x'", "'"), (`\x`, ""), (`\\x`, "\t"))
  expect marked("{before}{value}{after}") == "{before}hex<{value}>{after}"
}

test "unmarked hex is found whole, wherever up to half of its digits are As" (places: u16) {
  start = List.filled_by(16, i => if (places >> i) & 1 == 0 { u8('A') } else { u8('7') })
  value = start.into_text_lossy() + each(md5[..16], md5.repeat(20)).upper_ascii()
  before = each("", "user_")
  expect marked("{before}{value}") == "{before}hex<{value}>"
}

test "names, numbers and rulers are left alone" {
  text = each(
    "customer_billing_address_id",
    "CUSTOMER_BILLING_ADDRESS_ID",
    "AbstractSingletonProxyFactoryBean",
    "https://example.com/products/2024/blue-suede-shoes",
    "0.30000000000000004441",
    "+----------+----------+",
  )

  expect marked(text) == text
}

const token = "q83vEjRWeJCrze8SNFZ4kA+/Zm9vYmFy"

test "base64 is found with its alphabet and its padding" {
  url_safe = token.replace("+/", "-_")
  expect marked("data:image/png;base64,{token}Zg==\"")
    == "data:image/png;base64,base64<{token}Zg==>\""
  expect marked("{url_safe}.{url_safe}") == "base64_url<{url_safe}>.base64_url<{url_safe}>"
  expect marked("key\\n{token}======") == "key\\nbase64<{token}====>=="
}

test "a token with few capitals is base64 only if it ends in ==" {
  digits = "k3v9x2m7q1z8w4n6r5t0yw".repeat(12)[..each(16, 22, 86, 256)]
  capitals = each(0..=3)
  word = digits[..capitals].upper_ascii() + digits[capitals..]
  after = each("", "\tok", "\"")
  expect marked("1\t{word}=={after}") == "1\tbase64<{word}==>{after}"

  // One = may follow a name.
  plain = "1\t{word}{each("", "=", " ==")}{after}"
  expect marked(plain) == plain
}

test "zeros in base64 aren't taken for hex" {
  zeros = "A".repeat(each(20, 400))
  text = "{each("", token)}{zeros}{token}"
  expect marked(text) == "base64<{text}>"
}

test "base64 of nothing but zeros isn't taken for hex, at any length" {
  zeros = "A".repeat(each(16..300))
  expect marked(zeros) == "base64<{zeros}>"
}

test "a stretch goes on over any kind of line break" {
  line_break = each(line_breaks)
  text = [token, token, "Zg=="].join(line_break)
  expect marked("'{text}{line_break}'") == "'base64<{text}>{line_break}'"
  expect marked("{md5}{line_break}{md5}") == "hex<{md5}{line_break}{md5}>"
}

test "a stretch goes on over 32 spaces of indentation, and no more" {
  (kind, line) = each(("base64", token), ("hex", md5))
  spaces = each(0..=34)
  line_break = "{each(plain_breaks + escaped_breaks)}{" ".repeat(spaces)}"
  text = [line, line, line].join(line_break)
  if spaces <= 32 {
    expect marked(text) == "{kind}<{text}>"
  } else {
    expect marked(text) == text.replace(line, "{kind}<{line}>")
  }
}

test "uneven lines are noted as runs" {
  found = next([token, token, token[..3], token[..21], "Zg"].join("\n"), 0) else panic("no stretch")
  expect found.layout.lines.map(run => (run.width, run.count)) == [(32, 2), (3, 1), (21, 1)]
  expect found.layout.digits == 90
}

test "the next row isn't taken for the next line" {
  rest = each("42\tann", "42,ann", "-----END KEY-----", "2027-01-07 12:00", "\nmore")
  expect marked("{token}\n{rest}") == "base64<{token}>\n{rest}"
  expect marked("{md5}\n{md5}\t") == "hex<{md5}>\nhex<{md5}>\t"
}

test "a value's last line belongs to it only before what can end a value" {
  (kind, line) = each(("base64", token), ("hex", md5))
  line_break = each(plain_breaks + escaped_breaks)
  rest = "{line_break}{each("", "  ")}{line[..8]}"
  var endings = "\n\r\\\"'<" + if escaped_breaks.has(line_break) { "\t," } else { "" }
  if url_breaks.has(line_break) { endings.add("&%") }
  for follower in u8(0)..128 {
    // These could be more of the value.
    if follower.is_letter() or follower.is_digit() or "+/-_=".has(follower) { continue }

    found = if endings.has(follower) { "{kind}<{line}{rest}>" } else { "{kind}<{line}>{rest}" }
    expect marked("{line}{rest}{Char(follower)}png") == "{found}{Char(follower)}png"
  }
}

test "a long name above a value isn't taken for its first line" {
  expect marked("customer_reference_id\n{md5}\n") == "customer_reference_id\nhex<{md5}>\n"
}

test "a heading with many capitals doesn't turn the hashes below it into base64" {
  expect marked("FileSHA256Checksum\n{md5}\n{md5}\n").ends_with("\nhex<{md5}\n{md5}>\n")
}

const uuid = "123e4567-e89b-12d3-a456-426614174000"
const ulid = "01ARZ3NDEKTSV4RRFFQ69G5FAV"

test "identifiers are found alone, after a prefix and beside hex" {
  expect marked("{uuid}\n{uuid}\t{ulid}") == "uuid<{uuid}>\nuuid<{uuid}>\tulid<{ulid}>"
  expect marked("user_{ulid.lower_ascii()}") == "user_ulid<{ulid.lower_ascii()}>"
  expect marked("/a/{md5}/{uuid}/{md5}") == "/a/hex<{md5}>/uuid<{uuid}>/hex<{md5}>"
}

test "what's nearly an identifier isn't one" {
  text = each(uuid.replace("e8", "g8"), uuid.replace("b-", "-b"), "8" + ulid[1..], "1".repeat(26))
  expect marked(text) == text
}

test "base64's zeros between two slashes aren't taken for an identifier" {
  text = "{token}/4{"A".repeat(24)}{each("D", "P")}/{token.repeat(each(1, 10))}"
  expect marked(text) == "base64<{text}>"
}

test "a ULID in the middle of a path is found" {
  expect marked("/users/{ulid}/avatar.png") == "/users/ulid<{ulid}>/avatar.png"
}

test "each hash in a long path is found" {
  expect marked("/{md5}".repeat(10)) == "/hex<{md5}>".repeat(10)
}

type IdKind = object_id | sha256 | uuid | ulid | ulid_ending_in_hex
data Id { kind: IdKind, seed: u8, is_upper: Bool }

fn Id.text(self) -> Text {
  lower = match @kind {
    :object_id => "5f{codec.hex(noise(11, @seed))}"
    :sha256 => codec.hex(noise(32, @seed))
    :uuid => uuid_for(@seed)
    :ulid => "01h" + noise(23, @seed).map(n => identifier.ulid_digits[n % 32]).into_text_lossy()
    :ulid_ending_in_hex => "01arz3ndek{codec.hex(noise(8, @seed))}"
  }

  if @is_upper { lower.upper_ascii() } else { lower }
}

fn Id.marked(self) -> Text {
  match @kind {
    :object_id | :sha256 => "hex<{@text()}>"
    :uuid => "uuid<{@text()}>"
    :ulid | :ulid_ending_in_hex => "ulid<{@text()}>"
  }
}

test "an identifier is found as what it is, wherever it stands in a path" (steps: List<(Id, u8)>) {
  separator = each("/", "-", "_")
  filler = each("users", "1700000000000000") + separator
  var path = "", expected = ""
  for (id, fillers) in steps {
    before = filler.repeat(fillers % 64)
    path.add("{before}{id.text()}{separator}")
    expected.add("{before}{id.marked()}{separator}")
  }

  expect marked(path) == expected
}

test "a column of identifiers is found the same, whatever base64 is above it" (ids: List<Id>) {
  above = each("{token}\n", "{token}\n{token}\n", "{token}{token}\n", "CustomerOrderUUID\n")
  prefix = each("", "user_", "/files/")
  column = ids.map(id => "{prefix}{id.text()}\n").join("")
  expect marked(above + column) == marked(above) + marked(column)
}

test "base64 goes on through flat colors, and digits that would be a ULID by themselves" {
  line = each("AAAA".repeat(19), "3d3d".repeat(19), "qz7m".repeat(19), token + ulid)
  text = [token, line, line, token].join("\n")
  expect marked(text) == "base64<{text}>"
}

const letters = "q83vEjRWeJCrze8SNFZ4"

test "a stretch goes on through any one spelling of each symbol" {
  (plus, slash, equals) = (each(pluses), each(slashes), each(equals_signs))
  text = "{letters}{plus}a{slash}{slash}\n{plus}Zm9vYm{slash}Zg{equals}{equals}"
  found = next(text, 0) else panic("no stretch")
  expect (found.start, found.end) == (0, text.size)
  expect found.layout.digits == 24 + 10 and found.layout.padding == 2
  expect found.layout.lines == [LineRun { width: 24, count: 1 }]
  expect found.layout.spellings.escaped("+/=") == "{plus}{slash}{equals}".bytes
}

test "a stretch ends before a second spelling, on any of its lines" {
  spellings = each(pluses, slashes)
  (first, second) = (each(spellings), each(spellings))
  if first == second { return }
  before = "{letters}{first}{letters}{each("", "\nZm9")}"
  expect marked("{before}{second}{letters}") == "base64<{before}>base64<{second}{letters}>"
}

test "padding ends before a second spelling, or after four signs" {
  (first, second) = (each(equals_signs), each(equals_signs))
  taken = if first == second { 3 } else { 0 }
  expect marked("{letters}{first}{second.repeat(4)}")
    == "base64<{letters}{first}{second.repeat(taken)}>{second.repeat(4 - taken)}"
}

test "a broken or unlisted escape ends a stretch" {
  rest =
    each(`\u002`, `\u002C`, `\\\/`, `\\\\u002B`, "%2", "%252F", "&#47", "&#x2F", "&#047;", "&sol;")
  expect marked("{letters}%2Ba{rest}z") == "base64<{letters}%2Ba>{rest}z"
}

test "base64url takes escapes only in its padding" (escaping: Escaping) {
  (padded, rest) = (escaping.of("{letters}-_=="), escaping.of(each("+a", "/a")))
  expect marked(padded).bytes == concat(["base64_url<", padded, ">"])
  expect marked(concat(["{letters}-_", rest])).bytes == concat(["base64_url<{letters}-_>", rest])
}

test "scanning starts afresh at a second spelling, even if too little came before it" {
  expect marked("aB{each("/", "%2f")}cD%2F{letters}").ends_with("cDbase64<%2F{letters}>")
}

test "the next row isn't taken for the next line, even with a second spelling in it" {
  expect marked("{letters}%2Fa\nab\\/cd\tok") == "base64<{letters}%2Fa>\nab\\/cd\tok"
}

test "an escape is one of the 16 digits, at any offset" {
  symbol = each(pluses + slashes)
  at = each(0, 7, 14)
  short = "{letters[..at]}{symbol}{letters[at..14]}"
  for offset in 0..130 {
    (before, after) = (" ".repeat(offset), " ".repeat(130 - offset))
    expect marked("{before}{short}Q{after}") == "{before}base64<{short}Q>{after}"
    expect next("{before}{short}{after}", 0) is none
  }
}

test "a value may begin with an escape, after an escaped backslash or =" {
  (before, slash) = each((`\\`, `\/`), (`\\\\`, `\\/`), ("id%3D", "%2F"), (`id\u003d`, `\u002f`))
  value = "{slash}9j{slash}{letters}"
  expect marked("{before}{value}") == "{before}base64<{value}>"
}

// What a line of a dump is made of, for comparing it with and without escapes.
type Part = digits(count: u8, seed: u8) | long_digits(seed: u8) | id(Id) | other(u8)

const other_parts: List<Text> = [
  "/",
  "//",
  "+",
  "=",
  "==",
  "-",
  "_",
  " ",
  "\t",
  "\"",
  "\n",
  "\r\n",
  `\n`,
  `\\n`,
  "%0A",
  "%0d%0a",
  "%2C",
  "&",
  `\x`,
  "0x",
  "X'",
  "users",
  "k3v9x2m7q1z8w4n",
  "AAAAAAAAAAAAAAAA",
]

fn Part.text(self) -> Text {
  match self {
    :digits(count, seed) =>
      codec.base64(noise(30, seed))[..count % 40].replace("a", "/").replace("b", "+")
    :long_digits(seed) => codec.base64(noise(150 + Int(seed), seed))
    :id(id) => id.text()
    :other(pick) => other_parts[pick % other_parts.size]
  }
}

test "escaping a text changes nothing about what's found in it" (
  parts: List<Part>,
  escaping: Escaping,
) {
  plain = parts.map(part => part.text()).join(each("", "/", "\n", " "))
  expect marked(escaping.of(plain)) == escaping.of(marked(plain)).into_text_lossy()
}

test "base64 never starts inside a %XX or a \\uXXXX" (code: u8, escaping: Escaping) {
  // These would be digits of the value.
  if code is '+' | '/' { return }
  digits = each(codec.hex([code]), codec.hex([code]).upper_ascii())
  before = "base64{each("%", `\u00`, `\\u20`)}{digits}"
  value = escaping.of(each(token, token[..16], "/9j/" + token, "k3v9x2m7".repeat(32) + "=="))
  expect marked(concat([before, value])).bytes == concat([before, "base64<", value, ">"])
  expect next("{before}{token[..14]}==", 0) is none
}

test "a % or a \\u with no code after it takes nothing from a value" {
  expect marked("100%{token}") == "100%base64<{token}>"
  expect marked("100%A{token}") == "100%base64<A{token}>"
  expect marked("\\u002{token}") == "\\base64<u002{token}>"
}

test "a hash or an identifier after a % is still found whole" {
  expect marked("%{md5}%{uuid}%{ulid}%") == "%hex<{md5}>%uuid<{uuid}>%ulid<{ulid}>%"
}

test "%0A ends a line, whatever breaks came before it" {
  (line_break, other) = (each(url_breaks), each("\n", `\n`))
  expect marked("{token}{other}{token}{line_break}{token}")
    == "base64<{token}{other}{token}>{line_break}base64<{token}>"
  expect marked("a{line_break}{ulid},{line_break}{md5}")
    == "a{line_break}ulid<{ulid}>,{line_break}hex<{md5}>"
}

// Inputs that several modules' tests share.
import codec
import random

pub fn noise(size: Size, seed: Int = 1) -> List<u8> {
  var rng = random.new(seed)
  rng.bytes(size)
}

pub fn uuid_for(seed: Int) -> Text {
  digits = codec.hex(noise(16, seed))
  [digits[..8], digits[8..12], digits[12..16], digits[16..20], digits[20..]].join("-")
}

// The lists of line breaks and spellings are written out again here, so that they check the code's.
pub const plain_breaks: List<Text> = ["\n", "\r\n"]
pub const url_breaks: List<Text> = ["%0A", "%0a", "%0D%0A", "%0d%0a"]
pub const escaped_breaks: List<Text> = url_breaks + [`\n`, `\r\n`, `\\n`, `\\r\\n`]
const indented_breaks: List<Text> = ["\n ", "\n  ", "\n    ", "\r\n" + " ".repeat(16)]
pub const line_breaks: List<Text> = plain_breaks + escaped_breaks + indented_breaks

// Picks one of those.
pub data LineBreak { pick: u8 }

pub fn LineBreak.text(self) -> Text { line_breaks[@pick % line_breaks.size] }

pub const pluses: List<Text> = [
  "+",
  `\u002B`,
  `\u002b`,
  `\\u002B`,
  `\\u002b`,
  "%2B",
  "%2b",
  "&#43;",
  "&#x2B;",
  "&#x2b;",
]

pub const slashes: List<Text> = [
  "/",
  `\/`,
  `\\/`,
  `\u002F`,
  `\u002f`,
  `\\u002F`,
  `\\u002f`,
  "%2F",
  "%2f",
  "&#47;",
  "&#x2F;",
  "&#x2f;",
]

pub const equals_signs: List<Text> = [
  "=",
  `\u003D`,
  `\u003d`,
  `\\u003D`,
  `\\u003d`,
  "%3D",
  "%3d",
  "&#61;",
  "&#x3D;",
  "&#x3d;",
]

// Picks one spelling from each of those lists.
pub data Escaping { plus: u8, slash: u8, equals: u8 }

// Between them, these have an escape of every shape.
pub const mixed_escapings = [
  Escaping { plus: 0, slash: 1, equals: 1 },
  Escaping { plus: 3, slash: 2, equals: 7 },
  Escaping { plus: 8, slash: 7, equals: 5 },
]

pub fn Escaping.of(self, plain: [u8]) -> List<u8> {
  plain
    .replace("+", pluses[@plus % pluses.size])
    .replace("/", slashes[@slash % slashes.size])
    .replace("=", equals_signs[@equals % equals_signs.size])
}

// A step in making a field of a dump.
pub type Step =
  | hex
  | base64(url: Bool, padded: Bool)
  | add_uuid
  | add_ulid
  | pad(u8)
  | escape(Escaping, from: u8)
  | wrap(widths: List<u8>, LineBreak)
  | capitals(period: u8)
  | typo(at: u8, byte: u8)
  | cut_short(u8)

pub const base64 = Step.base64(url: false, padded: true)
pub const base64_url = Step.base64(url: true, padded: false)

pub data Piece { size: u8, seed: u8, steps: List<Step>, separator: u8? }

// Takes the widths in rotation.
fn wrapped(text: [u8], widths: [u8], line_break: Str) -> List<u8> {
  var lines = List<List<u8>>(), at = 0
  while at < text.size {
    width = if widths.is_empty() { 76 } else { 80 - Int(widths[lines.size % widths.size] % 80) }
    lines.push(text[at..].first_items(width))
    at += width
  }

  lines.join(line_break)
}

fn after_step(take text: List<u8>, step: Step) -> List<u8> {
  match step {
    :hex => return codec.hex(text).into_bytes()
    :base64(url, padded) =>
      return codec.base64_with(text, codec.Base64Options { url, padded }).into_bytes()
    :wrap(widths, line_break) => return wrapped(text, widths, line_break.text())
    :escape(escaping, from) => {
      tail = text.split_off(min(from, text.size))
      text.extend(escaping.of(tail))
    }
    :add_uuid => text.extend(" {uuid_for(text.size)}")
    :add_ulid => text.extend(" 01ARZ3NDEKTSV4RR{codec.hex(noise(5, text.size)).upper_ascii()}")
    :pad(count) => text.grow_by(count % 6, '=')
    :capitals(period) => for i, edit c in text {
      if i % (period % 3 + 1) == 0 { c = c.upper_ascii() }
    }
    :typo(at, byte) => if at < text.size { text[at] = byte }
    :cut_short(count) => text.truncate(max(text.size - count % 4, 0))
  }

  text
}

pub fn after_steps(take text: List<u8>, steps: [Step]) -> List<u8> {
  for step in steps { text = after_step(text, step) }
  text
}

// Each field starts as noise. A step can double its size, so only the first few are taken.
pub fn dump_of(pieces: [Piece]) -> List<u8> {
  var dump = List<u8>()
  for piece in pieces {
    dump.extend(after_steps(noise(piece.size, piece.seed), piece.steps.first_items(6)))
    if piece.separator is some(byte) { dump.push(byte) }
  }

  dump
}

// The ways in which JSON, URLs and HTML write base64's +, / and =.

pub table Symbol | character: u8 {
  plus           | '+'
  slash          | '/'
  equals         | '='
}

// Archives store a spelling by its position here, so a new one has to go last.
pub table Spelling  | plus: Str | slash: Str | equals: Str {
  plain             | "+"       | "/"        | "="
  short_json        | "+"       | `\/`       | "="
  short_json_in_sql | "+"       | `\\/`      | "="
  json              | `\u002B`  | `\u002F`   | `\u003D`
  small_json        | `\u002b`  | `\u002f`   | `\u003d`
  json_in_sql       | `\\u002B` | `\\u002F`  | `\\u003D`
  small_json_in_sql | `\\u002b` | `\\u002f`  | `\\u003d`
  url               | "%2B"     | "%2F"      | "%3D"
  small_url         | "%2b"     | "%2f"      | "%3d"
  decimal_html      | "&#43;"   | "&#47;"    | "&#61;"
  html              | "&#x2B;"  | "&#x2F;"   | "&#x3D;"
  small_html        | "&#x2b;"  | "&#x2f;"   | "&#x3d;"
}

pub const max_size = 7
const first_bytes = ascii_set(`\%&`)

fn Symbol.of(character: u8) -> Symbol? {
  match character {
    '+' => :plus
    '/' => :slash
    '=' => :equals
    else => none
  }
}

fn Spelling.of(self, symbol: Symbol) -> Str {
  match symbol {
    :plus => @plus
    :slash => @slash
    :equals => @equals
  }
}

// A stretch has one spelling for each symbol.
pub data Spellings { plus: Spelling = :plain, slash: Spelling = :plain, equals: Spelling = :plain }

pub fn Spellings.are_plain(self) -> Bool { self == Spellings {} }

fn Spellings.of(self, symbol: Symbol) -> edit Spelling {
  match symbol {
    :plus => @plus
    :slash => @slash
    :equals => @equals
  }
}

// How much longer a character is for being spelled this way.
fn Spellings.extra_bytes(self, character: u8) -> u8 {
  symbol = Symbol.of(character) else return 0
  u8(@of(symbol).of(symbol).size - 1)
}

pub fn Spellings.escaped_size(self, plain: [u8]) -> Int {
  plain.size + plain.sum(character => Int(@extra_bytes(character)))
}

pub fn Spellings.escaped(self, plain: [u8]) -> List<u8> {
  claim result.size == @escaped_size(plain)

  var text = List<u8>()
  for character in plain {
    if Symbol.of(character) is some(symbol) {
      text.extend(@of(symbol).of(symbol))
    } else {
      text.push(character)
    }
  }

  text
}

// Replaces each escape with its character, however it's spelled.
pub fn unescaped(text: [u8]) -> List<u8> {
  var plain = List<u8>(), rest = text
  plain.reserve_exact(text.size)
  while rest.find_in(first_bytes) is some(at) {
    plain.extend(rest[..at])
    found = starting(rest[at..])
    plain.push(found?.symbol.character else rest[at])
    rest = rest[at + (found?.size() else 1)..]
  }

  plain.extend(rest)
  plain
}

// Returns the character that `text` starts with, however it's spelled.
pub inline fn first_character(text: [u8]) -> u8? {
  starting(text)?.symbol.character else text.first()
}

// A piece of a text that has one spelling for each symbol. In its width, an escape counts as one.
pub data Span { start: Size, end: Size, width: Size = 0, spellings: Spellings = Spellings {} }

pub fn Span.at(start: Size) -> Span { Span { start, end: start } }

pub spec fn Span.lies_in(self, text: [u8]) -> Bool { @start + @width <= @end <= text.size }

// Goes on over at most `limit` characters of a set, and stops before a second spelling of a symbol.
pub inline fn Span.over(self, text: [u8], set: AsciiSet, limit: Size) -> Span {
  proved require @lies_in(text)
  claim result.start == @start and result.lies_in(text)
  claim 0 <= result.width - @width <= min(limit, result.end - @end)

  count = text[@end..].first_items(limit).skip(0, set)
  if @spellings.are_plain() and starting(text[@end + count..]) is none {
    return Span { ..self, end: @end + count, width: @width + count }
  }

  @over_escapes(text, set, limit)
}

fn Span.over_escapes(self, text: [u8], set: AsciiSet, limit: Size) -> Span {
  proved require @lies_in(text)
  claim result.start == @start and result.lies_in(text)
  claim 0 <= result.width - @width <= min(limit, result.end - @end)

  var end = @end, left = limit, spellings = @spellings, plain = spellings.plain_part(set)
  loop {
    count = text[end..].first_items(left).skip(0, plain)
    end += count
    left -= count
    found = starting(text[end..]) else break
    if left == 0 { break }
    if not set.has(found.symbol.character) { break }
    if spellings.of(found.symbol) != found.spelling {
      // A plain symbol isn't noted as it goes by, so a symbol's first escape has to look back.
      if spellings.of(found.symbol) != :plain or text[@start..end].has(found.symbol.character) {
        break
      }

      spellings.of(found.symbol) = found.spelling
      plain = spellings.plain_part(set)
    }

    end += found.size()
    left -= 1
  }

  Span { start: @start, end, width: @width + limit - left, spellings }
}

pub data Skipped { end: Size, width: Size }

// Skips at most `limit` characters of a set, however they're spelled.
pub inline fn skip(text: [u8], start: Size, set: AsciiSet, limit: Size) -> Skipped {
  proved require start <= text.size
  claim start + result.width <= result.end <= text.size and result.width <= limit

  var end = start, width: Size = 0
  loop {
    span = Span.at(end).over(text, set, limit - width)
    if span.width == 0 { return Skipped { end, width } }
    end = span.end
    width += span.width
  }
}

// The characters of a set that aren't escaped.
inline fn Spellings.plain_part(self, set: AsciiSet) -> AsciiSet {
  var plain = set
  for symbol in Symbol.all {
    if @of(symbol) != :plain { plain = plain.without([symbol.character]) }
  }

  plain
}

pub data Placed { start: Size, end: Size, character: u8 }

// Returns the escape that has the byte at `at` in it.
pub fn around(text: [u8], at: Size) -> Placed? {
  proved require at < text.size
  claim if result is some(placed) { placed.start <= at < placed.end <= text.size }

  for start in max(at + 1 - max_size, 0)..=at {
    found = starting(text[start..]) else continue
    if start + found.size() <= at or splits_backslashes(text, start) { continue }
    return Placed { start, end: start + found.size(), character: found.symbol.character }
  }

  none
}

// In \\\/ the first two backslashes are a pair, which leaves only one for the escape.
fn splits_backslashes(text: [u8], start: Size) -> Bool {
  if not text[start..].starts_with(`\\`) { return false }
  last_other = text[..start].find_last_where(c => c != '\\') else -1
  (start - last_other) % 2 == 0
}

pub data Escape { symbol: Symbol, spelling: Spelling }

fn Escape.size(self) -> Size { @spelling.of(@symbol).size }

// Returns the escape that `text` starts with. This is asked at every line's end, so it's quick to
// say no.
pub inline fn starting(text: [u8]) -> Escape? {
  if text is ['\\' | '%' | '&', '\\' | '/' | 'u' | '2' | '3' | '#', ..] {
    listed_escape(text)
  } else {
    none
  }
}

fn listed_escape(text: [u8]) -> Escape? {
  claim if result is some(found) {
    found.size() > 1 and text.starts_with(found.spelling.of(found.symbol))
  }

  match text {
    ['\\', '/', ..] => Escape { symbol: :slash, spelling: :short_json }
    ['\\', '\\', '/', ..] => Escape { symbol: :slash, spelling: :short_json_in_sql }
    ['\\', 'u', ..] => spelled_as(text, :json) else spelled_as(text, :small_json)
    ['\\', '\\', 'u', ..] =>
      spelled_as(text, :json_in_sql) else spelled_as(text, :small_json_in_sql)
    ['%', ..] => spelled_as(text, :url) else spelled_as(text, :small_url)
    ['&', '#', 'x', ..] => spelled_as(text, :html) else spelled_as(text, :small_html)
    ['&', '#', ..] => spelled_as(text, :decimal_html)
    else => none
  }
}

inline fn spelled_as(text: [u8], spelling: Spelling) -> Escape? {
  symbol = try Symbol.all.first_where(symbol => text.starts_with(spelling.of(symbol)))
  Escape { symbol, spelling }
}

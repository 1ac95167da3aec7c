// The ways in which JSON, URLs and HTML write base64's +, / and =.

pub table Symbol | character: u8 {
  plus           | '+'
  slash          | '/'
  equals         | '='
}

// Archives store a spelling by its position here, so a new one has to go last.
pub table Spelling  | plus: Str | slash: Str | equals: Str {
  plain             | "+"       | "/"        | "="
  short_json        | "+"       | `\/`       | "="
  short_json_in_sql | "+"       | `\\/`      | "="
  json              | `\u002B`  | `\u002F`   | `\u003D`
  small_json        | `\u002b`  | `\u002f`   | `\u003d`
  json_in_sql       | `\\u002B` | `\\u002F`  | `\\u003D`
  small_json_in_sql | `\\u002b` | `\\u002f`  | `\\u003d`
  url               | "%2B"     | "%2F"      | "%3D"
  small_url         | "%2b"     | "%2f"      | "%3d"
  decimal_html      | "&#43;"   | "&#47;"    | "&#61;"
  html              | "&#x2B;"  | "&#x2F;"   | "&#x3D;"
  small_html        | "&#x2b;"  | "&#x2f;"   | "&#x3d;"
}

pub const max_size = 7

fn Symbol.of(character: u8) -> Symbol? {
  match character {
    '+' => :plus
    '/' => :slash
    '=' => :equals
    else => none
  }
}

fn Spelling.of(self, symbol: Symbol) -> Str {
  match symbol {
    :plus => @plus
    :slash => @slash
    :equals => @equals
  }
}

// A stretch has one spelling for each symbol.
pub data Spellings { plus: Spelling = :plain, slash: Spelling = :plain, equals: Spelling = :plain }

pub fn Spellings.are_plain(self) -> Bool { self == Spellings {} }

fn Spellings.of(self, symbol: Symbol) -> edit Spelling {
  match symbol {
    :plus => @plus
    :slash => @slash
    :equals => @equals
  }
}

// How much longer a character is for being spelled this way.
fn Spellings.extra_bytes(self, character: u8) -> u8 {
  symbol = Symbol.of(character) else return 0
  u8(@of(symbol).of(symbol).size - 1)
}

pub fn Spellings.escaped_size(self, plain: [u8]) -> Int {
  plain.size + plain.sum(character => Int(@extra_bytes(character)))
}

pub fn Spellings.escaped(self, plain: [u8]) -> List<u8> {
  claim result.size == @escaped_size(plain)

  var text = List<u8>()
  for character in plain {
    if Symbol.of(character) is some(symbol) {
      text.extend(@of(symbol).of(symbol))
    } else {
      text.push(character)
    }
  }

  text
}

// The characters that a text stands for.
pub spec fn characters_of(text: [u8]) -> List<u8> {
  decreases text.size
  claim result.size <= text.size and result.is_empty() == text.is_empty()

  first = first_character(text) else return []
  [first] + characters_of(text[first_size(text)..])
}

// A text's characters, for code that doesn't know of escapes. Unescaping copies a text a byte at a
// time, and most texts have no escapes. So one that's known to be plain is only borrowed.
pub type Unescaped = borrowed([u8]) | copied(List<u8>)

pub inline fn Unescaped.new(text: [u8], is_plain: Bool) -> Unescaped {
  if is_plain { :borrowed(text) } else { :copied(unescaped(text)) }
}

pub inline fn Unescaped.characters(self) -> [u8] {
  match self {
    :borrowed(characters) => characters
    :copied(characters) => characters
  }
}

// Replaces each escape with its character, however it's spelled.
fn unescaped(text: [u8]) -> List<u8> {
  claim result == characters_of(text)

  var plain = List<u8>(), at: Size = 0
  plain.reserve_exact(text.size)
  while at < text.size {
    invariant at <= text.size and plain + characters_of(text[at..]) == characters_of(text)

    found = starting(text[at..])
    plain.push(found?.symbol.character else text[at])
    at += found?.size() else 1
  }

  plain
}

// Returns where one of a text's characters starts.
pub fn place_of(text: [u8], index: Size) -> Size {
  claim min(index, text.size) <= result <= text.size
  claim if index <= characters_of(text).size {
    characters_of(text[result..]) == characters_of(text)[index..]
  }

  var at: Size = 0, passed: Size = 0
  while passed < index and at < text.size {
    at += first_size(text[at..])
    passed += 1
  }

  at
}

inline fn first_size(text: [u8]) -> Size { starting(text)?.size() else 1 }

// Returns the character that `text` starts with, however it's spelled.
pub inline fn first_character(text: [u8]) -> u8? {
  starting(text)?.symbol.character else text.first()
}

// A piece of a text that has one spelling for each symbol. In its width, an escape counts as one.
pub data Span { start: Size, end: Size, width: Size = 0, spellings: Spellings = Spellings {} }

pub fn Span.at(start: Size) -> Span { Span { start, end: start } }

pub spec fn Span.lies_in(self, text: [u8]) -> Bool { @start + @width <= @end <= text.size }

// Goes on over at most `limit` characters of a set, and stops before a second spelling of a symbol.
pub inline fn Span.over(self, text: [u8], set: AsciiSet, limit: Size) -> Span {
  proved require @lies_in(text)
  claim result.start == @start and result.lies_in(text)
  claim 0 <= result.width - @width <= min(limit, result.end - @end)
  claim if @spellings.are_plain() {
    @end + text[@end..].first_items(limit).skip(0, set) <= result.end
  }

  count = @spellings.plain_count(text[@end..].first_items(limit), set)
  longer = Span { ..self, end: @end + count, width: @width + count }
  if starting(text[longer.end..]) is none { return longer }
  longer.over_escapes(text, set, limit - count)
}

fn Span.over_escapes(self, text: [u8], set: AsciiSet, limit: Size) -> Span {
  proved require @lies_in(text)
  claim result.start == @start and result.lies_in(text)
  claim 0 <= result.width - @width <= min(limit, result.end - @end)

  var end = @end, left = limit, spellings = @spellings
  while left > 0 and starting(text[end..]) is some(found) and set.has(found.symbol.character) {
    earlier = spellings.of(found.symbol)
    if earlier != found.spelling {
      // A plain symbol isn't noted as it goes by, so a symbol's first escape has to look back.
      if earlier != :plain or text[@start..end].has(found.symbol.character) { break }
      spellings.of(found.symbol) = found.spelling
    }

    count = spellings.plain_count(text[end + found.size()..].first_items(left - 1), set)
    end += found.size() + count
    left -= 1 + count
  }

  Span { start: @start, end, width: @width + (limit - left), spellings }
}

// Counts the characters of a set that `text` starts with, up to a symbol that should be escaped.
inline fn Spellings.plain_count(self, text: [u8], set: AsciiSet) -> Size {
  var count = text.skip(0, set)
  if @are_plain() { return count }
  for symbol in Symbol.all {
    if @of(symbol) != :plain { count = text[..count].find_or_end(symbol.character) }
  }

  count
}

pub data Skipped { end: Size, width: Size }

// Skips at most `limit` characters of a set, however they're spelled.
pub inline fn skip(text: [u8], start: Size, set: AsciiSet, limit: Size) -> Skipped {
  proved require start <= text.size
  claim start + result.width <= result.end <= text.size and result.width <= limit

  var end = start, width: Size = 0
  loop {
    span = Span.at(end).over(text, set, limit - width)
    if span.width == 0 { return Skipped { end, width } }
    end = span.end
    width += span.width
  }
}

pub data Placed { start: Size, end: Size, character: u8 }

// Returns the escape that has the byte at `at` in it.
pub fn around(text: [u8], at: Size) -> Placed? {
  proved require at < text.size
  claim if result is some(placed) { placed.start <= at < placed.end <= text.size }

  for start in max(at + 1 - max_size, 0)..=at {
    found = starting(text[start..]) else continue
    if start + found.size() <= at or splits_backslashes(text, start) { continue }
    return Placed { start, end: start + found.size(), character: found.symbol.character }
  }

  none
}

// In \\\/ the first two backslashes are a pair, which leaves only one for the escape.
fn splits_backslashes(text: [u8], start: Size) -> Bool {
  if not text[start..].starts_with(`\\`) { return false }
  last_other = text[..start].find_last_where(c => c != '\\') else -1
  (start - last_other) % 2 == 0
}

pub data Escape { symbol: Symbol, spelling: Spelling }

fn Escape.size(self) -> Size { @spelling.of(@symbol).size }

// Returns the escape that `text` starts with. This is asked at every line's end, so it's quick to
// say no.
pub inline fn starting(text: [u8]) -> Escape? {
  // Every listed escape is known, and nothing else is.
  claim every listed: Escape {
    (result == listed)
      == (listed.size() > 1 and text.starts_with(listed.spelling.of(listed.symbol)))
  }

  if text is ['\\' | '%' | '&', '\\' | '/' | 'u' | '2' | '3' | '#', ..] {
    listed_escape(text)
  } else {
    none
  }
}

fn listed_escape(text: [u8]) -> Escape? {
  claim if result is some(found) {
    found.size() > 1 and text.starts_with(found.spelling.of(found.symbol))
  }

  match text {
    ['\\', '/', ..] => Escape { symbol: :slash, spelling: :short_json }
    ['\\', '\\', '/', ..] => Escape { symbol: :slash, spelling: :short_json_in_sql }
    ['\\', 'u', ..] => spelled_as(text, :json) else spelled_as(text, :small_json)
    ['\\', '\\', 'u', ..] =>
      spelled_as(text, :json_in_sql) else spelled_as(text, :small_json_in_sql)
    ['%', ..] => spelled_as(text, :url) else spelled_as(text, :small_url)
    ['&', '#', 'x', ..] => spelled_as(text, :html) else spelled_as(text, :small_html)
    ['&', '#', ..] => spelled_as(text, :decimal_html)
    else => none
  }
}

inline fn spelled_as(text: [u8], spelling: Spelling) -> Escape? {
  symbol = try Symbol.all.first_where(symbol => text.starts_with(spelling.of(symbol)))
  Escape { symbol, spelling }
}

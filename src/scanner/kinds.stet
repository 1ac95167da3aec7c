// Judges whether characters look like an identifier, hex or base64. These rules don't know of
// escapes, so their callers unescape a run or a line first.
import ../description { Layout }
import ../identifier
import ../stretch { Found }
import ./runs { find_run_of, head_size, min_run }

pub const hex_digits = ascii_set("0123456789abcdefABCDEF")
const decimal_digits = ascii_set("0123456789")
pub const base64_digits = ascii_set_where(c => c.is_letter() or c.is_digit() or c is '+' | '/')
pub const base64_url_digits = ascii_set_where(c => c.is_letter() or c.is_digit() or c is '-' | '_')
const ulid_digits = ascii_set_where(c => identifier.ulid_digits.bytes.has(c.lower_ascii()))

// These divide a run into words, as in a path or in user_5f3a….
const separators = ascii_set("/-_")
const word_characters = ascii_set_where(c => not separators.has(c))

// How Postgres and SQLite begin a blob. MySQL's 0x is different, in being a part of the run.
const hex_marks = [`\x`, "X'", "x'"]

// Shorter runs of decimal digits are taken for numbers.
const min_hex_without_letters = 32

// Base64 hardly ever has this many hex digits in a row.
const object_id_size = 24

pub fn uuid_in_run(text: [u8]) -> Found? {
  claim if result is some(found) { found.lies_in(0, text.size) }

  for start in 0..=text.size - identifier.uuid_size {
    end = start + identifier.uuid_size
    if text[start + 8] == '-' and is_uuid(text[start..end]) {
      return Found { start, end, layout: Layout { alphabet: :uuid, digits: identifier.uuid_size } }
    }
  }

  none
}

fn is_uuid(text: [u8]) -> Bool {
  require text.size == identifier.uuid_size

  [8, 13, 18, 23].all(at => text[at] == '-') and text.count(c => hex_digits.has(c)) == 32
}

// A ULID has no dashes to know it by, so it has to be a whole word.
pub inline fn ulid_in_run(text: [u8]) -> Found? {
  claim if result is some(found) { found.lies_in(0, text.size) }

  last_start = text.size - identifier.ulid_size
  var start = 0
  while start <= last_start {
    end = start + identifier.ulid_size
    if is_word(text, start, end) and looks_like_ulid(text[start..end]) {
      return Found { start, end, layout: Layout { alphabet: :ulid, digits: identifier.ulid_size } }
    }

    start = text[..last_start].skip(start, word_characters) + 1
  }

  none
}

fn looks_like_ulid(word: [u8]) -> Bool {
  require word.size == identifier.ulid_size

  word[0] is '0'..='7'
    and has_only(word, ulid_digits)
    and not has_only(word, hex_digits)
    and word.any(c => c is 'a'..='z') != word.any(c => c is 'A'..='Z')
    and not is_mostly_zeros(word)
}

// Returns where hex starts. It may be only part of its run, as in 0x5f3a…, user_5f3a… or a path.
pub fn hex_in_run(head: [u8], before_run: [u8]) -> Size? {
  claim if result is some(start) { start < head.size and hex_digits.has(head[start]) }

  var end = 0
  while find_run_of(head, end, hex_digits) is some(start) {
    end = head.skip(start, hex_digits)
    if looks_like_hex(head, before_run, start, end) { return start }
  }

  none
}

// Judges the hex digits from `start` to `end`.
fn looks_like_hex(head: [u8], before_run: [u8], start: Size, end: Size) -> Bool {
  require start + min_run <= end <= head.size

  digits = head[start..end]
  if digits.size < min_hex_without_letters and has_only(digits, decimal_digits) { return false }

  // A long run of base64 may hold a few hex digits by chance.
  is_whole_word = is_word(head, start, end)
  if head.size == head_size and end < head.size and not is_whole_word { return false }

  // With many As, it takes more to tell it from base64.
  if digits[..min_run].count(c => c == 'A') < 6 { return true }
  has_hex_mark(before_run, head[..start]) or (is_whole_word and not is_mostly_zeros(digits))
}

fn has_hex_mark(before_run: [u8], prefix: [u8]) -> Bool {
  prefix == "0x".bytes or (prefix.is_empty() and hex_marks.any(mark => before_run.ends_with(mark)))
}

// Any long name is valid base64, but decoding it would hide its words from the matcher. Two in five
// of real base64's digits are capitals, where a name has either few capitals or no small letters.
pub fn looks_like_base64(head: [u8]) -> Bool {
  if head.starts_with("AAAAAAAA") { return true }
  5 * head.count(c => c is 'A'..='Z') >= head.size and head.any(c => c is 'a'..='z')
}

// Hashes and identifiers are valid base64 too, so a column of them could pass for its lines.
pub inline fn ends_in_identifier(line: [u8]) -> Bool {
  if line.size < min_run { return false }
  tail = line.last_items(object_id_size)
  is_candidate = has_only(tail, hex_digits)
    or uuid_in_run(line.last_items(identifier.uuid_size)) is not none
    or ulid_in_run(line.last_items(identifier.ulid_size + 1)) is not none  // with its separator

  // A flat color in a picture repeats one group of four digits, which may be any at all.
  is_candidate and not is_mostly_zeros(tail) and not tail.starts_with(tail[4..])
}

inline fn has_only(word: [u8], digits: AsciiSet) -> Bool { word.skip(0, digits) == word.size }

fn is_word(run: [u8], start: Size, end: Size) -> Bool {
  (start == 0 or separators.has(run[start - 1])) and (end == run.size or separators.has(run[end]))
}

// Base64 spells zeros as AAAA, which would pass for hex.
fn is_mostly_zeros(digits: [u8]) -> Bool { 2 * digits.count(c => c == 'A') > digits.size }

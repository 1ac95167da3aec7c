// Finds the stretches of a text that look like wrapped bytes.
//
// All of this is guesswork. A wrong guess can cost space, but never correctness, since
// `stretch.decode` checks each one.
import ./description { Alphabet, Layout }
import ./matcher

// Every stretch starts in a run of at least this many of the characters below.
const min_run = 16

inline fn is_run_character(c: u8) -> Bool {
  ((c | 0x20) -% 'a' < 26) | (c -% '/' < 11) | (c == '+') | (c == '-') | (c == '_')
}

const run_characters = ascii_set_where(c => is_run_character(c))
const hex_digits = ascii_set("0123456789abcdefABCDEF")
const decimal_digits = ascii_set("0123456789")
const base64_digits = ascii_set_where(c => c.is_letter() or c.is_digit() or c is '+' | '/')
const base64_url_digits = ascii_set_where(c => c.is_letter() or c.is_digit() or c is '-' | '_')

// A run is judged by this much of its start.
const head_size = 256

// Shorter runs of decimal digits are taken for numbers.
const min_hex_without_letters = 32

// Some encoders add a whole group of padding. Any more is left as text.
const max_padding = 4

pub data Found { start: Size, end: Size, layout: Layout }

// Returns the first stretch that starts at `from` or later.
pub fn next(text: [u8], from: Size) -> Found? {
  require from <= text.size <= matcher.max_input

  tested claim if result is some(found) { from <= found.start < found.end <= text.size }

  var at = from
  loop {
    start = after_escape(text, try find_run(text, at))
    head_end = text.first_items(start + head_size).skip(start, run_characters)
    if hex_in_run(text, start, head_end) is some(found) { return found }

    longest = longest_base64(text, start)
    if looks_like_base64(text[start..longest.end]) { return longest }
    at = max(head_end, longest.end)
  }
}

// The letter of an escape such as \n isn't part of the run that follows it.
fn after_escape(text: [u8], start: Size) -> Size {
  is_escape = start > 0 and text[start - 1] == '\\' and text[start] is 'n' | 'r' | 't' | 'x'
  start + Int(is_escape)
}

// Looks at 64 bytes at a time, with a bit for each.
simd fn find_run(text: [u8], from: Size) -> Size? {
  var at = from
  while at + 64 <= text.size {
    var starts = u64(run_characters_at(text, at)) | (u64(run_characters_at(text, at + 32)) << 32)
    for doubling in [1, 2, 4, min_run / 2] { starts &= starts >> doubling }
    if starts != 0 { return at + starts.trailing_zeros() }
    at += 64 - min_run + 1
  }

  find_run_of(text, at, run_characters)
}

inline fn run_characters_at(text: [u8], at: Size) -> u32 {
  require at + 32 <= text.size

  var found: u32 = 0
  for k in 0..32 {
    found |= if is_run_character(text[at + k]) { u32(1) << k } else { 0 }
  }

  found
}

// Tests each possible run from its far end, so that one miss rules out many starts.
inline fn find_run_of(text: [u8], from: Size, set: AsciiSet) -> Size? {
  var start = from
  while start + min_run <= text.size {
    miss = text[start..start + min_run].find_last_where(c => not set.has(c)) else return start
    start += miss + 1
  }

  none
}

// Hex may be only part of its run, as in 0x5f3a…, user_5f3a… or a path.
fn hex_in_run(text: [u8], run_start: Size, head_end: Size) -> Found? {
  start = try find_run_of(text[..head_end], run_start, hex_digits)
  end = text.skip(start, hex_digits)

  // Base64 spells zeros as AAAA, and a long run of it may hold a few hex digits by chance.
  is_whole_run = start == run_start and not (text.get(end) is some(c) and is_run_character(c))
  if not is_whole_run and text[start..start + min_run].count(c => c == 'A') >= 6 { return none }
  if end < head_end and head_end - run_start == head_size { return none }

  if end - start < min_hex_without_letters and text.skip(start, decimal_digits) == end {
    return none
  }

  Found { start, end, layout: Layout { alphabet: :hex, digits: end - start } }
}

fn longest_base64(text: [u8], start: Size) -> Found {
  standard = base64_at(text, start, :base64, base64_digits)
  url_safe = base64_at(text, start, :base64_url, base64_url_digits)
  if url_safe.end > standard.end { url_safe } else { standard }
}

inline fn base64_at(text: [u8], start: Size, alphabet: Alphabet, digits: AsciiSet) -> Found {
  digits_end = text.skip(start, digits)
  end = text.first_items(digits_end + max_padding).skip(digits_end, "=")
  Found {
    start,
    end,
    layout: Layout { alphabet, digits: digits_end - start, padding: u8(end - digits_end) },
  }
}

// Any long name is valid base64, but decoding it would hide its words from the matcher. Two in five
// of real base64's digits are capitals, where a name has either few capitals or no small letters.
fn looks_like_base64(text: [u8]) -> Bool {
  if text.size < min_run { return false }
  if text.ends_with("==") or text.starts_with("AAAAAAAA") { return true }
  head = text.first_items(head_size)
  5 * head.count(c => c is 'A'..='Z') >= head.size and head.any(c => c is 'a'..='z')
}

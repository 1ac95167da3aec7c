// Adds the dump in pieces of these sizes, and then the rest of it.
fn refusal(dump: [u8], sign_off: [u8], sizes: [Size] = [], max_shown: u8 = 100) -> Incomplete? {
  var ending = Ending(SignOff(copy sign_off), max_shown), rest = dump
  for size in sizes {
    piece = rest.first_items(size)
    ending.add(piece)
    rest = rest[piece.size..]
  }

  ending.add(rest)
  ending.check() catch incomplete { return incomplete }
  none
}

fn ends_with(line: [u8]) -> Incomplete? { Incomplete { last_line: line, is_cut: false } }

// The rule in the owner's words, with the whole dump at hand.
fn plain_refusal(dump: [u8], sign_off: [u8], max_shown: u8) -> Incomplete? {
  var lines = dump.split('\n').list()
  if lines[lines.size - 1].is_empty() { _ = lines.pop() }
  if lines.last_items(10).any(line => line.contains(sign_off)) { return none }
  last = lines.last() else return ends_with("")
  Incomplete { last_line: last.last_items(max_shown), is_cut: last.size > max_shown }
}

test "the sign-off may be in the tenth line from the end, but not the eleventh" {
  sizes: List<Size> = List.filled(40, each(0, 1, 2, 7))
  nine_lines = "\n".repeat(9)
  expect refusal("a\n-- done --\n{nine_lines}", "done", sizes) is none
  expect refusal("a\n-- done --{nine_lines}x", "done", sizes) is none
  expect refusal("a\n-- done --\n{nine_lines}x", "done", sizes) == ends_with("x")
  expect refusal("a\n-- done --\n{nine_lines}\n", "done", sizes) == ends_with("")
  expect refusal("done\n{nine_lines}done\n{nine_lines}", "done", sizes) is none
}

test "the sign-off is compared byte for byte, and only LF ends a line" {
  expect refusal("done", "done") is none
  expect refusal("done{"\r".repeat(20)}", "done\r") is none
  expect refusal("Done\ndo\nne\r\n", "done") == ends_with("ne\r")
  expect refusal("", "done") == ends_with("")
}

test "the sign-off is found anywhere in a line that's too long to hold" {
  line = "{"x".repeat(each(0, 9, 30))}done{"x".repeat(each(0, 9, 30))}"
  for at in 0..=line.size { expect refusal(line, "done", [at, 1], max_shown: 0) is none }
}

test "only a line that's over the limit is cut, and its end is kept" {
  end = each("", "\n")
  expect refusal("first\n12345{end}", "x", max_shown: 5) == ends_with("12345")
  expect refusal("first\n012345{end}", "x", max_shown: 5)
    == Incomplete { last_line: "12345", is_cut: true }
}

fn shown(last_line: [u8], is_cut: Bool = false) -> Text? {
  Incomplete { last_line, is_cut }.message().strip_prefix("the dump is incomplete, and ends with: ")
}

test "the message escapes just the bytes that a terminal can't safely show" {
  printable = "2\t'Zoë' \"名\" \\N"
  expect shown(printable) == printable
  expect shown("") == ""
  expect shown([0, 0x1b, '[', '3', '1', 'm', 0xff, 0xc2, 0x9b, '\r', 0xc3])
    == `\x00\x1b[31m\xff\xc2\x9b\x0d\xc3`
  expect shown("end", is_cut: true) == "...end"
}

// With so few kinds of byte, the sign-off is often there, or nearly there.
table Letter | byte: u8 {
  a          | 'a'
  b          | 'b'
}

data Line { letters: List<Letter>, empty_lines: u8 }

test "any dump, in any pieces, is judged as the plain rule judges it" (
  lines: List<Line>,
  last: List<Letter>,
  word: List<Letter>,
  sizes: List<u8>,
  max_shown: u8,
) {
  var dump = List<u8>()
  for line in lines {
    dump += line.letters.map(letter => letter.byte)
    dump.extend("\n".repeat(1 + line.empty_lines % 12))
  }

  dump += last.map(letter => letter.byte)
  sign_off = concat(["a", word.first_items(4).map(letter => letter.byte)])
  expect refusal(dump, sign_off, sizes.map(size => Size(size % 32)), max_shown % 8)
    == plain_refusal(dump, sign_off, max_shown % 8)
}

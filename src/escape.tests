import codec
import ./samples { Escaping, equals_signs, noise, pluses, slashes }

test "the spellings are just those that are listed" {
  (symbol, listed) =
    each((Symbol.plus, pluses), (Symbol.slash, slashes), (Symbol.equals, equals_signs))
  expect Set.of(Spelling.all.map(spelling => copy spelling.of(symbol))) == Set.of(listed)
}

test "each symbol is written in its own spelling" {
  spellings = Spellings { plus: :small_html, slash: :short_json }
  expect spellings.escaped("/a+b//==") == `\/a&#x2b;b\/\/==`.bytes
  expect spellings.escaped_size("/a+b//==") == 16
}

test "unescaping undoes any escaping" (size: u8, seed: u8, escaping: Escaping) {
  plain = codec.base64(noise(size, seed))
  expect unescaped(escaping.of(plain)) == plain.bytes
}

test "a text has the same characters, whether or not it's known to be plain" {
  (text, is_plain) = each(("a/b=", true), ("a/b=", false), (`a\/b%3D`, false))
  expect Unescaped(text, is_plain).characters() == "a/b=".bytes
}

test "a broken or unlisted escape is left as it is" {
  text = each(
    `\`,
    `\u002`,
    `\U002F`,
    `\u002C`,
    "%2",
    "%2C",
    "%252F",
    "&#43",
    "&#043;",
    "&#X2B;",
    "&sol;",
  )
  expect unescaped(text) == text.bytes
}

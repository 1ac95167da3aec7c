// Separates a block into streams, unwrapping its stretches, and joins those into the block again.
//
// For each stretch, `descriptions` has its description, and `gaps` has the number of plain bytes
// before it, as a varint. An end mark follows the last description.
import cursor { Cursor }
import leb128
import ./damage { Damage }
import ./description { Count }
import ./scanner
import ./stretch

pub data Streams {
  text: List<u8> = [],  // what was never wrapped
  gaps: List<u8> = [],
  descriptions: List<u8> = [],
  short_values: List<u8> = [],  // the bytes of identifiers, hashes and tokens
  long_values: List<u8> = [],   // the bytes of pictures and documents
}

// This takes in a SHA-512 hash.
const max_short_value = 64

// The streams that hold bytes of the dump.
type Home = text | short_values | long_values

fn home_for(byte_count: Size) -> Home {
  if byte_count <= max_short_value { :short_values } else { :long_values }
}

pub fn Streams.size(self) -> Int {
  @text.size + @gaps.size + @descriptions.size + @short_values.size + @long_values.size
}

pub fn split(block: [u8]) -> Streams {
  // The one byte more is the end mark.
  claim result.size() <= block.size + 1

  var streams = Streams {}
  streams.add_layer(block, :text)
  streams
}

fn Streams.add_layer(edit self, text: [u8], home: Home) {
  claim @size() <= (old self).size() + text.size + 1

  var written: Size = 0, scanned: Size = 0
  loop {
    scanner.Found { start, end, layout } = scanner.next(text, scanned) else break
    scanned = end
    decoded = stretch.decode(text[start..end], layout) else continue
    if @add_stretch(text[written..start], home, decoded, end - start) { written = end }
  }

  @add_plain(text[written..], home)
  @descriptions.push(description.end_mark)
}

// Adds a stretch and the plain bytes before it, or returns false if that wouldn't save space.
fn Streams.add_stretch(
  edit self,
  before: [u8],
  home: Home,
  decoded: stretch.Decoded,
  text_size: Size,
) -> Bool {
  claim if result {
    @size() < (old self).size() + before.size + text_size
  } else {
    self == old self
  }

  // The surest way to know what a description costs is to write it.
  (gaps_size, descriptions_size) = (@gaps.size, @descriptions.size)
  leb128.put(edit @gaps, u64(before.size))
  decoded.description.write(edit @descriptions)
  cost = (@gaps.size - gaps_size) + (@descriptions.size - descriptions_size)
  if decoded.bytes.size + cost >= text_size {
    @gaps.truncate(gaps_size)
    @descriptions.truncate(descriptions_size)
    return false
  }

  @add_plain(before, home)
  @add_plain(decoded.bytes, home_for(decoded.bytes.size))
  true
}

fn Streams.add_plain(edit self, bytes: [u8], home: Home) {
  match home {
    :text => @text.extend(bytes)
    :short_values => @short_values.extend(bytes)
    :long_values => @long_values.extend(bytes)
  }
}

type Readers {
  text: Cursor,
  gaps: Cursor,
  descriptions: Cursor,
  short_values: Cursor,
  long_values: Cursor,
}

// Undoes `split`, given the size of the block.
pub fn Streams.join(self, size: Count) -> List<u8> fails Damage | cursor.Error {
  claim if succeeds { result.size == size }

  var readers = Readers {
    text: cursor.new(@text),
    gaps: cursor.new(@gaps),
    descriptions: cursor.new(@descriptions),
    short_values: cursor.new(@short_values),
    long_values: cursor.new(@long_values),
  }

  readers.read_layer(size, :text)
}

fn Readers.read_layer(edit self, size: Count, home: Home) -> List<u8> fails Damage | cursor.Error {
  claim if succeeds { result.size == size }

  var out = List<u8>()
  out.reserve_exact(size)
  while description.read(edit @descriptions) is some(described) {
    gap = description.read_count(edit @gaps)
    if gap + described.layout.text_size() > size - out.size { fail Damage.malformed }
    @read_plain(gap, home, edit out)

    byte_count = described.layout.byte_count()
    var bytes = List<u8>()
    @read_plain(byte_count, home_for(byte_count), edit bytes)
    stretch.spell(described, bytes, edit out)
  }

  @read_plain(size - out.size, home, edit out)
  out
}

fn Readers.read_plain(edit self, count: Size, home: Home, edit out: List<u8>) fails cursor.Error {
  match home {
    :text => out.extend(@text.bytes(count))
    :short_values => out.extend(@short_values.bytes(count))
    :long_values => out.extend(@long_values.bytes(count))
  }
}

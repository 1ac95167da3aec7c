// Separates a block into streams, unwrapping its stretches, and joins those into the block again.
//
// The block is a layer, and so are the bytes that each stretch decodes to. For each stretch in a
// layer, `gaps` has the number of plain bytes before it, as a varint, and `descriptions` has its
// description and then those of the layer inside it. An end mark closes each layer.
import cursor { Cursor }
import leb128
import ./damage { Damage }
import ./description { Count }
import ./report { Report, Tally }
import ./scanner
import ./stretch

pub data Streams {
  text: List<u8> = [],  // what was never wrapped
  gaps: List<u8> = [],
  descriptions: List<u8> = [],
  short_values: List<u8> = [],  // the bytes of identifiers, hashes and tokens
  long_values: List<u8> = [],   // the bytes of pictures and documents
}

pub const max_layers = 4

// How many wrappings have been taken off to reach a layer.
type Depth = Int where 0 <= it <= max_layers

// This takes in a SHA-512 hash.
const max_short_value = 64

// The streams that hold bytes of the dump.
type Home = text | short_values | long_values

fn home_for(byte_count: Size) -> Home {
  if byte_count <= max_short_value { :short_values } else { :long_values }
}

pub fn Streams.size(self) -> Int {
  @text.size + @gaps.size + @descriptions.size + @short_values.size + @long_values.size
}

spec fn Streams.kept_size(self) -> Int { @text.size + @short_values.size + @long_values.size }

pub fn split(block: [u8], edit counts: Report) -> Streams {
  // The one byte more is the end mark.
  claim result.size() <= block.size + 1

  // Every byte of the block is either kept or reported as wasted.
  claim result.kept_size() + counts.exact_waste() == block.size + (old counts).exact_waste()
  claim if (old counts).adds_up() { counts.adds_up() }
  claim counts.dump_bytes == old counts.dump_bytes + block.size

  var streams = Streams {}
  streams.add_layer(block, :text, 0, edit counts)
  counts.dump_bytes += block.size
  counts.description_bytes += streams.gaps.size + streams.descriptions.size
  counts.unwrapped_bytes += streams.size()
  streams
}

fn Streams.add_layer(edit self, text: [u8], home: Home, depth: Depth, edit counts: Report) {
  claim before Streams.add_layer(depth: inner) { depth < inner <= max_layers }
  claim @size() <= (old self).size() + text.size + 1
  claim @kept_size() + counts.exact_waste()
    == (old self).kept_size() + (old counts).exact_waste() + text.size

  claim counts == Report { ..old counts, by_alphabet: counts.by_alphabet }

  // At the deepest layer, nothing more is unwrapped.
  claim if depth == max_layers { @descriptions == old @descriptions + [description.end_mark] }

  var written: Size = 0, scanned: Size = 0
  while depth < max_layers {
    scanner.Found { start, end, layout } = scanner.next(text, scanned) else break
    scanned = end
    decoded = stretch.decode(text[start..end], layout) else continue
    if not @describe(decoded, start - written, end - start) { continue }

    @add_plain(text[written..start], home)
    @add_layer(decoded.bytes, home_for(decoded.bytes.size), depth + 1, edit counts)
    written = end

    tally = Tally {
      stretches: 1,
      nested: Int(depth > 0),
      text_bytes: end - start,
      decoded_bytes: decoded.bytes.size,
    }

    counts.count(decoded.description.layout.alphabet, tally)
  }

  @add_plain(text[written..], home)
  @descriptions.push(description.end_mark)
}

// Adds a stretch's gap and description, or returns false if converting it wouldn't save space.
fn Streams.describe(edit self, decoded: stretch.Decoded, gap: Size, text_size: Size) -> Bool {
  // What's added here, the stretch's bytes and its end mark come to less than its text.
  claim if result {
    @size() - (old self).size() + decoded.bytes.size + 1 < text_size
  } else {
    self == old self
  }

  claim @kept_size() == (old self).kept_size()

  // The surest way to know what a description costs is to write it.
  (gaps_size, descriptions_size) = (@gaps.size, @descriptions.size)
  leb128.put(edit @gaps, u64(gap))
  decoded.description.write(edit @descriptions)
  cost = (@gaps.size - gaps_size) + (@descriptions.size - descriptions_size) + 1
  if decoded.bytes.size + cost >= text_size {
    @gaps.truncate(gaps_size)
    @descriptions.truncate(descriptions_size)
    return false
  }

  true
}

fn Streams.add_plain(edit self, bytes: [u8], home: Home) {
  claim @kept_size() == (old self).kept_size() + bytes.size

  match home {
    :text => @text.extend(bytes)
    :short_values => @short_values.extend(bytes)
    :long_values => @long_values.extend(bytes)
  }
}

type Readers {
  text: Cursor,
  gaps: Cursor,
  descriptions: Cursor,
  short_values: Cursor,
  long_values: Cursor,
}

// Undoes `split`, given the size of the block.
pub fn Streams.join(self, size: Count) -> List<u8> fails Damage | cursor.Error {
  claim if succeeds { result.size == size }

  var readers = Readers {
    text: cursor.new(@text),
    gaps: cursor.new(@gaps),
    descriptions: cursor.new(@descriptions),
    short_values: cursor.new(@short_values),
    long_values: cursor.new(@long_values),
  }

  readers.read_layer(size, :text, 0)
}

fn Readers.read_layer(edit self, size: Count, home: Home, depth: Depth) -> List<u8>
    fails Damage | cursor.Error {
  claim before Readers.read_layer(depth: inner) { depth < inner <= max_layers }
  claim if succeeds { result.size == size }
  claim if succeeds { @descriptions.rest.size < old @descriptions.rest.size }

  var out = List<u8>()
  out.reserve_exact(size)
  while description.read(edit @descriptions) is some(described) {
    decreases @descriptions.rest.size

    if depth == max_layers { fail Damage.malformed }
    gap = description.read_count(edit @gaps)
    if gap + described.layout.text_size() > size - out.size { fail Damage.malformed }
    @read_plain(gap, home, edit out)

    byte_count = described.layout.byte_count()
    bytes = @read_layer(byte_count, home_for(byte_count), depth + 1)
    stretch.spell(described, bytes, edit out)
  }

  @read_plain(size - out.size, home, edit out)
  out
}

fn Readers.read_plain(edit self, count: Size, home: Home, edit out: List<u8>) fails cursor.Error {
  match home {
    :text => out.extend(@text.bytes(count))
    :short_values => out.extend(@short_values.bytes(count))
    :long_values => out.extend(@long_values.bytes(count))
  }
}

// Separates a block into streams, unwrapping its stretches, and joins those into the block again.
//
// The block is a layer, and so are the bytes that each stretch decodes to. For each stretch in a
// layer, `gaps` has the number of plain bytes before it, as a varint, and `descriptions` has its
// description and then those of the layer inside it. An end mark closes each layer.
part proofs/streams

import cursor { Cursor }
import leb128
import ./damage { Damage }
import ./description { Alphabet, Count, Description }
import ./matcher
import ./report { Report, Tally }
import ./scanner
import ./stretch

pub data Streams {
  text: List<u8> = [],  // what was never wrapped
  gaps: List<u8> = [],
  descriptions: List<u8> = [],
  short_values: List<u8> = [],  // the bytes of identifiers, hashes and tokens
  long_values: List<u8> = [],   // the bytes of pictures and documents
}

pub const max_layers = 4

// How many wrappings have been taken off to reach a layer.
type Depth = Int where 0 <= it <= max_layers

// This takes in a SHA-512 hash.
const max_short_value = 64

// The streams that hold bytes of the dump.
type Home = text | short_values | long_values

fn home_for(byte_count: Size) -> Home {
  if byte_count <= max_short_value { :short_values } else { :long_values }
}

pub fn Streams.size(self) -> Int {
  @text.size + @gaps.size + @descriptions.size + @short_values.size + @long_values.size
}

spec fn Streams.kept_size(self) -> Int { @text.size + @short_values.size + @long_values.size }

pub data Split { streams: Streams, counts: Report }

pub fn split(block: [u8]) -> Split {
  require block.size <= matcher.max_input

  claim never panics except ["deep recursion"]
  claim terminates

  // Joining undoes splitting.
  claim result.streams.join(block.size) == block

  // The one byte more is the end mark.
  claim result.streams.size() <= block.size + 1

  // Every byte of the block is either kept or reported as wasted.
  claim result.streams.kept_size() + result.counts.exact_waste() == block.size
  claim result.counts.dump_bytes == block.size and result.counts.adds_up()

  // Each kind's row totals exactly the stretches of that kind which the streams store.
  claim any entries: List<Entry> {
    result.streams.stores(entries)
      and layer_at(entries, 0, :text, 0) == Layer { text: block, end: entries.size }
      and is_counted(result.counts, entries)
  }

  var streams = Streams {}, counts = Report {}, entries: ProofOnly<List<Entry>> = proof_only([])
  streams.add_layer(block, :text, 0, edit counts, edit entries)
  counts.dump_bytes = block.size
  counts.description_bytes = streams.gaps.size + streams.descriptions.size
  counts.unwrapped_bytes = streams.size()
  Split { streams, counts }
}

fn Streams.add_layer(
  edit self,
  text: [u8],
  home: Home,
  depth: Depth,
  edit counts: Report,
  edit entries: ProofOnly<List<Entry>>,
) {
  proved require @stores(entries) and is_counted(counts, entries)
  proved require (depth == 0) == (home == :text)
  proved require @size() + text.size <= matcher.max_input and is_small(counts, @descriptions.size)
  claim is_counted(counts, entries) and is_small(counts, @descriptions.size)
  claim @stores(entries) and (old entries).is_prefix_of(entries)
  claim every all: List<Entry> {
    if entries.is_prefix_of(all) {
      layer_at(all, old entries.size, home, depth) == Layer { text, end: entries.size }
    }
  }

  claim before Streams.add_layer(depth: inner) { depth < inner <= 4 }
  claim @size() <= (old self).size() + text.size + 1
  claim @kept_size() + counts.exact_waste()
    == (old self).kept_size() + (old counts).exact_waste() + text.size

  claim counts == Report { ..old counts, by_alphabet: counts.by_alphabet }

  // At the deepest layer, nothing more is unwrapped.
  claim if depth == max_layers { @descriptions == old @descriptions + [description.end_mark] }

  var written: Size = 0, scanned: Size = 0
  while depth < max_layers {
    invariant written <= scanned <= text.size
    decreases text.size - scanned
    invariant @size() <= (old self).size() + written
    invariant is_counted(counts, entries) and is_small(counts, @descriptions.size)
    invariant @stores(entries) and (old entries).is_prefix_of(entries)
    invariant every all: List<Entry> {
      if entries.is_prefix_of(all) and layer_at(all, entries.size, home, depth) is some(rest) {
        layer_at(all, old entries.size, home, depth)
          == Layer { text: text[..written] + rest.text, end: rest.end }
      }
    }

    stretch.Found { start, end, layout } = scanner.next(text, scanned) else break
    scanned = end
    decoded = stretch.decode(text[start..end], layout) else continue
    spec before = self
    if not @describe(decoded, start - written, end - start) { continue }

    @add_plain(text[written..start], home)
    spec wrapped = Wrapped { decoded, text: text[start..end] }
    spec entry = Entry { plain: text[written..start], home, wrapped }
    proof stores_one_more(before, self, entries, entry)

    spec counted = counts
    counts.count(decoded.description.layout.alphabet, tally_of(decoded, end - start, depth))
    proof counts_one_more(counted, counts, entries, entry)
    entries = proof_only(entries + [entry])

    @add_layer(decoded.bytes, home_for(decoded.bytes.size), depth + 1, edit counts, edit entries)
    written = end
  }

  spec before_end = self
  @add_plain(text[written..], home)
  @descriptions.push(description.end_mark)
  spec last = Entry { plain: text[written..], home }
  proof { stores_one_more(before_end, self, entries, last) }

  entries = proof_only(entries + [last])
}

fn tally_of(decoded: stretch.Decoded, text_size: Size, depth: Depth) -> Tally {
  proved require decoded.is_valid()

  Tally {
    stretches: 1,
    nested: Int(depth > 0),
    text_bytes: text_size,
    decoded_bytes: decoded.bytes.size,
    escape_bytes: text_size - decoded.description.layout.plain_size(),
  }
}

// Adds a stretch's gap and description, or returns false if converting it wouldn't save space.
fn Streams.describe(edit self, decoded: stretch.Decoded, gap: Size, text_size: Size) -> Bool {
  proved require decoded.is_valid()

  // What's added here, the stretch's bytes and its end mark come to less than its text.
  claim if result {
    @size() - (old self).size() + decoded.bytes.size + 1 < text_size
  } else {
    self == old self
  }

  claim @kept_size() == (old self).kept_size()
  claim @text == old @text
    and @short_values == old @short_values
    and @long_values == old @long_values
  claim if result {
    @gaps == old @gaps + leb128.encoding(gap)
      and @descriptions == old @descriptions + decoded.description.stored()
  }

  // The surest way to know what a description costs is to write it.
  (gaps_size, descriptions_size) = (@gaps.size, @descriptions.size)
  leb128.put(edit @gaps, u64(gap))
  decoded.description.write(edit @descriptions)
  cost = (@gaps.size - gaps_size) + (@descriptions.size - descriptions_size) + 1
  if decoded.bytes.size + cost >= text_size {
    @gaps.truncate(gaps_size)
    @descriptions.truncate(descriptions_size)
    return false
  }

  true
}

fn Streams.add_plain(edit self, bytes: [u8], home: Home) {
  claim @kept_size() == (old self).kept_size() + bytes.size

  match home {
    :text => @text.extend(bytes)
    :short_values => @short_values.extend(bytes)
    :long_values => @long_values.extend(bytes)
  }
}

type Readers {
  text: Cursor,
  gaps: Cursor,
  descriptions: Cursor,
  short_values: Cursor,
  long_values: Cursor,
  done: ProofOnly<Progress> = proof_only(Progress {}),
}

// Undoes `split`, given the size of the block.
pub fn Streams.join(self, size: Count) -> List<u8> fails Damage | cursor.Error {
  claim if succeeds { result.size == size }
  claim every entries: List<Entry> {
    if @stores(entries)
        and layer_at(entries, 0, :text, 0) is some(layer)
        and layer.text.size == size {
      succeeds and result == layer.text
    }
  }

  var readers = Readers {
    text: cursor.new(@text),
    gaps: cursor.new(@gaps),
    descriptions: cursor.new(@descriptions),
    short_values: cursor.new(@short_values),
    long_values: cursor.new(@long_values),
  }

  readers.read_layer(size, :text, 0)
}

fn Readers.read_layer(edit self, size: Count, home: Home, depth: Depth) -> List<u8>
    fails Damage | cursor.Error {
  claim before Readers.read_layer(depth: inner) { depth < inner <= 4 }
  claim if succeeds { result.size == size }
  claim if succeeds { @descriptions.rest.size < old @descriptions.rest.size }
  claim every entries: List<Entry> {
    if (old self).layer(entries, size, home, depth) is some(layer) {
      succeeds and result == layer.text and @follows(entries) and @done.entries == layer.end
    }
  }

  var out = List<u8>()
  out.reserve_exact(size)
  loop {
    decreases @descriptions.rest.size
    invariant out.size <= size and @descriptions.rest.size <= old @descriptions.rest.size
    invariant every entries: List<Entry> {
      if (old self).layer(entries, size, home, depth) is some(whole) {
        @layer(entries, size - out.size, home, depth) is some(rest)
          and whole.text == out + rest.text
          and whole.end == rest.end
      }
    }

    described = @read_entry(size - out.size, home, depth, edit out) else return out
    byte_count = described.layout.byte_count()
    bytes = @read_layer(byte_count, home_for(byte_count), depth + 1)
    stretch.spell(described, bytes, size, edit out)
  }
}

// Appends the plain bytes up to the next stretch, and returns its description. If the layer has no
// more stretches, they fill the room that's left.
inline fn Readers.read_entry(
  edit self,
  room: Count,
  home: Home,
  depth: Depth,
  edit out: List<u8>,
) -> Description? fails Damage | cursor.Error {
  claim if succeeds { @descriptions.rest.size < old @descriptions.rest.size }
  claim if succeeds and result is none { out.size == old out.size + room }
  claim if succeeds and result is some(described) {
    described.is_valid()
      and depth < max_layers
      and out.size + described.layout.plain_size() <= old out.size + room
  }

  claim every entries: List<Entry> {
    if (old self).layer(entries, room, home, depth) is not none {
      succeeds
        and @follows(entries)
        and @done.entries == old @done.entries + 1
        and out == old out + entries[old @done.entries].plain
        and result == entries[old @done.entries].wrapped?.decoded.description
    }
  }

  prove every entries: List<Entry> {
    if @layer(entries, room, home, depth) is not none { @is_at(entries, room, home, depth) }
  } by {
    at_next_entry(self, entries, room, home, depth)
  }

  @done = proof_only(Progress { entries: @done.entries + 1 })
  described = description.read(edit @descriptions) else {
    @read_plain(room, home, edit out)
    return none
  }

  if depth == max_layers { fail Damage.malformed }
  gap = description.read_count(edit @gaps)
  if gap + described.layout.plain_size() > room { fail Damage.malformed }
  @read_plain(gap, home, edit out)
  described
}

fn Readers.read_plain(edit self, count: Size, home: Home, edit out: List<u8>) fails cursor.Error {
  match home {
    :text => out.extend(@text.bytes(count))
    :short_values => out.extend(@short_values.bytes(count))
    :long_values => out.extend(@long_values.bytes(count))
  }
}

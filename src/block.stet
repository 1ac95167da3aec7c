// Packs one block of a dump, with no reference to any other.
//
// A packed block has each of its five streams in turn, as:
//
//   varint  the stream's size
//   varint  the size of the matcher's output for it
//   that output
//
// If that would be no smaller than the block, it's the block itself, and is known by having the
// same size.
import cursor { Cursor }
import leb128
import ./damage { Damage }
import ./description
import ./matcher
import ./report { Report, Tally }
import ./streams { Streams }

pub const max_size = 8_000_000

pub type BlockSize = Int where 0 <= it <= max_size

pub data Packed { body: List<u8>, counts: Report }

pub fn pack(input: [u8]) -> Packed {
  require input.size <= max_size

  // The check below never fails, and nothing else can go wrong. Layers are proved to stop at four.
  claim never panics except ["deep recursion"]
  claim terminates
  claim restores_to(result.body, input)
  claim restore(result.body, input.size) == input
  claim result.body.size <= input.size

  // The report has this block's real sizes, and they add up.
  claim result.counts.dump_bytes == input.size and result.counts.archive_bytes == result.body.size
  claim result.counts.adds_up()

  // Nothing is called wasted in a block that the archive holds as it is.
  claim if result.body == input {
    every tally in result.counts.by_alphabet { tally == Tally {} }
  } else {
    result.counts.by_alphabet == streams.split(input).counts.by_alphabet
  }

  split = streams.split(input)
  separated = split.streams
  var counts = split.counts
  var body = List<u8>()
  write_stream(separated.text, :every_byte, edit body)
  write_stream(separated.gaps, :every_byte, edit body)
  write_stream(separated.descriptions, :every_byte, edit body)
  write_stream(separated.short_values, :every_byte, edit body)
  write_stream(separated.long_values, :skimming, edit body)
  prove body == stored_streams(separated)
  prove read_streams(body, input.size) == separated
  if body.size >= input.size {
    body = copy input
    counts = Report { dump_bytes: input.size, unwrapped_bytes: input.size }
  }

  // It's better for tonight's backup to fail than for next year's restore to.
  if not restores_to(body, input) { panic("a packed block doesn't restore to its input") }
  counts.archive_bytes = body.size
  Packed { body, counts }
}

spec fn stored_stream(stream: [u8], search: matcher.Search) -> List<u8> {
  if stream.size > matcher.max_input { return [] }
  packed = matcher.compress(stream, search)
  leb128.encoding(stream.size) + leb128.encoding(packed.size) + packed
}

spec fn stored_streams(separated: Streams) -> List<u8> {
  stored_stream(separated.text, :every_byte)
    + stored_stream(separated.gaps, :every_byte)
    + stored_stream(separated.descriptions, :every_byte)
    + stored_stream(separated.short_values, :every_byte)
    + stored_stream(separated.long_values, :skimming)
}

fn write_stream(stream: [u8], search: matcher.Search, edit body: List<u8>) {
  proved require stream.size <= matcher.max_input
  claim body == old body + stored_stream(stream, search)

  packed = matcher.compress(stream, search)
  leb128.put(edit body, u64(stream.size))
  cursor.put_length_prefixed(edit body, packed)
}

fn restores_to(body: [u8], input: [u8]) -> Bool {
  require input.size <= max_size

  restored = restore(body, input.size) catch _ { return false }
  restored == input
}

pub fn restore(body: [u8], size: BlockSize) -> List<u8> fails Damage {
  claim terminates
  claim if succeeds { result.size == size }

  if body.size == size { return copy body }
  read_streams(body, size).join(size) catch cursor.Error(_) { fail Damage.malformed }
}

fn read_streams(body: [u8], size: BlockSize) -> Streams fails Damage | cursor.Error {
  // Whatever sizes an archive gives, its streams take no more room than a real block's could.
  claim if succeeds { result.size() <= size + 1 }
  claim every separated: Streams {
    if separated.size() <= size + 1 and body == stored_streams(separated) {
      succeeds and result == separated
    }
  }

  var input = cursor.new(body), room: Size = size + 1
  text = read_stream(edit input, edit room)
  gaps = read_stream(edit input, edit room)
  descriptions = read_stream(edit input, edit room)
  short_values = read_stream(edit input, edit room)
  long_values = read_stream(edit input, edit room)
  if not input.is_at_end() { fail Damage.malformed }
  Streams { text, gaps, descriptions, short_values, long_values }
}

fn read_stream(edit input: Cursor, edit room: Size) -> List<u8> fails Damage | cursor.Error {
  claim every stream: List<u8> {
    every search: matcher.Search {
      if stream.size <= old room <= matcher.max_input
          and (old input.rest).starts_with(stored_stream(stream, search)) {
        succeeds
          and result == stream
          and old input.rest == stored_stream(stream, search) + input.rest
      }
    }
  }

  size = description.read_count(edit input)
  if size > room { fail Damage.malformed }
  room -= size
  matcher.expand(input.length_prefixed(), size)
}

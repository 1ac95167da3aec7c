// Turns a dump of any size into an archive and back, holding only a few blocks at a time.
//
// An archive is "UNWRAP", a byte for the version, and then its blocks. The last block is empty.
// Each has, with numbers little-endian:
//
//   4 bytes   its size in the dump
//   4 bytes   the size of its body, which is never larger
//   8 bytes   the CRC-64 of the dump up to its end, so that a lost or misplaced block is noticed
//   the body  as block.stet describes it
import crc
import parallel
import ./block { BlockSize }
import ./damage { Damage }
import ./report { Report }
import ./scanner

const magic = "UNWRAP"
const version: u8 = 1
const header_size = 16

// How many blocks are worked on at once. This doesn't follow the number of cores, so that the
// memory needed is the same on every machine.
const batch_size = 4

data StoredBlock { size: BlockSize, checksum: u64, body: List<u8> }

// `fill` appends input to a list until the list has the given size, or the input ends.
pub fn pack<E>(
  fill: fn(edit List<u8>, Size) fails E,
  write: fn([u8]) fails E,
  block_size: BlockSize = block.max_size,
) -> Report fails E {
  require block_size > 0

  write(magic)
  write([version])
  var checksum = u64(0), counts = Report { archive_bytes: magic.size + 1 }
  var carried = List<u8>()
  loop {
    var batch = List<List<u8>>()
    while batch.size < batch_size {
      var input = carried.take()
      fill(edit input, block_size)
      if input.is_empty() { break }
      if input.size == block_size { carried = input.split_off(scanner.cut_point(input)) }
      batch.push(input)
    }

    for i, packed in parallel.map(batch, input => block.pack(input)) {
      checksum = crc.crc64(checksum, batch[i])
      write(header(batch[i].size, packed.body.size, checksum))
      write(packed.body)
      counts.add(packed.counts)
      counts.archive_bytes += header_size
    }

    if batch.size < batch_size { break }
  }

  write(header(0, 0, checksum))
  counts.archive_bytes += header_size
  counts
}

fn header(size: BlockSize, body_size: BlockSize, checksum: u64) -> List<u8> {
  var out = List<u8>()
  out.put_le32(u32(size))
  out.put_le32(u32(body_size))
  out.put_le64(checksum)
  out
}

// Writes a block only once its checksum has matched. `fill` is as for `pack`.
pub fn restore<E>(fill: fn(edit List<u8>, Size) fails E, write: fn([u8]) fails E) fails E | Damage {
  // No archive can crash this. The only recursion is into layers, which is proved to stop at four.
  claim never panics except ["deep recursion"]

  if read_up_to(fill, magic.size) != magic.bytes { fail Damage.not_an_archive }
  if read_exactly(fill, 1) != [version] { fail Damage.unknown_version }

  var checksum = u64(0), has_ended = false
  while not has_ended {
    var batch = List<StoredBlock>()
    while batch.size < batch_size and not has_ended {
      stored = read_block(fill)
      has_ended = stored.size == 0
      batch.push(stored)
    }

    for i, restored in restore_batch(batch) {
      checksum = crc.crc64(checksum, restored)
      if checksum != batch[i].checksum { fail Damage.wrong_checksum }
      write(restored)
    }
  }

  if not read_up_to(fill, 1).is_empty() { fail Damage.trailing_bytes }
}

fn restore_batch(batch: [StoredBlock]) -> List<List<u8>> fails Damage {
  claim if succeeds { result.size == batch.size }

  parallel.map(batch, stored => block.restore(stored.body, stored.size))
}

fn read_block<E>(fill: fn(edit List<u8>, Size) fails E) -> StoredBlock fails E | Damage {
  fields = read_exactly(fill, header_size)
  size = BlockSize.of(Int(fields.load_le32(0))) else fail Damage.malformed
  body_size = Int(fields.load_le32(4))
  if body_size > size { fail Damage.malformed }
  StoredBlock { size, checksum: fields.load_le64(8), body: read_exactly(fill, body_size) }
}

fn read_exactly<E>(fill: fn(edit List<u8>, Size) fails E, size: BlockSize) -> List<u8>
    fails E | Damage {
  claim if succeeds { result.size == size }

  bytes = read_up_to(fill, size)
  if bytes.size != size { fail Damage.truncated }
  bytes
}

fn read_up_to<E>(fill: fn(edit List<u8>, Size) fails E, size: BlockSize) -> List<u8> fails E {
  var bytes = List<u8>()
  fill(edit bytes, size)
  bytes
}

// Turns a dump of any size into an archive and back, holding only a few blocks at a time.
//
// An archive is "UNWRAP", a byte for the version, and then its blocks. The last block is empty.
// Each has, with numbers little-endian:
//
//   4 bytes   its size in the dump
//   4 bytes   the size of its body, which is never larger
//   8 bytes   the CRC-64 of the dump up to its end, so that a lost or misplaced block is noticed
//   the body  as block.stet describes it
part proofs/archive

import crc
import parallel
import ./block { BlockSize }
import ./boundary
import ./damage { Damage }
import ./ending { Ending, Incomplete, SignOff }
import ./report { Report }

const magic = "UNWRAP"
const header_size = 16

// Version 2 only adds escapes to descriptions, so one reader does for both. Every archive gets the
// latest, since its start is written before the dump is known to have none.
type Version = u8 where 1 <= it <= latest_version
const latest_version: u8 = 2

// How many blocks are worked on at once. This doesn't follow the number of cores, so that the
// memory needed is the same on every machine.
const batch_size = 4

data StoredBlock { size: BlockSize, checksum: u64, body: List<u8>, header: ProofOnly<List<u8>> }

// `fill` appends input to a list until the list has the given size, or the input ends. Given a
// sign-off, a dump that doesn't end with it gets no end block, so what was written doesn't restore.
pub fn pack<E>(
  fill: fn(edit List<u8>, Size) fails E,
  write: fn([u8]) fails E,
  block_size: BlockSize = block.max_size,
  sign_off: SignOff? = none,
) -> Report fails E | Incomplete {
  require block_size > 0

  // No dump can crash this, short of a total in the report that passes 2^63.
  claim never panics except ["deep recursion", Report.add, report.Tally.add]
  claim if succeeds { pack_all returned result }
  claim before pack_all(sign_off: given) { given == sign_off }

  var received: ProofOnly<Received> = proof_only(Received {})
  var sent: ProofOnly<Sent> = proof_only(Sent {})
  pack_all(fill, write, block_size, sign_off, edit received, edit sent)
}

// `received` and `sent` cost nothing. They let the claims speak of all the input and output.
fn pack_all<E>(
  fill: fn(edit List<u8>, Size) fails E,
  write: fn([u8]) fails E,
  block_size: BlockSize,
  sign_off: SignOff?,
  edit received: ProofOnly<Received>,
  edit sent: ProofOnly<Sent>,
) -> Report fails E | Incomplete {
  proved require block_size > 0 and received == Received {} and sent == Sent {}

  // The input is read to its end, and what's written is a whole archive of exactly that.
  claim if succeeds {
    received.end is not none and any archive: Archive {
      archive.is_whole() and archive.dump() == received.bytes and archive.bytes() == sent.bytes
    }
  }

  // A dump is refused just when it's incomplete, and then what's written is no whole archive.
  claim if succeeds and sign_off is some(words) { ending.is_complete(received.bytes, words) }
  claim if fails Incomplete(_) {
    received.end is not none
      and sign_off is some(words)
      and not ending.is_complete(received.bytes, words)
  }

  claim if fails Incomplete(_) {
    every whole: Archive { not (whole.is_whole() and whole.bytes() == sent.bytes) }
  }

  // The report has the real sizes of both, and adds up.
  claim if succeeds {
    result.dump_bytes == received.bytes.size
      and result.archive_bytes == sent.bytes.size
      and result.adds_up()
  }

  send(write, magic, edit sent)
  send(write, [latest_version], edit sent)
  var checksum = u64(0), counts = Report { archive_bytes: magic.size + 1 }
  var carried = List<u8>(), dump_end = sign_off.map(words => Ending(words))
  spec var archive = Archive {}
  loop {
    invariant archive.is_sound() and not archive.has_ended() and checksum == archive.checksum()
    invariant sent.bytes == archive.bytes() and received.bytes == archive.dump() + carried
    invariant counts.dump_bytes == archive.dump().size
      and counts.archive_bytes == sent.bytes.size
      and counts.adds_up()
    invariant has_seen(dump_end, sign_off, archive.dump())

    spec dump_before = archive.dump()
    batch = cut_batch(fill, block_size, edit carried, edit received)
    all_packed = pack_batch(batch)
    for i, packed in all_packed {
      invariant sent.bytes == archive.bytes() and archive.dump() == dump_before + joined(batch[..i])
      invariant counts.dump_bytes == archive.dump().size
        and counts.archive_bytes == sent.bytes.size
        and counts.adds_up()
      invariant has_seen(dump_end, sign_off, archive.dump())

      frame = write_block(write, batch[i], packed.body, edit checksum, edit sent)
      proof one_more_frame(archive, frame)
      spec archive = archive.plus(frame)
      if edit dump_end is some(so_far) { so_far.add(batch[i]) }
      counts.add(packed.counts)
      counts.add(Report { archive_bytes: header_size })
    }

    if batch.size < batch_size { break }
  }

  // What's judged is all that was read.
  prove has_seen(dump_end, sign_off, received.bytes)
  prove every whole: Archive {
    if whole.is_whole() { whole.bytes() != archive.bytes() }
  } by {
    needs_its_end(archive, whole)
  }

  if dump_end is some(seen) { seen.check() }
  last = write_block(write, [], [], edit checksum, edit sent)
  proof one_more_frame(archive, last)
  counts.add(Report { archive_bytes: header_size })
  counts
}

spec fn joined(batch: [List<u8>]) -> List<u8> { batch.flat_map(input => input) }

// Reads the next few blocks. What's read beyond the last one's end is left in `carried`.
fn cut_batch<E>(
  fill: fn(edit List<u8>, Size) fails E,
  block_size: BlockSize,
  edit carried: List<u8>,
  edit received: ProofOnly<Received>,
) -> List<List<u8>> fails E {
  proved require carried.size < block_size + boundary.lookahead
  claim if succeeds {
    (old received.bytes).is_prefix_of(received.bytes)
      and joined(result) + carried == old carried + received.bytes[old received.bytes.size..]
  }

  claim if succeeds {
    result.size <= batch_size and carried.size < block_size + boundary.lookahead
  }

  claim if succeeds {
    every input in result { 0 < input.size <= block_size }
  }

  claim if succeeds and result.size < batch_size { carried.is_empty() and received.end is not none }

  var batch = List<List<u8>>()
  while batch.size < batch_size {
    var input = carried.take()
    receive(fill, edit input, block_size + boundary.lookahead, edit received)
    if input.is_empty() { break }
    if input.size >= block_size {
      carried = input.split_off(boundary.cut_point(input, block_size))
    }

    batch.push(input)
  }

  batch
}

fn pack_batch(batch: [List<u8>]) -> List<block.Packed> {
  proved require every input in batch { input.size <= block.max_size }
  claim result.size == batch.size
  claim every i, packed in result {
    packed.body.size <= batch[i].size
      and block.restore(packed.body, batch[i].size) == batch[i]
      and packed.counts.dump_bytes == batch[i].size
      and packed.counts.archive_bytes == packed.body.size
      and packed.counts.adds_up()
  }

  parallel.map(batch, input => block.pack(input))
}

fn write_block<E>(
  write: fn([u8]) fails E,
  input: [u8],
  body: [u8],
  edit checksum: u64,
  edit sent: ProofOnly<Sent>,
) -> ProofOnly<Frame> fails E {
  proved require body.size <= input.size <= block.max_size
    and block.restore(body, input.size) == input
  claim if succeeds {
    result.is_valid(old checksum)
      and result.checksum() == checksum
      and result.input == input
      and result.body == body
      and result.header.size == header_size
      and sent.bytes == old sent.bytes + result.header + body
  }

  checksum = crc.crc64(checksum, input)
  fields = header(input.size, body.size, checksum)
  send(write, fields, edit sent)
  send(write, body, edit sent)
  proof_only(Frame { header: fields, body, input })
}

fn header(size: BlockSize, body_size: BlockSize, checksum: u64) -> List<u8> {
  claim result.size == header_size and result.load_le32(0) == size
  claim result.load_le32(4) == body_size and result.load_le64(8) == checksum

  var out = List<u8>()
  out.put_le32(u32(size))
  out.put_le32(u32(body_size))
  out.put_le64(checksum)
  out
}

// The claims only know of input and output that go through these two.
fn receive<E>(
  fill: fn(edit List<u8>, Size) fails E,
  edit buffer: List<u8>,
  size: Size,
  edit received: ProofOnly<Received>,
) fails E {
  proved require buffer.size <= size
  claim if succeeds {
    (old buffer).is_prefix_of(buffer)
      and buffer.size <= size
      and received == (old received).after(buffer[old buffer.size..], buffer.size < size)
  } else {
    received == old received
  }

  had = buffer.size
  fill(edit buffer, size)
  received = proof_only(received.after(buffer[had..], buffer.size < size))
}

fn send<E>(write: fn([u8]) fails E, bytes: [u8], edit sent: ProofOnly<Sent>) fails E {
  claim if succeeds { sent.bytes == old sent.bytes + bytes } else { sent == old sent }

  write(bytes)
  sent = proof_only(Sent { bytes: sent.bytes + bytes })
}

// Writes a block only once its checksum has matched. `fill` is as for `pack`.
pub fn restore<E>(fill: fn(edit List<u8>, Size) fails E, write: fn([u8]) fails E) fails E | Damage {
  // No archive can crash this. The only recursion is into layers, which is proved to stop at four.
  claim never panics except ["deep recursion"]
  claim if succeeds { restore_all returned _ }

  var received: ProofOnly<Received> = proof_only(Received {})
  var sent: ProofOnly<Sent> = proof_only(Sent {})
  restore_all(fill, write, edit received, edit sent)
}

fn restore_all<E>(
  fill: fn(edit List<u8>, Size) fails E,
  write: fn([u8]) fails E,
  edit received: ProofOnly<Received>,
  edit sent: ProofOnly<Sent>,
) fails E | Damage {
  proved require received == Received {} and sent == Sent {}

  // A whole archive is never called damaged, and gives exactly its dump.
  claim every whole: Archive {
    if received.could_be(whole) {
      not fails Damage and if succeeds { sent.bytes == whole.dump() }
    }
  }

  // Nothing else is accepted: no checksum is wrong, and nothing is missing or left over.
  claim if succeeds {
    received.end is not none and any whole: Archive {
      whole.is_whole() and whole.bytes() == received.bytes and whole.dump() == sent.bytes
    }
  }

  // Even if it fails, all that it has written is the archive's first blocks, with good checksums.
  claim sent.bytes.is_empty() or any start: Archive {
    start.is_sound() and start.bytes().is_prefix_of(received.bytes) and start.dump() == sent.bytes
  }

  version = read_start(fill, edit received)
  var checksum = u64(0), has_ended = false
  var done: ProofOnly<Archive> = proof_only(Archive { version })
  while not has_ended {
    invariant done.is_sound() and has_ended == done.has_ended() and checksum == done.checksum()

    // Between batches, all that has been read has been restored and written.
    invariant received.bytes == done.bytes() and sent.bytes == done.dump()
    invariant every whole: Archive {
      if received.could_be(whole) { done.frames.is_prefix_of(whole.frames) }
    }

    batch = read_batch(fill, done, edit received)
    write_batch(write, batch, edit checksum, edit done, edit sent)
    has_ended = batch[batch.size - 1].size == 0
  }

  if not read_up_to(fill, 1, edit received).is_empty() { fail Damage.trailing_bytes }
}

fn read_start<E>(
  fill: fn(edit List<u8>, Size) fails E,
  edit received: ProofOnly<Received>,
) -> Version fails E | Damage {
  proved require received == Received {}
  claim if succeeds { received.bytes == magic.bytes + [result] }
  claim every whole: Archive {
    if received.could_be(whole) { never fails Damage }
  }

  if read_up_to(fill, magic.size, edit received) != magic.bytes { fail Damage.not_an_archive }
  Version.of(read_exactly(fill, 1, edit received)[0]) else fail Damage.unknown_version
}

// Reads the next few blocks, stopping after the empty one. `done` has the blocks before them.
fn read_batch<E>(
  fill: fn(edit List<u8>, Size) fails E,
  done: ProofOnly<Archive>,
  edit received: ProofOnly<Received>,
) -> List<StoredBlock> fails E | Damage {
  proved require received.bytes == done.bytes() and not done.has_ended()
  claim received.continues(old received)
  claim if succeeds { 0 < result.size <= batch_size and is_batch(result) }
  claim if succeeds { received.bytes == old received.bytes + stored_bytes(result) }
  claim every whole: Archive {
    if received.could_be(whole) and done.frames.is_prefix_of(whole.frames) {
      not fails Damage and if succeeds { whole.has_at(done.frames.size, result) }
    }
  }

  var batch = List<StoredBlock>(), has_ended = false
  while batch.size < batch_size and not has_ended {
    spec next = done.frames.size + batch.size

    invariant has_ended == (batch.last() is some(last) and last.size == 0)
    invariant every whole: Archive {
      if received.could_be(whole) and done.frames.is_prefix_of(whole.frames) {
        whole.has_at(done.frames.size, batch)
          and received.bytes == whole.first(next).bytes()
          and (has_ended or next < whole.frames.size)
      }
    }

    stored = read_block(
      fill,
      proof_only(Progress { blocks: done.frames.size + batch.size }),
      edit received,
    )
    has_ended = stored.size == 0
    batch.push(stored)
  }

  batch
}

fn write_batch<E>(
  write: fn([u8]) fails E,
  batch: [StoredBlock],
  edit checksum: u64,
  edit done: ProofOnly<Archive>,
  edit sent: ProofOnly<Sent>,
) fails E | Damage {
  proved require batch.size > 0 and is_batch(batch)
  proved require done.is_sound()
    and not done.has_ended()
    and checksum == done.checksum()
    and sent.bytes == done.dump()
  claim done.is_sound() and sent.bytes == done.dump()
  claim done.bytes().is_prefix_of((old done).bytes() + stored_bytes(batch))
  claim if succeeds {
    done.has_ended() == (batch[batch.size - 1].size == 0)
      and checksum == done.checksum()
      and done.bytes() == (old done).bytes() + stored_bytes(batch)
  }

  claim every whole: Archive {
    if whole.goes_on(old done, batch) {
      not fails Damage and if succeeds { done.frames.is_prefix_of(whole.frames) }
    }
  }

  prove every whole: Archive {
    if whole.is_whole() and whole.has_at(done.frames.size, batch) {
      every i in 0..batch.size {
        batch[i].restores_to(whole.frames[done.frames.size + i].input)
      }
    }
  }

  for i, restored in restore_batch(batch) {
    invariant done.is_sound() and done.has_ended() == (i > 0 and batch[i - 1].size == 0)
    invariant checksum == done.checksum() and sent.bytes == done.dump()
    invariant done.frames.size == old done.frames.size + i
    invariant every whole: Archive {
      if whole.goes_on(old done, batch) { done.frames.is_prefix_of(whole.frames) }
    }

    spec frame = Frame { header: batch[i].header, body: batch[i].body, input: restored }
    prove every whole: Archive {
      if whole.goes_on(old done, batch) {
        whole.frames[done.frames.size] == frame and frame.is_valid(checksum)
      }
    }

    checksum = crc.crc64(checksum, restored)
    if checksum != batch[i].checksum { fail Damage.wrong_checksum }
    send(write, restored, edit sent)
    proof one_more_frame(done, frame)
    done = proof_only(done.plus(frame))
  }
}

fn restore_batch(batch: [StoredBlock]) -> List<List<u8>> fails Damage {
  claim if succeeds { result.size == batch.size }
  claim if succeeds {
    every i, restored in result {
      restored.size == batch[i].size and batch[i].restores_to(restored)
    }
  }

  claim if every stored in batch { block.restore(stored.body, stored.size) succeeds } { succeeds }

  parallel.map(batch, stored => block.restore(stored.body, stored.size))
}

fn read_block<E>(
  fill: fn(edit List<u8>, Size) fails E,
  at: ProofOnly<Progress>,
  edit received: ProofOnly<Received>,
) -> StoredBlock fails E | Damage {
  claim received.continues(old received)
  claim if succeeds {
    result.matches_header() and received.bytes == old received.bytes + result.header + result.body
  }

  claim every whole: Archive {
    if received.could_be(whole)
        and 0 <= at.blocks < whole.frames.size
        and old received.bytes == whole.first(at.blocks).bytes() {
      not fails Damage
        and if succeeds {
          result.is_of(whole.frames[at.blocks])
            and received.bytes == whole.first(at.blocks + 1).bytes()
            and (result.size == 0) == (at.blocks == whole.frames.size - 1)
        }
    }
  }

  prove every whole: Archive {
    if whole.is_whole() and 0 <= at.blocks < whole.frames.size { whole.has_frame(at.blocks) }
  } by {
    frame_is_there(whole, at.blocks)
  }

  fields = read_exactly(fill, header_size, edit received)
  size = BlockSize.of(Int(fields.load_le32(0))) else fail Damage.malformed
  body_size = Int(fields.load_le32(4))
  if body_size > size { fail Damage.malformed }
  body = read_exactly(fill, body_size, edit received)
  StoredBlock { size, checksum: fields.load_le64(8), body, header: proof_only(fields) }
}

fn read_exactly<E>(
  fill: fn(edit List<u8>, Size) fails E,
  size: BlockSize,
  edit received: ProofOnly<Received>,
) -> List<u8> fails E | Damage {
  claim received.continues(old received)
  claim if succeeds {
    result.size == size and received.bytes == old received.bytes + result
  }

  claim every whole: Archive {
    if received.could_be(whole) and old received.bytes.size + size <= whole.bytes().size {
      never fails Damage
    }
  }

  bytes = read_up_to(fill, size, edit received)
  if bytes.size != size { fail Damage.truncated }
  bytes
}

fn read_up_to<E>(
  fill: fn(edit List<u8>, Size) fails E,
  size: BlockSize,
  edit received: ProofOnly<Received>,
) -> List<u8> fails E {
  claim if succeeds {
    result.size <= size and received == (old received).after(result, result.size < size)
  } else {
    received == old received
  }

  var bytes = List<u8>()
  receive(fill, edit bytes, size, edit received)
  bytes
}

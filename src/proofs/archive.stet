// The archive's format, in the words that its claims use, and what they know of input and output.
part of archive

// One block, both as it's stored and as it is in the dump.
spec data Frame { header: List<u8>, body: List<u8>, input: List<u8> }

// `earlier` is the checksum of the dump before this block.
spec fn Frame.is_valid(self, earlier: u64) -> Bool {
  opaque

  @header.size == 16
    and @body.size <= @input.size <= block.max_size
    and @header.load_le32(0) == @input.size
    and @header.load_le32(4) == @body.size
    and @header.load_le64(8) == crc.crc64(earlier, @input)
    and block.restore(@body, @input.size) returns restored
    and restored == @input
}

spec fn Frame.checksum(self) -> u64 {
  if @header.size == 16 { @header.load_le64(8) } else { 0 }
}

// An archive, or the start of one.
spec data Archive { version: Version = latest_version, frames: List<Frame> = [] }

spec fn Archive.bytes(self) -> List<u8> {
  magic.bytes + [@version] + @frames.flat_map(frame => frame.header + frame.body)
}

spec fn Archive.dump(self) -> List<u8> { @frames.flat_map(frame => frame.input) }

spec fn Archive.checksum_before(self, i: Int) -> u64 {
  if 0 < i <= @frames.size { @frames[i - 1].checksum() } else { 0 }
}

spec fn Archive.checksum(self) -> u64 { @checksum_before(@frames.size) }

spec fn Archive.has_ended(self) -> Bool { @frames.last() is some(last) and last.input.is_empty() }

// Every checksum matches, and no block but the last is empty.
spec fn Archive.is_sound(self) -> Bool {
  every i in 0..@frames.size {
    @frames[i].is_valid(@checksum_before(i))
      and (i == @frames.size - 1 or @frames[i].input.size > 0)
  }
}

spec fn Archive.is_whole(self) -> Bool { @is_sound() and @has_ended() }

spec fn Archive.plus(self, frame: Frame) -> Archive {
  Archive { ..self, frames: @frames + [frame] }
}

proof fn one_more_frame(archive: Archive, frame: Frame) {
  require archive.is_sound(), not archive.has_ended(), frame.is_valid(archive.checksum())

  spec longer = archive.plus(frame)
  claim longer.is_sound() and longer.has_ended() == frame.input.is_empty()
  claim longer.checksum() == frame.checksum()
  claim longer.bytes() == archive.bytes() + frame.header + frame.body
  claim longer.dump() == archive.dump() + frame.input
}

// All that `fill` has given and `write` has been given. `end` is how much had been received when
// `fill` first came up short.
spec data Received { bytes: List<u8> = [], end: Int? = none } where (end else 0) <= bytes.size
spec data Sent { bytes: List<u8> = [] }

spec fn Received.after(self, more: [u8], is_short: Bool) -> Received {
  bytes = @bytes + more
  Received { bytes, end: if @end is none and is_short { bytes.size } else { @end } }
}

spec fn Received.continues(self, earlier: Received) -> Bool {
  earlier.bytes.is_prefix_of(@bytes) and (earlier.end is none or @end == earlier.end)
}

// Nothing that has been received so far shows that the input isn't this whole archive.
spec fn Received.could_be(self, whole: Archive) -> Bool {
  whole.is_whole()
    and @bytes.is_prefix_of(whole.bytes())
    and (@end is none or @end == whole.bytes().size)
}

// If there's a sign-off to look for, it has been looked for in all of `dump`.
spec fn has_seen(dump_end: Ending?, sign_off: SignOff?, dump: [u8]) -> Bool {
  if dump_end is some(so_far) {
    sign_off is some(words) and so_far.sign_off == words and so_far.dump == dump
  } else {
    sign_off is none
  }
}

spec data Progress { blocks: Int }

spec fn StoredBlock.matches_header(self) -> Bool {
  @header.size == 16
    and @header.load_le32(0) == @size
    and @header.load_le32(4) == @body.size <= @size
    and @header.load_le64(8) == @checksum
}

spec fn StoredBlock.is_of(self, frame: Frame) -> Bool {
  @header == frame.header and @body == frame.body
}

spec fn StoredBlock.restores_to(self, input: [u8]) -> Bool {
  block.restore(@body, @size) returns restored and restored == input
}

// Only the last block of a batch may be the empty one that ends the archive.
spec fn is_batch(batch: [StoredBlock]) -> Bool {
  every i in 0..batch.size {
    batch[i].matches_header() and (i == batch.size - 1 or batch[i].size > 0)
  }
}

spec fn stored_bytes(batch: [StoredBlock]) -> List<u8> {
  batch.flat_map(stored => stored.header + stored.body)
}

spec fn Archive.has_at(self, at: Int, batch: [StoredBlock]) -> Bool {
  0 <= at
    and at + batch.size <= @frames.size
    and every i in 0..batch.size { batch[i].is_of(@frames[at + i]) }
}

// This whole archive starts with the blocks that are done, and the batch comes next.
spec fn Archive.goes_on(self, done: Archive, batch: [StoredBlock]) -> Bool {
  @is_whole() and done.frames.is_prefix_of(@frames) and @has_at(done.frames.size, batch)
}

spec fn Archive.first(self, count: Int) -> Archive {
  if 0 <= count <= @frames.size { Archive { ..self, frames: @frames[..count] } } else { self }
}

// A frame is valid, and its bytes follow those of the frames before it.
spec fn Archive.has_frame(self, i: Int) -> Bool {
  0 <= i < @frames.size
    and @frames[i].is_valid(@checksum_before(i))
    and @frames[i].input.is_empty() == (i == @frames.size - 1)
    and @first(i + 1).bytes() == @first(i).bytes() + @frames[i].header + @frames[i].body
    and @first(i + 1).bytes().is_prefix_of(@bytes())
}

proof fn frame_is_there(whole: Archive, i: Int) {
  require whole.is_whole(), 0 <= i < whole.frames.size
  claim whole.has_frame(i)

  prove whole.frames == whole.frames[..i + 1] + whole.frames[i + 1..]

  flat_map_join(whole.frames[..i + 1], whole.frames[i + 1..], frame => frame.header + frame.body)
}

// Blocks that have no end block can't be read as some other archive that has one.
proof fn needs_its_end(start: Archive, whole: Archive) {
  require start.is_sound(), not start.has_ended(), whole.is_whole()
  claim whole.bytes() != start.bytes()

  if whole.bytes() == start.bytes() { frames_line_up(start, whole, start.frames.size) }
}

proof fn frames_line_up(start: Archive, whole: Archive, count: Int) {
  require start.is_sound(), not start.has_ended(), whole.is_whole()
  require whole.bytes() == start.bytes(), 0 <= count <= start.frames.size
  decreases count
  claim count < whole.frames.size
    and whole.first(count).bytes().size == start.first(count).bytes().size

  if count > 0 {
    spec i = count - 1
    frames_line_up(start, whole, i)
    frame_is_there(whole, i)
    prove start.frames == start.frames[..count] + start.frames[count..]
    spec ours = start.frames[i]
    spec theirs = whole.frames[i]
    spec at = start.first(i).bytes().size
    prove ours.is_valid(start.checksum_before(i)) and ours.input.size > 0
    prove ours.header.size == 16 and theirs.header.size == 16

    prove start.bytes()[at..at + 16] == ours.header
    prove whole.bytes()[at..at + 16] == theirs.header
    prove ours.body.size == theirs.body.size and ours.input.size == theirs.input.size
  }
}

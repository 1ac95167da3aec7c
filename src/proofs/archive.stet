// The archive's format, in the words that its claims use, and what they know of input and output.
part of archive

// One block, both as it's stored and as it is in the dump.
spec data Frame { header: List<u8>, body: List<u8>, input: List<u8> }

// `earlier` is the checksum of the dump before this block.
spec fn Frame.is_valid(self, earlier: u64) -> Bool {
  opaque

  @header.size == 16
    and @body.size <= @input.size <= block.max_size
    and @header.load_le32(0) == @input.size
    and @header.load_le32(4) == @body.size
    and @header.load_le64(8) == crc.crc64(earlier, @input)
    and block.restore(@body, @input.size) returns restored
    and restored == @input
}

spec fn Frame.checksum(self) -> u64 {
  if @header.size == 16 { @header.load_le64(8) } else { 0 }
}

// An archive, or the start of one.
spec data Archive { frames: List<Frame> = [] }

spec fn Archive.bytes(self) -> List<u8> {
  magic.bytes + [version] + @frames.flat_map(frame => frame.header + frame.body)
}

spec fn Archive.dump(self) -> List<u8> { @frames.flat_map(frame => frame.input) }

spec fn Archive.checksum_before(self, i: Int) -> u64 {
  if 0 < i <= @frames.size { @frames[i - 1].checksum() } else { 0 }
}

spec fn Archive.checksum(self) -> u64 { @checksum_before(@frames.size) }

spec fn Archive.has_ended(self) -> Bool { @frames.last() is some(last) and last.input.is_empty() }

// Every checksum matches, and no block but the last is empty.
spec fn Archive.is_sound(self) -> Bool {
  every i in 0..@frames.size {
    @frames[i].is_valid(@checksum_before(i))
      and (i == @frames.size - 1 or @frames[i].input.size > 0)
  }
}

spec fn Archive.is_whole(self) -> Bool { @is_sound() and @has_ended() }

spec fn Archive.plus(self, frame: Frame) -> Archive { Archive { frames: @frames + [frame] } }

proof fn one_more_frame(archive: Archive, frame: Frame) {
  require archive.is_sound(), not archive.has_ended(), frame.is_valid(archive.checksum())

  spec longer = archive.plus(frame)
  claim longer.is_sound() and longer.has_ended() == frame.input.is_empty()
  claim longer.checksum() == frame.checksum()
  claim longer.bytes() == archive.bytes() + frame.header + frame.body
  claim longer.dump() == archive.dump() + frame.input
}

// All that `fill` has given and `write` has been given. `end` is how much had been received when
// `fill` first came up short.
spec data Received { bytes: List<u8> = [], end: Int? = none }
spec data Sent { bytes: List<u8> = [] }

spec fn Received.after(self, more: [u8], is_short: Bool) -> Received {
  bytes = @bytes + more
  Received { bytes, end: if @end is none and is_short { bytes.size } else { @end } }
}

// Reads the input, and guards against a file that changes while it's read.
part of main

type Source {
  reader: io.Reader,
  file: io.File?,  // Standard input has none if it's partly read, or is open for writing too.
  when_opened: io.Stat?,  // A pipe or a terminal has none, since what it has given can't change.
}

fn open_input(input: Path?, output: Path?) -> Source {
  claim if succeeds { would_overwrite(input, output) returned false }

  if would_overwrite(input, output) {
    fail cli.invalid("unwrap", "the output would replace the input")
  }

  file = if input is some(path) { io.open(path) } else { io.open_stdin() }
  stat = stat_of(file)
  reader = file?.reader() else io.stdin()
  Source { reader, file, when_opened: if stat?.kind is some(:file) { stat } else { none } }
}

// /dev/stdin leads to the file that's open, even once that's renamed or removed.
fn stat_of(file: io.File?) -> io.Stat? { file?.stat() else io.stat("/dev/stdin") }

// Appends input to `buffer` until it has `size` bytes, or the input ends. A file that has changed
// since it was opened fails, so that a dump gets no end block, and an archive isn't called damaged.
fn Source.fill(edit self, edit buffer: List<u8>, size: Size) {
  claim (old buffer).is_prefix_of(buffer) and buffer.size <= max(size, old buffer.size)

  // Coming up short is taken for the end of the input, so it mustn't happen at any other time.
  claim if succeeds and buffer.size < size { last io.Reader.fill returned 0 }
  claim if succeeds {
    after io.Reader.fill returned _ { Source.check_unchanged returned _ }
  }

  // What's appended is the input's next bytes, with none skipped or repeated.
  spec start = (old @reader).position()
  claim @reader.position() == start + buffer.size - old buffer.size
  claim every contents: List<u8> {
    if io.holds(@reader.name, contents) { is_at(buffer[old buffer.size..], contents, start) }
  }

  buffer.reserve_exact(size - buffer.size)
  while buffer.size < size {
    invariant @reader.position() == start + buffer.size - old buffer.size

    if @reader.fill(1) == 0 { break }
    count = min(@reader.buffered().size, size - buffer.size)
    buffer.extend(@reader.buffered()[..count])
    @reader.skip(count)
  }

  @check_unchanged()
}

spec fn is_at(part: [u8], whole: [u8], start: Int) -> Bool {
  part.is_empty() or (0 <= start <= whole.size and part.is_prefix_of(whole[start..]))
}

fn Source.check_unchanged(self) {
  if @when_opened is some(when_opened) and stat_of(@file) != when_opened {
    fail io.Error { path: @reader.name, reason: :changed }
  }
}

// The command line. This is the only module that touches files and streams.
import cli
import file_details
import io
import system
import ./archive
import ./damage { Damage }
import ./ending { Incomplete, SignOff }
import ./report { Report }

// Compresses a database dump, turning its hex, base64 and identifiers back into bytes first.
type Command =
  | pack(Pack)        // compress a dump, and report what its wrappings wasted
  | restore(Restore)  // get a dump back from its archive

data Pack {
  dump: cli.FileOrDash?,    // the file to read, in place of standard input
  output: cli.FileOrDash?,  // the file to write, in place of standard output
  quiet: Bool,              // don't print the report
  sign_off: cli.AnyText?,   // refuse a dump that doesn't have this in one of its last ten lines
}

data Restore {
  archive: cli.FileOrDash?,  // the file to read, in place of standard input
  output: cli.FileOrDash?,   // the file to write, in place of standard output
}

Command is cli.Cli

Pack is cli.Cli {
  dump as "DUMP", output as "-o --output", quiet as "-q --quiet", sign_off as "--expect TEXT"
}

Restore is cli.Cli { archive as "ARCHIVE", output as "-o --output" }

const exit_damaged = 1
const exit_incomplete = 1
const exit_trouble = 2

fn main() -> u8 {
  // No failure is passed off as a success.
  claim if result == 0 { io.save_or_print never failed }

  // A dump may hold secrets, and one from a pipe has no mode to go by.
  system.private_file_modes()

  command = cli.read<Command>("unwrap") catch e { return cli.report(e) }
  run(command) catch failure {
    return match failure {
      Damage(damage) => io.report(exit_damaged, "unwrap: {damage.message}")
      Incomplete(incomplete) => {
        // A log line would be cut at 1,000 bytes.
        io.print_error("unwrap: {incomplete.message()}")
        exit_incomplete
      }
      ModeChanged(changed) => io.report(exit_trouble, "unwrap: {changed.message()}")
      io.Error(error) => io.report(exit_trouble, "unwrap: {error}")
      cli.Error(error) => cli.report(error)
    }
  }

  0
}

fn run(command: Command) {
  // A file only changes by being replaced whole, and only after the input is known to be another.
  claim never uses files except [files.read, io.save_or_print]
  claim before io.save_or_print(output, _) { open_input(command.input(), output) returned _ }
  claim never uses io.save_or_print except [write_output]

  match command {
    :pack(options) => {
      sign_off = options.sign_off.map(text => read_sign_off(text))
      output = options.output?.path()
      is_quiet = options.quiet or report_would_spoil(output)
      counts = pack(command.input(), output, sign_off)
      if not is_quiet { io.print_error(counts.text().trim_end()) }
    }
    :restore(options) => restore(command.input(), options.output?.path())
  }
}

fn Command.input(self) -> Path? {
  match self {
    :pack(options) => options.dump?.path()
    :restore(options) => options.archive?.path()
  }
}

// A dump needn't be UTF-8, so this takes the bytes that were typed.
fn read_sign_off(text: cli.AnyText) -> SignOff {
  SignOff.of(system.raw_name_bytes(text.text()))
    else fail cli.invalid("unwrap", "--expect needs one line of text that isn't empty")
}

// Standard error joins the archive after 2>&1, or under nohup. A terminal keeps neither.
fn report_would_spoil(output: Path?) -> Bool {
  not Terminal.is_terminal(:error) and io.is_same_file(output else "/dev/stdout", "/dev/stderr")
}

fn pack(from: Path?, to: Path?, sign_off: SignOff?) -> Report {
  claim if succeeds { archive.pack never failed }
  claim before archive.pack(sign_off: given) { given == sign_off }

  var input = open_input(from, to), counts = Report {}
  write_output(to, write => {
    counts =
      archive.pack((edit buffer, size) => input.fill(edit buffer, size), write, sign_off: sign_off)
  })

  counts
}

fn restore(from: Path?, to: Path?) {
  claim if succeeds { archive.restore never failed }

  var input = open_input(from, to)
  write_output(to, write => {
    archive.restore((edit buffer, size) => input.fill(edit buffer, size), write)
  })
}

type ModeChanged { path: Path }

fn ModeChanged.message(self) -> LogLine {
  name = system.unquoted_line(@path.display())
  "\"{name}\": its mode changed during the run, so it wasn't replaced"
}

// A save gives the new file the mode that the old one had at first, which would undo a later chmod.
fn write_output<E>(to: Path?, fill: fn(fn([u8]) fails io.Error) fails E | io.Error) {
  mode = mode_to_keep(to)
  io.save_or_print(to, write => {
    fill(write) catch failure {
      check_mode(to, mode)
      fail failure
    }

    check_mode(to, mode)
  })
}

// A stream is written in place, even if it's redirected to a file, so it keeps its mode by itself.
fn mode_to_keep(output: Path?) -> Int? {
  path = try output
  if ["/dev/std", "/dev/fd/"].any(streams => path.display().starts_with(streams)) { return none }
  metadata = try file_details.metadata(path, follow: true)
  if metadata.kind is :file { metadata.mode } else { none }
}

fn check_mode(output: Path?, at_first: Int?) {
  (some(path), some(mode)) = (output, at_first) else return
  if mode_to_keep(path) is some(now) and now != mode { fail ModeChanged { path } }
}

// A pipe or a terminal isn't watched, since what it has given can't change.
type Input { reader: io.Reader, watched: WatchedFile? = none }

// Standard input has no `file` if it's partly read, or is open for writing too.
type WatchedFile { file: io.File?, when_opened: io.Stat }

fn open_input(input: Path?, output: Path?) -> Input {
  claim if succeeds { would_overwrite(input, output) returned false }

  if would_overwrite(input, output) {
    fail cli.invalid("unwrap", "the output would replace the input")
  }

  file = if input is some(path) { io.open(path) } else { io.open_stdin() }
  if stat_of(file) is some(when_opened) and when_opened.kind is :file {
    reader = file?.reader() else io.stdin()
    return Input { reader, watched: WatchedFile { file, when_opened } }
  }

  stream = take file else return Input { reader: io.stdin() }
  Input { reader: stream.into_reader() }
}

// /dev/stdin leads to the file that's open, even once that's renamed or removed.
fn stat_of(input: io.File?) -> io.Stat? { input?.stat() else io.stat("/dev/stdin") }

// A standard stream may be redirected to a file. One terminal or socket can safely be both.
fn would_overwrite(input: Path?, output: Path?) -> Bool {
  source = io.stat(input else "/dev/stdin") else return false
  target = io.stat(output else "/dev/stdout") else return false
  source.is_same_file(target) and source.kind is not (:char_device | :socket)
}

// Appends input to `buffer` until it has `size` bytes, or the input ends. A file that has changed
// since it was opened fails, so that a dump gets no end block, and an archive isn't called damaged.
fn Input.fill(edit self, edit buffer: List<u8>, size: Size) {
  claim (old buffer).is_prefix_of(buffer) and buffer.size <= max(size, old buffer.size)

  // Coming up short is taken for the end of the input, so it mustn't happen at any other time.
  claim if succeeds and buffer.size < size { last io.Reader.fill returned 0 }
  claim if succeeds {
    after io.Reader.fill returned _ { Input.check_unchanged returned _ }
  }

  // What's appended is the input's next bytes, with none skipped or repeated.
  spec start = (old @reader).position()
  claim @reader.position() == start + buffer.size - old buffer.size
  claim every contents: List<u8> {
    if io.holds(@reader.name, contents) { is_at(buffer[old buffer.size..], contents, start) }
  }

  buffer.reserve_exact(size - buffer.size)
  while buffer.size < size {
    invariant @reader.position() == start + buffer.size - old buffer.size

    if @reader.fill(1) == 0 { break }
    count = min(@reader.buffered().size, size - buffer.size)
    buffer.extend(@reader.buffered()[..count])
    @reader.skip(count)
  }

  @check_unchanged()
}

spec fn is_at(part: [u8], whole: [u8], start: Int) -> Bool {
  part.is_empty() or (0 <= start <= whole.size and part.is_prefix_of(whole[start..]))
}

fn Input.check_unchanged(self) {
  if @watched is some(watched) and stat_of(watched.file) != watched.when_opened {
    fail io.Error { path: @reader.name, reason: :changed }
  }
}

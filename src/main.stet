// The command line. This is the only module that touches files and streams.
import cli
import io
import ./archive
import ./damage { Damage }
import ./report { Report }

// Compresses a database dump, turning its hex, base64 and identifiers back into bytes first.
type Command =
  | pack(Pack)        // compress a dump, and report what its wrappings wasted
  | restore(Restore)  // get a dump back from its archive

data Pack {
  dump: cli.FileOrDash?,    // the file to read, in place of standard input
  output: cli.FileOrDash?,  // the file to write, in place of standard output
  quiet: Bool,              // don't print the report
}

data Restore {
  archive: cli.FileOrDash?,  // the file to read, in place of standard input
  output: cli.FileOrDash?,   // the file to write, in place of standard output
}

Command is cli.Cli

Pack is cli.Cli {
  dump as "DUMP", output as "-o --output", quiet as "-q --quiet"
}

Restore is cli.Cli { archive as "ARCHIVE", output as "-o --output" }

const exit_damaged = 1
const exit_trouble = 2

fn main() -> u8 {
  command = cli.read<Command>("unwrap") catch e { return cli.report(e) }
  run(command) catch failure {
    return match failure {
      Damage(damage) => io.report(exit_damaged, "unwrap: {damage.message}")
      io.Error(error) => io.report(exit_trouble, "unwrap: {error}")
      cli.Error(error) => cli.report(error)
    }
  }

  0
}

fn run(command: Command) {
  // A file only changes by being replaced whole, and only after the input is known to be another.
  claim never uses files except [files.read, io.save_or_print]
  claim before io.save_or_print(output, _) { open_input(output: output) returned _ }

  match command {
    :pack(options) => {
      counts = pack(options.dump?.path(), options.output?.path())
      if not options.quiet { io.print_error(counts.text().trim_end()) }
    }
    :restore(options) => restore(options.archive?.path(), options.output?.path())
  }
}

fn pack(input: Path?, output: Path?) -> Report {
  var reader = open_input(input, output), counts = Report {}
  io.save_or_print(output, write => {
    counts = archive.pack((edit buffer, size) => fill(edit reader, edit buffer, size), write)
  })

  counts
}

fn restore(input: Path?, output: Path?) {
  var reader = open_input(input, output)
  io.save_or_print(output, write => {
    archive.restore((edit buffer, size) => fill(edit reader, edit buffer, size), write)
  })
}

fn open_input(input: Path?, output: Path?) -> io.Reader {
  claim if succeeds and input is some(from) and output is some(to) {
    io.is_same_file(from, to) returned false
  }

  if input is some(from) and output is some(to) and io.is_same_file(from, to) {
    fail cli.invalid("unwrap", "the output would replace the input")
  }

  io.reader_or_stdin(input)
}

// Appends input to `buffer` until it has `size` bytes, or the input ends.
fn fill(edit reader: io.Reader, edit buffer: List<u8>, size: Size) {
  claim (old buffer).is_prefix_of(buffer) and buffer.size <= max(size, old buffer.size)

  buffer.reserve_exact(size - buffer.size)
  while buffer.size < size and reader.fill(1) > 0 {
    count = min(reader.buffered().size, size - buffer.size)
    buffer.extend(reader.buffered()[..count])
    reader.skip(count)
  }
}

// The command line. This is the only module that touches files and streams.
import cli
import io
import ./archive
import ./damage { Damage }

// Compresses a database dump, turning its hex, base64 and identifiers back into bytes first.
type Command =
  | pack(Files)     // compress a dump
  | restore(Files)  // get a dump back from its archive

data Files {
  input: cli.FileOrDash?,   // the file to read, in place of standard input
  output: cli.FileOrDash?,  // the file to write, in place of standard output
}

Command is cli.Cli
Files is cli.Cli { input as "FILE", output as "-o --output" }

const exit_damaged = 1
const exit_trouble = 2

fn main() -> u8 {
  command = cli.read<Command>("unwrap") catch e { return cli.report(e) }
  run(command) catch failure {
    return match failure {
      Damage(damage) => io.report(exit_damaged, "unwrap: {damage.message}")
      io.Error(error) => io.report(exit_trouble, "unwrap: {error}")
      cli.Error(error) => cli.report(error)
    }
  }

  0
}

fn run(command: Command) {
  match command {
    :pack(files) => {
      var reader = files.open_input()
      io.save_or_print(files.output?.path(), write => {
        archive.pack((edit buffer, size) => fill(edit reader, edit buffer, size), write)
      })
    }
    :restore(files) => {
      var reader = files.open_input()
      io.save_or_print(files.output?.path(), write => {
        archive.restore((edit buffer, size) => fill(edit reader, edit buffer, size), write)
      })
    }
  }
}

fn Files.open_input(self) -> io.Reader {
  if @input?.path() is some(input)
      and @output?.path() is some(output)
      and io.is_same_file(input, output) {
    fail cli.invalid("unwrap", "the output would replace the input")
  }

  io.reader_or_stdin(@input?.path())
}

// Appends input to `buffer` until it has `size` bytes, or the input ends.
fn fill(edit reader: io.Reader, edit buffer: List<u8>, size: Size) {
  buffer.reserve_exact(size - buffer.size)
  while buffer.size < size and reader.fill(1) > 0 {
    count = min(reader.buffered().size, size - buffer.size)
    buffer.extend(reader.buffered()[..count])
    reader.skip(count)
  }
}

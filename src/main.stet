// The command line. This is the only module that touches files and streams, and its two parts have
// the guards on them.
part input, output

import cli
import file_details
import io
import system
import ./archive
import ./damage { Damage }
import ./ending { Incomplete, SignOff }
import ./report { Report }

// Compresses a database dump, turning its hex, base64 and identifiers back into bytes first.
type Command =
  | pack(Pack)        // compress a dump, and report what its wrappings wasted
  | restore(Restore)  // get a dump back from its archive

data Pack {
  dump: cli.FileOrDash?,    // the file to read, in place of standard input
  output: cli.FileOrDash?,  // the file to write, in place of standard output
  quiet: Bool,              // don't print the report
  sign_off: cli.AnyText?,   // refuse a dump that doesn't have this in one of its last ten lines
}

data Restore {
  archive: cli.FileOrDash?,  // the file to read, in place of standard input
  output: cli.FileOrDash?,   // the file to write, in place of standard output
}

Command is cli.Cli

Pack is cli.Cli {
  dump as "DUMP", output as "-o --output", quiet as "-q --quiet", sign_off as "--expect TEXT"
}

Restore is cli.Cli { archive as "ARCHIVE", output as "-o --output" }

const exit_damaged = 1
const exit_incomplete = 1
const exit_trouble = 2

fn main() -> u8 {
  // No failure is passed off as a success.
  claim if result == 0 { io.save_or_print never failed }

  // A dump may hold secrets, and one from a pipe has no mode to go by.
  system.private_file_modes()

  command = cli.read<Command>("unwrap") catch e { return cli.report(e) }
  run(command) catch failure {
    return match failure {
      Damage(damage) => io.report(exit_damaged, "unwrap: {damage.message}")
      Incomplete(incomplete) =>
        io.report(exit_incomplete, "unwrap: {system.unquoted_line(incomplete.message())}")
      ModeChanged(changed) => io.report(exit_trouble, "unwrap: {changed.message()}")
      io.Error(error) => io.report(exit_trouble, "unwrap: {error}")
      cli.Error(error) => cli.report(error)
    }
  }

  0
}

fn run(command: Command) {
  // A file only changes by being replaced whole, and only after the input is known to be another.
  claim never uses files except [files.read, io.save_or_print]
  claim before io.save_or_print(output, _) { open_input(command.input(), output) returned _ }
  claim never uses io.save_or_print except [write_output]

  match command {
    :pack(options) => {
      sign_off = options.sign_off.map(text => read_sign_off(text))
      output = options.output?.path()
      is_quiet = options.quiet or report_would_spoil(output)
      counts = pack(command.input(), output, sign_off)
      if not is_quiet { io.print_error(counts.text().trim_end()) }
    }
    :restore(options) => restore(command.input(), options.output?.path())
  }
}

fn Command.input(self) -> Path? {
  match self {
    :pack(options) => options.dump?.path()
    :restore(options) => options.archive?.path()
  }
}

// A dump needn't be UTF-8, so this takes the bytes that were typed.
fn read_sign_off(text: cli.AnyText) -> SignOff {
  SignOff.of(system.raw_name_bytes(text.text()))
    else fail cli.invalid("unwrap", "--expect needs one line of text that isn't empty")
}

fn pack(input: Path?, output: Path?, sign_off: SignOff?) -> Report {
  claim if succeeds { archive.pack never failed }
  claim before archive.pack(sign_off: given) { given == sign_off }

  var source = open_input(input, output), counts = Report {}
  write_output(output, write => {
    counts =
      archive.pack((edit buffer, size) => source.fill(edit buffer, size), write, sign_off: sign_off)
  })

  counts
}

fn restore(input: Path?, output: Path?) {
  claim if succeeds { archive.restore never failed }

  var source = open_input(input, output)
  write_output(output, write => {
    archive.restore((edit buffer, size) => source.fill(edit buffer, size), write)
  })
}

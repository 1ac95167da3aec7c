// Writes the output, and guards against three harms: that it replaces the input, that the report
// ends up in it, and that saving it undoes a chmod.
part of main

// A standard stream may be redirected to a file. One terminal or socket can safely be both.
fn would_overwrite(input: Path?, output: Path?) -> Bool {
  io.is_same_file(input else "/dev/stdin", output else "/dev/stdout")
    and io.stat(input else "/dev/stdin")?.kind is not some(:char_device | :socket)
}

// Standard error joins the archive after 2>&1, or under nohup. A terminal keeps neither.
fn report_would_spoil(output: Path?) -> Bool {
  not Terminal.is_terminal(:error) and io.is_same_file(output else "/dev/stdout", "/dev/stderr")
}

// Saves or prints all that `produce` writes. A save gives the new file the mode that the old one
// had at first, which would undo a later chmod.
fn write_output<E>(output: Path?, produce: fn(fn([u8]) fails io.Error) fails E | io.Error) {
  mode = mode_to_keep(output)
  io.save_or_print(output, write => {
    produce(write) catch failure {
      check_mode(output, mode)
      fail failure
    }

    check_mode(output, mode)
  })
}

// A stream is written in place, even if it's redirected to a file, so it keeps its mode by itself.
fn mode_to_keep(output: Path?) -> Int? {
  path = try output
  if ["/dev/std", "/dev/fd/"].any(streams => path.display().starts_with(streams)) { return none }
  metadata = try file_details.metadata(path, follow: true)
  if metadata.kind is :file { metadata.mode } else { none }
}

fn check_mode(output: Path?, at_first: Int?) {
  (some(path), some(mode)) = (output, at_first) else return
  if mode_to_keep(path) is some(now) and now != mode { fail ModeChanged { path } }
}

type ModeChanged { path: Path }

fn ModeChanged.message(self) -> LogLine {
  name = system.unquoted_line(@path.display())
  "\"{name}\": its mode changed during the run, so it wasn't replaced"
}

// These tests run the real main on a simulated machine.
import codec
import file_details
import server/scenarios {
  CommandResult, check_all_or_nothing, check_concurrent, main_host, read_file, read_file_bytes,
  run_command, start_command, write_file,
}
import sim
import ./pasted
import ./samples { after_steps }

const dump = "1\tann@example.com\tpaid\n2\tbob@example.com\tpaid\n"

fn with_tool(scene: fn()) {
  files = [("dump", dump), ("other", "another dump"), ("kept", "last night's")]
  scenarios.run(main, autostart: false, files: files.map(x => (x.0, x.1.bytes)), scene)
}

fn saved_archive() -> List<u8> {
  expect run_command("pack dump -o archive").exit_code == 0
  read_file_bytes("archive") else panic("no archive was saved")
}

test "a dump comes back, through files or streams" with scenarios {
  with_tool(() => {
    archive = saved_archive()
    expect run_command("restore archive -o back") == CommandResult {}
    expect read_file("back") == dump
    expect run_command("restore", input: archive) == CommandResult { stdout: dump }
    expect run_command("restore - -o -", input: archive) == CommandResult { stdout: dump }
    expect run_command("pack -o piped", input: dump).exit_code == 0
    expect read_file_bytes("piped") == archive
  })
}

test "a damaged archive exits with 1, and leaves the output as it was" with scenarios {
  with_tool(() => {
    archive = saved_archive()
    write_file("short", archive[..archive.size - 1])
    expect run_command("restore short -o kept")
      == CommandResult { exit_code: 1, stderr: "unwrap: the archive is cut short\n" }
    expect run_command("restore dump -o kept")
      == CommandResult { exit_code: 1, stderr: "unwrap: this isn't an unwrap archive\n" }
    expect run_command("restore -o kept", input: archive + [0]).exit_code == 1
    expect read_file("kept") == "last night's"
  })
}

test "a handmade archive of version 1 restores, and three forms of it don't" with scenarios {
  (row, checksum) = ("7033\tann@example.com\tpaid\n", "%8\u{e}G#C-y")
  blocks = concat([[26, 0, 0, 0, 26, 0, 0, 0], checksum, row, [0; 8], checksum])
  archive = concat(["UNWRAP", [1], blocks])
  refusals: List<(List<u8>, Text)> = [
    (archive.replace("paid", "late"), "checksum"),
    (concat(["UNWRAP", [3], blocks]), "version"),
    (archive[..30], "short"),
  ]

  with_tool(() => {
    expect run_command("restore", input: archive) == CommandResult { stdout: row }
    for (input, reason) in refusals {
      result = run_command("restore", input: input)
      expect result.exit_code == 1 and result.stdout == "" and result.stderr.contains(reason)
    }
  })
}

test "a missing file or a wrong command line exits with 2" with scenarios {
  with_tool(() => {
    expect run_command("pack x")
      == CommandResult { exit_code: 2, stderr: "unwrap: \"x\": no such file or folder\n" }
    expect run_command("squeeze dump").exit_code == 2
    expect run_command("--help").stdout.contains("usage")
  })
}

test "the output can't replace the input" with scenarios {
  with_tool(() => {
    result = run_command("pack dump -o ./dump")
    expect result.exit_code == 2 and result.stderr.contains("the output would replace the input")
    expect result.stdout == "" and read_file("dump") == dump
  })
}

test "whatever fails, packing leaves the old file or the whole archive" with scenarios {
  with_tool(() => check_all_or_nothing("pack dump -o kept"))
}

test "whatever fails, restoring leaves the old file or the whole dump" with scenarios {
  with_tool(() => {
    _ = saved_archive()
    check_all_or_nothing("restore archive -o kept")
  })
}

test "two runs that write one archive act as if one ran after the other" with scenarios {
  with_tool(() => check_concurrent("pack dump -o kept", "pack other -o kept"))
}

const max_file_operations = 40

// Pauses a run just before a file operation, and passes `interrupt` its process. The test is run
// once for each operation. Returns the run's result, and whether it got as far as that one.
fn run_interrupted(command: Str, interrupt: concurrent fn(Int)) -> (CommandResult, Bool) {
  operation = each(1..=max_file_operations)
  (result, interruption) =
    sim.pause_at_file_operation(operation, 1m, () => run_command(command), interrupt)

  // The last pause comes too late, so no operation was left out.
  if operation == max_file_operations { expect interruption is none }
  (result, interruption is not none)
}

test "whenever a dump is written again, a saved archive has all of one version" with scenarios {
  // Each takes more than one read.
  (first, second) = ("1\n".repeat(4000), "2\n".repeat(each(3000, 4000, 5000)))
  with_tool(() => {
    write_file("dump", first)
    (packed, was_rewritten) = run_interrupted("pack dump -o kept", _ => write_file("dump", second))
    if not was_rewritten or packed.exit_code == 0 {
      expect [first, second].has(run_command("restore kept").stdout)
    } else {
      expect packed.exit_code == 2 and read_file("kept") == "last night's"
    }
  })
}

fn incomplete(last_line: Str) -> CommandResult {
  stderr = "unwrap: the dump is incomplete, and ends with: {last_line}\n"
  CommandResult { exit_code: 1, stderr }
}

test "a dump that stopped early doesn't replace last night's archive" with scenarios {
  half = "COPY users (id, email, password_hash) FROM stdin;\n"
    + "1\tann@example.com\t9e107d9d372bb6826bd81d3542a419d6\n2\tbob@exam"
  whole = "{half}ple.com\te4d909c290d0fb1ca068ffaddf22cbd0\n\\.\n\n\n"
    + "--\n-- PostgreSQL database dump complete\n--\n\n"
  command = "pack --expect 'database dump complete' -o nightly.unw"
  with_tool(() => {
    write_file("good.sql", whole)
    packed = run_command("{command} good.sql")
    expect packed.exit_code == 0 and packed.stderr.contains("wasted")
    expect packed == run_command("pack good.sql -o plain.unw")
    expect read_file_bytes("nightly.unw") == read_file_bytes("plain.unw")

    for quiet in ["", "-q"] {
      expect run_command("{command} {quiet}", input: half) == incomplete("2\tbob@exam")
      expect run_command("restore nightly.unw") == CommandResult { stdout: whole }
    }
  })
}

test "the sign-off may be in the tenth line from the end, but not the eleventh" with scenarios {
  input = "INSERT INTO t VALUES (1);\r\n-- Dump completed on 2027-01-08  2:00:01\r\n"
    + "--\r\n\n--\r\n\n--\r\n\n--\r\n\n\n"
  command = "pack -q --expect '{each("Dump completed", "-- Dump completed")}'"
  with_tool(() => {
    expect run_command("{command} -o tenth.unw", input: input) == CommandResult {}
    expect run_command("{command} -o eleventh.unw", input: "{input}x") == incomplete("x")
  })
}

test "a near miss or an empty dump is incomplete, and makes no file" with scenarios {
  near = "BEGIN TRANSACTION;\nINSERT INTO t VALUES(X'434F4D4D49543B434F4D4D49543B');\n"
    + "commit;\nCOM\nMIT;\nROLLBACK; -- due to errors\n"
  with_tool(() => {
    write_file("near.sql", near)
    old_names = io.list_names(".")
    expect run_command("pack --expect 'COMMIT;' near.sql -o near.unw")
      == incomplete("ROLLBACK; -- due to errors")
    expect run_command("pack --expect 'COMMIT;' -o empty.unw") == incomplete("")
    expect io.list_names(".") == old_names
  })
}

test "a refusal shows only the last 200 bytes of a longer line" with scenarios {
  whole = "BEGIN;\nCOMMIT; -- {"note ".repeat(200)}\n"
  row = "7,ann@example.com,{"0123456789".repeat(18)}0Z"
  fields = "{",x".repeat(99)}Z"
  last_lines: List<(Text, Text)> = [
    ("{row}\n", row),
    ("#{row}\n", "...{row}"),
    ("café{fields}", "...\\xa9{fields}"),
    ("{"\u{1}".repeat(299)}Z", "...{`\x01`.repeat(199)}Z"),
  ]

  command = "pack --expect 'COMMIT;' -o nightly.unw"
  with_tool(() => {
    packed = run_command(command, input: whole)
    expect packed.exit_code == 0 and packed.stdout == "" and packed.stderr.contains("wasted")
    for (line, shown) in last_lines {
      expect run_command("{command} -q", input: "BEGIN;\n{line}") == incomplete(shown)
    }

    expect run_command("restore nightly.unw") == CommandResult { stdout: whole }
  })
}

test "a sign-off may be longer than what a refusal shows" with scenarios {
  sign_off = "-- Dump completed {"=".repeat(232)}"
  with_tool(() => {
    expect run_command("pack -q --expect '{sign_off}' -o long.unw", input: "BEGIN;\n{sign_off}\n")
      == CommandResult {}
  })
}

test "a sign-off that's empty, has an LF or is given to restore exits with 2" with scenarios {
  with_tool(() => {
    _ = saved_archive()
    for command in ["pack --expect ''", "pack --expect 'COMMIT;\n'", "restore archive --expect x"] {
      result = run_command("{command} -o kept", input: "COMMIT;\n")
      expect result.exit_code == 2 and result.stdout == "" and result.stderr.contains("--expect")
      expect read_file("kept") == "last night's"
    }
  })
}

test "whenever it's killed, packing an incomplete dump leaves the old file" with scenarios {
  with_tool(() => {
    _ = run_interrupted("pack --expect done dump -o kept", process => sim.kill(process))
    expect read_file("kept") == "last night's"
  })
}

test "an incomplete dump doesn't disturb a complete one that's packed beside it" with scenarios {
  with_tool(() => {
    check_concurrent("pack --expect paid dump -o kept", "pack --expect paid other -o kept")
  })
}

fn set_umask(umask: Int) {
  main_host().edit_disk(disk => { disk.default_umask = umask })
}

fn mode_of(path: Path) -> Int? { file_details.metadata(path, follow: true)?.mode }

test "the archive of a private dump is private, and so is the dump from it" with scenarios {
  users = "COPY users (id, email, password_hash) FROM stdin;\n"
    + "1\tann@example.com\t9e107d9d372bb6826bd81d3542a419d6\n\\.\n"
  umask = each(0o022, 0o000)
  with_tool(() => {
    set_umask(umask)
    write_file("dump.sql", users)
    file_details.chmod("dump.sql", 0o600)
    expect run_command("pack -q dump.sql -o dump.unw") == CommandResult {}
    expect run_command("restore dump.unw -o back.sql") == CommandResult {}
    expect run_command("pack -q -o piped.unw", input: users) == CommandResult {}
    expect run_command("restore piped.unw") == CommandResult { stdout: users }
    expect read_file("back.sql") == users
    for name in ["dump.unw", "back.sql", "piped.unw"] { expect mode_of("./{name}") == 0o600 }
  })
}

// A hidden file counts too.
fn modes_of_new_files(old_names: [Text]) -> List<Int> {
  io.list_names(".").filter(name => not old_names.has(name)).filter_map(name => mode_of("./{name}"))
}

test "whenever a run is killed, all that it has made is private" with scenarios {
  command = "{each("pack dump", "restore archive")} -o {each("new", "link")}"
  with_tool(() => {
    _ = saved_archive()
    file_details.make_symlink("new", "link")
    set_umask(0o000)
    old_names = io.list_names(".")
    _ = run_interrupted(command, process => sim.kill(process))
    expect modes_of_new_files(old_names).all(mode => mode == 0o600)

    // The next run leaves only its output.
    expect run_command(command).exit_code == 0
    expect modes_of_new_files(old_names) == [0o600]
  })
}

// Calls `meanwhile` once the run is waiting for its input.
fn run_with_late_input(command: Str, input: [u8], meanwhile: fn()) -> CommandResult {
  process = start_command(command)
  expect process.wait_for_exit(1s) is none
  meanwhile()
  process.type_bytes(input)
  process.close_input()
  exit_code = process.wait_for_exit(1m) else panic("the run didn't end")
  CommandResult { exit_code, stdout: process.stdout(), stderr: process.stderr() }
}

fn mode_changed(name: Str) -> CommandResult {
  stderr = "unwrap: \"{name}\": its mode changed during the run, so it wasn't replaced\n"
  CommandResult { exit_code: 2, stderr }
}

test "an archive that's made private during a run stays private" with scenarios {
  with_tool(() => {
    file_details.chmod("kept", 0o644)
    result = run_with_late_input("pack -o kept", "secret", () => file_details.chmod("kept", 0o600))
    expect mode_of("kept") == 0o600 and read_file("kept") == "last night's"
    expect result == mode_changed("kept")
  })
}

test "a change to any bit of the output's mode is kept, and refuses the run" with scenarios {
  (command, name) = (each("pack -q", "restore"), each("kept", "link"))
  mode = 0o640 ^ (1 << each(0..12))
  with_tool(() => {
    file_details.make_symlink("kept", "link")
    file_details.chmod("kept", 0o640)
    input = saved_archive()
    old_names = io.list_names(".")
    expect run_with_late_input("{command} -o {name}", input, () => file_details.chmod("kept", mode))
      == mode_changed(name)
    expect mode_of("kept") == mode and io.list_names(".") == old_names
    expect read_file("kept") == "last night's"
  })
}

test "a changed mode is reported before an incomplete dump or a damaged archive" with scenarios {
  command = "{each("pack --expect done", "restore")} -o kept"
  with_tool(() => {
    expect run_with_late_input(command, "UNWRAP", () => file_details.chmod("kept", 0o640))
      == mode_changed("kept")
  })
}

test "a run goes on if its output's mode is put back, or that file comes or goes" with scenarios {
  with_tool(() => {
    file_details.chmod("kept", 0o640)
    put_back = run_with_late_input("pack -q -o kept", dump, () => {
      for mode in [0o600, 0o640] { file_details.chmod("kept", mode) }
    })

    expect put_back == CommandResult {} and mode_of("kept") == 0o640
    expect run_with_late_input("pack -q -o other", dump, () => io.remove("other")).exit_code == 0
    expect run_with_late_input("pack -q -o new", dump, () => write_file("new", "")).exit_code == 0
    for name in ["kept", "other", "new"] { expect run_command("restore {name}").stdout == dump }
  })
}

test "the report, worked by hand" with scenarios {
  // The last field is the base64 of 32 hex digits.
  row = [
    "123e4567-e89b-12d3-a456-426614174000",
    "01ARZ3NDEKTSV4RRFFQ69G5FAV",
    "da39a3ee5e6b4b0d3255bfef95601890afd80709",
    "q83vEjRWeJCb7Tk2LxPw0A-_Zm9vYmFy",
    "OWUxMDdkOWQzNzJiYjY4MjZiZDgxZDM1NDJhNDE5ZDY=",
  ].join("\t")

  expected = """
    wrapping   stretches  nested  as text  as bytes  wasted  of dump
    hex                2       1       72        36      36    19.8%
    base64             1       0       44        32      12     6.6%
    base64url          1       0       32        24       8     4.4%
    UUID               1       0       36        16      20    11.0%
    ULID               1       0       26        16      10     5.5%

    dump                  182  100.0%
    - wasted by wrapping   86   47.3%
    + descriptions         24   13.2%
    = unwrapped           120   65.9%
    archive               176   96.7%

    """

  with_tool(() => {
    expect run_command("pack -o archive", input: row) == CommandResult { stderr: expected }
    expect read_file_bytes("archive")?.size == 176
    expect run_command("restore archive") == CommandResult { stdout: row }
    expect run_command("pack -q -o archive", input: row) == CommandResult {}
  })
}

test "the report's line for escapes, worked by hand" with scenarios {
  // Only the %2B, %2F and %3D in the value count.
  row = "a%2Fb=q83vEjRWeJCrze8S%0D%0ANFZ4kA%2B%2FZm9vYmFyZm8%3D&c=d\n"
  with_tool(() => {
    report = run_command("pack -o archive", input: row.repeat(2)).stderr
    expect report.lines()[7..12] == [
      "dump                  118  100.0%",
      "- wasted by wrapping   44   37.3%",
      "of which escapes       12   10.2%",
      "+ descriptions         35   29.7%",
      "= unwrapped           109   92.4%",
    ]
  })
}

test "an empty dump has a report with no percentages, and comes back" with scenarios {
  with_tool(() => {
    result = run_command("pack -o archive")
    expect result.exit_code == 0 and result.stderr.ends_with("archive               23  -\n")
    expect run_command("restore archive") == CommandResult {}
  })
}

// Packs the input from a file and from a pipe, and restores it. Checks that the report has lines
// which start with these words, and returns the archive's size.
fn check_report(input: Str, rows: [Str]) -> Size {
  var archive_size = 0
  with_tool(() => {
    write_file("dump", input)
    packed = run_command("pack dump -o archive")
    expect packed.exit_code == 0 and packed.stdout == ""
    lines = packed.stderr.lines().map(line => line.words().list().join(" "))
    for row in rows { expect lines.any(line => line.starts_with("{row} ")) }
    expect packed.stderr.contains("escapes") == rows.any(row => row.contains("escapes"))

    archive = read_file_bytes("archive") else panic("no archive was saved")
    expect run_command("pack -o piped", input: input) == packed
    expect read_file_bytes("piped") == archive
    expect run_command("restore archive") == CommandResult { stdout: input }
    archive_size = archive.size
  })

  archive_size
}

test "a key that's indented by 32 spaces is reported as one stretch" with scenarios {
  key = pasted.key_lines.map(line => "{" ".repeat(32)}{line}\n").join("")
  _ = check_report("key: |\n{key}", ["base64 1 0 1,519"])
}

test "wrapped values before a tab, a comma and a tag are reported whole" with scenarios {
  in_tsv = pasted.tsv_lines.join(`\n`)
  in_csv = pasted.csv_lines.join(`\n`)
  in_xml = pasted.xml_lines.join("\r\n")
  rows = "1\t{in_tsv}\tpng\n2,{in_csv},png\n<data>{in_xml}</data>\n"
  _ = check_report(rows, ["base64 3 0 1,164"])
}

test "tokens with no capitals are reported as base64 if they end in ==" with scenarios {
  rows = """
    1\tk3v9x2m7q1z8w4n6r5t0yw==\tok
    2\tp8s2j6h4u9y1g7l3x5m0zg==\tok
    3\tz1y2x3w4v5u6t7s8r9q0pw==\tok
    4\tm5n4o3p2q1r0s9t8u7v6wg==\tok
    5\th7i8j9k0l1m2n3o4p5q6rw==\tok

    """

  _ = check_report(rows, ["base64 5 0 120"])
}

test "a picture is stored once, as a blob and escaped in JSON and HTML" with scenarios {
  digits = pasted.jpeg
  picture = codec.from_base64(digits) else panic("the sample isn't base64")
  row = "INSERT INTO pictures VALUES (1,0x{codec.hex(picture).upper_ascii()},"
    + `'{\"src\":\"data:image\\/jpeg;base64,?\"}',`.replace("?", digits.replace("/", `\\/`))
    + `'{\"Bytes\":\"?\"}',`.replace("?", digits.replace("+", `\\u002B`))
    + `'<img src=\"data:image/jpeg;base64,?\">'`.replace("?", digits.replace("+", "&#x2B;"))
    + ");\n"
  expect check_report(row, ["base64 3 0 5,112 3,603", "of which escapes 300"]) < 1450
}

test "tokens are reported whole, however they're escaped" with scenarios {
  tokens = [
    `kY+lZrccTE\/lDzbeF1dUCg==`,
    `\u002FzhIyP\u002BC\u002FqI7O8AcgZhIFA\u003D\u003D`,
    `pQj5a1\\u002bc7H9\\u002fG\\u002fNZuRjvRw\\u003d\\u003d`,
    `CouwE%2BpK%2F%2BePQKgJ7qtNbw%3D%3D`,
    `08odiTNMIFf%2ftfd%2b90N2Ug%3d%3d`,
    `9ySZgAQPUx4W%2B/Awg7PLqg%3D%3D`,
    `WXS&#43;j6wc&#47;gfVPcFeE&#47;bJAQ&#61;&#61;`,
    `V9rfb&#x2F;Psjv&#x2F;E&#x2b;Gd3LDePqQ&#x3D;&#x3D;`,
    `k3v9x2m7q1z8w4n6r5t0yw\u003d\u003d`,
    `8gOsbeQWZGO-R_eFNiphwPlT4LCHVEcNhQSah8hlzbM%3D`,
  ]

  rows = List.filled_by(tokens.size, i => "{i + 1}\t{tokens[i]}\tok\n").join("")
  _ = check_report(rows, ["base64 9 0 351 144", "base64url 1 0 46 32", "of which escapes 137"])
}

test "a picture that's posted in a form is stored once with its blob" with scenarios {
  picture = codec.from_base64(pasted.png) else panic("the sample isn't base64")
  lines = codec.base64_wrapped(picture, 76, "%0D%0A").replace("+", "%2B").replace("/", "%2F")
  row = "7\tsignature=data%3Aimage%2Fpng%3Bbase64%2C{lines.trim_suffix("%0D%0A")}&agreed=yes"
    + "\t\\\\x{codec.hex(picture)}\n"
  expect check_report(row, ["base64 1 0 1,370 900", "of which escapes 80"]) < 1100
}

test "a cookie's escapes are followed in both of its layers" with scenarios {
  _ = check_report("3\t{pasted.cookie}\n", ["base64 3 2 2,212 1,641", "of which escapes 16"])
}

test "escaped slashes set off the hashes and identifiers in paths" with scenarios {
  paths = pasted.paths
  slashes = ["%2F", `\/`, `\\u002F`, "&#x2F;"]
  rows = List.filled_by(paths.size, i => "{i + 1}\t{paths[i].replace("/", slashes[i % 4])}\n")
  _ = check_report(rows.join(""), [
    "hex 12",
    "base64 0 0 0 0",
    "UUID 12",
    "ULID 12",
    "- wasted by wrapping 552",
  ])
}

test "a second spelling splits a value, and a broken escape ends one" with scenarios {
  rows = "1\t{pasted.two_spellings}\n2\t{pasted.broken_escape}"
  _ = check_report(rows, ["base64 3 0 1,681 1,200", "of which escapes 81"])
}

test "of five layers of hex, four are reported" with scenarios {
  value = after_steps(pasted.short_hex.bytes, [:hex, :hex, :hex, :hex]).into_text_lossy()
  _ = check_report("1\t{value}\n", ["hex 4 3 4,200 2,100"])
}

test "a value whose first line is all decimal is reported whole" with scenarios {
  lines = pasted.hex_with_decimal_start.bytes.chunks(17).map(line => line.utf8_lossy())
  _ = check_report("blob:\n{lines.join("\n")}\n", ["hex 1 0 1,079 510"])
}

// These tests run the real main on a simulated machine.
import codec
import file_details
import server/scenarios {
  CommandResult, check_all_or_nothing, check_concurrent, main_host, read_file, read_file_bytes,
  run_command, start_command, write_file,
}
import sim

const dump = "1\tann@example.com\tpaid\n2\tbob@example.com\tpaid\n"

fn with_tool(scene: fn()) {
  files = [("dump", dump), ("other", "another dump"), ("kept", "last night's")]
  scenarios.run(main, autostart: false, files: files.map(x => (x.0, x.1.bytes)), scene)
}

fn saved_archive() -> List<u8> {
  expect run_command("pack dump -o archive").exit_code == 0
  read_file_bytes("archive") else panic("no archive was saved")
}

test "a dump comes back, through files or streams" with scenarios {
  with_tool(() => {
    archive = saved_archive()
    expect run_command("restore archive -o back") == CommandResult {}
    expect read_file("back") == dump
    expect run_command("restore", input: archive) == CommandResult { stdout: dump }
    expect run_command("restore - -o -", input: archive) == CommandResult { stdout: dump }
    expect run_command("pack -o piped", input: dump).exit_code == 0
    expect read_file_bytes("piped") == archive
  })
}

test "a damaged archive exits with 1, and leaves the output as it was" with scenarios {
  with_tool(() => {
    archive = saved_archive()
    write_file("short", archive[..archive.size - 1])
    expect run_command("restore short -o kept")
      == CommandResult { exit_code: 1, stderr: "unwrap: the archive is cut short\n" }
    expect run_command("restore dump -o kept")
      == CommandResult { exit_code: 1, stderr: "unwrap: this isn't an unwrap archive\n" }
    expect run_command("restore -o kept", input: archive + [0]).exit_code == 1
    expect read_file("kept") == "last night's"
  })
}

test "a missing file or a wrong command line exits with 2" with scenarios {
  with_tool(() => {
    expect run_command("pack x")
      == CommandResult { exit_code: 2, stderr: "unwrap: \"x\": no such file or folder\n" }
    expect run_command("squeeze dump").exit_code == 2
    expect run_command("--help").stdout.contains("usage")
  })
}

test "the output can't replace the input" with scenarios {
  with_tool(() => {
    result = run_command("pack dump -o ./dump")
    expect result.exit_code == 2 and result.stderr.contains("the output would replace the input")
    expect read_file("dump") == dump
  })
}

test "whatever fails, packing leaves the old file or the whole archive" with scenarios {
  with_tool(() => check_all_or_nothing("pack dump -o kept"))
}

test "whatever fails, restoring leaves the old file or the whole dump" with scenarios {
  with_tool(() => {
    _ = saved_archive()
    check_all_or_nothing("restore archive -o kept")
  })
}

test "two runs that write one archive act as if one ran after the other" with scenarios {
  with_tool(() => check_concurrent("pack dump -o kept", "pack other -o kept"))
}

const max_file_operations = 40

// Pauses a run just before a file operation, and passes `interrupt` its process. The test is run
// once for each operation. Returns the run's result, and whether it got as far as that one.
fn run_interrupted(command: Str, interrupt: concurrent fn(Int)) -> (CommandResult, Bool) {
  operation = each(1..=max_file_operations)
  (result, interruption) =
    sim.pause_at_file_operation(operation, 1m, () => run_command(command), interrupt)

  // The last pause comes too late, so no operation was left out.
  if operation == max_file_operations { expect interruption is none }
  (result, interruption is not none)
}

test "whenever a dump is written again, a saved archive has all of one version" with scenarios {
  // Each takes more than one read.
  (first, second) = ("1\n".repeat(4000), "2\n".repeat(each(3000, 4000, 5000)))
  with_tool(() => {
    write_file("dump", first)
    (packed, was_rewritten) = run_interrupted("pack dump -o kept", _ => write_file("dump", second))
    if not was_rewritten or packed.exit_code == 0 {
      expect [first, second].has(run_command("restore kept").stdout)
    } else {
      expect packed.exit_code == 2 and read_file("kept") == "last night's"
    }
  })
}

fn incomplete(last_line: Str) -> CommandResult {
  stderr = "unwrap: the dump is incomplete, and ends with: {last_line}\n"
  CommandResult { exit_code: 1, stderr }
}

test "a dump that stopped early doesn't replace last night's archive" with scenarios {
  half = "COPY users (id, email, password_hash) FROM stdin;\n"
    + "1\tann@example.com\t9e107d9d372bb6826bd81d3542a419d6\n2\tbob@exam"
  whole = "{half}ple.com\te4d909c290d0fb1ca068ffaddf22cbd0\n\\.\n\n\n"
    + "--\n-- PostgreSQL database dump complete\n--\n\n"
  command = "pack --expect 'database dump complete' -o nightly.unw"
  with_tool(() => {
    write_file("good.sql", whole)
    packed = run_command("{command} good.sql")
    expect packed.exit_code == 0 and packed.stderr.contains("wasted")
    expect packed == run_command("pack good.sql -o plain.unw")
    expect read_file_bytes("nightly.unw") == read_file_bytes("plain.unw")

    for quiet in ["", "-q"] {
      expect run_command("{command} {quiet}", input: half) == incomplete("2\tbob@exam")
      expect run_command("restore nightly.unw") == CommandResult { stdout: whole }
    }
  })
}

test "the sign-off may be in the tenth line from the end, but not the eleventh" with scenarios {
  input = "INSERT INTO t VALUES (1);\r\n-- Dump completed on 2027-01-08  2:00:01\r\n"
    + "--\r\n\n--\r\n\n--\r\n\n--\r\n\n\n"
  command = "pack -q --expect '{each("Dump completed", "-- Dump completed")}'"
  with_tool(() => {
    expect run_command("{command} -o tenth.unw", input: input) == CommandResult {}
    expect run_command("{command} -o eleventh.unw", input: "{input}x") == incomplete("x")
  })
}

test "a near miss or an empty dump is incomplete, and makes no file" with scenarios {
  near = "BEGIN TRANSACTION;\nINSERT INTO t VALUES(X'434F4D4D49543B434F4D4D49543B');\n"
    + "commit;\nCOM\nMIT;\nROLLBACK; -- due to errors\n"
  with_tool(() => {
    write_file("near.sql", near)
    old_names = io.list_names(".")
    expect run_command("pack --expect 'COMMIT;' near.sql -o near.unw")
      == incomplete("ROLLBACK; -- due to errors")
    expect run_command("pack --expect 'COMMIT;' -o empty.unw") == incomplete("")
    expect io.list_names(".") == old_names
  })
}

test "a refusal shows only the last 200 bytes of a longer line" with scenarios {
  whole = "BEGIN;\nCOMMIT; -- {"note ".repeat(200)}\n"
  row = "7,ann@example.com,{"0123456789".repeat(18)}0Z"
  fields = "{",x".repeat(99)}Z"
  last_lines: List<(Text, Text)> = [
    ("{row}\n", row),
    ("#{row}\n", "...{row}"),
    ("café{fields}", "...\\xa9{fields}"),
    ("{"\u{1}".repeat(299)}Z", "...{`\x01`.repeat(199)}Z"),
  ]

  command = "pack --expect 'COMMIT;' -o nightly.unw"
  with_tool(() => {
    packed = run_command(command, input: whole)
    expect packed.exit_code == 0 and packed.stdout == "" and packed.stderr.contains("wasted")
    for (line, shown) in last_lines {
      expect run_command("{command} -q", input: "BEGIN;\n{line}") == incomplete(shown)
    }

    expect run_command("restore nightly.unw") == CommandResult { stdout: whole }
  })
}

test "a sign-off may be longer than what a refusal shows" with scenarios {
  sign_off = "-- Dump completed {"=".repeat(232)}"
  with_tool(() => {
    expect run_command("pack -q --expect '{sign_off}' -o long.unw", input: "BEGIN;\n{sign_off}\n")
      == CommandResult {}
  })
}

test "a sign-off that's empty, has an LF or is given to restore exits with 2" with scenarios {
  with_tool(() => {
    _ = saved_archive()
    for command in ["pack --expect ''", "pack --expect 'COMMIT;\n'", "restore archive --expect x"] {
      result = run_command("{command} -o kept", input: "COMMIT;\n")
      expect result.exit_code == 2 and result.stdout == "" and result.stderr.contains("--expect")
      expect read_file("kept") == "last night's"
    }
  })
}

test "whenever it's killed, packing an incomplete dump leaves the old file" with scenarios {
  with_tool(() => {
    _ = run_interrupted("pack --expect done dump -o kept", process => sim.kill(process))
    expect read_file("kept") == "last night's"
  })
}

test "an incomplete dump doesn't disturb a complete one that's packed beside it" with scenarios {
  with_tool(() => {
    check_concurrent("pack --expect paid dump -o kept", "pack --expect paid other -o kept")
  })
}

fn set_umask(umask: Int) {
  main_host().edit_disk(disk => { disk.default_umask = umask })
}

fn mode_of(path: Path) -> Int? { file_details.metadata(path, follow: true)?.mode }

test "the archive of a private dump is private, and so is the dump from it" with scenarios {
  users = "COPY users (id, email, password_hash) FROM stdin;\n"
    + "1\tann@example.com\t9e107d9d372bb6826bd81d3542a419d6\n\\.\n"
  umask = each(0o022, 0o000)
  with_tool(() => {
    set_umask(umask)
    write_file("dump.sql", users)
    file_details.chmod("dump.sql", 0o600)
    expect run_command("pack -q dump.sql -o dump.unw") == CommandResult {}
    expect run_command("restore dump.unw -o back.sql") == CommandResult {}
    expect run_command("pack -q -o piped.unw", input: users) == CommandResult {}
    expect run_command("restore piped.unw") == CommandResult { stdout: users }
    expect read_file("back.sql") == users
    for name in ["dump.unw", "back.sql", "piped.unw"] { expect mode_of("./{name}") == 0o600 }
  })
}

// A hidden file counts too.
fn modes_of_new_files(old_names: [Text]) -> List<Int> {
  io.list_names(".").filter(name => not old_names.has(name)).filter_map(name => mode_of("./{name}"))
}

test "whenever a run is killed, all that it has made is private" with scenarios {
  command = "{each("pack dump", "restore archive")} -o {each("new", "link")}"
  with_tool(() => {
    _ = saved_archive()
    file_details.make_symlink("new", "link")
    set_umask(0o000)
    old_names = io.list_names(".")
    _ = run_interrupted(command, process => sim.kill(process))
    expect modes_of_new_files(old_names).all(mode => mode == 0o600)

    // The next run leaves only its output.
    expect run_command(command).exit_code == 0
    expect modes_of_new_files(old_names) == [0o600]
  })
}

// Calls `meanwhile` once the run is waiting for its input.
fn run_with_late_input(command: Str, input: [u8], meanwhile: fn()) -> CommandResult {
  process = start_command(command)
  expect process.wait_for_exit(1s) is none
  meanwhile()
  process.type_bytes(input)
  process.close_input()
  exit_code = process.wait_for_exit(1m) else panic("the run didn't end")
  CommandResult { exit_code, stdout: process.stdout(), stderr: process.stderr() }
}

fn mode_changed(name: Str) -> CommandResult {
  stderr = "unwrap: \"{name}\": its mode changed during the run, so it wasn't replaced\n"
  CommandResult { exit_code: 2, stderr }
}

test "an archive that's made private during a run stays private" with scenarios {
  with_tool(() => {
    file_details.chmod("kept", 0o644)
    result = run_with_late_input("pack -o kept", "secret", () => file_details.chmod("kept", 0o600))
    expect mode_of("kept") == 0o600 and read_file("kept") == "last night's"
    expect result == mode_changed("kept")
  })
}

test "a change to any bit of the output's mode is kept, and refuses the run" with scenarios {
  (command, name) = (each("pack -q", "restore"), each("kept", "link"))
  mode = 0o640 ^ (1 << each(0..12))
  with_tool(() => {
    file_details.make_symlink("kept", "link")
    file_details.chmod("kept", 0o640)
    input = saved_archive()
    old_names = io.list_names(".")
    expect run_with_late_input("{command} -o {name}", input, () => file_details.chmod("kept", mode))
      == mode_changed(name)
    expect mode_of("kept") == mode and io.list_names(".") == old_names
    expect read_file("kept") == "last night's"
  })
}

test "a changed mode is reported before an incomplete dump or a damaged archive" with scenarios {
  command = "{each("pack --expect done", "restore")} -o kept"
  with_tool(() => {
    expect run_with_late_input(command, "UNWRAP", () => file_details.chmod("kept", 0o640))
      == mode_changed("kept")
  })
}

test "a run goes on if its output's mode is put back, or that file comes or goes" with scenarios {
  with_tool(() => {
    file_details.chmod("kept", 0o640)
    put_back = run_with_late_input("pack -q -o kept", dump, () => {
      for mode in [0o600, 0o640] { file_details.chmod("kept", mode) }
    })

    expect put_back == CommandResult {} and mode_of("kept") == 0o640
    expect run_with_late_input("pack -q -o other", dump, () => io.remove("other")).exit_code == 0
    expect run_with_late_input("pack -q -o new", dump, () => write_file("new", "")).exit_code == 0
    for name in ["kept", "other", "new"] { expect run_command("restore {name}").stdout == dump }
  })
}

test "the report, worked by hand" with scenarios {
  // The last field is the base64 of 32 hex digits.
  row = [
    "123e4567-e89b-12d3-a456-426614174000",
    "01ARZ3NDEKTSV4RRFFQ69G5FAV",
    "da39a3ee5e6b4b0d3255bfef95601890afd80709",
    "q83vEjRWeJCb7Tk2LxPw0A-_Zm9vYmFy",
    "OWUxMDdkOWQzNzJiYjY4MjZiZDgxZDM1NDJhNDE5ZDY=",
  ].join("\t")

  expected = """
    wrapping   stretches  nested  as text  as bytes  wasted  of dump
    hex                2       1       72        36      36    19.8%
    base64             1       0       44        32      12     6.6%
    base64url          1       0       32        24       8     4.4%
    UUID               1       0       36        16      20    11.0%
    ULID               1       0       26        16      10     5.5%

    dump                  182  100.0%
    - wasted by wrapping   86   47.3%
    + descriptions         24   13.2%
    = unwrapped           120   65.9%
    archive               176   96.7%

    """

  with_tool(() => {
    expect run_command("pack -o archive", input: row) == CommandResult { stderr: expected }
    expect read_file_bytes("archive")?.size == 176
    expect run_command("restore archive") == CommandResult { stdout: row }
    expect run_command("pack -q -o archive", input: row) == CommandResult {}
  })
}

test "the report's line for escapes, worked by hand" with scenarios {
  // Only the %2B, %2F and %3D in the value count.
  row = "a%2Fb=q83vEjRWeJCrze8S%0D%0ANFZ4kA%2B%2FZm9vYmFyZm8%3D&c=d\n"
  with_tool(() => {
    report = run_command("pack -o archive", input: row.repeat(2)).stderr
    expect report.lines()[7..12] == [
      "dump                  118  100.0%",
      "- wasted by wrapping   44   37.3%",
      "of which escapes       12   10.2%",
      "+ descriptions         35   29.7%",
      "= unwrapped           109   92.4%",
    ]
  })
}

test "an empty dump has a report with no percentages, and comes back" with scenarios {
  with_tool(() => {
    result = run_command("pack -o archive")
    expect result.exit_code == 0 and result.stderr.ends_with("archive               23  -\n")
    expect run_command("restore archive") == CommandResult {}
  })
}

// Packs the input from a file and from a pipe, and restores it. Checks that the report has lines
// which start with these words, and returns the archive's size.
fn check_report(input: Str, rows: [Str]) -> Size {
  var archive_size = 0
  with_tool(() => {
    write_file("dump", input)
    packed = run_command("pack dump -o archive")
    expect packed.exit_code == 0 and packed.stdout == ""
    lines = packed.stderr.lines().map(line => line.words().list().join(" "))
    for row in rows { expect lines.any(line => line.starts_with("{row} ")) }
    expect packed.stderr.contains("escapes") == rows.any(row => row.contains("escapes"))

    archive = read_file_bytes("archive") else panic("no archive was saved")
    expect run_command("pack -o piped", input: input) == packed
    expect read_file_bytes("piped") == archive
    expect run_command("restore archive") == CommandResult { stdout: input }
    archive_size = archive.size
  })

  archive_size
}

test "a key that's indented by 32 spaces is reported as one stretch" with scenarios {
  lines = [
    "M2UJOuVP016n91j2bDYYYNE4VyCmF3Ax2uFutLAQNQuhs84V0iQII9RKWD8QAK/P",
    "XOPG/7PVoIFIFZs1KfKUZmx9UaRxVMEHSsqJdelhxny0fAB0qF32Y4Ivt36tULiS",
    "QAo2MTgGuOXBCp3UkEgWZ9TF7RbQei98FGrzO6hqT8JwJh4FIld/s0LfSkS6XyqF",
    "r6hcaMQ7bXmAr+3meapB6TEWC2FLQ9u5T3gdHerjt6lWqiNCk/PfGI2n2f0ajHHQ",
    "cJQmENMX6WLBU8Oeozlc1AWEkGBDH5QbowQtqeyk3A5X6aNWZ+UCPAYT+bDEsQcW",
    "HnBhf06yROepI1SmDLxNhGmCwOYGATo1PJTflAHT8s6OJ2MkMsZRmwbIehBu0SqK",
    "Sm0w8oVLlwn/RBl9q3Wqs3xqoDES8vAl/fUv8mtxPdz21jaUxKnNdFrom7qBCJmV",
    "4pKG4Ul+9HHykSBJH4esjjZ6UFuc3+PaPp/J4I8yFm0ZxY0iKVWGKFbbqMNqk++Z",
    "92T9GIiRJIgeuK+wFFJUUF3Nv7PqWWZbsC4z8/wN16S7J+/XYDKgfgNV7YA1h72f",
    "2hGZMmfyDE+Y4HAmb7cRW/I0WoepdMtIv6aBgoDVNKikokgSGRbhzoV3OecxIlLb",
    "fxjmgYifvungDYizMeuAiwr5TjiJph1Y1FRvPs1obOhd8AwDyG6zS0wB3ldPPkQ4",
    "+cZPRGeFnQh/EGRs0so4QdE5fmDR3mBMI7+V1ajSlLR9OjfkEz67ar4/3SwKCU6o",
    "3I1xZX9cwx1m4YoqZzG77i2axamhziPaDXqP+Unojwa7tKkz5WAb+VewN8QdByIp",
    "v7vPTBbW0R3kOmIDEQviy2gLqcOMWWVhhT+BV+0XHtYWaY8rGTqykb71g29Yxbbn",
    "APRRO1QFmCO/YPxoayBikKaNMHKxTjtoN4f/at8FhBT+gaiWkenpEXcl60kSF4O3",
    "+z1ZGOVktggtVNMVAVHIqSAeRRsV26fD5p5chTUW/IZ8szNcTgZWJ1Fqxc5f+Lvv",
  ]

  key = lines.map(line => "{" ".repeat(32)}{line}\n").join("")
  _ = check_report("key: |\n{key}", ["base64 1 0 1,519"])
}

test "wrapped values before a tab, a comma and a tag are reported whole" with scenarios {
  in_tsv = [
    "NqdCgcw//XxaHEu1wUIGJkX45foQy7ya1g4fENrbjjCsUlYEQiGh6T6l8CNPMD5XbLfmYuBFgKhq",
    "G9ySqmbpHvqGZr6xMqZMWED4WVasT1OewQf3JRG1XRuwwADrMVal3gXv1Wy/v38z7sc1Bs6HDz++",
    "C+CExASe5qV6CHEQBuIB6RT3zXVw3gqXZsKMbfrONMeO/d8aAtG/ZXuUB2gGLBkshC2K3mdW/VFJ",
    "+A0ZWG50tQdxdan2Hp+9VhXDT1EzUZz7moD2VjnMBkl/D322z+DUInnHO0vKtZaOJ8T3jmHM1Twf",
    "jgfEG4klq5TL65C4XXDjc2fB3aU8Jl8gGBUnuOr/gXADIrWDmvS7uStMJhcpUCq3CPWz7W/+pniQ",
  ].join(`\n`)

  in_csv = [
    "0/3MZB2dA9G76V1cyeqQdPKnuzkQgAkNZ8+PMhV3hgy2kDtyiWmEHEDisRupORI2TdeiuZ2RLQFz",
    "iFS12PfDmV13jJwC7RPoRUHKBdv/u6fPiDVdO7VK1IgVs24NFiOH0tjkF94QifpKy8D3S0m8v6YL",
    "ccFU26aZ1UCpgC3Gu9FuEoa0REOokQmGXzNbNmSAQza8OqPM+FK885aGHRlVYmSTc77TOxGFi5mz",
    "pSiNODKZH7YBX3ogSpGh+JzYSeZLpnmq6HamchSqQEi+/QUvUszhde1g9THoj7hS+6dJI2fyUEI5",
    "RxThobgj4ktnEWIU2mEejMI/Y2vbyg/6gaiFvuVph14FIInOcBkB8cDDor02ObnZ98whUjSLKoRN",
  ].join(`\n`)

  in_xml = [
    "klkHoPIbzdQdXgH1ZcBbWwubhMjrfzDlo1G7S+MOwaaD4oDYqPv6GzEWHDKI0zZ8/n+2Xn6w62BT",
    "u2X1Zo7AlbGf2NgJAS3rQqbeTxw+izR15l1KYUWjZWLC75xBWStifRq31zJmQesm1zCvF2MOhvzn",
    "oO+7Wc2wRl1guo7GFFto9CfS3Y8Praoo3Zo4QsuVsQi4XHnIT6zsvHBthSslMjTbbH1e0ZvS6TNo",
    "h3C134Hjz5PWPZr8FDYS00SGrtcpoJCREfHGjH/KVq6746zM3XWdWEUrpR79K8dzawM5sscNf/Yd",
    "jsfinyQwT9RwsjDTECwhRsN+mvwVVKlK1korRmKl4c1pNkjTLqUVgT1dw0RsCv9GqgXK/h4FbuOh",
  ].join("\r\n")

  rows = "1\t{in_tsv}\tpng\n2,{in_csv},png\n<data>{in_xml}</data>\n"
  _ = check_report(rows, ["base64 3 0 1,164"])
}

test "tokens with no capitals are reported as base64 if they end in ==" with scenarios {
  rows = """
    1\tk3v9x2m7q1z8w4n6r5t0yw==\tok
    2\tp8s2j6h4u9y1g7l3x5m0zg==\tok
    3\tz1y2x3w4v5u6t7s8r9q0pw==\tok
    4\tm5n4o3p2q1r0s9t8u7v6wg==\tok
    5\th7i8j9k0l1m2n3o4p5q6rw==\tok

    """

  _ = check_report(rows, ["base64 5 0 120"])
}

test "a picture is stored once, as a blob and escaped in JSON and HTML" with scenarios {
  digits = [
    `/9j/4AAQSkZJRgABAQAAAQABAABLvL2eO3zszMCY/jDDJhm3Nb+fug0Xmd7/19bIC/EyFHfBYw9ugOAl7/Xv5LMeNYWT`,
    `g2UqIC7hAfvyP1aeOJ82nQUiTJ11dmkmEB9JU7JIBvwkkt2zWw5QT7C28VX2c5uDnupJX1PWMotfm0kELLJkCjvdQurA`,
    `zy0AamWvyfdvFf4PfjwvqodI3Jz6+MpOOEx7ockJoW2VTxWNNINf6Hlf5DVopU2Sq1LnmYGomBx5NEVMuPeEDRl+Wq7p`,
    `oI1QayYfRbgWdL84RokMulijn9L5jNiSVWro7I7j4DhoAsza0TlHKvJ5Nu5ex/dCLFNR+XVNq3CXbssrc0/sv0ewhYgj`,
    `vJ2cncRwfmdptd2TryDyCYZiFZCT8bYxzcKhkamUMoiq8Hu3DZOfn+SfL1rF1ZD3Y6mBPQa5GtYCumsGkAL4d3PKTSF7`,
    `JPQlrTKHq2ylUEC/0rhieZAAUyKsECKGQOREbWLpegvFDzR8smUoukN7f1TX4Ad50l/Xnt1eTgJ+Z2oirsQAo6RiJSNB`,
    `2FXI6HCa/IFsjf26vtD5YEuTG+OYvmHj5npVF5dhVGiWXXGm8L/gxhqbGCPlOm1R06TsZvQho3ZzN6kyiah2nlztoxF0`,
    `b0TD5dSqYdLql96899ommfky3i2vsOtt3VrXPDoDS2dhWCKHCmGgq5a9aggC225l13Ki6VQxt2apUHQ7nDGC/8wkjrbu`,
    `rJzeAu/JYzMAmPz9ErAM9J4MK2n+GVWL4kLbnBb6Y0UPtYG6YP9ojvXz1xYwE16NjpcYaDvGs+O2rEs1CS/+8fGtiIjN`,
    `hDuN+VLiclWWsEOIq7+qHD7a0EZmvaRa7aWMLIWxL8s1ovb0qsrIzK0dy+RHXjIHOGa5NjWe5du1quuXa6DU1maJ21C5`,
    `egN0HKVn9dgjYexZiswOn09ApIZd3yVtBi2ttpk00y2PRWAJ15y+1tywKikpjx4AV2b+hzkEM+7AJVYfW1//J/iNiKUc`,
    `9Tv/Y+6Yt5H3oSsDWqnIQ0wSph8s8JJK3e9T4FVEtAjWN0hHatBmTazB5v3446wQ8WkweW2ejGtE1rDlDU8/fz/pahR/`,
    `ilMoZI5H8Iij0Zt9+lDjoqS0nuVg7hkONMbzP62uSKKKYJmbM//LZKjxInkHNXbHP4xL0QHiKgoJKXTKSfHZ+bRN32jn`,
    `T8MsY6we/5ujLLsMU3td/jBenkq9OwN94fF8ad5GAe6KM1LHZV7u4IUNDPHdNLZBUxd90x6BkGQHm6haUYmqGzcCPXLW`,
    `PlU/KzJAL7KUqQWNz4hZnx7xEfb2iKmUg0qdFwITmpG8O8xvSu88eP7E1Pu2pWz5eprBzPXB/RMZXmg3a++iTxDERW7e`,
    `sn9sFIwDk11RjCEO8lmyXXDuQnt7ju7wYO1gq54qGzkuB81jdCFpgnN1jjIR8eVk1A0TnEmEMEGp60cUpsznO30tKTa9`,
    `NeNECjqNiKU8eIThA4ID8uHqNMeT9X/6eKSpIwmkIB2EByaHQWoEyhE2eqzBBlBVqkPMbRmaQFIrIEQVU+k8p3ODa6WQ`,
    `dVC24ruxpYTHgqGz89hUBSjFW0SuqoJxGPalaA==`,
  ].join("")

  picture = codec.from_base64(digits) else panic("the sample isn't base64")
  row = "INSERT INTO pictures VALUES (1,0x{codec.hex(picture).upper_ascii()},"
    + `'{\"src\":\"data:image\\/jpeg;base64,?\"}',`.replace("?", digits.replace("/", `\\/`))
    + `'{\"Bytes\":\"?\"}',`.replace("?", digits.replace("+", `\\u002B`))
    + `'<img src=\"data:image/jpeg;base64,?\">'`.replace("?", digits.replace("+", "&#x2B;"))
    + ");\n"
  expect check_report(row, ["base64 3 0 5,112 3,603", "of which escapes 300"]) < 1450
}

test "tokens are reported whole, however they're escaped" with scenarios {
  tokens = [
    `kY+lZrccTE\/lDzbeF1dUCg==`,
    `\u002FzhIyP\u002BC\u002FqI7O8AcgZhIFA\u003D\u003D`,
    `pQj5a1\\u002bc7H9\\u002fG\\u002fNZuRjvRw\\u003d\\u003d`,
    `CouwE%2BpK%2F%2BePQKgJ7qtNbw%3D%3D`,
    `08odiTNMIFf%2ftfd%2b90N2Ug%3d%3d`,
    `9ySZgAQPUx4W%2B/Awg7PLqg%3D%3D`,
    `WXS&#43;j6wc&#47;gfVPcFeE&#47;bJAQ&#61;&#61;`,
    `V9rfb&#x2F;Psjv&#x2F;E&#x2b;Gd3LDePqQ&#x3D;&#x3D;`,
    `k3v9x2m7q1z8w4n6r5t0yw\u003d\u003d`,
    `8gOsbeQWZGO-R_eFNiphwPlT4LCHVEcNhQSah8hlzbM%3D`,
  ]

  rows = List.filled_by(tokens.size, i => "{i + 1}\t{tokens[i]}\tok\n").join("")
  _ = check_report(rows, ["base64 9 0 351 144", "base64url 1 0 46 32", "of which escapes 137"])
}

test "a picture that's posted in a form is stored once with its blob" with scenarios {
  digits = [
    `iVBORw0KGgoAAAANSUhEUlm6hJQ4Ppqi1fviljwoa6eSFWsJFfg54dT8ZTVlasaQI/GGvcCxin1m+9UXDpBGXmTATqk1`,
    `O6O1pGmO+tR5+xOOeUk4NeFH0AR63Ur6m9EHIVT1vKZPTasAh4PkDS1CazfvuTWLESXw6bMMAMwq2v+ZTaWus9u8uefk`,
    `OrugwD54EhYbCgcJfWryp4p5v1nCCTNrvX2ULvVzYlVO23+Q6pwdH/CrFEXT/HL2QzZnp3I6idkd8L2BAM6KMAi2m3r3`,
    `1uFKWuIzV1jxxV1i/Pn+AXvyCDtbuG9NQqcHtiq1VvmL8c3JjxvMHZpus6vB8O6EX5Nupnd+YUKEMJnT3+6ZyCMjRCQC`,
    `GhEFuKdVa2M5bYcM/C83sBwg0X3XYuHTp/6s0Eq0gL3giMCKAWSjvsx89dzT1r25w7oBD64j8VcX+aH6t/1IxCwm5WFt`,
    `cYnDqK3CWzbkHzgomcGMnOOXA9lRgl/WouH0ysdfPOZJu0u0r/rZLwyc2bA+JYIDfLcw4DxPOrx2eNuDWcEGRKD3VjlI`,
    `H5gUugYV+F2AZNzgvE15LCdhznk5iJ75PH9QA1NZ2x7K4K79efZftqYn5/BdGExi5KgO3tkcXbsPjsjqu2QR9e+0qXoT`,
    `nOZc5SOGiVnHceWfsdEq7PdToiiAGagQPFX6U4anFL2AQVEOR6PZF+se5AbdGz9VT2I31IOYqzfSC8W8K0NdKQS4Zq9A`,
    `UbhIx+JQ3qw028vEliOOjvtZ0lUizbM6O8t/DXhSwqTxIxectkCnyCv4FQQR5LX8LeZz1PMTBf5Mhu2exJaVM4DntqY4`,
    `BExZb+4iAwBv+Wz0vkrgSQl1xOa3G/E1HI+5PYUFCo1CVWaejriYHp3smJmuQF9mxNvljYtn00ZJiJQ3C1Csviebdphd`,
    `ybwkygQBKJVaW/jl4WK9TR4V58bMco+ml8paJhMiScmAtRFvlU0ueBc0bY7ASPw6//wv8t2EWNybPyi/wTcC7zpkkZ71`,
    `K/uFvicTIeZFer1XJAEUsjHzC5jNZSIlAS4Af+VXKYaevX0Jbjfj9WvtykThjsFHFWHU3XxTae2HvdMuI0DQjLEFto5T`,
    `saFBTp7CSBHPKgN36/YxByWYgMxeruWhuUzmkwNIvCoI+BfpOJHmnlhkpfti+OXzRFRiyrz4Y1Mi9t7+jVx0aMMqQdqC`,
    `1vW3`,
  ].join("")

  picture = codec.from_base64(digits) else panic("the sample isn't base64")
  lines = codec.base64_wrapped(picture, 76, "%0D%0A").replace("+", "%2B").replace("/", "%2F")
  row = "7\tsignature=data%3Aimage%2Fpng%3Bbase64%2C{lines.trim_suffix("%0D%0A")}&agreed=yes"
    + "\t\\\\x{codec.hex(picture)}\n"
  expect check_report(row, ["base64 1 0 1,370 900", "of which escapes 80"]) < 1100
}

test "a cookie's escapes are followed in both of its layers" with scenarios {
  cookie = [
    `session=eyJpdiI6InlEUnZpbjFpMktcL3FYNkozUU9GNFJRPT0iLCJ2YWx1ZSI6ImVCK05qaHZzak54V3RVQU40ZWo5`,
    `UHJITFpoMUhWOGV4S0VhdlYwQnE5dWNwbkQrdjkxTFdNRHZvem42XC8zWU13MU40ZEVSSzZBOWNkTFRlXC83QVBmQmVj`,
    `eW1KZU1JWWx6TmsycVN4emZ0TkpCRzA4djR3QThKdkFQcVFSOHJubHUwOFZ3eDZWRThQUFNVRlNCQ205aWJSckVVcElD`,
    `M3VsZ0lEeVE0dVVkSVF3TDRDbEtWVlBBWHFSWGZwdzRxc2lrMXNWZmJHNklYRkpmWEVaeG5paG01ZUcyanBRZ0xsZnVG`,
    `ODRuVjFlU2FZbmhrd1hhT3VmTHRxNWVTS1Eza2tmdmJhXC9aQ0xtbTRlUWJJUkdHUUhzcm95cmEya3BtZ2w0OG5zeGZY`,
    `VTBmbXpMN1NPYUk2Nm5Bb21zWGNKa3BUQUNtdlVMdjRWamVBVkF2RUg1Q0Fwc2JZREo4MFA2cnQ5VFN4dEo3NmErXC91`,
    `NE8xU2hPSXJCNGtXZmNEUVVSUE1JSXZXMXV1ZXdvWklwcllKS1ZTdURqSlVDTGplRGJVODR1WHVEV0RXdHpoZkhUTEt3`,
    `YXl0TWNcL05HZWFPbEVUdTErcFJYSE9kaW42K1ZLZzFBZmxFZEJTYnFyOTZxdGZYYXZPcXZNb2VjbWlwd3hFbk1KR3hv`,
    `aGJZaGJ6bHhQb3B2MkZ1a2oyV05xVkozbDVVcVFrd0tWK0Z6cFlWWnJTaVV5VVlqODA0TkRVaHJhcEFTd3FpUDRYYXBP`,
    `Q3VYU0d0VTMyTUZmRTVHZU1SblRNbUVBMzJsdFdHc2NDZDJFNWM4bWtTU3RxcHJUY1kwYXF0WWJ5ZE82S3UxcFwvYlpa`,
    `WU4raEdhNm1EUzR5NWxSSWRBZzYxd0xPR2FkXC9WNFAyYlBnY3pYc211MXFkSWlcL2sweDRvUjRkWGJJbWZMcno0VXhE`,
    `eVN1M3hJQXVTVGpqTE95bURvRjFLdEpcL0pobEQzVkhTZ0FiVm1xMVE5QXl1SFIyUURORXNVYkxIRnpvalFGWkJPczdD`,
    `d2N3anh0ZFlrQVgzVXhpTm9cL0d5TGt3V0dJS3B0dXZJS20xQ1NLT0YwanRzNzIzXC9BdTBhNEVaQzVBUWJMdjZ0UUha`,
    `eVZ0YXdkTVVJZkMwVmNwZ0E9PSIsIm1hYyI6Ijk1MDAxOGJkY2QwOGNiYWM0MWMwNWY3YWI3Yzc1OTE4MTYzYThiMTgx`,
    `NjhkODFhMTkzZWU3NmE3OTgzODYzY2IifQ%3D%3D; path=/`,
  ].join("")

  _ = check_report("3\t{cookie}\n", ["base64 3 2 2,212 1,641", "of which escapes 16"])
}

test "escaped slashes set off the hashes and identifiers in paths" with scenarios {
  paths: List<Text> = [
    "/users/01HZGX7KPH4GERR359Y8MPFQ88/albums/86e28cbe-b0d2-40e1-8882-1d7282acb65b"
      + "/972c1abd32c0823556c2bce2c8a78e43.png",
    "/users/01HG9ZC7G0YKZSVP8SXKRW56C6/albums/649c1815-40d6-4046-881b-a838559c57de"
      + "/d57dc31d5f1e02af007c1c329f85c5cc.png",
    "/users/01HA53QMSB8XGTSHV0S7EZ5KET/albums/2864fff2-6752-4ca8-9d04-4f4c6911e4ff"
      + "/5d709f85f3f7383caff11ead6e93fe24.png",
    "/users/01H1ZDDMECMCQDZKMBFPG134AF/albums/9f888fc1-f8db-4984-b721-590754cc5239"
      + "/64d4f79019524271831bc404af20ee9d.png",
    "/users/01HJEH224CMF2M9ZFAK66WH3ME/albums/2e22a273-769d-42d5-b44a-6a2e82192b66"
      + "/30ba275a8d15f14b1621044810eaf442.png",
    "/users/01HCENHSMWM4B7FRE4C1Z76Z22/albums/a383c88e-0f1b-409d-acb6-149287ec46bd"
      + "/ddec376cebc069fd9bdce5c3f979aa4c.png",
    "/users/01HJGXH3F0Z2WW4S3D6N2JDHCQ/albums/c99b9f18-b265-4ae1-9fb1-177283fa22ba"
      + "/b26b9e9a0f337d91016afd3de5b5d26e.png",
    "/users/01H0CN7ZR9C6GNPBDKTVGJQW7B/albums/715ebf03-a3b3-459c-abf9-313d168e155d"
      + "/91c268d697c05657d4aae51b2a9dc6da.png",
    "/users/01HSAQ3YMQRVATGN33AQ9CFS5D/albums/627db6cd-5e48-4132-b0c4-b6f6f3ff0cc5"
      + "/605c83c2671f504de8d24b0e46841c3d.png",
    "/users/01HGNB5X1V9CHHJXGFP1E21Y5E/albums/67430fc3-2169-412e-8967-da56aa14ea53"
      + "/49bcb173de10d9af7a57c48e0607be2b.png",
    "/users/01HXDZD1SSREAJ6VNGDSNSTM0R/albums/256e0588-0c41-4d37-9906-eb03683f2db9"
      + "/86836921d1b2bcb9e2e6207d5f81d68a.png",
    "/users/01HFPK7B2ADR1W3SQA4E61XCJJ/albums/3c2573d1-1a5e-4d96-8aa2-79158948896f"
      + "/ea23ceb984f4ea7b2b81c83bcb1de75b.png",
  ]

  slashes = ["%2F", `\/`, `\\u002F`, "&#x2F;"]
  rows = List.filled_by(paths.size, i => "{i + 1}\t{paths[i].replace("/", slashes[i % 4])}\n")
  _ = check_report(rows.join(""), [
    "hex 12",
    "base64 0 0 0 0",
    "UUID 12",
    "ULID 12",
    "- wasted by wrapping 552",
  ])
}

test "a second spelling splits a value, and a broken escape ends one" with scenarios {
  mixed = [
    `Qk5bYKgS7g0LmKUer33hMh9OUkkWUZHazV+bUC6%2F2ATxJ1dq57smWPZg67mo%2F0HsD8lrO7cCJ49sntXA4UzMNKc9`,
    `o0fATM0B8ijZtOCDi7VTbCBCDrHbT6frGiG2ThqrYo9nAXG592PXHmLaN4c7lTC4Bd9+l1ltJUu3qVa%2Fv%2Fi6VaQe`,
    `l%2FjapNw+P1MY45a4FH5ITyzcWxA6kREJWgncsXvL2bkedgpwuPlXloHjc20Ae3Q7Rounkc3TWAp72qy8pJO7TqqhAn`,
    `BRqSgJrKEmqvcNLg8nqLd+W3Ihf2j72KoWGfovmsptcywt79z2MCaho+JZkcy6FbAZxrPa3iFaau1phvRfR5VYhAnRPi`,
    `w%2F9T9wwcQMC3V7SeUgV9o4EIWYt1aHlydSD3ThfKdnHuNDmliFDpLH5uxjZXkhqkU1GhotJZYEKtrIdqOtYOhdCTxP`,
    `W2YL5yuyXleZ7RBUaAVqdRQ2P721FgA8qG5NuBUE4PW88EXJN0B2rqm0Lxh4w625aKg%2FzWKxKen16grItGfzF93+q3`,
    `p%2FLiZA4uwIoP6g+axZvpafhjQP+%2FbjV1DzwPa0GoVeMZ8xfQd%2F%2FvtYvow00yhj%2f7JKcEfRI3BVc8W2MY%2`,
    `fgxSCimgqUcDT6RDzL2N3hJWZOaaOqoX%2f0O8B9fu0lUH9DXA2COgmOVQHNt1h9LXO2PL1Ua%2frQf6HHdPzq6jVxkY`,
    `4yiM7XkrlGWm2OTWzy6Ekizw3yJocWJSv+enwSuSxdGZuCGU3SEbtZcCKiNMsSYfi3AGz50LatHAqxD2Uc3Z1BgzN8Ar`,
    `Eu7NilyRSXhQMcM4fjXdjkCUXieAucrhu+xopiSwfxLA5itW%2fNjerkO6RLxJXjpHOsJqxPnG6lgF8VGF5Kb55Tn5a+`,
    `EV7tFpZjHyubsfcYHcMBR7a0Uk%2f7PcVeXuHKEYjt0X2kjG7lqU3LlfzGiiFBGosvm%2f5CtAQGbjVPzb3tLLd3N86K`,
    `UlO4uTYnpaBcMRGITcYAMIZb+Ti8l2Pdm0je5ZsvGn7L0mzx2gpPP5FJ2gcZ6ZojPbC4W8mWAEmuHzhOlOqMqMS+WIfX`,
    `NWebwbdYcLG2Yjj2l7umWdr+bpfaOBPdSiWa0IHlGiLI7UJJ8XdI2bK14rPYfZUSaw3MDOAEvOddraRrPkanUpZWwVIp`,
    `bGt3IfQP0wV7XIsf6SRm8aHhl5V+3zNWLJhb7H6y`,
  ].join("")

  broken = [
    `FWnSv1ekQFoFzzTVp9G4fNrA1/BQ\u002BlE4bzf25ScfnNK9TjijDi\u002Bo1kAhgIbs/gC0W8KWFqNmaYcFjMdF3H`,
    `WeSipuj71hqOJUhPUGgbAw\u002BjJhnRD/OhIMusGMBw9J8oFvt4EE7B09wl5ovzPvnTxdPCGn/vZdSb0CqZmth3Z9H`,
    `M76u8sA/k9FhcX6Aq6nUhPPOnpD8D80T8Udjej\u002BsYvV29USc5ExbdBoRKTAIZn5i\u002BCRghWPU2GWl4qZWOw`,
    `HmyI/SKBP/8KPopkuq2TsG0afbbgFRiPUD5usoU8b9xQcWxJh6oX8IvWmCwH\u002BN7\u002BNITN1LVZBf7r3RwoJ\`,
    `u002BcAuATOf9loaQOf\u002Bf3CfbpippdUIJpdWy52vXzVbaQRw7p8oU5iyjbddqhG8GhPXmnrX\u002`,
  ].join("")

  _ = check_report("1\t{mixed}\n2\t{broken}", ["base64 3 0 1,681 1,200", "of which escapes 81"])
}

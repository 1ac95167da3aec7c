// These tests run the real main on a simulated machine.
import file_details
import server/scenarios {
  CommandResult, check_all_or_nothing, check_concurrent, main_host, read_file, read_file_bytes,
  run_command, write_file,
}
import sim

const dump = "1\tann@example.com\tpaid\n2\tbob@example.com\tpaid\n"

fn with_tool(scene: fn()) {
  files = [("dump", dump), ("other", "another dump"), ("kept", "last night's")]
  scenarios.run(main, autostart: false, files: files.map(x => (x.0, x.1.bytes)), scene)
}

fn saved_archive() -> List<u8> {
  expect run_command("pack dump -o archive").exit_code == 0
  read_file_bytes("archive") else panic("no archive was saved")
}

test "a dump comes back, through files or streams" with scenarios {
  with_tool(() => {
    archive = saved_archive()
    expect run_command("restore archive -o back") == CommandResult {}
    expect read_file("back") == dump
    expect run_command("restore", input: archive) == CommandResult { stdout: dump }
    expect run_command("restore - -o -", input: archive) == CommandResult { stdout: dump }
    expect run_command("pack -o piped", input: dump).exit_code == 0
    expect read_file_bytes("piped") == archive
  })
}

test "a damaged archive exits with 1, and leaves the output as it was" with scenarios {
  with_tool(() => {
    archive = saved_archive()
    write_file("short", archive[..archive.size - 1])
    expect run_command("restore short -o kept")
      == CommandResult { exit_code: 1, stderr: "unwrap: the archive is cut short\n" }
    expect run_command("restore dump -o kept")
      == CommandResult { exit_code: 1, stderr: "unwrap: this isn't an unwrap archive\n" }
    expect run_command("restore -o kept", input: archive + [0]).exit_code == 1
    expect read_file("kept") == "last night's"
  })
}

test "a missing file or a wrong command line exits with 2" with scenarios {
  with_tool(() => {
    expect run_command("pack x")
      == CommandResult { exit_code: 2, stderr: "unwrap: \"x\": no such file or folder\n" }
    expect run_command("squeeze dump").exit_code == 2
    expect run_command("--help").stdout.contains("usage")
  })
}

test "the output can't replace the input" with scenarios {
  with_tool(() => {
    result = run_command("pack dump -o ./dump")
    expect result.exit_code == 2 and result.stderr.contains("the output would replace the input")
    expect read_file("dump") == dump
  })
}

test "whatever fails, packing leaves the old file or the whole archive" with scenarios {
  with_tool(() => check_all_or_nothing("pack dump -o kept"))
}

test "whatever fails, restoring leaves the old file or the whole dump" with scenarios {
  with_tool(() => {
    _ = saved_archive()
    check_all_or_nothing("restore archive -o kept")
  })
}

test "two runs that write one archive act as if one ran after the other" with scenarios {
  with_tool(() => check_concurrent("pack dump -o kept", "pack other -o kept"))
}

test "whenever a dump is written again, a saved archive has all of one version" with scenarios {
  // Each takes more than one read.
  (first, second) = ("1\n".repeat(4000), "2\n".repeat(each(3000, 4000, 5000)))
  operation = each(1..=30)
  with_tool(() => {
    write_file("dump", first)
    (packed, rewritten) = sim.pause_at_file_operation(
      operation,
      1m,
      () => run_command("pack dump -o kept"),
      _ => write_file("dump", second),
    )

    // The last pause comes too late, so no operation was left out.
    if operation == 30 { expect rewritten is none }
    if rewritten is none or packed.exit_code == 0 {
      expect [first, second].has(run_command("restore kept").stdout)
    } else {
      expect packed.exit_code == 2 and read_file("kept") == "last night's"
    }
  })
}

fn set_umask(umask: Int) {
  main_host().edit_disk(disk => { disk.default_umask = umask })
}

fn mode_of(path: Path) -> Int? { file_details.metadata(path, follow: true)?.mode }

test "the archive of a private dump is private, and so is the dump from it" with scenarios {
  users = "COPY users (id, email, password_hash) FROM stdin;\n"
    + "1\tann@example.com\t9e107d9d372bb6826bd81d3542a419d6\n\\.\n"
  umask = each(0o022, 0o000)
  with_tool(() => {
    set_umask(umask)
    write_file("dump.sql", users)
    file_details.chmod("dump.sql", 0o600)
    expect run_command("pack -q dump.sql -o dump.unw") == CommandResult {}
    expect run_command("restore dump.unw -o back.sql") == CommandResult {}
    expect run_command("pack -q -o piped.unw", input: users) == CommandResult {}
    expect run_command("restore piped.unw") == CommandResult { stdout: users }
    expect read_file("back.sql") == users
    for name in ["dump.unw", "back.sql", "piped.unw"] { expect mode_of("./{name}") == 0o600 }
  })
}

// A hidden file counts too.
fn modes_of_new_files(old_names: [Text]) -> List<Int> {
  io.list_names(".").filter(name => not old_names.has(name)).filter_map(name => mode_of("./{name}"))
}

test "whenever a run is killed, all that it has made is private" with scenarios {
  command = "{each("pack dump", "restore archive")} -o {each("new", "link")}"
  operation = each(1..=40)
  with_tool(() => {
    _ = saved_archive()
    file_details.make_symlink("new", "link")
    set_umask(0o000)
    old_names = io.list_names(".")
    (_, killed) = sim.pause_at_file_operation(
      operation,
      1m,
      () => run_command(command),
      caller => sim.kill(caller),
    )

    // The last kill comes too late, so no operation was left out.
    if operation == 40 { expect killed is none }
    expect modes_of_new_files(old_names).all(mode => mode == 0o600)

    // The next run leaves only its output.
    expect run_command(command).exit_code == 0
    expect modes_of_new_files(old_names) == [0o600]
  })
}

test "the report, worked by hand" with scenarios {
  // The last field is the base64 of 32 hex digits.
  row = [
    "123e4567-e89b-12d3-a456-426614174000",
    "01ARZ3NDEKTSV4RRFFQ69G5FAV",
    "da39a3ee5e6b4b0d3255bfef95601890afd80709",
    "q83vEjRWeJCb7Tk2LxPw0A-_Zm9vYmFy",
    "OWUxMDdkOWQzNzJiYjY4MjZiZDgxZDM1NDJhNDE5ZDY=",
  ].join("\t")

  expected = """
    wrapping   stretches  nested  as text  as bytes  wasted  of dump
    hex                2       1       72        36      36    19.8%
    base64             1       0       44        32      12     6.6%
    base64url          1       0       32        24       8     4.4%
    UUID               1       0       36        16      20    11.0%
    ULID               1       0       26        16      10     5.5%

    dump                  182  100.0%
    - wasted by wrapping   86   47.3%
    + descriptions         24   13.2%
    = unwrapped           120   65.9%
    archive               176   96.7%

    """

  with_tool(() => {
    expect run_command("pack -o archive", input: row) == CommandResult { stderr: expected }
    expect read_file_bytes("archive")?.size == 176
    expect run_command("restore archive") == CommandResult { stdout: row }
    expect run_command("pack -q -o archive", input: row) == CommandResult {}
  })
}

test "the report's line for escapes, worked by hand" with scenarios {
  // Only the %2B, %2F and %3D in the value count.
  row = "a%2Fb=q83vEjRWeJCrze8S%0D%0ANFZ4kA%2B%2FZm9vYmFyZm8%3D&c=d\n"
  with_tool(() => {
    report = run_command("pack -o archive", input: row.repeat(2)).stderr
    expect report.lines()[7..12] == [
      "dump                  118  100.0%",
      "- wasted by wrapping   44   37.3%",
      "of which escapes       12   10.2%",
      "+ descriptions         35   29.7%",
      "= unwrapped           109   92.4%",
    ]
  })
}

test "an empty dump has a report with no percentages, and comes back" with scenarios {
  with_tool(() => {
    result = run_command("pack -o archive")
    expect result.exit_code == 0 and result.stderr.ends_with("archive               23  -\n")
    expect run_command("restore archive") == CommandResult {}
  })
}

// Packs and restores the input, and checks the report's row for base64.
fn check_base64_row(input: Str, stretches: Int, as_text: Int) {
  with_tool(() => {
    packed = run_command("pack -o archive", input: input)
    expect packed.exit_code == 0 and packed.stdout == ""
    expect packed.stderr.lines()[2].words().list()[..4].join(" ")
      == "base64 {stretches} 0 {as_text.with_commas()}"
    expect run_command("restore archive") == CommandResult { stdout: input }
  })
}

test "a key that's indented by 32 spaces is reported as one stretch" with scenarios {
  lines = [
    "M2UJOuVP016n91j2bDYYYNE4VyCmF3Ax2uFutLAQNQuhs84V0iQII9RKWD8QAK/P",
    "XOPG/7PVoIFIFZs1KfKUZmx9UaRxVMEHSsqJdelhxny0fAB0qF32Y4Ivt36tULiS",
    "QAo2MTgGuOXBCp3UkEgWZ9TF7RbQei98FGrzO6hqT8JwJh4FIld/s0LfSkS6XyqF",
    "r6hcaMQ7bXmAr+3meapB6TEWC2FLQ9u5T3gdHerjt6lWqiNCk/PfGI2n2f0ajHHQ",
    "cJQmENMX6WLBU8Oeozlc1AWEkGBDH5QbowQtqeyk3A5X6aNWZ+UCPAYT+bDEsQcW",
    "HnBhf06yROepI1SmDLxNhGmCwOYGATo1PJTflAHT8s6OJ2MkMsZRmwbIehBu0SqK",
    "Sm0w8oVLlwn/RBl9q3Wqs3xqoDES8vAl/fUv8mtxPdz21jaUxKnNdFrom7qBCJmV",
    "4pKG4Ul+9HHykSBJH4esjjZ6UFuc3+PaPp/J4I8yFm0ZxY0iKVWGKFbbqMNqk++Z",
    "92T9GIiRJIgeuK+wFFJUUF3Nv7PqWWZbsC4z8/wN16S7J+/XYDKgfgNV7YA1h72f",
    "2hGZMmfyDE+Y4HAmb7cRW/I0WoepdMtIv6aBgoDVNKikokgSGRbhzoV3OecxIlLb",
    "fxjmgYifvungDYizMeuAiwr5TjiJph1Y1FRvPs1obOhd8AwDyG6zS0wB3ldPPkQ4",
    "+cZPRGeFnQh/EGRs0so4QdE5fmDR3mBMI7+V1ajSlLR9OjfkEz67ar4/3SwKCU6o",
    "3I1xZX9cwx1m4YoqZzG77i2axamhziPaDXqP+Unojwa7tKkz5WAb+VewN8QdByIp",
    "v7vPTBbW0R3kOmIDEQviy2gLqcOMWWVhhT+BV+0XHtYWaY8rGTqykb71g29Yxbbn",
    "APRRO1QFmCO/YPxoayBikKaNMHKxTjtoN4f/at8FhBT+gaiWkenpEXcl60kSF4O3",
    "+z1ZGOVktggtVNMVAVHIqSAeRRsV26fD5p5chTUW/IZ8szNcTgZWJ1Fqxc5f+Lvv",
  ]

  key = lines.map(line => "{" ".repeat(32)}{line}\n").join("")
  check_base64_row("key: |\n{key}", stretches: 1, as_text: 1519)
}

test "wrapped values before a tab, a comma and a tag are reported whole" with scenarios {
  in_tsv = [
    "NqdCgcw//XxaHEu1wUIGJkX45foQy7ya1g4fENrbjjCsUlYEQiGh6T6l8CNPMD5XbLfmYuBFgKhq",
    "G9ySqmbpHvqGZr6xMqZMWED4WVasT1OewQf3JRG1XRuwwADrMVal3gXv1Wy/v38z7sc1Bs6HDz++",
    "C+CExASe5qV6CHEQBuIB6RT3zXVw3gqXZsKMbfrONMeO/d8aAtG/ZXuUB2gGLBkshC2K3mdW/VFJ",
    "+A0ZWG50tQdxdan2Hp+9VhXDT1EzUZz7moD2VjnMBkl/D322z+DUInnHO0vKtZaOJ8T3jmHM1Twf",
    "jgfEG4klq5TL65C4XXDjc2fB3aU8Jl8gGBUnuOr/gXADIrWDmvS7uStMJhcpUCq3CPWz7W/+pniQ",
  ].join(`\n`)

  in_csv = [
    "0/3MZB2dA9G76V1cyeqQdPKnuzkQgAkNZ8+PMhV3hgy2kDtyiWmEHEDisRupORI2TdeiuZ2RLQFz",
    "iFS12PfDmV13jJwC7RPoRUHKBdv/u6fPiDVdO7VK1IgVs24NFiOH0tjkF94QifpKy8D3S0m8v6YL",
    "ccFU26aZ1UCpgC3Gu9FuEoa0REOokQmGXzNbNmSAQza8OqPM+FK885aGHRlVYmSTc77TOxGFi5mz",
    "pSiNODKZH7YBX3ogSpGh+JzYSeZLpnmq6HamchSqQEi+/QUvUszhde1g9THoj7hS+6dJI2fyUEI5",
    "RxThobgj4ktnEWIU2mEejMI/Y2vbyg/6gaiFvuVph14FIInOcBkB8cDDor02ObnZ98whUjSLKoRN",
  ].join(`\n`)

  in_xml = [
    "klkHoPIbzdQdXgH1ZcBbWwubhMjrfzDlo1G7S+MOwaaD4oDYqPv6GzEWHDKI0zZ8/n+2Xn6w62BT",
    "u2X1Zo7AlbGf2NgJAS3rQqbeTxw+izR15l1KYUWjZWLC75xBWStifRq31zJmQesm1zCvF2MOhvzn",
    "oO+7Wc2wRl1guo7GFFto9CfS3Y8Praoo3Zo4QsuVsQi4XHnIT6zsvHBthSslMjTbbH1e0ZvS6TNo",
    "h3C134Hjz5PWPZr8FDYS00SGrtcpoJCREfHGjH/KVq6746zM3XWdWEUrpR79K8dzawM5sscNf/Yd",
    "jsfinyQwT9RwsjDTECwhRsN+mvwVVKlK1korRmKl4c1pNkjTLqUVgT1dw0RsCv9GqgXK/h4FbuOh",
  ].join("\r\n")

  rows = "1\t{in_tsv}\tpng\n2,{in_csv},png\n<data>{in_xml}</data>\n"
  check_base64_row(rows, stretches: 3, as_text: 1164)
}

test "tokens with no capitals are reported as base64 if they end in ==" with scenarios {
  rows = """
    1\tk3v9x2m7q1z8w4n6r5t0yw==\tok
    2\tp8s2j6h4u9y1g7l3x5m0zg==\tok
    3\tz1y2x3w4v5u6t7s8r9q0pw==\tok
    4\tm5n4o3p2q1r0s9t8u7v6wg==\tok
    5\th7i8j9k0l1m2n3o4p5q6rw==\tok

    """

  check_base64_row(rows, stretches: 5, as_text: 120)
}

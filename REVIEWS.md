# Reviews
Bugs 1 to 4 have since been fixed, along with partly read input and the size of a refusal.

## 2027-01-08, of commit 6885eea
I found two small bugs, and neither loses data. `--expect` kept its rule in every case.

### Bugs
**1. An archive that I make private during a run is readable by everyone after it.**

    seq 9 | unwrap pack -q -o n.unw; chmod 644 n.unw
    (sleep 2; echo secret) | unwrap pack -q -o n.unw &
    sleep 1; chmod 600 n.unw; wait; stat -c %a n.unw

- Right answer: 600. README.md says that a file that's replaced keeps its own mode, so you only
  change it once, and that an archive stays readable "until you `chmod 600` it".
- What it did: 644, with exit code 0 and no warning. Later runs keep that mode. This can happen for
  as long as the dump takes to arrive.

**2. A block's end shifts a value's groups if its lines aren't a whole number of groups wide.**

    python3 -c 'import random; print(random.Random(1).randbytes(9000000).hex(), end="")' > value
    base64 -w 75 value | unwrap pack -o a.unw

- Right answer: about 9,000,277 bytes, with all 18,000,000 inner hex digits found, as with `-w 76`.
  README.md said that a block's end keeps a value's groups whole, and NOTES.md only lets it shift
  them "inside an inner layer". Here it's the outer layer, with no escapes. The same lines are
  unwrapped fully if they fit in one block.
- What it did: 15,039,107 bytes, with only 5,921,043 hex digits found. With `-w 78` it's 12,075,894
  bytes. Both restore exactly.
- Copies are missed too. A 1 MB picture in lines of 75 that starts 100 bytes before a block's end,
  and is followed by its hex, packs to 2,000,142 bytes, against 1,000,206 with lines of 76. LDIF
  dumps have such lines. Hex in lines of an odd width has the same fault.

### For the owner to decide
- **README.md's sign-off can accept a dump that stopped early.** `pg_dumpall` signs off each
  database with `database dump complete`. A handmade dump of that shape, which stops just after the
  next database's heading, replaced the archive and exited with 0. So did one that stops just after
  a row that quotes those words. Both follow the ticket's rule. README.md could advise
  `--expect 'database cluster dump complete'` for `pg_dumpall`.
- **A file that's rewritten with its size and time kept isn't noticed.** I overwrote a 50 MB dump
  during `pack`, and put its time back. It exited with 0, and the archive was neither version.
- **A refusal prints up to 8 MB of the dump's own data,** even with `--quiet`. Under cron, that puts
  customers' rows in mail or logs, though the archive is kept private.
- **A flat area in a picture can pass for a hash.** Of 1,165 real pictures and fonts in lines of 76,
  one JPEG was split at a line that ends in `5` and 23 `F`s. The report had two hex stretches that
  aren't there. Packed beside its hex, it took 7,966 bytes, against 7,475 without line breaks.
- **Long base64 with no small letters can stay as text,** where NOTES.md speaks only of "a few short
  tokens". Of 1,000 arrays of 75 little-endian 32-bit zeros and ones, 42% of the digits were found.

### What I tried
- `--expect` against a model, on about 4,000 inputs: the tenth and eleventh lines, every byte and
  character that TEXT can hold, TEXT that looks like an option, and a sign-off across the end of a
  block or a batch. I compared exit codes, messages, archives and reports.
- Closed, slow and non-blocking streams, named pipes, a reset socket, links, descriptors, a full
  disk, five signals, two runs on one output, an input that's cut short or replaced while it's read,
  and the program piped into itself.
- Every cut and every flipped bit of a small archive. None restored to a wrong dump.
- 27,000 values, each plain and escaped, and about 40 shapes of row, such as COPY, PEM, JWTs and data
  URLs. All came back exactly.
- 16,000 repeating patterns, to look for slow scanning. None was slow, and none crashed.
- A 4.4 GB dump through `pack --expect` and `restore`. It came back exactly, and they took 160 MB and
  108 MB of memory.

## 2027-01-08, a second review, of commit 538e356
I looked where the first review didn't, and found two more bugs. Both need a redirected standard
stream, and in both `pack` exits with 0 over a bad archive. The two bugs above are still open.

### Bugs
**3. A dump that's cut short while it's read replaces my archive, if standard input is read-write.**

    seq 6000000 > dump
    { unwrap pack -q <> dump; echo $? >&2; } | (sleep 1; : > dump; cat) > a.unw
    unwrap restore a.unw -o back; wc -c back

- Right answer: exit code 2, and an archive that doesn't restore, as with `< dump`. README.md gives
  that code for a file "that changes while it's read". NOTES.md excepts only a pipe, and standard
  input that's already partly read. This is neither.
- What it did: both commands exited with 0, and `back` has 32,002,048 of the 46,888,896 bytes. A dump
  that's rewritten or added to isn't noticed either.
- With `-o`, the first 94 MB of `seq 60000000` replaced the good archive. `--expect` did refuse that.
- Few people type `<>`, but Python's `open(name, "r+b")` gives the same kind of standard input.

**4. Under `nohup`, `pack` writes its report into the archive, and `restore` refuses it.** At a
terminal:

    seq 9 > dump
    nohup unwrap pack dump > a.unw
    unwrap restore a.unw -o back

- Right answer: an archive that restores, or else a failure from `pack`. Rule 1 of NOTES.md is that I
  get my dump back, and `nohup` is a usual way to run a long job. `gzip -c` and `xz -c` work under it.
- What it did: `pack` exited with 0. `restore` said "there's more data after the end of the archive",
  exited with 1, and made no `back`. `nohup` sends standard error to standard output, and
  `> a.unw 2>&1` does the same harm. With `--quiet` the archive is good.
- No data is lost: `restore` to standard output prints the whole dump before it fails. But nothing
  tells me that it's whole.

### For the owner to decide
- **Partly read standard input has bug 3's harm too,** as NOTES.md allows. With
  `{ read header; unwrap pack; } < dump`, a dump that was cut short gave exit code 0.
- **An archive that's cut short gives back less than it holds.** With only its last byte gone, the
  archive of a 20 MB dump restored nothing to standard output, though all its data was intact.
- **A dump that's emptied during `pack` is called "busy".** The exit code is rightly 2, but other
  changes get "it has changed since it was read". "Busy" invites a retry, on a dump that's now empty.
- **A column of unpadded base64 values is taken for one value.** 5,000 lines, drawn from 200 values
  of 1,000 bytes, were reported as one stretch and took 427,761 bytes. With a comma after each they
  took 228,181. NOTES.md doesn't list this among the ways in which copies are missed.
- **Long base64 with few capitals can stay as text,** and not just "a few short tokens". Of 1,000
  values like quiet µ-law sound, each of 1,024 digits, none was found. Of real Dhivehi text, 6% of
  the digits were.
- **Repeats that are far apart are missed even within a block.** A raw 2 MB blob, twice, took
  4,000,040 bytes, against 2,000,083 in base64. 100,000 UUIDs took 1,600,091 bytes, and listing them
  again in another order, as foreign keys do, made it 3,154,463.

### What I tried
- All 3,905 nestings of five wrappings, from one to five deep, around a UUID and a ULID. Each came
  back exactly, stopped at four layers, and had the counts and sizes that I'd worked out for it.
- The version 1 program, built from commit f3e27c9. About 390 of its archives restored, and it
  refused a new one by its version.
- Base64 of real text in over 100 languages, and of floats. Only Dhivehi was missed.
- Real source code, paths and checksum lists, against the same bytes made unrecognizable. Wrong
  guesses cost under 1%. Unwrapping very repetitive UUIDs and sessions cost 16% and 18%, which
  NOTES.md allows.
- Whole blocks dropped, doubled, swapped and zeroed. Each archive was refused, after at most a
  correct start.
- A block's end at each byte of ten kinds of line break, in hex and base64. The copy was always found.
- Failed reads, writes, syncs, renames and thread starts, by `strace`, and limits on memory and file
  size. Each left the old archive or the whole new one. Running out of memory exits with 102, which
  README.md doesn't list.
- Other spellings of `-o`, a missing value for it, and names that are 255 bytes long, aren't UTF-8 or
  look like options. Input from a terminal and from /proc. A replaced file kept its owner, group and
  attributes.
- A 5 GB dump of ten shapes in random lengths, to see whether memory creeps up. It came back exactly,
  in about 170 MB to pack and 130 MB to restore.

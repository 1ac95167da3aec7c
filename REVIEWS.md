# Reviews

## 2027-01-08, of commit 6885eea
I found two small bugs, and neither loses data. `--expect` kept its rule in every case.

### Bugs
**1. An archive that I make private during a run is readable by everyone after it.**

    seq 9 | unwrap pack -q -o n.unw; chmod 644 n.unw
    (sleep 2; echo secret) | unwrap pack -q -o n.unw &
    sleep 1; chmod 600 n.unw; wait; stat -c %a n.unw

- Right answer: 600. README.md says that a file that's replaced keeps its own mode, so you only
  change it once, and that an archive stays readable "until you `chmod 600` it".
- What it did: 644, with exit code 0 and no warning. Later runs keep that mode. This can happen for
  as long as the dump takes to arrive.

**2. A block's end shifts a value's groups if its lines aren't a whole number of groups wide.**

    python3 -c 'import random; print(random.Random(1).randbytes(9000000).hex(), end="")' > value
    base64 -w 75 value | unwrap pack -o a.unw

- Right answer: about 9,000,277 bytes, with all 18,000,000 inner hex digits found, as with `-w 76`.
  README.md said that a block's end keeps a value's groups whole, and NOTES.md only lets it shift
  them "inside an inner layer". Here it's the outer layer, with no escapes. The same lines are
  unwrapped fully if they fit in one block.
- What it did: 15,039,107 bytes, with only 5,921,043 hex digits found. With `-w 78` it's 12,075,894
  bytes. Both restore exactly.
- Copies are missed too. A 1 MB picture in lines of 75 that starts 100 bytes before a block's end,
  and is followed by its hex, packs to 2,000,142 bytes, against 1,000,206 with lines of 76. LDIF
  dumps have such lines. Hex in lines of an odd width has the same fault.

### For the owner to decide
- **README.md's sign-off can accept a dump that stopped early.** `pg_dumpall` signs off each
  database with `database dump complete`. A handmade dump of that shape, which stops just after the
  next database's heading, replaced the archive and exited with 0. So did one that stops just after
  a row that quotes those words. Both follow the ticket's rule. README.md could advise
  `--expect 'database cluster dump complete'` for `pg_dumpall`.
- **A file that's rewritten with its size and time kept isn't noticed.** I overwrote a 50 MB dump
  during `pack`, and put its time back. It exited with 0, and the archive was neither version.
- **A refusal prints up to 8 MB of the dump's own data,** even with `--quiet`. Under cron, that puts
  customers' rows in mail or logs, though the archive is kept private.
- **A flat area in a picture can pass for a hash.** Of 1,165 real pictures and fonts in lines of 76,
  one JPEG was split at a line that ends in `5` and 23 `F`s. The report had two hex stretches that
  aren't there. Packed beside its hex, it took 7,966 bytes, against 7,475 without line breaks.
- **Long base64 with no small letters can stay as text,** where NOTES.md speaks only of "a few short
  tokens". Of 1,000 arrays of 75 little-endian 32-bit zeros and ones, 42% of the digits were found.

### What I tried
- `--expect` against a model, on about 4,000 inputs: the tenth and eleventh lines, every byte and
  character that TEXT can hold, TEXT that looks like an option, and a sign-off across the end of a
  block or a batch. I compared exit codes, messages, archives and reports.
- Closed, slow and non-blocking streams, named pipes, a reset socket, links, descriptors, a full
  disk, five signals, two runs on one output, an input that's cut short or replaced while it's read,
  and the program piped into itself.
- Every cut and every flipped bit of a small archive. None restored to a wrong dump.
- 27,000 values, each plain and escaped, and about 40 shapes of row, such as COPY, PEM, JWTs and data
  URLs. All came back exactly.
- 16,000 repeating patterns, to look for slow scanning. None was slow, and none crashed.
- A 4.4 GB dump through `pack --expect` and `restore`. It came back exactly, and they took 160 MB and
  108 MB of memory.

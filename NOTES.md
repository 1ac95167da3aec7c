# Notes

## Rules that must always hold
1. I get my dump back byte for byte, whatever is in it, odd padding and uneven lines included, and
   with every escape spelled as it was.
2. A stretch is converted only if encoding it again reproduces it exactly.
3. A stretch is converted only if that saves space, with its description counted. So my archive is
   never larger than my dump, apart from a few bytes of headers.
4. Unwrapping stops at a fixed depth, whatever the dump or the archive holds.
5. Memory stays bounded, however large my dump is and whatever an archive says of itself.
6. A damaged archive is refused, and a run that fails never costs me a file that I had.
7. The report adds up: what it calls wasted is what unwrapping really removed, and "of which
   escapes" is the part of that which escapes took.
8. No other user can read a new file that the program makes for me, at any moment.
9. Escaping a value, with one spelling for each character, never hides it. If converting it saves
   space, it unwraps to the same bytes as the plain value.
10. Old archives still restore. An older program refuses an archive that it can't read by its
    version, and never as damaged.
11. With `--expect TEXT`, a dump that doesn't have TEXT in one of its last ten lines never replaces
    my archive, and never gives one that restores. The refusal never shows more than 200 bytes of
    my dump.
12. A dump that does have TEXT there gets the same archive and report with the option as without it.
13. A dump file whose size or time changes while it's read never gives an archive that restores,
    however it was opened.
14. The report never ends up in my archive.

## Other rules that a user would notice

### What counts as a stretch
- A stretch needs at least 16 digits on its first line, or 32 if they're all decimal. If its lines
  are regular, and their width isn't a multiple of four, it also takes in the lines of that width
  just before it, even if they wouldn't start a stretch themselves.
- Base64 is told from a long name by its share of capitals, or by ending in `==`. If it has only the
  `==` to go by, and over 256 digits, just its end is unwrapped. A hash or an identifier inside it
  is found first.
- Digits that start with mostly capital As are taken for base64's zeros, unless `0x`, `\x`, `X'` or
  `x'` marks them as hex.
- A ULID has to be in one case, and stand alone or between any of `/ - _`.

### Lines
- A line break may be LF or CR LF: plain, escaped once or twice with backslashes, or as `%0A` or
  `%0D%0A` in either case. It may have up to 32 spaces of indentation.
- A stretch ends where the kind of break changes. Base64 also stops before a line that ends in a
  hash or an identifier.
- A value's last line belongs to it if a line's end, a backslash, padding, a quote, `<` or nothing
  follows. So it does before a tab or a comma, but only if the value's line breaks are escaped, and
  before `&` or `%`, but only if they're escaped with `%`.

### Escapes
- In all of the rules above, an escape counts as the one character that it stands for, and a value
  may begin with one. Escapes add two bytes to a description, though, so a very short token with one
  `\/` may stay as text.
- A stretch ends before a broken or unlisted escape, and before a `+`, `/` or `=` that it has
  already spelled another way. Scanning starts afresh there.
- Backslashes pair off from the left, so a JSON escape has two after an even number of them, and
  one after an odd number.
- Nothing starts inside a listed escape or a `%0A`. Base64 doesn't start inside any other `%XX` or
  `\uXXXX` either, where each X is a hex digit. Scanning starts afresh after it, so a ULID there
  stands alone. Hex and identifiers may start inside such a `%XX`, so `LIKE '%9e107d…'` keeps its
  hash whole.

### Groups of digits, and block ends
- A value that's picked up in the middle of a group of digits still shrinks, but its inner layers
  and its copies are missed. That can follow a first line of under 16 digits, two such lines in a
  row, or a prefix such as `photo_` on base64.
- A value keeps its groups across a block's end if it's unbroken, or in regular lines of 16 or more
  digits, even if it's escaped or its first line is shorter. If its lines are all uneven, the block
  ends at a line's start.
- A block's end may still shift an inner layer's groups, as when that layer is escaped, and it or
  one around it is broken into lines.

### The archive's size, and the report
- Saving space is judged before the repeat matcher runs, so repetitive text that passes for base64
  can pack larger than if it were left alone. A block that packing wouldn't shrink is stored as
  it is.
- Hashes, object ids and tokens are reported as hex or base64, and a ULID with only hex digits as
  hex. Base64 with none of `+ / - _` is reported as base64, and not as base64url.
- Padding, a UUID's dashes and the line breaks inside a stretch count as waste.

### Files and failures
- A file on standard input is read from where it stands. A pipe isn't watched for changes.
- `-o` replaces an existing file without asking. An output that's the input is refused, even if it's
  reached by a link or a redirection. After `> dump`, though, the shell has already emptied it.
- Only a file that `-o` replaces has its mode compared, and not a pipe, a device, `/dev/stdout` or
  `/dev/fd/3`. A file that's made or removed during the run doesn't stop it.
- An input that can't be read or that changes, or an output whose mode changes, exits with 2 even if
  the dump is also incomplete or the archive is damaged.
- A run that's killed leaves a hidden temporary file beside the `-o` file. The next run that writes
  that file removes it.
- Restoring a damaged archive to standard output may print a correct start of the dump before it
  fails. Two archives joined end to end are refused.

### `--expect`
- It takes the next argument as TEXT even if that starts with a dash, as `-- Dump completed` does.
  TEXT needn't be UTF-8. If the option is given twice, the last one counts.
- An incomplete dump's last line is shown without its LF, and may be empty. Tabs and printable UTF-8
  are shown as they are, and any other byte, such as a CR or part of a cut character, as `\xhh`.

// The reasons for which an archive is refused.

pub table Damage  | message: LogLine {
  not_an_archive  | "this isn't an unwrap archive"
  unknown_version | "the archive is of a version that this program doesn't know"
  truncated       | "the archive is cut short"
  malformed       | "the archive is damaged: a block can't be decoded"
  wrong_checksum  | "the archive is damaged: a checksum doesn't match"
  trailing_bytes  | "there's more data after the end of the archive"
}

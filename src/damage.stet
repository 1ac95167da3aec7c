// The reasons for which an archive is refused.

pub table Damage | message: LogLine {
  malformed      | "the archive is damaged: a block can't be decoded"
}

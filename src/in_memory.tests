// Packs and restores without files, in blocks of any size.
import ./archive
import ./block { BlockSize }
import ./ending { SignOff }
import ./report { Report }

fn fill_from(source: [u8], edit at: Int, edit buffer: List<u8>, size: Size) {
  piece = source[at..].first_items(size - buffer.size)
  buffer.extend(piece)
  at += piece.size
}

pub fn pack_into(
  dump: [u8],
  block_size: BlockSize,
  edit out: List<u8>,
  sign_off: SignOff? = none,
) -> Report {
  var at = 0
  archive.pack(
    (edit buffer, size) => fill_from(dump, edit at, edit buffer, size),
    bytes => out.extend(bytes),
    block_size,
    sign_off,
  )
}

pub fn packed(dump: [u8], block_size: BlockSize) -> List<u8> {
  var out = List<u8>()
  _ = pack_into(dump, block_size, edit out)
  out
}

pub fn restore_into(stored: [u8], edit out: List<u8>) {
  var at = 0
  archive.restore(
    (edit buffer, size) => fill_from(stored, edit at, edit buffer, size),
    bytes => out.extend(bytes),
  )
}

pub fn restored(stored: [u8]) -> List<u8> {
  var out = List<u8>()
  restore_into(stored, edit out)
  out
}

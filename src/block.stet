// Packs one block of a dump, with no reference to any other.
//
// A packed block is the matcher's output. If that would be no smaller than the block, it's the
// block itself, and is known by having the same size.
import ./damage { Damage }
import ./matcher

pub const max_size = 8_000_000

pub type BlockSize = Int where 0 <= it <= max_size

pub data Packed { body: List<u8> }

pub fn pack(input: [u8]) -> Packed {
  require input.size <= max_size

  claim restores_to(result.body, input)
  claim result.body.size <= input.size

  var body = List<u8>()
  matcher.compress(input, :skimming, edit body)
  if body.size >= input.size { body = copy input }

  // It's better for tonight's backup to fail than for next year's restore to.
  if not restores_to(body, input) { panic("a packed block doesn't restore to its input") }
  Packed { body }
}

fn restores_to(body: [u8], input: [u8]) -> Bool {
  require input.size <= max_size

  restored = restore(body, input.size) catch _ { return false }
  restored == input
}

pub fn restore(body: [u8], size: BlockSize) -> List<u8> fails Damage {
  claim if succeeds { result.size == size }

  if body.size == size { return copy body }
  matcher.expand(body, size)
}

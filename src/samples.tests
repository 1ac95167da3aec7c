// Inputs that several modules' tests share.
import random

pub fn noise(size: Size, seed: Int = 1) -> List<u8> {
  var rng = random.new(seed)
  rng.bytes(size)
}

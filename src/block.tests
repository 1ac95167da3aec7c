import ./samples { noise }

test "restoring undoes packing" (input: List<u8>, copies: u8) {
  dump = input.repeat(copies % 4)
  expect restore(pack(dump).body, dump.size) == dump
}

test "noise is stored as it is" { expect pack(noise(500)).body == noise(500) }

test "the check after packing refuses a body that's damaged or another block's" {
  dump = "all work and no play ".repeat(9)
  body = pack(dump).body
  expect restores_to(body, dump)
  expect not restores_to(body[1..], dump)
  expect not restores_to(body, dump.replace("play", "rest"))
}

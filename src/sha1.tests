fn hex_of(message: Str) -> Text { digest(message).map(word => word.hex(8)).join("") }

test "the standard's examples have their published hashes" {
  expect hex_of("abc") == "a9993e364706816aba3e25717850c26c9cd0d89d"
  expect hex_of("abcdbcdecdefdefgefghfghighijhijkijkljklmklmnlmnomnopnopq")
    == "84983e441c3bd26ebaae4aa1f95129e5e54670f1"
  expect hex_of("a".repeat(1_000_000)) == "34aa973cd4c4daa4f61eeb2bdbad27316534016f"
}

fn hex_of_zeros(size: Size) -> Text { hex_of("0".repeat(size)) }

// These sizes are at the edges of the padding. The hashes are from Python's hashlib.
test hex_of_zeros {
  0   => "da39a3ee5e6b4b0d3255bfef95601890afd80709"
  55  => "8fffd3df3d041baf53b27f42ec802cfb362710bd"
  56  => "2a04b5125ba4030ef13232ecf1b72849f6ec9e97"
  63  => "70bc07198e6bcb86643b20d7fe3a75d6d19b8439"
  64  => "0114498021cb8c4f1519f96bdf58dd806f3adb63"
  119 => "deecef95667a268528b9eb517734898fecf8c81b"
  120 => "f7f7d687d0c005ad24b07e7a80649f2d43aaef0a"
}

// SHA-1 (FIPS 180-4), which is the hash that a published leap table ends with. It shows that a file
// was damaged, but is no defense against one that was forged.

pub type Digest = [u32; 5]

const block_bytes = 64

pub fn digest(message: [u8]) -> Digest {
  var padded = copy message
  padded.push(0x80)
  while padded.size % block_bytes != block_bytes - 8 { padded.push(0) }
  padded.put_be64(u64(message.size * 8))

  var state: Digest = [0x6745_2301, 0xefcd_ab89, 0x98ba_dcfe, 0x1032_5476, 0xc3d2_e1f0]
  for block in padded.chunks(block_bytes) { state = compress(state, block) }
  state
}

fn compress(state: Digest, block: [u8]) -> Digest {
  var words: [u32; 80] = [0; 80]
  for i in 0..16 {
    words[i] = block.be32(i * 4) else panic("a block has 16 words")
  }

  for i in 16..80 {
    words[i] = (words[i - 3] ^ words[i - 8] ^ words[i - 14] ^ words[i - 16]).rotate_left(1)
  }

  var a = state[0], b = state[1], c = state[2], d = state[3], e = state[4]
  for round, word in words {
    mixed = match round {
      0..=19 => ((b & c) | (~b & d)) +% 0x5a82_7999
      20..=39 => (b ^ c ^ d) +% 0x6ed9_eba1
      40..=59 => ((b & c) | (b & d) | (c & d)) +% 0x8f1b_bcdc
      else => (b ^ c ^ d) +% 0xca62_c1d6
    }

    (a, b, c, d, e) = (a.rotate_left(5) +% mixed +% e +% word, a, b.rotate_left(30), c, d)
  }

  [state[0] +% a, state[1] +% b, state[2] +% c, state[3] +% d, state[4] +% e]
}

import codec

test "the format, with a hash from Python's hashlib" {
  hash = "b477bbda46239a4ac5cee1dfd02e6966d7510ce2da132fa6eb38825a0b317732"
  expect codec.hex(encode(no_hash, "hi").0) == "00000002fffffffd6869{hash}0a"
}

test "decoding undoes encoding, whatever follows" (previous: Hash, payload: [u8], rest: [u8]) {
  (bytes, hash) = encode(previous, payload)
  followed = concat([bytes, rest])
  entry = decode(previous, followed)
  expect entry.payload == payload and entry.hash == hash and entry.size() == bytes.size
}

test "an entry that's cut short anywhere overruns its bytes" {
  (bytes, _) = encode(no_hash, "door opened")
  for size in 0..bytes.size { expect decode(no_hash, bytes[..size]) fails :overrun }
}

test "the largest length overruns, and doesn't wrap around" {
  expect decode(no_hash, concat([[255, 255, 255, 255], List.filled(99, u8(0))])) fails :overrun
}

test "a flipped bit is never taken for an entry that's cut short" {
  (bytes, _) = encode(no_hash, "door opened")
  for at in 0..bytes.size {
    var damaged = copy bytes
    damaged[at] ^= 0x40
    if at < prefix_size or at == bytes.size - 1 {
      expect decode(no_hash, damaged) fails :malformed
    } else {
      expect decode(no_hash, damaged) fails :mismatch
    }
  }
}

test "an entry whose end is zeros is blank" {
  (bytes, _) = encode(no_hash, "door opened")
  for written in 0..bytes.size {
    var torn = copy bytes
    torn[written..].fill(0)
    expect decode(no_hash, torn) fails :blank
  }
}

test "an entry only fits after the one that it was written after" {
  expect decode([1; 32], encode(no_hash, "door opened").0) fails :mismatch
}

test "it takes a whole sector of zeros to excuse a wrong hash" {
  var bytes = encode(no_hash, "x".repeat(600)).0
  bytes[20..531].fill(0)
  expect decode(no_hash, bytes) fails :mismatch
  bytes[531] = 0
  expect decode(no_hash, bytes) fails :blank
  expect decode(no_hash, concat([bytes, "x"])) fails :malformed
}

test "a payload may be all zeros" {
  expect decode(no_hash, encode(no_hash, [0; 2000]).0) succeeds
}

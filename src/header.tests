const sample = Header { number: 258, previous: [7; 32] }

fn entry_holding(payload: [u8]) -> List<u8> { entry.encode(no_hash, payload).0 }

test "the format, worked by hand" {
  expect encode(sample).0 == entry_holding(concat(["LGC1", [0, 0, 0, 0, 0, 0, 1, 2], [7; 32]]))
}

test "decoding undoes encoding, whatever follows" (header: Header, rest: [u8]) {
  expect decode(concat([encode(header).0, rest])) == header
}

test "a header that's cut short anywhere overruns its bytes" {
  (bytes, _) = encode(sample)
  for size in 0..bytes.size { expect decode(bytes[..size]) fails :overrun }
}

test "a length that overruns the bytes is refused" {
  var bytes = encode(sample).0
  length = each(u32(45), 1 << 31, 0xffff_ffff)
  bytes.store_be32(0, length)
  expect decode(bytes) fails :malformed
  bytes.store_be32(4, ~length)
  expect decode(bytes) fails :overrun
}

test "an edited header doesn't match its hash" {
  var bytes = encode(sample).0
  bytes[19] = 3
  expect decode(bytes) fails :mismatch
}

test "a sound entry that holds something else isn't a header" {
  one: [u8; 8] = [0, 0, 0, 0, 0, 0, 0, 1]
  expect decode(entry_holding(concat(["LGC1", one, no_hash]))) succeeds
  expect decode(entry_holding(concat(["LGC2", one, no_hash]))) fails :not_a_header
  expect decode(entry_holding(concat(["LGC1", one, no_hash, "!"]))) fails :not_a_header
  expect decode(entry_holding(concat(["LGC1", [0; 8], no_hash]))) fails :not_a_header
  expect decode(entry_holding(concat(["LGC1", [128; 8], no_hash]))) fails :not_a_header
  expect decode(entry_holding("")) fails :not_a_header
}

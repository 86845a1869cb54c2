// Why a file's head covers all of its bytes. This file is only for claims.

import sha256 { sha256_of }
import ./entry { no_hash }
import ./scan

// Whether what's hashed in these two files has a collision of SHA-256, or an input whose hash is
// all zeros. Nobody knows how to find either.
pub spec fn break_sha256(a: [u8], b: [u8]) -> Bool {
  collide(hashed_in(no_hash, a), hashed_in(no_hash, b))
    or hashes_to(hashed_in(no_hash, a), no_hash)
    or hashes_to(hashed_in(no_hash, b), no_hash)
}

// The input of each sound entry's hash, and last that of the head.
spec fn hashed_in(previous: [u8], bytes: [u8]) -> [List<u8>] {
  claim result.size >= 1
  decreases bytes.size

  if entry.fault_of(previous, bytes) is not none { return [previous + bytes] }
  size = entry.size_of(bytes)
  [previous + bytes[..size - 33]] + hashed_in(entry.stored_hash(bytes), bytes[size..])
}

spec fn collide(inputs: [List<u8>], others: [List<u8>]) -> Bool {
  any input in inputs {
    any other in others { input != other and sha256_of(input) == sha256_of(other) }
  }
}

spec fn hashes_to(inputs: [List<u8>], hash: [u8]) -> Bool {
  any input in inputs { sha256_of(input) == hash }
}

pub proof fn different_files_have_different_heads(a: [u8], b: [u8]) {
  require a != b, not break_sha256(a, b)

  claim scan.head_of(a) != scan.head_of(b)
  claim scan.head_of(b) != no_hash[..]

  head_is_hashed(no_hash, b)
  if scan.head_of(a) == scan.head_of(b) {
    if hashed_in(no_hash, a).size >= hashed_in(no_hash, b).size {
      equal_heads(no_hash, a, no_hash, b)
    } else {
      equal_heads(no_hash, b, no_hash, a)
    }
  }
}

spec fn head_after(previous: [u8], bytes: [u8]) -> [u8] {
  stop = scan.stop_of(previous, bytes)
  sha256_of(stop.last_hash + stop.rest)
}

proof fn head_is_hashed(previous: [u8], bytes: [u8]) {
  claim hashes_to(hashed_in(previous, bytes), head_after(previous, bytes))
  decreases bytes.size

  if entry.fault_of(previous, bytes) is none {
    head_is_hashed(entry.stored_hash(bytes), bytes[entry.size_of(bytes)..])
  }
}

// Two runs of entries with one head agree from the end back. So they're the same, or the longer one
// has an entry whose hash is the one that the shorter starts after.
proof fn equal_heads(before_a: [u8], a: [u8], before_b: [u8], b: [u8]) {
  spec inputs = hashed_in(before_a, a)
  spec others = hashed_in(before_b, b)

  require before_a.size == 32, before_b.size == 32
  require head_after(before_a, a) == head_after(before_b, b)
  require inputs.size >= others.size, not collide(inputs, others)

  claim if inputs.size == others.size {
    before_a == before_b and a == b
  } else {
    hashes_to(inputs, before_b)
  }

  decreases a.size

  if entry.fault_of(before_a, a) is none {
    rest = a[entry.size_of(a)..]
    if inputs.size > others.size {
      equal_heads(entry.stored_hash(a), rest, before_b, b)
    } else {
      equal_heads(entry.stored_hash(a), rest, entry.stored_hash(b), b[entry.size_of(b)..])
    }
  }
}

// One entry of a log file. Numbers are big-endian.
//
//   4 bytes   the payload's length
//   4 bytes   that length with its bits flipped, so that a damaged one can't pass for a torn entry
//   n bytes   the payload
//   32 bytes  the SHA-256 of the previous entry's hash, followed by the three fields above
//   1 byte    a line feed, so that a complete entry never ends in the zeros that a crash can leave

must not panic

import sha256 { Sha256, sha256_of }

pub type Hash = [u8; 32]

// Stands for the hash of something that doesn't exist, such as the entry before a file's first.
pub const no_hash: Hash = [0; 32]

pub const max_payload_size = 0xffff_ffff
pub const prefix_size = 8
pub const overhead = prefix_size + 32 + 1
pub const end_mark: u8 = '\n'
pub const lost_sector: [u8; 512] = [0; 512]

pub data Entry { payload: [u8], hash: Hash }

// An entry is broken if its length or its end mark is wrong. It's also broken, and not a mismatch,
// if its hash is wrong and it has a sector of zeros, since a power cut can lose a write's middle.
pub type Fault =
  | overrun    // The bytes end before the entry does.
  | blank      // It's broken, and from there on the bytes are all zeros.
  | malformed  // It's broken, and something else follows.
  | mismatch   // It's complete, but its hash isn't that of its contents.

pub fn Entry.size(self) -> Int { @payload.size + overhead }

// Returns the bytes of the entry that follows one whose hash is `previous`, and its own hash.
pub fn encode(previous: Hash, payload: [u8]) -> (List<u8>, Hash) {
  require payload.size <= max_payload_size

  claim result.0 == encoding(previous, payload)
  claim result.1[..] == hash_of(previous, payload)

  var bytes = List<u8>()
  bytes.reserve(payload.size + overhead)
  bytes.put_be32(u32(payload.size))
  bytes.put_be32(u32(max_payload_size - payload.size))
  bytes.extend(payload)
  hash = hash_after(previous, bytes)
  bytes.extend(hash)
  bytes.push(end_mark)
  (bytes, hash)
}

// Reads the entry at the start of `bytes`, which follows one whose hash is `previous`.
pub fn decode(previous: Hash, bytes: [u8]) -> Entry fails Fault {
  from bytes
  claim succeeds == (fault_of(previous, bytes) is none)
  claim if fails fault { fault_of(previous, bytes) == some(fault) }
  claim if succeeds {
    result.payload == payload_of(bytes) and result.hash[..] == stored_hash(bytes)
  }

  if bytes.size < prefix_size { fail :overrun }
  size = stated_size(bytes) else fail broken(bytes[prefix_size - 1..])
  if size > bytes.size { fail :overrun }

  payload_end = size - 33
  if bytes[payload_end + 32] != end_mark { fail broken(bytes[payload_end + 32..]) }
  hash = hash_after(previous, bytes[..payload_end])
  if hash[..] != bytes[payload_end..payload_end + 32] {
    fail if bytes[..size].contains(lost_sector) { broken(bytes[size..]) } else { :mismatch }
  }

  Entry { payload: bytes[prefix_size..payload_end], hash }
}

// The size of the entry at the start of `bytes`, if its length is all there and isn't damaged.
pub fn stated_size(bytes: [u8]) -> Int? {
  claim if result is some(size) {
    has_length(bytes) and size == size_of(bytes)
  } else {
    not has_length(bytes)
  }

  if bytes.size < prefix_size { return none }
  length = Int(bytes.load_be32(0))
  if length + bytes.load_be32(4) == max_payload_size { length + overhead } else { none }
}

// `rest` starts at the last byte of the field that's wrong, or after an entry that lost a sector.
fn broken(rest: [u8]) -> Fault {
  if is_zeros(rest) { :blank } else { :malformed }
}

pub fn is_zeros(bytes: [u8]) -> Bool {
  claim result == all_zeros(bytes)

  bytes.all(byte => byte == 0)
}

pub fn hash_after(previous: Hash, bytes: [u8]) -> Hash {
  claim result[..] == sha256_of(previous[..] + bytes)

  var hasher = Sha256.new()
  hasher.add(previous)
  proof hasher.digest_after_matches_spec(previous, bytes)
  hasher.digest_with(bytes)
}

// The format, as the claims describe it.

pub spec fn encoding(previous: [u8], payload: [u8]) -> [u8] {
  require payload.size <= max_payload_size

  prefix_for(payload.size) + payload + hash_of(previous, payload) + [end_mark]
}

pub spec fn hash_of(previous: [u8], payload: [u8]) -> [u8] {
  require payload.size <= max_payload_size

  sha256_of(previous + (prefix_for(payload.size) + payload))
}

spec fn prefix_for(length: Int) -> [u8] {
  require 0 <= length <= max_payload_size

  big_endian_bytes(length, 4) + big_endian_bytes(max_payload_size - length, 4)
}

// What's wrong with the entry at the start of `bytes`, if anything.
pub spec fn fault_of(previous: [u8], bytes: [u8]) -> Fault? {
  claim if result is none { size_of(bytes) <= bytes.size }

  if bytes.size < prefix_size { return :overrun }
  if not has_length(bytes) {
    return if all_zeros(bytes[7..]) { :blank } else { :malformed }
  }

  size = size_of(bytes)
  if size > bytes.size { return :overrun }
  if bytes[size - 1] != end_mark {
    return if all_zeros(bytes[size - 1..]) { :blank } else { :malformed }
  }

  if stored_hash(bytes) == sha256_of(previous + bytes[..size - 33]) { return none }
  if not bytes[..size].contains(lost_sector[..]) { return :mismatch }
  if all_zeros(bytes[size..]) { :blank } else { :malformed }
}

pub spec fn has_length(bytes: [u8]) -> Bool {
  bytes.size >= prefix_size and big_endian(bytes[..4]) + big_endian(bytes[4..8]) == max_payload_size
}

// The size that the length field gives to the entry at the start of `bytes`.
pub spec fn size_of(bytes: [u8]) -> Int {
  claim result >= overhead

  if bytes.size < 4 { overhead } else { overhead + big_endian(bytes[..4]) }
}

pub spec fn payload_of(bytes: [u8]) -> [u8] {
  require size_of(bytes) <= bytes.size

  bytes[prefix_size..size_of(bytes) - 33]
}

pub spec fn stored_hash(bytes: [u8]) -> [u8] {
  require size_of(bytes) <= bytes.size

  bytes[size_of(bytes) - 33..size_of(bytes) - 1]
}

pub spec fn all_zeros(bytes: [u8]) -> Bool {
  every byte in bytes { byte == 0 }
}

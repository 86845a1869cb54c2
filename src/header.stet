// The first entry of a log file. It follows `no_hash`, and its payload is:
//
//   4 bytes   "LGC1"
//   8 bytes   the file's number, from 1, big-endian
//   32 bytes  the hash of the previous file's head, or zeros if there's none

must not panic

import ./entry { Hash, no_hash }

const magic: [u8; 4] = ['L', 'G', 'C', '1']
pub const payload_size = 44
pub const entry_size = payload_size + entry.overhead

pub type FileNumber = Int where it >= 1

pub data Header { number: FileNumber, previous: Hash }

pub type HeaderError =
  | overrun       // The length field, or the entry that it describes, runs past the bytes given.
  | malformed     // The entry's length or its end mark is damaged.
  | mismatch      // The entry's hash isn't that of its contents.
  | not_a_header  // The entry is sound, but holds something else.

pub HeaderError is Shown {
  fn text(self) -> Text {
    match self {
      :overrun => "the header entry runs past the end of the bytes"
      :malformed => "the header entry is malformed"
      :mismatch => "the header entry doesn't match its hash"
      :not_a_header => "the first entry isn't a header"
    }
  }
}

// Returns the bytes that a file begins with, and the hash that its next entry follows.
pub fn encode(header: Header) -> (List<u8>, Hash) {
  claim result.0 == encoding(header)
  claim result.1[..] == entry.hash_of(no_hash, payload_for(header))

  var payload = copy magic[..]
  payload.put_be64(u64(header.number))
  payload.extend(header.previous)
  entry.encode(no_hash, payload)
}

// Reads the header entry at the start of `bytes`, and ignores whatever follows it.
pub fn decode(bytes: [u8]) -> Header fails HeaderError {
  // A length that overruns the bytes is refused, whatever else they hold.
  claim if bytes.size < 4 or entry.overhead + big_endian(bytes[..4]) > bytes.size { fails }

  claim succeeds == starts_with_header(bytes)
  claim if succeeds { is_header_of(result, bytes) }

  first = entry.decode(no_hash, bytes) catch fault {
    fail match fault {
      :overrun => HeaderError.overrun
      :blank | :malformed => HeaderError.malformed
      :mismatch => HeaderError.mismatch
    }
  }

  payload = first.payload
  if payload.size != payload_size or payload[..4] != magic[..] { fail :not_a_header }
  number = payload.load_be64(4)
  if number == 0 or number > Int.max_value() { fail :not_a_header }
  var previous = no_hash
  previous[..].copy_from(payload[12..])
  Header { number: Int(number), previous }
}

// The format, as the claims describe it.

pub spec fn encoding(header: Header) -> [u8] {
  claim result.size == entry_size

  entry.encoding(no_hash, payload_for(header))
}

pub spec fn payload_for(header: Header) -> [u8] {
  claim result.size == payload_size

  magic[..] + big_endian_bytes(header.number, 8) + header.previous[..]
}

pub spec fn starts_with_header(bytes: [u8]) -> Bool {
  if entry.fault_of(no_hash, bytes) is not none { return false }
  payload = entry.payload_of(bytes)
  payload.size == payload_size
    and payload[..4] == magic[..]
    and 1 <= big_endian(payload[4..12]) < 1 << 63
}

pub spec fn is_header_of(header: Header, bytes: [u8]) -> Bool {
  starts_with_header(bytes)
    and header.number == number_of(bytes)
    and header.previous[..] == previous_of(bytes)
}

pub spec fn number_of(bytes: [u8]) -> Int {
  require starts_with_header(bytes)

  big_endian(entry.payload_of(bytes)[4..12])
}

pub spec fn previous_of(bytes: [u8]) -> [u8] {
  require starts_with_header(bytes)

  entry.payload_of(bytes)[12..]
}

// Whether `found` is the header that `bytes` start with, or none if they start with no header.
pub spec fn is_found_in(found: Header?, bytes: [u8]) -> Bool {
  if found is some(header) { is_header_of(header, bytes) } else { not starts_with_header(bytes) }
}

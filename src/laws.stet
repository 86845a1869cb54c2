// Rules about several calls. This file is only here for its proofs.

import ./entry { max_payload_size, no_hash }
import ./header { Header }

// A header reads back as it was written, whatever follows it.
pub proof fn header_reads_back(written: Header, rest: [u8], bytes: List<u8>) {
  require bytes == entry.encoding(no_hash, header.payload_for(written)) + rest

  claim header.decode(bytes) == written

  entry_reads_back(no_hash, header.payload_for(written), rest)
  prove header.payload_for(written)[4..12] == big_endian_bytes(written.number, 8)
}

proof fn entry_reads_back(previous: [u8], payload: [u8], rest: [u8]) {
  require payload.size <= max_payload_size

  spec bytes = entry.encoding(previous, payload) + rest
  claim entry.fault_of(previous, bytes) is none
  claim entry.size_of(bytes) == entry.encoding(previous, payload).size
  claim entry.payload_of(bytes) == payload
  claim entry.stored_hash(bytes) == entry.hash_of(previous, payload)

  prove bytes[..4] == big_endian_bytes(payload.size, 4)
  prove bytes[4..8] == big_endian_bytes(max_payload_size - payload.size, 4)
}

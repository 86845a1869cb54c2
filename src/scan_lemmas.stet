// Why a scan may be paused between any two bytes.

part of scan

// Scanning more bytes carries on from where the scan of the earlier ones stopped.
pub proof fn scan_resumes(previous: [u8], bytes: [u8], more: [u8]) {
  spec stop = stop_of(previous, bytes)
  claim stop_of(previous, bytes + more) == stop_of(stop.last_hash, stop.rest + more)

  decreases bytes.size

  if entry.fault_of(previous, bytes) is none {
    size = entry.size_of(bytes)
    sound_entry_is_final(previous, bytes, more)
    scan_resumes(entry.stored_hash(bytes), bytes[size..], more)
  }
}

proof fn sound_entry_is_final(previous: [u8], bytes: [u8], more: [u8]) {
  require entry.fault_of(previous, bytes) is none

  claim entry.fault_of(previous, bytes + more) is none
  claim entry.size_of(bytes + more) == entry.size_of(bytes)
  claim entry.payload_of(bytes + more) == entry.payload_of(bytes)
  claim entry.stored_hash(bytes + more) == entry.stored_hash(bytes)
}

// More bytes never mend a damaged entry, and a blank one stays blank only if they're zeros.
proof fn fault_is_final(previous: [u8], bytes: [u8], more: [u8]) {
  spec fault = entry.fault_of(previous, bytes)
  spec later = entry.fault_of(previous, bytes + more)
  claim if fault is some(:malformed | :mismatch) { later == fault }
  claim if fault is some(:blank) {
    if entry.all_zeros(more) { later is some(:blank) } else { later is some(:malformed) }
  }
}

// Whether a file has a header is settled once its first entry is complete or damaged.
pub proof fn header_is_final(found: Header?, bytes: [u8], more: [u8]) {
  require header.is_found_in(found, bytes)

  claim entry.fault_of(no_hash, bytes) is some(:overrun) or header.is_found_in(found, bytes + more)
}

// A file matches the receipt that it gives.
pub proof fn own_receipt_is_matched(file: [u8], receipt: Receipt) {
  require gives(file, receipt)

  claim matches(file, receipt)

  sound_part_scans_alone(no_hash, file)
}

proof fn sound_part_scans_alone(previous: [u8], bytes: [u8]) {
  spec stop = stop_of(previous, bytes)
  spec sound = bytes[..bytes.size - stop.rest.size]
  claim stop_of(previous, sound).rest.size == 0
  claim stop_of(previous, sound).last_hash == stop.last_hash

  decreases bytes.size

  if entry.fault_of(previous, bytes) is none {
    size = entry.size_of(bytes)
    sound_part_scans_alone(entry.stored_hash(bytes), bytes[size..])
  }
}

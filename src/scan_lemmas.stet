// Why a scan may be paused between any two bytes.

part of scan

// Scanning more bytes carries on from where the scan of the earlier ones stopped.
pub proof fn scan_resumes(previous: [u8], bytes: [u8], more: [u8]) {
  spec stop = stop_of(previous, bytes)
  claim stop_of(previous, bytes + more) == stop_of(stop.last_hash, stop.rest + more)

  decreases bytes.size

  if entry.fault_of(previous, bytes) is none {
    size = entry.size_of(bytes)
    sound_entry_is_final(previous, bytes, more)
    scan_resumes(entry.stored_hash(bytes), bytes[size..], more)
  }
}

proof fn sound_entry_is_final(previous: [u8], bytes: [u8], more: [u8]) {
  require entry.fault_of(previous, bytes) is none

  claim entry.fault_of(previous, bytes + more) is none
  claim entry.size_of(bytes + more) == entry.size_of(bytes)
  claim entry.payload_of(bytes + more) == entry.payload_of(bytes)
  claim entry.stored_hash(bytes + more) == entry.stored_hash(bytes)
}

// More bytes never mend a damaged entry, and a blank one stays blank only if they're zeros.
proof fn fault_is_final(previous: [u8], bytes: [u8], more: [u8]) {
  spec fault = entry.fault_of(previous, bytes)
  spec later = entry.fault_of(previous, bytes + more)
  claim if fault is some(:malformed | :mismatch) { later == fault }
  claim if fault is some(:blank) {
    if entry.all_zeros(more) { later is some(:blank) } else { later is some(:malformed) }
  }
}

// Whether a file has a header is settled once its first entry is complete or damaged.
pub proof fn header_is_final(found: Header?, bytes: [u8], more: [u8]) {
  require header.is_found_in(found, bytes)

  claim entry.fault_of(no_hash, bytes) is some(:overrun) or header.is_found_in(found, bytes + more)
}

// A file matches the receipt that it gives.
pub proof fn own_receipt_is_matched(file: [u8], receipt: Receipt) {
  require gives(file, receipt)

  claim matches(file, receipt)

  sound_part_scans_alone(no_hash, file)
  prove entry.size_of(file) <= receipt.size
  first_entry_is_kept(no_hash, file, receipt.size)
}

proof fn sound_part_scans_alone(previous: [u8], bytes: [u8]) {
  spec stop = stop_of(previous, bytes)
  spec sound = bytes[..bytes.size - stop.rest.size]
  claim stop_of(previous, sound).rest.size == 0
  claim stop_of(previous, sound).last_hash == stop.last_hash

  decreases bytes.size

  if entry.fault_of(previous, bytes) is none {
    size = entry.size_of(bytes)
    first_entry_is_kept(previous, bytes, sound.size)
    sound_part_scans_alone(entry.stored_hash(bytes), bytes[size..])
    prove sound[size..] == bytes[size..][..sound.size - size]
  }
}

proof fn first_entry_is_kept(previous: [u8], bytes: [u8], kept: Int) {
  require entry.fault_of(previous, bytes) is none, entry.size_of(bytes) <= kept <= bytes.size

  claim entry.fault_of(previous, bytes[..kept]) is none
  claim entry.size_of(bytes[..kept]) == entry.size_of(bytes)
  claim entry.payload_of(bytes[..kept]) == entry.payload_of(bytes)
  claim entry.stored_hash(bytes[..kept]) == entry.stored_hash(bytes)
}

// A file that matches a receipt has the header that the receipt covers.
pub proof fn matched_file_has_header(file: [u8], receipt: Receipt) {
  require matches(file, receipt)

  claim header.starts_with_header(file) and header.number_of(file) == receipt.number
  claim header.previous_of(file) == header.previous_of(file[..receipt.size])

  sound_entry_is_final(no_hash, file[..receipt.size], file[receipt.size..])
  prove file[..receipt.size] + file[receipt.size..] == file
}

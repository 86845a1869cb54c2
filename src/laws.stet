// Rules about several calls. This file is only here for its proofs.

import ./entry { max_payload_size, no_hash }
import ./header { Header }
import ./log
import ./receipt { Receipt }
import ./scan

// A header reads back as it was written, whatever follows it.
pub proof fn header_reads_back(written: Header, rest: [u8], bytes: List<u8>) {
  require bytes == entry.encoding(no_hash, header.payload_for(written)) + rest

  claim header.decode(bytes) == written
}

proof fn entry_reads_back(previous: [u8], payload: [u8], rest: [u8]) {
  require payload.size <= max_payload_size

  spec bytes = entry.encoding(previous, payload) + rest
  claim entry.fault_of(previous, bytes) is none
  claim entry.size_of(bytes) == entry.encoding(previous, payload).size
  claim entry.payload_of(bytes) == payload
  claim entry.stored_hash(bytes) == entry.hash_of(previous, payload)
}

// Each entry that's written at the end of a clean file leaves it clean.
pub proof fn whole_entry_is_clean(file: [u8], payload: [u8]) {
  require scan.ending_of(file) is :clean, payload.size <= max_payload_size

  spec previous = scan.stop_of(no_hash, file).last_hash
  spec longer = file + entry.encoding(previous, payload)
  claim scan.ending_of(longer) is :clean
  claim scan.stop_of(no_hash, longer).last_hash == entry.hash_of(previous, payload)

  scan.scan_resumes(no_hash, file, entry.encoding(previous, payload))
  entry_reads_back(previous, payload, [])
}

// If a crash stops that write anywhere short of its end, and leaves any number of zeros after what
// it wrote, the file is torn, and all of its earlier entries still count. A header has its own law.
pub proof fn cut_entry_is_torn(file: [u8], payload: [u8], written: Int, zeros: [u8]) {
  require file.size > 0, scan.ending_of(file) is :clean, payload.size <= max_payload_size
  require 0 <= written < payload.size + entry.overhead
  require entry.all_zeros(zeros), written + zeros.size > 0

  spec previous = scan.stop_of(no_hash, file).last_hash
  spec tail = entry.encoding(previous, payload)[..written] + zeros
  claim scan.ending_of(file + tail) is :torn
  claim scan.stop_of(no_hash, file + tail).rest == tail

  scan.scan_resumes(no_hash, file, tail)
  cut_entry_is_incomplete(previous, payload, written, zeros)
}

proof fn cut_entry_is_incomplete(previous: [u8], payload: [u8], written: Int, zeros: [u8]) {
  require payload.size <= max_payload_size, 0 <= written < payload.size + entry.overhead
  require entry.all_zeros(zeros)

  spec tail = entry.encoding(previous, payload)[..written] + zeros
  claim entry.fault_of(previous, tail) is some(:overrun | :blank)
}

// If a crash cuts the writer's current file anywhere, even in its header, and leaves any number of
// zeros after the cut, the files are still a log. The writer's claims cover each of its own steps.
pub proof fn crash_leaves_a_log(earlier: [List<u8>], file: List<u8>, kept: Int, zeros: [u8]) {
  require log.is_log(earlier + [file]), scan.ending_of(file) is :clean
  require 0 <= kept <= file.size, entry.all_zeros(zeros)

  spec cut = file[..kept] + zeros
  claim log.is_log(earlier + [cut])

  cut_run_is_incomplete(no_hash, file, kept, zeros)
  cut_first_entry(no_hash, file, kept, zeros)
}

proof fn cut_run_is_incomplete(previous: [u8], bytes: [u8], kept: Int, zeros: [u8]) {
  require scan.stop_of(previous, bytes).rest.size == 0
  require 0 <= kept <= bytes.size, entry.all_zeros(zeros)

  spec stop = scan.stop_of(previous, bytes[..kept] + zeros)
  claim entry.fault_of(stop.last_hash, stop.rest) is some(:overrun | :blank)

  decreases bytes.size

  size = entry.size_of(bytes)
  if kept >= size {
    cut_run_is_incomplete(entry.stored_hash(bytes), bytes[size..], kept - size, zeros)
  }
}

// The first entry is as it was if the cut is after it, and is incomplete otherwise.
proof fn cut_first_entry(previous: [u8], bytes: [u8], kept: Int, zeros: [u8]) {
  require bytes.size == 0 or entry.fault_of(previous, bytes) is none
  require 0 <= kept <= bytes.size, entry.all_zeros(zeros)

  spec cut = bytes[..kept] + zeros
  claim if kept < entry.size_of(bytes) {
    entry.fault_of(previous, cut) is some(:overrun | :blank)
  } else {
    entry.fault_of(previous, cut) is none
      and entry.size_of(cut) == entry.size_of(bytes)
      and entry.payload_of(cut) == entry.payload_of(bytes)
      and entry.stored_hash(cut) == entry.stored_hash(bytes)
  }
}

// A file still matches a receipt if the covered bytes stay, whatever is written or lost after them.
pub proof fn receipt_stays_matched(file: [u8], receipt: Receipt, later: [u8]) {
  require scan.matches(file, receipt), file[..receipt.size].is_prefix_of(later)

  claim scan.matches(later, receipt)
}

import sha256 { sha256 }

const sample_header = Header { number: 2, previous: [7; 32] }

// A file, with the offset at which each of its entries ends.
data Sample { bytes: List<u8>, ends: List<Int> }

fn sample_of(payloads: [List<u8>]) -> Sample {
  (first, first_hash) = header.encode(sample_header)
  var sample = Sample { bytes: first, ends: [first.size] }, last_hash = first_hash
  for payload in payloads {
    (bytes, hash) = entry.encode(last_hash, payload)
    sample.bytes.extend(bytes)
    sample.ends.push(sample.bytes.size)
    last_hash = hash
  }

  sample
}

fn sample() -> Sample { sample_of([copy "door opened".bytes, [], [0, 0, 0]]) }

fn scan_of(bytes: [u8], chunk_size: Int = 1000) -> Scan {
  var scanner = Scanner.new()
  for chunk in bytes.chunks(chunk_size) { scanner.push(chunk) }
  scanner.finish()
}

fn hash_before(end: Int, file: [u8]) -> Hash {
  var hash = no_hash
  if end > 0 { hash[..].copy_from(file[end - 33..end - 1]) }
  hash
}

test "a whole file ends cleanly, and its head is its last entry's hash" (payloads: List<List<u8>>) {
  bytes = sample_of(payloads).bytes
  last_hash = hash_before(bytes.size, bytes)
  head = sha256(last_hash)
  expect scan_of(bytes)
    == Scan { header: sample_header, sound_size: bytes.size, last_hash, ending: :clean, head }
}

test "a file that's cut off anywhere is torn, with or without zeros after the cut" {
  Sample { bytes, ends } = sample()
  zeros = each(0, 1, 7, 300)
  for cut in 0..=bytes.size {
    file = concat([bytes[..cut], List.filled(zeros, u8(0))])
    sound_size = ends.last_where(end => end <= cut) else 0
    last_hash = hash_before(sound_size, file)
    expect scan_of(file, 50) == Scan {
      header: if sound_size == 0 { none } else { sample_header },
      sound_size,
      last_hash,
      ending: if sound_size == file.size { :clean } else { :torn },
      head: sha256(concat([last_hash, file[sound_size..]])),
    }
  }
}

test "a flipped bit anywhere is damage to that entry, and never a tear" {
  Sample { bytes, ends } = sample()
  for at in 0..bytes.size {
    var damaged = copy bytes
    damaged[at] ^= 1
    found = scan_of(damaged)
    expect found.ending is :malformed | :mismatch
    expect found.sound_size == (ends.last_where(end => end <= at) else 0)
  }
}

test "zeros aren't a tear if anything follows them" {
  Sample { bytes, ends } = sample()
  var wiped = copy bytes
  wiped[ends[0] + each(0, 10)..ends[1]].fill(0)
  expect scan_of(wiped, each(1, 1000)).ending == :malformed
}

test "a malformed file's head covers all that follows its last sound entry" {
  Sample { bytes, ends } = sample()
  var damaged = concat([bytes, List.filled(each(0, 600), u8(0)), "x"])
  damaged[each(ends[0] + 3, ends[1] - 1)] = each(0, 7)  // its length or its end mark
  found = scan_of(damaged, each(1, 9, 1000))
  expect found.ending == :malformed
  expect found.head == sha256(concat([bytes[ends[0] - 33..ends[0] - 1], damaged[ends[0]..]]))
}

test "a file of sound entries may have no header" {
  found = scan_of(entry.encode(no_hash, "door opened").0)
  expect found.header is none and found.ending == :clean and found.sound_size > 0
}

test "the size of the chunks makes no difference" (edits: List<(u8, u8)>, cut: u8, chunk_size: u8) {
  var bytes = sample().bytes
  for (at, byte) in edits.first_items(2) { bytes[Int(at) % bytes.size] = byte }
  bytes[min(Int(cut), bytes.size)..].fill(0)
  expect scan_of(bytes, Int(chunk_size) + 1) == scan_of(bytes)
}

test "an incomplete first entry is torn only if it has a header's length" {
  length = each(0, header.payload_size - 1, header.payload_size, header.payload_size + 1, 2000)
  bytes = entry.encode(no_hash, List.filled(length, u8('x'))).0
  file = concat([bytes[..each(8, bytes.size - 1)], List.filled(each(0, 3000), u8(0))])
  expect scan_of(file).ending == if length == header.payload_size { :torn } else { :malformed }
}

test "a long entry scans the same in any chunks, with a sector or less of it lost" (
  at: u16,
  chunk_size: u16,
) {
  var bytes = sample_of([List.filled(1500, u8('x')), []]).bytes
  start = Int(at) % bytes.size
  bytes[start..min(start + each(0, 511, 512), bytes.size)].fill(0)
  bytes.truncate(bytes.size - each(0, entry.overhead, 100))
  expect scan_of(bytes, Int(chunk_size) % 700 + 1) == scan_of(bytes, bytes.size)
}

import ./writer { Writer }

// A file, with the receipt that the writer gave after each of its entries.
data Sample { bytes: List<u8>, receipts: List<Receipt> }

fn sample_of(sizes: [u16]) -> Sample {
  var writer = Writer.new()
  var sample = Sample { bytes: writer.header_entry(), receipts: [writer.receipt()] }
  for size in sizes {
    sample.bytes.extend(writer.next_entry(List.filled(Int(size) % 1500, u8('x'))))
    sample.receipts.push(writer.receipt())
  }

  sample
}

fn run(bytes: [u8], receipts: [Receipt], chunk_size: Int) -> (Scan, Set<Receipt>) {
  var matcher = Matcher.new(receipts), at: Size = 0
  for chunk in bytes.chunks(chunk_size) {
    matcher.push(at, chunk)
    at += chunk.size
  }

  (found, matched) = matcher.finish()
  (found, Set.of(matched))
}

test "a file matches each of its receipts, wherever the chunks fall" {
  Sample { bytes, receipts } = sample_of([11, 0, 700])
  for chunk_size in 1..=bytes.size {
    expect run(bytes, receipts.reversed() + receipts, chunk_size).1 == Set.of(receipts)
  }
}

test "a receipt that's off by a byte, or has another number or hash, isn't matched" {
  // The header ends at byte 85, and the entries at 137 and 189.
  Sample { bytes, receipts } = sample_of([11, 11])
  wrong = each(
    Receipt { ..receipts[1], size: 136 },
    Receipt { ..receipts[1], size: 138 },
    Receipt { ..receipts[1], size: 189 },
    Receipt { ..receipts[1], size: Int.max_value() },
    Receipt { ..receipts[1], number: 2 },
    Receipt { ..receipts[1], hash: receipts[2].hash },
  )
  expect run(bytes, [wrong, receipts[1]], each(1, 1000)).1 == Set.of([receipts[1]])
}

test "a changed file matches the receipts that end before the change, and scans as ever" (
  sizes: List<u16>,
  at: u16,
  removed: u16,
  added: List<u8>,
  chunk_size: u16,
) {
  Sample { bytes, receipts } = sample_of(sizes.first_items(6))
  start = Int(at) % (bytes.size + 1)
  changed = concat([bytes[..start], added, bytes[min(start + removed, bytes.size)..]])
  (found, matched) = run(changed, receipts, Int(chunk_size) + 1)
  expect matched == Set.of(receipts.filter(each => changed.starts_with(bytes[..each.size])))
  expect found == run(changed, [], 1 << 20).0
}

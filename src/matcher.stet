// Finds which receipts a file matches, in the one pass that scans it.

must only panic explicitly

import ./receipt { Receipt }
import ./scan { Scan, Scanner }

// It pauses the scan where each receipt ends, and sees if the file so far gives that receipt.
pub type Matcher {
  pub readonly scanner: Scanner,
  matched: List<Receipt>,
  waiting: List<Receipt>,  // those whose end is still to come, longest first
  pub readonly wanted: ProofOnly<List<Receipt>>,
}
  claim is_longest_first(@waiting) and every each in @waiting { each.size > @scanner.seen.size }
  claim is_sorted_out(@wanted, @matched, @waiting, @scanner.seen)

pub fn Matcher.new(receipts: [Receipt]) -> Matcher {
  claim result.scanner.seen.size == 0 and result.wanted == receipts

  waiting = receipts.sorted_by(each => -each.size)
  Matcher { scanner: Scanner.new(), matched: [], waiting, wanted: proof_only(receipts) }
}

// Takes the file's next chunk, which starts at byte `start`.
pub fn Matcher.push(edit self, start: Size, chunk: [u8]) {
  proved require start == @scanner.seen.size

  claim @scanner.seen == old @scanner.seen + chunk and @wanted == old @wanted

  spec whole = @scanner.seen + chunk
  var done: Size = 0
  while @waiting.last() is some(next) and next.size - start <= chunk.size {
    invariant is_longest_first(@waiting) and every each in @waiting { each.size >= start + done }
    invariant is_sorted_out(@wanted, @matched, @waiting, whole)
    decreases @waiting.size

    end = next.size - start
    @scanner.push(chunk[done..end])
    prove @scanner.seen == whole[..next.size]
    if @scanner.finish().receipt() == next { @matched.push(next) }
    _ = @waiting.pop()
    done = end
  }

  @scanner.push(chunk[done..])
}

// Returns the file's scan, and the wanted receipts that it matches.
pub fn Matcher.finish(take self) -> (Scan, List<Receipt>) {
  claim scan.is_scan_of(result.0, @scanner.seen)
  claim every each: Receipt {
    result.1.has(each) == (@wanted.has(each) and scan.matches(@scanner.seen, each))
  }

  claim every each in result.1 { result.0.header?.number == each.number }

  (@scanner.finish(), @matched)
}

// The claims above are written in terms of these definitions.

spec fn is_longest_first(receipts: [Receipt]) -> Bool {
  every later in 0..receipts.size {
    every earlier in 0..later { receipts[earlier].size >= receipts[later].size }
  }
}

// Each wanted receipt is matched if the file matches it, unless it's still waiting, and no other
// is.
spec fn is_sorted_out(
  wanted: [Receipt],
  matched: [Receipt],
  waiting: [Receipt],
  file: [u8],
) -> Bool {
  (every each in matched { wanted.has(each) and scan.matches(file, each) })
    and (every each in waiting { wanted.has(each) })
    and every each in wanted {
      waiting.has(each)
        or matched.has(each)
        or each.size <= file.size and not scan.matches(file, each)
    }
}

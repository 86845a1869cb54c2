// Finds which receipts a file matches, in the one pass that scans it.

must only panic explicitly

import ./receipt { Receipt }
import ./scan { Scanner }

// It pauses the scan where each receipt ends, and sees if the file so far gives that receipt.
pub type Matcher {
  pub readonly scanner: Scanner,
  pub readonly matched: List<Receipt>,
  waiting: List<Receipt>,  // those whose end is still to come, longest first
}

pub fn Matcher.new(receipts: [Receipt]) -> Matcher {
  Matcher { scanner: Scanner.new(), matched: [], waiting: receipts.sorted_by(each => -each.size) }
}

// Takes the file's next chunk, which starts at byte `start`.
pub fn Matcher.push(edit self, start: Size, chunk: [u8]) {
  var done: Size = 0
  while @waiting.last() is some(next) and next.size - start <= chunk.size {
    end = next.size - start
    @scanner.push(chunk[done..end])
    if @scanner.finish().receipt() == next { @matched.push(next) }
    _ = @waiting.pop()
    done = end
  }

  @scanner.push(chunk[done..])
}

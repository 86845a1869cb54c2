// Judges the receipts that a caller kept, and then the files in the light of those.

must only panic explicitly

import ./chain { File, Known }
import ./receipt { Receipt }
import ./report { CheckedReceipt, ReceiptStatus, Report }
import ./strays

pub fn classify(files: [File], receipts: [Receipt]) -> Report {
  checked = judge(receipts, files)
  known = Known {
    reach: reach_of(receipts),
    broken: numbers_with(:broken, checked),
    matched: numbers_with(:matched, checked),
  }

  Report { ..strays.classify(files, known), receipts: checked }
}

// The number of the highest receipt's file, or 0 if there's none.
pub fn reach_of(receipts: [Receipt]) -> Int { receipts.map(each => each.number).max() else 0 }

fn judge(receipts: [Receipt], files: [File]) -> List<CheckedReceipt> {
  var matched = Set<Receipt>(), unread = Set<Int>()
  for file in files {
    matched.extend(file.matched)
    if file.contents is :skipped(some(number), _) { unread.add(number) }
  }

  receipts.map(receipt => CheckedReceipt {
    receipt,
    status: if matched.has(receipt) {
      :matched
    } else if unread.has(receipt.number) {
      :unread
    } else {
      :broken
    },
  })
}

fn numbers_with(status: ReceiptStatus, checked: [CheckedReceipt]) -> Set<Int> {
  Set.of(checked.filter(each => each.status == status).map(each => Int(each.receipt.number)))
}

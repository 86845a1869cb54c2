// The sample is README.md's. A receipt covers at least a header, which has 85 bytes.
const hash = "3bd349c53eb8302b2473913c96491df43ac6bc0aed3220380890d78f742b38f0"
const sample = "LGR1 3 189 {hash} 384b9485"

fn with_check_digits(fields: Str) -> Text { "{fields} {codec.hex(sha256(fields))[..8]}" }

test "a receipt's text is read with or without one final line feed" {
  receipt = Receipt.parse(sample + each("", "\n"))
  expect receipt.number == 3 and receipt.size == 189 and codec.hex(receipt.hash) == hash
  expect receipt.text() == sample and receipt.file_name() == "00000003.log"
}

test "any receipt reads back as it was written" (receipt: Receipt) {
  expect Receipt.parse(receipt.text()) == receipt
}

test "other text is refused" {
  text: Text = each(
    sample.replace("189", "188"),
    sample.replace(hash, hash.upper_ascii()),
    sample + " ",
    "LGR1 3 189 {hash}",
    "",
    "\n",
    sample + "\n\n",
    sample + "\r\n",
    " " + sample,
    sample.replace("384b", "384B"),
  )
  expect Receipt.parse(text) fails :not_a_receipt
}

test "the right check digits don't excuse a wrong field" {
  expect Receipt.parse(with_check_digits("LGR1 1 85 {hash}")).size == 85
  fields: Text = each(
    "LGR1 0 189 {hash}",
    "LGR1 3 84 {hash}",
    "LGR2 3 189 {hash}",
    "LGR1 03 189 {hash}",
    "LGR1 3 0189 {hash}",
    "LGR1 +3 189 {hash}",
    "LGR1 -3 189 {hash}",
    "LGR1  3 189 {hash}",
    "LGR1 9223372036854775808 189 {hash}",
    "LGR1 3 9223372036854775808 {hash}",
    "LGR1 3 189 {hash.upper_ascii()}",
    "LGR1 3 189 {hash[2..]}",
    "LGR1 3 189 {hash}00",
    sample,
  )
  expect Receipt.parse(with_check_digits(fields)) fails :not_a_receipt
}

test "a receipt with any one character changed, added or dropped is refused" {
  for at in 0..sample.size {
    expect Receipt.parse(sample[..at] + sample[at + 1..]) fails :not_a_receipt
    for typo in "0123456789abcdefA ".chars {
      expect Receipt.parse("{sample[..at]}{typo}{sample[at..]}") fails :not_a_receipt
      changed = "{sample[..at]}{typo}{sample[at + 1..]}"
      if changed != sample { expect Receipt.parse(changed) fails :not_a_receipt }
    }
  }
}

// A short record of how far a log went, to keep somewhere else. As text, it has five fields:
//
//   LGR1, the file's number, the bytes covered, the last covered entry's hash, and 8 check digits

must only panic explicitly

import codec
import sha256 { sha256 }
import ./entry { Hash, no_hash }
import ./header { FileNumber }
import ./names

pub type CoveredSize = Int where it >= header.entry_size

// It covers the first `size` bytes of a file, which end in the entry that has this hash. The file's
// header is among them, so it covers all the earlier files too.
pub data Receipt { number: FileNumber, size: CoveredSize, hash: Hash }

pub type ReceiptError =
  | not_a_receipt    // The text isn't one.
  | tampered         // The report's verdict is that.
  | no_whole_header  // No file in the report's chain has one.

pub ReceiptError is Shown {
  fn text(self) -> Text {
    match self {
      :not_a_receipt => "the text isn't a receipt, or is mistyped"
      :tampered => "the log was tampered with, so it gets no receipt"
      :no_whole_header => "no file in the chain has a whole header, so there's nothing to cover"
    }
  }
}

pub Receipt is Shown {
  fn text(self) -> Text {
    fields = "LGR1 {@number} {@size} {codec.hex(@hash)}"
    "{fields} {codec.hex(sha256(fields)[..4])}"
  }
}

// Reads back just what `text` gives, with or without one final line feed.
pub fn Receipt.parse(text: Str) -> Receipt fails ReceiptError {
  claim if succeeds { text == result.text() or text == result.text() + "\n" }

  line = text.strip_suffix("\n") else text
  receipt = from_fields(line) else fail :not_a_receipt

  // That settles the first field, the check digits and the spelling of the others.
  if receipt.text() != line { fail :not_a_receipt }
  receipt
}

fn from_fields(line: Str) -> Receipt? {
  number = try FileNumber.of(try (try line.split(' ').get(1)).to_int())
  size = try CoveredSize.of(try (try line.split(' ').get(2)).to_int())
  bytes = try codec.from_hex(try line.split(' ').get(3))
  var hash = no_hash
  if bytes.size != hash.size { return none }
  hash[..].copy_from(bytes)
  Receipt { number, size, hash }
}

// The name of the file that it covers, which has to be synced before the receipt is kept.
pub fn Receipt.file_name(self) -> Text { names.file_name(@number) }

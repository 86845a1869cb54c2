// Getting a receipt, from a report or from the writer.

import logchain { Receipt, Writer }
import system { FakeDisk }
import ./helpers {
  check_disk, file_size, first_entry_end, header_size, name_of, put_log, receipt_of, remove,
  true_file,
}

with Fs, Disk, FileInfo, FileControl = FakeDisk.new()

test "the report and the writer give the same receipt for the log's end" {
  var writer = Writer.new()
  for number in 1..=3 {
    if number > 1 { writer.rotate() }
    Fs.files[writer.file_name()] = writer.header_entry()
    expect writer.receipt() == receipt_of(number, header_size)
      and check_disk().receipt() == writer.receipt()
    for text in ["door opened", "door closed"] {
      Fs.files[writer.file_name()].extend(writer.next_entry(text))
      expect check_disk().receipt() == writer.receipt()
    }
  }

  text = "LGR1 3 189 3bd349c53eb8302b2473913c96491df43ac6bc0aed3220380890d78f742b38f0 384b9485"
  expect writer.receipt().text() == text and Receipt.parse(text) == receipt_of(3)
}

test "a resumed writer's receipt covers its new header" {
  put_log(3)
  expect Writer.resume(check_disk()).receipt() == receipt_of(4, header_size)
}

test "a report's receipt stops at the last complete entry" {
  put_log(3)
  for size in 0..=file_size {
    Fs.files[name_of(3)] = true_file(3)[..size]
    end = [header_size, first_entry_end, file_size].last_where(each => each <= size)
    expect check_disk().receipt() == if end is some(at) { receipt_of(3, at) } else { receipt_of(2) }
  }
}

test "a report's receipt passes over a file that's unparsed" {
  put_log(3)
  if each(true, false) {
    Fs.denied.push(name_of(3))
  } else {
    Fs.files[name_of(3)].extend("no entry")
  }

  expect check_disk().verdict() == :unverified and check_disk().receipt() == receipt_of(2)
}

test "there's no receipt until a file has a whole header" {
  expect check_disk().receipt() fails :no_whole_header
  Fs.files[name_of(1)] = true_file(1)[..header_size - 1]
  expect check_disk().receipt() fails :no_whole_header
}

test "a tampered log gets no receipt" {
  put_log(3)
  remove(1)
  expect check_disk().receipt() fails :tampered
  expect check_disk().new_receipt is none
}

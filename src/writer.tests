import ./scan { Scanner }

test "the next file's header records the head that a scan finds" (payloads: List<List<u8>>) {
  var writer = Writer.new(), scanner = Scanner.new()
  expect writer.file_name() == "00000001.log"
  scanner.push(writer.header_entry())
  for payload in payloads { scanner.push(writer.next_entry(payload)) }
  found = scanner.finish()
  expect found.ending == :clean and found.header == Header { number: 1, previous: no_hash }

  writer.rotate()
  expect writer.file_name() == "00000002.log"
  expect header.decode(writer.header_entry()) == Header { number: 2, previous: found.head }
}

test "file numbers don't wrap around" {
  var writer = starting(Header { number: Int.max_value(), previous: no_hash })
  expect writer.rotate() fails :out_of_file_numbers
}

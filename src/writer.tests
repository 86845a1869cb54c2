import ./report { Gap, Link }
import ./scan { Scanner }

test "the next file's header records the head that a scan finds" (payloads: List<List<u8>>) {
  var writer = Writer.new(), scanner = Scanner.new()
  expect writer.file_name() == "00000001.log"
  scanner.push(writer.header_entry())
  for payload in payloads { scanner.push(writer.next_entry(payload)) }
  found = scanner.finish()
  expect found.ending == :clean and found.header == Header { number: 1, previous: no_hash }

  writer.rotate()
  expect writer.file_name() == "00000002.log"
  expect header.decode(writer.header_entry()) == Header { number: 2, previous: found.head }
}

test "file numbers don't wrap around" {
  var writer = starting(Header { number: Int.max_value(), previous: no_hash })
  expect writer.rotate() fails :out_of_file_numbers
}

test "a writer won't carry on if the log's last file is missing" {
  link = Link { name: "00000001.log", number: 1, previous: no_hash, head: [1; 32], torn_at: none }
  missing = [Gap { first: 2, last: each(2, Int.max_value()) }]
  expect Writer.resume(Report { chain: [link], missing }) fails :newest_file_not_accepted
  expect Writer.resume(Report {
    missing: [Gap { first: 1, last: 3 }],
  }) fails :newest_file_not_accepted
}

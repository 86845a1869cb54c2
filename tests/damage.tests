// Files that no longer parse: which are replaced, and which stay unparsed.

import logchain { Gap, OutOfOrder, Report, Unparsed }
import /src/entry
import /src/header
import ./helpers { chained, check_disk, disk_with_log, header_size, move, name_of, remove }

const line = "nothing happened\n"

// Four files of 201 bytes, whose first entries end at byte 149.
with Fs, Disk, FileInfo, FileControl = disk_with_log(4, ["mallory opened the door", "door closed"])

fn blame_bob(number: Int) {
  edited = Fs.files[name_of(number)].replace("mallory", "bob")
  Fs.files[name_of(number)] = edited
}

fn hello_entry() -> List<u8> { entry.encode(entry.no_hash, "hello").0 }

fn replaced_in(report: Report) -> List<Text> {
  report.replaced.map(file => "{file.name}: {file.reason}")
}

fn damaged(number: Int, at: Int) -> Text { "{name_of(number)}: its damage starts at byte {at}" }

fn expect_only_second_is_damaged(at: Int) {
  report = check_disk()
  expect replaced_in(report) == [damaged(2, at)] and report.unparsed.is_empty()
  expect chained(report) == [4, 3, 1] and report.verdict() == :tampered
}

test "an old file that's edited by hand is replaced" {
  blame_bob(2)
  expect_only_second_is_damaged(header_size)
}

test "an old file that's overwritten with text is replaced" {
  Fs.files[name_of(2)] = line.bytes
  expect_only_second_is_damaged(0)
}

test "an old file that has text added is replaced" {
  Fs.files[name_of(2)].extend(line)
  expect_only_second_is_damaged(201)
}

test "an old file whose first entry isn't a header is damaged from its start" {
  Fs.files[name_of(2)] = concat([hello_entry(), each("", "x", line)])
  expect_only_second_is_damaged(0)
}

test "an edited file's header still vouches for the file before it" {
  for number in 1..=4 { blame_bob(number) }
  report = check_disk()
  expect replaced_in(report)
    == [damaged(3, header_size), damaged(2, header_size), damaged(1, header_size)]
  expect report.unparsed == [Unparsed { name: name_of(4), reason: :malformed_entry(header_size) }]
  expect report.chain.is_empty() and report.verdict() == :tampered
}

test "an edited file is replaced even if its original is kept under another name" {
  original = copy Fs.files[name_of(2)]
  Fs.files[name_of(9)] = original
  blame_bob(2)
  expect_only_second_is_damaged(header_size)
  expect check_disk().out_of_order == [OutOfOrder { name: name_of(9), belongs_at: 2 }]
}

test "an edited file is replaced even if the next file was renamed" {
  move(3, 9)
  blame_bob(2)
  expect replaced_in(check_disk()) == [damaged(2, header_size)]
}

test "an edited newest file stays unparsed" {
  blame_bob(4)
  report = check_disk()
  expect report.unparsed == [Unparsed { name: name_of(4), reason: :malformed_entry(header_size) }]
  expect chained(report) == [3, 2, 1] and report.verdict() == :unverified
}

test "a file stays unparsed if the next one is gone" {
  remove(3)
  Fs.files[name_of(2)] = line.bytes
  report = check_disk()
  expect report.unparsed == [Unparsed { name: name_of(2), reason: :malformed_entry(0) }]
  expect report.missing == [Gap { first: 3, last: 3 }] and report.replaced.is_empty()
  expect chained(report) == [4, 1] and report.verdict() == :tampered
}

test "a file stays unparsed if the next one isn't believed" {
  Fs.files[name_of(3)].truncate(header_size)
  Fs.files[name_of(2)] = hello_entry()
  report = check_disk()
  expect report.unparsed == [Unparsed { name: name_of(2), reason: :not_a_header }]
  expect report.replaced.map(file => file.name) == [name_of(3)]
}

test "a file stays unparsed if the next one's header is torn" {
  size = each(0, header_size - 1)
  Fs.files[name_of(4)].truncate(size)
  blame_bob(3)
  report = check_disk()
  expect report.unparsed == [Unparsed { name: name_of(3), reason: :malformed_entry(header_size) }]
  expect chained(report) == [4, 2, 1] and report.verdict() == :unverified
}

test "a forged file under an old name doesn't get the newest blamed, or shield the one before it" {
  first_head = logchain.decode_header(Fs.files[name_of(2)]).previous
  Fs.files[name_of(2)] = header.encode(header.Header { number: 5, previous: first_head }).0
  Fs.files[name_of(3)].truncate(header_size)
  Fs.files[name_of(4)].truncate(200)
  report = check_disk()
  expect chained(report) == [4, 1] and report.chain[0].torn_at == 149
  expect report.replaced.map(file => file.name) == [name_of(3)]
}

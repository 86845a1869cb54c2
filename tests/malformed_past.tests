// A log in which the writer carried on after a file that a power cut left malformed.

import logchain { OutOfOrder, Replaced, Unparsed, Writer }
import system { FakeDisk }
import /src/entry { no_hash }
import /src/header { Header }
import ./helpers {
  chained, check_disk, entry_size, file_from, files_from, header_size, move, name_of, usual_entries,
}

with Fs, Disk, FileInfo, FileControl = FakeDisk.new()

// Puts files 1 and 2 with these entries, and a file 3 that lost its second sector. That starts
// inside its ninth entry, which is at byte 501.
fn put_malformed_log(entries: [Text] = usual_entries) {
  var writer = Writer.new()
  for at, file in files_from(edit writer, 2, entries) { Fs.files[name_of(at + 1)] = file }
  var third = file_from(edit writer, List.filled(40, Text("door opened")))
  expect third.size == header_size + 40 * entry_size
  third[512..1024].fill(0)
  Fs.files[name_of(3)] = third
}

fn carry_on() {
  var writer = Writer.resume(check_disk())
  Fs.files[writer.file_name()] = file_from(edit writer)
}

fn expect_third_is_unparsed() {
  report = check_disk()
  expect chained(report) == [4, 2, 1] and report.verdict() == :unverified
  expect report.unparsed == [Unparsed { name: name_of(3), reason: :malformed_entry(501) }]
}

fn expect_third_is_damaged() {
  report = check_disk()
  expect report.replaced == [Replaced { name: name_of(3), reason: :damaged(501) }]
  expect chained(report) == [4, 2, 1] and report.verdict() == :tampered and report.unparsed == []
}

test "the writer records a head for a malformed file, which stays unparsed" {
  put_malformed_log()
  carry_on()
  expect logchain.decode_header(Fs.files[name_of(4)]).previous != no_hash
  expect_third_is_unparsed()
}

test "a change after the damage makes the file replaced" {
  put_malformed_log()
  carry_on()
  match each(0..3) {
    0 => Fs.files[name_of(3)][2000] ^= 1
    1 => Fs.files[name_of(3)].push(0)
    else => Fs.files[name_of(3)].truncate(1500)
  }

  expect_third_is_damaged()
}

test "the past can't be rewritten behind damage at the same byte" {
  put_malformed_log()
  carry_on()
  put_malformed_log(["nothing happened"])
  expect_third_is_damaged()
}

test "a log whose writer recorded zeros after a malformed file isn't accused" {
  put_malformed_log()
  Fs.files[name_of(4)] = header.encode(Header { number: 4, previous: no_hash }).0
  expect_third_is_unparsed()
}

test "the head is recorded again if a second power cut tears the new header" {
  put_malformed_log()
  carry_on()
  size = each(0, header_size - 1)
  Fs.files[name_of(4)].truncate(size)
  carry_on()
  expect_third_is_unparsed()
  Fs.files[name_of(3)].push(0)
  expect_third_is_damaged()
}

test "a malformed file's head ties the next one to the log if that's renamed" {
  put_malformed_log()
  carry_on()
  move(4, 9)
  report = check_disk()
  expect report.out_of_order == [OutOfOrder { name: name_of(9), belongs_at: 4 }]
  expect report.replaced == [] and report.missing == []
}

test "nothing vouches for the file before a malformed one that lost its header" {
  put_malformed_log()
  Fs.files[name_of(3)][..512].fill(0)
  carry_on()
  Fs.files[name_of(2)].truncate(header_size)
  expect check_disk().verdict() == :unverified
  Fs.files[name_of(3)].push(0)
  expect check_disk().replaced == [Replaced { name: name_of(3), reason: :damaged(0) }]
}

import system { FakeDisk }
import tasks
import ./entry
import ./report { ReceiptStatus, Unparsed }
import ./writer { Writer }

with Fs, Disk, FileInfo, FileControl = FakeDisk.new()

const first_name = "00000001.log"

// Puts a file 1 of exactly this size on the disk, with one entry after its header.
fn put_file(size: Size) {
  var writer = Writer.new()
  start = writer.header_entry()
  payload = List.filled(size - start.size - entry.overhead, u8('x'))
  Fs.files[first_name] = start + writer.next_entry(payload)
}

fn check_disk() -> Report { check(grants.fake_folder().readable) }

test "a file is read to its last byte, wherever the chunks fall" {
  size = chunk_size + each(-1, 0, 1)
  put_file(size)
  expect check_disk().verdict() == :intact
  Fs.files[first_name].push('x')
  expect check_disk().chain[0].torn_at == size
}

test "a file that has grown since its size was taken isn't followed to its end" {
  put_file(2 * chunk_size)
  expect scan_file(grants.fake_folder().readable, first_name, 200, []).0.ending == :torn
}

test "a read that fails partway through a file doesn't pass for a tear" {
  put_file(chunk_size + 1)
  Fs.failing_calls = [each(0..11)]
  report = check_disk() catch _ { return }
  expect report.verdict() == if report.chain.size == 1 { :intact } else { :unverified }
}

test "a file that's removed after the listing is still mentioned" {
  for _ in 0..2 { Fs.list.answer_next(:ok([first_name])) }
  expect check_disk().unparsed == [Unparsed { name: first_name, reason: :unreadable(:missing) }]
}

test "a read that's canceled fails the check, and isn't blamed on the file" {
  put_file(200)
  Disk.read_at_yielding.answer_next(:canceled)
  expect check_disk() fails io.Error { reason: :canceled, .. }
}

test "a forged length doesn't make the check hold the file" {
  put_file(200)
  Fs.files[first_name].extend([255, 255, 255, 255, 0, 0, 0, 0])
  Fs.files[first_name].grow_by(16 << 20, 0)
  report = tasks.isolated(limits: tasks.Limits { memory: 4 << 20 }, () => check_disk())
  expect report.chain[0].torn_at == 200
}

test "receipts don't make the check read a file more often" {
  var writer = Writer.new(), file = writer.header_entry(), receipts = List<Receipt>()
  for _ in 0..365 {
    file.extend(writer.next_entry(List.filled(2000, u8('x'))))
    receipts.push(writer.receipt())
  }

  Fs.files[first_name] = file
  _ = check_disk()
  reads = Disk.read_at_yielding.calls.size
  report = check(grants.fake_folder().readable, receipts.reversed() + receipts)
  expect report.receipts.count(each => each.status is :matched) == 730
  expect reads >= 3 and Disk.read_at_yielding.calls.size == 2 * reads
}

test "a receipt is matched wherever the chunks fall" {
  put_file(each(1, 2) * chunk_size + each(-1, 0, 1))
  receipt = check_disk().receipt()
  more = each("", "not an entry")
  Fs.files[first_name].extend(more)
  expect check(grants.fake_folder().readable, [receipt]).receipts[0].status == :matched
}

test "a read that fails leaves a receipt unread, and never broken" {
  var writer = Writer.new()
  header_only = writer.receipt()
  Fs.files[first_name] = writer.header_entry() + writer.next_entry(List.filled(chunk_size, u8('x')))
  receipts = [header_only, writer.receipt()]
  Fs.failing_calls = [each(0..11)]
  report = check(grants.fake_folder().readable, receipts) catch _ { return }
  status: ReceiptStatus = if report.chain.size == 1 { :matched } else { :unread }
  expect report.receipts.map(each => each.status) == [status, status]
}

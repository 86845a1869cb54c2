// Checks logs on the real disk: one of many files, one of large files and entries, one with the
// largest length, one with a large malformed file, one with many receipts, and one with a link and
// a pipe.
import file_details
import grants
import io
import logchain { Gap, Receipt, Replaced, Writer }
import tasks

const header_size = 85

data Wrong { what: Text }

fn ensure(holds: Bool, what: Str) {
  if not holds { fail Wrong { what } }
}

fn main() {
  io.with_temp_folder(folder => check_many_files(folder))
  io.with_temp_folder(folder => check_large_files(folder))
  io.with_temp_folder(folder => check_largest_length(folder))
  io.with_temp_folder(folder => check_large_malformed_file(folder))
  io.with_temp_folder(folder => check_many_receipts(folder))
  io.with_temp_folder(folder => check_special_files(folder))
}

fn check_many_files(folder: Path) {
  var writer = Writer.new()
  for _ in 0..10_000 {
    bytes = writer.header_entry() + writer.next_entry("door opened")
    io.save("{folder}/{writer.file_name()}", bytes, durable: false)
    writer.rotate()
  }

  report = logchain.check(grants.readable(folder))
  ensure(report.verdict() == :intact and report.chain.size == 10_000, "many files aren't intact")
  io.remove("{folder}/00005000.log")
  missing = logchain.check(grants.readable(folder)).missing
  ensure(missing == [Gap { first: 5000, last: 5000 }], "the removed file isn't missing")

  for number in 20_270_000..20_280_000 { io.save("{folder}/{number}.log", "", durable: false) }
  with_strays = logchain.check(grants.readable(folder))
  ensure(with_strays.missing == missing, "the strays made files missing")
  ensure(with_strays.unparsed.count(file => file.reason is :stray) == 10_000, "a stray was missed")
}

fn check_large_files(folder: Path) {
  var writer = Writer.new(), first = writer.header_entry()
  for number in 0..500_000 { first.append(writer.next_entry("door {number} opened")) }
  io.save("{folder}/00000001.log", first, durable: false)
  writer.rotate()
  second = writer.header_entry() + writer.next_entry(List.filled(32 << 20, u8('x')))
  io.save("{folder}/00000002.log", second[..second.size - 1], durable: false)

  report = logchain.check(grants.readable(folder))
  ensure(
    report.verdict() == :torn and report.chain[0].torn_at == header_size,
    "the large entry isn't torn",
  )

  first.push(0)
  io.save("{folder}/00000001.log", first, durable: false)
  replaced = logchain.check(grants.readable(folder)).replaced
  ensure(
    replaced == [Replaced { name: "00000001.log", reason: :head_differs }],
    "a change was missed",
  )
}

// The entry is a hole, so it takes no room on the disk.
fn check_largest_length(folder: Path) {
  start = concat([Writer.new().header_entry(), [255, 255, 255, 255, 0, 0, 0, 0]])
  io.save("{folder}/00000001.log", start, durable: false)
  grants.writable(folder).with_open("00000001.log", file => file.resize(256 << 20))
  report = tasks.isolated(
    limits: tasks.Limits { memory: 8 << 20 },
    () => logchain.check(grants.readable(folder)),
  )
  ensure(
    report.verdict() == :torn and report.chain[0].torn_at == header_size,
    "the hole isn't torn",
  )
}

fn check_large_malformed_file(folder: Path) {
  logs = grants.writable(folder)
  logs.save("00000001.log", concat([Writer.new().header_entry(), "not an entry"]))
  logs.with_open("00000001.log", file => file.resize(128 << 20))
  writer = Writer.resume(logchain.check(grants.readable(folder)))
  logs.save(writer.file_name(), writer.header_entry())
  report = tasks.isolated(
    limits: tasks.Limits { memory: 8 << 20 },
    () => logchain.check(grants.readable(folder)),
  )
  ensure(report.verdict() == :unverified, "the untouched file was accused")

  logs.append("00000001.log", [0])
  replaced = logchain.check(grants.readable(folder)).replaced
  ensure(
    replaced == [Replaced { name: "00000001.log", reason: :damaged(header_size) }],
    "its end was missed",
  )
}

// There's a receipt for each entry of a year's files, and the last entry spans many chunks.
fn check_many_receipts(folder: Path) {
  var writer = Writer.new(), receipts = List<Receipt>()
  for day in 1..=365 {
    var file = writer.header_entry()
    for minute in 0..1440 {
      is_last = day == 365 and minute == 1439
      file.append(writer.next_entry(List.filled(if is_last { 32 << 20 } else { 11 }, u8('x'))))
      receipts.push(writer.receipt())
    }

    io.save("{folder}/{writer.file_name()}", file, durable: false)
    writer.rotate()
  }

  receipts.reverse()
  report = logchain.check_against(grants.readable(folder), receipts)
  ensure(report.receipts.all(each => each.status is :matched), "a receipt isn't matched")
  ensure(report.verdict() == :intact and report.receipt() == receipts[0], "the year isn't intact")

  grants.writable(folder).with_open("00000365.log", file => file.resize(receipts[0].size - 1))
  cut = logchain.check_against(grants.readable(folder), receipts)
  ensure(cut.receipts.count(each => each.status is :broken) == 1, "not just one receipt is broken")
  ensure(
    cut.replaced == [Replaced { name: "00000365.log", reason: :breaks_receipt }],
    "the cut was missed",
  )

  for day in 1..=300 { io.remove("{folder}/{day.zero_pad(8)}.log") }
  rest = logchain.check_against(grants.readable(folder), receipts[1..], expired: 300)
  ensure(rest.verdict() == :torn and rest.chain.size == 65, "expiry got the log accused")
  ensure(
    rest.receipts.count(each => each.status is :expired) == 300 * 1440,
    "a receipt didn't expire with its file",
  )
}

fn check_special_files(folder: Path) {
  io.save("{folder}/00000001.log", Writer.new().header_entry(), durable: false)
  file_details.make_symlink("00000001.log", "{folder}/00000002.log")
  file_details.make_pipe("{folder}/00000003.log", 0x180)
  file_details.make_symlink("00000001.log", "{folder}/00000005.log")
  reasons = logchain.check(grants.readable(folder)).unparsed.map(file => file.reason)
  ensure(reasons == [:stray, :not_a_file, :not_a_file], "a link or a pipe was opened")

  receipts = [2, 3, 5].map(number => Receipt { number, size: header_size, hash: [0; 32] })
  report = logchain.check_against(grants.readable(folder), receipts)
  ensure(report.receipts.all(each => each.status is :unread), "a link or a pipe was judged")
  ensure(report.missing == [Gap { first: 4, last: 4 }], "a receipt's link was taken for a stray")
}

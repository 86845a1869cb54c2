import grants
import logchain { FileNumber, Receipt, Unparsed, Writer }
import system { FakeDisk }
import tasks
import ./helpers {
  chained, check_against, check_disk, file_from, header_size, log_files, name_of, remove, statuses,
}

with Fs, Disk, FileInfo, FileControl = FakeDisk.new()

// Each spans several of the disk's sectors.
const long_entries = List.filled(2, "door opened ".repeat(100))

// Writes three files, and syncs each as README.md says to.
fn write_log(expired: FileNumber? = none) {
  logs = grants.fake_folder()
  report = check_disk(expired)
  if report.chain.first() is some(newest) { sync(logs, newest.name) }
  if report.unparsed.first() is some(last) and last.reason is :malformed_entry(_) {
    sync(logs, last.name)
  }

  var writer = Writer.resume(report)
  for _ in 0..3 {
    logs.save(writer.file_name(), writer.header_entry())
    for text in long_entries {
      logs.append(writer.file_name(), writer.next_entry(text))
      _ = tasks.sleep(1ms)
    }

    sync(logs, writer.file_name())
    writer.rotate()
  }
}

fn sync(logs: grants.Writable, name: Str) { logs.with_open(name, file => file.sync()) }

test "a power cut at any point of the writing is never reported as tampering" (seed: u8) {
  Fs.power_loss_after = each(0..30)
  write_log() catch _ {}
  Disk.restart(seed)
  Fs.power_loss_after = -1
  expect check_disk().verdict() is not :tampered

  // The program starts again, and adds three more files.
  write_log()
  report = check_disk()
  expect report.verdict() is not :tampered and report.chain.size >= 3
}

// Each run writes one file, of which the power cut keeps `size` bytes and loses some sectors.
data Run { size: u16, is_lost: [Bool; 6] }

fn write_until_cut(run: Run, expired: FileNumber? = none) {
  var writer = Writer.resume(check_disk(expired)), file = file_from(edit writer, long_entries)
  for sector, is_lost in run.is_lost {
    if is_lost {
      file[sector * 512..min(sector * 512 + 512, file.size)].fill(0)
    }
  }

  file.truncate(run.size)
  Fs.files[writer.file_name()] = file
}

test "a log is never accused, however many power cuts the writer carries on after" (
  runs: List<Run>,
) {
  for run in runs.first_items(5) {
    write_until_cut(run)
    expect check_disk().verdict() is not :tampered
  }
}

test "a log is never accused, whichever expired files it loses between the power cuts" (
  rounds: List<(Run, u8)>,
) {
  write_until_cut(Run { size: 3000, is_lost: [false; 6] })
  var expired: FileNumber? = none, kept = List<Receipt>()
  for (run, pick) in rounds.first_items(6) {
    write_until_cut(run, expired)

    // Any file can go that's older than the one with the latest receipt.
    receipt = check_disk(expired).new_receipt else continue
    kept.push(receipt)
    if FileNumber.of(Int(pick) % receipt.number) is some(number) {
      remove(number)
      expired = max(number, expired else 1)
    }

    report = check_against(kept, expired)
    expect report.verdict() is not :tampered
    for checked in report.receipts {
      expect checked.status
        == if Fs.files.has(checked.receipt.file_name()) { :matched } else { :expired }
    }
  }

  expect check_against(kept, expired).verdict() is not :tampered
}

// Where it starts, how many bytes go, and what takes their place.
data Splice { at: u16, size: u16, added: List<u8> }

test "whatever a power cut left of a file, any change shows once the next header is written" (
  runs: List<Run>,
  splice: Splice,
) {
  for run in runs.first_items(5) { write_until_cut(run) }
  writer = Writer.resume(check_disk())
  Fs.files[writer.file_name()] = writer.header_entry()

  for number in 1..Fs.files.size {
    // A file that lost its header vouches for nothing.
    _ = logchain.decode_header(Fs.files[name_of(number + 1)]) catch _ { continue }
    original = copy Fs.files[name_of(number)]
    start = Int(splice.at) % (original.size + 1)
    end = min(start + splice.size, original.size)
    changed = concat([original[..start], splice.added, original[end..]])
    Fs.files[name_of(number)] = changed
    report = check_disk()
    expect report.replaced.any(file => file.name == name_of(number)) == (changed != original)
    expect (report.verdict() == :tampered) == (changed != original)
    Fs.files[name_of(number)] = original
  }
}

// A file whose entries take up bytes 85 to 1326 and 1326 to 2567, with one sector lost.
fn put_file_without_sector(start: Size) {
  var file = log_files(1, long_entries)[0]
  file[start..start + 512].fill(0)
  Fs.files[name_of(1)] = file
}

test "a final entry whose middle never reached the disk is torn" {
  put_file_without_sector(each(1536, 2048))
  report = check_disk()
  expect report.verdict() == :torn and report.chain[0].torn_at == 1326
}

test "a lost sector with more after it is unparsed, and the log can carry on" {
  put_file_without_sector(512)
  writer = Writer.resume(check_disk())
  Fs.files[writer.file_name()] = writer.header_entry()
  report = check_disk()
  expect report.verdict() == :unverified and chained(report) == [2]
  expect report.unparsed == [Unparsed { name: name_of(1), reason: :malformed_entry(header_size) }]
}

test "checks that run during the writing never report tampering" {
  simulate(only: [], () => {
    _ = tasks.map([0, 1, 2], task => {
      if task == 0 { write_log() }
      for _ in 0..4 {
        expect check_disk().verdict() is not :tampered
        _ = tasks.sleep(1ms)
      }
    })
  })

  expect chained(check_disk()) == [3, 2, 1]
}

test "a power cut never gets entries accused, whatever their sizes and bytes" (
  sizes: List<u16>,
  fill: u8,
  seed: u16,
) {
  logs = grants.fake_folder()
  for round in 0..3 {
    var writer = Writer.resume(check_disk())
    logs.save(writer.file_name(), writer.header_entry())
    for size in sizes.first_items(4) {
      logs.append(writer.file_name(), writer.next_entry(List.filled(Int(size) % 3000, fill)))
    }

    Disk.restart(Int(seed) + round)
    expect check_disk().verdict() is not :tampered
  }
}

type Step = add(u16) | keep_receipt | rotate | kill | cut_power(u8)

// Checks the log, syncs it, keeps the report's receipt, and carries on.
fn start(edit kept: List<Receipt>) -> Writer {
  logs = grants.fake_folder()
  report = check_against(kept)
  expect statuses(report).all(status => status == :matched) and report.verdict() != :tampered
  expect logchain.Report { ..report, receipts: [] } == check_disk()
  for name in Fs.files.keys() { sync(logs, name) }
  if report.new_receipt is some(receipt) { kept.push(receipt) }

  writer = Writer.resume(report)
  expect kept.all(receipt => receipt.number < writer.receipt().number)
  logs.save(writer.file_name(), [])
  logs.append(writer.file_name(), writer.header_entry())
  writer
}

test "a log matches every receipt for synced bytes, however it grows, rotates and crashes" (
  steps: List<Step>,
) {
  logs = grants.fake_folder()
  var kept = List<Receipt>(), writer = start(edit kept)
  for step in steps.first_items(20) {
    match step {
      :add(size) => {
        logs.append(writer.file_name(), writer.next_entry(List.filled(Int(size) % 2000, u8('x'))))
      }
      :keep_receipt => {
        sync(logs, writer.file_name())
        kept.push(writer.receipt())
      }
      :rotate => {
        sync(logs, writer.file_name())
        writer.rotate()
        logs.save(writer.file_name(), [])
        logs.append(writer.file_name(), writer.header_entry())
      }
      :kill => writer = start(edit kept)
      :cut_power(seed) => {
        Disk.restart(seed)
        writer = start(edit kept)
      }
    }
  }

  _ = start(edit kept)
}

test "receipts that are taken during the writing are matched by each later check" {
  simulate(only: [], () => {
    _ = tasks.map([0, 1, 2], task => {
      if task == 0 { write_log() }
      var kept = List<Receipt>()
      for _ in 0..4 {
        report = check_against(kept)
        expect statuses(report).all(status => status == :matched) and report.verdict() != :tampered
        if report.new_receipt is some(receipt) { kept.push(receipt) }
        _ = tasks.sleep(1ms)
      }
    })
  })
}

test "checks that run while files expire and others are written never report tampering" {
  write_log()
  kept = [check_disk().receipt()]
  write_log()
  simulate(only: [], () => {
    _ = tasks.map([0, 1, 2, 3], task => {
      if task == 0 { write_log(expired: 4) }
      for number in 1..=4 {
        if task == 1 { grants.fake_folder().remove(name_of(number)) }
        expect check_against(kept, expired: 4).verdict() is not :tampered
        _ = tasks.sleep(1ms)
      }
    })
  })

  report = check_against(kept, expired: 4)
  expect chained(report) == [9, 8, 7, 6, 5] and statuses(report) == [:expired]
}

import logchain { Unparsed, Writer }
import system { FakeDisk }
import ./helpers { check_disk, entry_size, header_size, name_of, put_log, remove, true_file }

with Fs, Disk, FileInfo, FileControl = FakeDisk.new()

test "an empty folder starts at file 1, whatever else is in it" {
  Fs.files["notes.txt"] = []
  expect Writer.resume(check_disk()).file_name() == name_of(1)
}

test "a log carries on after a crash anywhere in its newest file, and is never accused" {
  count = each(1, 3)
  put_log(count)
  newest = true_file(count)
  for size in 0..=newest.size {
    Fs.files[name_of(count)] = newest[..size]
    remove(count + 1)
    writer = Writer.resume(check_disk())
    expect writer.file_name() == name_of(if size < header_size { count } else { count + 1 })
    Fs.files[writer.file_name()] = writer.header_entry()
    expect check_disk().verdict()
      == if size <= header_size or (size - header_size) % entry_size == 0 { :intact } else { :torn }
  }
}

test "the torn bytes of an old file can't be changed either" {
  put_log(1)
  Fs.files[name_of(1)].truncate(100)
  header = Writer.resume(check_disk()).header_entry()
  Fs.files[name_of(2)] = header
  Fs.files[name_of(1)][99] ^= 1
  expect check_disk().verdict() == :tampered
}

test "a writer won't follow or overwrite a newest file that wasn't accepted" {
  put_log(3)
  match each(0..4) {
    0 => Fs.files[name_of(3)][100] ^= 1
    1 => Fs.denied.push(name_of(3))
    2 => for number in 4..=5 { Fs.files[name_of(number)] = [] }
    else => {
      remove(3)
      Fs.files[name_of(1)] = true_file(3)
    }
  }

  expect Writer.resume(check_disk()) fails :newest_file_not_accepted
}

test "trouble in an old file doesn't stop the logging" {
  put_log(3)
  remove(2)
  expect Writer.resume(check_disk()).file_name() == name_of(4)
}

test "a newest file whose header's length overruns it isn't torn, and isn't written over" {
  put_log(3)
  length = u32(1 << 16)
  Fs.files[name_of(3)].store_be32(0, length)
  Fs.files[name_of(3)].store_be32(4, ~length)
  report = check_disk()
  expect Writer.resume(report).file_name() == name_of(4)
  expect report.unparsed == [Unparsed { name: name_of(3), reason: :malformed_entry(0) }]
}

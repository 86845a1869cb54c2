import io
import logchain { Gap, OutOfOrder, Replaced, Unparsed }
import /src/entry { no_hash }
import /src/header { Header }
import ./harm { Harm, Number, harm_file }
import ./helpers {
  chained, check_disk, disk_with_log, entry_size, foreign_file, header_size, log_files, name_of,
  remove, true_file,
}

with Fs, Disk, FileInfo, FileControl = disk_with_log(4)

test "an untouched log is intact" {
  report = check_disk()
  expect report.verdict() == :intact and chained(report) == [4, 3, 2, 1]
  expect logchain.decode_header(Fs.files[name_of(4)]).previous == report.chain[1].head
}

test "a removed file is missing" {
  number = each(1..4)
  remove(number)
  expect check_disk().missing == [Gap { first: number, last: number }]
}

test "swapped files are out of order" {
  files = log_files(4)
  Fs.files[name_of(2)] = files[2]
  Fs.files[name_of(3)] = files[1]
  expect check_disk().out_of_order == [
    OutOfOrder { name: name_of(2), belongs_at: 3 },
    OutOfOrder { name: name_of(3), belongs_at: 2 },
  ]
}

test "however the files are shuffled, just the moved ones are out of order" (
  swaps: List<(u8, u8)>,
) {
  files = log_files(6)
  var order: List<Int> = [1, 2, 3, 4, 5, 6]
  for (a, b) in swaps { order.swap(Int(a) % 6, Int(b) % 6) }
  for at, number in order { Fs.files[name_of(at + 1)] = files[number - 1] }
  report = check_disk()
  expect report.replaced == [] and report.missing == [] and report.unparsed == []
  expect chained(report) == [6, 5, 4, 3, 2, 1].filter(number => order[number - 1] == number)
  expect report.out_of_order.all(file => Fs.files[file.name] == files[file.belongs_at - 1])
}

test "a file that's rewritten with the same header and fresh hashes is replaced" {
  Fs.files[name_of(1)] = foreign_file(1)
  expect check_disk().replaced == [Replaced { name: name_of(1), reason: :head_differs }]
}

test "a file 1 that records a file before it is replaced, even if it's alone" {
  Fs.files = Map.of_pairs([(name_of(1), header.encode(Header { number: 1, previous: [7; 32] }).0)])
  report = check_disk()
  expect report.replaced == [Replaced { name: name_of(1), reason: :not_first }]
  expect report.chain.is_empty() and report.verdict() == :tampered
}

test "a change to any byte of any file is blamed on that file alone" {
  number = each(1..5)
  original = true_file(number)
  for at in 0..original.size {
    var changed = copy original
    changed[at] ^= 1
    Fs.files[name_of(number)] = changed
    report = check_disk()
    expect chained(report) == [4, 3, 2, 1].filter(other => other != number)
    expect report.verdict() == :tampered or number == 4 and report.verdict() == :unverified
    expect report.missing.is_empty()
  }
}

test "an old file that's cut anywhere is replaced, and not torn" {
  original = true_file(3)
  for size in 0..original.size {
    Fs.files[name_of(3)] = original[..size]
    expect check_disk().replaced == [
      Replaced {
        name: name_of(3),
        reason: if size < header_size { :emptied } else { :head_differs },
      },
    ]
  }
}

test "bytes added to an old file don't pass for a crash" {
  added = each("x", "\0")
  Fs.files[name_of(3)].extend(added)
  expect check_disk().replaced == [Replaced { name: name_of(3), reason: :head_differs }]
}

test "the newest file is torn wherever it's cut, with or without zeros after the cut" {
  original = true_file(4)
  zeros = each(0, 4096)
  for size in 0..original.size {
    Fs.files[name_of(4)] = concat([original[..size], List.filled(zeros, u8(0))])
    report = check_disk()
    complete = if size < header_size { 0 } else { size - (size - header_size) % entry_size }
    expect chained(report) == [4, 3, 2, 1]
    if size == complete and size > 0 and zeros == 0 {
      expect report.verdict() == :intact
    } else {
      expect report.verdict() == :torn and report.chain[0].torn_at == complete
    }
  }
}

test "a torn entry doesn't excuse an altered one before it" {
  Fs.files[name_of(4)].truncate(header_size + entry_size + 20)
  Fs.files[name_of(4)][header_size + 10] ^= 1
  expect check_disk().replaced
    == [Replaced { name: name_of(4), reason: :altered_entry(header_size) }]
}

test "a torn newest file still vouches for the one before it" {
  Fs.files[name_of(4)].truncate(header_size + 20)
  Fs.files[name_of(3)].truncate(header_size + entry_size)
  report = check_disk()
  expect report.replaced == [Replaced { name: name_of(3), reason: :head_differs }]
  expect report.chain[0].torn_at == header_size
}

test "emptying the newest file lets a cut in the one before it pass for a crash" {
  Fs.files[name_of(4)].clear()
  Fs.files[name_of(3)].truncate(header_size + 20)
  report = check_disk()
  expect chained(report) == [4, 3, 2, 1] and report.verdict() == :torn
}

test "whatever can't be parsed is listed, and the rest is still checked" {
  Fs.files["notes.txt"] = []
  Fs.files["{name_of(5)}/inner"] = []
  Fs.files[name_of(1)] = "This is plain text.".bytes
  Fs.denied.push(name_of(2))
  report = check_disk()
  expect chained(report) == [4, 3] and report.verdict() == :unverified
  expect report.unparsed == [
    Unparsed { name: name_of(5), reason: :not_a_file },
    Unparsed { name: name_of(2), reason: :unreadable(:denied) },
    Unparsed { name: name_of(1), reason: :malformed_entry(0) },
    Unparsed { name: "notes.txt", reason: :not_a_log_name },
  ]
}

test "a folder that can't be listed is a failure, and not an empty report" {
  Fs.failing_calls = [each(0, 1)]
  expect check_disk() fails io.Error { .. }
}

test "a failing disk never makes a log look tampered with, or intact" {
  Fs.failing_calls = [each(0..17)]
  report = check_disk() catch _ { return }
  expect report.verdict() == if report.chain.size == 4 { :intact } else { :unverified }
}

// These leave only files that can be read, and none with a number beyond the names in play.
type ReadableHarm = Harm
  where it is :remove | :move_to(_) | :cut_to(_) | :splice(_, _, _)
    or it is :overwrite(_) | :overwrite_with_entry(_) | :copy_in(1..=4) | :copy_in_foreign(1..=6)

test "whatever is done to the old files, each is listed once and a change is noticed" (
  harms: List<(Number, ReadableHarm)>,
) {
  files = log_files(4)
  for (number, harm) in harms.first_items(4) { harm_file(number, harm) }

  // The newest file is put back, since nothing vouches for it.
  Fs.files[name_of(4)] = files[3]
  report = check_disk()
  listed = report.chain.map(file => file.name)
    + report.out_of_order.map(file => file.name)
    + report.replaced.map(file => file.name)
    + report.unparsed.map(file => file.name)

  expect listed.sorted() == Fs.files.keys().sorted()

  changed = [1, 2, 3].filter(number => Fs.files.get(name_of(number)) != files[number - 1])
  if changed.last() is some(last) {
    expect report.verdict() == :tampered

    // The last file to have changed is named too, and file 4 stays in the chain. That's unless a
    // forged file under its own later name is now the newest, and a forged file 5 gets 4 blamed.
    accused = report.replaced.map(file => file.name) + report.out_of_order.map(file => file.name)
    has_new_end = [5, 6].any(number => has_number(Fs.files.get(name_of(number)) else [], number))
    if not (has_new_end and Fs.files.values().any(bytes => has_number(bytes, 5))) {
      expect accused.has(name_of(last)) == Fs.files.has(name_of(last))
      expect chained(report).has(4)
    }
  }
}

fn has_number(bytes: [u8], number: Int) -> Bool {
  found = logchain.decode_header(bytes) catch _ { return false }
  found.number == number
}

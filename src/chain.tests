import ./header { Header }
import ./report { Gap }
import ./scan { Ending }

// Stands for the scan of file `number` of a log. Each log has heads of its own.
fn scan_of(number: FileNumber, log: u8 = 0, ending: Ending = :clean) -> Scan {
  header = Header { number, previous: head_of(number - 1, log) }
  Scan { header, sound_size: 200, last_hash: [8; 32], ending, head: head_of(number, log) }
}

fn head_of(number: Int, log: u8) -> Hash {
  var head = entry.no_hash
  head[0] = u8(number)
  head[1] = log
  head
}

const no_header = Scan {
  header: none,
  sound_size: 0,
  last_hash: no_hash,
  ending: :torn,
  head: [9; 32],
}

// An untouched log of five files, by the numbers in their names.
fn five_files() -> Map<Int, Scan> { Map.of([1, 2, 3, 4, 5], number => (number, scan_of(number))) }

fn files_in(folder: Map<Int, Scan>) -> List<File> {
  folder.map((number, scan) => File { name: "{number}", contents: :scanned(number, scan) })
}

fn report_on(folder: Map<Int, Scan>, known: Known = Known {}) -> Report {
  rebuild(files_in(folder), known)
}

fn chained(report: Report) -> Text { report.chain.map(link => link.name).join(" ") }

test "an untouched log is chained from newest to oldest" {
  report = report_on(five_files())
  expect chained(report) == "5 4 3 2 1"
  new_receipt = Receipt { number: 5, size: 200, hash: [8; 32] }
  expect report == Report { chain: report.chain, new_receipt } and report.verdict() == :intact
  expect report.chain[0]
    == Link { name: "5", number: 5, previous: head_of(4, 0), head: head_of(5, 0), torn_at: none }
}

test "a torn file stays in the chain" {
  var folder = five_files()
  number = each(3, 5)
  folder[number] = scan_of(number, ending: :torn)
  report = report_on(folder)
  expect chained(report) == "5 4 3 2 1" and report.chain[5 - number].torn_at == 200
  expect report.verdict() == :torn
}

test "only the newest file may lack a whole header" {
  var folder = five_files()
  folder[6] = Scan { ..no_header, ending: each(:torn, :clean) }
  expect chained(report_on(folder)) == "6 5 4 3 2 1" and report_on(folder).chain[0].torn_at == 0
  folder[3] = no_header
  expect report_on(folder).replaced == [Replaced { name: "3", reason: :emptied }]
}

test "any two files that were swapped are out of order, and no others" {
  var folder = five_files()
  newer = each(2..6)
  older = each(1..newer)
  folder[older] = scan_of(newer)
  folder[newer] = scan_of(older)
  report = report_on(folder)
  expect report.chain.size == 3 and report.missing.is_empty() and report.verdict() == :tampered
  expect report.out_of_order == [
    OutOfOrder { name: "{older}", belongs_at: newer },
    OutOfOrder { name: "{newer}", belongs_at: older },
  ]
}

test "a file from another log is blamed alone, whatever its number there" {
  var folder = five_files()
  number = each(1..9)
  folder[3] = scan_of(number, log: 1)
  report = report_on(folder)
  reason: ReplacedReason = if number == 3 { :head_differs } else { :wrong_number(number) }
  expect chained(report) == "5 4 2 1" and report.replaced == [Replaced { name: "3", reason }]
  expect report.missing.is_empty() and report.verdict() == :tampered
}

test "a later file can't vouch for a file 1 that records a file before it" {
  var folder = five_files()
  folder[1] = Scan { ..scan_of(1), header: Header { number: 1, previous: [7; 32] } }
  report = report_on(folder)
  expect chained(report) == "5 4 3 2"
  expect report.replaced == [Replaced { name: "1", reason: :not_first }]
}

test "a copy doesn't displace its original" {
  var folder = five_files()
  number = each(1, 2, 4, 5)
  folder[3] = scan_of(number)
  report = report_on(folder)
  expect chained(report) == "5 4 2 1"
  expect report.replaced == [Replaced { name: "3", reason: :wrong_number(number) }]
}

test "a file that was moved aside for a forgery is found" {
  var folder = five_files()
  folder[9] = scan_of(3)
  folder[3] = scan_of(3, log: 1)
  report = report_on(folder)
  expect report.out_of_order == [OutOfOrder { name: "9", belongs_at: 3 }]
  expect report.replaced == [Replaced { name: "3", reason: :head_differs }]
}

test "damage to one file doesn't hide that the one before it was replaced" {
  var folder = five_files()
  folder[5] = scan_of(5, ending: :malformed)
  folder[4] = scan_of(4, log: 1)
  folder[2] = scan_of(2, ending: :mismatch)
  report = report_on(folder)
  expect chained(report) == "3 1"
  expect report.unparsed == [Unparsed { name: "5", reason: :malformed_entry(200) }]
  expect report.replaced == [
    Replaced { name: "4", reason: :head_differs },
    Replaced { name: "2", reason: :altered_entry(200) },
  ]
}

test "a damaged file's forged header is believed, and gets the one before it blamed too" {
  var folder = five_files()
  folder[3] = scan_of(3, log: 1, ending: :malformed)
  report = report_on(folder)
  expect chained(report) == "5 4 1"
  expect report.replaced == [
    Replaced { name: "3", reason: :damaged(200) },
    Replaced { name: "2", reason: :head_differs },
  ]
}

test "a forged file that claims to follow the newest doesn't get the newest blamed" {
  var folder = five_files()
  folder[5] = scan_of(5, ending: each(:clean, :torn))
  folder[2] = Scan { ..scan_of(6), header: Header { number: 6, previous: head_of(1, 0) } }
  report = report_on(folder)
  expect report.out_of_order == [OutOfOrder { name: "2", belongs_at: 6 }]
  expect chained(report) == "5 4 3 1" and report.replaced.is_empty()
}

test "forged later files can't shield a change, even if a power cut damaged the newest's end" {
  var folder = five_files()
  folder[6] = each(scan_of(6), scan_of(6, ending: :malformed), no_header)
  folder[1] = scan_of(7, log: 1)
  folder[2] = scan_of(6, log: 1)
  folder[3] = scan_of(5, log: 1)
  folder[4] = scan_of(4, log: 1)
  report = report_on(folder)
  expect report.chain.any(link => link.name == "5")
  expect report.replaced.has(Replaced { name: "4", reason: :head_differs })
}

test "sound entries with no header aren't a torn header" {
  var folder = five_files()
  folder[5] = Scan { ..no_header, sound_size: 50 }
  expect report_on(folder).unparsed == [Unparsed { name: "5", reason: :not_a_header }]
}

test "removed files are missing, and the chain carries on below them" {
  var folder = five_files()
  folder.retain((number, _) => number is 2 | 5)
  report = report_on(folder)
  expect chained(report) == "5 2" and report.verdict() == :tampered
  expect report.missing == [Gap { first: 3, last: 4 }, Gap { first: 1, last: 1 }]
}

test "renumbering the later files doesn't hide a removal" {
  report = report_on(Map.of_pairs([(1, scan_of(1)), (2, scan_of(3)), (3, scan_of(4))]))
  expect report.missing == [Gap { first: 2, last: 2 }]
  expect report.out_of_order.map(file => file.belongs_at) == [4, 3]
}

test "a file that's only renamed leaves nothing missing" {
  var folder = five_files()
  number = each(1..6)
  _ = folder.swap_remove(number)
  folder[9] = scan_of(number)
  report = report_on(folder)
  expect report.out_of_order == [OutOfOrder { name: "9", belongs_at: number }]
  expect report.missing.is_empty()
}

test "a file that can't be read isn't missing, and isn't called tampered or intact" {
  report = rebuild([
    File { name: "1", contents: :skipped(1, :unreadable(:denied)) },
    File { name: "2", contents: :scanned(2, scan_of(2)) },
  ])

  expect chained(report) == "2" and report.verdict() == :unverified
}

expect rebuild([]).verdict() == :empty

test "an empty file isn't the newest if a later one was moved below it" {
  var folder = five_files()
  folder[4] = no_header
  folder[2] = scan_of(5)
  folder[3] = scan_of(4)
  _ = folder.swap_remove(5)
  expect report_on(folder).replaced == [Replaced { name: "4", reason: :emptied }]
}

test "a later file that doesn't vouch for the forged ones doesn't get them believed" {
  var folder = five_files()
  (number, added) = each((7, no_header), (8, scan_of(8, log: 2)))
  folder[number] = added
  folder[1] = scan_of(6, log: 1)
  folder[2] = scan_of(5, log: 1)
  folder[4] = scan_of(4, log: 1)
  report = report_on(folder)
  expect chained(report) == "{number} 5 3"
  expect report.replaced.has(Replaced { name: "4", reason: :head_differs })
}

test "each number that the log is known to reach is missing if it has no file" {
  reach = each(6, 7, Int.max_value())
  report = report_on(five_files(), Known { reach })
  expect chained(report) == "5 4 3 2 1" and report.missing == [Gap { first: 6, last: reach }]
  expect report_on(five_files(), Known { reach: each(1, 5) }) == report_on(five_files())
}

test "an empty file isn't the newest if the log is known to reach further" {
  var folder = five_files()
  folder[5] = no_header
  expect report_on(folder, Known { reach: 6 }).replaced
    == [Replaced { name: "5", reason: :emptied }]
}

fn breaking(numbers: [Int]) -> Known {
  Known { reach: numbers.max() else 0, broken: Set.of(numbers) }
}

test "a file that breaks a receipt is replaced, even if it's the newest, torn or malformed" {
  var folder = five_files()
  number = each(3, 5)
  folder[number] = scan_of(number, ending: each(:clean, :torn, :malformed))
  report = report_on(folder, breaking([number]))
  expect report.replaced == [Replaced { name: "{number}", reason: :breaks_receipt }]
  expect report.chain.size == 4 and report.unparsed == [] and report.malformed_heads.is_empty()
}

test "a file that's replaced or out of order anyway keeps that" {
  var folder = five_files()
  folder[4] = each(
    scan_of(4, log: 1),
    scan_of(4, log: 1, ending: :malformed),
    scan_of(4, ending: :mismatch),
    scan_of(5),
    scan_of(6),
    no_header,
  )
  without = report_on(folder)
  expect report_on(folder, breaking([4])) == without

  // That's so even if the header that shows it is in a file that breaks a receipt too.
  report = report_on(folder, breaking([4, 5]))
  expect report.out_of_order == without.out_of_order
  expect report.replaced.filter(file => file.name != "5") == without.replaced
}

test "a forged newest file that breaks a receipt doesn't get the one before it blamed" {
  var folder = five_files()
  folder[4] = scan_of(4, ending: each(:clean, :malformed))
  folder[5] = scan_of(5, log: 1)
  expect report_on(folder, breaking([5])).replaced
    == [Replaced { name: "5", reason: :breaks_receipt }]
}

test "a header that a matched receipt covers is believed, though its file breaks another" {
  var folder = five_files()
  folder[4] = scan_of(4, log: 1)
  matched = [Receipt { number: 5, size: header.entry_size, hash: [1; 32] }]
  files =
    files_in(folder).map(file => if file.name == "5" { File { ..file, matched } } else { file })
  expect rebuild(files, breaking([5])).replaced == [
    Replaced { name: "5", reason: :breaks_receipt },
    Replaced { name: "4", reason: :head_differs },
  ]
}

test "a file that was moved aside for a forgery is found by its receipt" {
  var folder = five_files()
  folder[9] = scan_of(5)
  folder[5] = scan_of(5, log: 1)
  report = report_on(folder, breaking([5]))
  expect report.out_of_order == [OutOfOrder { name: "9", belongs_at: 5 }]
  expect chained(report) == "4 3 2 1"
}

// Follows the chain of entries through one file, which arrives in chunks of any size.

must only panic explicitly

part scan_lemmas

import sha256 { Sha256, sha256_of }
import ./entry { Hash, no_hash }
import ./header { Header }
import ./partial { Partial }
import ./receipt { CoveredSize, Receipt }

// What follows a file's last sound entry.
pub type Ending =
  | clean      // Nothing does.
  | torn       // An entry that wasn't all written, or zeros, or one and then the other.
  | malformed  // Something that isn't an entry, or part of a first one that's no header.
  | mismatch   // A complete entry with the wrong hash.

pub data Scan {
  header: Header?,  // none unless the first entry is sound, and is a header
  sound_size: Int,  // how many bytes the sound entries take up, counting the header
  last_hash: Hash,  // that of the last sound entry
  ending: Ending,
  // The hash of the file's head, which is its last sound entry's hash and all the bytes after it.
  // Those are included so that nobody can later change them and have that pass for a crash. It's
  // zeros after a mismatch, since no writer follows such a file.
  head: Hash,
} where @header is none or CoveredSize.of(sound_size) is not none

// A tear leaves a file sound, since every entry that was completed is still there.
pub fn Scan.is_sound(self) -> Bool { @ending is :clean | :torn }

// Covers the file's sound entries, if the first is a header.
pub fn Scan.receipt(self) -> Receipt? {
  claim every file: List<u8> {
    every receipt: Receipt {
      if is_scan_of(self, file) { (result == some(receipt)) == gives(file, receipt) }
    }
  }

  found = try @header
  Receipt { number: found.number, size: @sound_size, hash: @last_hash }
}

type State =
  | between(List<u8>)  // This much of the next entry has come, short of its length fields.
  | in_entry(Partial)
  | in_zeros(Sha256)   // The file is torn if it's zeros to the end. This is hashing its head.
  | malformed(Sha256)  // This is hashing its head too.
  | mismatch

// Between chunks it holds less than 1 KiB of the file, whatever that contains.
pub type Scanner {
  start: List<u8> = [],  // the bytes that a header would take up
  last_hash: Hash = no_hash,
  sound_size: Int = 0,
  state: State = :between([]),
  pub readonly seen: ProofOnly<List<u8>> = proof_only([]),
}
  claim @start.size + held_by(@state) < 1024
  claim @last_hash[..] == stop_of(no_hash, @seen).last_hash
  claim @sound_size == @seen.size - stop_of(no_hash, @seen).rest.size
  claim is_state_at(@state, stop_of(no_hash, @seen))
  claim @start == @seen[..min(@seen.size, header.entry_size)]
  claim if @state is :in_zeros(head) | :malformed(head) and @seen.size < max_hashed_size {
    head.has_input(stop_of(no_hash, @seen).last_hash + stop_of(no_hash, @seen).rest)
  }

pub fn Scanner.new() -> Scanner {
  claim result.seen.size == 0

  Scanner {}
}

pub fn Scanner.push(edit self, chunk: [u8]) {
  claim @seen == old @seen + chunk

  var rest = chunk
  if @state is :in_entry(partial) and partial.missing < chunk.size {
    count = partial.missing
    @push_piece(chunk[..count])
    rest = chunk[count..]
  }

  @push_piece(rest)
}

// Takes any bytes, except that they have to stop at the end of an entry that it's in.
fn Scanner.push_piece(edit self, piece: [u8]) {
  proved require if @state is :in_entry(partial) { piece.size <= partial.missing }

  claim @seen == old @seen + piece
  claim if old @state is :in_entry(partial) and piece.size == partial.missing {
    @state is not :in_entry(_)
  }

  spec stop = stop_of(no_hash, @seen)
  proof scan_resumes(no_hash, @seen, piece)
  proof fault_is_final(stop.last_hash, stop.rest, piece)
  @seen = proof_only(@seen + piece)
  @start.extend(piece.first_items(header.entry_size - @start.size))

  if @state is :between(pending) {
    bytes = pending + piece
    (size, fault) = follow(edit @last_hash, bytes)
    @sound_size = offset_after(@sound_size, size)
    @state = state_after(fault, @last_hash, bytes[size..])
  } else if edit @state is :in_entry(partial) {
    partial.add(piece)
    if partial.missing > 0 { return }
    @last_hash = partial.finish() catch fault {
      @state = match fault {
        :blank => :in_zeros(partial.head_hasher())
        :mismatch => :mismatch
        :malformed | :overrun => :malformed(partial.head_hasher())
      }

      return
    }

    @sound_size = offset_after(@sound_size, partial.size)
    @state = :between([])
  } else if edit @state is :in_zeros(head) {
    head.add(piece)
    if not entry.is_zeros(piece) { @state = :malformed(head) }
  } else if edit @state is :malformed(head) {
    head.add(piece)
  }
}

fn offset_after(start: Int, size: Int) -> Int {
  start.checked_add(size) else panic("no file holds 2^63 bytes")
}

pub fn Scanner.finish(self) -> Scan {
  // The answer is about the file's bytes, however they were split into chunks.
  claim is_scan_of(result, @seen)

  var ending: Ending = match @state {
    :between(pending) => if pending.is_empty() { :clean } else { :torn }
    :in_entry(_) | :in_zeros(_) => :torn
    :malformed(_) => :malformed
    :mismatch => :mismatch
  }

  // A crash can't change a header's length, and what follows a false one may be entries.
  has_other_length = entry.stated_size(@start) is some(size) and size != header.entry_size
  if ending is :torn and @sound_size == 0 and has_other_length { ending = :malformed }

  head = match @state {
    :between(pending) => entry.hash_after(@last_hash, pending)
    :in_entry(partial) => partial.head_hasher().digest()
    :in_zeros(hasher) | :malformed(hasher) => hasher.digest()
    :mismatch => no_hash
  }

  found: Header? = header.decode(@start) catch _ { none }
  Scan { header: found, sound_size: @sound_size, last_hash: @last_hash, ending, head }
}

// Moves `last_hash` past the sound entries at the start of `bytes`. Returns their total size, and
// why it stopped there.
fn follow(edit last_hash: Hash, bytes: [u8]) -> (Size, entry.Fault) {
  spec stop = stop_of(old last_hash, bytes)
  claim result.0 <= bytes.size
    and bytes[result.0..] == stop.rest
    and last_hash[..] == stop.last_hash
  claim entry.fault_of(stop.last_hash, stop.rest) == some(result.1)

  var at: Size = 0
  loop {
    // Scanning what's left stops where scanning the whole does.
    invariant at <= bytes.size and stop_of(last_hash, bytes[at..]) == stop

    next = entry.decode(last_hash, bytes[at..]) catch fault { return (at, fault) }
    last_hash = next.hash
    at += next.size()
  }
}

fn state_after(fault: entry.Fault, last_hash: Hash, rest: [u8]) -> State {
  proved require entry.fault_of(last_hash, rest) == some(fault)

  claim is_state_at(result, Stop { last_hash: last_hash[..], rest })
  claim if result is :in_zeros(head) | :malformed(head) { head.has_input(last_hash[..] + rest) }

  match fault {
    :overrun => if entry.stated_size(rest) is some(size) {
      :in_entry(Partial.new(last_hash, size, rest))
    } else {
      :between(rest)
    }
    :blank | :malformed => {
      var head = Sha256.new()
      head.add(last_hash)
      head.add(rest)
      if fault is :blank { :in_zeros(head) } else { :malformed(head) }
    }
    :mismatch => :mismatch
  }
}

// The claims above are written in terms of these definitions.

// std's claims about SHA-256 stop short of 2^60 bytes.
pub const max_hashed_size = 1 << 59

pub spec fn is_scan_of(scan: Scan, file: [u8]) -> Bool {
  scan.ending == ending_of(file)
    and scan.sound_size == sound_size_of(file)
    and scan.last_hash[..] == stop_of(no_hash, file).last_hash
    and header.is_found_in(scan.header, file)
    and (ending_of(file) is :mismatch
      or file.size >= max_hashed_size
      or scan.head[..] == head_of(file))
}

// Whether this is the receipt for all of the file's sound entries.
pub spec fn gives(file: [u8], receipt: Receipt) -> Bool {
  header.starts_with_header(file)
    and header.number_of(file) == receipt.number
    and sound_size_of(file) == receipt.size
    and stop_of(no_hash, file).last_hash == receipt.hash[..]
}

// Whether the file begins with bytes that give this receipt. What follows them plays no part.
pub spec fn matches(file: [u8], receipt: Receipt) -> Bool {
  receipt.size <= file.size and gives(file[..receipt.size], receipt)
}

pub spec fn ends_soundly(file: [u8]) -> Bool { ending_of(file) is :clean | :torn }

pub spec fn sound_size_of(file: [u8]) -> Int { file.size - stop_of(no_hash, file).rest.size }

pub spec fn head_of(file: [u8]) -> [u8] {
  stop = stop_of(no_hash, file)
  sha256_of(stop.last_hash + stop.rest)
}

// Where a run of sound entries stops: the hash of the last one, and the bytes after it.
pub spec data Stop { last_hash: List<u8>, rest: List<u8> }

pub spec fn stop_of(previous: [u8], bytes: [u8]) -> Stop {
  claim entry.fault_of(result.last_hash, result.rest) is not none
  claim result.rest.size <= bytes.size
  claim if result.rest.size == bytes.size { result.rest == bytes and result.last_hash == previous }
  decreases bytes.size

  if entry.fault_of(previous, bytes) is not none {
    return Stop { last_hash: previous, rest: bytes }
  }

  stop_of(entry.stored_hash(bytes), bytes[entry.size_of(bytes)..])
}

pub spec fn ending_of(file: [u8]) -> Ending {
  stop = stop_of(no_hash, file)
  if stop.rest.size == 0 { return :clean }
  match entry.fault_of(stop.last_hash, stop.rest) {
    some(:malformed) => :malformed
    some(:mismatch) => :mismatch
    else => {
      has_other_length = entry.has_length(file) and entry.size_of(file) != header.entry_size
      if stop.rest.size == file.size and has_other_length { :malformed } else { :torn }
    }
  }
}

spec fn held_by(state: State) -> Int {
  match state {
    :between(pending) => pending.size
    :in_entry(partial) => partial.tail.size
    :in_zeros(_) | :malformed(_) | :mismatch => 0
  }
}

spec fn is_state_at(state: State, stop: Stop) -> Bool {
  fault = entry.fault_of(stop.last_hash, stop.rest)
  match state {
    :between(pending) => pending == stop.rest and pending.size < entry.prefix_size
    :in_entry(partial) =>
      partial.previous == stop.last_hash and partial.seen == stop.rest and partial.missing > 0
    :in_zeros(_) => fault is some(:blank)
    :malformed(_) => fault is some(:malformed)
    :mismatch => fault is some(:mismatch)
  }
}

// Follows the chain of entries through one file, which arrives in chunks of any size.

must only panic explicitly

part scan_lemmas

import sha256 { Sha256, sha256_of }
import ./entry { Hash, no_hash }
import ./header { Header }

// What follows a file's last sound entry.
pub type Ending =
  | clean      // Nothing does.
  | torn       // An entry that wasn't all written, or zeros, or one and then the other.
  | malformed  // Something that isn't an entry, or part of a first one that's no header.
  | mismatch   // A complete entry with the wrong hash.

pub data Scan {
  header: Header?,  // none unless the first entry is sound, and is a header
  sound_size: Int,  // how many bytes the sound entries take up, counting the header
  ending: Ending,
  // The hash of the file's head, which is its last sound entry's hash and any torn bytes after it.
  // Those are included so that nobody can later add bytes to a file and have them pass for a crash.
  head: Hash,
}

// A tear leaves a file sound, since every entry that was completed is still there.
pub fn Scan.is_sound(self) -> Bool { @ending is :clean | :torn }

type State =
  | reading
  | in_zeros(Sha256)  // The file is torn if it's zeros to the end. This is hashing its head.
  | malformed
  | mismatch

// Between chunks it holds less than 1 KiB of the file, whatever that contains.
pub type Scanner {
  start: List<u8> = [],  // the bytes that a header would take up
  last_hash: Hash = no_hash,
  sound_size: Int = 0,
  pending: List<u8> = [],
  state: State = :reading,
  pub readonly seen: ProofOnly<List<u8>> = proof_only([]),
}
  claim @start.size + @pending.size < 1024
  claim @last_hash[..] == stop_of(no_hash, @seen).last_hash
  claim @sound_size == @seen.size - stop_of(no_hash, @seen).rest.size
  claim is_state_at(@state, stop_of(no_hash, @seen))
  claim if @state is :reading { @pending == stop_of(no_hash, @seen).rest }
  claim @start == @seen[..min(@seen.size, header.entry_size)]
  claim if @state is :in_zeros(head) and @seen.size < max_hashed_size {
    head.has_input(stop_of(no_hash, @seen).last_hash + stop_of(no_hash, @seen).rest)
  }

pub fn Scanner.new() -> Scanner {
  claim result.seen.size == 0

  Scanner {}
}

pub fn Scanner.push(edit self, chunk: [u8]) {
  claim @seen == old @seen + chunk

  spec stop = stop_of(no_hash, @seen)
  proof scan_resumes(no_hash, @seen, chunk)
  proof fault_is_final(stop.last_hash, stop.rest, chunk)
  @seen = proof_only(@seen + chunk)
  @start.extend(chunk.first_items(header.entry_size - @start.size))

  if @state is :reading {
    @pending.extend(chunk)
    (size, fault) = follow(edit @last_hash, @pending)
    @sound_size = @sound_size.checked_add(size) else panic("no file holds 2^63 bytes")
    @pending.remove_range(0, size)
    @state = state_after(fault, @last_hash, @pending)
  } else if edit @state is :in_zeros(head) {
    if entry.is_zeros(chunk) {
      spec before = head
      head.add(chunk)
      proof if @seen.size < max_hashed_size {
        head.add_appends_input(before, stop.last_hash + stop.rest, chunk)
      }
    } else {
      @state = :malformed
    }
  }
}

pub fn Scanner.finish(self) -> Scan {
  // The answer is about the file's bytes, however they were split into chunks.
  claim is_scan_of(result, @seen)

  var ending: Ending = match @state {
    :reading => if @pending.is_empty() { :clean } else { :torn }
    :in_zeros(_) => :torn
    :malformed => :malformed
    :mismatch => :mismatch
  }

  // A crash can't change a header's length, and what follows a false one may be entries.
  has_other_length = entry.stated_size(@start) is some(size) and size != header.entry_size
  if ending is :torn and @sound_size == 0 and has_other_length { ending = :malformed }

  head = match @state {
    :reading => entry.hash_after(@last_hash, @pending)
    :in_zeros(hasher) => hasher.digest()
    :malformed | :mismatch => no_hash
  }

  found: Header? = header.decode(@start) catch _ { none }
  Scan { header: found, sound_size: @sound_size, ending, head }
}

// Moves `last_hash` past the sound entries at the start of `bytes`. Returns their total size, and
// why it stopped there.
fn follow(edit last_hash: Hash, bytes: [u8]) -> (Size, entry.Fault) {
  spec stop = stop_of(old last_hash, bytes)
  claim result.0 <= bytes.size
    and bytes[result.0..] == stop.rest
    and last_hash[..] == stop.last_hash
  claim entry.fault_of(stop.last_hash, stop.rest) == some(result.1)

  var at: Size = 0
  loop {
    // Scanning what's left stops where scanning the whole does.
    invariant at <= bytes.size and stop_of(last_hash, bytes[at..]) == stop

    next = entry.decode(last_hash, bytes[at..]) catch fault { return (at, fault) }
    last_hash = next.hash
    at += next.size()
  }
}

fn state_after(fault: entry.Fault, last_hash: Hash, rest: [u8]) -> State {
  claim if result is :in_zeros(head) { head.has_input(last_hash[..] + rest) }

  match fault {
    :overrun => :reading
    :blank => {
      var head = Sha256.new()
      head.add(last_hash)
      head.add(rest)
      :in_zeros(head)
    }
    :malformed => :malformed
    :mismatch => :mismatch
  }
}

// The claims above are written in terms of these definitions.

// std's claims about SHA-256 stop short of 2^60 bytes.
pub const max_hashed_size = 1 << 59

pub spec fn is_scan_of(scan: Scan, file: [u8]) -> Bool {
  scan.ending == ending_of(file)
    and scan.sound_size == sound_size_of(file)
    and header.is_found_in(scan.header, file)
    and (not ends_soundly(file) or file.size >= max_hashed_size or scan.head[..] == head_of(file))
}

pub spec fn ends_soundly(file: [u8]) -> Bool { ending_of(file) is :clean | :torn }

pub spec fn sound_size_of(file: [u8]) -> Int { file.size - stop_of(no_hash, file).rest.size }

pub spec fn head_of(file: [u8]) -> [u8] {
  stop = stop_of(no_hash, file)
  sha256_of(stop.last_hash + stop.rest)
}

// Where a run of sound entries stops: the hash of the last one, and the bytes after it.
pub spec data Stop { last_hash: List<u8>, rest: List<u8> }

pub spec fn stop_of(previous: [u8], bytes: [u8]) -> Stop {
  claim entry.fault_of(result.last_hash, result.rest) is not none
  claim result.rest.size <= bytes.size
  claim if result.rest.size == bytes.size { result.rest == bytes and result.last_hash == previous }
  decreases bytes.size

  if entry.fault_of(previous, bytes) is not none {
    return Stop { last_hash: previous, rest: bytes }
  }

  stop_of(entry.stored_hash(bytes), bytes[entry.size_of(bytes)..])
}

pub spec fn ending_of(file: [u8]) -> Ending {
  stop = stop_of(no_hash, file)
  if stop.rest.size == 0 { return :clean }
  match entry.fault_of(stop.last_hash, stop.rest) {
    some(:malformed) => :malformed
    some(:mismatch) => :mismatch
    else => {
      has_other_length = entry.has_length(file) and entry.size_of(file) != header.entry_size
      if stop.rest.size == file.size and has_other_length { :malformed } else { :torn }
    }
  }
}

spec fn is_state_at(state: State, stop: Stop) -> Bool {
  fault = entry.fault_of(stop.last_hash, stop.rest)
  match state {
    :reading => fault is some(:overrun)
    :in_zeros(_) => fault is some(:blank)
    :malformed => fault is some(:malformed)
    :mismatch => fault is some(:mismatch)
  }
}

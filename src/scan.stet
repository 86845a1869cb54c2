// Follows the chain of entries through one file, which arrives in chunks of any size.

must only panic explicitly

import sha256 { Sha256 }
import ./entry { Hash, no_hash }
import ./header { Header }

// What follows a file's last sound entry.
pub type Ending =
  | clean      // Nothing does.
  | torn       // The start of an entry, or zeros, or one and then the other.
  | malformed  // Something that isn't an entry.
  | mismatch   // A complete entry with the wrong hash.

pub data Scan {
  header: Header?,  // none unless the first entry is sound, and is a header
  sound_size: Int,  // how many bytes the sound entries take up, counting the header
  ending: Ending,
  // The hash of the file's head, which is its last sound entry's hash and any torn bytes after it.
  // Those are included so that nobody can later add bytes to a file and have them pass for a crash.
  head: Hash,
}

type State =
  | reading
  | in_zeros(Sha256)  // The file is torn if it's zeros to the end. This is hashing its head.
  | malformed
  | mismatch

// Holds no more of a file than one entry and one chunk.
pub type Scanner {
  header: Header? = none,
  last_hash: Hash = no_hash,
  sound_size: Int = 0,
  pending: List<u8> = [],
  state: State = :reading,
}

pub fn Scanner.new() -> Scanner { Scanner {} }

pub fn Scanner.push(edit self, chunk: [u8]) {
  if @state is :reading {
    @pending.extend(chunk)
    if @sound_size == 0 {
      @header = header.decode(@pending) catch _ { none }
    }

    (size, fault) = follow(edit @last_hash, @pending)
    @sound_size = @sound_size.checked_add(size) else panic("no file holds 2^63 bytes")
    @pending.remove_range(0, size)
    @state = state_after(fault, @last_hash, @pending)
  } else if edit @state is :in_zeros(head) {
    if entry.is_zeros(chunk) { head.add(chunk) } else { @state = :malformed }
  }
}

pub fn Scanner.finish(self) -> Scan {
  ending: Ending = match @state {
    :reading => if @pending.is_empty() { :clean } else { :torn }
    :in_zeros(_) => :torn
    :malformed => :malformed
    :mismatch => :mismatch
  }

  head = match @state {
    :reading => entry.hash_after(@last_hash, @pending)
    :in_zeros(hasher) => hasher.digest()
    :malformed | :mismatch => no_hash
  }

  Scan { header: @header, sound_size: @sound_size, ending, head }
}

// Moves `last_hash` past the sound entries at the start of `bytes`. Returns their total size, and
// why it stopped there.
fn follow(edit last_hash: Hash, bytes: [u8]) -> (Size, entry.Fault) {
  claim result.0 <= bytes.size

  var at: Size = 0
  loop {
    next = entry.decode(last_hash, bytes[at..]) catch fault { return (at, fault) }
    last_hash = next.hash
    at += next.size()
  }
}

fn state_after(fault: entry.Fault, last_hash: Hash, rest: [u8]) -> State {
  match fault {
    :overrun => :reading
    :blank => {
      var head = Sha256.new()
      head.add(last_hash)
      head.add(rest)
      :in_zeros(head)
    }
    :malformed => :malformed
    :mismatch => :mismatch
  }
}

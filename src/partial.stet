// Checks an entry that arrives in pieces, without holding it, since its length may be 4 GiB.

must only panic explicitly

import sha256 { Sha256 }
import ./entry { Fault, Hash, lost_sector }

// That's enough to find a lost sector that spans two pieces, and to read the entry's hash.
const max_tail_size = 512

pub type Partial {
  pub readonly size: Int,       // of the whole entry
  pub readonly missing: Int,    // how many of its bytes are still to come
  pub readonly tail: List<u8>,  // the last that came
  hasher: Sha256,               // which has had all that came before those
  has_lost_sector: Bool,
  pub readonly previous: ProofOnly<List<u8>>,
  pub readonly seen: ProofOnly<List<u8>>,
}
  claim entry.has_length(@seen) and @size == entry.size_of(@seen)
  claim 0 <= @missing == @size - @seen.size
  claim @tail.size == min(@seen.size, max_tail_size) and @tail == @seen[@seen.size - @tail.size..]
  claim @previous.size == 32 and @hasher.has_input(@previous + @seen[..@seen.size - @tail.size])
  claim @has_lost_sector == @seen.contains(lost_sector[..])

// Starts on an entry of this size, which follows one whose hash is `previous`.
pub fn Partial.new(previous: Hash, size: Int, start: [u8]) -> Partial {
  proved require entry.has_length(start) and start.size <= size == entry.size_of(start)

  claim result.previous == previous[..] and result.seen == start

  var hasher = Sha256.new()
  hasher.add(previous)
  tail = start.last_items(max_tail_size)
  hasher.add(start[..start.size - tail.size])
  Partial {
    size,
    missing: size - start.size,
    tail,
    hasher,
    has_lost_sector: start.contains(lost_sector),
    previous: proof_only(previous[..]),
    seen: proof_only(start),
  }
}

pub fn Partial.add(edit self, piece: [u8]) {
  proved require piece.size <= @missing

  claim @previous == old @previous and @seen == old @seen + piece

  proof sector_is_in_a_part(@seen, piece, @seen.size - @tail.size)
  @seen = proof_only(@seen + piece)
  @missing -= piece.size
  @tail.extend(piece)
  @has_lost_sector = @has_lost_sector or @tail.contains(lost_sector)

  extra = max(@tail.size - max_tail_size, 0)
  @hasher.add(@tail[..extra])
  @tail.remove_range(0, extra)
}

// Returns the hash of an entry that's all there, or fails as `entry.decode` would.
pub fn Partial.finish(self) -> Hash fails Fault {
  proved require @missing == 0

  claim succeeds == (entry.fault_of(@previous, @seen) is none)
  claim if fails fault { entry.fault_of(@previous, @seen) == some(fault) }
  claim if succeeds { result[..] == entry.stored_hash(@seen) }

  end = @tail.size - 1
  if @tail[end] != entry.end_mark {
    fail if @tail[end] == 0 { :blank } else { :malformed }
  }

  proof @hasher.digest_after_matches_spec(
    @previous + @seen[..@seen.size - @tail.size],
    @tail[..end - 32],
  )
  hash = @hasher.digest_with(@tail[..end - 32])
  if hash[..] != @tail[end - 32..end] {
    fail if @has_lost_sector { :blank } else { :mismatch }
  }

  hash
}

// Starts on the head of a file that's torn or malformed in this entry.
pub fn Partial.head_hasher(self) -> Sha256 {
  claim result.has_input(@previous + @seen)

  var head = @hasher
  head.add(@tail)
  head
}

// A lost sector that ends in a new piece starts in that piece or in the tail before it.
proof fn sector_is_in_a_part(seen: [u8], piece: [u8], tail_start: Int) {
  require tail_start == max(seen.size - max_tail_size, 0)

  claim (seen + piece).contains(lost_sector[..])
    == (seen.contains(lost_sector[..]) or (seen[tail_start..] + piece).contains(lost_sector[..]))

  prove every at in tail_start..seen.size + piece.size + 1 {
    appears_at(seen + piece, lost_sector[..], at)
      == appears_at(seen[tail_start..] + piece, lost_sector[..], at - tail_start)
  }
}

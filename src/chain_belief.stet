// Decides which header is believed about each file. Nothing else in the walk does.
//
// The walk goes from newest to oldest. It asks for each file's witness, places the file by that,
// and then has the file's own header heard, which may make it the witness for the next. Where
// headers disagree about a file, the first of these wins:
//
//   1. The next file's header, if that file matches a receipt, whatever else became of it.
//   2. The last header that was believed, if it's anchored.
//   3. The file's own header, if it has the number in the file's name.
//   4. The last header that was believed, though it isn't anchored.
//
// A file that won't parse doesn't get the benefit of 3.

part of chain

// A header that's believed.
data Witness {
  number: FileNumber,
  previous: Hash?,  // the head that it says comes before its file, or none if a crash tore it
  // Its file is under its own name, or the next file is anchored and records its head.
  is_anchored: Bool,
  is_matched: Bool = false,  // It's known from a receipt that its file matches.
}

data Belief {
  latest: Witness? = none,
  // The witness to each file's head, by that file's number. The matched ones are there from the
  // start, and are never replaced.
  witnesses: Map<Int, Witness> = Map(),
  // The files that matched receipts cover through one header after another. This only says whether
  // their headers are believed, and no file is placed by it.
  covered_heads: Set<Hash> = Set(),
}

// What the receipts show before any file is placed. It takes the files in the order of the walk.
fn Belief.from_receipts(files: [File]) -> Belief {
  claim is_starting_belief(result, files)

  var belief = Belief {}
  for file in files {
    :scanned(number, scan) = file.contents else continue
    previous = scan.header?.previous else continue
    is_matched = not file.matched.is_empty() and scan.header?.number == number
    if is_matched {
      belief.witnesses[number - 1] = Witness { number, previous, is_anchored: true, is_matched }
    }

    if (is_matched or belief.covered_heads.has(scan.head)) and previous != no_hash {
      belief.covered_heads.add(previous)
    }
  }

  belief
}

// The header that this file has to fit, or none if nothing counts against it.
fn Belief.witness_for(self, file: File, chain: [Link]) -> Witness? {
  latest = if is_outranked(@latest, file) { none } else { @latest }
  number = walking_number(file)
  next = @witnesses.get(number) else return latest
  if not next.is_matched { return latest }

  // A matched file that's in the chain is the latest witness already. Nor may its header give a
  // number to a second file.
  if chain.last()?.number == next.number or not is_free(number, latest) { latest } else { next }
}

// Anyone can make a header that claims to follow a file. So it takes an anchored one to get a file
// blamed that has its own header, or a forgery could hide a change to the file before that.
fn is_outranked(witness: Witness?, file: File) -> Bool {
  later = witness else return false
  :scanned(named, scan) = file.contents else return false
  not later.is_anchored and scan.header?.number == named and named <= later.number
}

// The head that a file which won't parse has to have, or zeros if none is recorded. Its witness
// can't tell, since that moves on if the file's original turns up under another name.
fn Belief.head_recorded_for(self, number: Int) -> Hash {
  @witnesses.get(number)?.previous else no_hash
}

// Takes in the header of a file that `witness` has put in this place, if that header is believed.
fn Belief.hear(edit self, file: File, place: Place, witness: Witness?, breaks_receipt: Bool) {
  claim every each: File {
    if is_believed(each, old self) and comes_before(as_witness(file, place, witness), each) {
      is_believed(each, self)
    }
  }

  claim every files: List<File> {
    is_accepted = place is :linked(_) and not breaks_receipt
    if is_accepted and has_true_witnesses(old self, files) and starts_as_named(file, files) {
      is_believed(file, self)
    }
  }

  // A sound file that breaks a receipt may be a forgery, unless another one covers its header.
  if breaks_receipt and place is :linked(link) {
    if file.matched.is_empty() and not @covered_heads.has(link.head) { return }
  }

  heard = as_witness(file, place, witness) else return
  @latest = heard
  if heard.previous is some(head) and head != no_hash {
    edit kept = @witnesses.get_or_insert(heard.number - 1, heard)
    if not kept.is_matched { kept = heard }
  }
}

// A file that was put in another's place isn't believed, or it would get an older one blamed too.
// One that's damaged after its header is, so that its damage can't hide a change to an older one.
fn as_witness(file: File, place: Place, witness: Witness?) -> Witness? {
  :scanned(named, scan) = file.contents else return none
  previous = scan.header?.previous
  match place {
    :linked(_) => Witness { number: named, previous, is_anchored: true }
    :out_of_order(number) => {
      is_anchored = witness is some(later)
        and later.is_anchored
        and head_expected_of(number, witness) is not none
      Witness { number, previous, is_anchored }
    }
    :replaced(_) | :unparsed(_) => {
      if scan.is_sound() or scan.header?.number != named or not is_free(named, witness) {
        return none
      }

      Witness { number: named, previous, is_anchored: true }
    }
  }
}

// Whether the walk has yet to give this number to a file.
fn is_free(number: Int, witness: Witness?) -> Bool {
  if witness is some(later) { number < later.number } else { true }
}

// Returns none at the newest file, and wherever the file just after this one is gone or not
// believed.
fn head_expected_of(number: FileNumber, witness: Witness?) -> Hash? {
  later = try witness
  if later.number - 1 == number { later.previous } else { none }
}

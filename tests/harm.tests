// What can be done to a file of a log. Each drawn test picks the kinds that it has an answer for.

import system { FakeDisk }
import /src/entry { no_hash }
import ./helpers {
  file_from, files_from, first_entry_end, foreign_entries, foreign_file, move, name_of, put_log,
  remove, true_file, writer_at,
}

with Fs, Disk, FileInfo, FileControl = FakeDisk.new()

pub const plain_text = "started backup\n"

// The drawn logs have up to four files, and harm may land on the two names after those.
pub const file_count = 4
pub type Number = Int where 1 <= it <= file_count + 2

// The number of a file that's copied in.
type Source = Int where 1 <= it <= 12

pub type Harm =
  | leave_alone
  | remove
  | move_to(Number)
  | cut_to(u8)
  | drop_last_entry
  | empty
  | flip_bit_at(u8)
  | splice(u8, u8, List<u8>)  // where, how many bytes go, and what takes their place
  | append(List<u8>)
  | append_text
  | overwrite(List<u8>)
  | overwrite_with_text
  | overwrite_with_entry(List<u8>)  // The file is then just one sound entry, with this payload.
  | rewrite  // It keeps its header, and gets one other entry.
  | rewrite_onward  // It and the later files get other entries, and are chained correctly.
  | copy_in(Source)  // A file of this log takes its place.
  | copy_in_foreign(Source)  // A file of another log does.
  | swap_for_foreign  // The same, with this file's own number.
  | swap_for_folder
  | deny_reading

// Where no file has the name, a cut or an append starts from an empty one.
pub fn harm_file(number: Int, harm: Harm) {
  name = name_of(number)
  match harm {
    :leave_alone => {}
    :remove => remove(number)
    :move_to(other) => move(number, other)
    :cut_to(size) => Fs.files.get_or_insert(name, []).truncate(size)
    :drop_last_entry => Fs.files[name].truncate(first_entry_end)
    :empty => Fs.files[name] = []
    :flip_bit_at(at) => if edit Fs.files.get(name) is some(file) and at < file.size {
      file[at] ^= 1
    }
    :splice(at, size, added) => if edit Fs.files.get(name) is some(file) {
      start = min(Int(at), file.size)
      file = concat([file[..start], added, file[min(start + size, file.size)..]])
    }
    :append(bytes) => Fs.files.get_or_insert(name, []).extend(bytes)
    :append_text => Fs.files.get_or_insert(name, []).extend(plain_text)
    :overwrite(bytes) => Fs.files[name] = bytes
    :overwrite_with_text => Fs.files[name] = plain_text.bytes
    :overwrite_with_entry(payload) => Fs.files[name] = entry.encode(no_hash, payload).0
    :rewrite => rewrite(number)
    :rewrite_onward => rewrite_onward(number)
    :copy_in(source) => Fs.files[name] = true_file(source)
    :copy_in_foreign(source) => Fs.files[name] = foreign_file(source)
    :swap_for_foreign => Fs.files[name] = foreign_file(number)
    :swap_for_folder => {
      remove(number)
      Fs.files["{name}/inner"] = []
    }
    :deny_reading => if Fs.files.has(name) { Fs.denied.push(name) }
  }
}

fn rewrite(number: Int) {
  var writer = writer_at(number)
  Fs.files[name_of(number)] = file_from(edit writer, ["nothing happened"])
}

// The earlier files are put back as they were written.
fn rewrite_onward(first: Int) {
  put_log(file_count)
  var writer = writer_at(first)
  for at, file in files_from(edit writer, file_count + 1 - first, foreign_entries) {
    Fs.files[name_of(first + at)] = file
  }
}

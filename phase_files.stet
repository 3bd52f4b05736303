// Keeps each phase in a JSON file of its own, in the granted folder.

import codec
import grants
import io
import json
import sha256
import ./names
import ./phase { Phase }

const file_prefix = "phase-"
const file_suffix = ".json"
const hint_size = 40
const hash_size = 16

// A phase's file can't be used. It's left as it is, for someone to mend or restore.
pub data DamagedFile { file: Text, reason: Text }

pub DamagedFile is Shown {
  fn text(self) -> Text { "{@file} is damaged: {@reason}" }
}

// Returns none if the folder has no such phase.
pub fn load(folder: grants.Readable, name: Str) -> Phase? fails DamagedFile | io.Error {
  claim never uses files except [grants.Readable.read]
  claim if succeeds and result is some(phase) {
    names.phase_key(phase.name) == names.phase_key(name)
  }

  // The phase is just what its file says, and a file that can't be read isn't taken for none.
  claim before grants.Readable.read(_, file, _) { file == file_of(name) }
  claim if succeeds {
    if result is some(phase) {
      last grants.Readable.read returned contents and holds(contents, phase)
    } else {
      grants.Readable.read failed io.Error { reason: :missing, .. }
    }
  }

  // What `save` wrote for this phase is never refused, and reads back the same.
  claim grants.Readable.read called
  claim every grants.Readable.read(_, _, _) returned contents {
    every saved: Phase {
      if holds(contents, saved) and names.phase_key(saved.name) == names.phase_key(name) {
        succeeds and result == saved
      }
    }
  }

  file = file_of(name)
  contents = folder.read(file) catch io.Error { reason: :missing, .. } { return none }
  phase = decode(file, contents)
  if names.phase_key(phase.name) != names.phase_key(name) { fail misplaced(file, phase) }
  phase
}

// Returns the names of all the phases, sorted.
pub fn list(folder: grants.Readable) -> List<Text> fails DamagedFile | io.Error {
  var found = List<Text>()
  for file in folder.list_names(".") {
    if not is_phase_file(file) { continue }
    phase = decode(file, folder.read(file))
    if file_of(phase.name) != file { fail misplaced(file, phase) }
    found.push(phase.name)
  }

  found.sorted()
}

// Replaces the whole file at once, so that a reader or a crash never sees half of a change.
pub fn save(folder: grants.Writable, phase: Phase) fails io.Error {
  claim never uses files except [grants.Writable.save]
  claim before grants.Writable.save(_, file, contents) {
    file == file_of(phase.name) and holds(contents, phase)
  }

  claim grants.Writable.save called and succeeds == (grants.Writable.save returned _)

  folder.save(file_of(phase.name), laid_out(phase))
}

// Saves a phase that has only lost measurements, in no more room than its file takes now. The usual
// layout does that, unless the file was written more tightly, as a tool that mends it may do.
pub fn save_smaller(folder: grants.Writable, phase: Phase) fails io.Error {
  claim never uses files except [grants.Readable.stat, grants.Writable.save]
  claim before grants.Writable.save(_, file, contents) {
    file == file_of(phase.name) and any same: Phase { holds(contents, same) and same == phase }
  }

  claim succeeds == (grants.Writable.save returned _)
  claim if fails {
    grants.Readable.stat failed _ or grants.Writable.save failed _
  }

  file = file_of(phase.name)
  usual = laid_out(phase)
  if folder.readable.stat(file) is some(now) and usual.size > now.size {
    tight = without_spare_zeros(json.encode(phase))
    read_back = decode(file, tight) catch e { panic("{e}") }
    if read_back != phase { panic("dropping zeros doesn't change a number") }
    folder.save(file, tight)
  } else {
    folder.save(file, usual)
  }
}

fn laid_out(phase: Phase) -> Text { "{json.pretty(json.encode(phase))}\n" }

// Shortens the numbers in JSON that has no spaces or lists, as from 1030.50 to 1030.5.
fn without_spare_zeros(encoded: [u8]) -> List<u8> {
  var short = List<u8>(), is_quoted = false, is_escaped = false, is_fraction = false
  for byte in encoded {
    if is_fraction and not byte.is_digit() {
      while short.last() == '0' { _ = short.pop() }
      if short.last() == '.' { _ = short.pop() }
      is_fraction = false
    }

    if byte == '.' and not is_quoted { is_fraction = true }
    if byte == '"' and not is_escaped { is_quoted = not is_quoted }
    is_escaped = byte == '\\' and not is_escaped
    short.push(byte)
  }

  short
}

// Makes sure that a phase's file outlives a power cut. A save that failed or was cut off at its
// last step leaves a file that can be read, but whose name isn't yet safely on the disk.
pub fn sync(folder: grants.Writable, name: Str) fails io.Error {
  claim never uses files except [grants.Writable.sync_parent]
  claim succeeds == (grants.Writable.sync_parent returned _)

  folder.sync_parent(file_of(name))
}

// Returns a name such as "phase-db-5-1a2b3c4d5e6f7a8b.json". A phase's own name may be long, or
// have a slash, as "SE-30/OV-101" does. So the file has only a hint of it for people, and a hash
// to tell it from the others. Changing this would hide the phases that are already saved.
fn file_of(phase: Str) -> Text {
  key = names.phase_key(phase)
  var hint = ""
  for byte in key.bytes.first_items(hint_size) {
    hint.push(if byte is 'a'..='z' | '0'..='9' { byte } else { '-' })
  }

  hash = codec.hex(sha256.sha256(key))
  "{file_prefix}{hint}-{hash.first_bytes(hash_size)}{file_suffix}"
}

// The folder may hold other files too, such as ladders and backups.
fn is_phase_file(file: Str) -> Bool {
  stem = file.strip_prefix(file_prefix)?.strip_suffix(file_suffix) else return false
  (_, ending) = stem.cut_last('-')
  ending is some(hash) and hash.size == hash_size and codec.from_hex(hash) is not none
}

// Decoding tests the claims on Phase and Entry, so an edit by hand can't break them.
fn decode(file: Str, contents: [u8]) -> Phase fails DamagedFile {
  json.decode_saved<Phase>(contents) catch e { fail DamagedFile { file, reason: "{e}" } }
}

fn misplaced(file: Str, phase: Phase) -> DamagedFile {
  DamagedFile { file, reason: "it holds another phase, {phase.name}" }
}

// Whether a file's contents are this phase as JSON.
spec fn holds(contents: [u8], phase: Phase) -> Bool {
  is_utf8(json.unmarked(contents)) and json.means_as_saved(json.unmarked(contents), phase)
}

// Decides what becomes of each name that a caller gives.
//
// A compound's name and a run's take the same steps, which depend on what the name is for:
// - To be looked up, it's cleaned (`clean`).
// - To be saved, it's refused if it has a control character, and then cleaned (`clean_to_save`).
//   `clean_measurement` and `check_batch` do that for several names, in the order that's promised.
// - To pick an entry that may have been saved uncleaned, it takes no step, and doesn't come here.
//
// A phase's name is never cleaned. Its file is named after it, so that would hide any phase that's
// already saved with a character that cleaning drops.
// - To be looked up, it becomes a key (`phase_key`).
// - To be saved, it's trimmed (`trim`). If the phase is new, it's also refused if it has a control
//   or an invisible character (`check_new_phase`).

import unicode
import ./phase { Measurement }

// A name has nothing but spaces in it, or for a compound or a run, spaces and invisible characters.
pub data BlankName {}

pub BlankName is Shown {
  fn text(self) -> Text { "a phase, a compound or a run needs a name" }
}

// A new phase's name has a character that can't be seen. This is its first.
pub data InvisibleCharacter { character: Char }

pub InvisibleCharacter is Shown {
  fn text(self) -> Text {
    "a new phase's name can't have the invisible character {code_of(@character)}"
  }
}

// A name that would be saved has a control character that isn't white space. This is its first.
pub data ControlCharacter { character: Char }

pub ControlCharacter is Shown {
  fn text(self) -> Text {
    "a name can't have the control character {code_of(@character)}"
  }
}

fn code_of(character: Char) -> Text { "U+{Int(character).hex(4).upper_ascii()}" }

// Returns a compound's or a run's name as it's stored, so that a pasted one can't start a second
// that looks the same. It's trimmed and composed last, since an invisible character may hide an
// outer space, or come between a letter and its accent.
pub fn clean(name: Str) -> Text fails BlankName {
  claim fails == cleans_to_nothing(name)
  claim if succeeds { result == as_cleaned(name) }

  trim(as_seen(name))
}

pub spec fn cleans_to_nothing(name: Str) -> Bool { is_blank(as_seen(name)) }
pub spec fn as_cleaned(name: Str) -> Text { as_trimmed(as_seen(name)) }

// `clean` lets a control character pass, since names that are already saved with one still have to
// be found.
pub fn clean_to_save(name: Str) -> Text fails ControlCharacter | BlankName {
  claim (fails ControlCharacter(_)) == has_control(name)
  claim fails == (has_control(name) or cleans_to_nothing(name))
  claim if succeeds { result == as_cleaned(name) }

  refuse_control(name)
  clean(name)
}

// Returns a measurement's compound and run as they're saved. A control character is reported ahead
// of a blank name, and the compound's ahead of the run's.
pub fn clean_measurement(compound: Str, run: Str?) -> (Text, Text?)
    fails ControlCharacter | BlankName {
  spec is_garbled = has_control(compound) or run_has_control(run)
  claim (fails ControlCharacter(_)) == is_garbled
  claim fails == (is_garbled or cleans_to_nothing(compound) or is_blank_run(run))
  claim if succeeds { result.0 == as_cleaned(compound) and result.1 == as_run(run) }

  refuse_control(compound)
  clean_run = clean_run_to_save(run)
  (clean(compound), clean_run)
}

// Refuses a batch with a control character in any name, and returns its run as it's saved. Each
// compound is cleaned later, as it's merged, so an unknown phase is reported ahead of a blank one.
pub fn check_batch(batch: [Measurement], run: Str?) -> Text? fails ControlCharacter | BlankName {
  claim (fails ControlCharacter(_)) == batch_has_control(batch, run)
  claim fails == (batch_has_control(batch, run) or is_blank_run(run))
  claim if succeeds { result == as_run(run) }

  for measurement in batch { refuse_control(measurement.compound) }
  clean_run_to_save(run)
}

pub spec fn batch_has_control(batch: [Measurement], run: Str?) -> Bool {
  run_has_control(run) or any measurement in batch { has_control(measurement.compound) }
}

// A measurement needn't have a run, and then there's nothing to refuse or clean.
fn clean_run_to_save(run: Str?) -> Text? fails ControlCharacter | BlankName {
  clean_to_save(try run)
}

pub spec fn run_has_control(run: Str?) -> Bool { run is some(name) and has_control(name) }
pub spec fn is_blank_run(run: Str?) -> Bool { run is some(name) and cleans_to_nothing(name) }
pub spec fn as_run(run: Str?) -> Text? { as_cleaned(try run) }

// Two names with the same key are one phase, as "DB-5ms" and "db-5MS" are.
pub fn phase_key(name: Str) -> Text { unicode.name_key(name) }

// Drops a name's outer spaces, and puts it in NFC form. Case is kept, since n-butylaniline isn't
// N-butylaniline.
pub fn trim(name: Str) -> Text fails BlankName {
  claim fails == is_blank(name)
  claim if succeeds { result == as_trimmed(name) }

  trimmed = unicode.trim(name)
  if trimmed.is_empty() { fail BlankName {} }
  unicode.nfc(trimmed)
}

pub spec fn is_blank(name: Str) -> Bool { unicode.trim(name).size == 0 }
pub spec fn as_trimmed(name: Str) -> Text { unicode.nfc(unicode.trim(name)) }

// Refuses a name that would start a second phase that looks like another.
pub fn check_new_phase(name: Str) fails ControlCharacter | InvisibleCharacter {
  claim fails == (has_control(name) or has_invisible(name))

  refuse_control(name)
  refuse_invisible(name)
}

// A control character may be a garbled letter, so it can't just be dropped.
fn refuse_control(name: Str) fails ControlCharacter {
  claim fails == has_control(name)

  for character in name.chars {
    if Int(character) is 0..=0x1f | 0x7f..=0x9f and not character.is_space() {
      fail ControlCharacter { character }
    }
  }
}

// Whether a name has a control character that isn't white space.
pub spec fn has_control(name: Str) -> Bool {
  any c in name.char_list() { is_control(c) }
}

spec fn is_control(c: Char) -> Bool {
  (Int(c) <= 0x1f or 0x7f <= Int(c) <= 0x9f) and not (0x9 <= Int(c) <= 0xd or Int(c) == 0x85)
}

fn refuse_invisible(name: Str) fails InvisibleCharacter {
  claim fails == has_invisible(name)

  for character in name.chars {
    if unicode.is_default_ignorable(character) { fail InvisibleCharacter { character } }
  }
}

pub spec fn has_invisible(name: Str) -> Bool {
  any c in name.char_list() { unicode.is_default_ignorable(c) }
}

// Drops each invisible character, and then makes each stretch of white space one ordinary space.
fn as_seen(name: Str) -> Text {
  claim result.char_list() == single_spaced(visible(name.char_list()))

  var seen = "", is_after_space = false
  spec var done: [Char] = []
  for c in name.chars {
    invariant done + _rest.char_list() == name.char_list()
    invariant seen.char_list() == single_spaced(visible(done))
    invariant is_after_space == ends_in_space(visible(done))

    spec done += [c]
    if unicode.is_default_ignorable(c) { continue }
    if not c.is_space() { seen.push_char(c) } else if not is_after_space { seen.push_char(' ') }
    is_after_space = c.is_space()
  }

  seen
}

spec fn visible(chars: [Char]) -> [Char] { chars.filter(c => not unicode.is_default_ignorable(c)) }
spec fn ends_in_space(chars: [Char]) -> Bool { chars.last() is some(c) and c.is_space() }

spec fn single_spaced(chars: [Char]) -> [Char] {
  last = chars.last() else return []
  before = chars[..chars.size - 1]
  single_spaced(before)
    + if not last.is_space() { [last] } else if ends_in_space(before) { [] } else { [' '] }
}

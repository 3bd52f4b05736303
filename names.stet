// Decides which names mean the same thing.

import unicode

// A name has nothing but spaces in it, or for a compound or a run, spaces and invisible characters.
pub data BlankName {}

pub BlankName is Shown {
  fn text(self) -> Text { "a phase, a compound or a run needs a name" }
}

// A new phase's name has a character that can't be seen. This is its first.
pub data InvisibleCharacter { character: Char }

pub InvisibleCharacter is Shown {
  fn text(self) -> Text {
    "a new phase's name can't have the invisible character {code_of(@character)}"
  }
}

// A name that would be saved has a control character that isn't white space. This is its first.
pub data ControlCharacter { character: Char }

pub ControlCharacter is Shown {
  fn text(self) -> Text {
    "a name can't have the control character {code_of(@character)}"
  }
}

fn code_of(character: Char) -> Text { "U+{Int(character).hex(4).upper_ascii()}" }

// Returns a name as it's stored. Case is kept, since n-butylaniline isn't N-butylaniline.
pub fn tidy(name: Str) -> Text fails BlankName {
  claim fails == is_blank(name)
  claim if succeeds { result == as_stored(name) }

  trimmed = unicode.trim(name)
  if trimmed.is_empty() { fail BlankName {} }
  unicode.nfc(trimmed)
}

pub spec fn is_blank(name: Str) -> Bool { unicode.trim(name).size == 0 }
pub spec fn as_stored(name: Str) -> Text { unicode.nfc(unicode.trim(name)) }

// Returns a compound's name as it's stored, so that a pasted one can't start a second entry that
// looks the same. It's trimmed and composed last, since an invisible character may hide an outer
// space, or come between a letter and its accent.
pub fn tidy_compound(name: Str) -> Text fails BlankName {
  claim fails == is_blank_compound(name)
  claim if succeeds { result == as_compound(name) }

  tidy(as_seen(name))
}

pub spec fn is_blank_compound(name: Str) -> Bool { is_blank(as_seen(name)) }
pub spec fn as_compound(name: Str) -> Text { as_stored(as_seen(name)) }

// A run's name is cleaned as a compound's is. A measurement needn't have a run.
pub fn tidy_run(run: Str?) -> Text? fails BlankName {
  claim fails == is_blank_run(run)
  claim if succeeds { result == as_run(run) }

  tidy_compound(try run)
}

pub spec fn is_blank_run(run: Str?) -> Bool { run is some(name) and is_blank_compound(name) }
pub spec fn as_run(run: Str?) -> Text? { as_compound(try run) }

// Drops each invisible character, and then makes each run of white space one ordinary space.
fn as_seen(name: Str) -> Text {
  claim result.char_list() == single_spaced(visible(name.char_list()))

  var seen = "", is_after_space = false
  spec var done: [Char] = []
  for c in name.chars {
    invariant done + _rest.char_list() == name.char_list()
    invariant seen.char_list() == single_spaced(visible(done))
    invariant is_after_space == ends_in_space(visible(done))

    spec done += [c]
    if unicode.is_default_ignorable(c) { continue }
    if not c.is_space() { seen.push_char(c) } else if not is_after_space { seen.push_char(' ') }
    is_after_space = c.is_space()
  }

  seen
}

spec fn visible(chars: [Char]) -> [Char] { chars.filter(c => not unicode.is_default_ignorable(c)) }
spec fn ends_in_space(chars: [Char]) -> Bool { chars.last() is some(c) and c.is_space() }

spec fn single_spaced(chars: [Char]) -> [Char] {
  last = chars.last() else return []
  before = chars[..chars.size - 1]
  single_spaced(before)
    + if not last.is_space() { [last] } else if ends_in_space(before) { [] } else { [' '] }
}

// A phase's name can't be cleaned as a compound's is. Its file is named after it, so that would
// hide any phase that's already saved with such a character.
pub fn refuse_invisible(name: Str) fails InvisibleCharacter {
  claim fails == has_invisible(name)

  for character in name.chars {
    if unicode.is_default_ignorable(character) { fail InvisibleCharacter { character } }
  }
}

pub spec fn has_invisible(name: Str) -> Bool {
  any c in name.char_list() { unicode.is_default_ignorable(c) }
}

// A control character may be a garbled letter, so it can't just be dropped. This isn't a part of
// tidying, since names that are already saved with one still have to be found.
pub fn refuse_control(name: Str) fails ControlCharacter {
  claim fails == has_control(name)

  for character in name.chars {
    if Int(character) is 0..=0x1f | 0x7f..=0x9f and not character.is_space() {
      fail ControlCharacter { character }
    }
  }
}

// Whether a name has a control character that isn't white space.
pub spec fn has_control(name: Str) -> Bool {
  any c in name.char_list() { is_control(c) }
}

spec fn is_control(c: Char) -> Bool {
  (Int(c) <= 0x1f or 0x7f <= Int(c) <= 0x9f) and not (0x9 <= Int(c) <= 0xd or Int(c) == 0x85)
}

// Two names with the same key are one phase, as "DB-5ms" and "db-5MS" are.
pub fn phase_key(name: Str) -> Text { unicode.name_key(name) }

// Handles, and the names of channels and workspaces, and how a merge settles a clash between two.
const max_size = 64

// Only lower-case ASCII is allowed, so two names that read the same are the same.
pub type Name = Text
  where is_name(it), "must be 1 to 64 of a-z, 0-9, - and _, with no - or _ at either end"

pub fn is_name(text: Str) -> Bool {
  1 <= text.size <= max_size
    and text.bytes.all(byte => is_name_byte(byte))
    and not is_separator(text.bytes[0])
    and not is_separator(text.bytes[text.size - 1])
}

fn is_name_byte(byte: u8) -> Bool { byte is 'a'..='z' | '0'..='9' or is_separator(byte) }
fn is_separator(byte: u8) -> Bool { byte is '-' | '_' }

// This leaves room for a hyphen and a number of seven digits.
const max_stem_size = max_size - 8

// Hands out names in a merged workspace, each at most once.
pub type Namer {
  pub readonly taken: Set<Text>,
  // A new name is never one of these, so whoever arrives with it later can keep it.
  pub readonly arriving: Set<Text>,
  suffix: Text,
  // The next number to try after each stem, so that many clashes don't take quadratic time.
  next_numbers: Map<Text, Int> = Map(),
}

pub fn Namer.new(take taken: Set<Text>, take arriving: Set<Text>, suffix: Str) -> Namer {
  Namer { taken, arriving, suffix }
}

// Returns `wanted` if it's free. Otherwise sam becomes sam-beta, or else sam-beta-2, and so on.
pub fn Namer.assign(edit self, wanted: Name) -> Name {
  claim not (old @taken).has(result)
  claim every name: Text {
    @taken.has(name) == ((old @taken).has(name) or name == result)
  }

  claim identical(@arriving, old @arriving)
  claim if (old @taken).has(wanted) { not @arriving.has(result) } else { result == wanted }

  name = if @taken.has(wanted) { @invent(wanted) } else { copy wanted }
  @taken.add(name)
  name
}

fn Namer.invent(edit self, clashing: Str) -> Name {
  stem: Text = "{clashing}-{@suffix}".first_bytes(max_stem_size).trim_chars(separators)
  edit number = @next_numbers.get_or_insert(stem, 1)
  loop {
    name: Text = if number == 1 { copy stem } else { "{stem}-{number}" }
    number += 1
    if not @taken.has(name) and not @arriving.has(name) { return name }
  }
}

const separators = ascii_set("-_")

// Finds the @handles in a message, and shows it again with the handles that those people have now.
// A mention is tied to a person when it's posted. Its text is never looked up a second time.
import sql { Row }
import unicode
import ./names

// The bytes of an @handle in a message, including the @.
pub data Span is Row { starts_at: Size, ends_at: Size }

pub data Mention { span: Span, handle: Text }

// Each lies within the text, and ends before the next one starts.
pub spec fn are_in_order(text: [u8], mentions: [Mention]) -> Bool {
  every i, mention in mentions {
    mention.span.starts_at < mention.span.ends_at <= text.size
      and every earlier in mentions[..i] { earlier.span.ends_at <= mention.span.starts_at }
  }
}

// Its span holds an @ and then its handle, in either case.
pub spec fn is_written_in(text: [u8], mention: Mention) -> Bool {
  Span { starts_at, ends_at } = mention.span
  starts_at < ends_at <= text.size
    and ends_at == starts_at + 1 + mention.handle.size
    and text[starts_at] == '@'
    and every i, byte in mention.handle.bytes { text[starts_at + 1 + i].lower_ascii() == byte }
}

// The text with an @ and its handle in place of each mention, and every other byte as it was.
pub spec fn with_handles(text: [u8], mentions: [Mention]) -> [u8] {
  last = mentions.last() else return text
  Span { starts_at, ends_at } = last.span
  if not (starts_at <= ends_at <= text.size) { return text }
  with_handles(text[..starts_at], mentions[..mentions.size - 1])
    + ['@']
    + last.handle.bytes
    + text[ends_at..]
}

// Returns all that could be a mention, in order, with the handles in lower case. An @ inside an
// email address or a link isn't one, since a new handle there would break it.
pub fn find(text: Str) -> List<Mention> {
  // So all that a new handle can replace is an @ and the old handle.
  claim are_in_order(text, result)
  claim every mention in result { is_written_in(text, mention) }

  var found = List<Mention>(), at = 0, preceding = Preceding {}
  for char in text.chars {
    invariant at <= text.size and _rest.bytes == text.bytes[at..]

    // A handle has no @ in it, so the next mention can't start inside the last.
    invariant if found.last() is some(last) {
      every i in at..last.span.ends_at { text.bytes[i] != '@' }
    }

    if char == '@' and not preceding.ends_in_letter_or_digit and not preceding.is_link {
      handle = word_at_start(text[at + 1..]).lower_ascii()
      if names.is_name(handle) {
        found.push(Mention { span: Span { starts_at: at, ends_at: at + 1 + handle.size }, handle })
      }
    }

    at += char.utf8_size()
    preceding.add(char, text[..at])
  }

  found
}

// What matters about the text so far, back to the nearest white space.
type Preceding {
  ends_in_letter_or_digit: Bool = false,
  has_dot: Bool = false,
  is_link: Bool = false,
}

// `so_far` is the message up to and including `char`.
fn Preceding.add(edit self, char: Char, so_far: Str) {
  if char.is_space() { self = Preceding {} }
  if char == '.' { @has_dot = true }
  if char == '/' and (@has_dot or so_far.ends_with("://")) { @is_link = true }

  // Unicode lists the emoji ℹ as a letter, and U+FE0F, which ends many emoji, as an accent.
  if char is 'ℹ' | '\u{fe0f}' {
    @ends_in_letter_or_digit = false
  } else if not is_accent(char) {
    @ends_in_letter_or_digit = unicode.is_letter(char) or unicode.is_digit(char)
  }
}

// An accent or a vowel sign is part of what it follows, so é is a letter however it's typed.
fn is_accent(char: Char) -> Bool { unicode.category(char) is :nonspacing_mark | :spacing_mark }

// Letters of any script count, with their accents, so that @josé isn't a mention of jos or of jose.
fn word_at_start(text: Str) -> Str {
  claim result.size <= text.size and result.bytes == text.bytes[..result.size]

  var size = 0, at = 0
  for char in text.chars {
    follows_letter_or_digit = size == at
    at += char.utf8_size()
    if is_emoji_part(char, text[at..]) { break }
    if unicode.is_letter(char) or char.is_digit() or (follows_letter_or_digit and is_accent(char)) {
      size = at
    } else if char is not '-' | '_' {
      break
    }
  }

  text[..size]
}

// Those that Unicode lists as a letter, an accent or a digit: ℹ, the two marks that say how to draw
// an emoji, and the 1 of 1️⃣.
fn is_emoji_part(char: Char, rest: Str) -> Bool {
  char is 'ℹ' | '\u{fe0e}' | '\u{fe0f}'
    or (char.is_digit() and (rest.starts_with("\u{fe0f}") or rest.starts_with("\u{20e3}")))
}

// `mentions` are in order, and have the handles to show.
pub fn render(text: Str, mentions: [Mention]) -> Text {
  claim if are_in_order(text, mentions) { result.bytes == with_handles(text, mentions) }

  var shown = "", at = 0
  for mention in mentions {
    shown.add("{text[at..mention.span.starts_at]}@{mention.handle}")
    at = mention.span.ends_at
  }

  shown + text[at..]
}

// If nobody's handle has changed, my message reads as I wrote it, but for the case of the handles.
pub proof fn reads_as_written(text: Str) {
  claim if render(text, find(text)) returns shown {
    shown.bytes.lower_ascii() == text.bytes.lower_ascii()
  }

  old_handles_change_nothing(text, find(text))
}

proof fn old_handles_change_nothing(text: [u8], mentions: [Mention]) {
  require are_in_order(text, mentions), every mention in mentions { is_written_in(text, mention) }
  claim with_handles(text, mentions).size == text.size
  claim every i, byte in with_handles(text, mentions) {
    byte.lower_ascii() == text[i].lower_ascii()
  }

  if mentions.last() is some(last) {
    old_handles_change_nothing(text[..last.span.starts_at], mentions[..mentions.size - 1])
  }
}

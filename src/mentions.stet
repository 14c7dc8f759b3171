// Finds the @handles in a message, and shows it again with the handles that those people have now.
// A mention is tied to a person when it's posted. Its text is never looked up a second time.
import sql { Row }
import unicode
import ./names

// The bytes of an @handle in a message, including the @.
pub data Span is Row { starts_at: Size, ends_at: Size }

pub data Mention { span: Span, handle: Text }

// Returns all that could be a mention, in order, with the handles in lower case.
pub fn find(text: Str) -> List<Mention> {
  var found = List<Mention>(), at = 0, previous = ' '
  for char in text.chars {
    if char == '@' and can_precede_mention(previous) {
      handle = word_at_start(text[at + 1..]).lower_ascii()
      if names.is_name(handle) {
        found.push(Mention { span: Span { starts_at: at, ends_at: at + 1 + handle.size }, handle })
      }
    }

    at += char.utf8_size()
    previous = char
  }

  found
}

// An @ inside an email address or a link isn't a mention, since a new handle there would break it.
fn can_precede_mention(char: Char) -> Bool {
  char.is_space() or char is '(' | '[' | '{' | '"' | '\'' | '“' | '‘' | ',' | ';' | '*'
}

// Letters of any script count, so that @josé isn't a mention of jos.
fn word_at_start(text: Str) -> Str {
  var size = 0, at = 0
  for char in text.chars {
    at += char.utf8_size()
    if unicode.is_letter(char) or char.is_digit() {
      size = at
    } else if char is not '-' | '_' {
      break
    }
  }

  text[..size]
}

// `mentions` are in order, and have the handles to show.
pub fn render(text: Str, mentions: [Mention]) -> Text {
  var shown = "", at = 0
  for mention in mentions {
    shown.add("{text[at..mention.span.starts_at]}@{mention.handle}")
    at = mention.span.ends_at
  }

  shown + text[at..]
}

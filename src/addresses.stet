// Which spellings of an email address are one address.
import unicode

// Two spellings have the same key exactly when they'd sign in to the same account. The accounts
// library doesn't export its rule, so addresses.tests compares this with what that saves.
pub fn key(email: Str) -> Text {
  // Otherwise a lookalike, such as ſam with a long s, would be taken for someone else's address.
  if email.char_list().any(char => passes_for_ascii(char)) {
    email.lower_ascii()
  } else {
    fold(email)
  }
}

fn fold(text: Str) -> Text { unicode.nfc(unicode.fold_simple(unicode.nfc(text))) }

fn passes_for_ascii(char: Char) -> Bool { Int(char) >= 128 and fold("{char}").is_ascii() }

// Which spellings of an email address are one address.
import unicode

// Two spellings have the same key exactly when they'd sign in to the same account. The accounts
// library doesn't export its rule, so addresses.tests compares this with what that saves.
pub fn key(email: Str) -> Text {
  lower = email.lower_ascii()

  // Folding would take a lookalike, such as ſam with a long s, for someone else's address.
  if lower.char_list().any(char => passes_for_ascii(char)) { lower } else { fold(lower) }
}

fn fold(text: Str) -> Text { unicode.nfc(unicode.fold_simple(unicode.nfc(text))) }

fn passes_for_ascii(char: Char) -> Bool { Int(char) >= 128 and fold("{char}").is_ascii() }

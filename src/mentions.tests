fn handles_in(text: Str) -> List<Text> { find(text).map(mention => copy mention.handle) }

expect handles_in("@sam, (@Kim) and @sam-beta_2.") == ["sam", "kim", "sam-beta_2"]
expect handles_in("ask @sam's team\n@lee- é “@bo”") == ["sam", "lee", "bo"]

expect handles_in(each("sam@acme.com", "é@sam", "https://a.example/@sam", "a.example/?to=@sam"))
  .is_empty()

expect handles_in(each("?to=@sam", "@@sam", "a.example?to=@sam", "x-@sam.com")) == ["sam"]
expect handles_in(each("", "@", "@ sam", "@-sam", "@josé")).is_empty()
expect handles_in("@{"a".repeat(65)}").is_empty()

test "two people can swap handles" {
  text = "é @sam, meet @kim!"
  swapped = find(text).map(mention => {
    Mention { span: mention.span, handle: if mention.handle == "sam" { "kim" } else { "sam" } }
  })

  expect render(text, swapped) == "é @kim, meet @sam!"
}

fn chars_with(property: Str) -> List<Char> {
  ranges = unicode.property_ranges(property) else panic("Unicode has no such property")
  var chars = List<Char>()
  for range in ranges.chunks(2) {
    for code in range[0]..=range[1] { chars.push(Char.of(u32(code)) else panic("a surrogate")) }
  }

  chars
}

test "a mention may follow any punctuation, symbol, emoji or space" {
  for char in chars_with(each("Punctuation", "Symbol", "Extended_Pictographic", "White_Space")) {
    // U+FE0E and U+FE0F ask for a character to be drawn as text, or as an emoji.
    for style in ["", "\u{fe0e}", "\u{fe0f}"] {
      expect handles_in("hi{char}{style}@sam") == ["sam"]
    }
  }
}

test "a mention may follow an emoji of several characters" {
  scotland = "🏴\u{e0067}\u{e0062}\u{e0073}\u{e0063}\u{e0074}\u{e007f}"
  emoji = each("👋🏽", "👩\u{200d}💻", "🇫🇷", scotland, "1\u{fe0f}\u{20e3}", "1\u{20e3}", "1\u{fe0f}")
  expect handles_in("hi{emoji}@sam") == ["sam"]
}

test "an address may have a letter or a digit of any script before its @" {
  emoji = Set.of(chars_with("Extended_Pictographic"))
  for char in chars_with(each("Letter", "Decimal_Number")) {
    if emoji.has(char) { continue }
    address = "{char}@sam.com"
    expect find(address).is_empty() and find(unicode.nfd(address)).is_empty()
  }
}

expect handles_in(each("सीता@sam.com", "มานี@sam.com")).is_empty()

test "a letter with a separate accent isn't the plain letter, so @josé is never a mention of jose" {
  expect handles_in(each("@jose\u{301}", "@jose\u{301}e", "@zoe\u{308}-b")).is_empty()
  for char in chars_with("Letter") {
    text = "@a{char}"
    expect handles_in(unicode.nfd(text)) == handles_in(unicode.nfc(text))
  }
}

test "any punctuation, symbol, emoji or space may follow a mention" {
  for char in chars_with(each("Punctuation", "Symbol", "Extended_Pictographic", "White_Space")) {
    for style in ["", "\u{fe0e}", "\u{fe0f}"] { expect handles_in("@sam{char}{style}") == ["sam"] }
  }
}

expect handles_in("@sam{each("1\u{fe0f}\u{20e3}", "1\u{20e3}", "\u{fe0e}", "\u{fe0f}")}") == ["sam"]

test "any white space ends a link" {
  for space in chars_with("White_Space") {
    expect handles_in("https://a.example/@kim{space}/@sam") == ["sam"]
  }
}

// README.md's rule, for ASCII, given all that comes before an @.
fn rule_allows_mention(before: Str) -> Bool {
  word = before.split(' ').last() else ""
  is_link = word.contains("://") or (word.cut('.').1 is some(rest) and rest.has('/'))
  is_address = word.bytes.last() is some(byte) and (byte.is_letter() or byte.is_digit())
  not is_link and not is_address
}

test "in every text of six parts, a new handle replaces just what the rule calls a mention" {
  var texts: List<(Text, Text)> = [("", "")]
  for _ in 0..6 {
    texts = texts.flat_map(((written, renamed)) => {
      ["@sam", " ", ".", "/", ":", ",x"].map(part => {
        is_mention = part == "@sam" and rule_allows_mention(written)
        (written + part, renamed + if is_mention { "@sam-beta" } else { part })
      })
    })
  }

  for (written, renamed) in texts {
    found = find(written).map(mention => Mention { ..mention, handle: "{mention.handle}-beta" })
    expect render(written, found) == renamed
  }
}

type Piece = at | space | sam | hyphen | accent | other(Text)

test "a message whose people keep their handles reads as it was written" (pieces: List<Piece>) {
  var text = ""
  for piece in pieces {
    text.add(match piece {
      :at => "@"
      :space => " "
      :sam => "sam"
      :hyphen => "-"
      :accent => "é"
      :other(words) => words.lower_ascii()
    })
  }

  expect render(text, find(text)) == text
}

fn handles_in(text: Str) -> List<Text> { find(text).map(mention => copy mention.handle) }

expect handles_in("@sam, (@Kim) and @sam-beta_2.") == ["sam", "kim", "sam-beta_2"]
expect handles_in("ask @sam's team\n@lee- é “@bo”") == ["sam", "lee", "bo"]
expect handles_in(each("sam@acme.com", "é@sam", "https://a.example/@sam", "?to=@sam")).is_empty()
expect handles_in(each("", "@", "@ sam", "@@sam", "@-sam", "@josé")).is_empty()
expect handles_in("@{"a".repeat(65)}").is_empty()

test "two people can swap handles" {
  text = "é @sam, meet @kim!"
  swapped = find(text).map(mention => {
    Mention { span: mention.span, handle: if mention.handle == "sam" { "kim" } else { "sam" } }
  })

  expect render(text, swapped) == "é @kim, meet @sam!"
}

type Piece = at | space | sam | hyphen | accent | other(Text)

test "a message whose people keep their handles reads as it was written" (pieces: List<Piece>) {
  var text = ""
  for piece in pieces {
    text.add(match piece {
      :at => "@"
      :space => " "
      :sam => "sam"
      :hyphen => "-"
      :accent => "é"
      :other(words) => words.lower_ascii()
    })
  }

  expect render(text, find(text)) == text
}

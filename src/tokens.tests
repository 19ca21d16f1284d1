// Shows each token as its kind's first letter and its text.
fn shown(text: Str) -> Text {
  tokenize(text)
    .filter(token => token.kind != :boundary)
    .map(token => "{token.kind.name[..1]}:{token.text}")
    .join(" ")
}

test "a number keeps its decimals, letters and primes" {
  expect shown("12 12a 3.5 .5 12mm 12′ 14.") == "n:12 n:12a n:3.5 n:.5 n:12mm n:12′ n:14 s:."
  expect shown("FIG.12 12's 12--14") == "w:FIG s:. n:12 n:12 s:' w:s n:12 s:-- n:14"
}

test "a number keeps the quotation marks that hold just it" {
  expect shown(`"12" “12a” '12' ‘12′’ ’12’ "12'"`) == `n:"12" n:“12a” n:'12' n:‘12′’ n:’12’ n:"12'"`
  expect shown(`"12 '12" "2nd" 12"14"`) == `s:" n:12 s:' n:12 s:" s:" w:2nd s:" n:12 s:" n:14 s:"`
}

test "digits inside a word aren't a number" {
  expect shown("L12 N-BK7 2nd lp/mm f/2") == "w:L12 w:N-BK7 w:2nd w:lp/mm w:f s:/ n:2"
}

test "exempt text is one token, even with braces inside" {
  expect shown(`a {=r^{12} 14} b`) == `w:a e:{=r^{12} 14} w:b`
  expect shown(`a {=12 b`) == `w:a u:{=12 b`
}

test "places count lines and characters, whatever ends a line" {
  end = each("\n", "\r\n", "\r")
  tokens = tokenize("\u{feff}é\u{a0}b{end}c\td,{end}{end} e")
  expect tokens
      .map(token => "{token.text}@{token.place.line}:{token.place.column} {token.gap}")
      .join(", ")
    == "@1:1 new_line, é@1:1 new_line, b@1:3 space, c@2:1 new_line, d@2:3 wide, ,@2:4 joined, "
      + "@4:2 new_line, e@4:2 new_line, @4:3 new_line"
}

test "spelling ignores case and hyphens" {
  word = each("Beam-Splitter", "beam\u{2011}split\u{ad}ter")
  expect tokenize(word)[1].spelling() == "beam splitter"
}

test "every character is in one token, or is blank" (text: Text) {
  var at = 0
  for token in tokenize(text) {
    expect text[at..token.start].char_list().all(is_blank)
    expect text[token.start..token.end()] == token.text
    at = token.end()
  }

  expect at == text.size
}

import ./testing/drafts { first_run }
import ./tokens { tokenize }

// Shows the first run in `text` as its links and labels, and then the token that follows it.
fn shown(text: Str) -> Text {
  tokens = tokenize(text)
  run = first_run(tokens)
  numerals = run.numerals.map(numeral => "{numeral.link} {numeral.label?.text() else "?"}")
  "{numerals.join(" ")} [{tokens[run.after].text}]"
}

test "a run goes on through lists and ranges" {
  expect shown("12, 14a, and 16–20 are") == "start 12 comma 14a conjunction 16 dash 20 [are]"
  expect shown("12 through\n16 or 18.") == "start 12 to 16 conjunction 18 [.]"
  expect shown("(12) and (14) are") == "start 12 conjunction 14 [)]"
  expect shown("24 x 36 mm") == "start 24 arithmetic 36 [mm]"
  expect shown("12(a), 14a-c and 16") == "start 12 comma 14a conjunction 16 []"
}

test "a run stops at a word, a bullet or a blank line" {
  expect shown("12 and the stop 14") == "start 12 [and]"
  expect shown("12\n- 14") == "start 12 [-]"
  expect shown("12,\n\n14") == "start 12 [,]"
  expect shown("(12), 14") == "start 12 [)]"
  expect shown("12: 14") == "start 12 [:]"
}

test "only a whole number without a leading zero can be a label" {
  expect shown(each("3.5", "0012", "0", "99999999999999999999")) == "start ? []"
}

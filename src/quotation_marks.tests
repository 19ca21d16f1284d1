// Numbers in quotation marks.
import server/scenarios { CommandResult }
import ./main { run_on, sound }
import ./testing/annotations { expect_annotated }
import ./testing/meant { Outcome, outcome_of }

test "a quotation mark with no opening one stands for inches or a prime" {
  expect_annotated("""
    it is 12" long, 12"-14" wide, 12" x 14" or 10'12" high, with a "12 mm" gap and a "12mm" gap
    the element ?12', the element ?12" long, a "12-element" lens, a "16:12" ratio
    the stop <18 "3" times, the \{stop <"18"}, "\{stop <18}" and "\{=18}"
    """)
}

const quotation_marks: List<(Text, Text)> = [("\"", "\""), ("“", "”"), ("'", "'"), ("‘", "’")]

// Puts a pair of quotation marks in the place of each « and ».
fn with_quotes(text: Str, open: Str, close: Str) -> Text {
  text.replace("«", open).replace("»", close)
}

test "after a part's name, quotation marks make no difference to a number" {
  (open, close) = each(quotation_marks)
  names = ["the front element ", "the stop\n", "reference numeral ", "elements ", "the element ("]
  numbers = ["«12»", "«12a»", "«18»", "«20»", "«12′»", "«12» and «14»", "«12»-«16»", "«16» to «12»"]
  for name in names {
    for number in numbers {
      for rest in ["", ".", ")", " is round", " mm away", " pixels", "\nD: diameter", "\nD is"] {
        text = "{name}{number}{rest}"
        expect outcome_of(with_quotes(text, open, close)).without_columns()
          == outcome_of(with_quotes(text, "", "")).without_columns()
      }
    }
  }
}

test "with no part's name before it, a quoted number is unclear just if a part has it" {
  (open, close) = each(quotation_marks)
  leads = ["", "designated ", "it is ", "the mirror ", "n = ", "FIG. 3, ", "has ", "3.5 ", "(", "["]
  for lead in leads {
    for rest in ["", ".", "]", " blades", " mm", " 2.5", ": stop", "\nD is"] {
      text = with_quotes("{lead}«18»{rest}", open, close)
      expect outcome_of(text).without_columns() == outcome_of("designated 18").without_columns()
      expect outcome_of(text.replace("18", "20")) == outcome_of("")
    }
  }
}

test "quotation marks never hide a number that follows its part's name" {
  (open, close) = each(quotation_marks)
  for text in [
    "elements «12-16»",
    "elements «12 and 14»",
    "elements «12/14»",
    "elements «12,» «14,» and «16»",
    "elements 14 and «12»",
    "elements «12a-c»",
    "the element «12(a)»",
    "the element «12.»",
    "the element « 12 »",
    "the «element 12»",
    "the «element» 12",
    "element No. «12»",
    "element\n«12»  3.5  2.0",
  ] {
    Outcome { labels, troubles, .. } = outcome_of(with_quotes(text, open, close))
    expect labels.count(label => label == "12") > 1 or troubles.any(found => found.contains("12"))
  }
}

test "a part's number in quotation marks is renumbered, and the marks stay" with scenarios {
  text = """
    A \{front element 12} faces a \{stop 14}.
    Reference numeral "12" denotes the front element, and numeral “14” the stop.
    The stop '14' is round, and the whole is 12" long.

    """
  renumbered = run_on("renumber", text)
  expect renumbered.exit_code == 0
  expect renumbered.stdout == """
    A \{front element 10} faces a \{stop 12}.
    Reference numeral "10" denotes the front element, and numeral “12” the stop.
    The stop '12' is round, and the whole is 12" long.

    """
}

test "a number in quotation marks is reported if it has no name, or the wrong one" with scenarios {
  text = "{sound}\nThe stop is designated \"14\".\nThe stop “12” is round.\n"
  expect run_on("check", text) == CommandResult {
    exit_code: 1,
    stdout: """
      d.txt:2:25: 14 may be "stop" at d.txt:1:36; write \{stop 14} if it is, or \{=14} if it isn't
      d.txt:3:11: 12 is "stop" here, but "front element" at d.txt:1:18
      2 parts, 2 problems

      """,
  }
}

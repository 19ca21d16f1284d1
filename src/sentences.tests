// Everyday sentences, wrapped and run together in many ways. An @ stands before a part's number.
import ./testing/meant { expect_as_meant, expect_no_harm, expect_nothing_else_taken, wrapped }

// On one line, these leave no doubt.
const clear = """
  The front element @12 faces the stop @18.
  The rim @18a of the stop @18 is 18 mm wide.
  The stop @18's rim (@18a) is on the rotary table @30.
  The STOP @18 and sensor @24 are near.
  The stop @18 (18 mm) faces the sensor "@24".
  The stop @18 and a 24 mm lens are near.
  Here f is that of the element @12 and D is that of the stop @18 and ω is small.
  It has the stop @18 and a half mirror — and the sensor @24 — in it.
  It puts the stop (@18) 24 mm from it (and the sensor @24). D is small.
  The stop @18 in FIG. 18 has 12 blades.
  Reference numeral @12 denotes it.
  Elements @12, @14 and/or @16 are 14 mm apart.
  Elements (@12) and (@14) are 12 to 14 mm thick.
  Elements @12 and @14, 16 mm apart, are thin.
  Elements @12a-@12c and rims @18a-c are round.
  It moves the element @12 by 14 mm.
  It moves the stops @18 by 14 mm, and moves elements @12 and @14 by 16 mm.
  It moves the stop @18 up to 14 mm, and the element @12 to within 16 mm of it.
  It moves the stop @18 in 14 mm steps. It holds the stop @18. 24 mm is its width.
  It puts the stop @18 about 24 mm from the sensor @24.
  It puts the stop 18 mm from the sensor @24.
  It has a stop 18 millimeters in diameter.
  It puts the stop 18 m from the sensor @24, and the stop 24 m off axis.
  It has a stop 18° off axis.
  It has a stop 18 % smaller.
  It has a stop 18 × 24 mm wide.
  It has a stop 24 ± 1 mm wide.
  The stop @18, 18 ±1 mm wide, and the stop @18, 18 +/-1 mm wide, are one.
  It has a stop 18,000 nm wide.
  It has a stop 18 in. wide.
  It has a stop 18 ½ mm wide.
  It has a stop (18 µm) wide.
  It is an f/12 element.
  In Step 12 front element @12 is polished.
  See FIG. 3, column 12: front element.
  It has a stop ~18 mm wide.
  It is 12 + 14, as the stop [12] shows.
  In FIG. 12, front element @12 is thin.
  See FIGS. 12, 14 and 16, elements.
  See FIGS. 12(a)-12(c) and 14, middle element.
  See the front element @12 (FIG. 12) and the stop @18 (Figs. 16, 18).
  As in Example 12, front element @12 is thin.
  The lens of claim 12, front element @12 being thin.
  The focal length is 12, front element @12 being thin.
  Neither \{=the stop 18} nor \{=r^\{12} 14} changes.
  """

// The program may ask about these.
const doubtful = """
  It has a stop 18 to 24 mm wide.
  It has a stop 18, 20 or 24 mm wide.
  It has a stop 18 by 24 mm wide.
  It has a stop 18 – 24 mm wide.
  It has a stop 18 and 1/2 inches wide.
  It has a stop 18" wide.
  It has a stop 18—24 mm wide.
  It has a stop 18 — 24 mm wide.
  It has a stop 18- to 24-mm wide.
  It has a stop 18 to about 24 mm wide.
  It has a stop 18 or approximately 24 mm wide.
  It has a stop 18 plus or minus 1 mm wide.
  It has a stop 18 ± 1 mm wide.
  It has a stop 18 (±1) mm wide.
  It has a stop 18 (+/- 1) mm wide.
  It has a stop 18 +0.1/-0.2 mm wide.
  It has a stop 18 and a half mm wide.
  It has a stop 18 or fewer mm wide.
  It has a stop (18) mm wide.
  It has a stop 18 (in mm) wide.
  It has a stop 18\u{2011}mm wide.
  It has a stop 18 sq. mm in area.
  It has a stop 18 thousand nm wide.
  It has a stop 18 in in diameter.
  It has a stop 18 in.
  It turns the stop 18 arc seconds.
  It moves the stop 18 ㎜.
  It gives the sensor 24 million pixels.
  It gives the sensor 24 milliwatts.
  It moves the stop 18 thousandths of an inch.
  It moves the stop 18 more millimeters.
  See Table 12 front element.
  The stop No. @18 is round.
  The stop, @18, is round.
  The stop **@18** is round.
  The stop @18 lines up.
  Elements @12 as well as @14 are thin.
  Elements @12 (front) and @16 (rear) are thin.
  In FIG. 1, @12 and @14 are elements.
  The stop [@18] is round.
  The stop~@18 is round.
  The stop -@18- is round.
  Elements @12+@14 are cemented.
  Elements @12 + @14 are cemented.
  The stop is @18.
  The stop/@18 is round.
  The stop <b>@18</b> is round.
  The stop@18 is round.
  The stop is designated by the number @18.
  Reference No. @18 denotes the stop.
  """

const sentences: List<Text> = (clear.lines() + doubtful.lines()).map(line => "{line}")

test "a clear sentence is renumbered just as its author meant" {
  expect_as_meant(each(clear.lines()))
}

test "no sign or markup between a part's name and its number hides the number" {
  signs = `!#$%&()*+,-./:;<=>?[\]^_|~–—−×·≈§†…`.char_list()
  others: List<Text> = [
    "", " is ", " was ", " No. ", " (No. ", " number ", " <b>", "</i> <sup>", " **", "\n\n", " | ",
  ]
  betweens = others + signs.flat_map(sign => ["{sign}", " {sign}", " {sign} "])
  rest = each("", ". It is round.", "]", "</b>", " = 3", " | 2.5")
  for between in betweens {
    if between != " ." { expect_no_harm("The stop{between}@18{rest}") }  // ".18" is a decimal.
  }
}

test "no number is changed wrongly or silently left behind, wherever two line breaks fall" {
  sentence = each(sentences)
  gaps = sentence.count(" ")
  for second in 0..=gaps {
    for first in 0..=second {
      expect_no_harm(wrapped(sentence, gap => gap == first or gap == second))
    }
  }
}

test "no number is changed wrongly if a line break is double-spaced" {
  sentence = each(sentences)
  for at in 1..=sentence.count(" ") {
    expect_nothing_else_taken(wrapped(sentence, gap => gap == at).replace("\n", "\n\n"))
  }
}

type Picks = List<u8> where it.size <= 8
type LineLength = Int where 1 <= it <= 12

test "no number is changed wrongly or left behind when sentences share lines" (
  picks: Picks,
  words_per_line: LineLength,
  indent: u8,
) {
  text = picks.map(pick => sentences[Int(pick) % sentences.size]).join(" ")
  expect_no_harm(wrapped(text, gap => (gap + indent) % words_per_line == 0))
}

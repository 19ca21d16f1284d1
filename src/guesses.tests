// Measurements whose unit doesn't come straight after the number.
import server/scenarios
import ./main { run_on }
import ./testing/commands { refused_at }
import ./testing/meant { expect_no_harm, expect_no_harm_if_wrapped }

test "neither end of a span of sizes is renumbered, whatever joins or qualifies them" {
  hedge = each(
    "",
    "about ",
    "approx. ",
    "ca. ",
    "circa ",
    "nearly ",
    "less than ",
    "no more than ",
    "at most ",
    "just under ",
    "up to ",
    "as much as ",
    "preferably ",
    "max. ",
    "<",
    "≤ ",
    "~",
  )
  for link in [" to ", " or ", " up to ", "-", " – ", "...", " ... ", "..", "…", "～", "∼", "－"] {
    for end in ["24 mm", "24mm"] { expect_no_harm("It has a stop 18{link}{hedge}{end} wide.") }
  }

  expect_no_harm_if_wrapped("A stop 18 to {hedge}24 mm fits.")
}

test "a size with a tolerance, a remark or a second unit isn't renumbered" {
  (open, close) = each(("(", ")"), ("[", "]"))
  for inside in ["+0.1, -0.2", "−0.2; +0.1", "+0.1 -0.2", "+0/-1", "∓1", "nominal", "or 24"] {
    expect_no_harm_if_wrapped("A stop 18 {open}{inside}{close} mm fits.")
  }

  for other in ["457 mm", "about 45.7 cm", "457mm", "~457 mm"] {
    expect_no_harm_if_wrapped("A stop 18 in {open}{other}{close} fits.")
  }

  for rest in ["/457 mm", " or 457 mm", " x 24 in wide", " by 24 in wide", " to 24 in. wide"] {
    expect_no_harm_if_wrapped("A stop 18 in{rest} fits.")
  }
}

test "neither side of an area is renumbered" {
  times = each(" by ", " x ", "×", "*", " * ", "＊", "∗", " ✕ ", "...", "～")
  for lead in [
    "a sensor",
    "sensors",
    "the sensors",
    "any sensor",
    "the sensor @24,",
    "sensors @24a and @24b,",
  ] {
    expect_no_harm_if_wrapped("It suits {lead} 24{times}30 mm in size.")
  }
}

const lens_on_spacer = `A {lens 12} rests on a {spacer 20}.`

test "a part's number is reported if it may start a measurement" with scenarios {
  for size in [
    "20 to less than 25 mm",
    "20 to approx. 25 mm",
    "20...25 mm",
    "20 (+0.1, -0.2) mm",
    "20 in (508 mm)",
  ] {
    expect refused_at("{lens_on_spacer}\nUse a spacer {size} long.\n") == ["2:14"]
  }

  expect refused_at("{lens_on_spacer}\nIt suits spacers 20 by 36 mm in size.\n") == ["2:18"]
}

test "a size stays with any tilde or an asterisk, and a part may move by one" with scenarios {
  sizes = "Use a spacer 20～25 mm long, a spacer 20∼25 mm long or a spacer 20*36 mm in size."
  expect run_on(
    "renumber",
    "{lens_on_spacer}\n{sizes}\nA screw moves the spacer 20 by 3 mm.\n",
  ).stdout == """
    A \{lens 10} rests on a \{spacer 12}.
    {sizes}
    A screw moves the spacer 12 by 3 mm.

    """
}

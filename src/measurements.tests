// Measurements beside a part's name, and the numbers that may be either.
import server/scenarios { CommandResult }
import ./main { run_on }
import ./testing/annotations { expect_annotated, is_seen }
import ./testing/commands { lens_and_stop, refused_at, renumbered_after_marks }
import ./testing/meant { expect_as_meant, expect_no_harm, outcome_of }

test "measurements aren't mentions, even after a part's name" {
  expect_annotated("""
    the front element 12 mm from the stop 18.5 mm wide, at 12°, 12% or 12 to 14 mm
    a front element 12mm thick, a stop 12-18 mm wide, a stop 20 ± 0.1 mm, a stop 18,5 mm wide
    a sensor 24 x 36 mm, at f/12, with a 12x zoom, a 12-element lens and a focal length 12 to 14 mm
    thicknesses of 12, 14 and 16 mm, magnified 12 times, in 12,000 steps, n = 12, in [0012]
    """)
}

test "a mention may come just before a measurement" {
  expect_annotated("""
    the front element <12, 14 mm thick
    moves the front element <12 by 14 mm
    the mirror !12, 3.5 mm thick
    """)
}

test "a number that reads either way is unclear" {
  expect_annotated("""
    moves the front element ?12 to 14 mm
    a sensor ?24 by 36 mm, and the sensor ?24 pixels
    the front element ?12D, the front element ?12' and the mirror ?12'
    the gap between ?12 and ?14, and the rim of ?18a
    light passes ?12, as element No. ?12 shows
    """)
}

test "a part's own number is unclear before what only looks like a unit" {
  expect_annotated("""
    the stop ?18 in wide angle mode, elements ?12-?16 in high magnification
    the stop ?18 F number, the stop ?18 F/2.8, the sensor ?24 X axis, the sensor ?24 D/A converter
    The stop ?18 meters the light, and has the sensor ?24 day/night filter.
    Diameter of the stop ?18 (mm): 3.2⏎Diameter of the stop ?18\tmm\t3.2
    """)
}

test "a measurement doesn't hide the number before it, and a citation doesn't hide a measurement" {
  expect_annotated("""
    It moves the mirror ?12 by 3 mm, and the mirror ?12 to 3 mm, in the range 12 to 14 mm.
    It has a large flat sensor ?24 by 36 mm, with an active area 12 by 16 mm.
    In FIG. 3, 12 mm separates them.
    """)
}

test "no letter, preposition or heading's unit hides a number that follows its part's name" {
  letters = "abcdefghijklmnopqrstuvwxyzABCDEFGHIJKLMNOPQRSTUVWXYZαβγδθλμνπφωΔΩÅ".char_list()
  others: List<Text> = [
    " in long",
    " in wide",
    " in deep",
    " in high",
    " in thick",
    " foot",
    " meter",
    " minute",
    " (mm)",
    " [mm]",
    " (°)",
    " (%)",
    "\tmm",
    "   deg",
    "\u{b}ft",
    "\u{2028}ft",
  ]
  ending = each("the front element 12", "elements 12-16", "elements 14 and 12")
  for word in letters.map(letter => " {letter}") + others {
    for rest in ["", ".", " axis", " is 3", " and", " = 3", ": 3", "/2", "\t3", "\nfocus"] {
      text = "{ending}{word}{rest}"
      expect is_seen(text, "12")
    }
  }
}

test "no metric unit is renumbered, whatever its prefix and however it's split" {
  prefix =
    each("", "femto", "pico", "nano", "micro", "milli", "centi", "kilo", "mega", "giga", "arc")
  for unit in [
    "meters", "metres", "seconds", "grams", "watts", "joules", "volts", "amperes", "ohms", "hertz",
    "newtons", "pascals", "kelvins", "radians", "steradians", "degrees", "lumens", "lux",
    "candelas", "liters", "diopters", "pixels", "bars",
  ] {
    for split in if prefix == "" { [""][..] } else { ["", "-", " ", "-\n"][..] } {
      expect_no_harm("It gives the stop 18 {prefix}{split}{unit} of it.")
    }
  }
}

test "a measurement stays, however its unit is typed or set apart from its number" {
  unit = each(
    "mm",
    "ｍｍ",
    "㎜",
    "㎛",
    "㎚",
    "㎡",
    "㎭",
    "㎽",
    "％",
    "˚",
    "Celsius",
    "nW",
    "Mpx",
    "yards",
  )
  for between in [" ", "\u{a0}", "\u{202f}", "\u{2009}", `\,`, `\ `, " *", " _", "$ ", "\n\n"] {
    expect_no_harm("It gives the stop 18{between}{unit} of it.")
  }
}

test "a part's number is reported if it may have a unit, or isn't just a space from its name"
    with scenarios {
  text = """
    A \{lens 12} faces a \{stop 18} and a \{sensor 24}.
    A screw moves the lens 12 to 15 mm.
    It turns the stop 18 arc seconds.
    The stop 18 F number is low.
    The sensor 24, 24 by 36 mm, is flat.
    The stop18 faces the lens [12].

    """
  expect run_on("check", text) == CommandResult {
    exit_code: 1,
    stdout: """
      d.txt:2:24: 12 may be "lens" at d.txt:1:9; write \{lens 12} if it is, or \{=12} if it isn't
      d.txt:3:19: 18 may be "stop" at d.txt:1:27; write \{stop 18} if it is, or \{=18} if it isn't
      d.txt:4:10: 18 may be "stop" at d.txt:1:27; write \{stop 18} if it is, or \{=18} if it isn't
      d.txt:5:16: 24 may be "sensor" at d.txt:1:45; write \{sensor 24} if it is, or \{=24} if it isn't
      d.txt:6:9: 18 may be "stop" at d.txt:1:27; write \{stop 18} if it is, or \{=18} if it isn't
      d.txt:6:28: 12 may be "lens" at d.txt:1:9; write \{lens 12} if it is, or \{=12} if it isn't
      3 parts, 6 problems

      """,
  }
}

test "a measurement after a part's name may go on before its unit" {
  expect_annotated("""
    a stop ?18 +/- 1 mm wide, a stop ?18 ± 0.1 mm
    a stop 18½ mm wide, a stop 18·5 mm wide, a stop 20 +/- 1 mm wide, a sensor 24 square mm in area
    a stop ?18 1/2 inches wide, a stop ?18 500 mm away, a stop ?18 or more millimeters wide
    It puts the stop <18 2.5 mm from the lens.
    """)
}

test "a part's number is reported before any tolerance, just if it follows its own name" {
  sign = each("±", "± ", "+/-", "+/- ", "+/−", "+-")
  for gap in ["", " ", "   ", "\t", " \t", "\u{a0}"] {
    for amount in ["2°", "0.02 mm", "0.02\t±0.1", "2", "λ/4", "a little"] {
      rest = gap + sign + amount
      for start in ["Stop ", "Stop\t", "Tilt the stop ", "Tilt part ", "| Stop ", "the stop\n"] {
        troubles = outcome_of("{start}18{rest}").troubles
        expect (start + rest, troubles.size) == (start + rest, 1)
      }

      for named in [
        "the rim @18a",
        "the element @12(a)",
        "Table @30",
        "elements @12 and @14",
        "elements @12-@16",
        "the front to rear elements @12-@16",
        "the stop @１８",
      ] {
        expect_no_harm("Tilt {named}{rest}.")
      }
    }

    for start in [
      "The stop @18 is 18",
      "Move the stop @18 by 18",
      "Put the stop 24",
      "Put the stop 18.5",
      "Put the stop 18 mm",
      "Put the stop 18mm",
      "Put the stop 16-18",
    ] {
      expect_as_meant("{start}{gap}{sign}0.1 mm away.")
    }
  }
}

test "a part's number is reported between its own name and a tolerance" with scenarios {
  expect refused_at("{lens_and_stop}\n\nPart\tDecenter\nLens 12\t±0.02 mm\n") == ["4:6"]
  expect refused_at("{lens_and_stop}\nTilt the lens 12 ±2°.\n") == ["2:15"]
  expect renumbered_after_marks("""
    The lens 12 is 12 ±0.1 mm across.
    Tilt the \{lens 12} ±2° about its axis.

    Part\tDecenter
    \{Stop 14}\t±0.1 mm
    """)
    == """
      The lens 10 is 12 ±0.1 mm across.
      Tilt the \{lens 10} ±2° about its axis.

      Part\tDecenter
      \{Stop 12}\t±0.1 mm
      """
}

// Lens tables, whose surfaces have the same numbers as the draft's parts.
import ./draft
import ./renumbering

const marked = `A {front element 12} faces a {stop 14} and a {filter 16}.`
const renumbered = `A {front element 11} faces a {stop 13} and a {filter 15}.`

// The new numbers are among the surfaces' too.
fn expect_left_alone(table_text: Str) {
  text = "{marked}\n\n{table_text}"
  found = draft.read(text)
  expect (table_text, found.problems.map(problem => problem.message("d"))) == (table_text, [])
  expect (table_text, found.references.size) == (table_text, 3)
  expect renumbering.renumber(text, 11, 2).text == "{renumbered}\n\n{table_text}"
}

const column_gaps: List<Text> = [" ", "    ", "\t"]
const titles: List<Text> = ["Glass", "Medium", "vd", "Abbe number", "Stop", "part"]

// Each of these is one or more cells.
const surfaces: List<Text> = ["#", "#*", "# (stop)"]
const radii: List<Text> = ["Infinity", "Plano", "INF", "Flat", "∞", "35.2", "-61.5"]
const thicknesses: List<Text> = ["2.0", "0.35", "14.5"]
const media: List<Text> = ["", "N-BK7", "Silica", "air", "D13", "1.5168 64.2", "stop", "Filter"]

data Row { surface: u8, radius: u8, thickness: u8, medium: u8 }

fn pick(choices: [Text], index: u8) -> Str { choices[Int(index) % choices.size] }

fn Row.text(self, number: Int) -> Text {
  surface = pick(surfaces, @surface).replace("#", "{number}")
  cells = "{surface} {pick(radii, @radius)} {pick(thicknesses, @thickness)} {pick(media, @medium)}"
  cells.trim_end()
}

type Rows = List<Row> where 1 <= it.size <= 8
type FirstSurface = Int where 10 <= it <= 16

test "a lens table is left alone" (rows: Rows, first: FirstSurface, title: u8, gap: u8) {
  var text = "Surface Radius Thickness {pick(titles, title)}\n"
  for index, row in rows { text.add("{row.text(first + index)}\n") }
  expect_left_alone(text.replace(" ", pick(column_gaps, gap)))
}

test "so is each form of row, whatever ends the line above" {
  ending = each(titles + media)
  for surface in surfaces {
    for radius in radii {
      for gap in column_gaps {
        text = "13 35.2 4.1 {ending}\n{surface.replace("#", "14")} {radius} 2.0"
        expect_left_alone(text.replace(" ", gap))
      }
    }
  }
}

test "a surface's number stays if its row has no decimal, or its glass is spelled like a unit" {
  for ending in ["stop", "N-BK7", "(stop)"] {
    expect_left_alone("13 35.2 4.1 {ending}\n{each("14 Infinity D14", "14 -61.5 4.1 FS")}")
  }
}

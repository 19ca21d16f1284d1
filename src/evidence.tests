// The reader's claims only apply where these terms hold, so make sure that they hold of everyday
// sentences.
import ./draft
import ./testing/drafts { first_run }
import ./tokens { tokenize }

const marked = "\{front element 12} \{rear element 16} \{stop 18}\n\n"

test "measurements and figures' numbers are plainly not parts'" {
  text = marked + each(
    "the stop 18 mm wide",
    "the stop 18\nmm wide",
    "the stop 18mm wide",
    "the stop 18°",
    "the stop 18 to 24 µm",
    "elements 12-16 inches",
    "FIG. 12",
    "FIGS.\n12, 14 and 16",
    "Figure 12",
    "claims 12-16",
    "figures\n12 and 16 show",
    "claim\n18 stop",
  )
  tokens = tokenize(text)
  run = first_run(tokens, marked.size)
  known = draft.read(text).catalog
  claim every numeral in run.numerals { is_not_a_part(numeral, run, tokens, known) }
}

test "a number after a part's name is named, whatever the next line holds" {
  text = marked + each(
    "the front element 12 faces",
    "the stop (18)",
    "the stop\n18",
    "elements 12-16",
    "the stop “18”",
    "the stop 18\nD: diameter",
    "the stop 18\nmm",
    "the stop 18, 3 mm wide",
    "the stop 18 pixels",
    "Stop 18\t±0.1 mm",
    "the stop 18+/-2°",
  )
  tokens = tokenize(text)
  claim is_named(
    first_run(tokens, marked.size),
    tokens,
    draft.read(text).catalog,
    layout.survey(tokens),
  )
}

test "a sentence calls its numbers by the name before them" {
  text = marked + each(
    "the mirror 12 tilts",
    "The stop 12.",
    "the rear element (12)",
    "stops 12, 16 and 18",
    "stops 12-16",
    "the stop “12”",
  )
  tokens = tokenize(text)
  known = draft.read(text).catalog
  run = first_run(tokens, marked.size)
  name = phrases.phrase_ending_at(tokens, citations.lead_of(tokens, run), known)?.name
    else panic("no name")
  front = known.parts.get(runs.Label { number: 12 }) else panic("12 is marked")
  claim is_called(run, name, tokens, known, layout.survey(tokens)) and name.differs_from(front)
}

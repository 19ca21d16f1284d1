// Finds a part's number that has run into its name, as in "the stop18". That's one word, so the
// rest of the reader sees no number there.
import ./catalog { Catalog, Name }
import ./english
import ./phrases
import ./problems { Problem }
import ./runs
import ./tokens { Place, Token, Tokens, spelling_of }

const digits = ascii_set("0123456789")

pub fn find(tokens: Tokens, catalog: Catalog) -> List<Problem> {
  var found = List<Problem>()
  for at, token in tokens {
    if problem_in(token, catalog) is some(problem) and not phrases.is_in_name(tokens, at, catalog) {
      found.push(problem)
    }
  }

  found
}

fn problem_in(token: Token, catalog: Catalog) -> Problem? {
  if token.kind != :word { return none }

  at = try token.text.find_in(digits)
  text = token.text[..at]
  name = Name { text, key: english.singular_phrase(spelling_of(text)) }
  if not catalog.knows_ending(name.key) { return none }

  label = try runs.read_label(token.text[at..])
  if catalog.disagreement(name, label) is not none { return none }

  Problem {
    place: Place { ..token.place, column: token.place.column + text.char_count() },
    trouble: :unclear(label, try catalog.nearest(label)),
  }
}

// The little English grammar that's needed to tell a part's name from the words around it.
import ./tokens { Token, Tokens }

pub fn word_set(words: Str) -> Set<Text> { Set.of(words.words().map(word => "{word}")) }

pub const determiners = word_set("the a an said each every its their another")

pub const copulas = word_set("is are was were be")

// Words that a part's name is never taken to end with, unless a mark says so.
const function_words = word_set("""
  the a an said each every its their another this that these those all both any some no either
  neither such which whose where when while whereas wherein thereof if then than as so thus hence
  also not only and or nor but and/or of in on at to by for from with without within into onto upon
  via per about above below over under between among across along around behind before after beside
  beyond near past through throughout toward towards against until up down off out like unlike
  except versus is are was were be been being has have had do does did can could may might must
  shall should will would it they we there here see namely same other respective remaining further
  additional last next two three four five six seven eight nine ten
  """)

// Words that tell one part from another of its kind, so that "rear lens" isn't "front lens".
pub const distinguishing_words = word_set("""
  first second third fourth fifth sixth seventh eighth ninth tenth eleventh twelfth 1st 2nd 3rd 4th
  5th 6th 7th 8th 9th 10th front rear back middle central inner outer upper lower top bottom left
  right proximal distal primary secondary positive negative convex concave
  """)

pub fn is_content_word(token: Token) -> Bool {
  token.kind == :word and not token.is_one_of(function_words)
}

table irregular_singular(word: Str) -> Str? {
  "apices"   => "apex"
  "axes"     => "axis"
  "feet"     => "foot"
  "foci"     => "focus"
  "halves"   => "half"
  "indices"  => "index"
  "knives"   => "knife"
  "leaves"   => "leaf"
  "matrices" => "matrix"
  "media"    => "medium"
  "menisci"  => "meniscus"
  "radii"    => "radius"
  "shelves"  => "shelf"
  "teeth"    => "tooth"
  "vertices" => "vertex"
  else       => none
}

// Singular nouns with these endings add "es".
const sibilant_endings: List<Text> = [
  "ss", "x", "ch", "sh", "lens", "iris", "gas", "bias", "apparatus", "meniscus", "focus", "bus",
]

// `word` is in lower case.
pub fn singular(word: Str) -> Text {
  if irregular_singular(word) is some(irregular) { return irregular }
  if word.size > 4 and word.strip_suffix("ies") is some(stem) { return "{stem}y" }

  without_es = word.strip_suffix("es")
  for ending in sibilant_endings {
    if word.ends_with(ending) { return word }
    if without_es is some(stem) and stem.ends_with(ending) { return stem }
  }

  if word.ends_with("us") or word.ends_with("is") { word } else { word.trim_suffix("s") }
}

// Returns a phrase in lower case with its last word made singular.
pub fn singular_phrase(phrase: Str) -> Text {
  (start, some(last)) = phrase.cut_last(' ') else return singular(phrase)
  "{start} {singular(last)}"
}

// A verb such as "holds" looks plural too.
pub fn looks_plural(token: Token) -> Bool {
  if not is_content_word(token) { return false }

  spelled = token.spelling()
  singular_phrase(spelled) != spelled
}

// Returns true if the words from `at` read as things that are counted, like "blades" or "thin
// blades", and not as a verb with its object, like "faces the stop".
pub fn reads_as_counted(tokens: Tokens, at: Size) -> Bool {
  proved require at < tokens.size

  if not is_content_word(tokens[at]) { return false }

  noun_at = if looks_plural(tokens[at]) { at } else { at + 1 }
  looks_plural(tokens[noun_at]) and not tokens[noun_at + 1].is_one_of(determiners)
}

const max_phrase_words = 4  // A longer stretch is more likely to be a clause than a name.

// Returns where the noun phrase that ends at `last` starts, if a word such as "the" leads it.
pub fn determined_phrase_start(tokens: Tokens, last: Size) -> Size? {
  proved require last < tokens.size
  claim if result is some(start) { 0 < start <= last }

  for at in reverse max(last - max_phrase_words, 0)..last {
    if tokens[at].is_one_of(determiners) { return at + 1 }
    if not is_content_word(tokens[at]) or looks_plural(tokens[at]) { return none }
  }

  none
}

// What can stand between two numbers of one measurement. Each question takes the common joiners,
// and differs in what else it risks: a yes from `surely_joins` lets a number pass with no report,
// so it takes few others, and a yes from `may_join` only gets one reported, so it takes many.
import ./english { word_set }
import ./runs
import ./tokens { Token, Tokens }

const common_joiners = word_set("— + plus ± × x")

// Returns true for these, and for whatever joins a list or a range, as "and", "to" and "-" do.
pub fn is_common(token: Token) -> Bool {
  token.is_one_of(common_joiners)
    or token.is_one_of(runs.dashes)
    or runs.is_range_word(token)
    or runs.is_conjunction(token)
}

const measuring_signs = word_set("± × x *")

// Returns true for the sign of a size or a tolerance, which never joins two parts' numbers.
pub fn is_measuring_sign(token: Token) -> Bool { token.is_one_of(measuring_signs) }

// With no space on either side, these are inside one value, as in "12,5" and "12:14".
const inner_signs = word_set(". , : · ． ， ：")

// Returns true if the numbers on each side of the token at `at` share any unit after the second. An
// em dash doesn't show that, since it may set off a remark, as in "the lens 12.1—3 mm thick".
pub fn surely_joins(tokens: Tokens, at: Size) -> Bool {
  proved require at < tokens.size
  claim if result { at + 1 < tokens.size }

  token = tokens[at]
  (is_common(token) and token.text != "—")
    or token.text == "/"
    or is_measuring_sign(token)
    or (token.is_one_of(inner_signs) and token.gap == :joined and tokens[at + 1].gap == :joined)
}

// Other ways to type a span, a tolerance or a product.
const rare_joiners = word_set("… ‥ － ― ∓ ✕ ＊ ∗")

// Returns true if the token at `at` may lead from a number to another that has the unit. A comma
// doesn't, since it may end a mention, and an asterisk with no number after it is markup.
pub fn may_join(tokens: Tokens, at: Size) -> Bool {
  proved require at < tokens.size
  claim if result { at + 1 < tokens.size }

  is_common(tokens[at])
    or tokens[at].is_one_of(rare_joiners)
    or is_inner_period(tokens, at)
    or (tokens[at].text == "*" and tokens[at + 1].kind == :number)
}

// Returns true for a period that doesn't end a sentence, as in "12...14" and "approx. 14".
pub fn is_inner_period(tokens: Tokens, at: Size) -> Bool {
  proved require at < tokens.size

  tokens[at].text == "."
    and (tokens[at - 1].text is "." | "sq"
      or tokens[at + 1].text == "."
      or tokens[at - 1].is_one_of(shortened_hedges))
}

const shortened_hedges = word_set("approx ca c max min")
const hedges = word_set("""
  / ) < > ≤ ≥ ≦ ≧ ≈ a minus about approximately around roughly circa nearly almost exactly just
  substantially preferably typically perhaps some no not less more greater smaller larger than at
  least most up down over under above below as much many little
  """)

// Returns true for what may come between a joiner and its number, as in "12 to less than 14 mm".
pub fn is_hedge(token: Token) -> Bool {
  token.is_one_of(hedges) or token.is_one_of(shortened_hedges)
}

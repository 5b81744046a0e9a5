// Cuts prose into words and punctuation.
import unicode
import ./span { Span }

// `word` is in lower case, with straight apostrophes. Punctuation is left as it's written.
pub data Token {
  span: Span,
  word: Text,
  shape: Shape,
  // Whether it's a title or an initial that has taken in one period, as "Mr." and "J." do. The
  // period is in its span, and not in its word.
  has_period: Bool = false,
  // Whom it names, which ./names fills in.
  character: Int? = none,
}

pub type Shape = lower | capitalized | punctuation

pub const possessive = "'s"

const abbreviations = [
  "mr", "mrs", "ms", "mx", "dr", "st", "prof", "capt", "sgt", "lt", "col", "rev",
]

pub fn Token.is_punctuation(self) -> Bool { @shape == :punctuation }
pub fn Token.ends_sentence(self) -> Bool { @word is "." | "!" | "?" | "…" }

pub fn Token.is_initial(self) -> Bool { @has_period and @word.size == 1 }

// The word and its period, as a token each.
pub fn Token.parted_from_period(self) -> List<Token> {
  require @has_period

  period = Span { start: @span.end - 1, end: @span.end }
  [
    Token { ..self, span: Span { ..@span, end: period.start }, has_period: false },
    Token { span: period, word: ".", shape: :punctuation },
  ]
}

// The word at a position, or "" beyond either end.
pub fn word_at(tokens: [Token], at: Int) -> Str {
  if 0 <= at < tokens.size { tokens[at].word } else { "" }
}

// Whether a position has punctuation, or is beyond either end.
pub fn is_pause_at(tokens: [Token], at: Int) -> Bool {
  not (0 <= at < tokens.size) or tokens[at].is_punctuation()
}

// The "’s" of "Ruth’s" is a token of its own. The stars and underscores of italics are skipped.
pub fn tokenize(text: Str, within: Span) -> List<Token> {
  var tokens = List<Token>(), at = within.start
  while at < within.end {
    var rest = text[at..within.end]
    char = rest.next_char() else break
    end = if is_word_char(char) { word_end(text[..within.end], at) } else { within.end - rest.size }
    span = Span { start: at, end }
    if is_word_char(char) {
      push_word(edit tokens, text, span, if unicode.is_lower(char) { :lower } else { :capitalized })
    } else if char == '.' and edit tokens.last() is some(last) and is_abbreviated(last, at) {
      // A second period is taken in too, but "B..." trails off, and is no initial.
      last.has_period = last.span.cut_from(text).equals_no_case_ascii(last.word)
      last.span.end = end
    } else if char is not ' ' | '\t' | '\n' | '\u{a0}' | '\u{202f}' | '*' | '_' {
      tokens.push(Token { span, word: span.cut_from(text), shape: :punctuation })
    }

    at = end
  }

  tokens
}

pub fn tokenize_all(text: Str) -> List<Token> { tokenize(text, Span { start: 0, end: text.size }) }

// Each sentence keeps the punctuation that ends it.
pub fn sentences(tokens: [Token]) -> List<[Token]> {
  var found = List<[Token]>(), start = 0
  for at, token in tokens {
    if at + 1 == tokens.size or (token.ends_sentence() and not tokens[at + 1].ends_sentence()) {
      found.push(tokens[start..at + 1])
      start = at + 1
    }
  }

  found
}

fn is_word_char(char: Char) -> Bool { char != '_' and unicode.is_word_char(char) }

// A word runs on through one apostrophe or hyphen at a time, as in "didn’t" or "Mary-Jo".
fn word_end(text: Str, start: Int) -> Int {
  var end = start, rest = text[start..], can_join = false
  while rest.next_char() is some(char) {
    if is_word_char(char) {
      end = text.size - rest.size
      can_join = true
    } else if can_join and char is '\'' | '’' | '-' {
      can_join = false
    } else {
      break
    }
  }

  end
}

fn push_word(edit tokens: List<Token>, text: Str, span: Span, shape: Shape) {
  written = span.cut_from(text)
  stem = written.strip_suffix("’s") else written.trim_suffix("'s")
  end = span.start + stem.size
  tokens.push(Token {
    span: Span { ..span, end },
    word: unicode.lower(stem).replace("’", "'"),
    shape,
  })

  if end < span.end {
    tokens.push(Token { span: Span { ..span, start: end }, word: possessive, shape: :lower })
  }
}

// Whether a period at this position seems to belong to a title or an initial. It takes the cast's
// names to see that it ends a sentence after all, so that's left to ./names.
fn is_abbreviated(token: Token, period_at: Int) -> Bool {
  if token.span.end != period_at or token.shape != :capitalized { return false }
  is_letter = token.word.size == 1 and token.word[0] is 'a'..='z' and token.word != "i"
  is_letter or abbreviations.has(token.word)
}

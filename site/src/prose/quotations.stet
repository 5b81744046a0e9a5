// Finds the quotations in a paragraph, in double marks, single marks or guillemets.
import unicode
import ./span { Span }

// `span` includes the quotation marks, and `words` is what lies between them.
pub data Quotation { span: Span, words: Span }

// A speech that goes on into the next paragraph has no closing mark.
pub fn Quotation.is_closed(self) -> Bool { @words.end < @span.end }

const elisions = ["em", "til", "till", "tis", "twas", "cause", "bout", "round", "n"]

// A quotation inside another is part of the outer one.
pub fn find(paragraph: Str) -> List<Quotation> {
  // They're in order, and none overlaps another.
  claim every quotation in result { 0 <= quotation.span.start }
  claim every at in 1..result.size { result[at - 1].span.end <= result[at].span.start }

  var found = List<Quotation>()
  for (at, char) in unicode.char_indices(paragraph) {
    if found.last() is some(last) and at < last.span.end { continue }
    if opened_at(paragraph, at, char) is some(quotation) { found.push(quotation) }
  }

  found
}

// A quotation mark, and which end of its quotation it stands at.
pub data Delimiter { kind: DelimiterKind, is_closing: Bool }
pub type DelimiterKind = double | single | guillemet

// The first quotation mark of each kind in one line of a text.
pub fn first_delimiters(text: Str, line: Span) -> List<Delimiter> {
  var found = List<Delimiter>()
  for at in line.start..line.end {
    // Every keystroke runs this over the whole text, so it looks only where a mark could begin.
    if text[at] is not '"' | '\'' | 0xc2 | 0xe2 { continue }
    char = first_char(text[at..]) else continue
    kind = kind_of(char) else continue
    if found.any(earlier => earlier.kind == kind) { continue }

    is_closing = closes(char, text[..at], text[at + "{char}".size..]) else continue
    found.push(Delimiter { kind, is_closing })
  }

  found
}

table kind_of(char: Char) -> DelimiterKind? {
  '“' or '”' or '"'  => :double
  '‘' or '’' or '\'' => :single
  '«' or '»'         => :guillemet
  else               => none
}

// Whether a mark closes a quotation or opens one. It does neither if it's taken for inches or an
// apostrophe, as any single mark is that comes straight after a letter or a digit.
fn closes(char: Char, before: Str, after: Str) -> Bool? {
  if char is '«' | '»' { return char == '»' }
  if char == '”' { return not is_in_word(first_char(after)) }
  if char == '"' and last_char(before) is some('0'..='9') { return none }
  if is_single(char) and is_in_word(last_char(before)) { return none }

  if stands_at_end(before.trim_end_chars(lead_ins), after) { return true }
  if char == '"' and after.starts_with(" ") and after.get(1) is some('a'..='z') { return true }
  if is_single(char) and not can_open(char, before, after) { none } else { false }
}

// These may stand before an opening mark as well as a space may.
const lead_ins = ascii_set("*_([\t")

fn opened_at(paragraph: Str, at: Int, char: Char) -> Quotation? {
  if char is not '“' | '”' | '"' | '«' | '‘' | '’' | '\'' { return none }
  start = at + "{char}".size
  (before, rest) = (paragraph[..at], paragraph[start..])
  if not can_open(char, before, rest) { return none }

  closing = match closing_delimiter(char, rest) {
    some(found) => found.moved_by(start)
    // In the middle of a clause, a lone single mark is likelier to be an apostrophe.
    none if is_single(char) and is_mid_clause(before) => return none
    none => Span { start: paragraph.size, end: paragraph.size }
  }

  Quotation {
    span: Span { start: at, end: closing.end },
    words: Span { start, end: closing.start },
  }
}

fn is_single(char: Char) -> Bool { char is '‘' | '’' | '\'' }

// A straight mark may also stand for inches or an apostrophe, as in 6" or 'em. And a word processor
// may curl a mark the wrong way, as it often does after a dash.
fn can_open(char: Char, before: Str, rest: Str) -> Bool {
  if char is '“' | '«' { return true }
  if is_in_word(last_char(before)) { return false }
  if char is '”' | '’' and not is_in_word(first_char(rest)) { return false }
  if not is_single(char) { return true }

  (word, _) = unicode.split_prefix_where(rest, unicode.is_letter)
  is_decade = rest.get(0) is some('0'..='9') and rest.get(2) is some('s')
  may_be_apostrophe = char == '’' or is_decade or elisions.has(word)
  not may_be_apostrophe or (not is_mid_clause(before) and is_closed_next(rest))
}

// Whether the next single mark that can't be an apostrophe closes a quotation.
fn is_closed_next(rest: Str) -> Bool {
  for (at, char) in unicode.char_indices(rest) {
    if is_single(char) and not is_mid_clause(rest[..at]) {
      return stands_at_end(rest[..at], rest[at + "{char}".size..])
    }
  }

  false
}

// Whether a mark between these two texts is where a closing one would be, however it's curled.
fn stands_at_end(before: Str, after: Str) -> Bool {
  not before.is_empty()
    and not ends_in_space(before)
    and not is_in_word(first_char(after))
    and not after.starts_with("…")
}

fn closing_delimiter(opening: Char, rest: Str) -> Span? {
  if is_single(opening) { return closing_single(rest) }
  if opening != '«' { return closing_double(rest) }

  start = try rest.bytes.find_bytes("»")
  Span { start, end: start + "»".size }
}

// If the marks don't pair off, one has been left out, and the first that could close it does.
fn closing_double(rest: Str) -> Span? {
  var first: Span? = none, depth = 0
  for (at, char) in unicode.char_indices(rest) {
    if char is not '“' | '”' | '"' { continue }
    here = Span { start: at, end: at + "{char}".size }
    (before, after) = (rest[..at], rest[here.end..])
    could_close = char != '“' or stands_at_end(before, after)
    if could_close and first is none { first = here }

    if char != '”' and ends_in_space(before) and is_in_word(first_char(after)) {
      depth += 1
    } else if could_close {
      if depth == 0 { return here }
      depth -= 1
    }
  }

  first
}

// The mark in "the boys’ coats" looks just like a closing one. So a mark that follows punctuation
// is preferred, if there's one before the next quotation opens.
fn closing_single(rest: Str) -> Span? {
  var after_word: Span? = none
  for (at, char) in unicode.char_indices(rest) {
    if not is_single(char) { continue }
    here = Span { start: at, end: at + "{char}".size }
    (before, after) = (rest[..at], rest[here.end..])
    if (char == '‘' and not stands_at_end(before, after)) or ends_in_space(before) {
      if after_word is not none and char != '’' and can_open(char, before, after) { break }
    } else if not is_in_word(first_char(after)) {
      if not is_in_word(last_char(before)) { return here }
      if after_word is none { after_word = here }
    }
  }

  after_word
}

fn ends_in_space(text: Str) -> Bool { text.ends_with(" ") or text.ends_with("\n") }

fn is_mid_clause(before: Str) -> Bool { is_in_word(last_char(before.trim_end())) }

fn is_in_word(char: Char?) -> Bool { char is some(c) and (unicode.is_letter(c) or c.is_digit()) }

fn first_char(text: Str) -> Char? {
  var rest = text
  rest.next_char()
}

fn last_char(text: Str) -> Char? {
  var rest = text
  rest.next_back()
}

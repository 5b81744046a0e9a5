// Ways to tag a line so that a reader hears the right person.
import unicode
import ../prose/names { Names }
import ../prose/paragraph { Paragraph, Quote, gaps_around, sentences_of }
import ../prose/quotations { Quotation }
import ../prose/span { Span }
import ../prose/tags { Ending }
import ../prose/tokens
import ../story/cast { Character }
import ./retagging { Retagging }
import ./wording { Tense, Wording }

// A change to one paragraph.
pub data Suggestion { replaced: Span, text: Text }

pub fn Suggestion.applied_to(self, paragraph: Str) -> Text {
  paragraph[..@replaced.start] + @text + paragraph[@replaced.end..]
}

const most_suggestions = 3

// A reader shouldn't get further than this many bytes into a speech before learning whose it is.
const long_speech = 60

// `index` says which of the paragraph's quotations is to be tagged. Each draft is read back, and is
// offered only if its tag is then found to name the speaker.
pub fn suggest(
  paragraph: Str,
  index: Int,
  speaker: Character,
  names: Names,
  tense: Tense,
) -> List<Suggestion> {
  claim every offered in result {
    names_speaker(offered.applied_to(paragraph), index, speaker, names)
  }

  // There's a suggestion whenever a plain "Ruth said," before the line reads back. That it always
  // does rests on the parser, and is only tested.
  claim if can_open_with_tag(paragraph, index, speaker, names, tense) returns true {
    not result.is_empty()
  }

  quotes = Paragraph(paragraph, names).quotes
  phrasing = Wording(speaker, names, tense)
  changes = changed_tags(paragraph, quotes, index, speaker, names, phrasing)
  if changes.first_where(
    draft => is_tagged(draft.applied_to(paragraph), quotes.size, index, speaker, names)
  ) is some(change) {
    return [change]
  }

  var sound = new_tags(paragraph, quotes[index].quotation, phrasing)
    .filter(draft => is_tagged(draft.applied_to(paragraph), quotes.size, index, speaker, names))
  sound.truncate(most_suggestions)
  sound
}

fn names_speaker(revised: Str, index: Int, speaker: Character, names: Names) -> Bool {
  Paragraph(revised, names).quotes.get(index)?.tag?.subject == :named(speaker.id)
}

fn can_open_with_tag(
  paragraph: Str,
  index: Int,
  speaker: Character,
  names: Names,
  tense: Tense,
) -> Bool {
  (quotes, phrasing) = (Paragraph(paragraph, names).quotes, Wording(speaker, names, tense))
  draft = tag_before(paragraph, quotes[index].quotation, phrasing)
  is_tagged(draft.applied_to(paragraph), quotes.size, index, speaker, names)
}

// A tag that ran into the next opening mark would make it an apostrophe, and leave fewer
// quotations.
fn is_tagged(revised: Str, count: Int, index: Int, speaker: Character, names: Names) -> Bool {
  quotes = Paragraph(revised, names).quotes
  quotes.size >= count
    and quotes.get(index) is some(quote)
    and quote.clues.tag == :named(speaker.id)
}

// Drafts that change what the novelist wrote as a line's tag, whether or not it could be read.
fn changed_tags(
  paragraph: Str,
  quotes: [Quote],
  index: Int,
  speaker: Character,
  names: Names,
  phrasing: Wording,
) -> List<Suggestion> {
  quote = quotes[index]
  if quote.clues.place == :phrase { return [] }

  verb = phrasing.verb_for(quote.quotation.words.cut_from(paragraph))
  gaps = gaps_around(quotes.map(it => it.quotation), paragraph.size)
  for gap in [index + 1, index] {
    words = names.recognize(tokens.tokenize(paragraph, gaps[gap]))
    sentences = sentences_of(words, paragraph, names)
    if sentences.is_empty() { continue }

    nearest = if gap > index { 0 } else { sentences.size - 1 }
    follows: Ending? = if nearest == 0 and gap > 0 and quotes[gap - 1].clues.place != :phrase {
      tags.ending_of(quotes[gap - 1].quotation.words.cut_from(paragraph))
    } else {
      none
    }

    change = Retagging {
      sentence: sentences[nearest],
      follows,
      speaker: speaker.id,
      phrasing,
      verb,
    }

    drafts = match quote.tag {
      some(tag) => change.of_tag(tag)
      none => if gap > index { change.of_words_after() } else { change.of_words_before() }
    }

    if not drafts.is_empty() { return drafts }
  }

  []
}

fn new_tags(paragraph: Str, quotation: Quotation, phrasing: Wording) -> List<Suggestion> {
  claim result.has(tag_before(paragraph, quotation, phrasing))

  verb = phrasing.verb_for(quotation.words.cut_from(paragraph))
  var drafts = List<Suggestion>()
  if tag_inside(paragraph, quotation, phrasing) is some(draft) { drafts.push(draft) }
  if quotation.is_closed() {
    for tag in phrasing.tags(verb) { drafts.push(tag_after(paragraph, quotation, tag)) }
  }

  drafts.push(tag_before(paragraph, quotation, phrasing))
  drafts
}

fn tag_before(paragraph: Str, quotation: Quotation, phrasing: Wording) -> Suggestion {
  verb = phrasing.verb_for(quotation.words.cut_from(paragraph))
  before = paragraph[..quotation.span.start]
  kept = before.trim_end()
  joint = match tokens.tokenize_all(kept).last()?.shape {
    // "Ida, Tom, and Ruth said" would be a tag for all three.
    some(:capitalized) if kept.has(',') => "; "
    some(:capitalized | :lower) => ", and "
    else => if kept.is_empty() { before } else { " " }
  }

  Suggestion {
    replaced: Span { start: kept.size, end: before.size },
    text: "{joint}{phrasing.name_after(kept)} {verb}, ",
  }
}

fn tag_after(paragraph: Str, quotation: Quotation, tag: Str) -> Suggestion {
  words = quotation.words.cut_from(paragraph)
  closing = paragraph[quotation.words.end..quotation.span.end]
  next = tokens.tokenize_all(paragraph[quotation.span.end..]).first()
  has_punctuation_outside = next?.word is some("," | "." | ";" | "—")
  sentence_goes_on = next is some(token) and (token.shape == :lower or words.ends_with(","))

  kept = without_period(words)
  comma = if kept.size < words.size or (ends_in_word(words) and not has_punctuation_outside) {
    ","
  } else {
    ""
  }

  stop = if has_punctuation_outside { "" } else if sentence_goes_on { "," } else { "." }
  Suggestion {
    replaced: Span { start: quotation.words.start + kept.size, end: quotation.span.end },
    text: "{comma}{closing} {tag}{stop}",
  }
}

// Breaks a long speech after its first sentence.
fn tag_inside(paragraph: Str, quotation: Quotation, phrasing: Wording) -> Suggestion? {
  if quotation.words.end - quotation.words.start < long_speech { return none }
  words = tokens.tokenize(paragraph, quotation.words)
  [first, _, ..] = tokens.sentences(words) else return none
  end = first[first.size - 1].span.end
  if not paragraph[end..].starts_with(" ") { return none }

  sentence = paragraph[quotation.words.start..end]
  kept = without_period(sentence)
  comma = if kept.size < sentence.size { "," } else { "" }
  opening = paragraph[quotation.span.start..quotation.words.start]
  tag = phrasing.verb_first(phrasing.verb_for(sentence))
  Suggestion {
    replaced: Span { start: quotation.words.start + kept.size, end: end + 1 },
    text: "{comma}{closing_for(opening)} {tag}. {opening}",
  }
}

table closing_for(opening: Str) -> Str {
  "“"  => "”"
  "‘"  => "’"
  "«"  => "»"
  "'"  => "'"
  else => "\""
}

fn without_period(words: Str) -> Str {
  if tags.ending_of(words) == :period { words.trim_suffix(".") } else { words }
}

fn ends_in_word(text: Str) -> Bool {
  not unicode.split_suffix_where(text, unicode.is_word_char).1.is_empty()
}

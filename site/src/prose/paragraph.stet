// Gathers the clues that one paragraph holds, without looking at any other.
import ../reader/clues { Handover, OwnClues, Subject }
import ../reader/corrections { keeps_own_tag }
import ../story/scene_marks { Person }
import ./address
import ./breaks { is_scene_break }
import ./later_names { later_names }
import ./listeners { handovers_in }
import ./names { Names }
import ./narration { Narration, Topic, first_named, last_topic, subjects_of }
import ./quotations { Quotation }
import ./sightings { people_seen }
import ./span { Span }
import ./subjects { Sentence }
import ./tagging { Tagging }
import ./tags { Tag }
import ./tokens

// `ending` is the narration after the last quotation, which is all of it if there's none.
// `last_topic` is what the last sentence of that is about. `subjects` are those whom any of its
// sentences is about.
pub data Paragraph {
  text: Text,
  is_break: Bool,
  quotes: List<Quote>,
  ending: Narration,
  last_topic: Topic?,
  is_one_turn: Bool,
  subjects: List<Person>,
}

// `actors` are those who act between the quotation before and this one, and `topic` is what the
// last sentence there is about.
pub data Quote {
  quotation: Quotation,
  tag: Tag?,
  clues: OwnClues,
  actors: List<Subject>,
  topic: Topic?,
  is_lone_call: Bool = false,
}

pub fn Paragraph.has_speech(self) -> Bool { @quotes.any(quote => quote.clues.place != :phrase) }

pub fn Paragraph.opens_with_speech(self) -> Bool {
  first = @quotes.first() else return false
  first.clues.place == :new_turn and @text[..first.quotation.span.start].is_blank()
}

pub fn Paragraph.leaves_speech_open(self) -> Bool {
  @quotes.last() is some(last) and not last.quotation.is_closed()
}

pub fn Paragraph.asks_at(self, index: Int) -> Bool {
  @quotes.get(index) is some(quote) and quote.asks(@text)
}

fn Quote.asks(self, paragraph: Str) -> Bool {
  @clues.place != :phrase and address.is_question(@quotation.words.cut_from(paragraph))
}

// Whether it has no tag or action of its own.
pub fn Paragraph.is_bare(self) -> Bool {
  @quotes.all(
    quote => not quote.clues.has_any_tag()
      and quote.clues.action is none
      and quote.topic?.stranger is none
  )
}

pub fn Paragraph.new(text: Str, names: Names) -> Paragraph {
  claim result.text == text and result.is_break == is_scene_break(text)
  claim result.has_what_was_found()
  claim every at, quote in result.quotes { is_shared_with(result.quotes, at, quote.clues) }

  found = quotations.find(text)
  words = gaps_around(found, text.size).map(gap => names.recognize(tokens.tokenize(text, gap)))
  gaps = words.map(gap => sentences_of(gap, text, names))
  outline = Outline(text, names, found, gaps)

  var quotes = List.filled_by(found.size, index => outline.quote_at(index))
  subjects = quotes.filter_map(quote => quote.clues.tag)
  is_one_turn = subjects.all(subject => subject == subjects[0])
  handovers = handovers_of(quotes, gaps, text, is_one_turn)
  share_clues(edit quotes, is_one_turn, handovers)
  Paragraph {
    text,
    is_break: is_scene_break(text),
    quotes,
    ending: outline.narrations[found.size],
    last_topic: outline.topic_of_gap(found.size),
    is_one_turn,
    subjects: gaps.flat_map(gap => subjects_of(gap)),
  }
}

// A paragraph's parts. The quotation at an index lies between the gap at that index and the next.
// There's a tagging for each quotation, and a narration for each gap.
type Outline {
  text: Str,
  names: read Names,
  found: [Quotation],
  gaps: [List<Sentence>],
  taggings: List<Tagging>,
  narrations: List<Narration>,
}

fn Outline.new(text: Str, names: Names, found: [Quotation], gaps: [List<Sentence>]) -> Outline {
  var taggings = List<Tagging>(), narrations: List<Narration> = [Narration.of(gaps[0], none, none)]
  for index, quotation in found {
    (before, after) = (gaps[index], gaps[index + 1])
    tagging = Tagging(before, quotation.words.cut_from(text), after, taggings.last())
    narrations.push(Narration.of(after, narrations[index].antecedent, tagging.tag()))
    taggings.push(tagging)
  }

  Outline { text, names, found, gaps, taggings, narrations }
}

// It has just its own clues, until `share_clues` adds those of the paragraph's other quotations.
fn Outline.quote_at(self, index: Int) -> Quote {
  (quotation, tagging, narration) = (@found[index], @taggings[index], @narrations[index])
  var quote = Quote {
    quotation,
    tag: tagging.tag(),
    clues: OwnClues { mentioned: narration.mentioned, events: narration.events },
    actors: narration.actors,
    topic: @topic_of_gap(index),
  }

  if tagging.finding == :phrase {
    quote.clues.place = :phrase
    return quote
  }

  speech = @names.recognize(tokens.tokenize(@text, quotation.words))
  called = address.addressed(speech)
  quote.is_lone_call = not @is_split(index) and address.is_lone_call(speech)
  quote.clues = OwnClues {
    ..take quote.clues,
    tag: quote.tag?.subject,
    joint_speakers: joint_speakers(quote.tag, @text, @names),
    has_unread_tag: tagging.tail.may_hide_speaker,
    has_disputed_speaker: tagging.finding == :disputed,
    action: @action_near(index),
    named_after: first_named(@gaps[index + 1][if tagging.tail.is_tag { 1 } else { 0 }..]),
    addressed: called,
    called_here: called,
  }

  quote
}

// The last to act before a quotation, or else the first to act after it.
fn Outline.action_near(self, index: Int) -> Subject? {
  before = @narrations[index]
  if before.last_actor is not none { return before.last_actor }
  if @taggings[index].tail != :unread_tag { return @narrations[index + 1].first_actor }

  // Tom isn't the speaker in: “No,” the waiter spat, and Tom flinched.
  Narration.of(@gaps[index + 1][1..], before.antecedent, none).first_actor
}

// The rest of a quotation's own sentence isn't a sentence of narration.
fn Outline.topic_of_gap(self, index: Int) -> Topic? {
  has_tail = index > 0 and @taggings[index - 1].tail != :ended
  last_topic(@gaps[index][if has_tail { 1 } else { 0 }..])
}

// Whether a speech goes on after its tag, as in: “Tom,” said Ruth, “come here.”
fn Outline.is_split(self, index: Int) -> Bool {
  index + 1 < @found.size and @gaps[index + 1] is [only] and only.ends_in_comma()
}

// Reads its narration again with other names, and keeps its quotations and their tags.
pub fn Paragraph.reread(self, names: Names) -> Paragraph {
  claim result.quotes.size == @quotes.size
  claim every index, quote in @quotes { keeps_own_tag(quote.clues, result.quotes[index].clues) }

  again = Paragraph(@text, names)
  quotes = List.filled_by(@quotes.size, index => {
    (quote, fresh) = (@quotes[index], again.quotes[index])
    clues = OwnClues {
      ..quote.clues,
      has_disputed_speaker: quote.clues.has_disputed_speaker and fresh.clues.has_disputed_speaker,
      action: fresh.clues.action,
      named_after: fresh.clues.named_after,
      handovers: fresh.clues.handovers.filter(
        it => quote.clues.handovers.any(own => own.to == it.to)
      ),
      events: fresh.clues.events,
    }

    Quote { ..quote, clues, topic: fresh.topic }
  })

  Paragraph { ..self, quotes, ending: again.ending, last_topic: again.last_topic }
}

// Every quotation that's found is kept, once and in order, and the reader is told of its tag.
pub spec fn Paragraph.has_what_was_found(self) -> Bool {
  @quotes.map(quote => quote.quotation) == quotations.find(@text)
    and every quote in @quotes { quote.clues.tag == quote.tag?.subject }
}

// There's a gap before each quotation and one after the last, though any may be empty.
pub fn gaps_around(found: [Quotation], size: Int) -> List<Span> {
  List.filled_by(found.size + 1, index => Span {
    start: if index == 0 { 0 } else { found[index - 1].span.end },
    end: if index == found.size { size } else { found[index].span.start },
  })
}

pub fn sentences_of(gap: [tokens.Token], paragraph: Str, names: Names) -> List<Sentence> {
  tokens.sentences(gap).map(words => Sentence { tokens: words, paragraph, names })
}

fn joint_speakers(tag: Tag?, paragraph: Str, names: Names) -> List<Person> {
  some(Tag { subject: :several, subject_span, .. }) = tag else return []
  words = names.recognize(tokens.tokenize(paragraph, subject_span))
  people_seen(Sentence { tokens: words, paragraph, names })
    .filter_map(speaker => speaker.subject.voice()?.person())
}

// For each quotation, those anywhere in its paragraph. A look counts only if its turn has a
// question.
fn handovers_of(
  quotes: [Quote],
  gaps: [List<Sentence>],
  text: Str,
  is_one_turn: Bool,
) -> List<List<Handover>> {
  if quotes.is_empty() { return [] }

  last_call = quotes.find_last_where(quote => not quote.clues.called_here.is_empty()) else -1
  var found = List<Handover>()
  for index, gap in gaps {
    beside = quotes[max(index - 1, 0)..min(index + 1, quotes.size)].filter_map(quote => quote.tag)
    for handover in handovers_in(gap, beside) {
      latest = Handover { ..handover, follows_calls: last_call < index < quotes.size }
      found.retain(earlier => earlier != latest)
      found.push(latest)
    }
  }

  asks = quotes.map(quote => quote.asks(text))
  turn_asks = is_one_turn and asks.has(true)
  asks.map(line_asks => found.filter(it => line_asks or turn_asks or not it.needs_question))
}

// By convention a paragraph is one person's turn, unless its tags say otherwise.
fn share_clues(edit quotes: List<Quote>, is_one_turn: Bool, handovers: [List<Handover>]) {
  claim quotes.size == (old quotes).size
  claim every at, quote in quotes { is_same_quote(quote, (old quotes)[at]) }
  claim every at, quote in quotes { is_shared_with(old quotes, at, quote.clues) }

  subjects = quotes.filter_map(quote => quote.clues.tag)
  addressed = quotes.flat_map(quote => quote.clues.addressed)
  has_unread_tag = quotes.any(quote => quote.clues.has_unread_tag)
  named_later = later_names(quotes)

  var has_begun = false
  for at in 0..quotes.size {
    invariant quotes.size == (old quotes).size and quotes[at..] == (old quotes)[at..]
    invariant has_begun == any done in 0..at { (old quotes)[done].clues.place != :phrase }
    invariant every done in 0..at { is_same_quote(quotes[done], (old quotes)[done]) }
    invariant every done in 0..at { is_shared_with(old quotes, done, quotes[done].clues) }

    edit quote = quotes[at]
    if quote.clues.place == :phrase { continue }
    if is_one_turn { quote.clues.addressed = addressed }
    quote.clues.has_unread_tag = has_unread_tag
    quote.clues.later_name = named_later[at]
    quote.clues.handovers = handovers[at]
    if has_begun {
      quote.clues.place = :same_paragraph
    } else if quote.clues.tag is none {
      quote.clues.later_tag = subjects.first()
    }

    has_begun = true
  }
}

// A paragraph's first speech goes by the paragraph's first tag, if it has none of its own. The rest
// are marked as going on from it.
spec fn is_shared_with(quotes: [Quote], at: Int, clues: OwnClues) -> Bool {
  require 0 <= at < quotes.size

  if clues.place == :phrase { return true }
  if any earlier in 0..at { quotes[earlier].clues.place != :phrase } {
    return clues.place == :same_paragraph
  }

  clues.tag is not none or every first, quote in quotes {
    if quote.clues.tag is not none
        and every earlier in 0..first { quotes[earlier].clues.tag is none } {
      clues.later_tag == quote.clues.tag
    }
  }
}

spec fn is_same_quote(one: Quote, other: Quote) -> Bool {
  one.quotation == other.quotation
    and one.tag == other.tag
    and one.clues.tag == other.clues.tag
    and (one.clues.place == :phrase) == (other.clues.place == :phrase)
}

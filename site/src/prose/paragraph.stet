// Gathers the clues that one paragraph holds, without looking at any other.
import unicode
import ../reader/clues { Clues, Handover, Subject }
import ../reader/corrections { keeps_tag }
import ../story/scene_marks { Person }
import ./address
import ./breaks { is_scene_break }
import ./disputes { PreviousSpeech }
import ./later_names { later_names }
import ./listeners { handovers_in }
import ./names { Names }
import ./narration { Narration, Topic, first_named, last_topic, subjects_of }
import ./people { has_rival_subjects }
import ./quotations { Quotation }
import ./sightings { people_seen }
import ./span { Span }
import ./subjects { Sentence }
import ./tags { Ending, Tag }
import ./tokens
import ./vocabulary { determiners, speech_verbs }

// `ending` is the narration after the last quotation, which is all of it if there's none.
// `last_topic` is what the last sentence of that is about. `subjects` are those whom any of its
// sentences is about.
pub data Paragraph {
  text: Text,
  is_break: Bool,
  quotes: List<Quote>,
  ending: Narration,
  last_topic: Topic?,
  is_one_turn: Bool,
  subjects: List<Person>,
}

// `actors` are those who act between the quotation before and this one, and `topic` is what the
// last sentence there is about.
pub data Quote {
  quotation: Quotation,
  tag: Tag?,
  clues: Clues,
  actors: List<Subject>,
  topic: Topic?,
  is_lone_call: Bool,
}

pub fn Paragraph.has_speech(self) -> Bool { @quotes.any(quote => quote.clues.place != :phrase) }

pub fn Paragraph.opens_with_speech(self) -> Bool {
  first = @quotes.first() else return false
  first.clues.place == :new_turn and @text[..first.quotation.span.start].is_blank()
}

pub fn Paragraph.leaves_speech_open(self) -> Bool {
  @quotes.last() is some(last) and not last.quotation.is_closed()
}

pub fn Paragraph.asks_at(self, index: Int) -> Bool {
  @quotes.get(index) is some(quote) and quote.asks(@text)
}

fn Quote.asks(self, paragraph: Str) -> Bool {
  @clues.place != :phrase and address.is_question(@quotation.words.cut_from(paragraph))
}

// Whether it has no tag or action of its own.
pub fn Paragraph.is_bare(self) -> Bool {
  @quotes.all(
    quote => not quote.clues.has_any_tag()
      and quote.clues.action is none
      and quote.topic?.stranger is none
  )
}

pub fn Paragraph.new(text: Str, names: Names) -> Paragraph {
  claim result.text == text and result.is_break == is_scene_break(text)
  claim result.has_what_was_found()
  claim every at, quote in result.quotes { is_shared_with(result.quotes, at, quote.clues) }

  found = quotations.find(text)
  gaps = gaps_around(found, text.size).map(gap => names.recognize(tokens.tokenize(text, gap)))

  var quotes = List<Quote>()
  var before = sentences_of(gaps[0], text, names)
  var narration = Narration.of(before, none, none)
  var topic = last_topic(before), is_in_tagged_sentence = false
  for index, quotation in found {
    invariant quotes.size == index
    invariant every at, quote in quotes {
      quote.quotation == found[at] and quote.clues.tag == quote.tag?.subject
    }

    after = sentences_of(gaps[index + 1], text, names)
    words = quotation.words.cut_from(text)
    ending = tags.ending_of(words)
    following = if after.first() is some(sentence) { tags.after(sentence, ending) } else { none }
    previous = quotes.last()?.tag
      .map(it => PreviousSpeech { tag: it, is_resumed: starts_in_lower_case(words) })
    nearby = tag_between(before, ending, following, previous)
    is_doubtful = (nearby?.is_loose else true)
      or (awaits_noun(before) and (ending != :comma or following is none))
    is_phrase = is_doubtful and is_embedded(before, words, after)
    is_disputed = nearby?.is_disputed else false
    tag = if is_phrase or is_disputed { none } else { nearby }
    next_narration = Narration.of(after, narration.antecedent, tag)

    var clues = Clues { mentioned: narration.mentioned, events: narration.events }

    var is_lone_call = false
    if is_phrase {
      clues.place = :phrase
    } else {
      clues.tag = tag?.subject
      if tag is some(joint) and joint.subject == :several {
        clues.joint_speakers = joint_speakers(joint, text, names)
      }

      clues.has_unread_tag = following is none
        and after.first() is some(sentence)
        and tags.may_hide_speaker(sentence, ending)
      clues.has_rival_subjects =
        is_disputed or (tag is none and not is_in_tagged_sentence and is_led_by_rivals(before))
      clues.action = if narration.last_actor is not none {
        narration.last_actor
      } else if clues.has_unread_tag and tags.passes_for_tag(after[0], ending) {
        // Tom isn't the speaker in: “No,” the waiter spat, and Tom flinched.
        Narration.of(after[1..], narration.antecedent, none).first_actor
      } else {
        next_narration.first_actor
      }

      is_tag_next =
        following is not none or (clues.has_unread_tag and tags.passes_for_tag(after[0], ending))
      clues.named_after = first_named(after[if is_tag_next { 1 } else { 0 }..])

      speech = names.recognize(tokens.tokenize(text, quotation.words))
      clues.addressed = address.addressed(speech)
      clues.own_calls = clues.addressed

      // The name isn't the whole line in: “Tom,” said Ruth, “come here.”
      is_split = index + 1 < found.size and after is [only] and only.ends_in_comma()
      is_lone_call = not is_split and address.is_lone_call(speech)
    }

    quotes.push(Quote { quotation, tag, clues, actors: narration.actors, topic, is_lone_call })

    // The rest of a quotation's own sentence isn't a sentence of narration.
    has_tail = after.first() is some(rest) and (following is not none or tags.goes_on(rest, ending))
    topic = last_topic(after[if has_tail { 1 } else { 0 }..])
    is_in_tagged_sentence =
      has_tail and after.size == 1 and (tag is not none or is_in_tagged_sentence)
    (before, narration) = (after, next_narration)
  }

  subjects = quotes.filter_map(quote => quote.clues.tag)
  is_one_turn = subjects.all(subject => subject == subjects[0])
  handovers = handovers_of(quotes, gaps, text, names, is_one_turn)
  share_clues(edit quotes, is_one_turn, handovers)
  Paragraph {
    text,
    is_break: is_scene_break(text),
    quotes,
    ending: narration,
    last_topic: topic,
    is_one_turn,
    subjects: gaps.flat_map(gap => subjects_of(sentences_of(gap, text, names))),
  }
}

// Reads its narration again with other names, and keeps its quotations and their tags.
pub fn Paragraph.reread(self, names: Names) -> Paragraph {
  claim result.quotes.size == @quotes.size
  claim every index, quote in @quotes { keeps_tag(quote.clues, result.quotes[index].clues, []) }

  again = Paragraph(@text, names)
  quotes = List.filled_by(@quotes.size, index => {
    (quote, fresh) = (@quotes[index], again.quotes[index])
    clues = Clues {
      ..quote.clues,
      has_rival_subjects: quote.clues.has_rival_subjects and fresh.clues.has_rival_subjects,
      action: fresh.clues.action,
      named_after: fresh.clues.named_after,
      handovers: fresh.clues.handovers.filter(
        it => quote.clues.handovers.any(own => own.to == it.to)
      ),
      events: fresh.clues.events,
    }

    Quote { ..quote, clues, topic: fresh.topic }
  })

  Paragraph { ..self, quotes, ending: again.ending, last_topic: again.last_topic }
}

// Every quotation that's found is kept, once and in order, and the reader is told of its tag.
pub spec fn Paragraph.has_what_was_found(self) -> Bool {
  @quotes.map(quote => quote.quotation) == quotations.find(@text)
    and every quote in @quotes { quote.clues.tag == quote.tag?.subject }
}

// There's a gap before each quotation and one after the last, though any may be empty.
pub fn gaps_around(found: [Quotation], size: Int) -> List<Span> {
  List.filled_by(found.size + 1, index => Span {
    start: if index == 0 { 0 } else { found[index - 1].span.end },
    end: if index == found.size { size } else { found[index].span.start },
  })
}

pub fn sentences_of(gap: [tokens.Token], paragraph: Str, names: Names) -> List<Sentence> {
  tokens.sentences(gap).map(words => Sentence { tokens: words, paragraph, names })
}

// A quotation can lie between two tags. A comma ties it to the one after, as in
// “No,” said Ruth, “Yes,” spat Tom. Otherwise the one before has already claimed it, as in
// Ruth said, “No,” kissed Tom, and left.
fn tag_between(
  before: [Sentence],
  ending: Ending,
  following: Tag?,
  previous: PreviousSpeech?,
) -> Tag? {
  if ending == :comma and following is some(tag) and not tag.is_loose { return tag }

  leading = (if before.last() is some(sentence) {
    tags.before(sentence, previous: previous)
  } else {
    none
  }) else return following

  is_outbid = leading == previous?.tag
    and ending == :comma
    and following is some(tag)
    and tag.has_verb_first()
  if is_outbid { following } else { leading }
}

fn joint_speakers(tag: Tag, paragraph: Str, names: Names) -> List<Person> {
  words = names.recognize(tokens.tokenize(paragraph, tag.subject_span))
  people_seen(Sentence { tokens: words, paragraph, names })
    .filter_map(speaker => speaker.subject.voice()?.person())
}

fn is_led_by_rivals(before: [Sentence]) -> Bool {
  before.last() is some(sentence) and sentence.ends_in_comma() and has_rival_subjects(sentence)
}

// Whether quoted words are part of the narrator's own sentence, as a title or a sneer is.
fn is_embedded(before: [Sentence], words: Str, after: [Sentence]) -> Bool {
  var rest = words
  ends_bare = rest.next_back() is some(last) and unicode.is_letter(last)
  follows_word =
    before.last() is some(sentence) and not sentence.pauses_at(sentence.tokens.size - 1)
  leads_on = after.first() is some(sentence) and sentence.tokens[0].shape == :lower
  (follows_word and (starts_in_lower_case(words) or ends_bare)) or (ends_bare and leads_on)
}

fn starts_in_lower_case(words: Str) -> Bool {
  var rest = words
  rest.next_char() is some(first) and unicode.is_lower(first)
}

// "Asked about the" awaits one, but "whispered a" leads into speech, and so may "said to her".
fn awaits_noun(before: [Sentence]) -> Bool {
  sentence = before.last() else return false
  last = sentence.tokens.size - 1
  word = sentence.word(last)
  ((determiners.has(word) and word != "her") or word == "so-called" or word == tokens.possessive)
    and not speech_verbs.has(sentence.word(last - 1))
}

// For each quotation, those anywhere in its paragraph. A look counts only if its turn has a
// question.
fn handovers_of(
  quotes: [Quote],
  gaps: [List<tokens.Token>],
  text: Str,
  names: Names,
  is_one_turn: Bool,
) -> List<List<Handover>> {
  if quotes.is_empty() { return [] }

  last_call = quotes.find_last_where(quote => not quote.clues.own_calls.is_empty()) else -1
  var found = List<Handover>()
  for index, gap in gaps {
    beside = quotes[max(index - 1, 0)..min(index + 1, quotes.size)].filter_map(quote => quote.tag)
    for handover in handovers_in(sentences_of(gap, text, names), beside) {
      latest = Handover { ..handover, follows_calls: last_call < index < quotes.size }
      found.retain(earlier => earlier != latest)
      found.push(latest)
    }
  }

  asks = quotes.map(quote => quote.asks(text))
  turn_asks = is_one_turn and asks.has(true)
  asks.map(line_asks => found.filter(it => line_asks or turn_asks or not it.needs_question))
}

// By convention a paragraph is one person's turn, unless its tags say otherwise.
fn share_clues(edit quotes: List<Quote>, is_one_turn: Bool, handovers: [List<Handover>]) {
  claim quotes.size == (old quotes).size
  claim every at, quote in quotes { is_same_quote(quote, (old quotes)[at]) }
  claim every at, quote in quotes { is_shared_with(old quotes, at, quote.clues) }

  subjects = quotes.filter_map(quote => quote.clues.tag)
  addressed = quotes.flat_map(quote => quote.clues.addressed)
  has_unread_tag = quotes.any(quote => quote.clues.has_unread_tag)
  named_later = later_names(quotes)

  var has_begun = false
  for at in 0..quotes.size {
    invariant quotes.size == (old quotes).size and quotes[at..] == (old quotes)[at..]
    invariant has_begun == any done in 0..at { (old quotes)[done].clues.place != :phrase }
    invariant every done in 0..at { is_same_quote(quotes[done], (old quotes)[done]) }
    invariant every done in 0..at { is_shared_with(old quotes, done, quotes[done].clues) }

    edit quote = quotes[at]
    if quote.clues.place == :phrase { continue }
    if is_one_turn { quote.clues.addressed = addressed }
    quote.clues.has_unread_tag = has_unread_tag
    quote.clues.later_name = named_later[at]
    quote.clues.handovers = handovers[at]
    if has_begun {
      quote.clues.place = :same_paragraph
    } else if quote.clues.tag is none {
      quote.clues.later_tag = subjects.first()
    }

    has_begun = true
  }
}

// A paragraph's first speech goes by the paragraph's first tag, if it has none of its own. The rest
// are marked as going on from it.
spec fn is_shared_with(quotes: [Quote], at: Int, clues: Clues) -> Bool {
  require 0 <= at < quotes.size

  if clues.place == :phrase { return true }
  if any earlier in 0..at { quotes[earlier].clues.place != :phrase } {
    return clues.place == :same_paragraph
  }

  clues.tag is not none or every first, quote in quotes {
    if quote.clues.tag is not none
        and every earlier in 0..first { quotes[earlier].clues.tag is none } {
      clues.later_tag == quote.clues.tag
    }
  }
}

spec fn is_same_quote(one: Quote, other: Quote) -> Bool {
  one.quotation == other.quotation
    and one.tag == other.tag
    and one.clues.tag == other.clues.tag
    and (one.clues.place == :phrase) == (other.clues.place == :phrase)
}

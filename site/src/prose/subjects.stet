// Works out whom some words of narration are about.
import ../reader/clues { Subject }
import ../reader/verdict { unlisted_narrator }
import ../story/cast { Pronoun }
import ./names { Names }
import ./span { Span }
import ./tokens { Token, is_pause_at, possessive, word_at }
import ./vocabulary {
  body_words, conjunctions, determiners, epithets, gestures, is_adverb, is_link, hearing_verbs,
  may_be_verb, opens_clause, prepositions, speech_verbs, subordinators, takes_object, times,
}

// A sentence of narration, with the paragraph that it's from and the names that it may use.
pub data Sentence { tokens: [Token], paragraph: Str, names: read Names }

// `next` is the position of the token after it.
pub data Mention { subject: Subject, span: Span, next: Int }

pub fn Sentence.word(self, at: Int) -> Str { word_at(@tokens, at) }
pub fn Sentence.pauses_at(self, at: Int) -> Bool { is_pause_at(@tokens, at) }
pub fn Sentence.ends_in_comma(self) -> Bool { @word(@tokens.size - 1) == "," }

pub fn Sentence.up_to(self, end: Int) -> Sentence { Sentence { ..self, tokens: @tokens[..end] } }

pub fn Sentence.first_word_at(self) -> Int {
  @tokens.find_where(token => not token.is_punctuation()) else @tokens.size
}

// The sentence as it's written, or part of it if it's very long.
pub fn Sentence.words_around(self, at: Int) -> Text {
  (first, size) = (@first_word_at(), @tokens.size)
  (start, end) = (max(first, at - longest_excerpt), min(size, at + longest_excerpt))
  words = @tokens[start].span.through(@tokens[end - 1].span).cut_from(@paragraph)
  is_tail = start > first or @tokens[start].shape == :lower
  "{if is_tail { "…" } else { "" }}{words}{if end < size { "…" } else { "" }}"
}

const longest_excerpt = 20

// The token that has this byte of the paragraph, if it's one of this sentence's.
pub fn Sentence.token_at(self, byte: Int) -> Int? {
  @tokens.find_where(token => token.span.has(byte))
}

// The same, for a byte of a tag or a mention that was found in this sentence.
pub fn Sentence.position_of(self, byte: Int) -> Int {
  @token_at(byte) else panic("a tag or a mention is in its own sentence")
}

pub fn Sentence.pauses_in(self, start: Int, end: Int) -> Bool {
  @tokens[start..end].any(token => token.is_punctuation())
}

pub fn Sentence.past_adverbs(self, start: Int) -> Int {
  var at = start
  while is_adverb(@word(at)) { at += 1 }
  at
}

pub fn Sentence.before_adverbs(self, end: Int) -> Int {
  var at = end
  while is_adverb(@word(at - 1)) { at -= 1 }
  at
}

// A phrase is a run of words with no punctuation in it, and no word such as "and" or "when".
pub fn Sentence.phrase_start(self, within: Int) -> Int {
  var at = within
  while not @parts_phrases(at - 1) { at -= 1 }
  at
}

pub fn Sentence.phrase_end(self, within: Int) -> Int {
  var at = within
  while not @parts_phrases(at) { at += 1 }
  at
}

pub fn Sentence.parts_phrases(self, at: Int) -> Bool {
  @pauses_at(at) or conjunctions.has(@word(at)) or opens_clause(@word(at))
}

// Whether a word could be a subject's verb, which a participle such as "watching" can't.
pub fn Sentence.may_have_verb_at(self, at: Int) -> Bool {
  @tokens.get(at)?.shape == :lower and may_be_verb(@word(at)) and not @word(at).ends_with("ing")
}

// Reads a subject such as "Ruth", "her hands", "Ruth and Tom", "Mr. Voss" or "the night porter".
pub fn Sentence.mention_at(self, at: Int) -> Mention? {
  if @pauses_at(at) { return none }

  if @tokens[at].character is some(character) {
    if @word(at + 1) == "and" and @tokens.get(at + 2)?.character is not none {
      return @mention(:several, at, at + 3)
    }

    if @word(at + 1) != possessive { return @mention(:named(character), at, at + 1) }
    if @body_part_end(at + 2) is some(end) { return @mention(:named(character), at, end) }
    return @stranger(at, @noun_end(at + 2))
  }

  if @word(at) is "we" | "everyone" | "everybody" { return @mention(:several, at, at + 1) }
  for pronoun in Pronoun.all {
    if @word(at).trim_suffix("'d") == pronoun.word {
      return @mention(@by_pronoun(pronoun), at, at + 1)
    }

    if @word(at) == pronoun.possessive and @body_part_end(at + 1) is some(end) {
      return @mention(@by_pronoun(pronoun), at, end)
    }
  }

  @description_at(at)
}

// Where a subject is known to begin, "Tom and I" is one. Elsewhere it may be "saw Tom and I said".
pub fn Sentence.subject_at(self, at: Int) -> Mention? {
  if @group_end(at) is some(end) { @mention(:several, at, end) } else { @mention_at(at) }
}

// A subject can't be an object if nothing but adverbs comes before it in its phrase.
pub fn Sentence.opens_phrase(self, at: Int) -> Bool {
  start = @before_adverbs(at)
  @parts_phrases(start - 1) and (start <= 1 or not prepositions.has(@word(start - 1)))
}

fn Sentence.group_end(self, start: Int) -> Int? {
  // Tom is alone in "A pause and Tom said".
  if @word(start) is "a" | "an" | "another" | "one" { return none }

  var at = start
  while @is_name_at(at) and @word(at + 1) == "," and @is_name_at(at + 2) { at += 2 }

  var joint = try @person_end(at)
  if at > start and @word(joint) == "," { joint += 1 }
  if @word(joint) == "and" { @person_end(joint + 1) } else { none }
}

// A longer description could be a whole clause, as in "the door shut and Tom said".
fn Sentence.person_end(self, at: Int) -> Int? {
  end = try @mention_at(at)?.next
  if @is_name_at(at) and @word(at + 1) != possessive { return at + 1 }
  if body_words.has(@word(end - 1)) { return none }
  if determiners.has(@word(at)) { at + 2 } else { end }
}

pub fn Sentence.is_name_at(self, at: Int) -> Bool { @tokens.get(at)?.character is not none }

// Reads an object, such as "him", "me" or anything that could be a subject.
pub fn Sentence.object_at(self, at: Int) -> Mention? {
  as_subject = @mention_at(at)
  pronoun = object_pronoun(@word(at)) else return as_subject

  // It's a possessive in "her brother say", but not in "her spit" or "her quietly say".
  is_possessive = as_subject is some(owned)
    and not is_adverb(@word(at + 1))
    and may_be_verb(@word(@past_adverbs(owned.next)))
  if is_possessive { as_subject } else { @mention(@by_pronoun(pronoun), at, at + 1) }
}

table object_pronoun(word: Str) -> Pronoun? {
  "her"  => :she
  "him"  => :he
  "them" => :they
  "me"   => :narrator
  else   => none
}

// In a tag, "her brother Tom" is Tom. Elsewhere that shape may be "the dog bit Tom".
fn Sentence.description_at(self, at: Int) -> Mention? {
  has_epithet = epithets.has(@word(at)) and not @pauses_at(at + 1)
  end = if has_epithet { at + 2 } else { try @stranger_end(at) }
  character = @tokens[end - 1].character else return @stranger(at, end)
  if @word(end) == possessive and @body_part_end(end + 1) is none {
    return @stranger(at, @noun_end(end + 1))
  }

  // Tom is only mentioned in "said the man Tom hired" and "the man facing Tom said".
  is_in_tag = if speech_verbs.has(@word(at - 1)) {
    not @may_have_verb_at(end)
  } else {
    speech_verbs.has(@word(@past_adverbs(end)))
  }

  is_object = end - 2 > at + 1 and takes_object(@word(end - 2))
  if has_epithet or (is_in_tag and not is_object) {
    @mention(:named(character), at, end)
  } else {
    @stranger(at, end)
  }
}

// Who does what the sentence says, if that's a person.
pub fn Sentence.actor(self) -> Mention? {
  first = @first_word_at()
  for at in @main_clause_at()..@tokens.size {
    if not @may_start_clause(at) { continue }
    mention = (if @opens_phrase(at) { @subject_at(at) } else { @mention_at(at) }) else continue
    if mention.subject.is_among(@names.ignored) { continue }
    is_person = mention.subject is not :stranger(_) or gestures.has(@word(mention.next))
    if is_person and (at == first or not @parts_phrases(mention.next)) { return mention }
  }

  none
}

// In "When Tom came in, Ruth stood", it's the second clause.
pub fn Sentence.main_clause_at(self) -> Int {
  first = @first_word_at()
  if not subordinators.has(@word(first)) { return first }
  if @tokens.find_where(token => token.word == ",") is some(comma) { comma + 1 } else { first }
}

// A clause starts after a pause, a conjunction, or an opening such as "At last" or "Slowly".
pub fn Sentence.may_start_clause(self, at: Int) -> Bool {
  (opening, previous) = (@word(@first_word_at()), @word(at - 1))
  if @pauses_at(at - 1) or conjunctions.has(previous) { return true }

  at <= longest_opening and (is_link(opening) or is_adverb(opening)) and not takes_object(previous)
}

const longest_opening = 4
const longest_noun = 3

pub fn Sentence.mention(self, subject: Subject, at: Int, next: Int) -> Mention {
  Mention { subject, span: @tokens[at].span.through(@tokens[next - 1].span), next }
}

// "The porter said" and "said the porter" have to be the same stranger.
pub fn Sentence.stranger(self, at: Int, next: Int) -> Mention {
  written = @tokens[at].span.through(@tokens[next - 1].span).cut_from(@paragraph)
  first = @word(at)
  is_common = determiners.has(first) or is_nameless(first)
  @mention(:stranger(if is_common { first + written[first.size..] } else { written }), at, next)
}

fn is_nameless(word: Str) -> Bool { word is "someone" | "somebody" | "you" }

pub fn Sentence.by_pronoun(self, pronoun: Pronoun) -> Subject {
  fits = @names.going_by(pronoun)
  if pronoun != :narrator { return :pronoun(fits) }
  if fits.size == 1 { :named(fits[0]) } else { :stranger(unlisted_narrator) }
}

fn Sentence.body_part_end(self, at: Int) -> Int? {
  if body_words.has(@word(at)) { return at + 1 }
  if @noun_end(at) > at + 1 and body_words.has(@word(at + 1)) { at + 2 } else { none }
}

fn Sentence.stranger_end(self, at: Int) -> Int? {
  if is_nameless(@word(at)) { return at + 1 }
  if @word(at) is "nobody" | "no" | "none" | "neither" | "it" | "this" { return none }
  if @word(at) == "one" and @word(at + 1) == "of" and determiners.has(@word(at + 2)) {
    return @noun_end(at + 3)
  }

  if determiners.has(@word(at)) {
    end = @noun_end(at + 1)
    return if end > at + 1 { end } else { none }
  }

  var end = at
  while @tokens.get(end) is some(token) and is_unknown_name(token) { end += 1 }
  if end > at { end } else { none }
}

fn is_unknown_name(token: Token) -> Bool {
  token.shape == :capitalized and token.character is none and not is_link(token.word)
}

fn Sentence.noun_end(self, start: Int) -> Int {
  for at in start..start + longest_noun {
    word = @word(at)
    if @pauses_at(at) or is_link(word) or speech_verbs.has(word) or word is "had" | "went" {
      return at
    }

    if at > start
        and times.has(@word(at - 1))
        and (@is_name_at(at) or word is "he" | "she" | "they" | "i") {
      return at
    }

    if at > start and (hearing_verbs.has(word) or word == "saying") { return at }
    if at > start and word == "left" and @word(at + 1) is "." | "the" { return at }
    if at > start and (is_adverb(word) or word.ends_with("ed") or gestures.has(word)) { return at }
  }

  start + longest_noun
}

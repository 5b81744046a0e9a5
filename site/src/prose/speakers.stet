// Works out who does the saying, in a sentence that may have other people in it.
import ./names { may_be_name }
import ./subjects { Mention, Sentence }
import ./vocabulary {
  conjunctions, determiners, forms_of_be, has_other_sense, hearing_verbs, is_adverb,
  is_surely_speech, may_be_verb, negations, opens_clause, prepositions, reflexives,
  speech_participles, speech_verbs, takes_object, witness_verbs,
}

// Skips what may stand between a subject and its verb, as in "Ruth had finally said" or
// "Ruth, who was tired, said".
pub fn verb_position(sentence: Sentence, after_subject: Int) -> Int {
  var at = after_subject
  if sentence.word(at) == ","
      and sentence.tokens[at + 1..].find_where(token => token.word == ",") is some(aside) {
    if speech_verbs.has(sentence.word(at + aside + 2)) { return at + aside + 2 }
  }

  while is_adverb(sentence.word(at)) or sentence.word(at) is "had" | "would" | "both" | "all" {
    at += 1
  }

  at
}

// The verb's own subject, or else the one that it shares, as in "Ruth turned to Tom and said".
pub fn speaker_of(sentence: Sentence, verb: Int) -> Mention? {
  for at in 0..verb {
    if sentence.opens_phrase(at)
        and sentence.subject_at(at) is some(group)
        and group.subject == :several
        and verb_position(sentence, group.next) == verb {
      return group
    }

    mention = sentence.mention_at(at) else continue
    if mention.subject is :stranger(_) and ends_in_name(sentence, at, mention) { continue }
    if is_subject_of(sentence, at, mention, verb) { return mention }
  }

  var speaker = opening_subject(sentence, verb)
  if speaker is none or determiners.has(sentence.word(sentence.phrase_start(verb))) {
    if subject_in_phrase(sentence, verb) is some(own) { return own }
  }

  for at in 0..verb {
    if speaker is some(earlier) and at < earlier.next { continue }
    mention = sentence.mention_at(at) else continue
    if takes_over(sentence, at, mention, verb) { speaker = mention }
  }

  speaker
}

fn is_subject_of(sentence: Sentence, at: Int, mention: Mention, verb: Int) -> Bool {
  if after_who(sentence, mention.next) is some(next) and verb_position(sentence, next) == verb {
    return true
  }

  if verb_position(sentence, mention.next) != verb { return false }
  if sentence.may_start_clause(at) { return true }

  // Tom is only an object in "Ruth ran after Tom then said".
  if sentence.word(mention.next) == "then" { return false }
  opens_clause(sentence.word(at - 1)) or follows_whole_clause(sentence, at, mention)
}

// A verb such as "said" has a subject, even where nothing shows which word that begins at. It's the
// end of "a little later Tom", but all of "the man beside Tom".
pub fn subject_in_phrase(sentence: Sentence, verb: Int) -> Mention? {
  if not is_surely_speech(sentence.word(verb)) { return none }

  start = sentence.phrase_start(verb)
  if sentence.tokens[start..verb].any(token => negations.has(token.word))
      or sentence.word(start) is "nobody" | "no" | "none" | "neither" | "nothing" {
    return none
  }

  var end = verb
  while end > start and verb_position(sentence, end - 1) == verb { end -= 1 }
  if end == start or determiners.has(sentence.word(end - 1)) { return none }

  for at in start..end {
    if sentence.word(at) == "who" { break }
    mention = sentence.mention_at(at) else continue
    if mention.next == end and (at == start or not may_hang_on_last_word(sentence, at)) {
      return mention
    }
  }

  sentence.stranger(start, end)
}

// As the name does in "beside Tom", "facing Tom" and "Sam Avery".
fn may_hang_on_last_word(sentence: Sentence, at: Int) -> Bool {
  if sentence.word(at) is "he" | "she" | "they" | "i" { return false }
  previous = sentence.tokens[at - 1]
  takes_object(previous.word) or may_be_name(previous)
}

fn opening_subject(sentence: Sentence, verb: Int) -> Mention? {
  if sentence.actor() is some(actor) and actor.next <= verb { return actor }
  if sentence.word(verb - 1) == "and" {
    sentence.mention_at(sentence.first_word_at())
  } else {
    none
  }
}

// Whether someone begins a clause that a later "and said" belongs to, as Tom does in
// "Ruth sat, and Tom rose and said" and in "Ruth looked at Tom, who rose and said".
fn takes_over(sentence: Sentence, at: Int, mention: Mention, verb: Int) -> Bool {
  if after_who(sentence, mention.next) is some(next) {
    return next < verb and sentence.pauses_at(mention.next) and not sentence.pauses_in(next, verb)
  }

  own_verb = verb_position(sentence, mention.next)
  if own_verb >= verb or not sentence.may_have_verb_at(own_verb) { return false }
  if sentence.word(at - 1) == ";" { return true }

  if conjunctions.has(sentence.word(at - 1)) {
    if sentence.pauses_at(at - 2) { return true }

    // With no comma, an "and" may only join two objects, as in "Ruth watched Ida and Tom go".
    is_alone = mention.next == at + 1 and sentence.mention_at(at - 2)?.subject != :several
    return is_alone and not sentence.pauses_in(at, verb)
  }

  // A sentence that opens with "When" has its main clause still to come.
  first = sentence.first_word_at()
  opens_clause(sentence.word(first))
    and not prepositions.has(sentence.word(first))
    and not sentence.pauses_in(first, at)
    and not (is_listening(sentence, at - 1) or witness_verbs.has(sentence.word(at - 1)))
    and follows_whole_clause(sentence, at, mention)
}

fn ends_in_name(sentence: Sentence, at: Int, mention: Mention) -> Bool {
  mention.next > at + 1 and sentence.tokens[mention.next - 1].character is not none
}

// Skips the ", who" of "Tom, who said", if it's there.
pub fn after_who(sentence: Sentence, after_subject: Int) -> Int? {
  at = if sentence.word(after_subject) == "," { after_subject + 1 } else { after_subject }
  if sentence.word(at) == "who" { at + 1 } else { none }
}

// Tells "When Ruth turned round Tom said" from "The man beside Tom said", by whether the words
// before Tom are a clause already.
fn follows_whole_clause(sentence: Sentence, at: Int, mention: Mention) -> Bool {
  // In "shut the door Tom said", only the name is the subject.
  if ends_in_name(sentence, at, mention) or sentence.pauses_at(mention.next) { return false }

  for earlier in reverse 0..at {
    if sentence.pauses_at(earlier) or sentence.word(earlier) == "who" { return false }
    if opens_clause(sentence.word(earlier)) { return true }
    other = sentence.mention_at(earlier) else continue
    if other.subject is :stranger(_) { continue }
    own_verb = verb_position(sentence, other.next)
    if own_verb < at and sentence.may_have_verb_at(own_verb) { return true }

    // "Had" is the verb itself in "Ruth had no idea why Tom said".
    if sentence.word(other.next) == "had" { return true }
  }

  false
}

// `verb` is the position of the "say" in "Ruth heard Tom say", and `listener_start` is the byte
// where those words begin.
pub data Overheard { speaker: Mention, verb: Int, listener_start: Int }

// Tom is heard to do both things in "heard Tom get up and say".
pub fn Overheard.includes(self, sentence: Sentence, verb: Int) -> Bool {
  verb == @verb
    or (verb > @verb and sentence.word(verb - 1) == "and" and sentence.word(verb) == "say")
}

// Tom isn't listening to anyone in "Tom was heard to say", "Tom tapped his hearing aid" or
// "Tom wouldn’t hear of it".
pub fn is_listening(sentence: Sentence, at: Int) -> Bool {
  hearing_verbs.has(sentence.word(at))
    and sentence.word(at - 1) is not "was" | "is" | "be" | "been"
    and not (sentence.word(at) == "hearing" and determiners.has(sentence.word(at - 1)))
    and sentence.word(at + 1) is not "of" | "enough"
}

// Reads "heard Tom say", "watched him whisper" or "was told by Tom", starting at its first verb.
pub fn overheard(sentence: Sentence, at: Int) -> Overheard? {
  if forms_of_be.has(sentence.word(at)) { return in_passive(sentence, at) }

  is_heard = is_listening(sentence, at)
  if not is_heard and not witness_verbs.has(sentence.word(at)) { return none }

  start = if sentence.word(at + 1) == "to" { at + 2 } else { at + 1 }
  object = sentence.object_at(start)
  next = if reflexives.has(sentence.word(start)) { start + 1 } else { try object?.next }
  if sentence.pauses_at(next) or sentence.word(next) == "then" { return none }

  verb = verb_position(sentence, next)
  word = sentence.word(verb)
  is_speech = (speech_verbs.has(word) or speech_participles.has(word)) and not has_other_sense(word)
  if not is_speech and not (is_heard and may_be_verb(word)) { return none }

  listener = speaker_of(sentence, at)
  speaker = match object {
    some(other) => if next == start + 1 { apart_from(listener, other) } else { other }
    none => sentence.mention((try listener).subject, start, next)
  }

  phrase = sentence.tokens[sentence.phrase_start(at)].span.start
  Overheard { speaker, verb, listener_start: max(phrase, listener?.span.start else phrase) }
}

fn in_passive(sentence: Sentence, at: Int) -> Overheard? {
  verb = sentence.past_adverbs(at + 1)
  if sentence.word(verb) is not "advised" | "asked" | "reminded" | "told" | "warned" { return none }
  if sentence.word(verb + 1) is "of" | "to" { return none }

  agent = if sentence.word(verb + 1) == "by" { sentence.object_at(verb + 2) } else { none }
  Overheard {
    speaker: agent else sentence.mention(:stranger("someone"), verb, verb + 1),
    verb,
    listener_start: sentence.tokens[sentence.phrase_start(at)].span.start,
  }
}

// The "her" of "Ruth heard her" is any woman but Ruth.
fn apart_from(listener: Mention?, object: Mention) -> Mention {
  :pronoun(fits) = object.subject else return object
  Mention { ..object, subject: :pronoun(fits.filter(id => listener?.subject != :named(id))) }
}

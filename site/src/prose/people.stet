// Finds the people who are a sentence's subjects, whether or not they're in the cast.
import ../reader/clues { Subject }
import ./names { is_title, may_be_name }
import ./speakers { after_who, verb_position }
import ./subjects { Mention, Sentence }
import ./tokens { possessive }
import ./vocabulary {
  body_words, determiners, epithets, gestures, is_word_for_person, prepositions, times,
}

// Whom a sentence is about. It's found as its actor is, but a stranger needn't make a gesture.
pub fn main_person(sentence: Sentence) -> Mention? {
  first = sentence.first_word_at()
  for at in sentence.main_clause_at()..sentence.tokens.size {
    if not sentence.may_start_clause(at) and not follows_time(sentence, at) { continue }
    person = person_at(sentence, at) else continue
    if person.subject.is_among(sentence.names.ignored) { continue }
    if at == first or not sentence.parts_phrases(person.next) or has_verb(sentence, person) {
      return person
    }
  }

  none
}

// As the subject does in "A moment later Tom came in".
pub fn follows_time(sentence: Sentence, at: Int) -> Bool {
  sentence.word(at - 1) == "later" or times.has(sentence.word(at - 1))
}

// Whether its clauses have different people for subjects, as in "Ruth looked up, and Tom spat".
pub fn has_rival_subjects(sentence: Sentence) -> Bool {
  main = main_person(sentence)
  var first: Subject? = copy main?.subject
  for at, token in sentence.tokens {
    if main is some(it) and it.span.has(token.span.start) { continue }
    if at > 0 and may_be_name(token) and may_be_name(sentence.tokens[at - 1]) { continue }
    person = person_at(sentence, at) else (unlisted_name_at(sentence, at) else continue)
    if person.subject.is_among(sentence.names.ignored) { continue }
    if not has_own_clause(sentence, at, person) { continue }
    if first is none { first = person.subject }
    if first is some(one) and not is_same_person(one, person.subject) { return true }
  }

  false
}

fn has_own_clause(sentence: Sentence, at: Int, person: Mention) -> Bool {
  if after_who(sentence, person.next) is not none { return true }
  if not sentence.parts_phrases(sentence.before_adverbs(at) - 1)
      and sentence.word(at - 1) != "then" {
    return false
  }

  // The verb is further on in "and the man in the hat spat".
  if person.subject is :stranger(_) and prepositions.has(sentence.word(person.next)) {
    return sentence.word(at - 1) != ","
  }

  has_verb(sentence, person)
}

// It may follow an aside, as in "Tom, furious, spat".
fn has_verb(sentence: Sentence, person: Mention) -> Bool {
  var verb = verb_position(sentence, person.next)
  if sentence.word(verb) == "," {
    verb = sentence.past_adverbs(sentence.phrase_end(verb + 1) + 1)
  }

  sentence.may_have_verb_at(verb)
}

// Only a name has a capital in the middle of a sentence.
fn unlisted_name_at(sentence: Sentence, at: Int) -> Mention? {
  if sentence.tokens[at].shape == :capitalized and at > sentence.first_word_at() {
    sentence.mention_at(at)
  } else {
    none
  }
}

// "Ruth sat and she spat" is about one woman, but "She sat and Ruth spat" is likely about two.
pub fn is_same_person(first: Subject, other: Subject) -> Bool {
  match (first, other) {
    (:named(character), :pronoun(fits)) => fits.has(character)
    (:pronoun(fits), :named(character)) => fits == [character]
    (:stranger(_) | :several, :pronoun(_)) => true
    else => first == other
  }
}

pub fn person_at(sentence: Sentence, at: Int) -> Mention? {
  alone = try sentence.mention_at(at)
  whole = if sentence.opens_phrase(at) { try sentence.subject_at(at) } else { alone }
  if alone.subject is not :stranger(_) { return whole }

  // "The waiter and the cook" are known by the first of them.
  person = try described_person(sentence, at, alone)
  if whole.subject == :several { Mention { ..person, next: whole.next } } else { person }
}

// A description can end early or late, as in "two" men, "the tall" bearded man and "the waiter
// came".
pub fn described_person(sentence: Sentence, start: Int, description: Mention) -> Mention? {
  last = description.next + (if sentence.word(description.next).ends_with("ed") { 1 } else { 0 })
  for at in start..=last {
    if at > start and determiners.has(sentence.word(at)) and sentence.word(at - 1) != "of" { break }
    if not is_word_for_person(sentence.word(at)) and not is_title_at(sentence, at) { continue }

    var end = at + 1
    while is_word_for_person(sentence.word(end)) or is_surname_at(sentence, end) { end += 1 }

    // "Her brother Tom" is Tom.
    if sentence.tokens.get(end)?.character is some(character) {
      if sentence.word(end + 1) == possessive { return description }
      return sentence.mention(:named(character), start, end + 1)
    }

    if sentence.word(end) != possessive { return sentence.stranger(start, end) }
    if body_words.has(sentence.word(end + 1)) { return sentence.stranger(start, end) }
  }

  if gestures.has(sentence.word(description.next)) { description } else { none }
}

fn is_title_at(sentence: Sentence, at: Int) -> Bool {
  sentence.tokens.get(at + 1)?.shape == :capitalized
    and is_title(sentence.word(at))
    and not epithets.has(sentence.word(at))
}

fn is_surname_at(sentence: Sentence, at: Int) -> Bool {
  is_title_at(sentence, at - 1) and sentence.tokens[at].character is none
}

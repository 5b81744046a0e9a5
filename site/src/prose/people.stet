// Finds the people who are a sentence's subjects, whether or not they're in the cast.
import ../reader/clues { Subject }
import ./names { is_title }
import ./speakers { after_who, verb_position }
import ./subjects { Mention, Sentence }
import ./tokens { possessive }
import ./vocabulary { body_words, epithets, gestures, is_word_for_person, prepositions }

// Whom a sentence is about. It's found as its actor is, but a stranger needn't make a gesture.
pub fn main_person(sentence: Sentence) -> Mention? {
  first = sentence.first_word_at()
  for at in sentence.main_clause_at()..sentence.tokens.size {
    if not sentence.may_start_clause(at) { continue }
    person = person_at(sentence, at) else continue
    if at == first or not sentence.parts_phrases(person.next) { return person }
  }

  none
}

// Whether its clauses have different people for subjects, as in "Ruth looked up, and Tom spat".
pub fn has_rival_subjects(sentence: Sentence) -> Bool {
  main = main_person(sentence)
  var first: Subject? = copy main?.subject
  for at, token in sentence.tokens {
    if main is some(it) and it.span.has(token.span.start) { continue }
    person = person_at(sentence, at) else continue
    if not has_own_clause(sentence, at, person) { continue }
    if first is none { first = person.subject }
    if first is some(one) and not is_same_person(one, person.subject) { return true }
  }

  false
}

fn has_own_clause(sentence: Sentence, at: Int, person: Mention) -> Bool {
  if after_who(sentence, person.next) is not none { return true }
  if not sentence.parts_phrases(sentence.before_adverbs(at) - 1)
      and sentence.word(at - 1) != "then" {
    return false
  }

  // The verb is further on in "the man in the hat spat" and "Tom, furious, spat".
  var verb = verb_position(sentence, person.next)
  if person.subject is :stranger(_) and prepositions.has(sentence.word(verb)) {
    return sentence.word(at - 1) != ","
  }

  if sentence.word(verb) == "," {
    verb = sentence.past_adverbs(sentence.phrase_end(verb + 1) + 1)
  }

  sentence.may_have_verb_at(verb)
}

// "Ruth sat and she spat" is about one woman, but "She sat and Ruth spat" is likely about two.
fn is_same_person(first: Subject, other: Subject) -> Bool {
  match (first, other) {
    (:named(character), :pronoun(fits)) => fits.has(character)
    (:pronoun(fits), :named(character)) => fits == [character]
    (:stranger(_) | :several, :pronoun(_)) => true
    else => first == other
  }
}

fn person_at(sentence: Sentence, at: Int) -> Mention? {
  alone = try sentence.mention_at(at)
  whole = if sentence.opens_phrase(at) { try sentence.subject_at(at) } else { alone }
  if alone.subject is not :stranger(_) { return whole }

  // "The waiter and the cook" are known by the first of them.
  person = try described_person(sentence, at, alone)
  if whole.subject == :several { Mention { ..person, next: whole.next } } else { person }
}

// A description can end a word early or late, as in "two" men and "the waiter came".
fn described_person(sentence: Sentence, start: Int, description: Mention) -> Mention? {
  for at in start..=description.next {
    if not is_word_for_person(sentence.word(at)) and not is_title_at(sentence, at) { continue }

    var end = at + 1
    while is_word_for_person(sentence.word(end)) or is_surname_at(sentence, end) { end += 1 }

    // "Her brother Tom" is Tom.
    if sentence.tokens.get(end)?.character is some(character) {
      if sentence.word(end + 1) == possessive { return description }
      return sentence.mention(:named(character), start, end + 1)
    }

    if sentence.word(end) != possessive { return sentence.stranger(start, end) }
    if body_words.has(sentence.word(end + 1)) { return sentence.stranger(start, end) }
  }

  if gestures.has(sentence.word(description.next)) { description } else { none }
}

fn is_title_at(sentence: Sentence, at: Int) -> Bool {
  sentence.tokens.get(at + 1)?.shape == :capitalized
    and is_title(sentence.word(at))
    and not epithets.has(sentence.word(at))
}

fn is_surname_at(sentence: Sentence, at: Int) -> Bool {
  is_title_at(sentence, at - 1) and sentence.tokens[at].character is none
}

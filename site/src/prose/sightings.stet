// Finds whom a sentence of narration puts in the scene, as against whom it only brings to mind.
import ./names { may_be_name }
import ./people { described_person, person_at }
import ./speakers { verb_position }
import ./subjects { Mention, Sentence }
import ./tokens { possessive }
import ./vocabulary { determiners, forms_of_be, is_word_for_person, word_set }

const narrator_words = word_set("i i'd i'll i'm i've me we we'd we'll we're we've us")

// Whoever comes after one of these is only in someone's mind.
const thoughts = word_set("""
  think thinks thinking thought thoughts remember remembers remembered remembering recall recalls
  recalled recalling memory memories miss misses missed missing imagine imagines imagined
  imagining pictured dream dreams dreamed dreamt dreaming wonder wonders wondered wondering wish
  wishes wished wishing hope hopes hoped hoping forget forgets forgot forgotten expect expects
  expected expecting await awaits awaited awaiting mention mentions mentioned longed
  discuss discusses discussed discussing
  """)

// These do the same with a "for", an "of" or an "about".
const waiting = word_set("wait waits waited waiting look looks looked looking searched")

const talking = word_set("""
  talk talks talked talking speak speaks spoke spoken speaking told heard asked reminded reminds
  """)

// A word for a person only describes one of these, as in "the passenger seat".
const fittings = word_set("bed bedroom book door house list room seat side window")
const quantities = word_set("two three four five several some that this those these")

// Each is one of the cast or a stranger.
pub fn people_seen(sentence: Sentence) -> List<Mention> {
  var found = List<Mention>(), at = 0
  while at < sentence.tokens.size {
    if individual_at(sentence, at) is some(person) {
      if not is_only_spoken_of(sentence, at, person) { found.push(person) }
      at = person.next
    } else {
      at = if begins_thought(sentence, at) { thought_end(sentence, at) } else { at + 1 }
    }
  }

  found
}

fn individual_at(sentence: Sentence, at: Int) -> Mention? {
  if narrator_words.has(sentence.word(at)) {
    return sentence.mention(sentence.by_pronoun(:narrator), at, at + 1)
  }

  if sentence.word(at + 1) != possessive {
    if sentence.tokens[at].character is some(character) {
      return sentence.mention(:named(character), at, at + 1)
    }
  }

  if quantities.has(sentence.word(at))
      and is_word_for_person(sentence.word(at + 1))
      and sentence.word(at + 2) != possessive {
    return sentence.stranger(at, at + 2)
  }

  mention = try sentence.mention_at(at)
  match mention.subject {
    :named(_) => mention
    :stranger(_) => stranger_at(sentence, at, mention)
    :pronoun(_) | :several => none
  }
}

fn stranger_at(sentence: Sentence, at: Int, description: Mention) -> Mention? {
  person = described_person(sentence, at, description) else {
    return if is_companions_name(sentence, at, description) { description } else { none }
  }

  if person.subject is :named(_) or is_word_for_person(sentence.word(person.next - 1)) {
    return person
  }

  // Nobody new is in "Both smiled" or "her brother Tom’s coat".
  has_member = sentence.tokens[at..person.next].any(token => token.character is not none)
  is_noun = determiners.has(sentence.word(at)) or may_be_name(sentence.tokens[at])
  if is_noun and not has_member { person } else { none }
}

// A bare name is more often a place, but not in "sat with Voss" or "Ruth and Voss".
fn is_companions_name(sentence: Sentence, at: Int, name: Mention) -> Bool {
  is_joined = sentence.word(at - 1) is "with" | "beside"
    or (sentence.word(at - 1) == "and" and sentence.is_name_at(at - 2))
  is_joined and may_be_name(sentence.tokens[at]) and sentence.word(name.next) != possessive
}

// As in "a book about Tom", "Tom was missed", "she was a nurse" and "like a child".
fn is_only_spoken_of(sentence: Sentence, at: Int, person: Mention) -> Bool {
  (previous, verb) = (sentence.word(at - 1), verb_position(sentence, person.next))
  participle = sentence.word(sentence.past_adverbs(verb + 1))
  is_passive = forms_of_be.has(sentence.word(verb))
    and (thoughts.has(participle) or participle is "talked" | "waited")
    and (participle == "missing" or not participle.ends_with("ing"))
    and not sentence.is_name_at(sentence.past_adverbs(verb + 1) + 1)
  if previous == "about" or is_passive or is_joint_owner(sentence, person) { return true }

  is_comparison = previous == "like"
    or (forms_of_be.has(previous) and sentence.word(at - 2) is not "there" | "it")
  person.subject is :stranger(_)
    and (is_comparison
      or describes_name(sentence, at, person)
      or fittings.has(sentence.word(person.next)))
}

// As in "Tom and Ida’s kitchen".
fn is_joint_owner(sentence: Sentence, person: Mention) -> Bool {
  sentence.word(person.next) == "and"
    and sentence.is_name_at(person.next + 1)
    and sentence.word(person.next + 2) == possessive
    and individual_at(sentence, person.next + 1) is none
}

// As in "her brother, Tom" and "Tom, her brother", but not in a list.
fn describes_name(sentence: Sentence, at: Int, person: Mention) -> Bool {
  is_before_name = sentence.word(person.next) == "," and sentence.is_name_at(person.next + 1)
  is_after_name = sentence.word(at - 1) == "," and sentence.is_name_at(at - 2)
  end = if is_before_name { person.next + 2 } else { person.next }
  (is_before_name or is_after_name) and sentence.pauses_at(end) and sentence.word(end + 1) != "and"
}

fn begins_thought(sentence: Sentence, at: Int) -> Bool {
  word = sentence.word(at)
  if word == "mind" { return determiners.has(sentence.word(at - 1)) }
  if word == "thought" and sentence.word(at + 1) == "for" { return false }
  if word is not "for" | "of" | "about" { return thoughts.has(word) }

  // Tom is there in "spoke in front of Tom".
  start = max(sentence.phrase_start(at), if word == "of" { at - 2 } else { 0 })
  sentence.tokens[start..at].any(token => if word == "for" {
    waiting.has(token.word)
  } else {
    talking.has(token.word)
  })
}

// A thought lasts until the sentence goes on to another deed. The clause in "remembered when Tom
// came" is the thought itself.
fn thought_end(sentence: Sentence, start: Int) -> Int {
  for at in start + 2..sentence.tokens.size {
    // Tom is there in "waited for the bus with Tom", but not in "remembered dancing with Tom".
    is_company = sentence.word(at) is "with" | "beside" and not thoughts.has(sentence.word(start))
    if is_company or (sentence.parts_phrases(at) and opens_deed(sentence, at)) { return at }
  }

  sentence.tokens.size
}

fn opens_deed(sentence: Sentence, joint: Int) -> Bool {
  joins_names = sentence.word(joint) == "and"
    and sentence.is_name_at(joint - 1)
    and sentence.is_name_at(joint + 1)
  if joins_names or sentence.word(joint) == "if" { return false }

  start = sentence.past_adverbs(joint + 1)
  subject = person_at(sentence, start) else return sentence.may_have_verb_at(start)
  sentence.may_have_verb_at(verb_position(sentence, subject.next))
}

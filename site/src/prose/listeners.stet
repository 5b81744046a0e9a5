// Finds whom the narration shows someone speaking to, as in "said Ruth to Tom".
import ../reader/clues { Handover, Subject }
import ../story/cast { CharacterId }
import ./speakers { speaker_of }
import ./subjects { Sentence }
import ./tags { Tag }
import ./tokens { possessive }
import ./vocabulary { is_link, is_surely_speech, negations, word_set }

const turns = word_set("turn turns turned turning")
const looks = word_set("look looks looked looking glance glances glanced glancing")
const directions = word_set("across around down over round up")

// `tags` are those of the quotations on each side of the sentences.
pub fn handovers_in(sentences: [Sentence], tags: [Tag]) -> List<Handover> {
  var found = List<Handover>(), antecedent: CharacterId? = none
  for sentence in sentences {
    tag: Tag? = copy tags.first_where(it => sentence.token_at(it.verb_span.start) is not none)
    for verb in 0..sentence.tokens.size {
      var handover = handover_at(sentence, verb, tag) else continue

      // A tag's pronoun is left to the reader.
      if antecedent is some(named)
          and handover.by != tag?.subject
          and handover.by.may_be(:member(named)) {
        handover.by = :named(named)
      }

      found.push(handover)
    }

    if (tag?.subject else sentence.actor()?.subject) is some(:named(actor)) { antecedent = actor }
  }

  found
}

fn handover_at(sentence: Sentence, verb: Int, tag: Tag?) -> Handover? {
  if tag is some(own) and own.verb_span == sentence.tokens[verb].span {
    last = max(verb, try sentence.token_at(own.subject_span.end - 1))
    return Handover { by: own.subject, to: try spoken_to(sentence, last + 1, not own.is_loose) }
  }

  word = sentence.word(verb)
  to = try if turns.has(word) {
    faced(sentence, verb, ["to", "toward", "towards"])
  } else if looks.has(word) {
    faced(sentence, verb, ["at"])
  } else if is_surely_speech(word) and sentence.pauses_at(sentence.past_adverbs(verb + 2)) {
    // With any more words, as in "Ruth told Tom nothing", it's about some other speech.
    listener_at(sentence, verb + 1)
  } else {
    none
  }

  if is_denied(sentence, verb) { return none }
  Handover { by: try doer_of(sentence, verb, tag), to, needs_question: looks.has(word) }
}

// Tom isn't spoken to in: “No,” Ruth pushed Tom away.
fn spoken_to(sentence: Sentence, start: Int, takes_object: Bool) -> Subject? {
  at = sentence.past_adverbs(
    if sentence.word(start) is "on" | "in" | "out" { start + 1 } else { start }
  )
  if sentence.word(at) == "to" { return listener_at(sentence, at + 1) }
  if takes_object { listener_at(sentence, start) } else { none }
}

fn faced(sentence: Sentence, verb: Int, prepositions: [Str]) -> Subject? {
  var at = sentence.past_adverbs(verb + 1)
  if directions.has(sentence.word(at)) { at = sentence.past_adverbs(at + 1) }
  if prepositions.has(sentence.word(at)) { listener_at(sentence, at + 1) } else { none }
}

// One person, and so not "Tom’s coat", "her watch" or "Tom and Ida".
fn listener_at(sentence: Sentence, at: Int) -> Subject? {
  has_partner = sentence.word(at + 1) is "and" | ","
    and (sentence.is_name_at(at + 2) or sentence.word(at + 2) == "me")
    and not sentence.may_have_verb_at(sentence.past_adverbs(at + 3))
  if has_partner or sentence.word(at + 1) == possessive { return none }

  next = sentence.past_adverbs(at + 1)
  match sentence.word(at) {
    "him" => sentence.by_pronoun(:he)
    "her" if sentence.pauses_at(next) or is_link(sentence.word(next)) => sentence.by_pronoun(:she)
    "me" => sentence.by_pronoun(:narrator)
    else => :named(try sentence.tokens.get(at)?.character)
  }
}

// As in "didn’t look at Tom", "without turning to Tom" and "wanted to turn to Tom".
fn is_denied(sentence: Sentence, verb: Int) -> Bool {
  sentence.word(verb - 1) == "to"
    or sentence.tokens[sentence.phrase_start(verb)..verb].any(
      token => negations.has(token.word) or token.word.ends_with("n't") or token.word == "without"
    )
}

// The subject follows its first verb in "said Ruth, turning to Tom".
fn doer_of(sentence: Sentence, verb: Int, tag: Tag?) -> Subject? {
  if speaker_of(sentence, verb) is some(doer) { return doer.subject }
  if tag is some(it) { return it.subject }
  if verb == sentence.first_word_at() { sentence.actor()?.subject } else { none }
}

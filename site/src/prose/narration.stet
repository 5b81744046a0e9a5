// What the narration between two quotations tells a reader about who might speak.
import ../reader/clues { Event, Subject }
import ../reader/verdict { unlisted_narrator }
import ../story/cast { CharacterId }
import ../story/scene_marks { Person }
import ./movements { deeds_at, events_in, leaves, sole_group }
import ./people { main_person }
import ./subjects { Mention, Sentence }
import ./tags { Tag }
import ./vocabulary { speech_verbs }

pub data Narration {
  mentioned: List<CharacterId> = [],
  events: List<Event> = [],
  first_actor: Subject? = none,
  // Everyone who acts, other than by leaving.
  actors: List<Subject> = [],
  // Who was the last to act or to keep silent. At most one of these is set.
  last_actor: Subject? = none,
  silent: Subject? = none,
  // The last subject who had a name, and so whom a "she" that follows would mean.
  antecedent: CharacterId? = none,
  // The same for a "they" or a "we", if the last subject was several people.
  group: List<Subject> = [],
}

const silences = [
  "said nothing",
  "says nothing",
  "did not answer",
  "did not reply",
  "didn't answer",
  "didn't reply",
  "doesn't answer",
  "doesn't reply",
  "made no answer",
  "made no reply",
  "was silent",
  "is silent",
  "kept silent",
  "stayed silent",
  "didn't say anything",
]

// `tag` is that of the quotation just before these sentences.
pub fn Narration.of(sentences: [Sentence], antecedent: CharacterId?, tag: Tag?) -> Narration {
  var narration = Narration { antecedent }
  for sentence in sentences { narration.add(sentence, tag) }
  narration
}

// Goes on into the next paragraph. Comings and goings add up, but only the latest action is near.
pub fn Narration.continue_with(edit self, next: Narration) {
  @mentioned += next.mentioned
  @events += next.events
  (@last_actor, @silent) = (next.last_actor, next.silent)
}

fn Narration.add(edit self, sentence: Sentence, tag: Tag?) {
  @mentioned += sentence.tokens.filter_map(token => token.character)
  main = subject_of(sentence, tag).map(it => Mention { ..it, subject: @resolve(it.subject) })
  @events += events_in(sentence, main, @group)

  mention = main else return
  actor = mention.subject
  if actor is :named(character) { @antecedent = character }
  @group = sole_group(sentence, mention)

  if keeps_silent(sentence, mention) {
    (@last_actor, @silent) = (none, actor)
    return
  }

  if @first_actor is none { @first_actor = actor }
  (@last_actor, @silent) = (actor, none)
  if leaves(sentence, mention) { @last_actor = none } else { @actors.push(actor) }
}

// What a sentence is about: a person outside the cast who isn't leaving, or else anything else.
pub data Topic { stranger: Text? }

// That of the last sentence. One that runs into a quotation, as "He said," does, counts only if it
// says whom it's about.
pub fn last_topic(sentences: [Sentence]) -> Topic? {
  for sentence in reverse sentences {
    person = main_person(sentence)

    // A narrator who isn't listed is nobody's "he" or "she".
    if person is some(mention)
        and mention.subject is :stranger(name)
        and name != unlisted_narrator {
      return Topic { stranger: if leaves(sentence, mention) { none } else { name } }
    }

    is_whole = sentence.tokens[sentence.tokens.size - 1].ends_sentence()
    if is_whole or person?.subject is some(:named(_)) { return Topic { stranger: none } }
  }

  none
}

// The first person to act, if that's by name.
pub fn first_named(sentences: [Sentence]) -> CharacterId? {
  for sentence in sentences {
    person = main_person(sentence) else continue
    if keeps_silent(sentence, person) { continue }
    return if person.subject is :named(character) { character } else { none }
  }

  none
}

pub fn subjects_of(sentences: [Sentence]) -> List<Person> {
  sentences
    .flat_map(sentence => [sentence.actor(), main_person(sentence)])
    .filter_map(mention => mention?.subject.voice()?.person())
}

fn Narration.resolve(self, subject: Subject) -> Subject {
  :pronoun(fits) = subject else return subject
  if @antecedent is some(character) and fits.has(character) { :named(character) } else { subject }
}

// The subject follows the verb in "said Ida, and went out."
fn subject_of(sentence: Sentence, tag: Tag?) -> Mention? {
  if tag is some(it)
      and it.has_verb_first()
      and sentence.token_at(it.subject_span.start) is some(at) {
    return sentence.mention_at(at)
  }

  // Ida is only an object in: the “cure” promised Ida nothing.
  first = sentence.first_word_at()
  follows_phrase = tag is none and sentence.tokens.get(first)?.shape == :lower
  if speech_verbs.has(sentence.word(first)) and not follows_phrase {
    sentence.mention_at(first + 1)
  } else {
    sentence.actor()
  }
}

fn keeps_silent(sentence: Sentence, subject: Mention) -> Bool {
  not deeds_at(sentence, subject, silences).is_empty()
}

// What the narration between two quotations tells a reader about who might speak.
import ../reader/clues { Event, Subject }
import ../reader/verdict { Voice }
import ../story/cast { CharacterId }
import ./people { main_person }
import ./sightings { people_seen }
import ./speakers { verb_position }
import ./subjects { Mention, Sentence }
import ./tags { Tag }
import ./vocabulary { is_adverb, places, speech_verbs }

pub data Narration {
  mentioned: List<CharacterId> = [],
  departed: List<CharacterId> = [],
  may_have_left: List<Voice> = [],
  events: List<Event> = [],
  first_actor: Subject? = none,
  // Everyone who acts, other than by leaving.
  actors: List<Subject> = [],
  // Who was the last to act or to keep silent. At most one of these is set.
  last_actor: Subject? = none,
  silent: Subject? = none,
  // The last subject who had a name, and so whom a "she" that follows would mean.
  antecedent: CharacterId? = none,
}

const silences = [
  "said nothing",
  "says nothing",
  "did not answer",
  "did not reply",
  "didn't answer",
  "didn't reply",
  "doesn't answer",
  "doesn't reply",
  "made no answer",
  "made no reply",
  "was silent",
  "is silent",
  "kept silent",
  "stayed silent",
  "didn't say anything",
]

// In these, "." is the end of a phrase and "_" is a place.
const exits = [
  "left .", "leaves .", "left the room", "leaves the room", "left the house", "went out",
  "goes out", "walked out", "walks out", "stormed out", "walked away", "walks away",
  "went upstairs", "went downstairs", "went to bed", "went home", "was gone", "is gone",
  "hung up .", "hangs up .", "left the _", "leaves the _", "left without", "leaves without",
  "gone .",
]

// `tag` is that of the quotation just before these sentences.
pub fn Narration.of(sentences: [Sentence], antecedent: CharacterId?, tag: Tag?) -> Narration {
  var narration = Narration { antecedent }
  for sentence in sentences { narration.add(sentence, tag) }
  narration
}

// Goes on into the next paragraph. Comings and goings add up, but only the latest action is near.
pub fn Narration.continue_with(edit self, next: Narration) {
  @mentioned += next.mentioned
  @departed += next.departed
  @may_have_left += next.may_have_left
  @events += next.events
  (@last_actor, @silent) = (next.last_actor, next.silent)
}

fn Narration.add(edit self, sentence: Sentence, tag: Tag?) {
  @mentioned += sentence.tokens.filter_map(token => token.character)
  for person in people_seen(sentence) {
    for voice in voices_of(person, sentence) {
      @events.push(Event { move: :appears(voice), words: sentence.words_around(person.next) })
    }
  }

  main = subject_of(sentence, tag)
  @may_have_left += other_leavers(sentence, main)

  mention = main else return
  actor = @resolve(mention.subject)
  if actor is :named(character) { @antecedent = character }

  if does_any(sentence, mention, silences) {
    (@last_actor, @silent) = (none, actor)
    return
  }

  if @first_actor is none { @first_actor = actor }
  (@last_actor, @silent) = (actor, none)

  if not leaves(sentence, mention) {
    @actors.push(actor)
    return
  }

  @last_actor = none
  match actor {
    :named(character) => @departed.push(character)
    else => @may_have_left += voices_of(mention, sentence)
  }
}

// What a sentence is about: a person outside the cast who isn't leaving, or else anything else.
pub data Topic { stranger: Text? }

// That of the last sentence. One that runs into a quotation, as "He said," does, counts only if it
// says whom it's about.
pub fn last_topic(sentences: [Sentence]) -> Topic? {
  for sentence in reverse sentences {
    person = main_person(sentence)

    // A narrator who isn't listed is nobody's "he" or "she".
    if person is some(mention) and mention.subject is :stranger(name) and name != "I" {
      return Topic { stranger: if leaves(sentence, mention) { none } else { name } }
    }

    is_whole = sentence.tokens[sentence.tokens.size - 1].ends_sentence()
    if is_whole or person?.subject is some(:named(_)) { return Topic { stranger: none } }
  }

  none
}

// The first person to act, if that's by name.
pub fn first_named(sentences: [Sentence]) -> CharacterId? {
  for sentence in sentences {
    person = main_person(sentence) else continue
    if does_any(sentence, person, silences) { continue }
    return if person.subject is :named(character) { character } else { none }
  }

  none
}

// So that a sentence that runs on for pages isn't searched to its end for each subject.
const longest_clause = 30

// Whoever leaves in a sentence, apart from its main subject. Nothing shows that "the porter" is a
// person, but that's no matter unless he has spoken.
fn other_leavers(sentence: Sentence, main: Mention?) -> List<Voice> {
  var found = List<Voice>()
  for at in 0..sentence.tokens.size {
    if not sentence.parts_phrases(at - 1) { continue }
    subject = sentence.subject_at(sentence.past_adverbs(at)) else continue
    if subject.span == main?.span { continue }

    // Tom has no verb of his own in "Ruth kissed Ida and Tom and left".
    if sentence.may_have_verb_at(verb_position(sentence, subject.next))
        and leaves(
          sentence.up_to(min(subject.next + longest_clause, sentence.tokens.size)),
          subject,
        ) {
      found += voices_of(subject, sentence)
    }
  }

  found
}

fn leaves(sentence: Sentence, mention: Mention) -> Bool {
  // "Her voice was gone" takes more words to name its subject, and nobody leaves in it.
  is_one_word = sentence.tokens[mention.next - 1].span == mention.span
  (is_one_word or mention.subject is :stranger(_) | :several) and does_any(sentence, mention, exits)
}

fn voices_of(mention: Mention, sentence: Sentence) -> List<Voice> {
  if mention.subject is :pronoun(_) | :several
      and sentence.word(mention.next - 1) is "we" | "they" | "everyone" | "everybody" {
    return sentence.names.everyone().map(character => Voice.member(character))
  }

  match mention.subject {
    :named(character) => [:member(character)]
    :pronoun(fits) => fits.map(character => Voice.member(character))
    :stranger(name) => [:stranger(name)]
    :several => members_of(mention, sentence).flat_map(member => voices_of(member, sentence))
  }
}

fn members_of(group: Mention, sentence: Sentence) -> List<Mention> {
  var members = List<Mention>()
  var at = sentence.token_at(group.span.start) else panic("a mention is in its own sentence")
  while at < group.next {
    end = min(sentence.phrase_end(at), group.next)
    if sentence.up_to(end).mention_at(at) is some(member) { members.push(member) }
    at = end + 1
  }

  members
}

fn Narration.resolve(self, subject: Subject) -> Subject {
  :pronoun(fits) = subject else return subject
  if @antecedent is some(character) and fits.has(character) { :named(character) } else { subject }
}

// The subject follows the verb in "said Ida, and went out."
fn subject_of(sentence: Sentence, tag: Tag?) -> Mention? {
  if tag is some(it)
      and it.has_verb_first()
      and sentence.token_at(it.subject_span.start) is some(at) {
    return sentence.mention_at(at)
  }

  // Ida is only an object in: the “cure” promised Ida nothing.
  first = sentence.first_word_at()
  follows_phrase = tag is none and sentence.tokens.get(first)?.shape == :lower
  if speech_verbs.has(sentence.word(first)) and not follows_phrase {
    sentence.mention_at(first + 1)
  } else {
    sentence.actor()
  }
}

// Whether one of the phrases comes straight after the subject, or after a later "and" or "then".
fn does_any(sentence: Sentence, subject: Mention, phrases: [Str]) -> Bool {
  var is_verb_due = true
  for at in subject.next..sentence.tokens.size {
    word = sentence.word(at)
    if is_verb_due
        and not is_direction(sentence, at)
        and phrases.any(phrase => has_phrase(sentence, at, phrase)) {
      return true
    }

    is_verb_due = word is "and" | "then" | "but"
      or (is_verb_due and (is_adverb(word) or word is "had" | "both" | "all"))
  }

  false
}

// As in "looked right, then left".
fn is_direction(sentence: Sentence, at: Int) -> Bool {
  sentence.word(at) == "left"
    and (sentence.word(at - 2) == "right" or sentence.word(at - 3) == "right")
}

fn has_phrase(sentence: Sentence, start: Int, phrase: Str) -> Bool {
  if not phrase.starts_with(sentence.word(start)) { return false }

  var at = start
  for word in phrase.words() {
    is_there = match word {
      "." => sentence.phrase_end(at) <= sentence.past_adverbs(at)
      "_" => places.has(sentence.word(at)) and not sentence.may_have_verb_at(at + 1)
      else => sentence.word(at) == word
    }

    if not is_there { return false }
    at += 1
  }

  true
}

// Finds who appears, leaves and comes back in a sentence of narration.
import ../reader/clues { Event, Move, Party, Subject }
import ../reader/verdict { Voice }
import ./people { follows_time, is_same_person, person_at }
import ./sightings { people_seen }
import ./speakers { verb_position }
import ./subjects { Mention, Sentence }
import ./vocabulary { conjunctions, is_adverb, places }

// In these, "." is the end of a phrase and "_" is a place.
const exits = [
  "left .", "leaves .", "left the room", "leaves the room", "left the house", "went out",
  "goes out", "walked out", "walks out", "stormed out", "walked away", "walks away",
  "went upstairs", "went downstairs", "went to bed", "went home", "was gone", "is gone",
  "hung up .", "hangs up .", "left the _", "leaves the _", "left without", "leaves without",
  "gone .",
]

const entrances = [
  "came back",
  "comes back",
  "come back",
  "came in",
  "comes in",
  "came into the",
  "comes into the",
  "came home",
  "comes home",
  "came downstairs",
  "comes downstairs",
  "got back .",
  "gets back .",
  "walked in .",
  "walks in .",
  "walked back in",
  "walks back in",
  "was back",
  "were back",
  "is back",
  "returned .",
  "returns .",
  "returned with",
  "returns with",
  "returned from",
  "returns from",
  "returned a",
  "returned to the _",
  "returned to the table",
  "reappeared",
  "reappears",
  "re-entered",
  "entered .",
  "enters .",
  "entered the room",
  "enters the room",
]

// They're in the sentence's own order. `main` is its main subject, and `group` is whom a "they" or
// a "we" would mean.
pub fn events_in(sentence: Sentence, main: Mention?, group: [Subject]) -> List<Event> {
  seen = people_seen(sentence)
  var moves = List<(Int, Move)>()
  for person in seen {
    if person.subject.voice() is some(voice) { moves.push((person.next - 1, :appears(voice))) }
  }

  for subject in subjects_in(sentence, main) {
    is_main = subject == main
    clause = sentence.up_to(clause_end(sentence, subject, is_main))
    (outs, ins) = (exits_at(clause, subject), movements_at(clause, subject, entrances))
    if outs.is_empty() and ins.is_empty() { continue }

    is_sure = is_main or not is_supposed(sentence, subject, seen)
    party: Party = if is_sure { party_of(subject, sentence, group) } else { :unknown }
    for at in outs {
      escorts = escorts_of(sentence, at, seen)

      // An escort is named after the verb, and has to appear before they can leave.
      last = sentence.phrase_end(at) - 1
      moves.push(
        (
          if escorts.is_empty() { at } else { last },
          exit_of(subject, is_main, party, escorts, sentence),
        )
      )
    }

    for at in ins { moves.push((at, :returns(party))) }
  }

  moves.sort_by(((at, _)) => at)
  moves.map(((at, move)) => Event { move, words: sentence.words_around(at) })
}

// Tom goes too in "Ruth left the house with Tom".
fn escorts_of(sentence: Sentence, exit: Int, seen: [Mention]) -> List<Subject> {
  phrase = sentence.tokens[exit..sentence.phrase_end(exit)]
  joint = phrase.find_where(token => token.word == "with") else return []
  seen
    .filter(
      person => person.span.start == phrase.get(joint + 1)?.span.start
        and is_whole(sentence, person)
    )
    .map(person => person.subject)
}

fn exit_of(
  subject: Mention,
  is_main: Bool,
  party: Party,
  escorts: [Subject],
  sentence: Sentence,
) -> Move {
  if is_main and subject.subject is :named(character) { return :departs(character, escorts) }

  :listed(members) = party else return :exits(party, voices_of(subject, sentence))
  :exits(
    :listed(members + escorts),
    voices_of(subject, sentence) + escorts.filter_map(it => it.voice()),
  )
}

// Nothing shows that "the night watch" is a person, but that's no matter unless he has spoken.
fn subjects_in(sentence: Sentence, main: Mention?) -> List<Mention> {
  var found = List<Mention>()
  for at in 0..sentence.tokens.size {
    if not sentence.parts_phrases(at - 1) and not follows_time(sentence, at) { continue }
    start =
      sentence.past_adverbs(if sentence.word(at) is "soon" | "together" { at + 1 } else { at })
    if found.last() is some(last) and start < last.next { continue }

    var subject = sentence.subject_at(start) else continue
    if subject.subject is :stranger(_) and person_at(sentence, start) is some(person) {
      subject = person
    }

    if main is some(it) and it.span.has(subject.span.start) { continue }

    // Tom has no verb of his own in "Ruth kissed Ida and Tom and left".
    if sentence.may_have_verb_at(verb_position(sentence, subject.next)) { found.push(subject) }
  }

  if main is some(it) { found.push(it) }
  found
}

// So that a sentence that runs on for pages isn't searched to its end for each subject.
const longest_clause = 30

// Only Tom leaves in "Ruth sat, and Tom rose and left".
fn clause_end(sentence: Sentence, subject: Mention, is_main: Bool) -> Int {
  size = sentence.tokens.size
  end = if is_main { size } else { min(subject.next + longest_clause, size) }
  for at in subject.next..end {
    if not conjunctions.has(sentence.word(at)) and sentence.word(at) != ";" { continue }
    other = person_at(sentence, at + 1) else continue
    if sentence.may_have_verb_at(verb_position(sentence, other.next))
        and not sentence.is_name_at(at - 1)
        and not is_same_person(subject.subject, other.subject) {
      return at
    }
  }

  end
}

// As in "if Tom left" and "remembered when Tom left".
fn is_supposed(sentence: Sentence, subject: Mention, seen: [Mention]) -> Bool {
  start = sentence.phrase_start(sentence.position_of(subject.span.start))
  sentence.word(start - 1) is "if" | "unless" | "before"
    or (subject.subject is not :pronoun(_)
      and not seen.any(person => subject.span.has(person.span.start)))
}

pub fn leaves(sentence: Sentence, subject: Mention) -> Bool {
  not exits_at(sentence, subject).is_empty()
}

fn exits_at(sentence: Sentence, subject: Mention) -> List<Int> {
  movements_at(sentence, subject, exits)
}

fn movements_at(sentence: Sentence, subject: Mention, phrases: [Str]) -> List<Int> {
  if is_whole(sentence, subject) { deeds_at(sentence, subject, phrases) } else { [] }
}

// "Her voice was gone" takes more words to name its subject, and nobody leaves in it.
fn is_whole(sentence: Sentence, person: Mention) -> Bool {
  sentence.tokens[person.next - 1].span == person.span
    or sentence.is_name_at(person.next - 1)
    or person.subject is :stranger(_) | :several
}

fn party_of(subject: Mention, sentence: Sentence, group: [Subject]) -> Party {
  if subject.subject is :named(_) { return :listed([subject.subject]) }

  narrator = sentence.by_pronoun(:narrator)
  anyone = Subject.pronoun(sentence.names.everyone())
  match sentence.word(subject.next - 1) {
    "everyone" | "everybody" => :unknown
    "we" if group.has(narrator) => :listed(group)
    "they" if not group.is_empty() and not group.has(narrator) => :listed(group)
    "we" | "they" if sentence.word(subject.next) == "both" => :listed([anyone, anyone])
    "we" => :we
    "they" => :they(sentence.names.going_by(:they) + sentence.names.going_by(:narrator))
    else => :listed(members_of(subject, sentence))
  }
}

// Everyone whom a subject could mean.
fn voices_of(subject: Mention, sentence: Sentence) -> List<Voice> {
  members = members_of(subject, sentence)
  if sentence.word(subject.next - 1) == "they" or members.has(:several) {
    return sentence.names.everyone().map(character => Voice.member(character))
  }

  var voices = members.filter_map(member => member.voice())
  for member in members {
    if member is :pronoun(fits) { voices += fits.map(character => Voice.member(character)) }
  }

  voices
}

// The people in a subject such as "Tom and Ida", if its sentence has nobody else in it.
pub fn sole_group(sentence: Sentence, subject: Mention) -> List<Subject> {
  members = members_of(subject, sentence)
  is_alone =
    members.size > 1 and people_seen(sentence).all(person => subject.span.has(person.span.start))
  if is_alone { members } else { [] }
}

fn members_of(group: Mention, sentence: Sentence) -> List<Subject> {
  if group.subject != :several { return [group.subject] }

  var members = List<Subject>(), at = sentence.position_of(group.span.start)
  while at < group.next {
    end = min(sentence.phrase_end(at), group.next)
    if sentence.up_to(end).mention_at(at) is some(member) { members.push(member.subject) }
    at = end + 1
  }

  members
}

// Where any of the phrases comes straight after the subject, or after a later "and" or "then".
pub fn deeds_at(sentence: Sentence, subject: Mention, phrases: [Str]) -> List<Int> {
  var found = List<Int>(), is_verb_due = true
  for at in subject.next..sentence.tokens.size {
    word = sentence.word(at)
    if is_verb_due
        and not is_direction(sentence, at)
        and phrases.any(phrase => has_phrase(sentence, at, phrase)) {
      found.push(at)
    }

    is_verb_due = word is "and" | "then" | "but"
      or (word == "," and sentence.word(at + 2) == "back")
      or (is_verb_due and (is_adverb(word) or word is "had" | "both" | "all" | "soon"))
  }

  found
}

// As in "looked right, then left".
fn is_direction(sentence: Sentence, at: Int) -> Bool {
  sentence.word(at) == "left"
    and (sentence.word(at - 2) == "right" or sentence.word(at - 3) == "right")
}

fn has_phrase(sentence: Sentence, start: Int, phrase: Str) -> Bool {
  if not phrase.starts_with(sentence.word(start)) { return false }

  var at = start
  for word in phrase.words() {
    is_there = match word {
      "." => sentence.phrase_end(at) <= sentence.past_adverbs(at) or sentence.word(at) == "together"
      "_" => places.has(sentence.word(at)) and not sentence.may_have_verb_at(at + 1)
      else => sentence.word(at) == word
    }

    if not is_there { return false }
    at += 1
  }

  true
}
